// The keys, and what each one does.
import widgets/shortcuts { Command }
import ./game
import ./rules/turn { Move }

pub type Order = make(Move)

pub const commands: List<Command<Order>> = [
  Command { id: :make(:left), label: "Step left", keys: "left" },
  Command { id: :make(:right), label: "Step right", keys: "right" },
  Command { id: :make(:up), label: "Climb up", keys: "up" },
  Command { id: :make(:down), label: "Climb down", keys: "down" },
  Command { id: :make(:wait), label: "Wait", keys: "space" },
]

pub fn obey(order: Order) {
  match order {
    :make(move) => game.make(move)
  }
}
