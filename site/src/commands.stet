// The keys, and what each one does.
import browser
import widgets/shortcuts { Command }
import ./ending
import ./game
import ./rules/turn { Move }
import ./tabbing
import ./whereabouts

pub type Order = make(Move) | undo | redo | restart | hint

pub const commands: List<Command<Order>> = [
  Command { id: :make(:left), label: "Step left", keys: "left" },
  Command { id: :make(:right), label: "Step right", keys: "right" },
  Command { id: :make(:up), label: "Climb up", keys: "up" },
  Command { id: :make(:down), label: "Climb down", keys: "down" },
  Command { id: :make(:wait), label: "Wait", keys: "space" },
  Command { id: :undo, label: "Undo", keys: "z" },
  Command { id: :redo, label: "Redo", keys: "y" },
  Command { id: :restart, label: "Restart the screen", keys: "r" },
  Command { id: :hint, label: "Hint", keys: "h" },
]

// Other keys that people reach for.
const alternatives: List<Command<Order>> = [
  Command { id: :make(:left), label: "Step left", keys: "a" },
  Command { id: :make(:right), label: "Step right", keys: "d" },
  Command { id: :make(:up), label: "Climb up", keys: "w" },
  Command { id: :make(:down), label: "Climb down", keys: "s" },
  Command { id: :undo, label: "Undo", keys: "backspace" },
  Command { id: :undo, label: "Undo", keys: "mod+z" },
]

var listener = shortcuts.Listener()

// A held key may run through the history, but it mustn't run the chaser off a ledge.
pub fn press(event: KeyEvent) {
  if tabbing.takes(event) { return }
  order = @listener.press(in_latin(event), commands + alternatives) else return
  if event.repeat and order is not :undo | :redo { return }
  earlier = (game.chase.turn, ending.pushes)
  obey(order)
  has_moved = order is :make(_) and (game.chase.turn, ending.pushes) != earlier
  if has_moved and order != :make(:wait) { tabbing.release() }
}

// A letter of another alphabet stands for the one in its place on a US keyboard. In Hindi and Thai,
// some keys type a mark that joins the letter before, and those count too.
pub fn in_latin(event: KeyEvent) -> KeyEvent {
  place = event.code.strip_prefix("Key") else return event
  other_letter = RegExp(`(?![\p{sc=Latin}\p{sc=Common}\p{sc=Inherited}])[\p{L}\p{M}]`, "u")
  if other_letter.test(event.key) { KeyEvent { ..event, key: place.lower_ascii() } } else { event }
}

pub fn obey(order: Order) {
  spec earlier = old game.chase

  // Undo stops only at the start, however long the chase is and however it ended.
  claim if old whereabouts.room != :bottom {
    match order {
      :undo => game.chase.turn == max(earlier.turn - 1, 0)
      :redo => game.chase.turn == min(earlier.turn + 1, earlier.moves.size)
      :restart => game.chase.turn == 0
      :hint => game.chase.turn == earlier.turn
      :make(_) => true  // `Chase.make` has the claims about a move.
    }
  }

  // No order but a new move can cost the player any of their history.
  claim order is :make(_) or game.chase.has_history_of(earlier)

  if whereabouts.room == :bottom { obey_at_bottom(order) } else { obey_on_cliff(order) }
}

fn obey_at_bottom(order: Order) {
  match order {
    :make(:right) | :redo => ending.push(1)
    :undo => ending.push(-1)
    :restart => ending.begin()
    else => {}
  }
}

fn obey_on_cliff(order: Order) {
  match order {
    :make(move) => game.make(move)
    :undo => game.go_to(game.chase.turn - 1)
    :redo => game.go_to(game.chase.turn + 1)
    :restart => game.go_to(0)
    :hint => game.ask_for_hint()
  }
}
