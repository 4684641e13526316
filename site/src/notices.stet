// The line of words under the scene.
import ./rules/chase { Chase }
import ./rules/cliff { Spot, columns }
import ./rules/solver
import ./rules/turn { Move }

pub type Notice =
  | nothing
  | refused(Move)
  | pondering
  | advised(move: Move, moves_left: Int)
  | too_late(last_chance: Int?)
  | silent

// The hint is the next move of a shortest catch, or else how far there is to undo.
pub fn hint(chase: Chase) -> Notice {
  match solver.shortest_catch(chase.cliff, chase.now()) {
    :route(moves) if moves.is_empty() => :nothing
    :route(moves) => :advised(moves[0], moves.size)
    :hopeless => :too_late(last_chance(chase))
    :tangled => :silent
  }
}

// The last of the moves that stand from which the cheese can be caught, if that's known.
pub fn last_chance(chase: Chase) -> Int? {
  solver.last_chance(chase.cliff, chase.positions[..chase.turn + 1])
}

pub fn Notice.words(self, chase: Chase) -> Text {
  match self {
    :nothing => ""
    :refused(move) => refusal(chase, move)
    :pondering => "The rock is thinking…"
    :advised(move, moves_left) => "The rock whispers: “{advice(move)}.” You can catch it in {moves_left.with_noun("move", "moves")}."
    :too_late(_) => "The rock whispers: “We tried that too.” It can't be caught from here."
    :silent => "The rock is silent."
  }
}

table advice(move: Move) -> Str {
  :wait  => "Wait"
  :left  => "Step left"
  :right => "Step right"
  :up    => "Climb up"
  :down  => "Climb down"
}

fn refusal(chase: Chase, move: Move) -> Text {
  position = chase.now()
  target = target_of(move, position.chaser)
  if move == :up
      and (chase.cliff.tile(position.chaser), chase.cliff.tile(target)) != (:rope, :rope) {
    return "You need a rope to climb any higher."
  }

  if move == :down and chase.cliff.has_floor_under(position.chaser, position.cheese.phase) {
    if chase.cliff.tile(target) != :rock { return "You can't climb down through a ledge." }
    return "You're on firm ground. To let a turn pass, wait."
  }

  if target.x < 0 or target.x >= columns { return "The cheese didn't go that way." }
  if target == position.cheese.spot { return "It isn't full, so you can't get a grip on it." }
  if position.has_stone(target) { "That stone won't budge." } else { "That's solid rock." }
}

fn target_of(move: Move, from: Spot) -> Spot {
  match move {
    :wait => from
    :left => from.beside(:left)
    :right => from.beside(:right)
    :up => from.above()
    :down => from.below()
  }
}
