// The line of words under the scene.
import ./rules/chase { Chase }
import ./rules/cliff { Spot }
import ./rules/turn { Move }

pub type Notice = nothing | refused(Move)

pub fn Notice.words(self, chase: Chase) -> Text {
  match self {
    :nothing => ""
    :refused(move) => refusal(chase, move)
  }
}

fn refusal(chase: Chase, move: Move) -> Text {
  position = chase.now()
  target = target_of(move, position.chaser)
  if move == :up
      and (chase.cliff.tile(position.chaser), chase.cliff.tile(target)) != (:rope, :rope) {
    return "You need a rope to climb any higher."
  }

  if move == :down and chase.cliff.has_floor_under(position.chaser, position.cheese.phase) {
    return "You're on firm ground. To let a turn pass, wait."
  }

  if target == position.cheese.spot { return "It isn't full, so you can't get a grip on it." }
  if position.has_stone(target) { "That stone won't budge." } else { "That's solid rock." }
}

fn target_of(move: Move, from: Spot) -> Spot {
  match move {
    :wait => from
    :left => from.beside(:left)
    :right => from.beside(:right)
    :up => from.above()
    :down => from.below()
  }
}
