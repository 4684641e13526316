// The game that's being played, and what the player can do to it.
import ./notices { Notice }
import ./rules/chase { Chase }
import ./rules/screens { screens }
import ./rules/turn { Move }

// How many screens down the player is.
pub var depth = 0
pub var chase = chase_at(0)
pub var notice = Notice.nothing

pub live screen = screens[@depth]
pub live position = @chase.now()
pub live outcome = @position.outcome()

fn chase_at(index: Int) -> Chase {
  Chase(screens[index].layout.cliff, screens[index].layout.start)
}

pub fn make(move: Move) {
  if @outcome != :chasing { return }
  @notice = if @chase.make(move) { :nothing } else { :refused(move) }
}

// Undoes or redoes moves, until `turn` of them stand.
pub fn go_to(turn: Int) {
  @chase.go_to(turn)
  @notice = :nothing
}

pub fn enter(index: Int) {
  @depth = index
  @chase = chase_at(index)
  @notice = :nothing
}
