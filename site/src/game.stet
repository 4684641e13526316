// The game that's being played, and what the player can do to it.
import ./rules/chase { Chase }
import ./rules/screens { screens }
import ./rules/turn { Move }

// How many screens down the player is.
pub var depth = 0
pub var chase = chase_at(0)

pub live screen = screens[@depth]
pub live position = @chase.now()

fn chase_at(index: Int) -> Chase {
  Chase(screens[index].layout.cliff, screens[index].layout.start)
}

pub fn make(move: Move) { _ = @chase.make(move) }

pub fn enter(index: Int) {
  @depth = index
  @chase = chase_at(index)
}
