// The game that's being played, and what the player can do to it.
import ./ending
import ./notices { Notice }
import ./progress
import ./rules/chase { Chase }
import ./rules/screens { screens }
import ./rules/turn { Move }
import ./sound

// How many screens down the player is.
pub var depth: Int = progress.last_depth
pub var chase = chase_at(progress.last_depth)
pub var notice = Notice.nothing

pub live screen = screens[@depth]
pub live position = @chase.now()
pub live outcome = @position.outcome()

// The cliff and the start are the ones that solvable.stet proves can be won.
spec fn is_on_screen(played: Chase, index: Int) -> Bool {
  played.cliff == screens[index].layout.cliff and played.positions[0] == screens[index].layout.start
}

fn chase_at(index: Int) -> Chase {
  claim is_on_screen(result, index)

  (layout, bookmark) = (screens[index].layout, progress.bookmark(screens[index]))
  Chase.replayed(layout.cliff, layout.start, bookmark.moves, bookmark.turn)
}

task keep_chase {
  restart on @chase

  if not @chase.moves.is_empty() { progress.record_chase(@screen, @chase) }
}

// A proof can't follow the vars past a call to the browser, so the claims on this and on `enter`
// are on the parts that change them.
pub fn make(move: Move) {
  if not take_turn(move) { return }
  if progress.has_sound { sound.announce(@position) }
  if @outcome == :caught { progress.record_catch(@screen, @chase.turn) }
}

fn take_turn(move: Move) -> Bool {
  claim @chase.follows(old @chase, move)
  claim result == (@chase.turn != old @chase.turn)

  if @outcome != :chasing { return false }
  is_made = @chase.make(move)
  @notice = if is_made { :nothing } else { :refused(move) }
  is_made
}

// Undoes or redoes moves, until `turn` of them stand.
pub fn go_to(turn: Int) {
  claim @chase.has_history_of(old @chase)
  claim @chase.turn == if 0 <= turn <= @chase.moves.size { turn } else { old @chase.turn }

  @chase.go_to(turn)
  @notice = :nothing
}

pub fn ask_for_hint() {
  claim @chase == old @chase

  @notice = notices.hint(@chase)
}

// Choosing the screen that's already in play leaves its chase as it is.
pub fn enter(index: Int) {
  claim if index == old @depth { @chase == old @chase }

  if index == @depth { return }
  set_up(index)
  progress.record_visit(@screen)
}

fn set_up(index: Int) {
  claim @depth == index and is_on_screen(@chase, index)

  @chase = chase_at(index)
  @depth = index
  @notice = :nothing
}

pub fn go_on_down() {
  if @depth + 1 < screens.size { enter(@depth + 1) } else { ending.begin() }
}
