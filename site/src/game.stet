// The game that's being played, and what the player can do to it.
import ./bests
import ./bookmarks
import ./checks { in_background }
import ./course { Course }
import ./notices { Notice }
import ./rules/chase { Chase }
import ./rules/turn { Move }
import ./sound
import ./visits

pub var course = Course.night(visits.own_place.night())
pub var chase = chase_on(:night(visits.own_place.night()))
pub var notice = Notice.nothing

// Whether the player has changed the chase since it was set up. Coming back to it isn't playing.
var was_played = false

pub live layout = @course.layout()
pub live position = @chase.now()
pub live outcome = @position.outcome()

// The cliff and the start are ones that solvable.stet or a Ready proves can be won.
spec fn is_on_screen(played: Chase, screen: Course) -> Bool {
  (cliff, start) = (played.cliff, played.positions[0])
  match screen {
    :night(night) => cliff == night.layout().cliff and start == night.layout().start
    :made(_, ready) => ready.is_won_from(cliff, start, screen.par())
  }
}

fn chase_on(screen: Course) -> Chase {
  claim is_on_screen(result, screen)

  (laid_out, bookmark) = (screen.layout(), bookmarks.find(screen.key()))
  Chase.replayed(laid_out.cliff, laid_out.start, bookmark.moves, bookmark.turn)
}

task keep_chase {
  restart on @chase

  if not @chase.moves.is_empty() { bookmarks.record(@course.key(), @chase) }
  if @was_played { visits.record(@course) }
}

// A proof can't follow the vars past a call to the browser, so the claims on this are on the part
// that changes them.
pub fn make(move: Move) {
  if not take_turn(move) { return }
  if sound.is_on { sound.announce(@position) }
  if @outcome == :caught and @course.keeps_best() { bests.record_catch(@course, @chase.turn) }
}

fn take_turn(move: Move) -> Bool {
  claim @chase.follows(old @chase, move)
  claim result == (@chase.turn != old @chase.turn)

  if @outcome != :chasing { return false }
  is_made = @chase.make(move)
  @was_played = true
  @notice = if is_made { :nothing } else { :refused(move) }
  is_made
}

// Undoes or redoes moves, until `turn` of them stand.
pub fn go_to(turn: Int) {
  claim @chase.has_history_of(old @chase)
  claim @chase.turn == if 0 <= turn <= @chase.moves.size { turn } else { old @chase.turn }

  @chase.go_to(turn)
  @was_played = true
  @notice = :nothing
}

// The fifteen have a few thousand positions at most, so they're searched on the spot.
pub fn ask_for_hint() {
  claim @chase == old @chase

  @notice = if @course is :night(_) { notices.hint(@chase) } else { :pondering }
}

// Whatever changes the chase replaces the notice, and so stops this.
task ponder {
  run while @notice == :pondering

  asked = @chase
  @notice = await in_background(() => notices.hint(asked))
}

pub fn last_chance() -> Int? {
  lost = @chase
  if @course is :night(_) { return notices.last_chance(lost) }
  await in_background(() => notices.last_chance(lost))
}

// Choosing the screen and the night that are already in play leaves the chase as it is.
pub fn enter(screen: Course) {
  claim if screen == old @course { @chase == old @chase }

  if screen != @course { set_up(screen) }
}

fn set_up(screen: Course) {
  claim @course == screen and is_on_screen(@chase, screen)

  @chase = chase_on(screen)
  @course = screen
  @was_played = false
  @notice = :nothing
}

// A won chase isn't saved, so setting its screen up again gives a new one.
pub fn begin_again() { set_up(@course) }

pub fn clear_notice() { @notice = :nothing }
