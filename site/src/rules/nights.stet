// The nights of the fifteen. Each is its screen again, with the cheese starting one phase later.
import ./gravity { is_settled }
import ./layout { Layout }
import ./phase { Phase }
import ./position { Cheese, Position }
import ./screens { Screen, screens }
import ./solver
import ./turn { Move }

const night_count = 6

// Night 1 is the screen as it's listed. Some later ones can't be won, or don't start at rest, and
// there's no Night for those, so nothing can put one in play.
pub type Night { pub readonly depth: Int, pub readonly number: Int }
  claim can_be_played(@depth, @number)

// The build searches for these, and solvable.stet plays each one through. A night that's skipped
// has none.
const solutions: List<List<List<Move>?>> =
  screens.map(screen => List.filled_by(night_count, i => solution_on(screen, i + 1)))

fn solution_on(screen: Screen, number: Int) -> List<Move>? {
  if number == 1 { return screen.solution }
  layout = layout_on(screen, number)
  if not is_settled(layout.cliff, layout.start) { return none }
  match solver.shortest_catch(layout.cliff, layout.start) {
    :route(moves) => moves
    :hopeless => none
    :tangled => panic("a night is too tangled to check")
  }
}

fn layout_on(screen: Screen, number: Int) -> Layout {
  var layout = copy screen.layout
  layout.start.cheese.phase = Phase.all[(Int(layout.start.cheese.phase) + number - 1) % night_count]
  layout
}

fn can_be_played(depth: Int, number: Int) -> Bool {
  0 <= depth < screens.size
    and 1 <= number <= night_count
    and solutions[depth][number - 1] is not none
}

pub fn Night.of(depth: Int, number: Int) -> Night? {
  claim (result is not none) == can_be_played(depth, number)
  claim if result is some(night) { night.depth == depth and night.number == number }

  if can_be_played(depth, number) { Night { depth, number } } else { none }
}

pub fn Night.first(depth: Int) -> Night {
  claim result.depth == depth and result.number == 1

  Night.of(depth, 1) else panic("there's no such screen")
}

pub const all_nights: List<Night> = List
  .filled_by(screens.size * night_count, i => Night.of(i / night_count, i % night_count + 1))
  .filter_map(night => night)

// The screen's next night that can be played, or else its first.
pub fn Night.next(self) -> Night {
  claim result.depth == @depth and (result.number > @number or result.number == 1)
  claim every skipped in @number + 1..=6 {
    if result.number == 1 or skipped < result.number { not can_be_played(@depth, skipped) }
  }

  for later in @number + 1..=night_count {
    if Night.of(@depth, later) is some(night) { return night }
  }

  Night.first(@depth)
}

pub fn Night.screen(self) -> read Screen { screens[@depth] }

pub fn Night.layout(self) -> Layout {
  spec listed = screens[@depth].layout
  spec phase = result.start.cheese.phase
  claim Int(phase) == (Int(listed.start.cheese.phase) + @number - 1) % 6
  claim result == Layout {
    ..listed,
    start: Position { ..listed.start, cheese: Cheese { ..listed.start.cheese, phase } },
  }

  claim if @number == 1 { result == listed }

  layout_on(@screen(), @number)
}

// One of the shortest ways to a catch.
pub fn Night.solution(self) -> List<Move> {
  solutions[@depth][@number - 1] else panic("a night has a solution")
}

// What its chase is saved under. Night 1's is the title alone, as it was before there were nights.
pub fn Night.key(self) -> Text {
  if @number == 1 { @screen().title } else { "night/{@number}/{@screen().title}" }
}

const no_two_share_a_key: Bool =
  Set.of(all_nights.map(night => night.key())).size == all_nights.size

// So saving one night's chase leaves every other's, and night 1 finds what older versions saved.
pub proof fn keys_are_apart(night: Night) {
  claim no_two_share_a_key
  claim if night.number == 1 { night.key() == screens[night.depth].title }
}
