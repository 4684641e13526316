import ./cliff { Side }
import ./design { Thing, bare_floor }
import ./forecast
import ./painting { Dab, at, painted }
import ./phase { Phase }
import ./screens { screens }
import ./turn { Move }

fn words_after(edits: [(Int, Int, Thing)], phase: Phase = :full, heading: Side = :left) -> Text {
  var made = bare_floor
  made.phase = phase
  made.heading = heading
  for (column, row, thing) in edits { expect made.paint(at(column, row), thing) is none }
  judge(made).words()
}

expect words_after([]) == "It can be caught in 6 moves."
expect words_after([], heading: :right) == "It can be caught in 7 moves."
expect words_after([], phase: :new_moon) == "It can be caught in 9 moves."
expect words_after([(3, 9, :cheese)]) == "It can be caught in 1 move."
expect words_after([(7, 9, :rock)]) == "It can't be caught."

test "your fall is named before a stone's, and a stone's before any catch" {
  expect words_after([(2, 10, :pale_ledge)]) == "It can be caught in 6 moves."
  edits = [(2, 10, Thing.pale_ledge), (5, 5, Thing.stone)]
  expect words_after(edits) == "A stone would fall at the start."
  expect words_after(edits, phase: :new_moon) == "You would fall at the start."
}

test "you would fall with a loose stone, from the bottom row, or into a full cheese" {
  expect words_after([(5, 5, :stone), (5, 4, :chaser)]) == "You would fall at the start."
  expect words_after([(5, 10, :chaser)]) == "You would fall at the start."
  expect words_after([(13, 8, :chaser)]) == "You would fall at the start."
}

test "the cheese may start in the air, a stone on your head, and you on a dark cheese" {
  expect words_after([(2, 7, :cheese)]) == "It can be caught in 2 moves."
  expect words_after([(2, 8, :stone)]) == "It can be caught in 6 moves."
  expect words_after([(13, 8, :chaser)], phase: :new_moon).starts_with("It can be caught in")
}

test "a copy of any of the fifteen has its par" {
  screen = screens[each(0..screens.size)]
  expect judge(Design.copied(screen.layout)) is :ready(ready) and ready.par == screen.solution.size
}

test "any design can be judged, and a ready one has a trail wherever it's played to" (
  dabs: List<Dab>,
  moves: List<Move>,
) {
  set_time_limit(120s)
  :ready(ready) = judge(painted(dabs), limit: 500) else return
  expect ready.win.now().outcome() == :caught and ready.win.turn == ready.par
  var chase = Chase(ready.win.cliff, ready.win.positions[0])
  for move in moves {
    if chase.make(move) and chase.now().outcome() == :chasing {
      expect not forecast.trail(chase.cliff, chase.now()).steps.is_empty()
    }
  }
}
