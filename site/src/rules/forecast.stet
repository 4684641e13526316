// What the player is told about the turns to come.
import ./cliff { Cliff, Shade, Spot, solid_shade }
import ./gravity { is_cheese_falling }
import ./phase { Phase }
import ./position { Cheese, Position }
import ./turn { Move, play }

// What the next move will do to a ledge.
pub type Fate = staying | vanishing | absent | appearing

pub fn fate_of(shade: Shade, cliff: Cliff, position: Position) -> Fate {
  is_there_next = shade == solid_shade(next_phase(cliff, position))
  if shade == solid_shade(position.cheese.phase) {
    if is_there_next { :staying } else { :vanishing }
  } else {
    if is_there_next { :appearing } else { :absent }
  }
}

pub fn next_phase(cliff: Cliff, position: Position) -> Phase {
  phase = position.cheese.phase
  if is_cheese_falling(cliff, position) { phase } else { phase.next() }
}

// Whichever move is made, each ledge does just what was forecast. So no floor goes without warning,
// and there are no false alarms.
pub proof fn forecast_comes_true(cliff: Cliff, before: Position, move: Move, spot: Spot) {
  claim if play(cliff, before, move) returns some(after) {
    was_floor = cliff.has_floor_under(spot, before.cheese.phase)
    is_floor = cliff.has_floor_under(spot, after.cheese.phase)
    match cliff.tile(spot.below()) {
      :ledge(shade) => match fate_of(shade, cliff, before) {
        :staying => was_floor and is_floor
        :vanishing => was_floor and not is_floor
        :absent => not was_floor and not is_floor
        :appearing => not was_floor and is_floor
      }
      else => was_floor == is_floor
    }
  }
}

// How many times the cheese has to roll before the ledges that exist now will vanish.
pub fn rolls_until_change(phase: Phase) -> Int {
  spec later = [phase.next(), phase.next().next(), phase.next().next().next()]
  claim later.find_where(other => other.shines != phase.shines) == result - 1

  match phase {
    :waxing_gibbous | :waning_crescent => 3
    :full | :new_moon => 2
    :waning_gibbous | :waxing_crescent => 1
  }
}

// Where the cheese goes if the chaser only waits, until it next turns full or the chase ends.
pub fn trail(cliff: Cliff, start: Position) -> List<Cheese> {
  var steps = List<Cheese>(), position = start
  while play(cliff, position, :wait) is some(after) {
    steps.push(after.cheese)
    if after.cheese.phase == :full and position.cheese.phase != :full { break }
    position = after
  }

  steps
}
