// What the player is told about the turns to come.
import ./cliff { Cliff, Shade, Spot, solid_shade }
import ./gravity { is_cheese_falling }
import ./phase { Phase }
import ./position { Cheese, Position }
import ./turn { Move, play }

// What the next move will do to a ledge.
pub type Fate = staying | vanishing | absent | appearing

pub fn fate_of(shade: Shade, cliff: Cliff, position: Position) -> Fate {
  is_there_next = shade == solid_shade(next_phase(cliff, position))
  if shade == solid_shade(position.cheese.phase) {
    if is_there_next { :staying } else { :vanishing }
  } else {
    if is_there_next { :appearing } else { :absent }
  }
}

pub fn next_phase(cliff: Cliff, position: Position) -> Phase {
  phase = position.cheese.phase
  if is_cheese_falling(cliff, position) { phase } else { phase.next() }
}

// Whichever move is made, each ledge does just what was forecast. So no floor goes without warning,
// and there are no false alarms.
pub proof fn forecast_comes_true(cliff: Cliff, before: Position, move: Move, spot: Spot) {
  claim if play(cliff, before, move) returns some(after) {
    was_floor = cliff.has_floor_under(spot, before.cheese.phase)
    is_floor = cliff.has_floor_under(spot, after.cheese.phase)
    match cliff.tile(spot.below()) {
      :ledge(shade) => match fate_of(shade, cliff, before) {
        :staying => was_floor and is_floor
        :vanishing => was_floor and not is_floor
        :absent => not was_floor and not is_floor
        :appearing => not was_floor and is_floor
      }
      else => was_floor == is_floor
    }
  }
}

// How many times the cheese has to roll before the ledges that exist now will vanish.
pub fn rolls_until_change(phase: Phase) -> Int {
  spec later = [phase.next(), phase.next().next(), phase.next().next().next()]
  claim later.find_where(other => other.shines != phase.shines) == result - 1

  match phase {
    :waxing_gibbous | :waning_crescent => 3
    :full | :new_moon => 2
    :waning_gibbous | :waxing_crescent => 1
  }
}

table rolls_until_full(phase: Phase) -> Int {
  :full            => 6
  :waning_gibbous  => 5
  :waning_crescent => 4
  :new_moon        => 3
  :waxing_crescent => 2
  :waxing_gibbous  => 1
}

// What the dial says is coming.
pub type Outlook =
  | over
  | holds(shade: Shade)
  | vanishes(shade: Shade, rolls: Int)
  | keeps_phase
  | appears(shade: Shade, rolls: Int)
  | turns_full(rolls: Int)

pub fn outlook(cliff: Cliff, position: Position) -> Outlook {
  // It never names a shade of ledge that the screen hasn't got.
  claim if result is :holds(shade) | :vanishes(shade, _) | :appears(shade, _) {
    any tile in cliff.tiles { tile == :ledge(shade) }
  }

  // Nor does it keep quiet about a floor that could go.
  claim if position.outcome() == :chasing
      and cliff.tiles.has(:ledge(solid_shade(position.cheese.phase))) {
    result is :holds(_) | :vanishes(_, _)
  }

  if position.outcome() != :chasing { return :over }
  (phase, is_falling) = (position.cheese.phase, is_cheese_falling(cliff, position))
  solid = solid_shade(phase)
  if cliff.has_ledges(solid) {
    return if is_falling { :holds(solid) } else { :vanishes(solid, rolls_until_change(phase)) }
  }

  if is_falling { return :keeps_phase }
  other = if solid == :pale { Shade.black } else { Shade.pale }
  if cliff.has_ledges(other) { return :appears(other, rolls_until_change(phase)) }
  :turns_full(rolls_until_full(phase))
}

spec fn phase_after(phase: Phase, rolls: Int) -> Phase {
  Phase.all[(Int(phase) + rolls).floor_mod(6)]
}

// What's promised happens on the very roll that's named, and no sooner. If that's the next, it
// happens whichever move is made.
pub proof fn outlook_comes_true(cliff: Cliff, before: Position, move: Move) {
  spec phase = before.cheese.phase
  claim match outlook(cliff, before) {
    :over => before.outcome() != :chasing
    :holds(shade) => solid_shade(phase) == shade and is_cheese_falling(cliff, before)
    :keeps_phase => is_cheese_falling(cliff, before)
    :vanishes(shade, rolls) => rolls > 0 and every done in 0..=rolls {
      (solid_shade(phase_after(phase, done)) == shade) == (done < rolls)
    }
    :appears(shade, rolls) => rolls > 0 and every done in 0..=rolls {
      (solid_shade(phase_after(phase, done)) == shade) == (done == rolls)
    }
    :turns_full(rolls) => rolls > 0
      and every done in 1..=rolls { (phase_after(phase, done) == :full) == (done == rolls) }
  }

  claim if play(cliff, before, move) returns some(after) {
    match outlook(cliff, before) {
      :holds(_) | :keeps_phase => after.cheese.phase == phase
      :vanishes(shade, 1) => solid_shade(after.cheese.phase) != shade
      :appears(shade, 1) => solid_shade(after.cheese.phase) == shade
      :turns_full(1) => after.cheese.phase == :full
      else => after.cheese.phase == phase_after(phase, 1) or after.outcome() == :caught
    }
  }
}

// There's no ring if the cheese leaves the screen first.
pub data Trail { steps: List<Cheese>, ring: Spot? }

// A chaser who waits here, in the rock beyond the screen's corner, is in nothing's way.
const out_of_the_way = Spot { x: -1, y: -1 }

// Where the cheese goes if the chaser only waits, until it next turns full or is caught. If that
// drops the chaser off the screen, it goes on without them.
pub fn trail(cliff: Cliff, start: Position) -> Trail {
  var steps = List<Cheese>(), position = start
  while play(cliff, position, :wait) is some(after) {
    steps.push(after.cheese)
    has_turned_full = after.cheese.phase == :full and position.cheese.phase != :full
    if has_turned_full or after.outcome() == :caught {
      return Trail { steps, ring: after.cheese.spot }
    }

    position = after
    if position.chaser.is_off_bottom() { position.chaser = out_of_the_way }
  }

  Trail { steps, ring: none }
}
