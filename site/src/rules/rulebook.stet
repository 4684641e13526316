// The rules in README.md, as the claims on `play` and `settle` state them. None of this runs.
// It calls nothing in turn.stet or gravity.stet, so that a slip there can't change the rules too.
import ./cliff { Cliff, Side, Spot, columns, rows }
import ./phase { Phase }
import ./position { Cheese, Position }
import ./turn { Move }

pub spec fn is_allowed(cliff: Cliff, before: Position, move: Move) -> Bool {
  if before.outcome() != :chasing { return false }
  target = step(before.chaser, move)
  if cliff.tile(target) == :rock { return false }
  if target == before.cheese.spot and before.cheese.phase != :full { return false }
  if before.has_stone(target) {
    beyond = step(target, move)
    return move is :left | :right
      and cliff.tile(beyond) != :rock
      and not before.has_stone(beyond)
      and beyond != before.cheese.spot
  }

  match move {
    :wait | :left | :right => true
    :up => cliff.tile(before.chaser) == :rope and cliff.tile(target) == :rope
    :down => not cliff.has_floor_under(before.chaser, before.cheese.phase)
  }
}

// The chaser takes one step, and so does a stone that was in the way. Nothing else has moved yet.
pub spec fn after_step(before: Position, move: Move) -> Position {
  chaser = step(before.chaser, move)
  stones = before.stones.map(stone => if move is :left | :right and stone == chaser {
    step(stone, move)
  } else {
    stone
  })

  Position { ..before, chaser, stones }
}

spec fn step(from: Spot, move: Move) -> Spot {
  match move {
    :wait => from
    :left => from.beside(:left)
    :right => from.beside(:right)
    :up => from.above()
    :down => from.below()
  }
}

// Whether the cheese rolls or falls depends on the position before the step, and where it gets to
// depends on the position after.
pub spec fn next_cheese(cliff: Cliff, before: Position, move: Move) -> Cheese {
  (cheese, stepped) = (before.cheese, after_step(before, move))
  if stepped.chaser == cheese.spot { return cheese }
  if not holds_cheese_up(cliff, before) {
    if stops_cheese(cliff, stepped, cheese.spot.below(), cheese.phase) { return cheese }
    return Cheese { ..cheese, spot: cheese.spot.below() }
  }

  phase = cheese.phase.next()
  ahead = cheese.spot.beside(cheese.heading)
  if not stops_cheese(cliff, stepped, ahead, phase) {
    return Cheese { ..cheese, spot: ahead, phase }
  }

  heading = cheese.heading.opposite()
  behind = cheese.spot.beside(heading)
  spot = if stops_cheese(cliff, stepped, behind, phase) { cheese.spot } else { behind }
  Cheese { spot, heading, phase }
}

pub spec fn holds_cheese_up(cliff: Cliff, position: Position) -> Bool {
  (spot, phase) = (position.cheese.spot, position.cheese.phase)
  cliff.has_floor_under(spot, phase) or stops_cheese(cliff, position, spot.below(), phase)
}

// Rock and stones keep the cheese out of a square, and so does the chaser unless it arrives full.
spec fn stops_cheese(cliff: Cliff, position: Position, spot: Spot, phase: Phase) -> Bool {
  cliff.tile(spot) == :rock
    or position.has_stone(spot)
    or (spot == position.chaser and phase != :full)
}

// The chaser and each stone have gone straight down, if anywhere, and through nothing.
pub spec fn has_dropped(cliff: Cliff, from: Position, to: Position) -> Bool {
  to.cheese == from.cheese
    and to.stones.size == from.stones.size
    and is_clear_drop(cliff, from.cheese, from.chaser, to.chaser)
    and passes_no_rope(cliff, from.chaser, to.chaser)
    and every i in 0..from.stones.size {
      is_clear_drop(cliff, from.cheese, from.stones[i], to.stones[i])
        and stays_above(from.chaser, from.stones[i], to.chaser, to.stones[i])
        and stays_above(from.stones[i], from.chaser, to.stones[i], to.chaser)
        and every j in 0..from.stones.size {
          stays_above(from.stones[i], from.stones[j], to.stones[i], to.stones[j])
        }
    }
}

spec fn is_clear_drop(cliff: Cliff, cheese: Cheese, from: Spot, to: Spot) -> Bool {
  to.x == from.x and to.y >= from.y and every passed: Spot {
    if passed.x == from.x and from.y <= passed.y < to.y {
      not (passed.is_off_bottom()
        or cliff.has_floor_under(passed, cheese.phase)
        or passed == cheese.spot)
    }
  }
}

spec fn passes_no_rope(cliff: Cliff, from: Spot, to: Spot) -> Bool {
  every passed: Spot {
    if passed.x == from.x and from.y <= passed.y < to.y { cliff.tile(passed) != :rope }
  }
}

// Of two things in one column, the upper one can't catch up until the lower has left the screen.
spec fn stays_above(upper: Spot, lower: Spot, upper_after: Spot, lower_after: Spot) -> Bool {
  upper.x != lower.x
    or upper.y >= lower.y
    or upper_after.y < lower_after.y
    or lower_after.is_off_bottom()
}

// Neither the chaser nor any stone is left hanging in the air.
pub spec fn is_at_rest(cliff: Cliff, position: Position) -> Bool {
  has_a_grip = cliff.tile(position.chaser) == :rope or position.chaser == position.cheese.spot
  (has_a_grip or has_landed(cliff, position, position.chaser))
    and every stone in position.stones { has_landed(cliff, position, stone) }
}

spec fn has_landed(cliff: Cliff, position: Position, spot: Spot) -> Bool {
  if spot.is_off_bottom() { return true }
  under = spot.below()
  if under.is_off_bottom() { return false }
  cliff.has_floor_under(spot, position.cheese.phase)
    or position.stones.has(under)
    or under == position.chaser
    or under == position.cheese.spot
      and not (spot == position.chaser and position.cheese.phase == :full)
}

// The rules above share a few small helpers with the code, so these say what each of those means.
pub proof fn directions_are_as_drawn(x: i16, y: i16) {
  spec spot = Spot { x, y }
  claim spot.beside(:left) == Spot { x: x - 1, y } and spot.beside(:right) == Spot { x: x + 1, y }
  claim spot.above() == Spot { x, y: y - 1 } and spot.below() == Spot { x, y: y + 1 }
  claim spot.is_off_bottom() == (y >= rows)
  claim every side: Side { side.opposite() != side }
}

pub proof fn squares_are_as_drawn(cliff: Cliff, position: Position, spot: Spot) {
  claim every i in 0..cliff.tiles.size {
    cliff.tile(Spot { x: i % columns, y: i / columns }) == cliff.tiles[i]
  }

  claim if spot.x < 0 or spot.x >= columns or spot.y < 0 { cliff.tile(spot) == :rock }
  claim if 0 <= spot.x < columns and spot.y >= rows { cliff.tile(spot) == :air }
  claim position.has_stone(spot)
    == any stone in position.stones { stone == spot and stone.y < rows }
}

pub proof fn it_shines_within_a_roll_of_full(phase: Phase) {
  claim phase.shines == (phase.next() == :full or phase == :full or phase == Phase.full.next())
}
