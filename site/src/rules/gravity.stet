// What holds things up, and what happens when nothing does.
import ./cliff { Cliff, Spot, rows }
import ./position { Position }
import ./rulebook { has_dropped, holds_cheese_up, is_at_rest }

// The chaser and the cheese are solid to each other, until it's full.
pub fn cheese_can_enter(position: Position, spot: Spot) -> Bool {
  not position.has_stone(spot) and (spot != position.chaser or position.cheese.phase == :full)
}

pub fn chaser_can_enter(position: Position, spot: Spot) -> Bool {
  not position.has_stone(spot) and (spot != position.cheese.spot or position.cheese.phase == :full)
}

pub fn is_cheese_falling(cliff: Cliff, position: Position) -> Bool {
  claim result == not holds_cheese_up(cliff, position)

  not cliff.has_floor_under(position.cheese.spot, position.cheese.phase)
    and cheese_can_enter(position, position.cheese.spot.below())
}

// A chaser grabs any rope in their square, and hangs on to a cheese that they've caught.
pub fn is_chaser_falling(cliff: Cliff, position: Position) -> Bool {
  here = position.chaser
  not here.is_off_bottom()
    and here != position.cheese.spot
    and cliff.tile(here) != :rope
    and not cliff.has_floor_under(here, position.cheese.phase)
    and (here.below().is_off_bottom() or chaser_can_enter(position, here.below()))
}

// A stone comes to rest on anything, even on a head.
fn is_stone_falling(cliff: Cliff, position: Position, stone: Spot) -> Bool {
  under = stone.below()
  if stone.is_off_bottom() { return false }
  if under.is_off_bottom() { return true }
  not cliff.has_floor_under(stone, position.cheese.phase)
    and not position.has_stone(under)
    and under != position.chaser
    and under != position.cheese.spot
}

pub fn is_settled(cliff: Cliff, position: Position) -> Bool {
  claim if position.is_sound(cliff) { result == is_at_rest(cliff, position) }

  not is_chaser_falling(cliff, position)
    and position.stones.all(stone => not is_stone_falling(cliff, position, stone))
}

// Drops the chaser and the stones as far as they go. The cheese is a moon, so it takes its time.
pub fn settle(cliff: Cliff, edit position: Position) {
  claim is_settled(cliff, position)
  claim position.cheese == old position.cheese
  claim if (old position).is_sound(cliff) { position.is_sound(cliff) }
  claim if (old position).is_sound(cliff) { has_dropped(cliff, old position, position) }
  claim terminates

  loop {
    decreases max(rows - position.chaser.y, 0)
      + position.stones.sum(stone => max(rows - stone.y, 0))

    if is_chaser_falling(cliff, position) {
      position.chaser = position.chaser.below()
      continue
    }

    loose =
      position.stones.find_where(stone => is_stone_falling(cliff, position, stone)) else return
    position.stones[loose] = position.stones[loose].below()
  }
}
