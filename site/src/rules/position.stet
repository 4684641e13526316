// Where everything that moves is, between two turns.
import ./cliff { Cliff, Side, Spot, rows }
import ./phase { Phase }

pub data Cheese { spot: Spot, heading: Side, phase: Phase }
pub data Position { chaser: Spot, cheese: Cheese, stones: List<Spot> }

pub type Outcome = chasing | caught | chaser_fell | cheese_fell

pub fn Position.outcome(self) -> Outcome {
  claim (result == :chaser_fell) == (@chaser.y >= rows)
  claim (result == :cheese_fell) == (@chaser.y < rows <= @cheese.spot.y)
  claim (result == :caught) == (@chaser == @cheese.spot and @chaser.y < rows)

  if @chaser.is_off_bottom() { return :chaser_fell }
  if @cheese.spot.is_off_bottom() { return :cheese_fell }
  if @chaser == @cheese.spot { :caught } else { :chasing }
}

// A stone that has dropped off the screen is in nobody's way.
pub fn Position.has_stone(self, spot: Spot) -> Bool {
  not spot.is_off_bottom() and @stones.has(spot)
}

// Nothing on the screen is inside rock or inside a stone, and the chaser and the cheese share a
// square only if it's full.
pub fn Position.is_sound(self, cliff: Cliff) -> Bool {
  cliff.tile(@chaser) != :rock
    and cliff.tile(@cheese.spot) != :rock
    and @stones.all(stone => cliff.tile(stone) != :rock)
    and not @has_stone(@chaser)
    and not @has_stone(@cheese.spot)
    and are_apart(@stones)
    and (@outcome() != :caught or @cheese.phase == :full)
}

fn are_apart(stones: [Spot]) -> Bool {
  claim result == every i in 0..stones.size {
    every j in 0..i { stones[i].is_off_bottom() or stones[i] != stones[j] }
  }

  for i, stone in stones {
    if not stone.is_off_bottom() and stones[..i].has(stone) { return false }
  }

  true
}
