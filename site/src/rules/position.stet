// Where everything that moves is, between two turns.
import ./cliff { Cliff, Side, Spot }
import ./phase { Phase }

pub data Cheese { spot: Spot, heading: Side, phase: Phase }
pub data Position { chaser: Spot, cheese: Cheese, stones: List<Spot> }

pub type Outcome = chasing | caught | chaser_fell | cheese_fell

pub fn Position.outcome(self) -> Outcome {
  if @chaser.is_off_bottom() { return :chaser_fell }
  if @cheese.spot.is_off_bottom() { return :cheese_fell }
  if @chaser == @cheese.spot { :caught } else { :chasing }
}

// A stone that has dropped off the screen is in nobody's way.
pub fn Position.has_stone(self, spot: Spot) -> Bool {
  not spot.is_off_bottom() and @stones.has(spot)
}

// Nothing is inside rock, neither the chaser nor the cheese is inside a stone, and those two share
// a square only if the cheese is full.
pub fn Position.is_sound(self, cliff: Cliff) -> Bool {
  cliff.tile(@chaser) != :rock
    and cliff.tile(@cheese.spot) != :rock
    and @stones.all(stone => cliff.tile(stone) != :rock)
    and not @has_stone(@chaser)
    and not @has_stone(@cheese.spot)
    and (@outcome() != :caught or @cheese.phase == :full)
}
