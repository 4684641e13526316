// The parts of a screen that never move: its rock, ropes and ledges.
import json { Json }
import ./phase { Phase }

pub const columns = 14
pub const rows = 10

// A square, counted from the top left. Whatever drops off the screen stops in the row under it.
pub data Spot { x: Int, y: Int }

pub table Side | step: Int {
  left         | -1
  right        | 1
}

pub Side is Json

pub fn Side.opposite(self) -> Side {
  if self == :left { :right } else { :left }
}

pub fn Spot.beside(self, side: Side) -> Spot { Spot { x: @x + side.step, y: @y } }
pub fn Spot.above(self) -> Spot { Spot { x: @x, y: @y - 1 } }
pub fn Spot.below(self) -> Spot { Spot { x: @x, y: @y + 1 } }
pub fn Spot.is_off_bottom(self) -> Bool { @y >= rows }
pub fn Spot.is_on_screen(self) -> Bool { 0 <= @x < columns and 0 <= @y < rows }

pub type Shade = pale | black

// The ledges that exist in this phase.
pub fn solid_shade(phase: Phase) -> Shade {
  if phase.shines { :pale } else { :black }
}

// A ledge is a shelf along the top of its square. It's a floor and never a wall, so it can appear
// over someone's head without trapping them.
pub type Tile = air | rock | rope | ledge(Shade)

// The tiles are listed a row at a time.
pub data Cliff { tiles: List<Tile> } where tiles.size == columns * rows

// The cliff is closed at the top and the sides, and open at the bottom.
pub fn Cliff.tile(self, spot: Spot) -> Tile {
  if spot.x < 0 or spot.x >= columns or spot.y < 0 { return :rock }
  if spot.is_off_bottom() { return :air }
  @tiles[spot.y * columns + spot.x]
}

pub fn Cliff.has_ledges(self, shade: Shade) -> Bool { @tiles.has(:ledge(shade)) }

// Whether the cliff holds up something that's at `spot`.
pub fn Cliff.has_floor_under(self, spot: Spot, phase: Phase) -> Bool {
  claim result == match @tile(spot.below()) {
    :rock => true
    :ledge(:pale) => phase.shines
    :ledge(:black) => not phase.shines
    :air | :rope => false
  }

  tile = @tile(spot.below())
  tile == :rock or tile == :ledge(solid_shade(phase))
}

pub const all_spots: List<Spot> =
  List.filled_by(columns * rows, i => Spot { x: i % columns, y: i / columns })
