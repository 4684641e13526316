import ../rules/cliff { Spot, columns, rows }
import ../rules/layout { Layout }
import ./pixels { Bitmap, Color, Sprite }

// The side of a square, in pixels. A rope is thin, and everything else fills its square.
const side = 3

pub const thumbnail_width: Int = columns * side
pub const thumbnail_height: Int = rows * side

pub fn thumbnail(layout: Layout) -> Sprite {
  Bitmap.painted(thumbnail_width, thumbnail_height, (x, y) => color_at(layout, x, y)).traced()
}

fn color_at(layout: Layout, x: Int, y: Int) -> Color {
  spot = Spot { x: x / side, y: y / side }
  if spot == layout.start.chaser { return :ember }
  if spot == layout.start.cheese.spot { return :gold }
  if layout.start.has_stone(spot) { return :mist }
  match layout.cliff.tile(spot) {
    :rope if x % side == side / 2 => :teal
    :air | :rope => :night
    :rock => :slate
    :ledge(:pale) => :cream
    :ledge(:black) => :ink
  }
}
