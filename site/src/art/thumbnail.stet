import ../rules/cliff { Spot, columns, rows }
import ../rules/layout { Layout }
import ./pixels { Bitmap, Color, Sprite }

// A screen at one pixel to the square.
pub fn thumbnail(layout: Layout) -> Sprite {
  Bitmap.painted(columns, rows, (x, y) => color_of(layout, Spot { x, y })).traced()
}

fn color_of(layout: Layout, spot: Spot) -> Color {
  if spot == layout.start.chaser { return :ember }
  if spot == layout.start.cheese.spot { return :gold }
  if layout.start.has_stone(spot) { return :mist }
  match layout.cliff.tile(spot) {
    :air | :rope => :night
    :rock => :slate
    :ledge(:pale) => :cream
    :ledge(:black) => :ink
  }
}
