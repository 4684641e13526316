// Pixel art in eight colors. It's painted on a Bitmap, and then traced into SVG paths.

// Each color's value is in style.css. `letter` stands for it in a drawing.
pub table Color | letter: u8 {
  ink           | 'k'
  night         | 'n'
  slate         | 's'
  mist          | 'm'
  cream         | 'c'
  gold          | 'g'
  ember         | 'e'
  teal          | 't'
}

// The side of one square of the cliff, in pixels.
pub const tile_size = 12

// All of a sprite's pixels of one color.
pub data Layer { key color: Color, path: Text }
pub data Sprite { layers: List<Layer> }

pub type Bitmap { pub readonly width: Int, pub readonly height: Int, pixels: List<Color?> }

pub fn Bitmap.new(width: Int, height: Int) -> Bitmap {
  Bitmap.painted(width, height, (_, _) => none)
}

pub fn Bitmap.painted(width: Int, height: Int, color_at: fn(Int, Int) -> Color?) -> Bitmap {
  Bitmap {
    width,
    height,
    pixels: List.filled_by(width * height, i => color_at(i % width, i / width)),
  }
}

// Reads a drawing that has a letter for each pixel, and a dot where it's clear.
pub fn Bitmap.drawn(drawing: Str) -> Bitmap {
  lines = drawing.lines()
  Bitmap.painted(
    lines[0].size,
    lines.size,
    (x, y) => Color.all.first_where(color => color.letter == lines[y][x]),
  )
}

pub fn Bitmap.at(self, x: Int, y: Int) -> Color? { @pixels[y * @width + x] }

// A pixel beyond the edge is left out.
pub fn Bitmap.set(edit self, x: Int, y: Int, color: Color) {
  if 0 <= x < @width and 0 <= y < @height { @pixels[y * @width + x] = color }
}

pub fn Bitmap.stamp(edit self, other: Bitmap, left: Int, top: Int) {
  for y in 0..other.height {
    for x in 0..other.width {
      if other.at(x, y) is some(color) { @set(left + x, top + y, color) }
    }
  }
}

// Each run of one color along a row becomes a rectangle in that color's path.
pub fn Bitmap.traced(self) -> Sprite {
  var layers = Color.all.map(color => Layer { color, path: "" })
  for y in 0..@height {
    var start = 0
    for x in 1..=@width {
      if x < @width and @at(x, y) == @at(start, y) { continue }
      if @at(start, y) is some(color) { layers[Int(color)].path.add("M{start} {y}H{x}v1H{start}z") }
      start = x
    }
  }

  Sprite { layers: layers.filter(layer => not layer.path.is_empty()) }
}

pub fn sprite(drawing: Str) -> Sprite { Bitmap.drawn(drawing).traced() }

// A number below `limit` that looks random, but is always the same for the same place.
pub fn noise(x: Int, y: Int, limit: Int) -> Int {
  mixed = u32.wrap(x * 374_761_393 + y * 668_265_263)
  stirred = (mixed ^ (mixed >> 13)) *% 1_274_126_177
  Int(stirred >> 16) % limit
}
