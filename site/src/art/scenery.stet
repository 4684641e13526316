// Paints what stays still on a screen: the night behind it, and its rock.
import ../rules/cliff { Cliff, Spot, columns, rows }
import ./pixels { Bitmap, Color, Sprite, noise, tile_size }

pub const width: Int = columns * tile_size
pub const height: Int = rows * tile_size

// A made screen has the scenery of the first depth that the village is out of sight from.
pub const made_depth = 1

// Stars over the far side of the gorge, which hides more of them on each screen down.
pub fn backdrop(depth: Int) -> Sprite {
  Bitmap
    .painted(width, height, (x, y) => {
      below_ridge = y - (58 - depth * 8 + zigzag(x + 9, 46) / 2 - zigzag(x, 11) / 2)
      if below_ridge < 0 { sky_color(x, y) } else { far_wall_color(x, y, below_ridge) }
    })
    .traced()
}

// Rises from 0 to `peak` and falls again, over and over.
fn zigzag(x: Int, peak: Int) -> Int { peak - (x % (2 * peak) - peak).abs() }

fn sky_color(x: Int, y: Int) -> Color {
  match noise(x, y, 420) {
    0 => :mist
    1..=3 => :slate
    else => :night
  }
}

// This is only dithered, so that nobody takes it for something to stand on.
fn far_wall_color(x: Int, y: Int, below_ridge: Int) -> Color {
  is_crest = (x + y) % 2 == 0 and below_ridge < if y % 2 == 0 { 12 } else { 5 }
  is_gully =
    x % 2 == 0 and y % 2 == 0 and noise((x + zigzag(y, 30) / 3) / 6, below_ridge / 34, 4) == 0
  if is_crest or is_gully { return :ink }

  // Glowworms take over from the stars.
  if below_ridge > 60 and noise(x, below_ridge, 900) == 0 { :teal } else { :night }
}

// Black water from `shore` down, with a full moon's reflection in it.
pub fn tarn(shore: Int, moon_x: Int) -> Sprite {
  Bitmap
    .painted(width, height, (x, y) => {
      if y < shore { return none }
      (across, down) = (x - moon_x + noise(0, y, 3) - 1, y - shore - 14)
      if across.pow(2) + down.pow(2) < 50 {
        return if y % 3 == 0 { :gold } else { :cream }
      }

      if y % 2 == 0 and across.abs() < 16 and noise(x / 3, y, 3) == 0 { return :slate }
      if y % 3 == 0 and noise(x / 7, y, 4) == 0 { :night } else { :ink }
    })
    .traced()
}

// The parts of a rock, and their colors in the light and in the dark.
table Grain | lit: Color | dark: Color {
  moss      | :teal      | :slate
  rim       | :ink       | :slate
  crack     | :night     | :ink
  glint     | :mist      | :night
  face      | :slate     | :ink
}

pub fn rock(cliff: Cliff, depth: Int, is_lit: Bool) -> Sprite {
  Bitmap
    .painted(width, height, (x, y) => {
      grain = try grain_at(cliff, depth, x, y)
      if is_lit { grain.lit } else { grain.dark }
    })
    .traced()
}

fn grain_at(cliff: Cliff, depth: Int, x: Int, y: Int) -> Grain? {
  if not is_rock(cliff, x, y) { return none }
  if not is_rock(cliff, x, y - 2 - noise(x / 2, depth, 3) / 2) { return :moss }

  // Tops stay level, to be walked on, but sides and undersides are worn.
  side_wear = noise(x / tile_size, y / 3, 2)
  under_wear = noise(x / 3, y / tile_size, 3)
  if is_near_air(cliff, x, y, side_wear, under_wear) { return none }
  if is_near_air(cliff, x, y, side_wear + 1, under_wear + 1) { return :rim }
  inner_grain(x, y + depth * height)
}

fn is_near_air(cliff: Cliff, x: Int, y: Int, across: Int, down: Int) -> Bool {
  not (is_rock(cliff, x - across, y)
    and is_rock(cliff, x + across, y)
    and is_rock(cliff, x, y + down))
}

// The rock lies in wavy beds, each of which is split into blocks.
fn inner_grain(x: Int, y: Int) -> Grain {
  level = y + zigzag(x, 17) / 5
  along = x + noise(level / 8, 0, 19)
  (across, down) = (along % 19, level % 8)
  if across == 0 or (down == 0 and noise(along / 4, level, 5) > 0) { return :crack }
  if down == 1 and across < noise(along / 19, level, 9) - 2 { return :glint }
  if noise(x, y, 40) == 0 { :crack } else { :face }
}

// Whatever touches the edge of the screen is taken to go on past it.
fn is_rock(cliff: Cliff, x: Int, y: Int) -> Bool {
  cliff.tile(Spot { x: x.clamp(0, width - 1) / tile_size, y: y.clamp(0, height - 1) / tile_size })
    == :rock
}
