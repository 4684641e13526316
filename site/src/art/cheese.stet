// Paints the cheese in each of its phases, and the light that it sheds.
import ../rules/phase { Phase }
import ./pixels { Bitmap, Color, Sprite, tile_size }

const face = Bitmap.drawn("""
  ....cccc....
  ..ccggggcc..
  .cggggggggc.
  .cgeegggggc.
  cggeegggeggc
  cggggggggggc
  cggggggggggc
  cgggggeegggc
  .cgeggeeggc.
  .cggggggggc.
  ..ccggggcc..
  ....cccc....
  """)

// The holes go round as the wheel rolls, but its shadow stays upright, as the moon's does.
pub fn wheel(phase: Phase, quarter_turns: Int) -> Sprite {
  wheel_bitmap(phase, quarter_turns).traced()
}

fn wheel_bitmap(phase: Phase, quarter_turns: Int) -> Bitmap {
  Bitmap.painted(tile_size, tile_size, (x, y) => {
    var source = (x, y)
    for _ in 0..quarter_turns.floor_mod(4) { source = (source.1, tile_size - 1 - source.0) }
    color = try face.at(source.0, source.1)
    if is_lit(phase, x, y) { color } else { shadowed(color) }
  })
}

table shadowed(color: Color) -> Color {
  :cream => :mist
  :ember => :slate
  else   => :ink
}

fn is_lit(phase: Phase, x: Int, y: Int) -> Bool {
  radius = F64(tile_size) / 2.0
  (right, down) = (F64(x) + 0.5 - radius, F64(y) + 0.5 - radius)

  // This runs from -1 at the left of the row to 1 at its right.
  across = right / (radius * radius - down * down).sqrt()
  match phase {
    :new_moon => false
    :waxing_crescent => across > 0.45
    :waxing_gibbous => across > -0.45
    :full => true
    :waning_gibbous => across < 0.45
    :waning_crescent => across < -0.45
  }
}

pub const halo_radius = 36

// A dithered glow for each phase, with the cheese's place at its center.
pub const halos: List<Sprite> = Phase.all.map(phase => halo(reach(phase)))

table reach(phase: Phase) -> Int {
  :full                              => halo_radius
  :waxing_gibbous or :waning_gibbous => 24
  else                               => 0
}

fn halo(radius: Int) -> Sprite {
  Bitmap
    .painted(2 * halo_radius, 2 * halo_radius, (x, y) => {
      distance =
        F64((2 * (x - halo_radius) + 1).pow(2) + (2 * (y - halo_radius) + 1).pow(2)).sqrt() / 2.0
      if distance < F64(radius) * dither_reach(x, y) { :slate } else { none }
    })
    .traced()
}

// How far out a pixel still glows, as a share of the halo's radius.
fn dither_reach(x: Int, y: Int) -> F64 {
  if (x + y) % 2 == 1 { return 0.3 }
  if x % 2 == 1 { return 0.5 }
  if (x + y) % 4 == 2 { 0.75 } else { 1.0 }
}
