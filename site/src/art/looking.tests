// Helpers that read a sprite back from its paths, and judge it as a player would.
import ../rules/forecast { Fate }
import ./pixels { Color, Sprite }

// The color at each x and y that's painted. A run's path is "M{left} {y}H{right}v1H{left}z".
pub fn pixels_of(sprite: Sprite) -> Map<(Int, Int), Color> {
  var pixels = Map<(Int, Int), Color>()
  for layer in sprite.layers {
    for run in layer.path.split('M').list()[1..] {
      [left, y, right] = run.cut('v').0
          .replace("H", " ")
          .split(' ')
          .list()
          .filter_map(word => word.to_int())
        else panic("that isn't a run")
      for x in left..right { pixels[(x, y)] = layer.color }
    }
  }

  pixels
}

// What the Rules dialog says that a ledge with this picture will do. A whole one stays, a cracked
// one vanishes, a checkered one appears, and an outline isn't there.
pub fn apparent_fate(ledge: Sprite) -> Fate? {
  pixels = pixels_of(ledge)
  widths = List.filled_by(5, row => pixels.count((place, _) => place.1 == row))
  cracks = pixels.count((_, color) => color == :ember)
  is_solid = widths[..4].all(width => width == 12)
  if is_solid and cracks >= 12 { return :vanishing }
  if cracks > 0 { return none }
  if is_solid { return :staying }
  if widths.all(width => 5 <= width <= 8) { return :appearing }
  if 6 <= pixels.size <= 12 { :absent } else { none }
}
