import ../rules/cliff { all_spots }
import ../rules/screens { screens }
import ./looking { pixels_of }

test "rock is painted in just the squares that are rock, in the light and in the dark" {
  depth = each(0..screens.size)
  cliff = screens[depth].layout.cliff
  pixels = pixels_of(rock(cliff, depth, each(true, false)))
  for spot in all_spots {
    expect pixels.has((spot.x * 12 + 6, spot.y * 12 + 6)) == (cliff.tile(spot) == :rock)
  }
}
