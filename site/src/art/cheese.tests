// The middle row of the wheel, with a # for each pixel that's lit.
fn middle_row(phase: Phase, quarter_turns: Int) -> Text {
  bitmap = wheel_bitmap(phase, quarter_turns)
  List
    .filled_by(tile_size, x => if bitmap.at(x, 5) is some(:gold | :cream | :ember) {
      "#"
    } else {
      "."
    })
    .join("")
}

test "the light comes in from the right and leaves by the left, however the wheel has turned" {
  quarter_turns = each(0..4)
  expect Phase.all.map(phase => middle_row(phase, quarter_turns)) == [
    "............", ".........###", "...#########", "############", "#########...", "###.........",
  ]
}
