test "a drawing is traced into a path for each color that it uses" {
  expect sprite("gg.e\n.ggg").layers == [
    Layer { color: :gold, path: "M0 0H2v1H0zM1 1H4v1H1z" },
    Layer { color: :ember, path: "M3 0H4v1H3z" },
  ]
}

test "a stamp is cut off at the edge, and its clear pixels hide nothing" {
  var bitmap = Bitmap.drawn("kkk\nkkk")
  bitmap.stamp(Bitmap.drawn(".gg"), 1, 0)
  expect bitmap == Bitmap.drawn("kkg\nkkk")
}
