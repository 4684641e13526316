import ./looking { apparent_fate }

test "every ledge looks like its fate" {
  fate = each(Fate.all)
  expect apparent_fate(ledge(each(Shade.all), fate, each(1, 2, 3))) == fate
}
