import test_tabs { css, open_tab }
import ./reading { choose_screen, play }

with test_tabs

// The first of these screens needs a climb up, and the second a climb down and a step each way.
test "pressing the buttons that the hints name ends in a catch, as soon as they promised" {
  set_time_limit(120s)
  tab = open_tab("/")
  var named = Set<Text>()
  for (number, par) in [(4, 18), (6, 9)] {
    choose_screen(tab, number)
    for moves_left in reverse 1..=par {
      tab.press("h")
      hint = tab.texts(css(".notice"))[0]
      expect hint.contains("You can catch it in {moves_left} move")
      (_, some(quoted)) = hint.cut_text("“") else panic("the hint names no move")
      (label, _) = quoted.cut_text(".”")
      named.add(label)
      tab.click(label)
    }

    expect tab.is_visible("Caught it full!")
  }

  expect named.size == 5
}

test "the open edge of the first screen isn't called rock" {
  tab = open_tab("/")
  play(tab, "LLLLL")
  expect tab.texts(css(".notice")) == ["The cheese didn't go that way."]
}

test "a cracked ledge isn't called firm ground" {
  tab = open_tab("/")
  choose_screen(tab, 2)
  play(tab, "R..R..D")
  expect tab.is_visible("Pale ledges vanish next move!")
  expect tab.texts(css(".notice")) == ["You can't climb down through a ledge."]
  play(tab, ".")
  expect tab.is_visible("You fell.")
}
