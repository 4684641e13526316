import test_tabs { css, open_tab }
import ../reading {
  choose_bottom, choose_screen, open_muted, play, press_moves, reach_the_bottom, square, story,
}

with test_tabs

test "the whole cliff can be played by the keyboard, down to the moonrise" {
  set_time_limit(120s)
  tab = open_tab("/")
  for screen in screens {
    expect tab.has_text(css(".lesson h2"), screen.title)
    press_moves(tab, screen.solution)
    expect tab.is_visible("Caught it full!") and tab.is_visible("Full")
    tab.press("enter")
  }

  play(tab, "RRRRR")
  all = screens.size
  expect tab.is_visible("You caught it on {all} of {all} screens, and made par on {all}.")
}

test "the bottom opens after the last screen, and the moon rises on the last push" {
  set_time_limit(120s)
  tab = open_tab("/")
  play(tab, "...RRRRRR")
  tab.click("Screens")
  expect tab.is_disabled("The Bottom")
  tab.click("Close")
  choose_screen(tab, screens.size)
  press_moves(tab, screens[screens.size - 1].solution)
  choose_bottom(tab)
  for _ in 0..4 { tab.click("Push the cheese") }
  expect square(tab, ".cheese") == (6, 6)
  play(tab, "RR")
  expect square(tab, ".cheese") == (7, 1) and tab.count(css(".watcher")) == 5
  expect tab.is_visible("You caught it on 2 of {screens.size} screens, and made par on 1.")
  tab.press("z")
  expect square(tab, ".cheese") == (6, 6)
  choose_screen(tab, 1)
  expect tab.is_visible("Move 0")
}

test "at the bottom, Redo pushes the cheese and Restart begins again, but other keys do nothing" {
  tab = open_muted()
  reach_the_bottom(tab)
  tab.press("y")
  for key in ["y", "left", "space", "h"] {
    tab.press(key)
    expect story(tab).starts_with("Everyone who ever got this far is here.")
  }

  tab.press("r")
  expect story(tab).starts_with("At the bottom is a black tarn")
}
