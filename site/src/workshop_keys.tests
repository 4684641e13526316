import test_tabs { BrowserTab, css, open_tab }
import ./making { board, new_screen, saved_design }
import ./reading { choose_screen, open_muted, play, square, tab_to }
import ./rules/design { bare_floor }

with test_tabs

fn press_all(tab: BrowserTab, keys: Str) {
  for key in keys.split(' ') { tab.press(key) }
}

test "a screen can be made by the keyboard alone" {
  set_time_limit(120s)
  tab = open_tab("/")
  for button in ["Screens", "New screen"] {
    tab_to(tab, button)
    tab.press("enter")
  }

  expect tab.is_focused("Your screen") and tab.is_disabled("Undo")
  press_all(tab, "7 down s down a space")
  expect square(tab, ".stone") == (6, 8) and square(tab, ".cursor") == (6, 8)
  expect tab.texts(css("#cursor-place")) == ["Column 7, row 9: Stone"]
  for button in ["Rope", "New moon", "Heading right"] {
    tab_to(tab, button)
    tab.press("space")
  }

  expect tab.count(css(".rope")) == 0 and tab.is_visible("New, heading right")
  press_all(tab, "up w right d left enter")
  expect square(tab, ".rope") == (7, 6)
  tab_to(tab, "Title")
  press_all(tab, "z a y space 1 left backspace")
  expect tab.value("Title") == "zay1" and square(tab, ".rope") == square(tab, ".cursor")
}

test "the cursor stops at the edges" {
  tab = open_tab("/")
  new_screen(tab)
  for (keys, corner) in [("left up", (0, 0)), ("right down", (13, 9))] {
    for _ in 0..15 { press_all(tab, keys) }
    expect square(tab, ".cursor") == corner
  }
}

test "the workshop's keys undo its edits, and never play the chase behind it" {
  tab = open_muted()
  play(tab, "RRR")
  tab.press("z")
  new_screen(tab)
  press_all(tab, "7 space right space right space r h")
  for (key, stones) in [
    ("z", 2), ("backspace", 1), ("ctrl+z", 0), ("y", 1), ("ctrl+y", 2), ("ctrl+shift+z", 3),
  ] {
    tab.press(key)
    expect tab.count(css(".stone")) == stones
  }

  choose_screen(tab, 1)
  expect tab.is_visible("Move 2") and tab.attribute("Rewind", "max") == "3"
}

test "an undo in the middle of a drag takes back all of it, and ends it" {
  tab = open_tab("/")
  new_screen(tab)
  tab.point_at(board(), 6.0, 6.0)
  tab.pointer_down()
  tab.point_at(board(), 30.0, 6.0)
  tab.press("z")
  tab.point_at(board(), 90.0, 6.0)
  tab.pointer_up()
  expect saved_design(tab) == bare_floor and tab.is_disabled("Undo") and tab.is_enabled("Redo")
}
