import test_tabs { BrowserTab, css, open_tab }
import ./reading { choose_screen, play, square, tab_to }

with test_tabs

// On the fourth screen, this is where going right, down, up and left, and then waiting, leads.
const round_the_rope = [(3, 2), (3, 3), (3, 2), (2, 2), (2, 2)]

fn hold(tab: BrowserTab, key: Str, repeats: Int) {
  tab.key_down(key)
  for _ in 0..repeats { tab.key_repeat(key) }
  tab.key_up(key)
}

test "each arrow and each of WASD goes its own way, just once however long it's held" {
  keys = each("right down up left space", "d s w a space").split(' ').list()
  tab = open_tab("/")
  choose_screen(tab, 4)
  for i, key in keys {
    hold(tab, key, 3)
    expect square(tab, ".chaser") == round_the_rope[i]
    expect tab.texts(css(".turn")) == ["Move {i + 1}"]
  }
}

test "each button goes its own way, just once however long Enter is held on it" {
  tab = open_tab("/")
  choose_screen(tab, 4)
  for i, (label, face) in [
    ("Step right", "►"), ("Climb down", "▼"), ("Climb up", "▲"), ("Step left", "◄"),
    ("Wait", "Wait"),
  ] {
    expect tab.texts(label) == [face]
    tab.focus(label)
    hold(tab, "enter", 3)
    expect square(tab, ".chaser") == round_the_rope[i]
    expect tab.texts(css(".turn")) == ["Move {i + 1}"]
  }
}

test "each of the history's keys does its own job" {
  tab = open_tab("/")
  play(tab, "RRRRR")
  for (key, turn) in [("z", 4), ("backspace", 3), ("ctrl+z", 2), ("y", 3), ("h", 3), ("r", 0)] {
    tab.press(key)
    expect tab.texts(css(".turn")) == ["Move {turn}"]
  }
}

test "a held key runs through the history, and stops at its ends" {
  tab = open_tab("/")
  play(tab, "RRRRR")
  for (key, repeats, turn) in [("z", 2, 2), ("z", 5, 0), ("y", 2, 3), ("y", 5, 5)] {
    hold(tab, key, repeats)
    expect tab.texts(css(".turn")) == ["Move {turn}"]
  }
}

test "the rules list each key beside what it does" {
  tab = open_tab("/")
  tab.click("Rules")
  expect tab.texts(css(".help dl > *")) == [
    "Step left ←",
    "Step right →",
    "Climb up ↑",
    "Climb down ↓",
    "Wait Space",
    "Undo Z",
    "Redo Y",
    "Restart the screen R",
    "Hint H",
  ]
}

test "Redo takes Space, and the slider the arrows, once Tab has reached them" {
  tab = open_tab("/")
  play(tab, "RRR")
  for _ in 0..2 { tab.press("z") }
  tab_to(tab, "Redo")
  tab.press("space")
  expect tab.is_visible("Move 2") and square(tab, ".chaser") == (6, 3) and tab.is_enabled("Redo")
  tab_to(tab, "Rewind")
  tab.press("left")
  expect tab.is_visible("Move 1") and tab.attribute("Rewind", "max") == "3"
}
