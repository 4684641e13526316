import test_tabs { BrowserTab, css, open_tab }
import ./reading { choose_screen, open_muted, play, square, tab_to }

with test_tabs

// On the fourth screen, this is where going right, down, up and left, and then waiting, leads.
const round_the_rope = [(3, 2), (3, 3), (3, 2), (2, 2), (2, 2)]

fn hold(tab: BrowserTab, key: Str, repeats: Int) {
  tab.key_down(key)
  for _ in 0..repeats { tab.key_repeat(key) }
  tab.key_up(key)
}

test "each arrow and each of WASD goes its own way, just once however long it's held" {
  keys = each("right down up left space", "d s w a space").split(' ').list()
  tab = open_tab("/")
  choose_screen(tab, 4)
  for i, key in keys {
    hold(tab, key, 3)
    expect square(tab, ".chaser") == round_the_rope[i]
    expect tab.texts(css(".turn")) == ["Move {i + 1}"]
  }
}

test "each button goes its own way, just once however long Enter is held on it" {
  tab = open_tab("/")
  choose_screen(tab, 4)
  for i, (label, face) in [
    ("Step right", "►"), ("Climb down", "▼"), ("Climb up", "▲"), ("Step left", "◄"),
    ("Wait", "Wait"),
  ] {
    expect tab.texts(label) == [face]
    tab.focus(label)
    hold(tab, "enter", 3)
    expect square(tab, ".chaser") == round_the_rope[i]
    expect tab.texts(css(".turn")) == ["Move {i + 1}"]
  }
}

test "each of the history's keys does its own job" {
  tab = open_tab("/")
  play(tab, "RRRRR")
  for (key, turn) in [("z", 4), ("backspace", 3), ("ctrl+z", 2), ("y", 3), ("h", 3), ("r", 0)] {
    tab.press(key)
    expect tab.texts(css(".turn")) == ["Move {turn}"]
  }
}

test "the workshop's own keys do nothing in a chase" {
  tab = open_muted()
  play(tab, "RRR")
  for (key, turn) in [("z", 2), ("ctrl+y", 2), ("ctrl+shift+z", 2), ("2", 2), ("y", 3)] {
    tab.press(key)
    expect tab.texts(css(".turn")) == ["Move {turn}"]
  }
}

test "a held key runs through the history, and stops at its ends" {
  tab = open_tab("/")
  play(tab, "RRRRR")
  for (key, repeats, turn) in [("z", 2, 2), ("z", 5, 0), ("y", 2, 3), ("y", 5, 5)] {
    hold(tab, key, repeats)
    expect tab.texts(css(".turn")) == ["Move {turn}"]
  }
}

test "the rules list each key beside what it does" {
  tab = open_tab("/")
  tab.click("Rules")
  expect tab.texts(css(".help dl > *")) == [
    "Step left ←",
    "Step right →",
    "Climb up ↑",
    "Climb down ↓",
    "Wait Space",
    "Undo Z",
    "Redo Y",
    "Restart the screen R",
    "Hint H",
  ]
}

test "Redo takes Space, and the slider the arrows, once Tab has reached them" {
  tab = open_tab("/")
  play(tab, "RRR")
  for _ in 0..2 { tab.press("z") }
  tab_to(tab, "Redo")
  tab.press("space")
  expect tab.is_visible("Move 2") and square(tab, ".chaser") == (6, 3) and tab.is_enabled("Redo")
  tab_to(tab, "Rewind")
  tab.press("left")
  expect tab.is_visible("Move 1") and tab.attribute("Rewind", "max") == "3"
}

// A chase that can be undone, redone or played on, and whose hint offers to go back.
fn open_midway(browser: Str = "tab") -> BrowserTab {
  tab = open_muted(browser: browser)
  choose_screen(tab, 11)
  play(tab, ".R..RR.")
  for key in ["z", "z", "z", "z", "h"] { tab.press(key) }
  tab
}

// How many moves stand, and how many there are with those that were undone.
fn history(tab: BrowserTab) -> Text {
  "{tab.value("Rewind")} of {tab.attribute("Rewind", "max") else panic("the slider has no end")}"
}

test "on each button that Tab reaches, Space does just what Enter does" {
  set_time_limit(120s)
  (spaced, entered) = (open_midway(), open_midway(browser: "other"))
  above: List<Text> = ["Screens", "Rules", "Unmute"]
  below: List<Text> = [
    "Back to move 1", "Undo", "Climb up", "Redo", "Step left", "Wait", "Step right", "Restart",
    "Climb down", "Hint",
  ]
  expect spaced.count(css("button")) == above.size + below.size
  button = each(above + below)
  for tab in [spaced, entered] {
    tab.focus("Rewind")
    tab_to(tab, button, key: if above.has(button) { "shift+tab" } else { "tab" })
  }

  hold(spaced, "space", 2)
  entered.press("enter")
  expect spaced.screen() == entered.screen() and history(spaced) == history(entered)
}

test "on the slider that Tab reaches, each arrow only goes through the history" {
  tab = open_midway()
  tab_to(tab, "Rewind", key: each("tab", "shift+tab"))
  for (key, turn) in [("left", 2), ("down", 1), ("z", 0), ("left", 0), ("right", 1), ("up", 2)] {
    tab.press(key)
    expect history(tab) == "{turn} of 7" and tab.is_visible("Move {turn}")
  }
}

test "a key that the control has no use for still plays" {
  (control, key) = each(("Redo", "left"), ("Rewind", "space"), ("Rewind", "a"))
  tab = open_midway()
  tab_to(tab, control)
  tab.press(key)
  expect history(tab) == "4 of 4"
}

test "one Space too many, on a button that it has disabled, loses no moves" {
  (button, turn) = each(("Undo", 0), ("Restart", 0), ("Redo", 3))
  tab = open_tab("/")
  play(tab, "RRR")
  tab.press("z")
  tab_to(tab, button)
  for _ in 0..4 { tab.press("space") }
  expect history(tab) == "{turn} of 3"
}

type Release = click_scene | click_margin | click_control | close_dialog | letter

test "a control's keys play again after a click, a dialog or a move" {
  set_time_limit(120s)
  (control, key, column) = each(("Hint", "space", 5), ("Rewind", "left", 4))
  release = each(Release.all)
  tab = open_tab("/")
  play(tab, if release == :letter { "." } else { ".R" })
  tab_to(tab, control)
  match release {
    :click_scene => tab.click(css(".stage"))
    :click_margin => {
      tab.point_at(css("body"), 2.0, 2.0)
      tab.pointer_down()
      tab.pointer_up()
    }
    :click_control => {
      tab.click(control)
      tab.press("y")  // A click in the middle of the slider undoes a move.
    }
    :close_dialog => {
      tab_to(tab, "Rules", key: "shift+tab")
      for step in ["space", "tab", "escape"] { tab.press(step) }
    }
    :letter => tab.press("d")
  }

  tab.press(key)
  expect history(tab) == "3 of 3" and square(tab, ".chaser") == (column, 3)
  expect tab.count(css("dialog")) == 0 and not tab.has_text(css(".notice"), "whispers")
}

test "an arrow takes Space back from a button, unless its move is refused" {
  tab = open_midway()
  tab_to(tab, "Undo")
  play(tab, "U.")
  expect history(tab) == "2 of 7"
  play(tab, "L.")
  expect history(tab) == "4 of 4"
}

test "Space waits after a click on Undo, and after choosing a screen by the keyboard" {
  tab = open_tab("/")
  play(tab, "RRR")
  tab.click("Undo")
  tab.press("space")
  expect tab.is_visible("Move 3") and square(tab, ".chaser") == (6, 4) and tab.is_disabled("Redo")
  tab_to(tab, "Screens", key: "shift+tab")
  for key in ["enter", "tab", each("enter", "space"), "space"] { tab.press(key) }
  expect tab.has_text(css(".lesson h2"), "Pale Ledges")
  expect tab.is_visible("Move 1") and tab.count(css("dialog")) == 0
}

test "a card takes Space only once Tab has reached it, and gives it back as it goes" {
  (number, letters, button, after) =
    each((1, "RRRRRR.", "Go on down", "1 of 1"), (2, "R..R..", "Take it back", "6 of 6"))

  tab = open_tab("/")
  choose_screen(tab, number)
  play(tab, letters)
  tab_to(tab, "Wait")
  for _ in 0..3 { tab.press("space") }
  expect tab.is_focused(button)
  for key in ["tab", "shift+tab", "space"] { tab.press(key) }
  expect tab.count(css(".end-card")) == 0
  for key in ["z", "space"] { tab.press(key) }
  expect history(tab) == after
}
