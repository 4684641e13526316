import test_tabs { css, open_blank_tab, open_tab }
import ./reading { choose_screen, play, square }
import ./windows { chase_windows, is_in_window, scroll_to_foot_of }

with test_tabs

test "the keys move the chaser, and each move rolls or drops the cheese" {
  tab = open_tab("/")
  play(tab, "...")
  expect square(tab, ".chaser") == (4, 3) and square(tab, ".cheese") == (7, 4)
  play(tab, "L")
  expect square(tab, ".chaser") == (3, 3) and square(tab, ".cheese") == (8, 4)
  play(tab, ".R")
  expect square(tab, ".chaser") == (4, 3) and square(tab, ".cheese") == (9, 5)
  expect square(tab, ".halo") == (9, 5)
  expect tab.attribute(css(".stage > svg"), "aria-label")
    == "You are in column 5, row 4. The cheese is in column 10, row 6, heading right."
}

test "a catch leads to the next screen, whose ledges show what the next move will do to them" {
  tab = open_tab("/")
  play(tab, "RRRRRR..")
  tab.press("enter")
  expect tab.has_text(css(".lesson h2"), "Pale Ledges")
  expect square(tab, ".ledges.pale > :first-child") == (4, 3)
    and square(tab, ".ledges.pale > :last-child") == (10, 3)
  for fate in ["vanishing", "absent", "absent", "appearing", "staying", "staying", "vanishing"] {
    expect tab.count(css(".pale.{fate} > g")) == 6
    play(tab, ".")
  }
}

test "earlier chasers show only in the dark, and all face the cheese" {
  tab = open_tab("/")
  play(tab, "...")
  expect tab.count(css(".watcher .facing-right")) == 2
  expect square(tab, ".watcher:has(.facing-left)") == (11, 8)
  play(tab, "..")
  expect tab.count(css(".watcher")) == 0
  play(tab, ".....")
  expect square(tab, ".cheese") == (12, 6)
  expect tab.count(css(".watcher .facing-right")) == 3
  expect tab.count(css(".eyes[transform='translate(1 -1)']")) == 2
}

test "the dial names the phase, and with no ledges it counts down to full" {
  tab = open_tab("/")
  for (phase, outlook) in [
    ("Full", "Full again in 6 rolls."),
    ("Waning gibbous", "Full in 5 rolls."),
    ("Waning crescent", "Full in 4 rolls."),
    ("New", "Full in 3 rolls."),
    ("Waxing crescent", "Full in 2 rolls."),
    ("Waxing gibbous", "It keeps its phase as it falls."),
    ("Waxing gibbous", "It keeps its phase as it falls."),
    ("Waxing gibbous", "Full next move!"),
    ("Full", "Full again in 6 rolls."),
    ("Waning gibbous", "Full in 5 rolls."),
    ("Waning crescent", "Full in 4 rolls."),
  ] {
    expect tab.texts(css(".dial p > *")) == [phase, outlook]
    expect tab.attribute(css(".dial [aria-current=true] svg"), "aria-label") == phase
    play(tab, ".")
  }
}

test "the ring marks where the cheese turns full, and the arrow shows its heading" {
  tab = open_tab("/")
  play(tab, "...")
  expect square(tab, ".full-mark") == (10, 6) and tab.count(css(".crumb")) == 5
  play(tab, ".....")
  expect square(tab, ".cheese") == (10, 6) and tab.is_visible("Full")
  expect tab.count(css(".cheese .facing-right")) == 1
  play(tab, "...")
  expect tab.count(css(".cheese .facing-left")) == 1
}

test "the ring stays lit in mid-crossing, where waiting would drop you" {
  (number, letters, ring) = each((2, "..RRRR", (9, 6)), (5, "...RR", (11, 8)))
  tab = open_tab("/")
  choose_screen(tab, number)
  play(tab, letters)
  expect square(tab, ".full-mark") == ring
}

test "a trail that runs off the bottom has no ring" {
  tab = open_tab("/")
  choose_screen(tab, 6)
  expect tab.count(css(".full-mark")) == 1
  play(tab, "..")
  expect tab.count(css(".full-mark")) == 0 and tab.count(css(".crumb[transform$=' 108)']")) == 1
}

test "muting is remembered" {
  tab = open_tab("/")
  tab.click("Mute")
  tab.reload()
  tab.click("Unmute")
  expect tab.is_visible("Mute")
}

test "the rules open over the game, which takes no keys until they close" {
  tab = open_tab("/")
  tab.click("Rules")
  expect tab.is_visible("A cracked ledge vanishes on your next move.")
  play(tab, "R")
  tab.press("escape")
  play(tab, "R")
  expect tab.is_visible("Move 1")
}

test "the page fits a phone, and a long hint doesn't move the buttons" {
  tab = open_tab("/")
  tab.resize(each(320, 390), 800)
  before = tab.bounding_box("Wait")
  tab.press("h")
  expect tab.has_text(css(".notice"), "whispers")
  expect tab.bounding_box("Wait") == before
  expect not tab.overflows_horizontally(css("html"))
}

test "clicking about at random breaks nothing" {
  set_time_limit(120s)
  open_tab("/").run_random_steps(80)
}

test "a small phone on its side shows the scene and the buttons together" {
  tab = open_tab("/")
  tab.resize(667, 375)
  tab.click("Wait")
  scene = tab.bounding_box(css(".stage"))
  expect scene.y >= 0.0 and scene.y + scene.height <= 375.0
}

test "in a window of any shape, the whole scene shows while the buttons are in reach" {
  set_time_limit(120s)
  tab = open_blank_tab()
  if each(false, true) { tab.add_touch_screen() }
  tab.visit("/")
  for (width, height) in chase_windows {
    tab.resize(width, height)
    scroll_to_foot_of(tab, "Climb down", height)
    boxes = tab.bounding_boxes(css(".stage, .controls button"))
    expect boxes.all(box => is_in_window(box, width, height))
    expect not tab.overflows_horizontally(css("html, .play, button"))

    // A square of the cliff is still at least 18 pixels across.
    expect boxes[0].width >= 14.0 * 18.0
  }
}
