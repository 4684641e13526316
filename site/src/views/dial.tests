import test_tabs { css, open_tab }
import ../reading { choose_screen, open_muted, play }

with test_tabs

// Plays some moves, and then reads the dial before each of a run of waits.
fn expect_to_say(number: Int, letters: Str, sayings: [Str]) {
  tab = open_muted()
  choose_screen(tab, number)
  play(tab, letters)
  for saying in sayings {
    expect tab.texts(css(".dial span")) == [saying]
    play(tab, ".")
  }
}

test "with only pale ledges, the dial says when they go and when they come back" {
  expect_to_say(2, "", [
    "Pale ledges vanish next move!",
    "Pale ledges appear in 3 rolls.",
    "Pale ledges appear in 2 rolls.",
    "Pale ledges appear next move!",
    "Pale ledges vanish in 3 rolls.",
    "Pale ledges vanish in 2 rolls.",
  ])
}

test "with both shades, the dial speaks of the solid one" {
  expect_to_say(3, ".", [
    "Pale ledges vanish next move!",
    "Black ledges vanish in 3 rolls.",
    "Black ledges vanish in 2 rolls.",
    "Black ledges vanish next move!",
    "Pale ledges vanish in 3 rolls.",
  ])
}

test "the dial says which ledges a drop holds, and when the chase is over" {
  (number, letters, saying) = each(
    (5, "..", "Pale ledges hold as it falls."),
    (11, ".R.", "Black ledges hold as it falls."),
    (2, "RR", "The chase is over."),
    (1, "RRRRRR..", "The chase is over."),
  )

  expect_to_say(number, letters, [saying])
}

test "the buttons stay where they are as the dial's words grow and shrink" {
  set_time_limit(120s)
  tab = open_tab("/")
  play(tab, ".....")
  for width in [320, 480, 568, 590, 610, 667] {
    tab.resize(width, 320)
    expect tab.is_visible("It keeps its phase as it falls.")
    before = tab.bounding_box("Wait")
    tab.press("z")
    expect tab.is_visible("Full in 2 rolls.") and tab.bounding_box("Wait") == before
    tab.press("y")
  }
}
