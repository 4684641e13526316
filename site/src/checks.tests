import test_tabs { css, open_tab, wait }
import ./making { choose_made, dab, drag, make_stone_yard, new_screen, play_made, verdict }
import ./reading { choose_screen, heading, open_muted, picture, play }

with test_tabs

test "the verdict follows each edit of a new screen, and each undo" {
  tab = open_tab("/")
  new_screen(tab)
  expect heading(tab) == "Workshop Untitled"
  for step, words in [
    "It can be caught in 7 moves.",
    "It can be caught in 9 moves.",
    "It can be caught in 1 move.",
    "It can't be caught.",
  ] {
    expect verdict(tab) == "It can be caught in 6 moves."
    match step {
      0 => tab.click("Heading right")
      1 => tab.click("New moon")
      2 => dab(tab, "Cheese", 3, 9)
      else => dab(tab, "Rock", 7, 9)
    }

    expect verdict(tab) == words
    tab.click("Undo")
  }
}

test "a long search says that it's checking, and its answer never comes after an undo" {
  set_time_limit(120s)
  tab = open_tab("/")
  make_stone_yard(tab)
  expect verdict(tab) == "It can be caught in 6 moves."
  rock = picture(tab, ".rock")
  dab(tab, "Rock", 3, 1)
  expect tab.is_visible("Checking…") and picture(tab, ".rock") != rock
  expect tab.is_disabled("Play") and tab.is_disabled("Copy link")
  expect verdict(tab) == "Too tangled to check."
  tab.click("Undo")
  expect verdict(tab) == "It can be caught in 6 moves."
  tab.click("Redo")
  expect tab.is_visible("Checking…")
  tab.click("Undo")
  expect picture(tab, ".rock") == rock
  always(() => tab.is_visible("It can be caught in 6 moves."), () => wait(1m))
}

test "past the limit the rock is silent, and doesn't say so after an undo" {
  set_time_limit(120s)
  tab = open_muted()
  make_stone_yard(tab)
  dab(tab, "Stone", 9, 8)
  expect tab.is_visible("A screen can have only four stones.")
  play_made(tab)
  play(tab, ".RRRRR")
  expect tab.is_visible("6 moves. There's no shorter way. ★")
  for key in ["r", "left", "h"] { tab.press(key) }
  expect tab.is_visible("The rock is thinking…")
  wait(20ms)
  expect tab.texts(css(".notice")) == ["The rock is silent."]
  for key in ["h", "z"] { tab.press(key) }
  always(() => not tab.has_text(css(".play"), "rock"), () => wait(1m))
  expect tab.is_visible("Move 0")
}

test "past the limit, a fall's card leaves out its way back" {
  set_time_limit(120s)
  tab = open_muted()
  make_stone_yard(tab)
  drag(tab, "Air", [(1, 9), (1, 10)])
  play_made(tab)
  play(tab, "LDDDD")
  wait(1s)
  expect tab.is_visible("You fell.") and tab.texts(css(".end-card button")) == ["Take it back"]
}

test "a made screen's hint gives the next move, or the way back" {
  tab = open_muted()
  new_screen(tab)
  drag(tab, "Pale ledge", [(4, 10), (6, 10)])
  play_made(tab)
  tab.click("Hint")
  wait(20ms)
  expect tab.is_visible("The rock whispers: “Wait.” You can catch it in 18 moves.")
  play(tab, "......RR")
  tab.click("Hint")
  wait(20ms)
  expect tab.texts(css(".notice button")) == ["Back to move 3"]
}

test "no hint comes once you've moved, or gone elsewhere" {
  tab = open_muted()
  for _ in 0..2 { new_screen(tab) }
  play_made(tab)
  tab.press("h")
  match each(0..4) {
    0 => play(tab, "R")
    1 => choose_screen(tab, 1)
    2 => choose_made(tab, 1)
    else => for button in ["Edit", "Play"] { tab.click(button) }
  }

  always(() => not tab.has_text(css(".play"), "rock"), () => wait(1s))
}
