import test_tabs { css, open_tab, wait }
import ./making { dab, make_stone_yard, start, verdict }
import ./reading { picture }

with test_tabs

test "the verdict follows each edit of a new screen, and each undo" {
  tab = open_tab("/")
  start(tab)
  expect tab.texts(css(".lesson h2")) == ["Workshop Untitled"]
  for step, words in [
    "It can be caught in 7 moves.",
    "It can be caught in 9 moves.",
    "It can be caught in 1 move.",
    "It can't be caught.",
  ] {
    expect verdict(tab) == "It can be caught in 6 moves."
    match step {
      0 => tab.click("Heading right")
      1 => tab.click("New moon")
      2 => dab(tab, "Cheese", 3, 9)
      else => dab(tab, "Rock", 7, 9)
    }

    expect verdict(tab) == words
    tab.click("Undo")
  }
}

test "a long search says that it's checking, and its answer never comes after an undo" {
  set_time_limit(120s)
  tab = open_tab("/")
  make_stone_yard(tab)
  expect verdict(tab) == "It can be caught in 6 moves."
  rock = picture(tab, ".rock")
  dab(tab, "Rock", 3, 1)
  expect tab.is_visible("Checking…") and picture(tab, ".rock") != rock
  expect verdict(tab) == "Too tangled to check."
  tab.click("Undo")
  expect verdict(tab) == "It can be caught in 6 moves."
  tab.click("Redo")
  expect tab.is_visible("Checking…")
  tab.click("Undo")
  expect picture(tab, ".rock") == rock
  always(() => tab.is_visible("It can be caught in 6 moves."), () => wait(1m))
}
