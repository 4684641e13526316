import test_tabs { BrowserTab, css, open_tab }
import ../reading { choose_screen, play, square }

with test_tabs

test "the buttons play as the keys do, and a catch is compared with par" {
  tab = open_tab("/")
  for _ in 0..6 { tab.click("Step right") }
  for _ in 0..2 { tab.click("Wait") }
  expect tab.texts(css(".end-card p > *"))
    == ["Caught it full!", "8 moves. There's no shorter way. ★"]
  expect tab.is_visible("Par 8") and tab.is_disabled("Wait")
  play(tab, ".L")
  expect tab.is_visible("Move 8") and tab.is_visible("Caught it full!")
}

test "a refused move says why, and takes no time" {
  tab = open_tab("/")
  play(tab, "U")
  expect tab.is_visible("You need a rope to climb any higher.")
  play(tab, "D")
  expect tab.is_visible("You're on firm ground. To let a turn pass, wait.")
  expect tab.is_visible("Move 0")
  play(tab, ".")
  expect not tab.has_text(css(".notice"), "firm ground")
}

test "undo, redo, restart and the slider all move through the same history" {
  tab = open_tab("/")
  expect tab.is_disabled("Undo") and tab.is_disabled("Redo")
  play(tab, "RRR")
  expect tab.value("Rewind") == "3"
  tab.press("z")
  expect square(tab, ".chaser") == (6, 3) and tab.is_visible("Move 2")
  tab.click("Restart")
  tab.press("z")
  expect square(tab, ".chaser") == (4, 3) and tab.is_visible("Move 0")
  tab.click("Redo")
  expect square(tab, ".chaser") == (5, 3)
  tab.type("Rewind", "3")
  expect square(tab, ".chaser") == (7, 3) and tab.is_disabled("Redo")
}

test "the keys still play while a button or the slider has the focus" {
  tab = open_tab("/")
  play(tab, "RRR")
  tab.click("Undo")
  play(tab, ".")
  expect tab.is_visible("Move 3")
  tab.focus("Rewind")
  play(tab, ".R")
  expect tab.is_visible("Move 5") and square(tab, ".chaser") == (7, 4)
  tab.click("Restart")
  play(tab, "L")
  expect square(tab, ".chaser") == (3, 3)
}

test "a fall can be taken back" {
  tab = open_tab("/")
  play(tab, "RRRRRR..")
  tab.click("Go on down")
  play(tab, "RR")
  expect tab.is_visible("You fell.")
  tab.press(each("enter", "z"))
  expect not tab.is_visible("You fell.") and square(tab, ".chaser") == (3, 2)
  play(tab, "..R")
  expect square(tab, ".chaser") == (4, 2)
}

data Sight { move_and_phase: List<Text>, chaser: (Int, Int), cheese: (Int, Int) }

fn sight(tab: BrowserTab) -> Sight {
  Sight {
    move_and_phase: tab.texts(css(".turn, .dial b")),
    chaser: square(tab, ".chaser"),
    cheese: square(tab, ".cheese"),
  }
}

test "a long chase that ends in a fall can be retraced to its start, and back to the fall" {
  set_time_limit(120s)
  tab = open_tab("/")
  choose_screen(tab, 2)
  var sights: List<Sight> = [sight(tab)]
  for letter in ("L.RRL".repeat(6) + "RR").chars {
    play(tab, "{letter}")
    sights.push(sight(tab))
  }

  expect tab.is_visible("You fell.") and tab.is_visible("Move 32")
  tab.click("Take it back")
  expect sight(tab) == sights[31]
  for turn in reverse 0..31 {
    expect tab.is_enabled("Undo")
    if turn % 2 == 0 { tab.click("Undo") } else { tab.press("z") }
    expect sight(tab) == sights[turn]
  }

  for turn in 1..=32 {
    if turn % 2 == 0 { tab.click("Redo") } else { tab.press("y") }
    expect sight(tab) == sights[turn]
  }

  for turn in [0, 32, 1, 31] {
    tab.type("Rewind", "{turn}")
    expect sight(tab) == sights[turn]
  }

  tab.click("Restart")
  expect sight(tab) == sights[0]
}

test "a hint gives the next move from where the player is now" {
  tab = open_tab("/")
  tab.click("Hint")
  expect tab.is_visible("The rock whispers: “Wait.” You can catch it in 8 moves.")
  play(tab, "...RRRRR")
  expect not tab.has_text(css(".notice"), "whispers")
  tab.press("h")
  expect tab.is_visible("The rock whispers: “Step right.” You can catch it in 1 move.")
}

test "a hint in a lost chase offers the last move that could still be won" {
  tab = open_tab("/")
  play(tab, "RRRRRR..")
  tab.click("Go on down")
  play(tab, "R.R")
  tab.click("Hint")
  tab.click("Back to move 2")
  expect tab.is_visible("Move 2") and square(tab, ".chaser") == (3, 2)
}

test "a cheese that gets away can be brought back" {
  tab = open_tab("/")
  choose_screen(tab, 6)
  play(tab, ".".repeat(14))
  expect tab.is_visible("It got away.") and tab.count(css(".full-mark")) == 0
  tab.type("Rewind", "1")
  expect not tab.is_visible("It got away.") and square(tab, ".cheese") == (3, 3)
}

test "a stone is drawn where it's shoved, and what's in the way is named" {
  tab = open_tab("/")
  choose_screen(tab, 7)
  play(tab, "LL")
  expect square(tab, ".stone") == (4, 3) and square(tab, ".cheese") == (3, 3)
  play(tab, "L")
  expect tab.is_visible("That stone won't budge.")
  choose_screen(tab, 13)
  play(tab, "L")
  expect tab.is_visible("That's solid rock.")
  play(tab, "R")
  expect tab.is_visible("It isn't full, so you can't get a grip on it.")
}
