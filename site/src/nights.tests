// The later nights, as the player meets them. rules/nights.tests has their rules.
import random
import test_tabs { BrowserTab, css, open_blank_tab, open_tab }
import ./making { delete_made, play_made, start_remix, verdict }
import ./reading {
  choose_screen, heading, open_muted, play, press_moves, square, standings, status, tab_to,
}
import ./rules/screens { screens }

with test_tabs

fn open_second_night(number: Int, solution: Str) -> BrowserTab {
  tab = open_muted()
  choose_screen(tab, number)
  play(tab, solution)
  tab.click("Another night")
  tab
}

test "another night starts a phase later, with its own par and star, and leaves the best alone" {
  tab = open_second_night(1, "..RRRRRR")
  expect heading(tab) == "1/15 Over the Edge" and status(tab) == ["Night 2.", "Move 0", "Par 5"]
  expect tab.texts(css(".dial b")) == ["Waning gibbous"] and tab.is_disabled("Undo")
  expect square(tab, ".chaser") == (4, 3) and square(tab, ".cheese") == (8, 4)
  expect square(tab, ".full-mark") == (9, 4)
  records = tab.stored(:local, "progress")
  play(tab, "RRRRR")
  expect tab.is_visible("5 moves. There's no shorter way. ★")
  expect standings(tab)[0] == "★ 8 moves" and tab.stored(:local, "progress") == records
}

test "after night 6 comes night 1 again" {
  set_time_limit(120s)
  tab = open_second_night(1, "..RRRRRR")
  for (number, moves) in [(2, "RRRRR"), (3, "RRRR"), (4, "RRR"), (5, "RR"), (6, "..RRRRRRR")] {
    expect status(tab) == ["Night {number}.", "Move 0", "Par {moves.size}"]
    play(tab, moves)
    tab.click("Another night")
  }

  expect status(tab) == [screens[0].lesson, "Move 0", "Par 8"]
  expect standings(tab) == ["★ 8 moves"] + List<Text>.filled(14, "Not caught yet")
}

test "the dial, the last chance and Restart go by the night" {
  set_time_limit(120s)
  tab = open_second_night(2, "..RRRRR.R.R")
  expect tab.is_visible("Par 10") and tab.is_visible("Pale ledges appear in 3 rolls.")
  play(tab, "..RRRR")
  expect tab.is_visible("You fell.") and tab.is_visible("Back to move 4")
  tab.click("Restart")
  expect status(tab) == ["Night 2.", "Move 0", "Par 10"]
  play(tab, ".RRRRR.RRR")
  expect tab.is_visible("10 moves. There's no shorter way. ★")
}

test "a reload comes back to the night, Screens gives night 1, and night 2 keeps its chase" {
  set_time_limit(120s)
  tab = open_second_night(3, ".LLLL.LLLLLR")
  tab.click("Hint")
  expect tab.is_visible("The rock whispers: “Step left.” You can catch it in 11 moves.")
  play(tab, "LL")
  tab.reload()
  expect status(tab) == ["Night 2.", "Move 2", "Par 11"]
  tab.click("Screens")
  expect tab.texts(css(".cliff-map [aria-current=true] span")) == ["3. Black Ledges"]
  tab.click(css(".cliff-map [aria-current=true]"))
  expect status(tab) == [screens[2].lesson, "Move 0", "Par 12"]
  play(tab, ".LLLL.LLLLLR")
  tab.click("Another night")
  expect status(tab) == ["Night 2.", "Move 2", "Par 11"]
}

test "Remix copies the start of the night in play, and the copy has no other night" {
  set_time_limit(120s)
  tab = open_second_night(1, "..RRRRRR")
  play(tab, each("", "RR"))
  start_remix(tab)
  expect tab.attribute("Waning gibbous", "aria-pressed") == "true"
  expect tab.value("Title") == "Over the Edge" and verdict(tab) == "It can be caught in 5 moves."
  play_made(tab)
  play(tab, "RRRRR")
  expect tab.texts(css(".end-card button")) == ["Edit"]
}

test "Go on down keeps the focus, and leads to the next screen's night 1" {
  tab = open_second_night(1, "..RRRRRR")
  play(tab, "..RRRRR")
  expect tab.is_visible("7 moves. It can be done in 5.") and tab.is_focused("Go on down")
  tab.press("enter")
  expect heading(tab) == "2/15 Pale Ledges"
  expect status(tab) == [screens[1].lesson, "Move 0", "Par 11"]
  expect standings(tab)[0] == "★ 8 moves"
}

test "the keyboard reaches Another night, and plays again afterward" {
  tab = open_muted()
  play(tab, "..RRRRRR")
  tab_to(tab, "Another night")
  tab.press(each("enter", "space"))
  expect status(tab) == ["Night 2.", "Move 0", "Par 5"]
  play(tab, ".R")
  expect status(tab) == ["Night 2.", "Move 2", "Par 5"]
}

test "a night that can't be won is skipped" {
  set_time_limit(120s)
  (number, par) = each((5, 16), (11, 2), (12, 25))
  tab = open_muted()
  choose_screen(tab, number)
  press_moves(tab, screens[number - 1].solution)
  tab.click("Another night")
  expect status(tab) == ["Night 5.", "Move 0", "Par {par}"]
}

test "the last screen has no other night to offer" {
  tab = open_muted()
  choose_screen(tab, 15)
  play(tab, "...LLRRRLLLLLL")
  expect tab.texts(css(".end-card button")) == ["Go on down"]
}

test "a night that starts with a stone in the air is skipped, and a remix of the others is ready" {
  set_time_limit(120s)
  tab = open_muted()
  for (number, wins_and_next) in [
    (
      10,
      [
        ("..RRRRRLLLLLLLLLLL", 5, 20), ("....RRRRRLLLLLLLLLLL", 6, 19),
        ("....RRRRRLLLLLLLLLL", 1, 18),
      ],
    ),
    (
      14,
      [
        ("LLLLLRRRRRRRUUUULLLLLLLL..LL", 2, 33),
        ("...LLLRLLLRRRRRRRUUUULLLLLLLL.LLL", 6, 11),
        ("LLLLLLL..LL", 1, 28),
      ],
    ),
  ] {
    choose_screen(tab, number)
    for (moves, night, par) in wins_and_next {
      play(tab, moves)
      tab.click("Another night")
      lesson = if night == 1 { screens[number - 1].lesson } else { "Night {night}." }
      expect status(tab) == [lesson, "Move 0", "Par {par}"]
      start_remix(tab)
      expect verdict(tab) == "It can be caught in {par} moves."
      tab.reload()
    }
  }
}

test "a save on a night with a stone in the air gives night 1" {
  set_time_limit(120s)
  (number, night) = each((10, 2), (10, 4), (14, 3), (14, 5))
  screen = screens[number - 1]
  tab = open_blank_tab()
  tab.store(:local, "progress", "\{\"last_screen\": \"{screen.title}\", \"last_night\": {night}}")
  tab.visit("/")
  expect status(tab) == [screen.lesson, "Move 0", "Par {screen.solution.size}"]
}

test "a reload in the workshop, or deleting the made screen in play, comes back to the night" {
  tab = open_second_night(1, "..RRRRRR")
  play(tab, "R")
  start_remix(tab)
  if each(true, false) {
    tab.reload()
  } else {
    play_made(tab)
    delete_made(tab, 1)
  }

  expect status(tab) == ["Night 2.", "Move 1", "Par 5"]
}

test "a save from before there were nights opens on night 1, with its bests and its chase" {
  tab = open_blank_tab()
  tab.store(
    :local,
    "progress",
    `{"last_screen": "Pale Ledges", "fewest_moves": {"Over the Edge": 9}}`,
  )
  tab.store(:local, "chases", `{"Pale Ledges": {"moves": ["wait", "wait", "right"], "turn": 2}}`)
  tab.visit("/")
  expect status(tab) == [screens[1].lesson, "Move 2", "Par 11"] and tab.is_enabled("Redo")
  expect standings(tab)[0] == "9 moves, par 8"
}

test "a saved night that can't be won, or isn't one, gives night 1 and loses no best" {
  set_time_limit(120s)
  (title, night, depth) =
    each(("The Long Drop", 2, 4), ("The Long Drop", 7, 4), ("The Leap", 0, 14), ("Nowhere", 2, 0))

  tab = open_blank_tab()
  bests = `"fewest_moves": {"Over the Edge": 9}`
  tab.store(:local, "progress", "\{\"last_screen\": \"{title}\", \"last_night\": {night}, {bests}}")
  tab.visit("/")
  expect status(tab)[0] == screens[depth].lesson and standings(tab)[0] == "9 moves, par 8"
}

test "two tabs play two nights of a screen at once, and each night keeps its own chase" {
  set_time_limit(120s)
  first = open_second_night(1, "...RRRRRR")
  second = open_tab("/")
  choose_screen(second, 1)
  for _ in 0..2 {
    play(first, "L")
    play(second, "..")
  }

  choose_screen(first, 1)
  expect status(first) == [screens[0].lesson, "Move 4", "Par 8"]
  second.press("r")
  play(second, "...RRRRRR")
  second.click("Another night")
  expect status(second) == ["Night 2.", "Move 2", "Par 5"] and square(second, ".chaser") == (2, 3)
  second.press("r")
  play(second, "RRRRR")
  expect [first, second].all(tab => standings(tab)[0] == "9 moves, par 8")
}

// A plain model of one night's chase on the first screen. It only waits.
data Waits { turn: Int = 0, made: Int = 0 }

const wins: List<Text> = ["...RRRRRR", "RRRRR", "RRRR", "RRR", "RR", "..RRRRRRR"]

type Errand = wait | undo | restart | another_night | choose | reload

const errands: List<Errand> = Errand.all + [:wait, :wait, :another_night, :another_night]

test "each night keeps its own chase, and only night 1 a best, whatever the player does" {
  set_time_limit(180s)
  var rng = random.new(each(0..2)), chases = List.filled(6, Waits {}), at = 1
  tab = open_second_night(1, wins[0])
  for _ in 0..50 {
    turn = chases[at].turn
    match errands[rng.below(errands.size)] {
      :wait => {
        play(tab, ".")
        chases[at] = Waits { turn: turn + 1, made: turn + 1 }
      }
      :undo => {
        tab.press("z")
        chases[at].turn = max(turn - 1, 0)
      }
      :restart => {
        tab.press("r")
        chases[at].turn = 0
      }
      :another_night => {
        tab.press("r")
        play(tab, wins[at])
        tab.click("Another night")
        chases[at] = Waits {}
        at = (at + 1) % 6
      }
      :choose => {
        choose_screen(tab, 1)
        at = 0
      }
      :reload => tab.reload()
    }

    lesson = if at == 0 { screens[0].lesson } else { "Night {at + 1}." }
    expect status(tab)[..2] == [lesson, "Move {chases[at].turn}"]
    expect tab.attribute("Rewind", "max") == "{chases[at].made}"
  }

  expect standings(tab)[0] == "9 moves, par 8"
}
