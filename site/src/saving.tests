// What becomes of the work that's done while the storage is full.
import random
import test_tabs { BrowserTab, css, open_tab }
import ./making {
  dab, delete_made, delete_titled, edit_titled, listed, new_screen, play_made, saved_designs,
}
import ./reading { choose_screen, open_muted, play, standings }
import ./rules/design { bare_floor }
import ./rules/painting { at }

with test_tabs

test "a screen that was waiting is saved once another tab has made room" {
  set_time_limit(120s)
  first = open_tab("/")
  for _ in 0..3 { new_screen(first) }
  first.set_storage_full(true)
  new_screen(first)
  dab(first, "Rock", 5, 3)
  expect first.has_text(css(".notice"), "couldn't be saved")
  first.set_storage_full(false)
  second = open_tab("/")
  for _ in 0..2 { delete_made(second, 1) }
  second.close()
  dab(first, "Rock", 6, 3)
  expect not first.has_text(css("body"), "couldn't be saved") and listed(first).size == 2
  first.reload()
  var rocky = bare_floor
  for column in [5, 6] { _ = rocky.paint(at(column, 3), :rock) }
  expect listed(first).size == 2 and saved_designs(first) == [bare_floor, rocky]
}

test "after a failed save and another tab's, chases are saved again" {
  first = open_muted()
  first.set_storage_full(true)
  play(first, "..")
  first.set_storage_full(false)
  second = open_tab("/")
  choose_screen(second, 3)
  play(second, ".L")
  second.close()
  choose_screen(first, 2)
  play(first, "..RRR")
  first.reload()
  expect first.is_visible("Move 5")
  for number in [3, 1] {
    choose_screen(first, number)
    expect first.is_visible("Move 2")
  }
}

test "a best that was waiting is saved beside another tab's" {
  first = open_muted()
  first.set_storage_full(true)
  play(first, "..RRRRRR")
  first.set_storage_full(false)
  second = open_tab("/")
  choose_screen(second, 2)
  play(second, "..RRRRR.R.R")
  second.close()
  first.click("Go on down")
  first.reload()
  expect standings(first)[..2] == ["★ 8 moves", "★ 11 moves"]
}

test "a save of any kind takes along all that was waiting" {
  set_time_limit(120s)
  first = open_muted()
  first.set_storage_full(true)
  play(first, "..RRRRRR")
  first.click("Go on down")
  play(first, "..")
  new_screen(first)
  first.set_storage_full(false)
  match each(0..4) {
    0 => first.click("New moon")
    1 => first.click("Unmute")
    2 => choose_screen(first, 2)
    else => choose_screen(first, 3)
  }

  second = open_tab("/")
  choose_screen(second, 2)
  expect second.is_visible("Move 2") and standings(second)[0] == "★ 8 moves"
  expect listed(second) == ["Untitled Not caught yet"]
}

test "an edit that's waiting gives way to another tab's saved edit of that screen" {
  first = open_tab("/")
  new_screen(first)
  first.set_storage_full(true)
  first.click("New moon")
  first.set_storage_full(false)
  second = open_tab("/")
  edit_titled(second, "Untitled")
  second.click("Heading right")
  expect first.is_visible("Full, heading right") and first.is_disabled("Undo")
  expect not first.has_text(css(".notice"), "couldn't be saved")
  first.type("Title", "Ours")
  expect second.is_visible("Full, heading right") and second.value("Title") == "Ours"
}

test "a screen that another tab has deleted stays so, with the best and chase that were waiting" {
  first = open_muted()
  new_screen(first)
  first.set_storage_full(true)
  first.type("Title", "Doomed")
  play_made(first)
  play(first, ".RRRRR")
  first.press("z")
  first.set_storage_full(false)
  delete_made(open_tab("/"), 1)
  choose_screen(first, 2)
  expect listed(first).is_empty() and saved_designs(first).is_empty()
  for key in ["progress", "chases"] {
    expect not (first.stored(:local, key) else "").contains("made/")
  }
}

test "a save keeps what another tab wrote while this one was frozen" {
  tab = open_muted()
  tab.set_storage_full(true)
  play(tab, "..RRRRRR")
  tab.set_storage_full(false)
  tab.store(:local, "progress", `{"fewest_moves": {"Pale Ledges": 12}}`, is_heard: false)
  tab.click("Go on down")
  tab.reload()
  expect standings(tab)[..2] == ["★ 8 moves", "12 moves, par 11"]
}

test "of two tabs' bests on one screen, the better is kept, whichever was waiting" {
  (waiting, saved) = each(("..RRRRRR", "...RRRRRR"), ("...RRRRRR", "..RRRRRR"))
  first = open_muted()
  first.set_storage_full(true)
  play(first, waiting)
  first.set_storage_full(false)
  second = open_tab("/")
  play(second, saved)
  first.click("Go on down")
  expect [first, second].all(tab => standings(tab)[0] == "★ 8 moves")
}

// A plain model of what two tabs have done, which knows nothing of the storage. Each tab has made
// screens and a chase of its own, and both catch the first screen.
data Work { titles: List<Text> = [], turn: Int = 0 }

type Errand = add | rename | delete | chase | win

fn run_errand(tab: BrowserTab, number: Int, errand: Errand, round: Int, edit work: Work) -> Int? {
  title = "{number}-{round}"
  match (errand, work.titles.last()) {
    (:rename, some(earlier)) => {
      edit_titled(tab, "{earlier}")
      tab.type("Title", title)
      work.titles[work.titles.size - 1] = title
    }
    (:delete, some(_)) => delete_titled(tab, work.titles.remove(0))
    (:add | :rename | :delete, _) => {
      new_screen(tab)
      tab.type("Title", title)
      work.titles.push(title)
    }
    (:chase, _) => {
      choose_screen(tab, number + 2)
      work.turn = work.turn % 3 + 1
      tab.press("r")
      play(tab, ".".repeat(work.turn))
    }
    (:win, _) => {
      waits = 2 + round % 2
      choose_screen(tab, 1)
      tab.press("r")
      play(tab, ".".repeat(waits) + "RRRRRR")
      expect tab.is_visible("Caught it full!")
      return waits + 6
    }
  }

  none
}

fn expect_to_have(tab: BrowserTab, works: [Work], best: Int?) {
  entries = works.flat_map(work => work.titles.map(title => "{title} Not caught yet"))
  expect listed(tab).sorted() == entries.sorted()
  expect standings(tab)[0] == match best {
    none => "Not caught yet"
    some(8) => "★ 8 moves"
    some(moves) => "{moves} moves, par 8"
  }

  for number, work in works {
    choose_screen(tab, number + 2)
    expect tab.is_visible("Move {work.turn}")
  }
}

test "whenever the storage fills, any one save by each tab after it's freed keeps all their work" {
  set_time_limit(180s)
  var rng = random.new(each(0..4)), works = [Work {}, Work {}], best: Int? = none, is_full = false
  tabs = [open_muted(), open_tab("/")]
  for round in 0..14 {
    // The last two rounds have room, and give each tab a turn.
    is_full = round < 12 and is_full != (rng.below(3) == 0)
    number = if round < 12 { rng.below(2) } else { round - 12 }
    for tab in tabs { tab.set_storage_full(is_full) }
    errand = Errand.all[rng.below(Errand.all.size)]
    if run_errand(tabs[number], number, errand, round, edit works[number]) is some(moves) {
      best = min(best else moves, moves)
    }
  }

  for tab in [open_tab("/"), tabs[0], tabs[1]] { expect_to_have(tab, works, best) }
}
