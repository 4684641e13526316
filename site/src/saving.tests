// Every page test of a full storage: first what becomes of the player's work, and then what the
// page says about it.
import random
import test_tabs { BrowserTab, css, open_tab, wait }
import ./making {
  dab, delete_made, delete_titled, drag, edit_titled, listed, new_screen, play_made, saved_design,
  saved_designs,
}
import ./reading { choose_screen, heading, open_muted, play, standings }
import ./rules/design { Design, bare_floor }
import ./rules/painting { at, forged_link }
import ./rules/screens { screens }
import ./rules/sketch { Draft }
import ./windows { is_in_window, scroll_to_foot_of, workshop_windows }

with test_tabs

test "while the storage is full, chases and records last as long as the tab does" {
  tab = open_tab("/")
  tab.set_storage_full(true)
  play(tab, "RRRRRR..")
  tab.click("Go on down")
  play(tab, "..")
  choose_screen(tab, 3)
  play(tab, ".")
  choose_screen(tab, 2)
  expect tab.is_visible("Move 2")
  tab.click("Screens")
  expect tab.is_visible("★ 8 moves")
}

test "the game can be played when its save is damaged and the storage is full" {
  tab = open_tab("/")
  tab.store(:local, "progress", each("moldy", `{"last_screen": "Nowhere"}`))
  tab.set_storage_full(true)
  tab.reload()
  play(tab, "RRRRRR..")
  tab.click("Go on down")
  expect tab.has_text(css(".lesson h2"), "Pale Ledges")
}

test "a place that couldn't be saved is saved by the next move once there's room" {
  first = open_muted()
  first.set_storage_full(true)
  choose_screen(first, 3)
  first.set_storage_full(false)
  reading.play(first, ".")
  choose_screen(open_tab("/"), 2)
  first.reload()
  expect heading(first) == "3/15 Black Ledges" and first.is_visible("Move 1")
}

test "a Mute that couldn't be saved is saved by the next move once there's room" {
  tab = open_tab("/")
  tab.set_storage_full(true)
  for button in ["Mute", "Dismiss"] { tab.click(button) }
  tab.set_storage_full(false)
  play(tab, ".")
  tab.reload()
  expect tab.is_visible("Unmute") and tab.is_visible("Move 1")
}

test "a link's screen that couldn't be saved is saved by an undo, with its best and its chase" {
  tab = open_muted()
  tab.set_storage_full(true)
  sent = Draft { title: "Sent", design: Design.copied(screens[0].layout) }
  tab.visit("/#screen={forged_link(sent.sketch())}")
  wait(20ms)
  play(tab, "..RRRRRR")
  tab.set_storage_full(false)
  tab.press("z")
  tab.reload()
  wait(20ms)
  expect heading(tab) == "Sent" and tab.is_visible("Move 7") and listed(tab) == ["Sent ★ 8 moves"]
}

test "an edit that can't be saved says so until one can be, and then none is lost" {
  tab = open_tab("/")
  new_screen(tab)
  tab.set_storage_full(true)
  dab(tab, "Stone", 5, 5)
  expect tab.has_text(css("#notices"), "couldn't be saved")
  tab.click("Dismiss")
  dab(tab, "Stone", 6, 5)
  expect tab.has_text(css(".notice"), "couldn't be saved") and tab.count(css(".stone")) == 2
  tab.set_storage_full(false)
  dab(tab, "Stone", 7, 5)
  expect not tab.has_text(css(".notice"), "couldn't be saved")
  expect saved_design(tab).layout().start.stones.size == 3
}

test "a screen that was waiting is saved once another tab has made room" {
  set_time_limit(120s)
  first = open_tab("/")
  for _ in 0..3 { new_screen(first) }
  first.set_storage_full(true)
  new_screen(first)
  dab(first, "Rock", 5, 3)
  expect first.has_text(css(".notice"), "couldn't be saved")
  first.set_storage_full(false)
  second = open_tab("/")
  for _ in 0..2 { delete_made(second, 1) }
  second.close()
  dab(first, "Rock", 6, 3)
  expect not first.has_text(css("body"), "couldn't be saved") and listed(first).size == 2
  first.reload()
  var rocky = bare_floor
  for column in [5, 6] { _ = rocky.paint(at(column, 3), :rock) }
  expect listed(first).size == 2 and saved_designs(first) == [bare_floor, rocky]
}

test "after a failed save and another tab's, chases are saved again" {
  first = open_muted()
  first.set_storage_full(true)
  play(first, "..")
  first.set_storage_full(false)
  second = open_tab("/")
  choose_screen(second, 3)
  play(second, ".L")
  second.close()
  choose_screen(first, 2)
  play(first, "..RRR")
  first.reload()
  expect first.is_visible("Move 5")
  for number in [3, 1] {
    choose_screen(first, number)
    expect first.is_visible("Move 2")
  }
}

test "a best that was waiting is saved beside another tab's" {
  first = open_muted()
  first.set_storage_full(true)
  play(first, "..RRRRRR")
  first.set_storage_full(false)
  second = open_tab("/")
  choose_screen(second, 2)
  play(second, "..RRRRR.R.R")
  second.close()
  first.click("Go on down")
  first.reload()
  expect standings(first)[..2] == ["★ 8 moves", "★ 11 moves"]
}

test "a save of any kind takes along all that was waiting" {
  set_time_limit(120s)
  first = open_muted()
  first.set_storage_full(true)
  play(first, "..RRRRRR")
  first.click("Go on down")
  play(first, "..")
  new_screen(first)
  first.set_storage_full(false)
  match each(0..4) {
    0 => first.click("New moon")
    1 => first.click("Unmute")
    2 => choose_screen(first, 2)
    else => choose_screen(first, 3)
  }

  second = open_tab("/")
  choose_screen(second, 2)
  expect second.is_visible("Move 2") and standings(second)[0] == "★ 8 moves"
  expect listed(second) == ["Untitled Not caught yet"]
}

test "an edit that's waiting gives way to another tab's saved edit of that screen" {
  first = open_tab("/")
  new_screen(first)
  first.set_storage_full(true)
  first.click("New moon")
  first.set_storage_full(false)
  second = open_tab("/")
  edit_titled(second, "Untitled")
  second.click("Heading right")
  expect first.is_visible("Full, heading right") and first.is_disabled("Undo")
  expect not first.has_text(css(".notice"), "couldn't be saved")
  first.type("Title", "Ours")
  expect second.is_visible("Full, heading right") and second.value("Title") == "Ours"
}

test "a chase that's waiting gives way to another tab's saved one, once its screen is left" {
  first = open_muted()
  first.set_storage_full(true)
  play(first, "..")
  first.set_storage_full(false)
  second = open_tab("/")
  play(second, "R")
  second.close()
  expect first.is_visible("Move 2")
  for number in [2, 1] { choose_screen(first, number) }
  expect first.is_visible("Move 1")
}

test "a screen that another tab has deleted stays so, with the best and chase that were waiting" {
  first = open_muted()
  new_screen(first)
  first.set_storage_full(true)
  first.type("Title", "Doomed")
  play_made(first)
  play(first, ".RRRRR")
  first.press("z")
  first.set_storage_full(false)
  delete_made(open_tab("/"), 1)
  choose_screen(first, 2)
  expect listed(first).is_empty() and saved_designs(first).is_empty()
  for key in ["progress", "chases"] {
    expect not (first.stored(:local, key) else "").contains("made/")
  }
}

test "a save keeps what another tab wrote while this one was frozen" {
  tab = open_muted()
  tab.set_storage_full(true)
  play(tab, "..RRRRRR")
  tab.set_storage_full(false)
  tab.store(:local, "progress", `{"fewest_moves": {"Pale Ledges": 12}}`, is_heard: false)
  tab.click("Go on down")
  tab.reload()
  expect standings(tab)[..2] == ["★ 8 moves", "12 moves, par 11"]
}

test "of two tabs' bests on one screen, the better is kept, whichever was waiting" {
  (waiting, saved) = each(("..RRRRRR", "...RRRRRR"), ("...RRRRRR", "..RRRRRR"))
  first = open_muted()
  first.set_storage_full(true)
  play(first, waiting)
  first.set_storage_full(false)
  second = open_tab("/")
  play(second, saved)
  first.click("Go on down")
  expect [first, second].all(tab => standings(tab)[0] == "★ 8 moves")
}

// A plain model of what two tabs have done, which knows nothing of the storage. Each tab has made
// screens and a chase of its own, and both catch the first screen.
data Work { titles: List<Text> = [], turn: Int = 0 }

type Errand = add | rename | delete | chase | win

fn run_errand(tab: BrowserTab, number: Int, errand: Errand, round: Int, edit work: Work) -> Int? {
  title = "{number}-{round}"
  match (errand, work.titles.last()) {
    (:rename, some(earlier)) => {
      edit_titled(tab, "{earlier}")
      tab.type("Title", title)
      work.titles[work.titles.size - 1] = title
    }
    (:delete, some(_)) => delete_titled(tab, work.titles.remove(0))
    (:add | :rename | :delete, _) => {
      new_screen(tab)
      tab.type("Title", title)
      work.titles.push(title)
    }
    (:chase, _) => {
      choose_screen(tab, number + 2)
      work.turn = work.turn % 3 + 1
      tab.press("r")
      play(tab, ".".repeat(work.turn))
    }
    (:win, _) => {
      waits = 2 + round % 2
      choose_screen(tab, 1)
      tab.press("r")
      play(tab, ".".repeat(waits) + "RRRRRR")
      expect tab.is_visible("Caught it full!")
      return waits + 6
    }
  }

  none
}

fn expect_to_have(tab: BrowserTab, works: [Work], best: Int?) {
  entries = works.flat_map(work => work.titles.map(title => "{title} Not caught yet"))
  expect listed(tab).sorted() == entries.sorted()
  expect standings(tab)[0] == match best {
    none => "Not caught yet"
    some(8) => "★ 8 moves"
    some(moves) => "{moves} moves, par 8"
  }

  for number, work in works {
    choose_screen(tab, number + 2)
    expect tab.is_visible("Move {work.turn}")
  }
}

test "whenever the storage fills, any one save by each tab after it's freed keeps all their work" {
  set_time_limit(180s)
  var rng = random.new(each(0..4)), works = [Work {}, Work {}], best: Int? = none, is_full = false
  tabs = [open_muted(), open_tab("/")]
  for round in 0..14 {
    // The last two rounds have room, and give each tab a turn.
    is_full = round < 12 and is_full != (rng.below(3) == 0)
    number = if round < 12 { rng.below(2) } else { round - 12 }
    for tab in tabs { tab.set_storage_full(is_full) }
    errand = Errand.all[rng.below(Errand.all.size)]
    if run_errand(tabs[number], number, errand, round, edit works[number]) is some(moves) {
      best = min(best else moves, moves)
    }
  }

  for tab in [open_tab("/"), tabs[0], tabs[1]] { expect_to_have(tab, works, best) }
}

// The rest are about the page's notice that a save failed, and the workshop's own warning.

test "the notice that a catch couldn't be saved doesn't move the scene or the buttons" {
  tab = open_tab("/")
  tab.resize(1280, 800)
  tab.set_storage_full(true)
  parts = css(".stage, .controls button")
  before = tab.bounding_boxes(parts)
  play(tab, "RRRRRR..")
  expect tab.has_text(css("#notices"), "couldn't be saved") and tab.bounding_boxes(parts) == before
  tab.click("Dismiss")
  expect not tab.is_visible("Dismiss") and tab.bounding_boxes(parts) == before
}

test "in a window of any shape, a notice fits, has room for its button, and moves nothing" {
  set_time_limit(120s)
  (width, height) =
    each((320, 480), (480, 320), (390, 844), (667, 375), (768, 1024), (1280, 800), (1920, 1080))

  tab = open_tab("/")
  tab.resize(width, height)
  tab.set_storage_full(true)

  // The page's own size counts, since a page that shrinks while it's scrolled to its end moves.
  parts = css("html, body, main, main > *, .stage, .controls button")
  before = tab.bounding_boxes(parts)
  for label in ["Mute", "Unmute"] { tab.click(label) }
  expect tab.bounding_boxes(parts) == before
  (notice, button) = (tab.bounding_box(css("#notices")), tab.bounding_box("Dismiss"))
  expect is_in_window(notice, width, height) and not tab.overflows_horizontally(css("#notices"))
  expect button.width >= 72.0 and button.height >= 32.0 and notice.height >= button.height + 12.0
  tab.click("Dismiss")
  expect tab.bounding_boxes(parts) == before
}

const warning = "Your edits couldn't be saved, so a reload will lose them."

fn open_unsaved() -> BrowserTab {
  tab = open_tab("/")
  tab.set_storage_full(true)
  new_screen(tab)
  tab.click("Dismiss")
  dab(tab, "Rock", 5, 3)
  wait(20ms)
  tab
}

test "the warning that a screen isn't saved shows beside a copied link, and beside a refusal" {
  tab = open_unsaved()
  tab.click("Copy link")
  expect tab.is_visible("The link is copied.") and tab.is_visible(warning)
  dab(tab, "Rock", 13, 9)
  expect tab.is_visible("The cheese is there. Move it first.") and tab.is_visible(warning)
  tab.set_storage_full(false)
  dab(tab, "Rock", 6, 3)
  expect not tab.is_visible(warning)
}

type Chore = copy_link | cover_chaser | cover_cheese | fifth_stone | paint | undo | rename | play

test "whatever is done in the workshop, the warning never goes until a save works" {
  set_time_limit(180s)
  var rng = random.new(each(0..2)), chores = Chore.all[..] + Chore.all
  rng.shuffle(edit chores)
  tab = open_unsaved()
  drag(tab, "Rock", [(9, 2), (12, 2)])
  drag(tab, "Stone", [(9, 1), (12, 1)])
  wait(20ms)
  for round, chore in chores {
    always(
      () => tab.is_visible(warning) or not tab.is_visible("Copy link"),
      () => {
        match chore {
          :copy_link => tab.click("Copy link")
          :cover_chaser => dab(tab, "Rock", 2, 9)
          :cover_cheese => dab(tab, "You", 13, 9)
          :fifth_stone => dab(tab, "Stone", 9, 9)
          :paint => dab(tab, "Rope", round % 14 + 1, 5)
          :undo => for button in ["Undo", "Redo"] { tab.click(button) }
          :rename => tab.type("Title", "{round}")
          :play => for button in ["Play", "Edit"] { tab.click(button) }
        }

        wait(20ms)
      },
    )
  }

  tab.set_storage_full(false)
  tab.type("Title", "Saved")
  expect not tab.is_visible(warning)
}

test "in a window of any shape, the warning and a message both fit, and move nothing" {
  set_time_limit(180s)
  tab = open_unsaved()
  parts = css("html, .board, .verdict, button")
  for (width, height) in workshop_windows {
    tab.resize(width, height)
    dab(tab, "Rock", 5, 3)
    before = tab.bounding_boxes(parts)
    dab(tab, "Rock", 2, 9)
    expect tab.bounding_boxes(parts) == before
    scroll_to_foot_of(tab, "Cheese", height)
    [above, below] = tab.bounding_boxes(css(".notice span")) else panic("a message is missing")
    expect [above, below].all(box => is_in_window(box, width, height)) and not above.overlaps(below)
    for other in tab.bounding_boxes(css(".board, .verdict, button")) {
      expect not other.overlaps(above) and not other.overlaps(below)
    }
  }
}
