import random
import test_tabs { BrowserTab, open_tab }
import ./making { choose_made, dab, delete_made, edit_titled, listed, new_screen, play_made }
import ./reading { choose_screen, open_muted, play }

with test_tabs

// Wins a new screen in par, and leaves a second chase at move 2.
fn earn_records(tab: BrowserTab) {
  play_made(tab)
  play(tab, ".RRRRR")
  tab.press("r")
  play(tab, "..")
}

test "painting a screen back as it was starts it afresh, and only Undo brings its records back" {
  tab = open_muted()
  new_screen(tab)
  earn_records(tab)
  tab.click("Edit")
  for tool in ["Rock", "Air"] { dab(tab, tool, 1, 1) }
  play_made(tab)
  expect tab.is_visible("Move 0") and listed(tab) == ["Untitled Not caught yet"]
  for button in ["Edit", "Undo", "Undo"] { tab.click(button) }
  tab.reload()
  expect listed(tab) == ["Untitled ★ 6 moves"] and tab.is_visible("Move 2")
}

test "a catch doesn't count for a screen that another tab, or a hand, has changed meanwhile" {
  first = open_muted()
  new_screen(first)
  play_made(first)
  if each(true, false) {
    second = open_tab("/")
    edit_titled(second, "Untitled")
    second.click("New moon")
  } else {
    first.store(:local, "screens", first.stored(:local, "screens")?.replace("full", "new_moon"))
  }

  play(first, ".RRRRR")
  expect first.is_visible("Caught it full!") and listed(first) == ["Untitled Not caught yet"]
  choose_made(first, 1)
  expect first.is_visible("Par 9") and first.is_visible("Move 0")
}

test "records that nothing can bring back leave the storage, and the fifteen's stay" {
  tab = open_muted()
  choose_screen(tab, 2)
  play(tab, "..RRRRR.R.R")
  tab.press("z")
  before = ["progress", "chases"].map(key => tab.stored(:local, key))
  new_screen(tab)
  earn_records(tab)
  if each(true, false) {
    delete_made(tab, 1)
  } else {
    for button in ["Edit", "New moon"] { tab.click(button) }
    tab.reload()
    edit_titled(tab, "Untitled")
    tab.click("Full")
    choose_screen(tab, 2)
  }

  expect ["progress", "chases"].map(key => tab.stored(:local, key)) == before
}

// In this plain model, a screen has records for each step that Undo can reach.
data Records { is_won: Bool = false, turn: Int = 0 }
data Twin { steps: List<Records> = [Records {}], at: Int = 0 }

fn entry_of(twin: Twin) -> Text {
  if twin.steps[twin.at].is_won { "Untitled ★ 6 moves" } else { "Untitled Not caught yet" }
}

type Errand = wait | win | paint | undo | redo | rename | reload

test "two screens that begin alike keep their own records, whatever is done to either" {
  set_time_limit(180s)
  var rng = random.new(each(0..3)), twins = [Twin {}, Twin {}], edited: Int? = none
  tab = open_muted()
  for _ in twins { new_screen(tab) }
  for round in 0..24 {
    (chosen, errand) = (rng.below(2), Errand.all[rng.below(Errand.all.size)])
    is_edit = errand is :paint | :undo | :redo | :rename
    if errand == :reload or is_edit and edited != chosen {
      for edit twin in twins { twin = Twin { steps: [twin.steps[twin.at]] } }
      edited = if is_edit { chosen } else { none }
    }

    edit twin = twins[chosen]
    choose_made(tab, chosen + 1)
    expect tab.is_visible("Move {twin.steps[twin.at].turn}")
    if is_edit { tab.click("Edit") }
    match errand {
      :wait => {
        play(tab, ".")
        twin.steps[twin.at].turn += 1
      }
      :win => {
        tab.press("r")
        play(tab, ".RRRRR")
        tab.press("r")
        twin.steps[twin.at] = Records { is_won: true }
      }
      :paint => {
        dab(tab, "Rock", round % 14 + 1, round / 14 + 1)
        twin.at += 1
        twin.steps = twin.steps[..twin.at] + [Records {}]
      }
      :undo => {
        tab.press("z")
        twin.at = max(twin.at - 1, 0)
      }
      :redo => {
        tab.press("y")
        twin.at = min(twin.at + 1, twin.steps.size - 1)
      }
      :rename => for title in ["Over the Edge", ""] { tab.type("Title", title) }
      :reload => tab.reload()
    }

    expect listed(tab) == twins.map(entry_of)
  }
}
