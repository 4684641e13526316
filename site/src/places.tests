import random
import test_tabs { BrowserTab, css, open_blank_tab, open_tab, wait }
import ./making {
  choose_made, dab, delete_made, delete_titled, drag, listed, new_screen, play_made, start_remix,
  verdict,
}
import ./reading {
  choose_bottom, choose_screen, heading, open_muted, reach_the_bottom, square, status, story,
}
import ./rules/painting { forged_link }

with test_tabs

test "a screen that isn't ready is saved, can't be played, and opens in the workshop" {
  tab = open_muted()
  new_screen(tab)
  dab(tab, "Pale ledge", 2, 10)
  expect verdict(tab) == "It can be caught in 6 moves." and tab.is_enabled("Play")
  dab(tab, "Stone", 5, 5)
  expect tab.is_disabled("Play") and verdict(tab) == "A stone would fall at the start."
  tab.click("New moon")
  dab(tab, "Rock", 2, 9)
  expect verdict(tab) == "You would fall at the start." and tab.is_disabled("Play")
  tab.click("Undo")
  expect verdict(tab) == "A stone would fall at the start."
  tab.click("Redo")
  tab.reload()
  expect listed(tab) == ["Untitled Not ready"]
  choose_made(tab, 1)
  expect verdict(tab) == "You would fall at the start."
  expect square(tab, ".stone") == (4, 4) and square(tab, ".pale_ledge") == (1, 9)
}

test "a made screen plays like the fifteen, and its best follows its edits but not its title" {
  tab = open_muted()
  new_screen(tab)
  drag(tab, "Pale ledge", [(4, 10), (6, 10)])
  expect verdict(tab) == "It can be caught in 18 moves."
  tab.click("Play")
  expect tab.is_visible("Pale ledges vanish in 2 rolls.") and square(tab, ".full-mark") == (6, 8)
  reading.play(tab, "......RR")
  wait(20ms)
  expect tab.is_visible("You fell.")
  tab.click("Back to move 3")
  reading.play(tab, "RRRRR........RR")
  expect tab.is_visible("18 moves. There's no shorter way. ★")
  expect tab.texts(css(".end-card button")) == ["Edit"]
  tab.click("Edit")
  tab.type("Title", "Wry Hazards")
  expect listed(tab) == ["Wry Hazards ★ 18 moves"]
  tab.click("Undo")
  expect tab.count(css(".pale_ledge")) == 0 and verdict(tab) == "It can be caught in 6 moves."
  expect listed(tab) == ["Wry Hazards Not caught yet"]
  tab.click("Redo")
  expect listed(tab) == ["Wry Hazards ★ 18 moves"]
}

test "a remix shares only its title with the original, and doesn't open The Bottom" {
  tab = open_muted()
  start_remix(tab)
  expect tab.value("Title") == "Over the Edge" and verdict(tab) == "It can be caught in 8 moves."
  tab.click("New moon")
  expect verdict(tab) == "It can be caught in 3 moves."
  tab.click("Play")
  reading.play(tab, "RRR")
  choose_screen(tab, 1)
  expect tab.is_visible("Par 8") and tab.is_visible("Move 0")
  choose_screen(tab, 15)
  start_remix(tab)
  play_made(tab)
  reading.play(tab, "...LLRRRLLLLLL")
  expect listed(tab) == ["Over the Edge ★ 3 moves", "The Leap ★ 14 moves"]
  tab.click("Screens")
  expect tab.count(css("li small", text: "Not caught yet")) == 15 and tab.is_disabled("The Bottom")
  for button in ["Close", "Edit", "Full"] { tab.click(button) }
  expect verdict(tab) == "It can't be caught."
}

test "a remix of a made screen is of its start, whether it's being played or edited" {
  tab = open_muted()
  new_screen(tab)
  tab.type("Title", "Mine")
  tab.click("New moon")
  if each(true, false) {
    play_made(tab)
    reading.play(tab, "RR")
  }

  start_remix(tab)
  expect verdict(tab) == "It can be caught in 9 moves." and tab.is_disabled("Undo")
  expect listed(tab) == ["Mine Not caught yet", "Mine Not caught yet"]
}

test "a reload comes back to a made screen, until deleting it returns you to the fifteen" {
  tab = open_muted()
  choose_screen(tab, 3)
  new_screen(tab)
  play_made(tab)
  reading.play(tab, "R.")
  tab.reload()
  expect tab.is_visible("Checking…")
  reading.play(tab, ".")
  wait(20ms)
  expect heading(tab) == "Untitled" and tab.is_visible("Move 2")
  delete_made(tab, 1)
  expect heading(tab) == "3/15 Black Ledges" and tab.is_visible("Move 0")
}

test "a screen that's still being checked doesn't open once you've gone elsewhere" {
  tab = open_muted()
  new_screen(tab)
  play_made(tab)
  tab.reload()
  expect tab.is_visible("Checking…")
  choose_screen(tab, 1)
  for _ in 0..2 {
    wait(1s)
    expect heading(tab) == "1/15 Over the Edge"
    tab.reload()
  }
}

test "a screen that's walled off by hand in the storage isn't played, even if it was in play" {
  tab = open_muted()
  new_screen(tab)
  play_made(tab)
  saved = tab.stored(:local, "screens") else panic("nothing was saved")
  tab.store(:local, "screens", saved.replace("@.....", "@....#"))
  tab.reload()
  expect listed(tab) == ["Untitled Not ready"] and heading(tab) == "1/15 Over the Edge"
  choose_made(tab, 1)
  expect verdict(tab) == "It can't be caught." and tab.is_disabled("Play")
}

test "each tab's reload comes back to its own night, and a new tab opens on the last one played" {
  set_time_limit(120s)
  first = open_muted()
  reading.play(first, "..RRRRRR")
  first.click("Another night")
  reading.play(first, "RR")
  second = open_tab("/")
  choose_screen(second, 7)
  first.reload()
  expect heading(first) == "1/15 Over the Edge" and status(first)[..2] == ["Night 2.", "Move 2"]
  reading.play(first, "R")
  second.reload()
  expect heading(second).starts_with("7/15 ")
  for tab in [first, second] { tab.close() }
  third = open_tab("/")
  expect heading(third) == "1/15 Over the Edge" and status(third)[..2] == ["Night 2.", "Move 3"]
}

test "a tab whose made screen is deleted returns to its own screen, and a new tab doesn't follow" {
  set_time_limit(120s)
  first = open_muted()
  choose_screen(first, 3)
  new_screen(first)
  play_made(first)
  second = open_tab("/")
  choose_screen(second, 2)
  delete_made(second, 1)
  for _ in 0..2 {
    expect heading(first) == "3/15 Black Ledges" and heading(open_tab("/")) == "2/15 Pale Ledges"
    first.reload()
  }
}

test "deleting the screen that was last played leaves you in the workshop, with your edits" {
  tab = open_muted()
  choose_screen(tab, 3)
  start_remix(tab)
  play_made(tab)
  new_screen(tab)
  dab(tab, "Rock", 5, 3)
  delete_titled(tab, "Black Ledges")
  expect heading(tab) == "Workshop Untitled" and tab.is_enabled("Undo")
  expect tab.texts(css("#cursor-place")) == ["Column 5, row 3: Rock"]
  tab.reload()
  expect heading(tab) == "3/15 Black Ledges" and tab.is_visible("Move 0")
  expect listed(tab) == ["Untitled Not caught yet"]
}

test "deleting the screen that was last played leaves you at the bottom, on the same page" {
  set_time_limit(120s)
  tab = open_muted()
  reach_the_bottom(tab)
  new_screen(tab)
  play_made(tab)
  choose_bottom(tab)
  reading.play(tab, "RR")
  delete_made(tab, 1)
  expect heading(tab) == "The Bottom"
  expect story(tab).starts_with("Everyone who ever got this far is here.")
  tab.reload()
  expect heading(tab) == "15/15 The Leap" and tab.is_visible("Move 0")
}

test "deleting the made screen that two tabs play returns both to the night before it" {
  set_time_limit(120s)
  first = open_muted()
  choose_screen(first, 2)
  reading.play(first, "..RRRRR.R.R")
  first.click("Another night")
  reading.play(first, ".")
  new_screen(first)
  play_made(first)
  reading.play(first, ".")
  second = open_tab("/")
  wait(20ms)
  expect heading(second) == "Untitled" and second.is_visible("Move 1")
  delete_made(second, 1)
  for tab in [first, second] {
    expect heading(tab) == "2/15 Pale Ledges" and status(tab)[..2] == ["Night 2.", "Move 1"]
  }
}

test "a hint is still there after the bottom, but not after the workshop" {
  set_time_limit(120s)
  tab = open_muted()
  reach_the_bottom(tab)
  choose_screen(tab, 1)
  tab.press("h")
  choose_bottom(tab)
  choose_screen(tab, 1)
  expect tab.has_text(css(".notice"), "whispers")
  new_screen(tab)
  choose_screen(tab, 1)
  expect not tab.has_text(css(".notice"), "whispers")
}

test "a screen that was left at its catch for the next one begins again" {
  tab = open_tab("/")
  reading.play(tab, "RRRRRR..")
  tab.click("Go on down")
  choose_screen(tab, 1)
  expect tab.is_visible("Move 0") and tab.is_disabled("Redo")
}

test "a screen that was left at its catch for the bottom begins again" {
  tab = open_tab("/")
  choose_screen(tab, 15)
  reading.play(tab, "...LLRRRLLLLLL")
  tab.click("Go on down")
  choose_screen(tab, 15)
  expect tab.is_visible("Move 0") and not tab.is_visible("Caught it full!")
  choose_screen(tab, 1)
  reading.play(tab, "..RRRRRR")
  choose_bottom(tab)
  choose_screen(tab, 1)
  expect tab.is_visible("Move 0") and not tab.is_visible("Caught it full!")
}

test "a catch in one move is worded so, and the screen begins again after Edit" {
  tab = open_muted()
  new_screen(tab)
  dab(tab, "Cheese", 3, 9)
  play_made(tab)
  reading.play(tab, "R")
  expect tab.is_visible("1 move. There's no shorter way. ★")
    and listed(tab) == ["Untitled ★ 1 move"]
  tab.click("Edit")
  play_made(tab)
  expect tab.is_visible("Move 0")
}

test "choosing the screen in play isn't leaving its catch" {
  tab = open_muted()
  is_made = each(false, true)
  if is_made {
    start_remix(tab)
    play_made(tab)
  }

  reading.play(tab, "..RRRRRR")
  if is_made { choose_made(tab, 1) } else { choose_screen(tab, 1) }
  expect tab.is_visible("Caught it full!")
}

type WayOut = bottom | workshop | other_screen | unfinished_check | reload

test "however a catch is left, its screen begins again, and an unfinished chase is kept" {
  set_time_limit(180s)
  is_made = each(false, true)
  tab = open_blank_tab()
  tab.store(:local, "progress", `{"fewest_moves": {"The Leap": 14}}`)
  tab.visit("/")
  start_remix(tab)
  if is_made { choose_made(tab, 1) } else { choose_screen(tab, 1) }
  for way_out in WayOut.all {
    for (letters, turn) in [("..", 2), ("RRRRRR", 0)] {
      reading.play(tab, letters)
      expect tab.is_visible("Caught it full!") == (turn == 0)
      match way_out {
        :bottom => choose_bottom(tab)
        :workshop => new_screen(tab)
        :other_screen => choose_screen(tab, 2)
        :unfinished_check => {
          tab.visit("/#screen={forged_link(Draft { title: "", design: bare_floor }.sketch())}")
          expect tab.is_visible("Checking…")
        }
        :reload => tab.reload()
      }

      if is_made { choose_made(tab, 1) } else { choose_screen(tab, 1) }
      expect tab.is_visible("Move {turn}") and tab.is_disabled("Redo")
    }
  }
}

// In this plain model, a place is a heading, and the night if it's a later one.
fn place_of(tab: BrowserTab) -> Text {
  wait(20ms)
  heading(tab) + tab.texts(css(".lesson p")).filter(words => words.starts_with("Night ")).join("")
}

type Errand = choose | choose_made | another_night | move | undo | reload

test "whatever two tabs do, each reloads to its own place, and a new tab opens on the latest" {
  set_time_limit(240s)
  var rng = random.new(each(0..3)), latest = "1/15 Over the Edge"
  var places = [latest, latest]
  tabs = [open_muted(), open_tab("/")]
  new_screen(tabs[0])
  tabs[0].reload()
  for _ in 0..14 {
    (number, errand) = (rng.below(2), Errand.all[rng.below(Errand.all.size)])
    tab = tabs[number]
    is_idle = errand == :reload or errand == :undo and tab.is_disabled("Undo")
    match errand {
      :choose => {
        choose_screen(tab, 3)
        places[number] = "3/15 Black Ledges"
      }
      :choose_made => {
        choose_made(tab, 1)
        places[number] = "Untitled"
      }
      :another_night => {
        choose_screen(tab, 1)
        tab.press("r")
        reading.play(tab, "..RRRRRR")
        tab.click("Another night")
        places[number] = "1/15 Over the EdgeNight 2."
      }
      :move => for key in ["r", "space"] { tab.press(key) }
      :undo => tab.press("z")
      :reload => tab.reload()
    }

    if not is_idle { latest = places[number] }
    expect tabs.map(place_of) == places
    newcomer = open_tab("/")
    expect place_of(newcomer) == latest
    newcomer.close()
  }

  for tab in tabs { tab.reload() }
  expect tabs.map(place_of) == places
}
