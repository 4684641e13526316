// What becomes of the work that's done while the storage is full.
import test_tabs { css, open_tab }
import ./making { dab, delete_made, listed, open_muted, saved_designs, start }
import ./reading { choose_screen, play, standings }
import ./rules/design { bare_floor }
import ./rules/painting { at }

with test_tabs

test "a screen that was waiting is saved once another tab has made room" {
  set_time_limit(120s)
  first = open_tab("/")
  for _ in 0..3 { start(first) }
  first.set_storage_full(true)
  start(first)
  dab(first, "Rock", 5, 3)
  expect first.has_text(css(".notice"), "couldn't be saved")
  first.set_storage_full(false)
  second = open_tab("/")
  for _ in 0..2 { delete_made(second, 1) }
  second.close()
  dab(first, "Rock", 6, 3)
  expect not first.has_text(css("body"), "couldn't be saved") and listed(first).size == 2
  first.reload()
  var rocky = bare_floor
  for column in [5, 6] { _ = rocky.paint(at(column, 3), :rock) }
  expect listed(first).size == 2 and saved_designs(first) == [bare_floor, rocky]
}

test "after a failed save and another tab's, chases are saved again" {
  first = open_muted()
  first.set_storage_full(true)
  play(first, "..")
  first.set_storage_full(false)
  second = open_tab("/")
  choose_screen(second, 3)
  play(second, ".L")
  second.close()
  choose_screen(first, 2)
  play(first, "..RRR")
  first.reload()
  expect first.is_visible("Move 5")
  for number in [3, 1] {
    choose_screen(first, number)
    expect first.is_visible("Move 2")
  }
}

test "a best that was waiting is saved beside another tab's" {
  first = open_muted()
  first.set_storage_full(true)
  play(first, "..RRRRRR")
  first.set_storage_full(false)
  second = open_tab("/")
  choose_screen(second, 2)
  play(second, "..RRRRR.R.R")
  second.close()
  first.click("Go on down")
  first.reload()
  expect standings(first)[..2] == ["★ 8 moves", "★ 11 moves"]
}
