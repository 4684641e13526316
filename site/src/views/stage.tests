import test_tabs { BrowserTab, css, open_blank_tab, open_tab }
import ../reading { choose_screen, play, square }
import ../windows { chase_windows, is_inside }

with test_tabs

test "a fall in a hopeless chase offers one move back, or the last chance, and both can be redone" {
  (keys, turn) = each(("enter", 6), ("tab space", 1))
  tab = open_tab("/")
  choose_screen(tab, 11)
  play(tab, ".R..RR.")
  expect tab.is_visible("You fell.") and tab.is_focused("Take it back")
  expect tab.texts(css(".end-card button")) == ["Take it back", "Back to move 1"]
  for key in keys.split(' ') { tab.press(key) }
  for redone in turn..7 {
    expect tab.is_visible("Move {redone}") and not tab.is_visible("You fell.")
    tab.click("Redo")
  }

  expect tab.is_visible("You fell.") and tab.is_visible("Back to move 1")
}

test "each screen's card has its own last chance, which is the hint's, unless that's one move back" {
  set_time_limit(120s)
  tab = open_tab("/")
  choose_screen(tab, 2)
  play(tab, "RR")
  choose_screen(tab, 6)
  play(tab, ".".repeat(14))
  tab.press("h")
  expect tab.is_visible("It got away.")
  expect tab.texts(css(".end-card button")) == ["Take it back", tab.texts(css(".notice button"))[0]]
  choose_screen(tab, 2)
  expect tab.is_visible("You fell.") and tab.texts(css(".end-card button")) == ["Take it back"]
}

fn expect_card_to_fit(tab: BrowserTab) {
  for (across, down) in chase_windows {
    tab.resize(across, down)
    boxes = tab.bounding_boxes(css(".stage, .end-card, .end-card p, .end-card button"))
    expect is_inside(boxes[1], boxes[0]) and boxes[2..].all(box => is_inside(box, boxes[1]))
    expect not tab.overflows_horizontally(css(".end-card, .end-card p, .end-card button"))
  }
}

test "in a window of any shape, the card with both buttons fits in the scene" {
  set_time_limit(120s)
  tab = open_blank_tab()
  if each(false, true) { tab.add_touch_screen() }

  // The long dawdle makes the second button wide.
  moves = `"wait", `.repeat(1203) + `"right", `.repeat(3) + `"wait"`
  tab.store(:local, "progress", `{"last_screen": "Pale Ledges"}`)
  tab.store(:local, "chases", `{"Pale Ledges": {"turn": -1, "moves": [` + moves + "]}}")
  tab.visit("/")
  expect tab.texts(css(".end-card button")) == ["Take it back", "Back to move 1205"]
  if each(false, true) {
    choose_screen(tab, 6)
    play(tab, ".".repeat(14))
    expect tab.is_visible("It got away.") and tab.count(css(".end-card button")) == 2
  }

  expect_card_to_fit(tab)
}

test "in a window of any shape, a catch's card and both its buttons fit in the scene" {
  set_time_limit(120s)
  tab = open_blank_tab()
  if each(false, true) { tab.add_touch_screen() }
  tab.visit("/")
  tab.resize(320, 480)
  play(tab, "..RRRRRR")
  tab.click("Another night")
  (moves, words) = each(
    ("..RRRRR", "7 moves. It can be done in 5."),
    ("RRRRR", "5 moves. There's no shorter way. ★"),
  )
  play(tab, moves)
  expect tab.is_visible(words)
  expect tab.texts(css(".end-card button")) == ["Go on down", "Another night"]
  expect_card_to_fit(tab)
}

test "on a small phone, the card with two buttons leaves the chaser in sight" {
  set_time_limit(120s)
  (number, moves, row) =
    each((8, ".RRR.UU...", 3), (6, "..RRDDD.L", 4), (12, ".....RRUUURRRRR..LLLRRRRR....", 5))
  tab = open_tab("/")
  tab.resize(320, 480)
  choose_screen(tab, number)
  play(tab, moves)
  expect square(tab, ".chaser").1 == row and tab.is_visible("Another night")
  (scene, card) = (tab.bounding_box(css(".stage")), tab.bounding_box(css(".end-card")))
  (head, feet) =
    (scene.y + scene.height * F64(row) / 10.0, scene.y + scene.height * F64(row + 1) / 10.0)
  expect feet <= card.y or card.y + card.height <= head
}
