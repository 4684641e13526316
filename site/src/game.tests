import random
import test_tabs { BrowserTab, css, open_tab }
import ./reading { choose_screen, open_muted, play, press_moves, square }
import ./rules/screens { screens }

with test_tabs

test "a fall can still be undone after a reload, or a look at another screen" {
  tab = open_tab("/")
  choose_screen(tab, 2)
  play(tab, "RR")
  if each(true, false) {
    tab.reload()
  } else {
    choose_screen(tab, 3)
    choose_screen(tab, 2)
  }

  expect tab.is_visible("You fell.")
  tab.press("z")
  expect tab.is_visible("Move 1") and square(tab, ".chaser") == (3, 2)
}

type Errand = make(Move) | undo | redo | restart | switch_screens | reload

const errands: List<Errand> =
  Move.all.map(move => Errand.make(move)) + [:undo, :redo, :restart, :switch_screens, :reload]

fn expect_to_show(tab: BrowserTab, model: Chase) {
  expect tab.texts(css(".turn")) == ["Move {model.turn}"]
  expect tab.attribute("Rewind", "max") == "{model.moves.size}"
  now = model.now()
  scene = tab.name_of(css(".stage > svg"))
  expect scene.contains("You are in column {now.chaser.x + 1}, row {now.chaser.y + 1}.")
  expect scene.contains("is in column {now.cheese.spot.x + 1}, row {now.cheese.spot.y + 1},")
  expect tab.texts(css(".dial b")) == [now.cheese.phase.label]
}

// These two screens have falls near their starts, and take too many moves for a test to win.
const long_depths = [8, 11]

test "each screen keeps its own chase, whatever the player does in between" {
  set_time_limit(120s)
  var rng = random.new(each(0..4))
  var models = long_depths.map(i => Chase(screens[i].layout.cliff, screens[i].layout.start)), at = 0
  tab = open_muted()
  choose_screen(tab, long_depths[at] + 1)
  for _ in 0..60 {
    errand = errands[rng.below(errands.size)]
    match errand {
      :make(move) => press_moves(tab, [move])
      :undo => tab.press("z")
      :redo => tab.press("y")
      :restart => tab.press("r")
      :switch_screens => choose_screen(tab, long_depths[1 - at] + 1)
      :reload => tab.reload()
    }

    match errand {
      :make(move) => _ = models[at].make(move)
      :undo => models[at].go_to(models[at].turn - 1)
      :redo => models[at].go_to(models[at].turn + 1)
      :restart => models[at].go_to(0)
      :switch_screens => at = 1 - at
      :reload => {}
    }

    expect_to_show(tab, models[at])
  }
}

test "a damaged chase is taken up only as far as the rules allow" {
  (saved, turn) = each(
    (`{"moves": ["right", "up", "right"], "turn": 3}`, 1),
    (`{"moves": ["right", "right"], "turn": -1}`, 2),
    (`{"moves": ["fly"], "turn": 1}`, 0),
  )

  tab = open_tab("/")
  tab.store(:local, "chases", `{"Over the Edge": ` + saved + "}")
  tab.reload()
  expect tab.is_visible("Move {turn}") and square(tab, ".chaser") == (4 + turn, 3)
}

test "two tabs play a screen apart, and the chase that changed last is kept" {
  (first, second) = (open_tab("/"), open_tab("/"))
  play(first, "RR")
  play(second, "L")
  play(first, "R")
  expect first.is_visible("Move 3") and second.is_visible("Move 1")
  choose_screen(second, 2)
  play(second, "..")
  choose_screen(second, 1)
  choose_screen(first, 2)
  expect first.is_visible("Move 2") and second.is_visible("Move 3")
}

test "a move that was undone can still be redone after a reload" {
  tab = open_tab("/")
  play(tab, "R")
  tab.press("z")
  tab.reload()
  expect square(tab, ".chaser") == (4, 3)
  tab.click("Redo")
  expect square(tab, ".chaser") == (5, 3)
}
