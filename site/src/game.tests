import test_tabs { BrowserTab, css, open_tab }
import ./reading { choose_screen, play, press_moves, square }

with test_tabs

test "a fall can still be undone after a reload, or a look at another screen" {
  tab = open_tab("/")
  choose_screen(tab, 2)
  play(tab, "RR")
  if each(true, false) {
    tab.reload()
  } else {
    choose_screen(tab, 3)
    choose_screen(tab, 2)
  }

  expect tab.is_visible("You fell.")
  tab.press("z")
  expect tab.is_visible("Move 1") and square(tab, ".chaser") == (3, 2)
}

type Errand = make(Move) | undo | redo | restart | switch_screens | reload
type Errands = List<Errand> where it.size <= 12

fn expect_to_show(tab: BrowserTab, model: Chase) {
  expect tab.texts(css(".turn")) == ["Move {model.turn}"]
  expect tab.attribute("Rewind", "max") == "{model.moves.size}"
  now = model.now()
  scene = tab.name_of(css(".stage > svg"))
  expect scene.contains("You are in column {now.chaser.x + 1}, row {now.chaser.y + 1}.")
  expect scene.contains("is in column {now.cheese.spot.x + 1}, row {now.cheese.spot.y + 1},")
  expect tab.texts(css(".dial b")) == [now.cheese.phase.label]
}

// These two screens have falls near their starts, and take too many moves for a test to win.
const long_depths = [8, 11]

test "each screen keeps its own chase, whatever the player does in between" (errands: Errands) {
  set_time_limit(120s)
  var models = long_depths.map(i => Chase(screens[i].layout.cliff, screens[i].layout.start)), at = 0
  tab = open_tab("/")
  tab.click("Mute")  // Without sound, this can run in the quicker simulated browser.
  choose_screen(tab, long_depths[at] + 1)
  for errand in errands + [:switch_screens, :reload, :switch_screens, :redo] {
    match errand {
      :make(move) => press_moves(tab, [move])
      :undo => tab.press("z")
      :redo => tab.press("y")
      :restart => tab.press("r")
      :switch_screens => choose_screen(tab, long_depths[1 - at] + 1)
      :reload => tab.reload()
    }

    match errand {
      :make(move) => _ = models[at].make(move)
      :undo => models[at].go_to(models[at].turn - 1)
      :redo => models[at].go_to(models[at].turn + 1)
      :restart => models[at].go_to(0)
      :switch_screens => at = 1 - at
      :reload => {}
    }

    expect_to_show(tab, models[at])
  }
}
