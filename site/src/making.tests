// Helpers for the page tests of the workshop and of the screens that it makes.
import json { Json }
import test_tabs { BrowserTab, css, wait }
import ./rules/design { Design }
import ./rules/sketch { Sketch }

// Each of Your screens, as the list has it.
pub fn listed(tab: BrowserTab) -> List<Text> {
  tab.click("Screens")
  wait(1s)
  entries = tab.texts(css(".shelf .choice"))
  tab.click("Close")
  entries
}

fn click_under_screens(tab: BrowserTab, target: Str) {
  tab.click("Screens")
  tab.click(target)
}

pub fn new_screen(tab: BrowserTab) { click_under_screens(tab, "New screen") }
pub fn start_remix(tab: BrowserTab) { click_under_screens(tab, "Remix") }
pub fn edit_titled(tab: BrowserTab, title: Str) { click_under_screens(tab, "Edit {title}") }
pub fn delete_titled(tab: BrowserTab, title: Str) { delete_by(tab, "Delete {title}") }

pub fn delete_made(tab: BrowserTab, number: Int) {
  delete_by(tab, css(".shelf > :nth-child({number}) button", text: "Delete"))
}

fn delete_by(tab: BrowserTab, button: Str) {
  click_under_screens(tab, button)
  tab.click(css(".confirm button", text: "Delete"))
  tab.click("Close")
}

pub fn board() -> Text { css(".board > svg") }

// Drags a tool through these columns and rows, which are counted from 1.
pub fn drag(tab: BrowserTab, tool: Str, squares: [(Int, Int)]) {
  tab.click(tool)
  for i, (column, row) in squares {
    tab.point_at(board(), F64(column * 12 - 6), F64(row * 12 - 6))
    if i == 0 { tab.pointer_down() }
  }

  tab.pointer_up()
}

pub fn dab(tab: BrowserTab, tool: Str, column: Int, row: Int) { drag(tab, tool, [(column, row)]) }

// The verdict once it's known. In a test, any search takes 10 ms.
pub fn verdict(tab: BrowserTab) -> Text {
  wait(20ms)
  tab.texts(css(".verdict"))[0]
}

pub fn play_made(tab: BrowserTab) {
  wait(20ms)
  tab.click("Play")
}

pub fn choose_made(tab: BrowserTab, number: Int) {
  click_under_screens(tab, css(".shelf > :nth-child({number}) .choice"))
  wait(20ms)
}

// From here, a step left leads to over a million positions, and none of them is a catch.
pub fn make_stone_yard(tab: BrowserTab) {
  new_screen(tab)
  dab(tab, "You", 2, 1)
  dab(tab, "Cheese", 13, 2)
  drag(tab, "Rock", [(2, 2), (2, 3), (14, 3)])
  for row in [6, 9] { drag(tab, "Rock", [(1, row), (14, row)]) }
  for column in [1, 7, 14] { drag(tab, "Rope", [(column, 5), (column, 8)]) }
  for (column, row) in [(4, 5), (11, 5), (4, 8), (11, 8)] { dab(tab, "Stone", column, row) }
}

data Stored is Json { sketch: Sketch }

// Your screens, as the storage has them.
pub fn saved_designs(tab: BrowserTab) -> List<Design> {
  text = tab.stored(:local, "screens") else panic("nothing was saved")
  entries = json.try_decode<Map<Text, Stored>>(text) else panic("it has another form")
  entries.values().map(entry => entry.sketch.draft()?.design else panic("it isn't a screen"))
}

pub fn saved_design(tab: BrowserTab) -> Design { saved_designs(tab)[0] }
