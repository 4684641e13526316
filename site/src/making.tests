// Helpers for the page tests of the workshop and of the screens that it makes.
import test_tabs { BrowserTab, css }

// Each of Your screens, as the list has it.
pub fn listed(tab: BrowserTab) -> List<Text> {
  tab.click("Screens")
  entries = tab.texts(css(".shelf .choice"))
  tab.click("Close")
  entries
}

pub fn delete_made(tab: BrowserTab, number: Int) {
  tab.click("Screens")
  tab.click(css(".shelf > :nth-child({number}) button", text: "Delete"))
  tab.click(css(".confirm button", text: "Delete"))
  tab.click("Close")
}

pub fn start(tab: BrowserTab, button: Str = "New screen") {
  tab.click("Screens")
  tab.click(button)
  tab.click("Close")
}
