import test_tabs { open_tab }
import ./reading { choose_screen, play, square }

with test_tabs

test "a fall can still be undone after a reload, or a look at another screen" {
  tab = open_tab("/")
  choose_screen(tab, 2)
  play(tab, "RR")
  if each(true, false) {
    tab.reload()
  } else {
    choose_screen(tab, 3)
    choose_screen(tab, 2)
  }

  expect tab.is_visible("You fell.")
  tab.press("z")
  expect tab.is_visible("Move 1") and square(tab, ".chaser") == (3, 2)
}
