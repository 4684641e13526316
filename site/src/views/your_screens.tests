import test_tabs { open_tab }
import ../making { delete_made, listed, new_screen, start_remix }
import ../reading { choose_screen, picture }

with test_tabs

test "a remix is listed with the title and the picture of its original, even after a reload" {
  tab = open_tab("/")
  expect listed(tab).is_empty()
  choose_screen(tab, 12)
  start_remix(tab)
  new_screen(tab)
  tab.reload()
  expect listed(tab) == ["The Trapdoor Not caught yet", "Untitled Not caught yet"]
  tab.click("Screens")
  expect picture(tab, ".shelf > :first-child g") == picture(tab, ".cliff-map li:nth-child(12) g")
}

test "a screen is only deleted once that's confirmed" {
  tab = open_tab("/")
  start_remix(tab)
  new_screen(tab)
  for button in ["Screens", "Delete Over the Edge", "Cancel", "Close"] { tab.click(button) }
  expect listed(tab).size == 2
  delete_made(tab, 1)
  tab.reload()
  expect listed(tab) == ["Untitled Not caught yet"]
}

test "a screen that's damaged in the storage takes no other with it" {
  tab = open_tab("/")
  start_remix(tab)
  new_screen(tab)
  saved = tab.stored(:local, "screens") else panic("nothing was saved")
  tab.store(:local, "screens", saved.replace(`"Over the Edge"`, each("7", "\"{"a".repeat(31)}\"")))
  tab.reload()
  new_screen(tab)
  expect listed(tab) == ["Untitled Not caught yet", "Untitled Not caught yet"]
}
