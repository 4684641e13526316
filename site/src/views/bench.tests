import test_tabs { css, open_blank_tab, open_tab }
import ../making { dab, new_screen, play_made, verdict }
import ../windows { is_in_window, scroll_to_foot_of, workshop_windows }

with test_tabs

test "in a window of any shape, the picture, its verdict and the tools show together" {
  set_time_limit(180s)
  tab = open_blank_tab()
  if each(false, true) { tab.add_touch_screen() }
  tab.visit("/")
  new_screen(tab)
  tab.paste("Title", "W".repeat(30))
  dab(tab, "Stone", 5, 5)
  dab(tab, "Stone", 2, 9)
  expect verdict(tab) == "A stone would fall at the start."
  for (width, height) in workshop_windows {
    tab.resize(width, height)
    scroll_to_foot_of(tab, "Cheese", height)
    boxes = tab.bounding_boxes(css(".board, .verdict, .notice, .tools button"))
    expect boxes.all(box => is_in_window(box, width, height)) and boxes[0].width >= 14.0 * 18.0
    expect not tab.overflows_horizontally(css("html, .play, .verdict, button"))
    expect tab.bounding_boxes(css("button, input")).all(box => min(box.width, box.height) >= 30.0)
  }
}

test "no edit, verdict or refusal moves the picture or a button" {
  set_time_limit(120s)
  (width, height) = each((320, 480), (480, 320), (1280, 800))
  tab = open_tab("/")
  tab.resize(width, height)
  new_screen(tab)
  parts = css("html, .board, button")
  before = tab.bounding_boxes(parts)
  dab(tab, "Stone", 5, 5)
  tab.click("Waning crescent")
  dab(tab, "Stone", 2, 9)
  expect verdict(tab) == "A stone would fall at the start."
  tab.scroll_by(css("body"), 0.0, -1000.0)
  expect tab.bounding_boxes(parts) == before
}

test "on a small phone, Play shows the whole scene, and a long title fits wherever it's shown" {
  set_time_limit(120s)
  tab = open_tab("/")
  tab.resize(320, 480)
  new_screen(tab)
  tab.paste("Title", "W".repeat(30))
  play_made(tab)
  expect is_in_window(tab.bounding_box(css(".stage")), 320, 480)
  for button in ["Screens", "Delete {"W".repeat(30)}"] {
    tab.click(button)
    expect not tab.overflows_horizontally(css("html, dialog, button"))
  }
}
