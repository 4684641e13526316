import random
import test_tabs { BrowserTab, css, open_blank_tab, open_tab, wait }
import ../making { dab, drag, new_screen, play_made, verdict }
import ../windows { is_in_window, scroll_to_foot_of, workshop_windows }

with test_tabs

test "in a window of any shape, the picture, its verdict and the tools show together" {
  set_time_limit(180s)
  tab = open_blank_tab()
  if each(false, true) { tab.add_touch_screen() }
  tab.visit("/")
  new_screen(tab)
  tab.paste("Title", "W".repeat(30))
  dab(tab, "Stone", 5, 5)
  dab(tab, "Stone", 2, 9)
  expect verdict(tab) == "A stone would fall at the start."
  for (width, height) in workshop_windows {
    tab.resize(width, height)
    scroll_to_foot_of(tab, "Cheese", height)
    boxes = tab.bounding_boxes(css(".board, .judgment, .notice, .tools button"))
    expect boxes.all(box => is_in_window(box, width, height)) and boxes[0].width >= 14.0 * 18.0
    expect not tab.overflows_horizontally(css("html, .play, .judgment, button"))
    expect tab.bounding_boxes(css("button, input")).all(box => min(box.width, box.height) >= 30.0)
  }
}

test "no edit, verdict or refusal moves the picture or a button" {
  set_time_limit(120s)
  (width, height) = each((320, 480), (480, 320), (1280, 800))
  tab = open_tab("/")
  tab.resize(width, height)
  new_screen(tab)
  parts = css("html, .board, button")
  before = tab.bounding_boxes(parts)
  dab(tab, "Stone", 5, 5)
  tab.click("Waning crescent")
  dab(tab, "Stone", 2, 9)
  expect verdict(tab) == "A stone would fall at the start."
  tab.scroll_by(css("body"), 0.0, -1000.0)
  expect tab.bounding_boxes(parts) == before
}

test "on a small phone, Play shows the whole scene, and a long title fits wherever it's shown" {
  set_time_limit(120s)
  tab = open_tab("/")
  tab.resize(320, 480)
  new_screen(tab)
  tab.paste("Title", "W".repeat(30))
  play_made(tab)
  expect is_in_window(tab.bounding_box(css(".stage")), 320, 480)
  for button in ["Screens", "Delete {"W".repeat(30)}"] {
    tab.click(button)
    expect not tab.overflows_horizontally(css("html, dialog, button"))
  }
}

const warning = "Your edits couldn't be saved, so a reload will lose them."

fn open_unsaved() -> BrowserTab {
  tab = open_tab("/")
  tab.set_storage_full(true)
  new_screen(tab)
  tab.click("Dismiss")
  dab(tab, "Rock", 5, 3)
  wait(20ms)
  tab
}

test "the warning that a screen isn't saved shows beside a copied link, and beside a refusal" {
  tab = open_unsaved()
  tab.click("Copy link")
  expect tab.is_visible("The link is copied.") and tab.is_visible(warning)
  dab(tab, "Rock", 13, 9)
  expect tab.is_visible("The cheese is there. Move it first.") and tab.is_visible(warning)
  tab.set_storage_full(false)
  dab(tab, "Rock", 6, 3)
  expect not tab.is_visible(warning)
}

type Errand = copy_link | cover_chaser | cover_cheese | fifth_stone | paint | undo | rename | play

test "whatever is done in the workshop, the warning never goes until a save works" {
  set_time_limit(180s)
  var rng = random.new(each(0..2)), errands = Errand.all[..] + Errand.all
  rng.shuffle(edit errands)
  tab = open_unsaved()
  drag(tab, "Rock", [(9, 2), (12, 2)])
  drag(tab, "Stone", [(9, 1), (12, 1)])
  wait(20ms)
  for round, errand in errands {
    always(
      () => tab.is_visible(warning) or not tab.is_visible("Copy link"),
      () => {
        match errand {
          :copy_link => tab.click("Copy link")
          :cover_chaser => dab(tab, "Rock", 2, 9)
          :cover_cheese => dab(tab, "You", 13, 9)
          :fifth_stone => dab(tab, "Stone", 9, 9)
          :paint => dab(tab, "Rope", round % 14 + 1, 5)
          :undo => for button in ["Undo", "Redo"] { tab.click(button) }
          :rename => tab.type("Title", "{round}")
          :play => for button in ["Play", "Edit"] { tab.click(button) }
        }

        wait(20ms)
      },
    )
  }

  tab.set_storage_full(false)
  tab.type("Title", "Saved")
  expect not tab.is_visible(warning)
}

test "in a window of any shape, the warning and a message both fit, and move nothing" {
  set_time_limit(180s)
  tab = open_unsaved()
  parts = css("html, .board, .judgment, button")
  for (width, height) in workshop_windows {
    tab.resize(width, height)
    dab(tab, "Rock", 5, 3)
    before = tab.bounding_boxes(parts)
    dab(tab, "Rock", 2, 9)
    expect tab.bounding_boxes(parts) == before
    scroll_to_foot_of(tab, "Cheese", height)
    [above, below] = tab.bounding_boxes(css(".notice span")) else panic("a message is missing")
    expect [above, below].all(box => is_in_window(box, width, height)) and not above.overlaps(below)
    for other in tab.bounding_boxes(css(".board, .judgment, button")) {
      expect not other.overlaps(above) and not other.overlaps(below)
    }
  }
}
