import test_tabs { open_tab }
import ./making { dab, drag, edit_titled, listed, new_screen, saved_design, start_remix }
import ./reading { choose_screen, heading }
import ./rules/design { bare_floor }

with test_tabs

test "each edit or drag is one step, back and forth, and the title stays out of it" {
  tab = open_tab("/")
  new_screen(tab)
  var designs: List<Design> = [bare_floor]
  for step in 0..4 {
    match step {
      0 => drag(tab, "Pale ledge", [(4, 10), (5, 10), (6, 10)])
      1 => tab.click("New moon")
      2 => drag(tab, "Cheese", [(13, 9), (9, 10), (9, 3)])
      else => tab.click("Heading right")
    }

    tab.type("Title", "Step {step}")
    designs.push(saved_design(tab))
  }

  expect Set.of(designs).size == 5 and tab.is_visible("New, heading right")
  for design in reverse designs[..4] {
    tab.click("Undo")
    expect saved_design(tab) == design
  }

  expect tab.is_disabled("Undo") and tab.value("Title") == "Step 3"
  for design in designs[1..] {
    tab.click("Redo")
    expect saved_design(tab) == design
  }

  expect tab.is_disabled("Redo")
}

test "what's refused or changes nothing isn't an edit, and leaves Redo alone" {
  tab = open_tab("/")
  new_screen(tab)
  for button in ["New moon", "Undo", "Full", "Heading left"] { tab.click(button) }
  dab(tab, "Rock", 2, 9)
  drag(tab, "Rock", [(1, 10), (14, 10)])
  drag(tab, "You", [(2, 9), (5, 10), (2, 9)])
  expect tab.is_disabled("Undo") and tab.is_enabled("Redo") and saved_design(tab) == bare_floor
}

test "Undo lasts until you reload or edit another screen" {
  errand = each("play", "reload", "edit")
  tab = open_tab("/")
  new_screen(tab)
  tab.click("New moon")
  choose_screen(tab, 2)
  if errand == "reload" { tab.reload() }
  if errand == "edit" { start_remix(tab) }
  edit_titled(tab, "Untitled")
  expect tab.is_enabled("Undo") == (errand == "play") and tab.is_visible("New, heading left")
}

test "two tabs edit at once, and neither's Undo erases the other's work" {
  (first, second) = (open_tab("/"), open_tab("/"))
  new_screen(first)
  first.click("New moon")
  start_remix(second)
  second.click("Waning gibbous")
  expect first.is_enabled("Undo") and first.is_visible("New, heading left")
  edit_titled(second, "Untitled")
  second.click("Heading right")
  expect first.is_disabled("Undo") and first.is_visible("New, heading right")
  first.type("Title", "Ours")
  second.click("Undo")
  expect first.is_visible("New, heading left") and second.value("Title") == "Ours"
  expect listed(first).size == 2
}

test "a title has up to 30 characters, and a blank one shows as Untitled" {
  tab = open_tab("/")
  new_screen(tab)
  is_typed = each(true, false)
  for letter in ["a", "ы", "🧀"] {
    tab.type("Title", " ")
    expect heading(tab) == "Workshop Untitled"
    tab.type("Title", "")
    if is_typed {
      tab.type("Title", letter.repeat(32))
    } else {
      tab.paste("Title", letter.repeat(32))
    }

    expect tab.value("Title") == letter.repeat(30)
    expect heading(tab) == "Workshop {letter.repeat(30)}"
  }
}
