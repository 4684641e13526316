import random
import test_tabs { css, open_blank_tab, open_tab }
import ../making { board, dab, delete_made, drag, new_screen, play_made, saved_design, start_remix }
import ../reading { heading, picture, play, square }
import ../rules/design { Thing, bare_floor }
import ../rules/painting { at }

with test_tabs

test "each tool paints its own thing, which shows whatever the light" {
  tab = open_tab("/")
  new_screen(tab)
  for i, (tool, selector) in [
    ("Pale ledge", ".pale_ledge"), ("Black ledge", ".black_ledge"), ("Rope", ".rope"),
    ("Earlier chaser", ".watcher"), ("Stone", ".stone"), ("You", ".chaser"), ("Cheese", ".cheese"),
  ] {
    dab(tab, tool, 14 - 2 * i, i + 1)
    expect square(tab, selector) == (13 - 2 * i, i)
      and tab.attribute(tool, "aria-pressed") == "true"
  }

  dab(tab, "Rock", 14, 1)
  dab(tab, "Air", 12, 2)
  expect tab.count(css(".pale_ledge, .black_ledge")) == 0
  cliff = saved_design(tab).layout().cliff
  expect [at(14, 1), at(12, 2), at(8, 4)].map(spot => cliff.tile(spot)) == [:rock, :air, :rock]
  expect picture(tab, ".rock") == scenery.rock(cliff, scenery.made_depth, true)
}

test "a drag paints round a piece, stops at four stones, and says why" {
  tab = open_tab("/")
  new_screen(tab)
  drag(tab, "Rope", [(1, 9), (3, 9)])
  expect tab.count(css(".rope")) == 2 and square(tab, ".chaser") == (1, 8)
  expect tab.is_visible("You're standing there. Move yourself first.")
  dab(tab, "You", 13, 9)
  expect tab.is_visible("The cheese is there. Move it first.")
  drag(tab, "Stone", [(5, 9), (9, 9)])
  expect tab.count(css(".stone")) == 4 and tab.is_visible("A screen can have only four stones.")
  dab(tab, "Air", 5, 9)
  expect not tab.is_visible("A screen can have only four stones.")
}

test "a piece that's dragged spares what it passes over" {
  tab = open_tab("/")
  new_screen(tab)
  drag(tab, "You", [(2, 10), (12, 10), (13, 9), (14, 9)])
  var moved = bare_floor
  expect moved.paint(at(14, 9), :chaser) is none and saved_design(tab) == moved
  expect not tab.is_visible("The cheese is there. Move it first.")
}

test "a piece that's dropped on the other, or off the picture, changes nothing and is no edit" {
  tab = open_tab("/")
  new_screen(tab)
  dab(tab, "Rock", 12, 9)
  rocky = saved_design(tab)
  drag(tab, "You", [(2, 9), (12, 9), (13, 9)])
  expect tab.is_visible("The cheese is there. Move it first.")
  expect square(tab, ".chaser") == (1, 8) and saved_design(tab) == rocky
  drag(tab, "You", [(2, 9), (2, 10), (2, 11)])
  expect square(tab, ".chaser") == (1, 8) and saved_design(tab) == rocky
  tab.click("Undo")
  expect saved_design(tab) == bare_floor and tab.is_disabled("Undo")
}

// Few squares are drawn from, so that a drag often ends on a piece, or just off the picture.
const drag_columns = [0, 1, 2, 7, 13, 14, 15]
const drag_rows = [0, 1, 9, 9, 10, 11]

test "any drag of a piece changes just the square that it leaves and the one where it ends, or none" {
  set_time_limit(180s)
  var rng = random.new(each(0..2))
  tab = open_tab("/")
  new_screen(tab)
  for row in [1, 9] { drag(tab, "Rope", [(1, row), (14, row)]) }
  var designs: List<Design> = [saved_design(tab)]
  for _ in 0..25 {
    (piece, before) = ([Thing.chaser, :cheese][rng.below(2)], saved_design(tab))
    var path = List.filled_by(rng.below(3) + 2, _ => {
      (drag_columns[rng.below(drag_columns.size)], drag_rows[rng.below(drag_rows.size)])
    })

    // Some begin on the piece and some don't, and some are aimed at a piece.
    pieces =
      all_spots.filter(spot => before.at(spot).is_piece()).map(spot => (spot.x + 1, spot.y + 1))
    path[0] = (pieces + [(7, 5)])[rng.below(3)]
    if rng.below(4) == 0 { path.push(pieces[rng.below(2)]) }
    drag(tab, piece.label, path)

    end = at(path[path.size - 1].0, path[path.size - 1].1)
    is_moved = end.is_on_screen() and not before.at(end).is_piece()
    after = saved_design(tab)
    changes = all_spots.filter(spot => after.at(spot) != before.at(spot))
    expect changes
      == all_spots.filter(spot => is_moved and (spot == end or before.at(spot) == piece))
    expect changes.all(spot => after.at(spot) == if spot == end { piece } else { :air })
    if is_moved { designs.push(after) }
  }

  // Each drag that moved a piece was one edit, and the others were none.
  for design in reverse designs {
    expect saved_design(tab) == design
    tab.press("z")
  }
}

test "a drag paints nothing while it's outside the picture, nor does a hover or a right click" {
  tab = open_tab("/")
  new_screen(tab)
  drag(tab, "Rope", [(13, 2), (16, 2), (16, 5), (14, 5)])
  tab.point_at(board(), 80.0, 30.0)
  tab.right_click(board())
  expect tab.count(css(".rope")) == 3
}

test "a finger paints without scrolling the page, and a second one is ignored" {
  tab = open_blank_tab()
  tab.add_touch_screen()
  tab.resize(320, 480)
  tab.visit("/")
  new_screen(tab)
  tab.tap("Rope")
  tab.finger_down(board(), 54.0, 90.0)
  tab.finger_down(board(), 126.0, 30.0, finger: 2)
  tab.finger_up(finger: 2)
  tab.finger_move(board(), 54.0, 18.0)
  if each(true, false) { tab.finger_up() } else { tab.cancel_touch() }
  expect tab.count(css(".rope")) == 7
  tab.finger_down(board(), 6.0, 6.0)
  tab.finger_up()
  expect tab.count(css(".rope")) == 8
}

test "deleting the screen that's being edited, in any tab, returns you to the fifteen" {
  (first, second) = (open_tab("/"), open_tab("/"))
  new_screen(first)
  delete_made(each(first, second), 1)
  expect heading(first) == "1/15 Over the Edge"
}

test "a double click on a button that opens the workshop paints nothing under it" {
  set_time_limit(120s)
  tab = open_tab("/")
  new_screen(tab)
  play_made(tab)
  play(tab, ".RRRRR")
  button = each("Edit", "New screen")
  tab.resize(1920, 1200)
  if button != "Edit" { tab.click("Screens") }
  tab.double_click(button)
  expect tab.is_disabled("Undo")
}

test "clicking about at random in the workshop breaks nothing" {
  set_time_limit(120s)
  tab = open_tab("/")
  if each(true, false) { new_screen(tab) } else { start_remix(tab) }
  tab.run_random_steps(60)
}
