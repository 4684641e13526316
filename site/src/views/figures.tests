import test_tabs { BrowserTab, css, open_tab }
import ../reading { choose_screen, press_moves }
import ../rules/chase { Chase }
import ../rules/cliff { all_spots, columns }
import ../rules/position { Position }
import ../rules/screens { screens }

with test_tabs

// The middle of each match, in squares from the scene's corner, as the style sheet has placed it.
fn middles(tab: BrowserTab, selector: Str) -> List<(F64, F64)> {
  if not tab.is_visible(css(selector)) { return [] }
  scene = tab.bounding_box(css(".stage > svg"))
  side = scene.width / F64(columns)
  tab.bounding_boxes(css(selector)).map(box => {
    ((box.x + box.width / 2.0 - scene.x) / side, (box.y + box.height / 2.0 - scene.y) / side)
  })
}

fn square_of(place: (F64, F64)) -> Spot {
  Spot { x: place.0.floor().to_int_clamped(-99, 99), y: place.1.floor().to_int_clamped(-99, 99) }
}

fn spots(tab: BrowserTab, selector: Str) -> List<Spot> { middles(tab, selector).map(square_of) }

test "all the way down, the pieces show where they are, and the watchers face the cheese" {
  set_time_limit(120s)
  depth = each(0..screens.size)
  layout = screens[depth].layout
  var chase = Chase(layout.cliff, layout.start)
  tab = open_tab("/")
  choose_screen(tab, depth + 1)
  expect spots(tab, ".rope") == all_spots.filter(spot => layout.cliff.tile(spot) == :rope)
  for move in screens[depth].solution {
    Position { chaser, cheese, stones } = chase.now()
    expect spots(tab, ".stone, .cheese > :first-child, .chaser") == stones + [cheese.spot, chaser]
    eyes = middles(tab, ".watcher .eyes")
    expect eyes.size == if cheese.phase.shines { 0 } else { layout.watchers.size }
    for i, place in eyes {
      watcher = layout.watchers[i]
      expect square_of(place) == watcher
      looks_left = place.0 < F64(watcher.x) + 0.5
      expect cheese.spot.x == watcher.x or looks_left == (cheese.spot.x < watcher.x)
    }

    expect chase.make(move)
    press_moves(tab, [move])
  }
}
