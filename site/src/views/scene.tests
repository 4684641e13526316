import test_tabs { BrowserTab, css, open_tab }
import ../art/looking { apparent_fate, pixels_of }
import ../reading { choose_screen, fixed_at, open_muted, picture, play, press_moves, square }
import ../rules/chase { Chase }
import ../rules/cliff { Spot }
import ../rules/exploring { all_routes }
import ../rules/forecast { Fate }
import ../rules/screens { screens }

with test_tabs

// The dots on the first ledge of a shade. Each is one run of the color that dots have there.
fn dots(tab: BrowserTab, shade: Shade) -> Int {
  color = if shade == :pale { "slate" } else { "teal" }
  path = tab.attribute(css(".ledges.{shade.name} > :first-child .fill-{color}"), "d") else ""
  path.split('M').list().count(run => run.contains(" 2H"))
}

fn cracked(tab: BrowserTab, shade: Shade) -> Int {
  tab.count(css(".ledges.{shade.name} .fill-ember"))
}

test "the dots count down, and all the ledges of a shade crack on their last roll" {
  tab = open_tab("/")
  choose_screen(tab, 3)
  play(tab, "..")
  for (shade, ledge_count) in [(Shade.black, 5), (Shade.pale, 3)] {
    for rolls_left in [3, 2, 1] {
      expect dots(tab, shade) == rolls_left
      expect cracked(tab, shade) == if rolls_left == 1 { ledge_count } else { 0 }
      expect cracked(tab, :pale) + cracked(tab, :black) == cracked(tab, shade)
      play(tab, ".")
    }
  }
}

test "a ledge on its last dot doesn't crack until the cheese has landed" {
  tab = open_tab("/")
  choose_screen(tab, 5)
  play(tab, "..")
  for _ in 0..7 {
    expect dots(tab, :pale) == 1 and cracked(tab, :pale) == 0
    play(tab, ".")
  }

  expect square(tab, ".cheese") == (10, 8) and cracked(tab, :pale) == 7
}

test "the cheese on the cliff has the same shadow as the phase that the dial marks" {
  tab = open_tab("/")
  shadowed_rind = css(".cheese > :first-child .fill-mist")
  expect tab.count(shadowed_rind) == 0
  for _ in 0..5 {
    play(tab, ".")
    on_dial = tab.attribute(css(".dial [aria-current=true] .fill-mist"), "d")
    expect on_dial is not none and tab.attribute(shadowed_rind, "d") == on_dial
  }
}

table what_happened(was_floor: Bool, is_floor: Bool) -> Fate {
  true  | true  => :staying
  true  | false => :vanishing
  false | true  => :appearing
  false | false => :absent
}

test "all the way down, each ledge's picture shows its shade, and what the next move does to it" {
  set_time_limit(120s)
  depth = each(0..screens.size)
  cliff = screens[depth].layout.cliff
  var chase = Chase(cliff, screens[depth].layout.start)
  tab = open_muted()
  choose_screen(tab, depth + 1)
  for move in screens[depth].solution {
    phase = chase.now().cheese.phase
    expect chase.make(move)
    for shade in Shade.all {
      ledges = all_spots.filter(spot => cliff.tile(spot) == :ledge(shade))
      expect tab.count(css(".ledges.{shade.name} > g")) == ledges.size
      first = ledges.first() else continue
      drawn = picture(tab, ".ledges > {fixed_at(first)}")
      expect pixels_of(drawn).values().has(:cream) == (shade == :pale)
      expect apparent_fate(drawn) == what_happened(
        cliff.has_floor_under(first.above(), phase),
        cliff.has_floor_under(first.above(), chase.now().cheese.phase),
      )

      places = ledges.map(fixed_at).join(", ")
      expect tab.count(css(".ledges > :is({places}) > [d='{drawn.layers[0].path}']")) == ledges.size
    }

    press_moves(tab, [move])
  }
}

test "a chaser who stands under a cracked ledge doesn't hide it" {
  tab = open_tab("/")
  choose_screen(tab, 7)
  play(tab, ".LL...LLL...")
  expect square(tab, ".chaser") == (2, 7)
  expect tab.is_visible(css(".ledges.vanishing > {fixed_at(Spot { x: 2, y: 7 })}"))
  expect tab.count(css(".chaser ~ .ledges.vanishing")) == 1  // An SVG paints later things on top.
}

// An SVG paints later things on top, and so does the page around it.
const over_the_ledges = ".ledges ~ :not(.ledges) path, :has(.ledges) ~ *"

fn is_a_ledge_covered(tab: BrowserTab) -> Bool {
  if not tab.is_visible(css(over_the_ledges)) { return false }
  covers = tab.bounding_boxes(css(over_the_ledges))
  tab.bounding_boxes(css(".ledges > g")).any(box => covers.any(cover => cover.overlaps(box)))
}

// Each piece that's in a ledge's square, with how that ledge looks.
fn meetings(cliff: Cliff, position: Position) -> List<Text> {
  pieces = [("chaser", position.chaser), ("cheese", position.cheese.spot)]
  (position.stones.map(spot => ("stone", spot)) + pieces).filter_map(((piece, spot)) => {
    :ledge(shade) = cliff.tile(spot) else return none
    "{piece} {shade.name} {forecast.fate_of(shade, cliff, position).name}"
  })
}

test "nothing covers a ledge, for each piece and kind of ledge that can ever share a square" {
  set_time_limit(120s)
  tab = open_tab("/")
  var tried = Set<Text>()
  for depth, screen in screens {
    for route in all_routes(screen.layout) {
      if route.end.outcome() != :chasing { continue }
      for meeting in meetings(screen.layout.cliff, route.end) {
        if not tried.add(meeting) { continue }
        choose_screen(tab, depth + 1)
        tab.press("r")
        press_moves(tab, route.moves)
        expect not is_a_ledge_covered(tab)
      }
    }
  }

  expect tried.has("chaser pale vanishing") and tried.has("cheese pale staying")
}
