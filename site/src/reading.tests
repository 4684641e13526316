// Helpers for the page tests, which play by the keyboard and read the picture back.
import test_tabs { BoundingBox, BrowserTab, css }
import ./art/pixels { Color, Layer, Sprite }
import ./rules/cliff { Spot }
import ./rules/turn { Move, moves_of }

pub fn press_moves(tab: BrowserTab, moves: [Move]) {
  for move in moves {
    tab.press(if move == :wait { "space" } else { move.name })
  }
}

pub fn play(tab: BrowserTab, letters: Str) { press_moves(tab, moves_of(letters)) }

// The column and row in which something is drawn, counted from 0. What moves is placed by its
// style, and the rest by a transform.
pub fn square(tab: BrowserTab, selector: Str) -> (Int, Int) {
  if tab.attribute(css(selector), "transform") is some(transform) {
    return (number_after(transform, "(") / 12, number_after(transform, " ") / 12)
  }

  style = tab.attribute(css(selector), "style") else panic("it has no place")
  (number_after(style, "translate: ") / 12, number_after(style, "translateY(") / 12)
}

fn number_after(text: Str, prefix: Str) -> Int {
  (_, some(rest)) = text.cut_text(prefix) else panic("its place has another form")
  rest[..rest.bytes.skip(0, ascii_set("0123456789"))].to_int() else panic("that isn't a number")
}

// The sprite that a group of paths draws.
pub fn picture(tab: BrowserTab, selector: Str) -> Sprite {
  var layers = List<Layer>()
  for color in Color.all {
    target = css("{selector} > .fill-{color.name}")
    if tab.is_visible(target) and tab.attribute(target, "d") is some(path) {
      layers.push(Layer { color, path })
    }
  }

  Sprite { layers }
}

// The part of a selector that picks what's fixed in this square.
pub fn fixed_at(spot: Spot) -> Text { "[transform='translate({spot.x * 12} {spot.y * 12})']" }

pub fn choose_screen(tab: BrowserTab, number: Int) {
  tab.click("Screens")
  tab.click(css(".cliff-map li:nth-child({number}) button"))
}

// The lesson or what stands in its place, the move and the par.
pub fn status(tab: BrowserTab) -> List<Text> { tab.texts(css(".lesson p, .timeline span")) }

pub fn standings(tab: BrowserTab) -> List<Text> {
  tab.click("Screens")
  listed = tab.texts(css(".cliff-map ol small"))
  tab.click("Close")
  listed
}

pub fn tab_to(tab: BrowserTab, target: Str, key: Str = "tab") {
  for _ in 0..40 {
    tab.press(key)
    if tab.is_focused(target) { return }
  }

  panic("Tab never gets there")
}

pub fn is_in_window(box: BoundingBox, width: Int, height: Int) -> Bool {
  box.x >= 0.0
    and box.y >= 0.0
    and box.x + box.width <= F64(width)
    and box.y + box.height <= F64(height)
}
