// Helpers for the page tests, which open the game, play by the keyboard and read the page back.
// making.tests has those for the workshop, and windows.tests those for the layout.
import test_tabs { BrowserTab, css, open_tab }
import ./art/pixels { Color, Layer, Sprite }
import ./rules/cliff { Spot }
import ./rules/screens { screens }
import ./rules/turn { Move, moves_of }

// Without sound, a test can run in the quicker simulated browser.
pub fn open_muted(browser: Str = "tab") -> BrowserTab {
  tab = open_tab("/", browser: browser)
  tab.click("Mute")
  tab
}

pub fn press_moves(tab: BrowserTab, moves: [Move]) {
  for move in moves {
    tab.press(if move == :wait { "space" } else { move.name })
  }
}

pub fn play(tab: BrowserTab, letters: Str) { press_moves(tab, moves_of(letters)) }

// The column and row in which something is drawn, counted from 0. What moves is placed by its
// style, and the rest by a transform.
pub fn square(tab: BrowserTab, selector: Str) -> (Int, Int) {
  if tab.attribute(css(selector), "transform") is some(transform) {
    return (number_after(transform, "(") / 12, number_after(transform, " ") / 12)
  }

  style = tab.attribute(css(selector), "style") else panic("it has no place")
  (number_after(style, "translate: ") / 12, number_after(style, "translateY(") / 12)
}

fn number_after(text: Str, prefix: Str) -> Int {
  (_, some(rest)) = text.cut_text(prefix) else panic("its place has another form")
  rest[..rest.bytes.skip(0, ascii_set("0123456789"))].to_int() else panic("that isn't a number")
}

// The sprite that a group of paths draws.
pub fn picture(tab: BrowserTab, selector: Str) -> Sprite {
  var layers = List<Layer>()
  for color in Color.all {
    target = css("{selector} > .fill-{color.name}")
    if tab.is_visible(target) and tab.attribute(target, "d") is some(path) {
      layers.push(Layer { color, path })
    }
  }

  Sprite { layers }
}

// The part of a selector that picks what's fixed in this square.
pub fn fixed_at(spot: Spot) -> Text { "[transform='translate({spot.x * 12} {spot.y * 12})']" }

pub fn choose_screen(tab: BrowserTab, number: Int) {
  tab.click("Screens")
  tab.click(css(".cliff-map li:nth-child({number}) button"))
}

pub fn reach_the_bottom(tab: BrowserTab) {
  choose_screen(tab, screens.size)
  press_moves(tab, screens[screens.size - 1].solution)
  tab.click("Go on down")
}

pub fn choose_bottom(tab: BrowserTab) {
  tab.click("Screens")
  tab.click("The Bottom")
}

pub fn heading(tab: BrowserTab) -> Text { tab.texts(css(".lesson h2")).join("") }

// The ending's words.
pub fn story(tab: BrowserTab) -> Text { tab.texts(css(".lesson p"))[0] }

// The lesson or what stands in its place, the move and the par.
pub fn status(tab: BrowserTab) -> List<Text> { tab.texts(css(".lesson p, .timeline span")) }

pub fn standings(tab: BrowserTab) -> List<Text> {
  tab.click("Screens")
  listed = tab.texts(css(".cliff-map ol small"))
  tab.click("Close")
  listed
}

pub fn tab_to(tab: BrowserTab, target: Str, key: Str = "tab") {
  for _ in 0..40 {
    tab.press(key)
    if tab.is_focused(target) { return }
  }

  panic("Tab never gets there")
}
