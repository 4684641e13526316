import test_tabs { BrowserTab, css, open_tab }
import ../art/looking { pixels_of }
import ../reading { choose_screen, open_muted, picture, play, reach_the_bottom, standings }
import ../rules/cliff { Spot }

with test_tabs

test "the map keeps the fewest moves for each screen" {
  tab = open_tab("/")
  expect standings(tab)[..2] == ["Not caught yet", "Not caught yet"]
  play(tab, "...RRRRRR")
  expect tab.is_visible("9 moves. It can be done in 8.")
  expect standings(tab)[..2] == ["9 moves, par 8", "Not caught yet"]
  for letters in ["RRRRRR..", "...RRRRRR"] {
    tab.press("r")
    play(tab, letters)
    expect standings(tab)[..2] == ["★ 8 moves", "Not caught yet"]
  }
}

test "a reload comes back to the same screen, with the same records" {
  tab = open_tab("/")
  play(tab, "RRRRRR..")
  choose_screen(tab, 3)
  tab.reload()
  expect tab.has_text(css(".lesson h2"), "Black Ledges")
  expect standings(tab)[0] == "★ 8 moves"
}

test "looking at the map doesn't disturb the chase" {
  tab = open_tab("/")
  play(tab, "RR")
  tab.click("Screens")
  play(tab, "R")
  tab.press(each("escape", "enter"))
  expect tab.count(css("dialog")) == 0 and tab.is_visible("Move 2")
}

test "two tabs share their records, but each plays its own screen" {
  (first, second) = (open_tab("/"), open_tab("/"))
  choose_screen(second, 2)
  play(first, "RRR")
  play(second, "..RRRRR.R.R")
  play(first, "RRR..")
  expect standings(first)[..2] == ["★ 8 moves", "★ 11 moves"]
}

test "at the bottom, the map opens on The Bottom" {
  tab = open_tab("/")
  reach_the_bottom(tab)
  tab.click("Screens")
  expect tab.is_focused("The Bottom")
}

fn survives_a_look_at_the_map(tab: BrowserTab) -> Bool {
  before = tab.screen()
  for key in ["escape", "enter"] {
    tab.click("Screens")
    tab.press(key)
  }

  tab.click("Screens")
  tab.click(css(".cliff-map [aria-current=true]"))
  tab.screen() == before
}

test "wherever you are, closing the map or choosing that same place changes nothing" {
  set_time_limit(120s)
  tab = open_muted()
  for number in 1..=screens.size {
    choose_screen(tab, number)
    play(tab, ".")
    expect survives_a_look_at_the_map(tab)
  }

  tab.click("Restart")
  reach_the_bottom(tab)
  for _ in 0..6 {
    expect survives_a_look_at_the_map(tab)
    play(tab, "R")
  }
}

test "each picture shows its ropes as thin lines, in a color that nothing else has" {
  tab = open_tab("/")
  tab.click("Screens")
  for depth, screen in screens {
    frame = ".cliff-map li:nth-child({depth + 1}) svg"
    pixels = pixels_of(picture(tab, "{frame} g"))
    expect tab.attribute(css(frame), "viewBox") == "0 0 42 30" and pixels.size == 42 * 30
    for (x, y), color in pixels {
      is_rope = screen.layout.cliff.tile(Spot { x: x / 3, y: y / 3 }) == :rope
      expect (color == :teal) == (is_rope and x % 3 == 1)
      if is_rope { expect color is :teal | :night }
      if depth + 1 == 4 {
        expect is_rope == (x / 3 + 1 is 4 | 7 and 3 <= y / 3 + 1 <= 7)
      }
    }
  }
}
