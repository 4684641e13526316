import test_tabs { BrowserTab, css, open_tab }
import ../reading { choose_screen, play, square }

with test_tabs

// The dots on the first ledge of a shade. Each is one run of the color that dots have there.
fn dots(tab: BrowserTab, shade: Shade) -> Int {
  color = if shade == :pale { "slate" } else { "teal" }
  path = tab.attribute(css(".ledges.{shade.name} > :first-child .fill-{color}"), "d") else ""
  path.split('M').list().count(run => run.contains(" 2H"))
}

fn cracked(tab: BrowserTab, shade: Shade) -> Int {
  tab.count(css(".ledges.{shade.name} .fill-ember"))
}

test "the dots count down, and all the ledges of a shade crack on their last roll" {
  tab = open_tab("/")
  choose_screen(tab, 3)
  play(tab, "..")
  for (shade, ledge_count) in [(Shade.black, 5), (Shade.pale, 3)] {
    for rolls_left in [3, 2, 1] {
      expect dots(tab, shade) == rolls_left
      expect cracked(tab, shade) == if rolls_left == 1 { ledge_count } else { 0 }
      expect cracked(tab, :pale) + cracked(tab, :black) == cracked(tab, shade)
      play(tab, ".")
    }
  }
}

test "a ledge on its last dot doesn't crack until the cheese has landed" {
  tab = open_tab("/")
  choose_screen(tab, 5)
  play(tab, "..")
  for _ in 0..7 {
    expect dots(tab, :pale) == 1 and cracked(tab, :pale) == 0
    play(tab, ".")
  }

  expect square(tab, ".cheese") == (10, 8) and cracked(tab, :pale) == 7
}

test "the cheese on the cliff has the same shadow as the phase that the dial marks" {
  tab = open_tab("/")
  shadowed_rind = css(".cheese > :first-child .fill-mist")
  expect tab.count(shadowed_rind) == 0
  for _ in 0..5 {
    play(tab, ".")
    on_dial = tab.attribute(css(".dial [aria-current=true] .fill-mist"), "d")
    expect on_dial is not none and tab.attribute(shadowed_rind, "d") == on_dial
  }
}
