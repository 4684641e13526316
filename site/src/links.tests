import test_tabs { BrowserTab, css, open_tab, wait }
import ./making { dab, delete_made, drag, listed, new_screen, play_made, saved_design, verdict }
import ./reading { choose_screen, heading, open_muted, play, reach_the_bottom }
import ./rules/design { bare_floor }
import ./rules/painting { forged_link }
import ./rules/sketch { Draft, Sketch }

with test_tabs

const odd_title = "Сыр & <b>50% #1?"
const refusal = "That link has no screen that can be won."

// The link's address within the site.
fn copy_link(tab: BrowserTab) -> Text {
  wait(20ms)
  tab.click("Copy link")
  link = tab.value("Link")
  expect tab.copied() == link and link.starts_with("http") and tab.is_visible("The link is copied.")
  link[(link.find_last('/') else panic("it has no path"))..]
}

// A link to a new screen, with these squares in place of you and the five to your right.
fn by_hand(squares: Str, title: Str = "") -> Text {
  plain = Draft { title, design: bare_floor }.sketch()
  "/#screen={forged_link(Sketch { ..plain, squares: plain.squares.replace("@.....", squares) })}"
}

test "a link opens its screen in another browser, adds it once, and doesn't outlast deleting it" {
  set_time_limit(120s)
  maker = open_tab("/")
  new_screen(maker)
  drag(maker, "Pale ledge", [(4, 10), (6, 10)])
  dab(maker, "Earlier chaser", 9, 10)
  maker.type("Title", odd_title)
  link = copy_link(maker)
  friend = open_tab(link, browser: "friend")
  wait(20ms)
  expect heading(friend) == odd_title
    and friend.is_visible("Move 0")
    and friend.is_visible("Par 18")
  expect saved_design(friend) == saved_design(maker)
  play(friend, "..")
  friend.visit(link)
  expect listed(friend) == ["{odd_title} Not caught yet"] and friend.is_visible("Move 2")
  delete_made(friend, 1)
  expect heading(friend) == "1/15 Over the Edge"
  friend.reload()
  expect listed(friend).is_empty() and heading(friend) == "1/15 Over the Edge"
}

test "a link that's damaged, or whose screen isn't ready, says so and saves nothing" {
  set_time_limit(120s)
  whole = by_hand("@.....")
  link = each(whole[..whole.size / 2], by_hand("@....#"), by_hand("@ooooo"), "/#screen=%E0%A4%A")
  tab = open_tab(link)
  wait(1m)
  expect tab.is_visible(refusal) and tab.stored_keys(:local).is_empty()
  play(tab, "R")
  expect heading(tab) == "1/15 Over the Edge"
    and tab.is_visible("Move 1")
    and listed(tab).is_empty()
}

test "a link outranks the screen that was in play, unless it's refused" {
  (squares, title) = each(("o@....", "Theirs"), ("@....#", "Untitled"))
  tab = open_muted()
  new_screen(tab)
  play_made(tab)
  other = open_tab(by_hand(squares, "Theirs"))
  expect other.is_visible("Checking…")
  wait(1s)
  expect heading(other) == title and other.is_visible(refusal) == (title == "Untitled")
}

test "a link's screen is added if its title or any square differs" {
  tab = open_muted()
  new_screen(tab)
  for (link, count) in [
    (by_hand("@....."), 1), (by_hand("@.....", "a"), 2), (by_hand("@|...."), 3),
  ] {
    tab.visit(link)
    expect listed(tab).size == count and tab.is_visible("Par 6") and tab.address() == "/"
  }
}

test "a link that's still being checked is dropped once you've gone elsewhere" {
  tab = open_tab(by_hand("@....."))
  choose_screen(tab, 2)
  expect listed(tab).is_empty() and heading(tab) == "2/15 Pale Ledges"
}

test "there's a link only while the screen is known to be ready" {
  tab = open_tab("/")
  new_screen(tab)
  expect copy_link(tab) == by_hand("@.....")
  dab(tab, "Rock", 7, 9)
  for words in ["Checking…", "It can't be caught."] {
    expect tab.is_visible(words) and tab.is_disabled("Play") and tab.is_disabled("Copy link")
    expect tab.value("Link") == "" and not tab.is_visible("The link is copied.")
    wait(20ms)
  }

  dab(tab, "Rope", 7, 9)
  expect verdict(tab) == "It can be caught in 6 moves." and copy_link(tab) == by_hand("@....|")
}

test "a refusal leaves the chase alone, and stays until it's dismissed or a good link comes" {
  tab = open_muted()
  play(tab, "R")
  for _ in 0..2 { tab.visit("/#screen=") }
  expect tab.is_visible(refusal) and tab.count(css(".toast")) == 1 and tab.is_visible("Move 1")
  if each(true, false) { tab.click("OK") } else { tab.visit(by_hand("@.....")) }
  wait(1s)
  expect not tab.is_visible(refusal)
}

test "a link that's refused returns you to the workshop or the bottom, which took no keys meanwhile" {
  set_time_limit(120s)
  tab = open_muted()
  reach_the_bottom(tab)
  play(tab, "RR")
  if each(true, false) {
    new_screen(tab)
    tab.click("New moon")
    wait(20ms)
  }

  before = tab.texts(css("main > section"))
  tab.visit(by_hand("@....#"))
  tab.press("z")
  expect tab.is_visible("Checking…") and tab.count(css("main > section")) == 0
  wait(20ms)
  expect tab.is_visible(refusal) and tab.texts(css("main > section")) == before
}
