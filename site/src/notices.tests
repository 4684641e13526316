import test_tabs { css, open_tab }
import ./reading { choose_screen, play }
import ./rules/cliff { Cliff, all_spots }
import ./rules/exploring { all_routes }
import ./rules/nights { all_nights }
import ./rules/position { Position }

with test_tabs

// The first of these screens needs a climb up, and the second a climb down and a step each way.
test "pressing the buttons that the hints name ends in a catch, as soon as they promised" {
  set_time_limit(120s)
  tab = open_tab("/")
  var named = Set<Text>()
  for (number, par) in [(4, 18), (6, 9)] {
    choose_screen(tab, number)
    for moves_left in reverse 1..=par {
      tab.press("h")
      hint = tab.texts(css(".notice"))[0]
      expect hint.contains("You can catch it in {moves_left} move")
      (_, some(quoted)) = hint.cut_text("“") else panic("the hint names no move")
      (label, _) = quoted.cut_text(".”")
      named.add(label)
      tab.click(label)
    }

    expect tab.is_visible("Caught it full!")
  }

  expect named.size == 5
}

test "the open edge of the first screen isn't called rock" {
  tab = open_tab("/")
  play(tab, "LLLLL")
  expect tab.texts(css(".notice")) == ["The cheese didn't go that way."]
}

test "a cracked ledge isn't called firm ground" {
  tab = open_tab("/")
  choose_screen(tab, 2)
  play(tab, "R..R..D")
  expect tab.is_visible("Pale ledges vanish next move!")
  expect tab.texts(css(".notice")) == ["You can't climb down through a ledge."]
  play(tab, ".")
  expect tab.is_visible("You fell.")
}

// Whether a player who's looking at the scene would agree with these words.
fn is_true(words: Str, cliff: Cliff, position: Position, move: Move) -> Bool {
  (across, down) = [(0, 0), (-1, 0), (1, 0), (0, -1), (0, 1)][Int(move)]
  target = Spot { x: position.chaser.x + across, y: position.chaser.y + down }
  tile = if all_spots.has(target) { some(cliff.tile(target)) } else { none }
  phase = position.cheese.phase
  match words {
    "You need a rope to climb any higher." =>
      move == :up and (tile != :rope or cliff.tile(position.chaser) != :rope)
    "You're on firm ground. To let a turn pass, wait." => move == :down and tile == :rock
    "You can't climb down through a ledge." =>
      move == :down and tile == :ledge(if phase.shines { :pale } else { :black })
    "It isn't full, so you can't get a grip on it." =>
      target == position.cheese.spot and phase != :full
    "That stone won't budge." => position.stones.has(target)
    "That's solid rock." => tile == :rock
    "The cheese didn't go that way." => move is :left | :right and tile is none
    else => false
  }
}

test "wherever a move can be refused, the reason that's given is true" {
  set_time_limit(120s)
  layout = each(all_nights).layout()
  for route in all_routes(layout) {
    if route.end.outcome() != :chasing { continue }
    for move in Move.all {
      var chase = Chase(layout.cliff, route.end)
      if chase.make(move) { continue }
      expect is_true(Notice.refused(move).words(chase), layout.cliff, route.end, move)
    }
  }
}
