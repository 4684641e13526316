import ./chase { Chase }
import ./exploring { all_routes }
import ./layout { Layout }
import ./nights { Night, all_nights }
import ./screens { screens }
import ./turn { moves_of }

// The cheese rolls off the far end unless the chaser drops onto it as it turns full.
const one_chance = Layout(:new_moon, "..@\n###\n>\n#####")

test "the shortest catch is found" {
  expect shortest_catch(one_chance.cliff, one_chance.start) == :route(moves_of("..R"))
}

test "there's no catch if the cheese is walled off" {
  walled = Layout(:new_moon, "@.#>.#\n######")
  expect shortest_catch(walled.cliff, walled.start) == :hopeless
  expect last_chance(walled.cliff, [walled.start]) is none
}

test "the last chance is the turn before the cheese got away" {
  var chase = Chase(one_chance.cliff, one_chance.start)
  for _ in 0..6 { expect chase.make(:wait) }
  expect last_chance(chase.cliff, chase.positions) == 2
}

// A plain model of the search, which takes every possible move at once until one is a catch.
fn fewest_moves(cliff: Cliff, start: Position) -> Int? {
  var reached: List<Position> = [start], seen = Set<Position>(), count = 0
  while not reached.is_empty() {
    if reached.any(position => position.outcome() == :caught) { return count }
    var further = List<Position>()
    for position in reached {
      for move in Move.all {
        if play(cliff, position, move) is some(after) and seen.add(after) { further.push(after) }
      }
    }

    reached = further
    count += 1
  }

  none
}

test "par is what the plain search finds too" {
  set_time_limit(120s)
  screen = screens[each(0..screens.size)]
  expect fewest_moves(screen.layout.cliff, screen.layout.start) == screen.solution.size
}

type Detour = List<Move> where it.size <= 12

test "after any detour, the hints agree with the plain search" (
  depth: u8,
  head_start: u8,
  detour: Detour,
) {
  set_time_limit(120s)
  expect_true_hints(Night.first(Int(depth) % screens.size), head_start, detour)
}

test "the hints agree with it on any night too" (index: u8, head_start: u8, detour: Detour) {
  set_time_limit(120s)
  expect_true_hints(all_nights[Int(index) % all_nights.size], head_start, detour)
}

fn expect_true_hints(night: Night, head_start: u8, detour: Detour) {
  (layout, solution) = (night.layout(), night.solution())
  cliff = layout.cliff
  var chase = Chase(cliff, layout.start)
  for move in solution[..Int(head_start) % solution.size] + detour { _ = chase.make(move) }

  route = match shortest_catch(cliff, chase.now()) {
    :route(moves) => some(moves)
    :hopeless => none
    :tangled => panic("none of the fifteen is that large")
  }

  expect route?.size == fewest_moves(cliff, chase.now())
  expect last_chance(cliff, chase.positions)
    == chase.positions.find_last_where(position => fewest_moves(cliff, position) is not none)

  if route is some(moves) {
    for move in moves { expect chase.make(move) }
    expect chase.now().outcome() == :caught
  }
}

// Works back from the catches, where the search works forward.
fn winnable(cliff: Cliff, positions: [Position]) -> Set<Position> {
  var sources = Map<Position, List<Position>>()
  for position in positions {
    for move in Move.all {
      after = play(cliff, position, move) else continue
      sources.get_or_insert(after, []).push(position)
    }
  }

  var found = Set<Position>(), waiting = positions.filter(end => end.outcome() == :caught)
  while waiting.pop() is some(position) {
    if found.add(position) and sources.get(position) is some(earlier) { waiting.extend(earlier) }
  }

  found
}

test "after every fatal move on the cliff, the last chance is the last move that could be won" {
  set_time_limit(120s)
  var fatal = 0, hopeless = 0
  for screen in screens {
    (cliff, routes) = (screen.layout.cliff, all_routes(screen.layout))
    hopeful = winnable(cliff, routes.map(route => route.end))
    for route in routes {
      for move in Move.all {
        after = play(cliff, route.end, move) else continue
        if after.outcome() is :chasing | :caught { continue }
        chase =
          Chase.replayed(cliff, screen.layout.start, route.moves + [move], route.moves.size + 1)
        turn = last_chance(cliff, chase.positions)
        expect turn == chase.positions.find_last_where(position => hopeful.has(position))
        fatal += 1
        if turn != route.moves.size { hopeless += 1 }
      }
    }
  }

  // These were counted apart from this program, so a change in them means a new rule or screen.
  expect (hopeless, fatal) == (1874, 3208)
}

test "a catch is found just if it's among the nearest positions that the limit allows" {
  set_time_limit(120s)
  layout = screens[each(0..screens.size)].layout
  routes = all_routes(layout)
  passed = routes.find_where(route => route.end.outcome() == :caught) else panic("it has no catch")
  expect shortest_catch(layout.cliff, layout.start, limit: passed) == :tangled
  expect shortest_catch(layout.cliff, layout.start, limit: passed + 1)
    == :route(routes[passed].moves)
}

test "a search is only called hopeless once it has seen every position" {
  walled = Layout(:new_moon, "@.#>.#\n######")
  count = all_routes(walled).size
  expect shortest_catch(walled.cliff, walled.start, limit: count) == :hopeless
  expect shortest_catch(walled.cliff, walled.start, limit: count - 1) == :tangled
}

test "under any limit, the last chance is right or left out, and is only left out if it has to be" {
  set_time_limit(120s)
  layout = screens[10].layout
  chase = Chase.replayed(layout.cliff, layout.start, moves_of(".R..RR."), 7)
  var answers = Set<Int?>()
  for limit in 1..2000 by 37 {
    turn = last_chance(chase.cliff, chase.positions, limit)
    answers.add(turn)
    expect turn == 1
      or chase.positions[1..].any(from => shortest_catch(chase.cliff, from, limit) == :tangled)
  }

  expect answers == Set.of([none, some(1)])
}
