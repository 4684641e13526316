import ./solver { shortest_catch }
import ./turn { play }

test "no screen has a shorter solution than the one it lists" {
  set_time_limit(120s)
  screen = screens[each(0..screens.size)]
  expect shortest_catch(screen.layout.cliff, screen.layout.start) is :route(moves)
    and moves.size == screen.solution.size
}

test "no screen is won just by waiting" {
  layout = screens[each(0..screens.size)].layout
  var position = layout.start
  for _ in 0..100 { position = play(layout.cliff, position, :wait) else break }
  expect position.outcome() != :caught
}

test "each screen has a title of its own, and someone in its rock" {
  expect Set.of(screens.map(screen => screen.title)).size == screens.size
  expect screens.all(screen => not screen.layout.watchers.is_empty())
}

test "two stones never end up in one square" (moves: List<Move>, head_start: u8) {
  for screen in screens {
    cliff = screen.layout.cliff
    var position = screen.layout.start
    for move in screen.solution[..Int(head_start) % screen.solution.size] + moves {
      position = play(cliff, position, move) else continue
      showing = position.stones.filter(stone => not stone.is_off_bottom())
      expect Set.of(showing).size == showing.size
    }
  }
}
