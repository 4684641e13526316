import ./solver { shortest_catch }

test "no screen has a shorter solution than the one it lists" {
  set_time_limit(120s)
  screen = screens[each(0..screens.size)]
  expect shortest_catch(screen.layout.cliff, screen.layout.start)?.size == screen.solution.size
}
