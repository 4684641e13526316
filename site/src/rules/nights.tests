import ./exploring { all_routes }
import ./gravity { settle }

// A plain model of a night: the cheese starts one phase later than on the night before.
fn plain_layout(depth: Int, number: Int) -> Layout {
  var layout = copy screens[depth].layout
  for _ in 1..number { layout.start.cheese.phase = layout.start.cheese.phase.next() }
  layout
}

test "a night is played just if it starts at rest and can be won, and its par is the shortest" {
  set_time_limit(120s)
  depth = each(0..screens.size)
  for number in 1..=6 {
    layout = plain_layout(depth, number)
    var settled = copy layout.start
    settle(layout.cliff, edit settled)
    routes = if settled == layout.start { all_routes(layout) } else { List() }
    nearest = routes.first_where(route => route.end.outcome() == :caught)
    night = Night.of(depth, number)
    expect night?.solution().size == nearest?.moves.size
    expect night is none or night?.layout() == layout
  }
}

test "the first screen's par is one less each night from the second, until the sixth" {
  expect all_nights[..6].map(night => night.solution().size) == [8, 5, 4, 3, 2, 9]
}

test "one night leads to the next and back to the first, past just the twenty that are skipped" {
  depth = each(0..screens.size)
  var night = Night.first(depth).next(), numbers: List<Int> = [1]
  while night != Night.first(depth) {
    numbers.push(night.number)
    night = night.next()
  }

  match depth + 1 {
    5 | 10 | 11 | 12 => expect numbers == [1, 5, 6]
    14 => expect numbers == [1, 2, 6]
    15 => expect numbers == [1]
    else => expect numbers == [1, 2, 3, 4, 5, 6]
  }
}

test "there's no night before the first or after the sixth, nor of a screen that isn't there" {
  (depth, number) = each((0, 0), (0, 7), (0, -1), (-1, 1), (15, 1), (0, Int.max_value()))
  expect Night.of(depth, number) is none
}

expect all_nights.size == 70
