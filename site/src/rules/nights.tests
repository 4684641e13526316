import ./exploring { all_routes }
import ./gravity { is_settled }

// A plain model, from the ticket's words.
fn plain_layout(depth: Int, number: Int) -> Layout {
  var layout = copy screens[depth].layout
  for _ in 1..number { layout.start.cheese.phase = layout.start.cheese.phase.next() }
  layout
}

test "a night is played just if some chase on it ends in a catch, and its par is the shortest" {
  set_time_limit(120s)
  depth = each(0..screens.size)
  for number in 1..=6 {
    layout = plain_layout(depth, number)
    nearest = all_routes(layout).first_where(route => route.end.outcome() == :caught)
    night = Night.of(depth, number)
    expect night?.solution().size == nearest?.moves.size
    expect night is none or night?.layout() == layout
  }
}

test "the first screen's nights have the ticket's pars" {
  expect all_nights[..6].map(night => night.solution().size) == [8, 5, 4, 3, 2, 9]
}

test "one night leads to the next and back to the first, past just the fourteen that are hopeless" {
  depth = each(0..screens.size)
  var night = Night.first(depth).next(), numbers: List<Int> = [1]
  while night != Night.first(depth) {
    numbers.push(night.number)
    night = night.next()
  }

  match depth + 1 {
    5 | 11 | 12 => expect numbers == [1, 5, 6]
    15 => expect numbers == [1]
    else => expect numbers == [1, 2, 3, 4, 5, 6]
  }
}

test "there's no night before the first or after the sixth, nor of a screen that isn't there" {
  (depth, number) = each((0, 0), (0, 7), (0, -1), (-1, 1), (15, 1), (0, Int.max_value()))
  expect Night.of(depth, number) is none
}

test "a stone starts in the air only on the nights that README.md lists" {
  unsettled = all_nights.filter(night => not is_settled(night.layout().cliff, night.layout().start))
  expect unsettled.map(night => (night.depth + 1, night.number))
    == [(10, 2), (10, 3), (10, 4), (14, 3), (14, 4), (14, 5)]
}
