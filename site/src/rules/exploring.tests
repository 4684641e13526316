// A helper for the tests that try everything that a player could do.
import ./layout { Layout }
import ./position { Position }
import ./turn { Move, play }

pub data Route { moves: List<Move>, end: Position }

// A shortest route to each position that can be reached, nearest first.
pub fn all_routes(layout: Layout) -> List<Route> {
  var found: List<Route> = [Route { moves: [], end: layout.start }]
  var seen = Set.of([layout.start]), next = 0
  while next < found.size {
    for move in Move.all {
      end = play(layout.cliff, found[next].end, move) else continue
      if seen.add(end) { found.push(Route { moves: found[next].moves + [move], end }) }
    }

    next += 1
  }

  found
}
