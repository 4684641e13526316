// Finds the shortest way to a catch, by trying every position that can be reached.
import ./cliff { Cliff }
import ./position { Position }
import ./turn { Move, play }

// A position, with the visit and the move that first led to it.
data Visit { position: Position, previous: Int, move: Move }

// It's none if the cheese can no longer be caught.
pub fn shortest_catch(cliff: Cliff, start: Position) -> List<Move>? {
  var seen = Set<Position>()
  search(cliff, start, edit seen)
}

// The last of the positions from which the cheese can still be caught.
pub fn last_chance(cliff: Cliff, positions: [Position]) -> Int? {
  // All that a failed search saw is hopeless, so the later searches can skip it.
  var hopeless = Set<Position>()
  for turn, position in reverse positions {
    if search(cliff, position, edit hopeless) is not none { return turn }
  }

  none
}

fn search(cliff: Cliff, start: Position, edit seen: Set<Position>) -> List<Move>? {
  var visits: List<Visit> = [Visit { position: start, previous: 0, move: :wait }], next = 0
  seen.add(start)
  while next < visits.size {
    if visits[next].position.outcome() == :caught { return moves_to(visits, next) }
    for move in Move.all {
      position = play(cliff, visits[next].position, move) else continue
      if seen.add(position) { visits.push(Visit { position, previous: next, move }) }
    }

    next += 1
  }

  none
}

fn moves_to(visits: [Visit], last: Int) -> List<Move> {
  var moves = List<Move>(), at = last
  while at > 0 {
    moves.push(visits[at].move)
    at = visits[at].previous
  }

  moves.reversed()
}
