// Finds the shortest way to a catch, by trying the positions that can be reached, nearest first.
import ./cliff { Cliff }
import ./position { Position }
import ./turn { Move, play }

// A search counts positions, and not time, so that its answer is the same on every device.
pub const max_positions = 200_000

// It's tangled if there are more positions than the limit, and no catch among that many.
pub type Finding = route(List<Move>) | hopeless | tangled

// A position, with the visit and the move that first led to it.
data Visit { position: Position, previous: Int, move: Move }

pub fn shortest_catch(cliff: Cliff, start: Position, limit: Int = max_positions) -> Finding {
  var seen = Set<Position>()
  search(cliff, start, limit, edit seen)
}

// The last of a chase's positions from which the cheese can still be caught. It's none if there's
// no such position, or if the limit leaves that in doubt.
pub fn last_chance(cliff: Cliff, positions: [Position], limit: Int = max_positions) -> Int? {
  // All that a failed search saw is hopeless, so the later searches can skip it.
  var hopeless = Set<Position>()
  for turn, position in reverse positions {
    match search(cliff, position, limit, edit hopeless) {
      :route(_) => return turn
      :hopeless if hopeless.size <= limit => {}
      else => return none
    }
  }

  none
}

fn search(cliff: Cliff, start: Position, limit: Int, edit seen: Set<Position>) -> Finding {
  if start.outcome() == :caught { return :route([]) }
  var visits: List<Visit> = [Visit { position: start, previous: 0, move: :wait }], next = 0
  seen.add(start)
  while next < visits.size {
    for move in Move.all {
      position = play(cliff, visits[next].position, move) else continue
      if not seen.add(position) { continue }
      if visits.size >= limit { return :tangled }
      if position.outcome() == :caught { return :route(moves_to(visits, next) + [move]) }
      visits.push(Visit { position, previous: next, move })
    }

    next += 1
  }

  :hopeless
}

fn moves_to(visits: [Visit], last: Int) -> List<Move> {
  var moves = List<Move>(), at = last
  while at > 0 {
    moves.push(visits[at].move)
    at = visits[at].previous
  }

  moves.reversed()
}
