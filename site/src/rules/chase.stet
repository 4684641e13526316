// A chase on one screen, with its whole history.
import ./cliff { Cliff }
import ./position { Position }
import ./turn { Move, play }

// `turn` is how many of the moves stand. The rest have been undone, and can be redone.
pub type Chase {
  pub readonly cliff: Cliff,
  pub readonly positions: List<Position>,
  pub readonly moves: List<Move>,
  pub readonly turn: Int,
}
  claim @positions.size == @moves.size + 1 and 0 <= @turn <= @moves.size
  // Each position came from the one before it by the rules.
  claim every i in 0..@moves.size { play(@cliff, @positions[i], @moves[i]) == @positions[i + 1] }
  // So the claims on `play` that start from a sound position cover every move of every chase.
  claim every position in @positions { position.is_sound(@cliff) }

pub fn Chase.new(cliff: Cliff, start: Position) -> Chase {
  require start.is_sound(cliff)
  claim result.cliff == cliff and result.positions == [start]

  Chase { cliff, positions: [start], moves: [], turn: 0 }
}

pub fn Chase.now(self) -> Position { @positions[@turn] }

// Returns false if the rules refuse the move. Otherwise it replaces any moves that were undone.
pub fn Chase.make(edit self, move: Move) -> Bool {
  claim result == (play(old @cliff, old @now(), move) is not none)
  claim if result {
    @turn == old @turn + 1 and @moves == (old @moves)[..old @turn] + [move]
  } else {
    identical(self, old self)
  }

  // No move, not even a fatal one, loses any of the way back.
  claim @cliff == old @cliff
  claim every i in 0..=old @turn { @positions[i] == (old @positions)[i] }

  after = play(@cliff, @now(), move) else return false
  @moves.truncate(@turn)
  @moves.push(move)
  @turn += 1
  @positions.truncate(@turn)
  @positions.push(after)
  true
}

// What `earlier` becomes when `move` is tried: the same if it's refused, and otherwise a turn on.
pub spec fn Chase.follows(self, earlier: Chase, move: Move) -> Bool {
  after = play(earlier.cliff, earlier.positions[earlier.turn], move) else return self == earlier
  @cliff == earlier.cliff
    and @turn == earlier.turn + 1
    and @positions == earlier.positions[..earlier.turn + 1] + [after]
}

// The same screen and the same moves, however many of them are undone.
pub spec fn Chase.has_history_of(self, other: Chase) -> Bool {
  @cliff == other.cliff and @positions == other.positions and @moves == other.moves
}

// Undoes or redoes any number of moves. A turn that isn't in the history is ignored.
pub fn Chase.go_to(edit self, turn: Int) {
  claim if 0 <= turn <= old @moves.size {
    @turn == turn and @now() == (old @positions)[turn]
  } else {
    @turn == old @turn
  }

  claim identical(self, Chase { ..old self, turn: @turn })

  if 0 <= turn <= @moves.size { @turn = turn }
}

// Rebuilds a chase from its moves. They may have been saved by another version or by hand, so it
// stops at the first that the rules refuse.
pub fn Chase.replayed(cliff: Cliff, start: Position, moves: [Move], turn: Int) -> Chase {
  require start.is_sound(cliff)
  claim result.cliff == cliff and result.positions[0] == start
  claim every original: Chase {
    if original.came_from(cliff, start, moves) {
      result.has_history_of(original) and (original.turn != turn or result.turn == turn)
    }
  }

  var chase = Chase(cliff, start)
  for done, move in moves {
    invariant chase.turn == done and chase.moves == moves[..done]
    invariant every original: Chase {
      if original.came_from(cliff, start, moves) {
        chase.positions == original.positions[..done + 1]
      }
    }

    if not chase.make(move) { break }
  }

  chase.go_to(turn)
  chase
}

spec fn Chase.came_from(self, cliff: Cliff, start: Position, moves: [Move]) -> Bool {
  @cliff == cliff and @positions[0] == start and @moves == moves
}
