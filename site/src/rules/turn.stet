// One turn: the chaser moves, then the cheese does, and then whatever is left unsupported drops.
import json { Json }
import ./cliff { Cliff, Side, Spot }
import ./gravity { chaser_can_enter, cheese_can_enter, is_cheese_falling, is_settled, settle }
import ./position { Position }
import ./rulebook

pub type Move = wait | left | right | up | down
pub Move is Json

// The position after a move. It's none if the move can't be made, and then no time passes.
pub fn play(cliff: Cliff, before: Position, move: Move) -> Position? {
  // These are the rules of a turn. First, which moves can be made.
  claim if before.is_sound(cliff) {
    (result is not none) == rulebook.is_allowed(cliff, before, move)
  }

  claim if move == :wait { (result is none) == (before.outcome() != :chasing) }

  // The cheese rolls and turns a phase, or falls and keeps its phase.
  claim if result is some(after) { after.cheese == rulebook.next_cheese(cliff, before, move) }

  // The chaser and the stones make one step and one shove, and then drop until they land.
  claim if result is some(after) and before.is_sound(cliff) {
    stepped = rulebook.after_step(before, move)
    rulebook.has_dropped(cliff, Position { ..stepped, cheese: after.cheese }, after)
      and rulebook.is_at_rest(cliff, after)
  }

  // You must catch it full, and stepping into it is a catch.
  claim if result is some(after) and after.outcome() == :caught { after.cheese.phase == :full }
  claim if result is some(after)
      and rulebook.after_step(before, move).chaser == before.cheese.spot {
    after.outcome() == :caught
  }

  // The rest aren't rules. They let other proofs go from one turn to the next, as Chase's do.
  claim terminates
  claim if result is some(after) { before.outcome() == :chasing and is_settled(cliff, after) }
  claim if result is some(after) and before.is_sound(cliff) { after.is_sound(cliff) }

  if before.outcome() != :chasing { return none }

  // This is decided before the chaser moves, so that the next light never depends on the move, and
  // the page can show it in advance.
  is_falling = is_cheese_falling(cliff, before)
  var position = try move_chaser(cliff, copy before, move)
  if position.chaser != position.cheese.spot {
    if is_falling { drop_cheese(edit position) } else { roll_cheese(cliff, edit position) }
  }

  settle(cliff, edit position)
  position
}

fn move_chaser(cliff: Cliff, take position: Position, move: Move) -> Position? {
  here = position.chaser
  match move {
    :wait => position
    :left => walk(cliff, position, :left)
    :right => walk(cliff, position, :right)
    :up if cliff.tile(here) == :rope and cliff.tile(here.above()) == :rope =>
      enter(position, here.above())
    :down if not cliff.has_floor_under(here, position.cheese.phase) => enter(position, here.below())
    else => none
  }
}

// Walking into a stone shoves it, if the square beyond it is empty.
fn walk(cliff: Cliff, take position: Position, side: Side) -> Position? {
  target = position.chaser.beside(side)
  if cliff.tile(target) == :rock { return none }
  if position.stones.find(target) is some(shoved) {
    beyond = target.beside(side)
    if cliff.tile(beyond) == :rock or position.has_stone(beyond) or beyond == position.cheese.spot {
      return none
    }

    position.stones[shoved] = beyond
  }

  enter(position, target)
}

fn enter(take position: Position, target: Spot) -> Position? {
  if not chaser_can_enter(position, target) { return none }
  position.chaser = target
  position
}

// If a head or a stone has just come under the cheese, it lands on that where it is.
fn drop_cheese(edit position: Position) {
  under = position.cheese.spot.below()
  if cheese_can_enter(position, under) { position.cheese.spot = under }
}

// A cheese that's blocked rolls the other way, and one that's blocked both ways spins on the spot.
fn roll_cheese(cliff: Cliff, edit position: Position) {
  position.cheese.phase = position.cheese.phase.next()
  if not can_roll_on(cliff, position) {
    position.cheese.heading = position.cheese.heading.opposite()
  }

  if can_roll_on(cliff, position) {
    position.cheese.spot = position.cheese.spot.beside(position.cheese.heading)
  }
}

fn can_roll_on(cliff: Cliff, position: Position) -> Bool {
  ahead = position.cheese.spot.beside(position.cheese.heading)
  cliff.tile(ahead) != :rock and cheese_can_enter(position, ahead)
}

// Reads moves that are written as L, R, U and D, with a dot for a wait.
pub fn moves_of(letters: Str) -> List<Move> {
  letters.bytes.map(letter => match letter {
    '.' => Move.wait
    'L' => :left
    'R' => :right
    'U' => :up
    'D' => :down
    else => panic("that letter isn't a move")
  })
}
