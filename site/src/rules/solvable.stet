// The proof that every night that can be played starts at rest, and can be won.
import ./chase { Chase }
import ./gravity { is_settled }
import ./nights { Night, all_nights }
import ./screens { screens }

fn is_won_by_its_solution(night: Night) -> Bool {
  layout = night.layout()
  var chase = Chase(layout.cliff, layout.start)
  for move in night.solution() {
    if not chase.make(move) { return false }
  }

  end = chase.now()
  end.outcome() == :caught and end.cheese.phase == :full
}

fn starts_fairly(night: Night) -> Bool {
  layout = night.layout()
  (cliff, start) = (layout.cliff, layout.start)
  start.outcome() == :chasing and start.is_sound(cliff) and is_settled(cliff, start)
}

// The build works these out, with the same `Chase.make` that the page calls for each move.
const all_are_won: Bool = all_nights.all(is_won_by_its_solution)
const all_start_fairly: Bool = all_nights.all(starts_fairly)

pub proof fn every_night_starts_at_rest_and_can_be_won() {
  claim all_start_fairly
  claim all_are_won

  // So those cover night 1 of every screen, and any other night that a caller could be given.
  claim every depth in 0..screens.size { Night.of(depth, 1) is not none }
  claim every night: Night { all_nights.has(night) }

  prove every depth in 0..screens.size {
    every number in 1..=6 {
      if Night.of(depth, number) is some(night) { all_nights.has(night) }
    }
  }
}
