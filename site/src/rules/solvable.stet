// The proof that every screen can be won, on every night that can be played.
import ./chase { Chase }
import ./gravity { is_chaser_falling, is_settled }
import ./nights { Night, all_nights }
import ./screens { Screen, screens }

fn is_won_by_its_solution(night: Night) -> Bool {
  layout = night.layout()
  var chase = Chase(layout.cliff, layout.start)
  for move in night.solution() {
    if not chase.make(move) { return false }
  }

  end = chase.now()
  end.outcome() == :caught and end.cheese.phase == :full
}

fn starts_fairly(screen: Screen) -> Bool {
  (cliff, start) = (screen.layout.cliff, screen.layout.start)
  start.outcome() == :chasing and start.is_sound(cliff) and is_settled(cliff, start)
}

// On a later night, a stone may start on a ledge that isn't there, but the chaser never does.
fn starts_safely(night: Night) -> Bool {
  layout = night.layout()
  (cliff, start) = (layout.cliff, layout.start)
  start.outcome() == :chasing and start.is_sound(cliff) and not is_chaser_falling(cliff, start)
}

// The build works these out, with the same `Chase.make` that the page calls for each move.
const all_are_won: Bool = all_nights.all(is_won_by_its_solution)
const all_start_fairly: Bool = screens.all(starts_fairly)
const all_start_safely: Bool = all_nights.all(starts_safely)

pub proof fn every_screen_is_solvable() {
  claim all_start_fairly and all_start_safely
  claim all_are_won

  // So those cover night 1 of every screen, and any other night that a caller could be given.
  claim every depth in 0..screens.size { Night.of(depth, 1) is not none }
  claim every night: Night { all_nights.has(night) }

  prove every depth in 0..screens.size {
    every number in 1..=6 {
      if Night.of(depth, number) is some(night) { all_nights.has(night) }
    }
  }
}
