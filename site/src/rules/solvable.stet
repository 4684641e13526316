// The proof that every screen can be won.
import ./chase { Chase }
import ./gravity { is_settled }
import ./screens { Screen, screens }

fn is_won_by_its_solution(screen: Screen) -> Bool {
  var chase = Chase(screen.layout.cliff, screen.layout.start)
  for move in screen.solution {
    if not chase.make(move) { return false }
  }

  end = chase.now()
  end.outcome() == :caught and end.cheese.phase == :full
}

fn starts_fairly(screen: Screen) -> Bool {
  (cliff, start) = (screen.layout.cliff, screen.layout.start)
  start.outcome() == :chasing and start.is_sound(cliff) and is_settled(cliff, start)
}

// The build works these out, with the same `Chase.make` that the page calls for each move.
const all_are_won: Bool = screens.all(is_won_by_its_solution)
const all_start_fairly: Bool = screens.all(starts_fairly)

pub proof fn every_screen_is_solvable() {
  claim all_start_fairly
  claim all_are_won
}
