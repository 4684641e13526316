// How the player has done on a screen.
import ../bests
import ../checks
import ../course { Course }
import ../shelf { Made }

pub view Standing(course: Course) {
  live best = bests.find(course.key())

  <small class.won={@best is not none}>
    match @best {
      none => "Not caught yet"
      some(moves) if moves == course.par() => "★ {moves.with_noun("move", "moves")}"
      some(moves) => "{moves} moves, par {course.par()}"
    }
  </small>
}

pub view MadeStanding(made: Made) {
  match checks.known(made) {
    none => <small>"Checking…"</small>
    some(:ready(ready)) => <Standing course={:made(made, ready)}/>
    some(_) => <small>"Not ready"</small>
  }
}
