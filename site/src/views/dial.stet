// The row of phases, and the forecast in words.
import ../art/cheese { wheel }
import ../art/pixels { tile_size }
import ../rules/cliff { Cliff, solid_shade }
import ../rules/forecast
import ../rules/gravity { is_cheese_falling }
import ../rules/phase { Phase }
import ../rules/position { Position }
import ./drawing { Pixels }

// The phases in order, starting so that the three that shine come together.
const cycle: List<Phase> = [
  :waxing_gibbous, :full, :waning_gibbous, :waning_crescent, :new_moon, :waxing_crescent,
]

pub view Dial(cliff: Cliff, position: Position) {
  <section class="dial" aria-label="Phases">
    <ol>
      for phase in cycle {
        <li class={solid_shade(phase).name} aria-current={phase == position.cheese.phase}>
          <svg viewBox="0 0 {tile_size} {tile_size}" role="img" aria-label={phase.label}>
            <Pixels sprite={wheel(phase, 0)}/>
          </svg>
        </li>
      }
    </ol>
    <p aria-live="polite">
      <b>{position.cheese.phase.label}</b><span>{outlook(cliff, position)}</span>
    </p>
  </section>
}

fn outlook(cliff: Cliff, position: Position) -> Text {
  phase = position.cheese.phase
  ledges = if solid_shade(phase) == :pale { "Pale ledges" } else { "Black ledges" }
  if position.outcome() != :chasing { return "The chase is over." }
  if is_cheese_falling(cliff, position) { return "{ledges} hold as it falls." }
  match forecast.rolls_until_change(phase) {
    1 => "{ledges} vanish next move!"
    rolls => "{ledges} vanish in {rolls} rolls."
  }
}
