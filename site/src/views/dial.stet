// The row of phases, and the forecast in words.
import ../art/cheese { wheel }
import ../art/pixels { tile_size }
import ../rules/cliff { Cliff, Shade, solid_shade }
import ../rules/forecast { Outlook, outlook }
import ../rules/phase { Phase }
import ../rules/position { Position }
import ./drawing { Pixels }

// The phases in order, starting so that the three that shine come together.
const cycle: List<Phase> = [
  :waxing_gibbous, :full, :waning_gibbous, :waning_crescent, :new_moon, :waxing_crescent,
]

pub view Dial(cliff: Cliff, position: Position) {
  <section class="dial" aria-label="Phases">
    <ol>
      for phase in cycle {
        <li class={solid_shade(phase).name} aria-current={phase == position.cheese.phase}>
          <svg viewBox="0 0 {tile_size} {tile_size}" role="img" aria-label={phase.label}>
            <Pixels sprite={wheel(phase, 0)}/>
          </svg>
        </li>
      }
    </ol>
    <p aria-live="polite">
      <b>{position.cheese.phase.label}</b><span>{words(outlook(cliff, position))}</span>
    </p>
  </section>
}

fn words(coming: Outlook) -> Text {
  match coming {
    :over => "The chase is over."
    :holds(shade) => "{ledges(shade)} hold as it falls."
    :vanishes(shade, rolls) => "{ledges(shade)} vanish {how_soon(rolls)}"
    :keeps_phase => "It keeps its phase as it falls."
    :appears(shade, rolls) => "{ledges(shade)} appear {how_soon(rolls)}"
    :turns_full(rolls) if rolls == cycle.size => "Full again {how_soon(rolls)}"
    :turns_full(rolls) => "Full {how_soon(rolls)}"
  }
}

table ledges(shade: Shade) -> Str {
  :pale  => "Pale ledges"
  :black => "Black ledges"
}

fn how_soon(rolls: Int) -> Text {
  if rolls == 1 { "next move!" } else { "in {rolls} rolls." }
}
