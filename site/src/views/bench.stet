// The workshop: the picture, and the tools beside it.
import ../art/pixels { Sprite }
import ../art/things
import ../rules/design { Refusal, Thing }
import ../shelf { Made }
import ../workshop
import ./board { Board }
import ./drawing { Pixels }

pub view Bench(made: Made) {
  <div class="play">
    <Board design={made.version.design}/>
    <p class="notice" role="status">
      if workshop.refusal is some(reason) {
        {words(reason)}
      } else if shelf.has_failed {
        // The page's own notice doesn't come back once it's been dismissed.
        "Your edits couldn't be saved, so a reload will lose them."
      }
    </p>
  </div>
  <section class="tools" aria-label="Tools">
    for thing in Thing.all {
      <button aria-pressed={thing == workshop.tool} on.click={workshop.pick_up(thing)}>
        <Swatch sprite={things.sprite_of(thing)}/>
        {thing.label}
      </button>
    }
  </section>
}

view Swatch(sprite: Sprite) {
  <svg class="swatch" viewBox="0 0 12 12" aria-hidden="true"><Pixels sprite={sprite}/></svg>
}

table words(reason: Refusal) -> Str {
  :covers_chaser => "You're standing there. Move yourself first."
  :covers_cheese => "The cheese is there. Move it first."
  :too_many_stones => "A screen can have only four stones."
}
