// The workshop: the picture, and the tools beside it.
import ../art/cheese { wheel }
import ../art/pixels { Sprite }
import ../art/things
import ../checks { KeepChecked }
import ../links
import ../places
import ../rules/cliff { Side }
import ../rules/design { Design, Refusal, Thing }
import ../rules/phase { Phase }
import ../rules/sketch { max_title_chars, shown_title }
import ../rules/verdict { Ready }
import ../shelf { Made }
import ../workshop
import ./board { Board }
import ./drawing { Pixels }

pub view Bench(made: Made) {
  live verdict = checks.known(made)
  live ready: Ready? = if @verdict is some(:ready(ready)) { ready } else { none }
  live link: Text = if @ready is some(ready) { links.address(made.title, ready) } else { "" }

  // The link that was last offered to the clipboard, and whether it was taken.
  var copied: (Text, Bool)? = none

  action copy_link() {
    restart if running

    offered = @link
    workshop.clear_refusal()
    @copied = (offered, await Clipboard.write(offered))
  }

  <KeepChecked made={made}/>
  <section class="lesson">
    <h2><small>"Workshop "</small>{shown_title(made.title)}</h2>
  </section>
  <div class="play">
    <Board design={made.version.design}/>
    <p class="verdict" class.ready={@ready is not none} role="status">
      {@verdict?.words() else "Checking…"}
    </p>
    <p class="notice stacked" role="status">
      // The page's own notice doesn't come back once it's been dismissed.
      if shelf.has_unsaved {
        <span class="unsaved">"Your edits couldn't be saved, so a reload will lose them."</span>
      }
      if workshop.refusal is some(reason) {
        <span>{words(reason)}</span>
      } else if @copied is some((offered, was_taken)) and offered == @link {
        <span>
          if was_taken {
            "The link is copied."
          } else {
            "Copying failed, so copy the link's text by hand."
          }
        </span>
      }
    </p>
  </div>
  <section class="tools" aria-label="Tools">
    for thing in Thing.all {
      <button aria-pressed={thing == workshop.tool} on.click={workshop.pick_up(thing)}>
        <Swatch sprite={things.sprite_of(thing)}/>
        {thing.label}
      </button>
    }
    <p class="keys">"Arrows move · Space paints · 1–9 pick"</p>
  </section>
  <CheeseSettings design={made.version.design}/>
  <section class="finishing" aria-label="Controls">
    <button disabled={not workshop.can_undo} on.click={workshop.undo_edit()}>"Undo"</button>
    <button disabled={not workshop.can_redo} on.click={workshop.redo_edit()}>"Redo"</button>
    <button
      class="primary"
      disabled={@ready is none}
      on.click={if @ready is some(ready) { places.play(:made(made, ready)) }}
    >
      "Play"
    </button>
    <button disabled={@ready is none} on.click={copy_link()}>"Copy link"</button>
    <TitleField title={made.title}/>
    <label>"Link"<input readonly placeholder="Once it's ready" value={@link}/></label>
  </section>
}

view CheeseSettings(design: Design) {
  <section class="cheese-settings" aria-label="The cheese's phase and heading">
    <p>"{design.phase.label}, heading {design.heading.name}"</p>
    for phase in Phase.all {
      <button
        aria-label={if phase == :new_moon { "New moon" } else { phase.label }}
        aria-pressed={phase == design.phase}
        on.click={workshop.set_cheese(phase, design.heading)}
      >
        <Swatch sprite={wheel(phase, 0)}/>
      </button>
    }
    for heading in Side.all {
      <button
        aria-label="Heading {heading.name}"
        aria-pressed={heading == design.heading}
        on.click={workshop.set_cheese(design.phase, heading)}
      >
        if heading == :left { "◄" } else { "►" }
      </button>
    }
  </section>
}

view TitleField(title: Str) {
  <label>
    "Title"

    // A browser counts an emoji as two, so it's only given a limit once the title is full.
    <input
      placeholder="Untitled"
      autocomplete="off"
      maxlength={if title.char_count() == max_title_chars { title.utf16_size() }}
      value={title}
      on.input={workshop.rename(value)}
    />
  </label>
}

view Swatch(sprite: Sprite) {
  <svg class="swatch" viewBox="0 0 12 12" aria-hidden="true"><Pixels sprite={sprite}/></svg>
}

table words(reason: Refusal) -> Str {
  :covers_chaser   => "You're standing there. Move yourself first."
  :covers_cheese   => "The cheese is there. Move it first."
  :too_many_stones => "A screen can have only four stones."
}
