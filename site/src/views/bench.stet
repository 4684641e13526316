// The workshop: the picture, and the tools beside it.
import ../art/cheese { wheel }
import ../art/pixels { Sprite }
import ../art/things
import ../checks { KeepChecked }
import ../links
import ../places
import ../rules/cliff { Side }
import ../rules/design { Design, Refusal, Thing }
import ../rules/phase { Phase }
import ../rules/sketch { max_title_chars, shown_title }
import ../rules/verdict { Ready, Verdict }
import ../shelf { Made }
import ../workshop
import ./board { Board }
import ./drawing { Pixels }

pub view Bench(made: Made) {
  live verdict = checks.known(made)
  live ready: Ready? = if @verdict is some(:ready(ready)) { ready } else { none }
  live link: Text = if @ready is some(ready) { links.address(made.title, ready) } else { "" }
  live clipboard = links.copier(@link)

  <KeepChecked made={made}/>
  <section class="lesson">
    <h2><small>"Workshop "</small>{shown_title(made.title)}</h2>
  </section>
  <div class="play">
    <Board design={made.version.design}/>
    <VerdictLine verdict={@verdict}/>
    <Messages was_copied={@clipboard.was_copied}/>
  </div>
  <Tools/>
  <CheeseSettings design={made.version.design}/>
  <Finishing made={made} ready={@ready} link={@link} on.copy_link={@clipboard.offer()}/>
}

view VerdictLine(verdict: Verdict?) {
  <p class="verdict" class.ready={verdict is some(:ready(_))} role="status">
    {verdict?.words() else "Checking…"}
  </p>
}

view Messages(was_copied: Bool?) {
  <p class="notice stacked" role="status">
    // The page's own notice doesn't come back once it's been dismissed.
    if shelf.has_unsaved {
      <span class="unsaved">"Your edits couldn't be saved, so a reload will lose them."</span>
    }
    if workshop.refusal is some(reason) {
      <span>{words(reason)}</span>
    } else if was_copied == true {
      <span>"The link is copied."</span>
    } else if was_copied == false {
      <span>"Copying failed, so copy the link's text by hand."</span>
    }
  </p>
}

view Tools() {
  <section class="tools" aria-label="Tools">
    for thing in Thing.all {
      <button aria-pressed={thing == workshop.tool} on.click={workshop.pick_up(thing)}>
        <Swatch sprite={things.sprite_of(thing)}/>
        {thing.label}
      </button>
    }
    <p class="keys">"Arrows move · Space paints · 1–9 pick"</p>
  </section>
}

view CheeseSettings(design: Design) {
  <section class="cheese-settings" aria-label="The cheese's phase and heading">
    <p>"{design.phase.label}, heading {design.heading.name}"</p>
    for phase in Phase.all {
      <button
        aria-label={if phase == :new_moon { "New moon" } else { phase.label }}
        aria-pressed={phase == design.phase}
        on.click={workshop.set_cheese(phase, design.heading)}
      >
        <Swatch sprite={wheel(phase, 0)}/>
      </button>
    }
    for heading in Side.all {
      <button
        aria-label="Heading {heading.name}"
        aria-pressed={heading == design.heading}
        on.click={workshop.set_cheese(design.phase, heading)}
      >
        if heading == :left { "◄" } else { "►" }
      </button>
    }
  </section>
}

view Finishing(made: Made, ready: Ready?, link: Str, on.copy_link) {
  <section class="finishing" aria-label="Controls">
    <button disabled={not workshop.can_undo} on.click={workshop.undo_edit()}>"Undo"</button>
    <button disabled={not workshop.can_redo} on.click={workshop.redo_edit()}>"Redo"</button>
    <button
      class="primary"
      disabled={ready is none}
      on.click={if ready is some(checked) { places.play(:made(made, checked)) }}
    >
      "Play"
    </button>
    <button
      disabled={ready is none}
      on.click={
        workshop.clear_refusal()  // It would hide the message about the link.
        on.copy_link()
      }
    >
      "Copy link"
    </button>
    <TitleField title={made.title}/>
    <label>"Link"<input readonly placeholder="Once it's ready" value={link}/></label>
  </section>
}

view TitleField(title: Str) {
  <label>
    "Title"

    // A browser counts an emoji as two, so it's only given a limit once the title is full.
    <input
      placeholder="Untitled"
      autocomplete="off"
      maxlength={if title.char_count() == max_title_chars { title.utf16_size() }}
      value={title}
      on.input={workshop.rename(value)}
    />
  </label>
}

view Swatch(sprite: Sprite) {
  <svg class="swatch" viewBox="0 0 12 12" aria-hidden="true"><Pixels sprite={sprite}/></svg>
}

table words(reason: Refusal) -> Str {
  :covers_chaser   => "You're standing there. Move yourself first."
  :covers_cheese   => "The cheese is there. Move it first."
  :too_many_stones => "A screen can have only four stones."
}
