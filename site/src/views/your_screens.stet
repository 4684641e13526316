// The part of the Screens dialog that lists what the player has made or been sent.
import widgets/dialog
import ../checks { KeepChecked }
import ../places
import ../rules/sketch { shown_title }
import ../shelf { Made }
import ./drawing { Thumbnail }
import ./standing { MadeStanding }

pub view YourScreens(on.close) {
  live unchecked = shelf.all.first_where(made => checks.known(made) is none)

  // They're checked one at a time, since a tangled screen's search takes some 200 MB.
  if @unchecked is some(next) { <KeepChecked made={next}/> }
  <section class="your-screens" aria-label="Your screens" tabindex="-1">
    <header>
      <h2>"Your screens"</h2>
      <div>
        <button
          on.click={
            places.start_new()
            on.close()
          }
        >
          "New screen"
        </button>
        <button
          on.click={
            places.remix()
            on.close()
          }
        >
          "Remix"
        </button>
      </div>
    </header>
    if shelf.all.is_empty() {
      <p>"None yet. Start from a bare floor, or remix the screen in play."</p>
    }
    <div class="shelf">
      for made in shelf.all { <Card made={made} on.close={on.close()}/> }
    </div>
  </section>
}

view Card(made: Made, on.close) {
  live title = shown_title(made.title)
  live is_here = made.id == places.current_id

  <article>
    <button
      class="choice"
      aria-current={@is_here}
      autofocus={@is_here}
      on.click={
        places.choose(made.id)
        on.close()
      }
    >
      <Thumbnail layout={made.version.design.layout()}/>
      <span>{@title}</span>
      <MadeStanding made={made}/>
    </button>
    <button
      aria-label="Edit {@title}"
      on.click={
        places.go_to_workshop(made.id)
        on.close()
      }
    >
      "Edit"
    </button>
    <button aria-label="Delete {@title}" on.click={ask_to_delete(made)}>"Delete"</button>
  </article>
}

action ask_to_delete(made: Made) {
  skip if running

  is_sure = await dialog.confirm(
    "Delete “{shown_title(made.title)}”?",
    detail: "Its best and its chase go with it. This can't be undone.",
    accept: "Delete",
    is_destructive: true,
  )
  if is_sure { shelf.remove(made.id) }
}
