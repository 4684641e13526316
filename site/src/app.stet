// The Cheese Has Phases: a puzzle about chasing a cheese down a night cliff.
import widgets/dialog
import widgets/toasts
import ./commands
import ./game
import ./places
import ./rules/screens { screens }
import ./rules/sketch { shown_title }
import ./sound
import ./views/bench { Bench }
import ./views/bottom { Bottom }
import ./views/cliff_map { CliffMap }
import ./views/controls { Controls, Timeline }
import ./views/dial { Dial }
import ./views/help { Help }
import ./views/logo { Logo }
import ./views/stage { Stage }
import ./whereabouts
import ./workshop
import ./workshop_keys

view Page() {
  var is_map_open = false
  var is_help_open = false

  <main class="dark" on.keydown={press(event)}>
    <header>
      <Logo/>
      <nav>
        <button on.click={@is_map_open = true}>"Screens"</button>
        <button on.click={@is_help_open = true}>"Rules"</button>
        <button on.click={sound.toggle()}>
          if sound.is_on { "Mute" } else { "Unmute" }
        </button>
      </nav>
      <toasts.ToastList/>
    </header>
    match whereabouts.showing {
      :chase => <Puzzle/>
      :workshop => if workshop.made is some(made) { <Bench made={made} key={made.id}/> }
      :bottom => <Bottom/>
      :checking => <div class="play"><p class="stage waiting" role="status">"Checking…"</p></div>
    }
    if @is_map_open { <CliffMap on.close={@is_map_open = false}/> }
    if @is_help_open { <Help on.close={@is_help_open = false}/> }
    <dialog.ConfirmDialog/>
  </main>
}

fn press(event: KeyEvent) {
  match whereabouts.showing {
    :chase | :bottom => commands.press(event)
    :workshop => workshop_keys.press(event)
    :checking => {}
  }
}

view Puzzle() {
  match game.course {
    :night(night) => {
      <section class="lesson">
        <h2><small>"{night.depth + 1}/{screens.size} "</small>{night.screen().title}</h2>
        <p>
          if night.number == 1 { {night.screen().lesson} } else { "Night {night.number}." }
        </p>
      </section>
    }
    :made(made, _) => {
      <section class="lesson made">
        <h2>{shown_title(made.title)}</h2>
        // At a catch, the card has this button.
        if game.outcome != :caught {
          <button on.click={places.go_to_workshop(made.id)}>"Edit"</button>
        }
      </section>
    }
  }
  <div class="play"><Stage/><Timeline/></div>
  <Dial cliff={game.chase.cliff} position={game.position}/>
  <Controls/>
}
