// The Cheese Has Phases: a puzzle about chasing a cheese down a night cliff.
import widgets/shortcuts
import ./commands { commands, obey }
import ./game
import ./rules/screens { screens }
import ./views/dial { Dial }
import ./views/logo { Logo }
import ./views/stage { Stage }

var listener = shortcuts.Listener()

view Page() {
  <main
    class="dark"
    on.keydown={if @listener.press(event, commands) is some(order) { obey(order) }}
  >
    <header><Logo/></header>
    <section class="lesson">
      <h2><small>"{game.depth + 1}/{screens.size} "</small>{game.screen.title}</h2>
      <p>{game.screen.lesson}</p>
    </section>
    <div class="play"><Stage/></div>
    <Dial cliff={game.chase.cliff} position={game.position}/>
  </main>
}
