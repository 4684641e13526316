// A dialog that lists the screens, with the player's best on each.
import widgets/dialog { Dialog }
import ../ending
import ../game
import ../places
import ../progress
import ../rules/screens { Screen, screens }
import ./drawing { Thumbnail }
import ./your_screens { YourScreens }

pub view CliffMap(on.close) {
  <Dialog class="cliff-map" aria-label="The cliff" on.close={on.close()}>
    <header><h2>"The cliff"</h2><button on.click={on.close()}>"Close"</button></header>
    <ol>
      for depth, screen in screens key depth {
        is_here = depth == game.depth and places.is_playing
        <li>
          <button
            aria-current={is_here}
            autofocus={is_here}
            on.click={
              places.go_to_cliff(depth)
              on.close()
            }
          >
            <Thumbnail layout={screen.layout}/>
            <span>"{depth + 1}. {screen.title}"</span>
            <small class.won={progress.best(screen) is not none}>{standing(screen)}</small>
          </button>
        </li>
      }
      <li>
        <button
          disabled={not progress.has_reached_bottom}
          aria-current={ending.is_showing}
          autofocus={ending.is_showing}
          on.click={
            places.go_to_bottom()
            on.close()
          }
        >
          "The Bottom"
        </button>
      </li>
    </ol>
    <YourScreens on.close={on.close()}/>
  </Dialog>
}

fn standing(screen: Screen) -> Text {
  moves = progress.best(screen) else return "Not caught yet"
  par = screen.solution.size
  if moves == par { "★ {moves} moves" } else { "{moves} moves, par {par}" }
}
