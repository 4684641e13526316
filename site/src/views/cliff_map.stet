// A dialog that lists the screens, with the player's best on each.
import widgets/dialog { Dialog }
import ../bests
import ../game
import ../places
import ../rules/nights { Night }
import ../rules/screens { screens }
import ../whereabouts
import ./drawing { Thumbnail }
import ./standing { Standing }
import ./your_screens { YourScreens }

pub view CliffMap(on.close) {
  <Dialog class="cliff-map" aria-label="The cliff" on.close={on.close()}>
    <header><h2>"The cliff"</h2><button on.click={on.close()}>"Close"</button></header>
    <ol>
      for depth, screen in screens key depth {
        is_here = game.course is :night(night) and night.depth == depth and places.is_playing
        <li>
          <button
            aria-current={is_here}
            autofocus={is_here}
            on.click={
              places.play(:night(Night.first(depth)))
              on.close()
            }
          >
            <Thumbnail layout={screen.layout}/>
            <span>"{depth + 1}. {screen.title}"</span>
            <Standing course={:night(Night.first(depth))}/>
          </button>
        </li>
      }
      <li>
        <button
          disabled={not bests.has_reached_bottom}
          aria-current={whereabouts.room == :bottom}
          autofocus={whereabouts.room == :bottom}
          on.click={
            places.go_to_bottom()
            on.close()
          }
        >
          "The Bottom"
        </button>
      </li>
    </ol>
    <YourScreens on.close={on.close()}/>
  </Dialog>
}
