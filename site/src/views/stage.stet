// The frame round the scene, and the card that covers it when a chase ends.
import ../art/scenery { height, width }
import ../game
import ../rules/position { Position }
import ../rules/screens { screens }
import ./scene { Scene }

pub view Stage() {
  <div class="stage">
    <svg viewBox="0 0 {width} {height}" role="img" aria-label={description(game.position)}>
      <g class="descending" key={game.depth}>
        <Scene depth={game.depth} layout={game.screen.layout} position={game.position}/>
      </g>
    </svg>
    if game.position.outcome() == :caught and game.depth + 1 < screens.size {
      <div class="verdict">
        <button class="primary" autofocus on.click={game.enter(game.depth + 1)}>
          "Go on down"
        </button>
      </div>
    }
  </div>
}

fn description(position: Position) -> Text {
  (chaser, cheese) = (position.chaser, position.cheese)
  "You are in column {chaser.x + 1}, row {chaser.y + 1}. "
    + "The cheese is in column {cheese.spot.x + 1}, row {cheese.spot.y + 1}, heading {cheese.heading.name}."
}
