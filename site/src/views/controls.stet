// The buttons that do what the keys do, and the slider through the chase's history.
import ../commands { obey }
import ../game
import ../rules/turn { Move }

pub view Controls() {
  <section class="controls" aria-label="Controls">
    <button disabled={game.chase.turn == 0} on.click={obey(:undo)}>"Undo"</button>
    <MoveButton move={:up} aria-label="Climb up">"▲"</MoveButton>
    <button disabled={game.chase.turn == game.chase.moves.size} on.click={obey(:redo)}>
      "Redo"
    </button>
    <MoveButton move={:left} aria-label="Step left">"◄"</MoveButton>
    <MoveButton move={:wait}>"Wait"</MoveButton>
    <MoveButton move={:right} aria-label="Step right">"►"</MoveButton>
    <button disabled={game.chase.turn == 0} on.click={obey(:restart)}>"Restart"</button>
    <MoveButton move={:down} aria-label="Climb down">"▼"</MoveButton>
    <button disabled={game.outcome == :caught} on.click={obey(:hint)}>"Hint"</button>
    <p class="keys">"Arrows move · Space waits · Z undoes"</p>
  </section>
}

view MoveButton(move: Move, children: view(), ...button) {
  <button class="move" disabled={game.outcome != :chasing} on.click={obey(:make(move))} ...>
    children()
  </button>
}

pub view Timeline() {
  <div class="timeline">
    <span class="turn">"Move {game.chase.turn}"</span>
    <input
      type="range"
      aria-label="Rewind"
      min="0"
      max={game.chase.moves.size}
      value={game.chase.turn}
      on.input={game.go_to(value)}
    />
    <span>"Par {game.course.par()}"</span>
  </div>
  <p class="notice" role="status">
    <span>{game.notice.words(game.chase)}</span>
    if game.notice is :too_late(some(turn)) {
      <button class="small" on.click={game.go_to(turn)}>"Back to move {turn}"</button>
    }
  </p>
}
