// The frame round the scene, and the card that covers it when a chase ends.
import ../art/scenery { height, made_depth, width }
import ../game
import ../places
import ../rules/position { Position }
import ./scene { Scene }

pub view Stage() {
  live depth = if game.course is :night(night) { night.depth } else { made_depth }

  <div class="stage">
    <svg viewBox="0 0 {width} {height}" role="img" aria-label={description(game.position)}>
      <g class="descending" key={game.course.key()}>
        <Scene depth={@depth} layout={game.layout} position={game.position}/>
      </g>
    </svg>
    match game.outcome {
      :chasing => {}
      :caught => <Caught/>
      :chaser_fell => <Lost title="You fell." detail="The rock has room for one more."/>
      :cheese_fell => <Lost title="It got away." detail="The light sinks out of sight."/>
    }
  </div>
}

view Caught() {
  live moves = game.chase.turn
  live par = game.course.par()
  live has_other_night = game.course is :night(night) and night.next() != night

  // A second button makes the card reach a row further down, where it would hide the catch.
  live is_low = game.position.chaser.y < if @has_other_night { 5 } else { 4 }

  <div class="end-card" class.low={@is_low} role="alert">
    <p>
      <b>"Caught it full!"</b>
      <span>
        if @moves == @par {
          "{@moves.with_noun("move", "moves")}. There's no shorter way. ★"
        } else {
          "{@moves} moves. It can be done in {@par}."
        }
      </span>
    </p>
    match game.course {
      :night(night) => <div class="ways-on">
        <button class="primary" autofocus on.click={places.go_on_down(night.depth)}>
          "Go on down"
        </button>
        if @has_other_night {
          <button on.click={places.play(:night(night.next()))}>"Another night"</button>
        }
      </div>
      :made(made, _) => <button class="primary" autofocus on.click={places.go_to_workshop(made.id)}>
        "Edit"
      </button>
    }
  </div>
}

view Lost(title: Str, detail: Str) {
  var last_chance: Int? = none

  task look_back {
    restart on game.chase

    @last_chance = none
    @last_chance = await game.last_chance()
  }

  <div class="end-card lost" role="alert">
    <p><b>{title}</b><span>{detail}</span></p>
    <div class="ways-back">
      <button class="primary" autofocus on.click={game.go_to(game.chase.turn - 1)}>
        "Take it back"
      </button>
      if @last_chance is some(turn) and turn < game.chase.turn - 1 {
        <button on.click={game.go_to(turn)}>"Back to move {turn}"</button>
      }
    </div>
  </div>
}

fn description(position: Position) -> Text {
  (chaser, cheese) = (position.chaser, position.cheese)
  "You are in column {chaser.x + 1}, row {chaser.y + 1}. "
    + "The cheese is in column {cheese.spot.x + 1}, row {cheese.spot.y + 1}, heading {cheese.heading.name}."
}
