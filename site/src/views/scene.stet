// The picture of a screen, as it stands between two turns.
import ../art/cheese { wheel }
import ../art/ledges { ledge }
import ../art/people
import ../art/pixels { Sprite, tile_size }
import ../art/props
import ../art/scenery
import ../rules/cliff { Cliff, Shade, all_spots }
import ../rules/forecast
import ../rules/layout { Layout }
import ../rules/position { Position }
import ./drawing { Facing, Fixed, Moving, Pixels }
import ./figures { Halo, Watcher, side_toward }

pub view Scene(depth: Int, layout: Layout, position: Position) {
  live backdrop = scenery.backdrop(depth)
  live lit_rock = scenery.rock(layout.cliff, depth, true)
  live dark_rock = scenery.rock(layout.cliff, depth, false)
  live phase = position.cheese.phase

  <Pixels sprite={@backdrop}/>
  <Halo spot={position.cheese.spot} phase={@phase}/>
  if depth == 0 {
    <Pixels sprite={props.village} x={2} y={2 * tile_size}/>
  }
  <Pixels sprite={if @phase.shines { @lit_rock } else { @dark_rock }}/>
  if not @phase.shines {
    for i, spot in layout.watchers key i {
      <Watcher body={people.watcher(depth + i)} spot={spot} cheese={position.cheese.spot}/>
    }
  }
  <Ropes cliff={layout.cliff}/>
  <Trail cliff={layout.cliff} position={position}/>
  for i, stone in position.stones key i {
    <Moving spot={stone} class="stone"><Pixels sprite={props.stone}/></Moving>
  }
  <Moving spot={position.cheese.spot} class="cheese" class.held={position.outcome() == :caught}>
    <Pixels sprite={wheel(@phase, position.cheese.spot.x)}/>
    if position.outcome() == :chasing {
      <Facing side={position.cheese.heading}>
        <Pixels sprite={props.arrow} x={tile_size} y={3}/>
      </Facing>
    }
  </Moving>
  <Moving spot={position.chaser} class="chaser">
    <Facing side={side_toward(position.cheese.spot, position.chaser)}>
      <Pixels sprite={pose(layout.cliff, position)}/>
    </Facing>
  </Moving>

  // These go on top, so that whatever is in a ledge's square can't hide its warning.
  for shade in Shade.all {
    <Ledges shade={shade} cliff={layout.cliff} position={position}/>
  }
}

fn pose(cliff: Cliff, position: Position) -> Sprite {
  overhead = position.chaser.above()
  is_carrying = position.outcome() == :caught
    or position.cheese.spot == overhead
    or position.has_stone(overhead)
  if is_carrying or cliff.tile(position.chaser) == :rope { return people.reaching }
  if position.chaser.x % 2 == 0 { people.standing } else { people.striding }
}

pub view Ropes(cliff: Cliff) {
  for i, spot in all_spots.filter(square => cliff.tile(square) == :rope) key i {
    <Fixed spot={spot} sprite={props.rope} class="rope"/>
    if cliff.tile(spot.above()) != :rope { <Fixed spot={spot} sprite={props.piton}/> }
  }
}

view Ledges(shade: Shade, cliff: Cliff, position: Position) {
  live fate = forecast.fate_of(shade, cliff, position)
  live sprite = ledge(shade, @fate, forecast.rolls_until_change(position.cheese.phase))

  <g class="ledges {shade.name} {@fate.name}">
    for i, spot in all_spots.filter(square => cliff.tile(square) == :ledge(shade)) key i {
      <Fixed spot={spot} sprite={@sprite}/>
    }
  </g>
}

view Trail(cliff: Cliff, position: Position) {
  live trail = forecast.trail(cliff, position)

  for i, cheese in @trail.steps key i {
    <Fixed spot={cheese.spot} sprite={props.crumb} class="crumb"/>
  }
  if @trail.ring is some(spot) {
    <Fixed spot={spot} sprite={props.full_mark} class="full-mark"/>
  }
}
