// The parts of a scene that the ending uses too.
import ../art/cheese { halo_radius, halos }
import ../art/people
import ../art/pixels { Sprite, tile_size }
import ../rules/cliff { Side, Spot }
import ../rules/phase { Phase }
import ./drawing { Facing, Moving, Pixels }

pub fn side_toward(target: Spot, from: Spot) -> Side {
  if target.x < from.x { :left } else { :right }
}

const halo_offset: Int = tile_size / 2 - halo_radius

pub view Halo(spot: Spot, phase: Phase) {
  <Moving spot={spot} class="halo">
    <Pixels sprite={halos[Int(phase)]} x={halo_offset} y={halo_offset}/>
  </Moving>
}

// An earlier chaser, who faces the cheese and follows it with their eyes.
pub view Watcher(body: Sprite, spot: Spot, cheese: Spot) {
  <g class="watcher" transform="translate({spot.x * tile_size} {spot.y * tile_size})">
    <Facing side={side_toward(cheese, spot)}>
      <Pixels sprite={body}/>
      <Pixels
        class="eyes"
        sprite={people.eyes}
        x={min((cheese.x - spot.x).abs(), 1)}
        y={(cheese.y - spot.y).clamp(-1, 1)}
      />
    </Facing>
  </g>
}
