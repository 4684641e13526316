// Ways to put a sprite on the screen.
import ../art/pixels { Sprite, tile_size }
import ../art/thumbnail { thumbnail, thumbnail_height, thumbnail_width }
import ../rules/cliff { Side, Spot }
import ../rules/layout { Layout }

// Draws a sprite with its top left corner at x and y.
pub view Pixels(sprite: Sprite, x: Int = 0, y: Int = 0, ...g) {
  <g transform="translate({x} {y})" ...>
    for layer in sprite.layers { <path class="fill-{layer.color.name}" d={layer.path}/> }
  </g>
}

pub view Fixed(spot: Spot, sprite: Sprite, ...g) {
  <Pixels sprite={sprite} x={spot.x * tile_size} y={spot.y * tile_size} .../>
}

// The style sheet slides this across first, and then down.
pub view Moving(spot: Spot, children: view(), ...g) {
  <g
    class="moving"
    style.translate="{spot.x * tile_size}px"
    style.transform="translateY({spot.y * tile_size}px)"
    ...
  >
    children()
  </g>
}

// Sprites are drawn facing right, so this mirrors one within its square.
pub view Facing(side: Side, children: view()) {
  <g class="facing-{side.name}">children()</g>
}

pub view Thumbnail(layout: Layout) {
  <svg viewBox="0 0 {thumbnail_width} {thumbnail_height}" aria-hidden="true">
    <Pixels sprite={thumbnail(layout)}/>
  </svg>
}
