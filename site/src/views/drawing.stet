import ../art/pixels { Sprite }

// Draws a sprite with its top left corner at x and y.
pub view Pixels(sprite: Sprite, x: Int = 0, y: Int = 0, ...g) {
  <g transform="translate({x} {y})" ...>
    for layer in sprite.layers { <path class="fill-{layer.color.name}" d={layer.path}/> }
  </g>
}
