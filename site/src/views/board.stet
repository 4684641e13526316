// The workshop's picture of a screen, which is painted on.
import ../art/cheese { wheel }
import ../art/pixels { tile_size }
import ../art/props
import ../art/scenery { height, width }
import ../art/things
import ../rules/cliff { Spot, all_spots, columns, rows }
import ../rules/design { Design }
import ../workshop
import ./drawing { Facing, Fixed, Moving, Pixels }
import ./scene { Ropes }

pub view Board(design: Design) {
  var held_pointer: Int? = none

  fn press(event: PointerEvent) {
    if event.button != 0 or @held_pointer is some(id) and id != event.id { return }
    @held_pointer = event.id
    workshop.begin_stroke(square_under(event))
  }

  fn lift(event: PointerEvent) {
    if @held_pointer != event.id { return }
    @held_pointer = none
    workshop.end_stroke()
  }

  <div
    class="stage board"
    id="board"
    role="application"
    aria-label="Your screen"
    aria-describedby="cursor-place"
    tabindex="0"
    autofocus
    on.keydown.space.prevent={if not event.repeat { workshop.paint_at_cursor() }}
    on.keydown.enter={if not event.repeat { workshop.paint_at_cursor() }}
  >
    <svg
      viewBox="0 0 {width} {height}"
      aria-hidden="true"
      on.pointerdown={press(event)}
      on.pointermove={if @held_pointer == event.id { workshop.drag_to(square_under(event)) }}
      on.pointerup={lift(event)}
      on.pointercancel={lift(event)}
    >
      <Picture design={design}/>
      <Fixed spot={workshop.cursor} sprite={things.cursor} class="cursor"/>
    </svg>
    <p id="cursor-place" class="sr-only" aria-live="polite">
      "Column {workshop.cursor.x + 1}, row {workshop.cursor.y + 1}: {design.at(workshop.cursor).label}"
    </p>
  </div>
}

// A drag can leave the picture, so this may be a square that's off the screen.
fn square_under(event: PointerEvent) -> Spot {
  Spot {
    x: (event.x / event.width * F64(columns)).floor().to_int_clamped(-columns, 2 * columns),
    y: (event.y / event.height * F64(rows)).floor().to_int_clamped(-rows, 2 * rows),
  }
}

// Everything shows, whatever the phase.
view Picture(design: Design) {
  live layout = design.layout()
  live cliff = @layout.cliff
  live backdrop = scenery.backdrop(scenery.made_depth)
  live rock = scenery.rock(@cliff, scenery.made_depth, true)
  live cheese = @layout.start.cheese

  <Pixels sprite={@backdrop}/>
  <Pixels sprite={@rock} class="rock"/>
  <Pixels sprite={things.grid}/>
  <Ropes cliff={@cliff}/>
  for i, spot in all_spots key i {
    thing = design.at(spot)
    if thing is :air | :rock | :rope | :cheese { continue }
    <Fixed spot={spot} sprite={things.sprite_of(thing)} class={thing.name}/>
  }
  <Moving spot={@cheese.spot} class="cheese">
    <Pixels sprite={wheel(@cheese.phase, @cheese.spot.x)}/>
    <Facing side={@cheese.heading}><Pixels sprite={props.arrow} x={tile_size} y={3}/></Facing>
  </Moving>
}
