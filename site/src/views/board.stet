// The workshop's picture of a screen, which is painted on.
import browser
import ../art/cheese { wheel }
import ../art/pixels { tile_size }
import ../art/props
import ../art/scenery { height, width }
import ../art/things
import ../rules/cliff { Spot, all_spots, columns, rows }
import ../rules/design { Design }
import ../workshop
import ./drawing { Facing, Fixed, Moving, Pixels }
import ./scene { Ropes }

data Press { x: F64, y: F64, time: F64 }

const double_press_ms = 500.0
const double_press_pixels = 12.0

var last_button_press: Press? = none

// This hears a press on its way in, since a dialog keeps its presses from the page around it.
task follow_presses {
  document.on_pointerdown(
    press => if press.target?.as<Element>()?.closest("button") is not none {
      @last_button_press = Press { x: press.client_x, y: press.client_y, time: press.time_stamp }
    },
    capture: true,
  )
}

// A button that opens the workshop may lie where the picture then does, and a double click on it
// mustn't paint.
fn is_second_half(event: PointerEvent) -> Bool {
  first = @last_button_press else return false
  event.time_stamp - first.time < double_press_ms
    and max((event.client_x - first.x).abs(), (event.client_y - first.y).abs())
      < double_press_pixels
}

pub view Board(design: Design) {
  var held_pointer: Int? = none

  fn press(event: PointerEvent) {
    if event.button != 0 or is_second_half(event) { return }
    if @held_pointer is some(id) and id != event.id { return }
    @held_pointer = event.id
    workshop.begin_stroke(square_under(event))
  }

  fn lift(event: PointerEvent) {
    if @held_pointer != event.id { return }
    @held_pointer = none
    workshop.end_stroke()
  }

  <div
    class="stage board"
    id="board"
    role="application"
    aria-label="Your screen"
    aria-describedby="cursor-place"
    tabindex="0"
    autofocus
    on.keydown.space.prevent={if not event.repeat { workshop.paint_at_cursor() }}
    on.keydown.enter={if not event.repeat { workshop.paint_at_cursor() }}
  >
    <svg
      viewBox="0 0 {width} {height}"
      aria-hidden="true"
      on.pointerdown={press(event)}
      on.pointermove={if @held_pointer == event.id { workshop.drag_to(square_under(event)) }}
      on.pointerup={lift(event)}
      on.pointercancel={lift(event)}
    >
      <Picture design={design}/>
      <Fixed spot={workshop.cursor} sprite={things.cursor} class="cursor"/>
    </svg>
    <p id="cursor-place" class="sr-only" aria-live="polite">
      "Column {workshop.cursor.x + 1}, row {workshop.cursor.y + 1}: {design.at(workshop.cursor).label}"
    </p>
  </div>
}

// A drag can leave the picture, so this may be a square that's off the screen.
fn square_under(event: PointerEvent) -> Spot {
  Spot {
    x: (event.x / event.width * F64(columns)).floor().to_int_clamped(-columns, 2 * columns),
    y: (event.y / event.height * F64(rows)).floor().to_int_clamped(-rows, 2 * rows),
  }
}

// Everything shows, whatever the phase.
view Picture(design: Design) {
  live layout = design.layout()
  live cliff = @layout.cliff
  live backdrop = scenery.backdrop(scenery.made_depth)
  live rock = scenery.rock(@cliff, scenery.made_depth, true)
  live cheese = @layout.start.cheese

  <Pixels sprite={@backdrop}/>
  <Pixels sprite={@rock} class="rock"/>
  <Pixels sprite={things.grid}/>
  <Ropes cliff={@cliff}/>
  for i, spot in all_spots key i {
    thing = design.at(spot)
    if thing is :air | :rock | :rope | :cheese { continue }
    <Fixed spot={spot} sprite={things.sprite_of(thing)} class={thing.name}/>
  }
  <Moving spot={@cheese.spot} class="cheese">
    <Pixels sprite={wheel(@cheese.phase, @cheese.spot.x)}/>
    <Facing side={@cheese.heading}><Pixels sprite={props.arrow} x={tile_size} y={3}/></Facing>
  </Moving>
}
