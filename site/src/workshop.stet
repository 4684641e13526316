// The screen that's being edited, and what its maker can do to it. Each edit goes straight to the
// shelf, so there's no copy here to lose.
import ./rules/cliff { Spot }
import ./rules/design { Design, Refusal, Thing, squares_toward }
import ./shelf { Id, Made, Version }

// A click or a drag that's under way.
data Stroke { before: Version, last: Spot }

pub var is_open = false
pub var tool = Thing.rock
pub var refusal: Refusal? = none
var last_opened: Id? = none
var stroke: Stroke? = none

pub live made: Made? = if @is_open and @last_opened is some(id) { shelf.find(id) } else { none }

pub fn open(id: Id) {
  end_stroke()
  @last_opened = id
  @is_open = true
  @refusal = none
}

pub fn close() {
  end_stroke()
  @is_open = false
}

pub fn pick_up(thing: Thing) {
  end_stroke()
  @tool = thing
}

pub fn begin_stroke(spot: Spot) {
  end_stroke()
  current = @made else return
  @stroke = Stroke { before: current.version, last: spot }
  @refusal = none
  paint([spot])
}

pub fn drag_to(spot: Spot) {
  so_far = @stroke else return
  @stroke = Stroke { ..so_far, last: spot }
  paint(squares_toward(so_far.last, spot))
}

pub fn end_stroke() { @stroke = none }

fn paint(spots: [Spot]) {
  (some(current), some(so_far)) = (@made, @stroke) else return
  var painted = current.version.design
  for spot in spots.filter(square => square.is_on_screen()) {
    // A piece is carried, and doesn't wipe out the squares that it passes over.
    var attempt = if @tool.is_piece() { so_far.before.design } else { painted }
    if attempt.paint(spot, @tool) is some(reason) {
      @refusal = reason
      continue
    }

    painted = attempt
    if @tool.is_piece() { @refusal = none }
  }

  if painted == current.version.design { return }
  save(current, if painted == so_far.before.design { so_far.before } else { Version(painted) })
}

fn save(current: Made, version: Version) { shelf.save(Made { ..current, version }) }
