// The screen that's being edited, and what its maker can do to it. Each edit goes straight to the
// shelf, so there's no copy here to lose.
import extra/undo { History }
import ./rules/cliff { Side, Spot, columns, rows }
import ./rules/design { Design, Refusal, Thing, squares_toward }
import ./rules/phase { Phase }
import ./rules/sketch { max_title_chars }
import ./shelf { Id, Made, Version }
import ./whereabouts

// A click or a drag that's under way.
data Stroke { before: Version, last: Spot }

pub var tool = Thing.rock
pub var cursor = Spot { x: columns / 2, y: rows / 2 }
pub var refusal: Refusal? = none
var stroke: Stroke? = none
var history = History<Version>.new(max_steps: 1 << 48)  // That's more than a list can hold.

// The screen that the history is of, and the revision that it leads up to.
var last_opened: Id? = none
var known_revision: Text? = none

pub live made: Made? = if whereabouts.room is :workshop(id) { shelf.find(id) } else { none }
pub live can_undo = @history.can_undo()
pub live can_redo = @history.can_redo()

// If another tab has edited this screen, Undo mustn't erase its work.
task follow_other_tabs {
  restart on @made

  current = @made else return
  if current.version.revision == @known_revision { return }
  @known_revision = current.version.revision
  @stroke = none
  @history.clear()
}

// The player has come to the workshop, to edit this screen.
pub fn begin(id: Id) {
  if id != @last_opened { @history.clear() }
  @last_opened = id
  @refusal = none
}

pub fn pick_up(thing: Thing) {
  end_stroke()
  @tool = thing
}

pub fn clear_refusal() { @refusal = none }

pub fn move_cursor(spot: Spot) {
  if spot.is_on_screen() { @cursor = spot }
}

pub fn paint_at_cursor() {
  begin_stroke(@cursor)
  end_stroke()
}

pub fn begin_stroke(spot: Spot) {
  current = begin_edit() else return
  @stroke = Stroke { before: current.version, last: spot }
  paint([spot])
}

pub fn drag_to(spot: Spot) {
  so_far = @stroke else return
  @stroke = Stroke { ..so_far, last: spot }
  paint(squares_toward(so_far.last, spot))
}

pub fn end_stroke() {
  (some(ended), some(current)) = (@stroke.take(), @made) else return
  if current.version != ended.before { remember(Made { ..current, version: ended.before }) }
}

// `spots` are the squares that the stroke has just passed over, on the screen or off it.
fn paint(spots: [Spot]) {
  (some(current), some(so_far), some(latest)) = (@made, @stroke, spots.last()) else return
  on_screen = spots.filter(spot => spot.is_on_screen())
  if on_screen.last() is some(spot) { @cursor = spot }
  painted = if @tool.is_piece() {
    carry(so_far.before.design, latest)
  } else {
    brush(current.version.design, on_screen)
  }

  if painted == current.version.design { return }
  save(current, if painted == so_far.before.design { so_far.before } else { Version(painted) })
}

// A brush paints each square that it can, and a refusal stands for the rest of its stroke.
fn brush(take design: Design, spots: [Spot]) -> Design {
  for spot in spots {
    if design.paint(spot, @tool) is some(reason) { @refusal = reason }
  }

  design
}

// A piece goes straight from where the stroke found it, or stays there if it can't go to `spot`.
fn carry(take before: Design, spot: Spot) -> Design {
  @refusal = if spot.is_on_screen() { before.paint(spot, @tool) } else { none }
  before
}

pub fn set_cheese(phase: Phase, heading: Side) {
  current = begin_edit() else return
  var turned = copy current.version.design
  turned.phase = phase
  turned.heading = heading
  if turned == current.version.design { return }
  remember(current)
  save(current, Version(turned))
}

pub fn undo_edit() {
  current = begin_edit() else return
  var version = copy current.version
  if @history.undo(edit version) { save(current, version) }
}

pub fn redo_edit() {
  current = begin_edit() else return
  var version = copy current.version
  if @history.redo(edit version) { save(current, version) }
}

pub fn rename(title: Str) {
  current = @made else return
  shelf.save(Made { ..current, title: title.first_chars(max_title_chars) })
}

// A key can come in the middle of a drag, and ends it.
fn begin_edit() -> Made? {
  end_stroke()
  @refusal = none
  @made
}

// Once a new history begins, no Undo can reach the records of an earlier one's revisions.
fn remember(before: Made) {
  if not (@can_undo or @can_redo) { shelf.forget_other_revisions(before) }
  @history.record(before.version)
}

fn save(current: Made, version: Version) {
  @known_revision = version.revision
  shelf.save(Made { ..current, version })
}
