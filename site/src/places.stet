// Takes the player between the chase, the workshop and the bottom.
import ./checks
import ./course { Course }
import ./ending
import ./game
import ./links
import ./rules/design { Design, bare_floor }
import ./rules/nights { Night }
import ./rules/screens { screens }
import ./rules/sketch { Draft }
import ./shelf { Id, Made }
import ./visits
import ./workshop

// A made screen that's to be played if it's ready. Either it was chosen from the list, or it was in
// play before a reload.
data Request { id: Text, was_chosen: Bool }

var request: Request? = visits.own_place.made_id.map(id => Request { id, was_chosen: false })

live requested: Made? = if @request is some(request) { shelf.find(request.id) } else { none }

pub live is_waiting = @request is not none or links.is_checking
pub live is_playing = not (@is_waiting or workshop.is_open or ending.is_showing)

// However a catch is left, it isn't there to come back to.
tested claim @is_playing or game.outcome != :caught

// The made screen that's being edited or played.
pub live current_id: Id? = if @is_playing { game.course.made_id() } else { workshop.made?.id }

fn leave() {
  @request = none
  links.abandon()
  workshop.close()
  ending.leave()
}

pub fn play(course: Course) {
  leave()
  game.enter(course)
  visits.record(course)
}

pub fn go_on_down(depth: Int) {
  if depth + 1 < screens.size { play(:cliff(Night.first(depth + 1))) } else { go_to_bottom() }
}

// Unlike `play`, this is no choice of the player's, so a new tab doesn't follow it.
fn come_back_to(course: Course) {
  leave()
  game.enter(course)
}

fn fall_back() {
  come_back_to(:cliff(visits.own_place.night()))
  visits.leave_made()
}

pub fn choose(id: Id) {
  leave()
  @request = Request { id, was_chosen: true }
}

// A link comes first, and the request is only answered if that's refused.
task answer_request {
  run while not links.is_checking
  restart on @request, @requested

  asked = @request else return
  made = @requested else return fall_back()
  match await checks.verdict_on(made) {
    :ready(ready) if asked.was_chosen => play(:made(made, ready))
    :ready(ready) => come_back_to(:made(made, ready))
    else => if asked.was_chosen { go_to_workshop(made.id) } else { fall_back() }
  }
}

task leave_catch {
  run while not @is_playing and game.outcome == :caught

  game.set_aside()
}

pub fn go_to_bottom() {
  if ending.is_showing { return }
  leave()
  ending.begin()
}

pub fn go_to_workshop(id: Id) {
  leave()
  game.set_aside()
  workshop.open(id)
}

pub fn start_new() {
  go_to_workshop(shelf.add(Draft { title: "", design: bare_floor }).id)
}

// A screen that's being edited or checked counts as the one in play.
pub fn remix() {
  original = workshop.made?.draft()
    else @requested?.draft()
    else Draft { title: game.course.title(), design: Design.copied(game.layout) }
  go_to_workshop(shelf.add(original).id)
}

// These two also see a screen that's deleted in another tab.
task leave_deleted_edit {
  run while workshop.is_open and workshop.made is none

  fall_back()
}

task leave_deleted_chase {
  run while game.course.made_id() is some(id) and shelf.find(id) is none

  game.enter(:cliff(visits.own_place.night()))
  visits.leave_made()
}
