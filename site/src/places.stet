// Takes the player between the chase, the workshop and the bottom.
import ./checks { in_background }
import ./course { Course }
import ./ending
import ./game
import ./links
import ./rules/design { Design, bare_floor }
import ./rules/nights { Night }
import ./rules/screens { screens }
import ./rules/sketch { Draft }
import ./rules/verdict { judge }
import ./shelf { Id, Made }
import ./visits
import ./whereabouts { Request, Room }
import ./workshop

live request: Request? = if whereabouts.room is :waiting_for(request) { request } else { none }
live requested: Made? = if @request is some(request) { shelf.find(request.id) } else { none }

pub live is_playing = whereabouts.showing == :chase

// However a catch is left, it isn't there to come back to.
tested claim @is_playing or game.outcome != :caught

// The made screen that's being edited or played.
pub live current_id: Id? = if @is_playing { game.course.made_id() } else { workshop.made?.id }

// A drag has to end while its screen is still open, or it couldn't be undone.
fn go_to(room: Room) {
  workshop.end_stroke()
  whereabouts.enter(room)
}

pub fn play(course: Course) {
  come_back_to(course)
  visits.record(course)
}

// Unlike `play`, this is no choice of the player's, so a new tab doesn't follow it.
fn come_back_to(course: Course) {
  go_to(:chase)
  game.enter(course)
}

pub fn go_on_down(depth: Int) {
  if depth + 1 < screens.size { play(:night(Night.first(depth + 1))) } else { go_to_bottom() }
}

pub fn go_to_bottom() {
  if whereabouts.room == :bottom { return }
  go_to(:bottom)
  ending.begin()
}

pub fn go_to_workshop(id: Id) {
  go_to(:workshop(id))
  game.clear_notice()  // That also stops the search for a hint.
  workshop.begin(id)
}

pub fn start_new() {
  go_to_workshop(shelf.add(Draft { title: "", design: bare_floor }).id)
}

// A screen that's being edited or checked counts as the one in play.
pub fn remix() {
  original = workshop.made?.draft()
    else @requested?.draft()
    else Draft { title: game.course.title(), design: Design.copied(game.layout) }
  go_to_workshop(shelf.add(original).id)
}

pub fn choose(id: Id) { go_to(:waiting_for(Request { id, was_chosen: true })) }

task answer_link {
  restart on whereabouts.link

  draft = whereabouts.link else return
  :ready(ready) = await in_background(() => judge(draft.design)) else return links.refuse()
  made = shelf.all.first_where(other => other.draft() == draft) else shelf.add(draft)
  play(:made(made, ready))
}

// A link comes first, and the request is only answered if that's refused.
task answer_request {
  run while whereabouts.link is none
  restart on @request, @requested

  asked = @request else return
  made = @requested else return fall_back()
  match await checks.verdict_on(made) {
    :ready(ready) if asked.was_chosen => play(:made(made, ready))
    :ready(ready) => come_back_to(:made(made, ready))
    else => if asked.was_chosen { go_to_workshop(made.id) } else { fall_back() }
  }
}

// `game.enter` sees to a catch that's left for another screen, and this to one that's left for
// anything else.
task leave_catch {
  run while not @is_playing and game.outcome == :caught

  game.begin_again()
}

// These two also see a screen that's deleted in another tab.
task leave_deleted_edit {
  run while whereabouts.room is :workshop(_) and workshop.made is none

  fall_back()
}

// This doesn't move the player, who may be editing another screen by now, or be at the bottom.
task drop_deleted_chase {
  run while game.course.made_id() is some(id) and shelf.find(id) is none

  set_up_own_night()
}

// The made screen that the player was to see is gone, or isn't ready.
fn fall_back() {
  go_to(:chase)
  set_up_own_night()
}

fn set_up_own_night() {
  game.enter(:night(visits.own_place.night()))
  visits.leave_made()
}
