// Where a reload comes back to, and where a new tab opens.
import storage
import ./course { Course }
import ./progress { Place }
import ./saving

// This is the saved place as it would be played, which is night 1 if its own can't be.
live latest_place = {
  saved = progress.saved.value.latest_place
  Place.on(saved.night(), saved.made_id)
}

// Only a new tab starts from the latest place. After that it has its own, which outlasts a reload.
live slot = storage.slot("place", Place {}, area: :session, shows_notice: false)
pub var own_place = @slot.found else @latest_place

task keep_place {
  restart on @own_place, saving.retries

  if @slot.found != @own_place or @slot.has_failed { @slot.set(@own_place) }
}

// The player has chosen or played this screen.
pub fn record(course: Course) {
  place = match course {
    :night(night) => Place.on(night, none)
    :made(made, _) => Place.on(@own_place.night(), made.id)
  }

  @own_place = place

  // Even if there's no new place to save, there may be room by now for what's waiting.
  if place == @latest_place { return saving.retry_all() }
  progress.saved.change(it => it.latest_place = copy place)
}

// The player didn't ask to leave it, so a place that another tab has chosen since stays the latest.
pub fn leave_made() {
  left = @own_place.made_id.take() else return
  if @latest_place.made_id == left { progress.saved.change(it => it.latest_place.made_id = none) }
}
