// What the browser remembers between visits.
import json { Json }
import storage
import ./course { Course }
import ./rules/merging { merged, merged_bests }
import ./rules/nights { Night }
import ./rules/screens { screens }
import ./saving

// The fifteen's keys are their titles, so that adding one doesn't move anybody's records.
// The three `last_` fields are the Place that was last chosen or played, in any tab.
data Progress {
  last_screen: Text = "",
  last_night: Int = 1,
  fewest_moves: Map<Text, Int> = Map(),
  last_made: Text? = none,
}

Progress is Json

live saved_slot = storage.slot("progress", Progress {})

live saved =
  saving.saver(@saved_slot, "progress", Progress {}, json.try_decode<Progress>, merged_progress)

// The place is taken whole from one tab, so that no screen is given another's night.
fn merged_progress(base: Progress, mine: Progress, theirs: Progress) -> Progress {
  place = merged(base.without_bests(), mine.without_bests(), theirs.without_bests())
  Progress {
    ..place,
    fewest_moves: merged_bests(base.fewest_moves, mine.fewest_moves, theirs.fewest_moves),
  }
}

fn Progress.without_bests(self) -> Progress { Progress { ..self, fewest_moves: Map() } }

pub live caught_count = screens.count(screen => best(screen.title) is not none)
pub live par_count = screens.count(screen => best(screen.title) == screen.solution.size)
pub live has_reached_bottom = best(screens[screens.size - 1].title) is not none

pub fn best(key: Str) -> Int? { @saved.value.fewest_moves.get(key) }

// `screen` is always one of the fifteen, and `made` is the id of a made screen that's in play.
data Place is Json { screen: Text = "", night: Int = 1, made: Text? = none }

fn place_on(night: Night, made: Text?) -> Place {
  Place { screen: night.screen().title, night: night.number, made }
}

// The save may have been written by hand, so its night isn't taken on trust.
fn night_of(screen: Str, number: Int) -> Night {
  depth = screens.find_where(other => other.title == screen) else return Night.first(0)
  Night.of(depth, number) else Night.first(depth)
}

live latest_place =
  place_on(night_of(@saved.value.last_screen, @saved.value.last_night), @saved.value.last_made)

// Only a new tab starts from the latest place. After that it has its own, which outlasts a reload.
live place_slot = storage.slot("place", Place {}, area: :session, shows_notice: false)
var own_place = @place_slot.found else @latest_place

pub live last_night = night_of(@own_place.screen, @own_place.night)
pub live last_made = @own_place.made

task keep_place {
  restart on @own_place, saving.retries

  if @place_slot.found != @own_place or @place_slot.has_failed { @place_slot.set(@own_place) }
}

// The player has chosen or played this screen.
pub fn record_visit(course: Course) {
  place = match course {
    :cliff(night) => place_on(night, none)
    :made(made, _) => place_on(@last_night, made.id)
  }

  @own_place = place

  // Even if there's no new place to save, there may be room by now for what's waiting.
  if place == @latest_place { return saving.retry_all() }
  @saved.change(it => {
    it.last_screen = place.screen
    it.last_night = place.night
    it.last_made = place.made
  })
}

// The player didn't ask to leave it, so a place that another tab has chosen since stays the latest.
pub fn leave_made() {
  left = @own_place.made.take() else return
  if @latest_place.made == left { @saved.change(it => it.last_made = none) }
}

pub fn record_catch(course: Course, moves: Int) {
  // No catch on a later night gets as far as the bests.
  proved require if course is :cliff(night) { night.number == 1 }

  key = course.key()
  @saved.change(it => {
    edit fewest = it.fewest_moves.get_or_insert(key, moves)
    fewest = min(fewest, moves)
  })
}

// Drops the bests whose keys match.
pub fn forget(is_dropped: pure fn(Str) -> Bool, reach: saving.Reach) {
  if not @saved.value.fewest_moves.any((key, _) => is_dropped(key)) { return }
  @saved.change(it => it.fewest_moves.retain((key, _) => not is_dropped(key)), reach: reach)
}
