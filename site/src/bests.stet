// The fewest moves in which each screen has been won, under its `Course.key`. The fifteen's keys
// are their titles, so that adding one doesn't move anybody's records.
import ./course { Course }
import ./progress
import ./rules/screens { screens }
import ./saving

pub live caught_count = screens.count(screen => find(screen.title) is not none)
pub live par_count = screens.count(screen => find(screen.title) == screen.solution.size)
pub live has_reached_bottom = find(screens[screens.size - 1].title) is not none

pub fn find(key: Str) -> Int? { progress.saved.value.bests.get(key) }

pub fn record_catch(course: Course, moves: Int) {
  // No catch on a later night gets as far as the bests.
  proved require if course is :night(night) { night.number == 1 }

  key = course.key()
  progress.saved.change(it => {
    edit fewest = it.bests.get_or_insert(key, moves)
    fewest = min(fewest, moves)
  })
}

pub fn forget(is_dropped: pure fn(Str) -> Bool, reach: saving.Reach) {
  if not progress.saved.value.bests.any((key, _) => is_dropped(key)) { return }
  progress.saved.change(it => it.bests.retain((key, _) => not is_dropped(key)), reach: reach)
}
