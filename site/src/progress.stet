// What the browser remembers between visits.
import json { Json }
import storage
import ./rules/chase { Chase }
import ./rules/screens { Screen, screens }
import ./rules/turn { Move }

// Screens are saved by title, so that adding one doesn't move anybody's records.
data Progress { last_screen: Text = "", fewest_moves: Map<Text, Int> = Map() }
Progress is Json

live saved = storage.slot("progress", Progress {})

pub live last_depth = screens.find_where(screen => screen.title == @saved.value.last_screen) else 0

pub live caught_count = screens.count(screen => best(screen) is not none)
pub live par_count = screens.count(screen => best(screen) == screen.solution.size)
pub live has_reached_bottom = best(screens[screens.size - 1]) is not none

pub fn best(screen: Screen) -> Int? { @saved.value.fewest_moves.get(screen.title) }

pub fn record_visit(screen: Screen) { @saved.change(it => it.last_screen = screen.title) }

pub fn record_catch(screen: Screen, moves: Int) {
  @saved.change(it => {
    edit fewest = it.fewest_moves.get_or_insert(screen.title, moves)
    fewest = min(fewest, moves)
  })
}

pub data Bookmark { moves: List<Move> = [], turn: Int = 0 }
Bookmark is Json

// This is saved at every move, which is too often to say so if the storage is full.
live bookmarks = storage.slot("chases", Map<Text, Bookmark>(), shows_notice: false)

pub fn bookmark(screen: Screen) -> Bookmark { @bookmarks.value.get(screen.title) else Bookmark {} }

// A chase that's been won isn't kept, so that its screen can be played again.
pub fn record_chase(screen: Screen, chase: Chase) {
  @bookmarks.change(it => {
    it[screen.title] = if chase.now().outcome() == :caught {
      Bookmark {}
    } else {
      Bookmark { moves: chase.moves, turn: chase.turn }
    }
  })
}

live sound_setting = storage.slot("sound", true)

pub live has_sound = @sound_setting.value

pub fn toggle_sound() { @sound_setting.set(not @has_sound) }
