// Each screen's chase, as the browser remembers it, under its `Course.key`.
import json { Json }
import storage
import ./rules/chase { Chase }
import ./rules/merging { merged_entries }
import ./rules/turn { Move }
import ./saving

pub data Bookmark { moves: List<Move> = [], turn: Int = 0 }
Bookmark is Json

// This is saved at every move, which is too often to say so if the storage is full.
live slot = storage.slot("chases", Map<Text, Bookmark>(), shows_notice: false)

live saved = saving.saver(
  @slot,
  "chases",
  Map<Text, Bookmark>(),
  json.try_decode<Map<Text, Bookmark>>,
  merged_entries<Bookmark>,
)

pub fn find(key: Str) -> Bookmark { @saved.value.get(key) else Bookmark {} }

// A chase that's been won isn't kept, so that its screen can be played again.
pub fn record(key: Str, chase: Chase) {
  @saved.change(it => {
    it[key] = if chase.now().outcome() == :caught {
      Bookmark {}
    } else {
      Bookmark { moves: chase.moves, turn: chase.turn }
    }
  })
}

pub fn forget(is_dropped: pure fn(Str) -> Bool, reach: saving.Reach) {
  if not @saved.value.any((key, _) => is_dropped(key)) { return }
  @saved.change(it => it.retain((key, _) => not is_dropped(key)), reach: reach)
}
