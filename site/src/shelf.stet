// The screens that the player has made or been sent, which the browser remembers.
//
// A made screen has six types, each of which adds to a Design or writes one down:
//
//     Design    the squares, and the cheese's phase and heading
//     Draft     a Design with a title, which is what Remix copies and a link gives
//     Version   a Design with the revision that made it, which is what Undo brings back
//     Made      a Version with a title and an id, which is one of Your screens
//     Sketch    a Draft as it's written down, which may be damaged until it's read back
//     Entry     a Made as it's written down: a Sketch and a revision, under its id
//
// None of them can be played. That takes a Ready, which rules/verdict.stet makes from a Design.
import json { Json }
import page
import storage
import ./bests
import ./bookmarks
import ./rules/design { Design }
import ./rules/merging { merged_entries }
import ./rules/nights { all_nights }
import ./rules/sketch { Draft, Sketch, Title }
import ./saving

pub type Id = Text where not it.has('/')

// Each edit makes a new revision, even if it paints what was there before. Only Undo and Redo bring
// an earlier one back.
pub data Version { revision: Text, design: Design }

pub fn Version.new(design: Design) -> Version { Version { revision: page.uuid(), design } }

pub data Made { key id: Id, title: Title, version: Version }

pub fn Made.draft(self) -> Draft { Draft { title: @title, design: @version.design } }

// A best and a chase belong to one revision of one screen, whatever its title. The design counts
// too, since a change by hand in the storage makes no new revision.
pub fn Made.key(self) -> Text {
  written = @draft().sketch()
  "{key_prefix(@id)}{@version.revision}/{written.phase.name}/{written.heading.name}/{written.squares}"
}

fn key_prefix(id: Id) -> Text { "made/{id}/" }

// So no two screens share a key, and forgetting one's records leaves every other's.
pub proof fn keys_are_apart(made: Made, id: Id) {
  claim if made.key() returns key { key.starts_with(key_prefix(id)) == (made.id == id) }
  claim no_night_has_a_made_key

  if made.key() returns key { first_slash_ends_the_id(key, made.id, id) }
}

proof fn first_slash_ends_the_id(key: Str, a: Id, b: Id) {
  claim if key.starts_with(key_prefix(a)) and key.starts_with(key_prefix(b)) { a == b }
}

const no_night_has_a_made_key: Bool = all_nights.all(night => not night.key().starts_with("made/"))

data Entry is Json { revision: Text, sketch: Sketch }

live slot = storage.slot("screens", Map<Text, Entry>(), from_text: read_entries)
live saved = saving.saver(@slot, "screens", Map<Text, Entry>(), read_entries, merged_entries<Entry>)

// Each entry is read by itself, so that a damaged one doesn't take the others with it.
fn read_entries(text: Str) -> Map<Text, Entry>? {
  var entries = Map<Text, Entry>()
  for id, written in try json.try_decode<Map<Text, json.RawJson>>(text) {
    if json.try_decode<Entry>(written.text()) is some(entry) { entries[id] = entry }
  }

  entries
}

pub live has_unsaved = @saved.has_unsaved
pub live all: List<Made> = @saved.value.keys().filter_map(id => find(id))

pub fn find(id: Str) -> Made? {
  entry = try @saved.value.get(id)
  draft = try entry.sketch.draft()
  version = Version { revision: entry.revision, design: draft.design }
  Made { id: try Id.of(id), title: draft.title, version }
}

pub fn add(draft: Draft) -> Made {
  made = Made { id: page.uuid(), title: draft.title, version: Version(draft.design) }
  save(made)
  made
}

pub fn save(made: Made) {
  entry = Entry { revision: made.version.revision, sketch: made.draft().sketch() }
  @saved.change(it => it[made.id] = entry)
}

pub fn remove(id: Id) {
  @saved.change(it => it.retain((other, _) => other != id))
  forget_records(id)
}

live ids = @saved.value.keys().filter_map(id => Id.of(id))
var earlier_ids: List<Id> = []

// A tab that deletes a screen can't reach the best and the chase that are waiting in this one. It
// drops the saved ones itself, and a save from here at the same moment could undo that.
task forget_deleted {
  restart on @ids

  for id in replace(edit @earlier_ids, @ids) {
    if not @saved.value.has(id) { forget_records(id, reach: :waiting_only) }
  }
}

pub fn forget_other_revisions(made: Made) { forget_records(made.id, kept: made.key()) }

// Drops a screen's bests and chases, apart from those whose key is `kept`.
fn forget_records(id: Id, kept: Text? = none, reach: saving.Reach = :storage) {
  prefix = key_prefix(id)
  bests.forget(key => key.starts_with(prefix) and key != kept, reach)
  bookmarks.forget(key => key.starts_with(prefix) and key != kept, reach)
}
