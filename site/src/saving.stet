// Keeps the changes that couldn't be saved, and saves them once there's room.
//
// After a failed save, a `storage.slot` holds a value of its own. If another tab then saves, the
// slot doesn't follow it, and its `change` never saves again. So until a save works, this reads the
// storage itself, merges the two, and saves by `set`.
import json { Json }
import storage

// `mine` is `base`, which the storage has, with this tab's changes.
data Waiting<T> { base: T, mine: T }

// Whether a change is for the storage too, or only for what's waiting in this tab, if anything is.
pub type Reach = storage | waiting_only

// Each time that this goes up, whatever is waiting is tried again.
pub var retries = 0

pub fn retry_all() { @retries += 1 }

// `key`, `default` and `from_text` are the slot's own. The caller makes the slot, since Stet only
// checks that saves still open if it can see the key there. `merge` is from rules/merging.stet.
pub helper saver<T: Json + Equal + Copy + Owned>(
  slot: storage.slot<T>,
  key: Str,
  default: T,
  from_text: fn(Str) -> T?,
  merge: fn(T, T, T) -> T,
) {
  var waiting: Waiting<T>? = none

  // This doesn't save, since two tabs that save at the same moment can lose a change.
  live other_tabs = storage.watch(key, on.outside_change: catch_up())

  pub live value: T = if @waiting is some(waiting) { waiting.mine } else { slot.value }
  pub live has_unsaved = @waiting is some(waiting) and waiting.mine != waiting.base

  pub fn change(make_change: pure fn(edit T), reach: Reach = :storage) {
    if reach == :waiting_only { return change_waiting(make_change) }
    if @waiting is none {
      slot.change(make_change)
    } else {
      change_waiting(make_change)
      slot.set(@value)
    }

    if slot.has_failed {
      @waiting = Waiting { base: read_storage(), mine: slot.value }
    } else {
      @waiting = none
      retry_all()
    }
  }

  fn change_waiting(make_change: pure fn(edit T)) {
    catch_up()
    if edit @waiting is some(waiting) { make_change(edit waiting.mine) }
  }

  task try_again {
    restart on @retries

    if @has_unsaved {
      change(_ => {})
    }
  }

  fn catch_up() {
    earlier = @waiting else return
    theirs = read_storage()
    @waiting = Waiting { base: theirs, mine: merge(earlier.base, earlier.mine, theirs) }
  }

  fn read_storage() -> T {
    text = Storage.get(:local, key) else return default
    from_text(text) else default
  }
}
