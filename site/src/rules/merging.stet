// How a tab's unsaved changes are joined to what other tabs have saved since. In each function,
// `base` is what the storage had, `mine` is what this tab made of that, and `theirs` is what the
// storage has now.

// A change that's waiting gives way to one that's been saved.
pub fn merged<T: Equal + Copy + Owned>(base: T, mine: T, theirs: T) -> T {
  if theirs == base { mine } else { theirs }
}

pub fn merged_entries<V: Equal + Copy + Owned>(
  base: Map<Text, V>,
  mine: Map<Text, V>,
  theirs: Map<Text, V>,
) -> Map<Text, V> {
  // Nothing that another tab saved or deleted is undone.
  claim every key: Text {
    if theirs.get(key) != base.get(key) { result.get(key) == theirs.get(key) }
  }

  // Every other entry is as this tab left it.
  claim every key: Text {
    if theirs.get(key) == base.get(key) { result.get(key) == mine.get(key) }
  }

  var joined = copy theirs
  joined.retain((key, value) => mine.has(key) or base.get(key) != value)
  for key, value in mine {
    if theirs.get(key) == base.get(key) { joined[key] = value }
  }

  joined
}

// If both tabs have a best for a screen, the better is kept.
pub fn merged_bests(
  base: Map<Text, Int>,
  mine: Map<Text, Int>,
  theirs: Map<Text, Int>,
) -> Map<Text, Int> {
  claim every key: Text {
    match (mine.get(key), theirs.get(key)) {
      (some(my_best), some(their_best)) => result.get(key) == min(my_best, their_best)
      // A best that only one has is kept if it's new, and not if the other deleted it.
      (some(my_best), none) => result.get(key) == if base.has(key) { none } else { some(my_best) }
      (none, some(their_best)) => result.get(key)
        == if base.get(key) == their_best { none } else { some(their_best) }
      (none, none) => not result.has(key)
    }
  }

  var joined = merged_entries(base, mine, theirs)
  for key, my_best in mine {
    if theirs.get(key) is some(their_best) { joined[key] = min(my_best, their_best) }
  }

  joined
}
