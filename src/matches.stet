// Finds the items of a list that match another of its items, without comparing every pair.

// For each key, finds the first other position that has the same key.
pub fn find_matches<K: Key + Copy>(keys: [K?]) -> List<Size?> {
  claim result.size == keys.size
  claim every i in 0..keys.size {
    every j in 0..keys.size {
      if i != j and keys[i] is not none and keys[i] == keys[j] { result[i] is not none }
    }
  }

  var matches = List<Size?>.filled(keys.size, none), firsts = Map<K, Size>()
  for index, entry in keys {
    invariant every i in 0..index {
      if keys[i] is some(seen) {
        firsts.get(seen) is some(first)
          and (first == i or (matches[i] is not none and matches[first] is not none))
      }
    }

    key = entry else continue
    if firsts.get(key) is some(first) {
      matches[index] = first
      if matches[first] is none { matches[first] = index }
    } else {
      firsts[key] = index
    }
  }

  matches
}

// One choice of one variant, as a reader of some language meets it.
pub data Look {
  key: Text,    // This is the normalized value.
  shown: Text,  // This is its normalized translation, or `key` if it's shown as it was written.
}

// Two variants look alike if each of their choices means the same, or reads the same.
pub fn look_alike(first: [Look], second: [Look]) -> Bool {
  first.size == second.size and every at in 0..first.size {
    first[at].key == second[at].key or first[at].shown == second[at].shown
  }
}

// Returns the texts that are shown for a value which is also shown another way, as when two aliases
// have different translations.
fn ambiguous_texts(rows: [[Look]?]) -> Set<Str> {
  var firsts = Map<Str, Str>(), ambiguous = Set<Str>()
  for row in rows {
    for look in (row else continue) {
      first = firsts.get_or_insert(look.key, look.shown)
      if first != look.shown {
        ambiguous.add(first)
        ambiguous.add(look.shown)
      }
    }
  }

  ambiguous
}

// For each row, finds the first other one that looks like it. Looking alike isn't transitive, so no
// key can decide it. But rows that do look alike are shown alike, apart from their ambiguous texts.
pub fn find_lookalikes(rows: [[Look]?]) -> List<Size?> {
  ambiguous = ambiguous_texts(rows)
  var groups = Map<List<Str>, List<Size>>()
  for index, row in rows {
    label =
      (row else continue).map(look => if ambiguous.has(look.shown) { "" } else { look.shown[..] })
    groups.get_or_insert(label, []).push(index)
  }

  var matches = List<Size?>.filled(rows.size, none)
  for _, group in groups {
    for index in group {
      matches[index] = group.first_where(
        other => other != index
          and rows[index] is some(own)
          and rows[other] is some(theirs)
          and look_alike(own, theirs)
      )
    }
  }

  matches
}
