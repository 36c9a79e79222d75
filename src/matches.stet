// Finds the items of a list that match another of its items, without comparing every pair.

// For each key, finds the first other position that has the same key.
pub fn find_matches<K: Key + Copy>(keys: [K?]) -> List<Size?> {
  claim result.size == keys.size
  claim every i in 0..keys.size {
    every j in 0..keys.size {
      if i != j and keys[i] is not none and keys[i] == keys[j] { result[i] is not none }
    }
  }

  claim every i, found in result {
    if found is some(j) {
      j != i and j < keys.size and keys[i] is not none and keys[i] == keys[j]
    }
  }

  var matches = List<Size?>.filled(keys.size, none), firsts = Map<K, Size>()
  for index, entry in keys {
    invariant every seen, first in firsts { first < index and keys[first] == seen }

    invariant every i in 0..index {
      if keys[i] is some(seen) {
        firsts.get(seen) is some(first)
          and (first == i or (matches[i] is not none and matches[first] is not none))
      }
    }

    key = entry else continue
    if firsts.get(key) is some(first) {
      matches[index] = first
      if matches[first] is none { matches[first] = index }
    } else {
      firsts[key] = index
    }
  }

  matches
}

// One choice of one variant, as a reader of some language meets it.
pub data Look {
  key: Text,    // This is the normalized value.
  shown: Text,  // This is its normalized translation, or `key` if it's shown as it was written.
}

// Two variants look alike if each of their choices means the same, or reads the same.
pub fn look_alike(first: [Look]?, second: [Look]?) -> Bool {
  (one, other) = (first else return false, second else return false)
  one.size == other.size and every at in 0..one.size {
    one[at].key == other[at].key or one[at].shown == other[at].shown
  }
}

spec fn is_noted(look: Look, firsts: Map<Str, Str>, ambiguous: Set<Str>) -> Bool {
  firsts.get(look.key) is some(first)
    and (first == look.shown or (ambiguous.has(first) and ambiguous.has(look.shown)))
}

spec fn covers(ambiguous: Set<Str>, one: [Look], other: [Look]) -> Bool {
  every at in 0..min(one.size, other.size) {
    if one[at].key == other[at].key and one[at].shown != other[at].shown {
      ambiguous.has(one[at].shown) and ambiguous.has(other[at].shown)
    }
  }
}

// Returns the texts that are shown for a value which is also shown another way, as when two aliases
// have different translations.
fn ambiguous_texts(rows: [[Look]?]) -> Set<Str> {
  claim every first in rows {
    every second in rows {
      if first is some(one) and second is some(other) { covers(result, one, other) }
    }
  }

  var firsts = Map<Str, Str>(), ambiguous = Set<Str>()
  for index, row in rows {
    looks = row else continue
    for at, look in looks {
      invariant every i in 0..index {
        if rows[i] is some(done) {
          every seen in done { is_noted(seen, firsts, ambiguous) }
        }
      }

      invariant every k in 0..at { is_noted(looks[k], firsts, ambiguous) }

      first = firsts.get_or_insert(look.key, look.shown)
      if first != look.shown {
        ambiguous.add(first)
        ambiguous.add(look.shown)
      }
    }
  }

  ambiguous
}

// Returns a label for each row. Rows that look alike have the same one, and few others do.
fn label_rows(rows: [[Look]?]) -> List<List<Str>?> {
  claim result.size == rows.size
  claim every i in 0..rows.size {
    every j in 0..rows.size {
      if look_alike(rows[i], rows[j]) { result[i] == result[j] }
    }
  }

  ambiguous = ambiguous_texts(rows)
  rows.map(row => (try row).map(look => if ambiguous.has(look.shown) {
    ""
  } else {
    look.shown[..]
  }))
}

// For each row, finds the first other one that looks like it. Looking alike isn't transitive, so
// labels can only narrow the search.
pub fn find_lookalikes(rows: [[Look]?]) -> List<Size?> {
  claim result.size == rows.size
  claim every i in 0..rows.size {
    every j in 0..rows.size {
      if i != j and look_alike(rows[i], rows[j]) { result[i] is not none }
    }
  }

  claim every i, found in result {
    if found is some(j) { j != i and j < rows.size and look_alike(rows[i], rows[j]) }
  }

  labels = label_rows(rows)
  groups = List.filled_by(rows.size, index => Size(index)).group_by(index => labels[index])
  List.filled_by(rows.size, index => {
    if rows[index] is none { return none }
    groups[labels[index]].first_where(
      other => other != index and look_alike(rows[index], rows[other])
    )
  })
}
