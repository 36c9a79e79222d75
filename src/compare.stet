// Compares a family's variants with one another, in one market.
import ./family { Attribute, category_attribute }
import ./finding { Conflict }
import ./language { Language }
import ./profile { Combination, Profile, Reading }

// For each key, finds the first other position that has the same key.
fn find_matches<K: Key + Copy>(keys: [K?]) -> List<Size?> {
  claim result.size == keys.size
  claim every i in 0..keys.size {
    every j in 0..keys.size {
      if i != j and keys[i] is not none and keys[i] == keys[j] { result[i] is not none }
    }
  }

  var matches = List<Size?>.filled(keys.size, none), firsts = Map<K, Size>()
  for index, entry in keys {
    key = entry else continue
    if firsts.get(key) is some(first) {
      matches[index] = first
      if matches[first] is none { matches[first] = index }
    } else {
      firsts[key] = index
    }
  }

  matches
}

// Returns the commonest value among the variants that aren't outsiders. The earliest wins a tie.
fn commonest(profiles: [Profile], outsiders: [Conflict?], attribute: Str) -> Reading? {
  var tallies = Map<Text, (Reading, Int)>()
  for index, profile in profiles {
    if outsiders[index] is none and profile.identity.get(attribute) is some(reading) {
      tallies.get_or_insert_by(reading.key, () => (reading, 0)).1 += 1
    }
  }

  tallies.values().min_by(tally => -tally.1).map(tally => tally.0)
}

// Narrows the family to one listing, an attribute at a time, beginning with the category. A vote on
// each attribute by the whole family could choose a mix of values that no variant has.
fn find_outsiders(profiles: [Profile]) -> List<Conflict?> {
  var attributes = Set<Attribute>()
  for profile in profiles {
    for attribute, _ in profile.identity { attributes.add(attribute) }
  }

  var outsiders = List<Conflict?>.filled(profiles.size, none)
  for attribute in attributes.keys().sorted_by(name => (name != category_attribute, name[..])) {
    listed = commonest(profiles, outsiders, attribute) else continue
    for index, profile in profiles {
      own = profile.identity.get(attribute) else continue
      if outsiders[index] is none and own.key != listed.key {
        outsiders[index] = :outsider(attribute, own.text, listed.text)
      }
    }
  }

  outsiders
}

// The variants that belong together. An outsider clashes with none of them, so that a vest that's
// in the wrong family doesn't block the jacket of its size.
type Listing { profiles: [Profile], outsiders: List<Conflict?> }

fn Listing.clashes<K: Key + Copy>(self, key: fn(Profile) -> K?) -> List<Size?> {
  find_matches(List.filled_by(@profiles.size, index => {
    if @outsiders[index] is none { key(@profiles[index]) } else { none }
  }))
}

// Returns each variant's conflicts, in the order of the profiles.
pub fn find_conflicts(profiles: [Profile], languages: [Language]) -> List<List<Conflict>> {
  listing = Listing { profiles, outsiders: find_outsiders(profiles) }
  twins = listing.clashes(profile => profile.choices)
  var conflicts = List.filled(profiles.size, List<Conflict>())
  for index in 0..profiles.size {
    if listing.outsiders[index] is some(outsider) { conflicts[index].push(outsider) }
    if twins[index] is some(other) { conflicts[index].push(:twin(profiles[other].sku, none)) }
  }

  for language in languages {
    for index, clash in listing.clashes(profile => profile.translated_choices.get(language)) {
      if clash is some(other) and twins[index] is none {
        conflicts[index].push(:twin(profiles[other].sku, language))
      }
    }
  }

  for attribute in Set.of(profiles.flat_map(profile => profile.identifiers.keys())) {
    for index, clash in listing.clashes(profile => profile.identifiers.get(attribute)) {
      if clash is some(other) {
        conflicts[index].push(:repeated(attribute, profiles[other].sku))
      }
    }
  }

  conflicts
}
