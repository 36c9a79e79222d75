// Compares a family's variants with one another, in one market.
import ./family { Attribute, category_attribute }
import ./finding { Conflict }
import ./language { Language }
import ./matches { Look, find_lookalikes, find_matches }
import ./profile { Profile, Reading, reading_of }

// Returns the commonest value among the variants that aren't outsiders. The earliest wins a tie.
fn commonest(profiles: [Profile], outsiders: [Conflict?], attribute: Str) -> Reading? {
  claim if result is none {
    every i in 0..profiles.size {
      outsiders.get(i) is some(some(_)) or reading_of(profiles[i].identity, attribute) is none
    }
  }

  var tallies = Map<Text, (Reading, Int)>()
  for index, profile in profiles {
    invariant tallies.size > 0 or every i in 0..index {
      outsiders.get(i) is some(some(_)) or reading_of(profiles[i].identity, attribute) is none
    }

    if outsiders[index] is none and reading_of(profile.identity, attribute) is some(reading) {
      tallies.get_or_insert_by(reading.key, () => (reading, 0)).1 += 1
    }
  }

  tallies.values().min_by(tally => -tally.1).map(tally => tally.0)
}

// Whether two variants have the same value for an attribute of their identity, if both have one.
pub spec fn agree_on(first: Profile, second: Profile, attribute: Str) -> Bool {
  if reading_of(first.identity, attribute) is some(one)
      and reading_of(second.identity, attribute) is some(other) {
    one.key == other.key
  } else {
    true
  }
}

spec fn members_agree(profiles: [Profile], outsiders: [Conflict?], attribute: Str) -> Bool {
  outsiders.size == profiles.size and every i in 0..profiles.size {
    every j in 0..profiles.size {
      if outsiders[i] is none and outsiders[j] is none {
        agree_on(profiles[i], profiles[j], attribute)
      }
    }
  }
}

fn exclude_minority(profiles: [Profile], edit outsiders: List<Conflict?>, attribute: Str) {
  require outsiders.size == profiles.size
  claim members_agree(profiles, outsiders, attribute)
  claim every i in 0..profiles.size {
    if outsiders[i] is none { (old outsiders)[i] is none }
  }

  listed = commonest(profiles, outsiders, attribute) else return
  for index, profile in profiles {
    own = reading_of(profile.identity, attribute) else continue
    if outsiders[index] is none and own.key != listed.key {
      outsiders[index] = :outsider(attribute, own.text, listed.text)
    }
  }
}

// Returns the category, and then the other attributes that have to be the same, by name.
fn voting_order(profiles: [Profile]) -> List<Attribute> {
  claim every profile in profiles {
    every reading in profile.identity { result.has(reading.attribute) }
  }

  var attributes = Set<Attribute>()
  for done, profile in profiles {
    invariant every i in 0..done {
      every reading in profiles[i].identity { attributes.has(reading.attribute) }
    }

    attributes.extend(profile.identity.map(reading => reading.attribute))
  }

  attributes.keys().sorted_by(name => (name != category_attribute, name[..]))
}

// Narrows the family to one listing, an attribute at a time. A vote on each attribute by the whole
// family could choose a mix of values that no variant has.
fn find_outsiders(profiles: [Profile]) -> List<Conflict?> {
  claim result.size == profiles.size
  claim every attribute: Attribute { members_agree(profiles, result, attribute) }

  attributes = voting_order(profiles)
  var outsiders = List<Conflict?>.filled(profiles.size, none)
  for done, attribute in attributes {
    invariant every k in 0..done { members_agree(profiles, outsiders, attributes[k]) }

    exclude_minority(profiles, edit outsiders, attribute)
  }

  outsiders
}

// The variants that belong together. An outsider clashes with none of them, so that a vest that's
// in the wrong family doesn't block the jacket of its size.
type Listing { profiles: [Profile], outsiders: List<Conflict?> }

fn Listing.clashes<K: Key + Copy>(self, key: pure fn(Profile) -> K?) -> List<Size?> {
  find_matches(List.filled_by(@profiles.size, index => {
    if @outsiders[index] is none { key(@profiles[index]) } else { none }
  }))
}

// `language` is a position among the market's languages.
fn Listing.lookalikes(self, language: Size) -> List<Size?> {
  var rows = List<[Look]?>()
  for index, profile in @profiles {
    rows.push(
      if @outsiders[index] is none and profile.looks.get(language) is some(some(looks)) {
        looks[..]
      } else {
        none
      }
    )
  }

  find_lookalikes(rows)
}

// Returns each variant's twins in translation, and its repeated identifiers.
fn Listing.other_conflicts(self, twins: [Size?], languages: [Language]) -> List<List<Conflict>> {
  var conflicts = List.filled(@profiles.size, List<Conflict>())
  for position, language in languages {
    for index, clash in @lookalikes(position) {
      if clash is some(other) and twins[index] is none {
        conflicts[index].push(:twin(@profiles[other].sku, language))
      }
    }
  }

  for attribute in Set.of(
    @profiles.flat_map(profile => profile.identifiers.map(reading => reading.attribute))
  ) {
    for index, clash in @clashes(profile => reading_of(profile.identifiers, attribute)?.key) {
      if clash is some(other) {
        conflicts[index].push(:repeated(attribute, @profiles[other].sku))
      }
    }
  }

  conflicts
}

// Returns each variant's conflicts, in the order of the profiles.
pub fn find_conflicts(profiles: [Profile], languages: [Language]) -> List<List<Conflict>> {
  claim result.size == profiles.size
  claim every i in 0..profiles.size {
    every j in 0..i {
      if result[i].is_empty() and result[j].is_empty() {
        (profiles[i].choices is none or profiles[i].choices != profiles[j].choices)
          and every attribute: Attribute { agree_on(profiles[i], profiles[j], attribute) }
      }
    }
  }

  listing = Listing { profiles, outsiders: find_outsiders(profiles) }
  twins = listing.clashes(profile => profile.choices)
  var conflicts = listing.other_conflicts(twins, languages)
  for index in 0..profiles.size {
    invariant every i in 0..index {
      if conflicts[i].is_empty() { listing.outsiders[i] is none and twins[i] is none }
    }

    if listing.outsiders[index] is some(outsider) { conflicts[index].push(outsider) }
    if twins[index] is some(other) { conflicts[index].push(:twin(profiles[other].sku, none)) }
  }

  conflicts
}
