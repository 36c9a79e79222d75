// Compares a family's variants with one another, in one market.
import ./family { Attribute, category_attribute }
import ./finding { Conflict }
import ./language { Language }
import ./matches { Look, find_lookalikes, find_matches, look_alike }
import ./profile { Profile, Reading, reading_of }

// Returns the commonest value among the variants that aren't outsiders. The earliest wins a tie.
fn commonest(profiles: [Profile], outsiders: [Conflict?], attribute: Str) -> Reading? {
  claim if result is none {
    every i in 0..profiles.size {
      outsiders.get(i) is some(some(_)) or reading_of(profiles[i].identity, attribute) is none
    }
  }

  claim if result is some(winner) {
    any profile in profiles { reading_of(profile.identity, attribute)?.key == winner.key }
  }

  var tallies = Map<Text, (Reading, Int)>()
  for index, profile in profiles {
    invariant tallies.size > 0 or every i in 0..index {
      outsiders.get(i) is some(some(_)) or reading_of(profiles[i].identity, attribute) is none
    }

    invariant every _, tally in tallies {
      any voter in profiles { reading_of(voter.identity, attribute)?.key == tally.0.key }
    }

    if outsiders[index] is none and reading_of(profile.identity, attribute) is some(reading) {
      tallies.get_or_insert_by(reading.key, () => (reading, 0)).1 += 1
    }
  }

  tallies.values().min_by(tally => -tally.1).map(tally => tally.0)
}

// Whether two variants have the same value for an attribute of their identity, if both have one.
pub spec fn agree_on(first: Profile, second: Profile, attribute: Str) -> Bool {
  if reading_of(first.identity, attribute) is some(one)
      and reading_of(second.identity, attribute) is some(other) {
    one.key == other.key
  } else {
    true
  }
}

pub spec fn are_one_product(first: Profile, second: Profile) -> Bool {
  every attribute: Attribute { agree_on(first, second, attribute) }
}

spec fn members_agree(profiles: [Profile], outsiders: [Conflict?], attribute: Str) -> Bool {
  outsiders.size == profiles.size and every i in 0..profiles.size {
    every j in 0..profiles.size {
      if outsiders[i] is none and outsiders[j] is none {
        agree_on(profiles[i], profiles[j], attribute)
      }
    }
  }
}

// Whether each outsider disagrees with some variant.
spec fn outsiders_disagree(profiles: [Profile], outsiders: [Conflict?]) -> Bool {
  outsiders.size == profiles.size and every i in 0..profiles.size {
    outsiders[i] is none
      or any j in 0..profiles.size { not are_one_product(profiles[i], profiles[j]) }
  }
}

fn exclude_minority(profiles: [Profile], edit outsiders: List<Conflict?>, attribute: Str) {
  require outsiders.size == profiles.size
  claim members_agree(profiles, outsiders, attribute)
  claim every i in 0..profiles.size {
    if outsiders[i] is none { (old outsiders)[i] is none }
  }

  claim if outsiders_disagree(profiles, old outsiders) { outsiders_disagree(profiles, outsiders) }

  listed = commonest(profiles, outsiders, attribute) else return
  for index, profile in profiles {
    own = reading_of(profile.identity, attribute) else continue
    if outsiders[index] is none and own.key != listed.key {
      outsiders[index] = :outsider(attribute, own.text, listed.text)
    }
  }
}

// Returns the category, and then the other attributes that have to be the same, by name.
fn voting_order(profiles: [Profile]) -> List<Attribute> {
  claim every profile in profiles {
    every reading in profile.identity { result.has(reading.attribute) }
  }

  var attributes = Set<Attribute>()
  for done, profile in profiles {
    invariant every i in 0..done {
      every reading in profiles[i].identity { attributes.has(reading.attribute) }
    }

    attributes.extend(profile.identity.map(reading => reading.attribute))
  }

  attributes.keys().sorted_by(name => (name != category_attribute, name[..]))
}

// Narrows the family to one listing, an attribute at a time. A vote on each attribute by the whole
// family could choose a mix of values that no variant has.
fn find_outsiders(profiles: [Profile]) -> List<Conflict?> {
  claim result.size == profiles.size
  claim every attribute: Attribute { members_agree(profiles, result, attribute) }
  claim outsiders_disagree(profiles, result)

  attributes = voting_order(profiles)
  var outsiders = List<Conflict?>.filled(profiles.size, none)
  for done, attribute in attributes {
    invariant every k in 0..done { members_agree(profiles, outsiders, attributes[k]) }

    exclude_minority(profiles, edit outsiders, attribute)
  }

  outsiders
}

pub spec fn have_same_choices(first: Profile, second: Profile) -> Bool {
  first.choices is not none and first.choices == second.choices
}

// `language` is a position among the market's languages.
pub spec fn look_alike_in(first: Profile, second: Profile, language: Int) -> Bool {
  first.looks.get(language) is some(some(one))
    and second.looks.get(language) is some(some(other))
    and look_alike(one, other)
}

pub spec fn have_same_identifier(first: Profile, second: Profile, attribute: Str) -> Bool {
  reading_of(first.identifiers, attribute) is some(one)
    and reading_of(second.identifiers, attribute)?.key == one.key
}

// Whether two variants could be in one listing, in a market with this many languages.
pub spec fn are_compatible(first: Profile, second: Profile, languages: Int) -> Bool {
  are_one_product(first, second)
    and not have_same_choices(first, second)
    and (every language in 0..languages { not look_alike_in(first, second, language) })
    and every attribute: Attribute { not have_same_identifier(first, second, attribute) }
}

// The variants that belong together. An outsider clashes with none of them, so that a vest that's
// in the wrong family doesn't block the jacket of its size.
type Listing { profiles: [Profile], outsiders: List<Conflict?> }
  where outsiders.size == profiles.size

// Whether `found` has a match for each member that has one in the listing, and has no false ones.
spec fn Listing.are_matches(self, found: [Size?], is_match: fn(Profile, Profile) -> Bool) -> Bool {
  found.size == @profiles.size and every i in 0..found.size {
    if found[i] is some(j) {
      j != i and j < found.size and is_match(@profiles[i], @profiles[j])
    } else {
      every j in 0..found.size {
        if j != i and @outsiders[i] is none and @outsiders[j] is none {
          not is_match(@profiles[i], @profiles[j])
        }
      }
    }
  }
}

fn Listing.clashes<K: Key + Copy>(self, key: pure fn(Profile) -> K?) -> List<Size?> {
  find_matches(List.filled_by(@profiles.size, index => {
    if @outsiders[index] is none { key(@profiles[index]) } else { none }
  }))
}

fn Listing.twins(self) -> List<Size?> {
  claim @are_matches(result, (first, second) => have_same_choices(first, second))

  @clashes(profile => profile.choices)
}

fn Listing.repeats(self, attribute: Str) -> List<Size?> {
  claim @are_matches(result, (first, second) => have_same_identifier(first, second, attribute))

  @clashes(profile => reading_of(profile.identifiers, attribute)?.key)
}

fn Listing.lookalikes(self, language: Size) -> List<Size?> {
  claim @are_matches(result, (first, second) => look_alike_in(first, second, language))

  var rows = List<[Look]?>()
  for index, profile in @profiles {
    is_member = @outsiders[index] is none
    rows.push(
      if is_member and profile.looks.get(language) is some(some(looks)) { looks[..] } else { none }
    )
  }

  find_lookalikes(rows)
}

// Whether each variant that has a conflict is incompatible with some other.
spec fn are_justified(conflicts: [List<Conflict>], profiles: [Profile], languages: Int) -> Bool {
  conflicts.size == profiles.size and every i in 0..profiles.size {
    conflicts[i].is_empty() or any j in 0..profiles.size {
      j != i and not are_compatible(profiles[i], profiles[j], languages)
    }
  }
}

// Returns each variant's twins in translation, unless it has a twin as it's written.
fn Listing.twins_in_translation(
  self,
  twins: [Size?],
  languages: [Language],
) -> List<List<Conflict>> {
  require twins.size == @profiles.size
  claim are_justified(result, @profiles, languages.size)
  claim every i in 0..@profiles.size {
    every j in 0..@profiles.size {
      if j != i
          and @outsiders[i] is none
          and @outsiders[j] is none
          and twins[i] is none
          and result[i].is_empty() {
        every language in 0..languages.size {
          not look_alike_in(@profiles[i], @profiles[j], language)
        }
      }
    }
  }

  var conflicts = List.filled(@profiles.size, List<Conflict>())
  for position, language in languages {
    for index, clash in @lookalikes(position) {
      if clash is some(other) and twins[index] is none {
        conflicts[index].push(:twin(@profiles[other].sku, language))
      }
    }
  }

  conflicts
}

fn identifying_attributes(profiles: [Profile]) -> List<Attribute> {
  claim every profile in profiles {
    every reading in profile.identifiers { result.has(reading.attribute) }
  }

  Set.of(profiles.flat_map(profile => profile.identifiers.map(reading => reading.attribute))).keys()
}

fn Listing.repeated_identifiers(self) -> List<List<Conflict>> {
  claim are_justified(result, @profiles, 0)
  claim every i in 0..@profiles.size {
    every j in 0..@profiles.size {
      if j != i and @outsiders[i] is none and @outsiders[j] is none and result[i].is_empty() {
        every attribute: Attribute {
          not have_same_identifier(@profiles[i], @profiles[j], attribute)
        }
      }
    }
  }

  attributes = identifying_attributes(@profiles)
  var conflicts = List.filled(@profiles.size, List<Conflict>())
  for position, attribute in attributes {
    invariant are_justified(conflicts, @profiles, 0)
    invariant every i in 0..@profiles.size {
      every j in 0..@profiles.size {
        if j != i and @outsiders[i] is none and @outsiders[j] is none and conflicts[i].is_empty() {
          every done in 0..position {
            not have_same_identifier(@profiles[i], @profiles[j], attributes[done])
          }
        }
      }
    }

    for index, clash in @repeats(attribute) {
      if clash is some(other) {
        conflicts[index].push(:repeated(attribute, @profiles[other].sku))
      }
    }
  }

  conflicts
}

// Returns each variant's conflicts, in the order of the profiles.
pub fn find_conflicts(profiles: [Profile], languages: [Language]) -> List<List<Conflict>> {
  claim are_justified(result, profiles, languages.size)
  claim every i in 0..profiles.size {
    every j in 0..profiles.size {
      if i != j and result[i].is_empty() and result[j].is_empty() {
        are_compatible(profiles[i], profiles[j], languages.size)
      }
    }
  }

  listing = Listing { profiles, outsiders: find_outsiders(profiles) }
  twins = listing.twins()
  (translated, repeated) =
    (listing.twins_in_translation(twins, languages), listing.repeated_identifiers())
  List.filled_by(profiles.size, index => {
    var conflicts = translated[index] + repeated[index]
    if listing.outsiders[index] is some(outsider) { conflicts.push(outsider) }
    if twins[index] is some(other) { conflicts.push(:twin(profiles[other].sku, none)) }
    conflicts
  })
}
