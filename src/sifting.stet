// Narrows the values that could go in a slot to those that are worth trying: one spelling of each
// that the demands accept, and just a few of those if a market's list is long.
import ./change { Slot }
import ./demands { Demand, wants_translation }
import ./family { Family, category_attribute }
import ./reach { positions_reached }
import ./requirement { Format }
import ./shortlist { Hints, LongList, longest_full_list }
import ./survey { Survey }
import ./value { Value, all_written_in }

// Of the values that have one meaning, just one is tried.
data Meaning {
  keys: List<Text>,
  // A row's name brings that row's details, so no other name for its option can stand in for it.
  row: Text? = none,
}

// Returns none unless every demand accepts the value. `rows` are the keys of the rows' names.
fn meaning_to(demands: [Demand], rows: Set<Text>, value: Value) -> Meaning? {
  if not demands.all(demand => demand.accepts(value)) { return none }

  // Translations go by spelling, so where they're wanted, each spelling has to be tried.
  keys: List<Text> = if wants_translation(demands) {
    [value.key]
  } else {
    demands.filter_map(demand => demand.requirement.format.normalize(value))
  }

  Meaning { keys, row: if rows.has(value.key) { value.key } else { none } }
}

fn keys_of(values: [Value]) -> Set<Text> { Set.of(values.map(value => value.key)) }

// Returns the rows' names that are among these values, as the chart spells them.
fn row_names_among(values: [Value], family: Family, slot: Slot) -> List<Value> {
  names = all_written_in(family.language.notation(), slot.rows_to_pick(family))
  if names.is_empty() { return [] }
  keys = keys_of(values)
  names.filter(name => keys.has(name.key))
}

// Keeps the first spelling of each meaning, with the rows' names first.
pub fn accepted(family: Family, slot: Slot, demands: [Demand], offered: [Value]) -> List<Value> {
  names = row_names_among(offered, family, slot)
    .filter(name => demands.all(demand => demand.accepts(name)))
  (rows, notation) = (keys_of(names), family.language.notation())
  var meanings = Set<Meaning>(), kept = List<Value>()
  for value in names + all_written_in(notation, offered) {
    meaning = meaning_to(demands, rows, value) else continue

    // An option that's offered by a row's name isn't offered again by a name that picks no row.
    if meaning.row is not none { meanings.add(Meaning { keys: meaning.keys }) }
    if meanings.add(meaning) { kept.push(value) }
  }

  kept
}

// Returns the markets that the slot reaches in which there are too many values to try them all.
pub fn long_lists_for(survey: Survey, slot: Slot, demands: [Demand]) -> List<LongList> {
  survey.standings.filter_map(standing => {
    market = standing.market
    count = if slot.attribute() == category_attribute {
      if positions_reached(survey, standing, slot).is_empty() { return none }
      market.categories.size
    } else {
      own = demands.filter(demand => demand.market == market.code)
      try own.filter_map(demand => demand.requirement.format.option_count()).max()
    }

    if count > longest_full_list { LongList { market: market.code, count } } else { none }
  })
}

fn hints_for(survey: Survey, slot: Slot, demands: [Demand]) -> Hints {
  attribute = slot.attribute()
  var rejected = Map<Text, Value>()
  for standing in survey.standings {
    for position in positions_reached(survey, standing, slot) {
      verdict = standing.verdicts[position]
      value = survey.family.value(verdict.sku, standing.market.code, attribute) else continue
      if verdict.gaps.any(gap => gap.attribute == attribute and gap.flaw is :invalid(_, _)) {
        rejected[value.key] = value
      }
    }
  }

  var used = survey.family.values_of(attribute)
  if wants_translation(demands) {
    used += survey.family.translations_of(attribute).map(translation => translation.original)
  }

  Hints { rejected: rejected.values(), used: keys_of(used) }
}

// Values are of one kind if the same conditions name them. Trying one of each kind finds a fix even
// if all the nearest values would bring a requirement that the variant can't meet.
pub fn shortlisted(survey: Survey, slot: Slot, demands: [Demand], offered: [Value]) -> List<Value> {
  var triggers = List<(Format, Set<Text>)>()
  for demand in demands {
    format = demand.requirement.format
    for condition in demand.conditions {
      triggers.push((format, Set.of(condition.values.map(value => format.meaning(value)))))
    }
  }

  notation = survey.family.language.notation()
  rows = keys_of(slot.rows_to_pick(survey.family))
  picked = hints_for(survey, slot, demands).shortlist(
    offered,
    meaning_of: value => {
      written = try value.written_in(notation)
      if slot.attribute() == category_attribute { return Meaning { keys: [written.key] } }
      meaning_to(demands, rows, written)
    },
    kind_of: value => triggers.map(((format, named)) => named.has(format.meaning(value))),
  )

  all_written_in(notation, picked)
}
