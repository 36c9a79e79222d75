// Works out which values could go in a slot.
//
// A value affects a judgment only by its format, its length, and whether it equals one that the
// family or a market names. So each named value is a candidate, and a single sample can stand for
// all the rest. A new kind of requirement has to keep that true.
import ./change { Slot, filled }
import ./demands { Demand, demands_on, misplaces_an_identifier, wants_translation }
import ./family { Family, category_attribute }
import ./market { Market }
import ./measure { Notation, Range }
import ./profile { reading_of }
import ./reach { positions_reached }
import ./sampling { as_value, sample_measure, sample_text, short_measure }
import ./shortlist { LongList }
import ./sifting { accepted, long_lists_for, shortlisted }
import ./survey { Standing, Survey }
import ./value { Value, all_written_in }

// Describes values that all have the same outcome, for when only the seller knows the right one.
pub data OpenValue {
  range: Range? = none,  // With none, it's any text.
  max_length: Int? = none,
  // No variant has it for this attribute, no translation gives it, and it doesn't name a row.
  must_be_new: Bool = false,
  except: List<Value> = [],
  notation: Notation,  // This is the family's. No amount that's unclear in it is covered.
}

pub data Candidates {
  named: List<Value> = [],
  long_lists: List<LongList> = [],  // If there are any, `named` is just a shortlist.
  open: (OpenValue, Value)? = none,
}

// Returns the value that the rest of the listing has, if the attribute has to be the same in it.
fn listed_value(survey: Survey, standing: Standing, slot: Slot) -> Value? {
  reached = Set.of(positions_reached(survey, standing, slot))
  if reached.is_empty() { return none }

  for position in standing.members() {
    reading = reading_of(standing.profiles[position].identity, slot.attribute()) else continue
    if not reached.has(position) {
      return Value.read(reading.text, survey.family.language.notation())
    }
  }

  none
}

// Whether the market would see the slot's value. Where a chart converts it, it only picks a row.
fn is_seen_in(market: Market, slot: Slot, family: Family) -> Bool {
  if slot is :detail(detail) and detail.market is none {
    return not family.converts(detail.attribute, market.code)
  }

  slot.applies_in(market)
}

fn values_in_use(survey: Survey, slot: Slot) -> List<Value> {
  var values = Map<Text, Value>()
  for standing in survey.standings {
    if not is_seen_in(standing.market, slot, survey.family) { continue }
    for verdict in standing.verdicts {
      value = survey.family.value(verdict.sku, standing.market.code, slot.attribute()) else continue
      if not values.has(value.key) { values[value.key] = value }
    }
  }

  values.values()
}

fn options_of(demand: Demand) -> List<Value> {
  :options(spellings) = demand.requirement.format else return []
  spellings.map((_, spelling) => spelling.written)
}

// What suits every demand is among the options of any one.
fn any_options(demands: [Demand]) -> List<Value> {
  options_of(demands.first_where(demand => demand.requirement.format is :options(_)) else return [])
}

// Returns the other names that the options among these values have.
fn aliases_of(values: [Value], demands: [Demand]) -> List<Value> {
  written = Set.of(values.map(value => value.key))
  var aliases = Map<Text, Value>()
  for demand in demands {
    format = demand.requirement.format
    :options(spellings) = format else continue
    meanings = Set.of(values.map(value => format.meaning(value)))
    for key, name in spellings {
      if meanings.has(name.option.key) and not written.has(key) { aliases[key] = name.written }
    }
  }

  aliases.values()
}

fn categories_for(survey: Survey, slot: Slot) -> List<Value> {
  var common: List<Value>? = none
  for standing in survey.standings {
    if positions_reached(survey, standing, slot).is_empty() { continue }
    ids = common else standing.market.categories.map((_, category) => category.id)
    common = ids.filter(id => standing.market.categories.has(id.key))
  }

  common else []
}

fn least_max_length(demands: [Demand]) -> Int? {
  demands.filter_map(demand => demand.requirement.max_length).min()
}

// Returns the values that the variants or the rows have, if a new one would be compared with them.
fn values_compared_with(survey: Survey, slot: Slot, demands: [Demand]) -> List<Value> {
  is_compared = survey.family.choices.has(slot.attribute())
    or demands.any(demand => demand.requirement.consistency != :free)
  if is_compared {
    values_in_use(survey, slot) + slot.rows_to_pick(survey.family)
  } else {
    []
  }
}

// A translation can be any text, though a choice's mustn't read like another of its values.
fn translation_candidates(survey: Survey, slot: Slot, demands: [Demand]) -> Candidates {
  (family, attribute) = (survey.family, slot.attribute())
  (is_choice, notation) = (family.choices.has(attribute), family.language.notation())
  not_new = values_compared_with(survey, slot, demands)
    + family.translations_of(attribute).map(translation => translation.translated)
  except: List<Value> = if is_choice {
    all_written_in(notation, aliases_of(not_new, demands))
  } else {
    []
  }

  max_length = least_max_length(demands)
  open = OpenValue { max_length, must_be_new: is_choice, except, notation }
  Candidates { open: sample_text(not_new + except).map(sample => (open, sample)) }
}

// The values that a slot's candidates are drawn from.
data Pool {
  values: List<Value> = [],
  open: (OpenValue, Value)? = none,
  skips_demands: Bool = false,
}

// Adds what every demand's format asks to `open`, and finds a sample that isn't among `avoided`.
fn pool_of_unnamed(take open: OpenValue, demands: [Demand], avoided: [Value]) -> Pool {
  for demand in demands {
    match demand.requirement.format {
      :text | :choice_text => {}
      :options(_) => return Pool {}
      :measure(range) => open.range = (open.range else range).overlap(range) else return Pool {}
    }
  }

  range = open.range else return Pool { open: sample_text(avoided).map(sample => (open, sample)) }
  if range.only_amount() is some(amount) { return Pool { values: [as_value(amount.text())] } }

  sample = if open.max_length is some(limit) {
    short_measure(range, avoided, limit, open.notation) else return Pool {}
  } else {
    sample_measure(range, avoided, open.notation)
  }

  Pool { open: (open, sample) }
}

// Names each value that could have an outcome of its own, and describes the rest.
fn pool_of_any_value(survey: Survey, slot: Slot, demands: [Demand]) -> Pool {
  notation = survey.family.language.notation()
  translations = survey.family.translations_of(slot.attribute())
  in_use = values_compared_with(survey, slot, demands)
  var special =
    demands.flat_map(demand => demand.conditions).flat_map(condition => condition.values)
  if wants_translation(demands) {
    special = translations.map(translation => translation.original) + special
  }

  used_keys = Set.of(in_use.map(value => value.key))
  except = Map
    .of(all_written_in(notation, special), value => (value.key, value))
    .values()
    .filter(value => not used_keys.has(value.key))
  max_length = least_max_length(demands)
  open = OpenValue { max_length, must_be_new: not in_use.is_empty(), except, notation }
  not_new = in_use + translations.map(translation => translation.translated)
  others = pool_of_unnamed(open, demands, not_new + special)
  Pool { ..others, values: in_use + special + demands.flat_map(options_of) + others.values }
}

// Draws on the listing's value if it has to be the same, or else on the categories, or else on all
// that the formats allow.
fn pool_for(survey: Survey, slot: Slot, demands: [Demand], has_long_list: Bool) -> Pool {
  listed = survey.standings.filter_map(standing => listed_value(survey, standing, slot))
  if not listed.is_empty() { return Pool { values: listed + aliases_of(listed, demands) } }

  // The demands are the present categories', so they have no say in a new one.
  if slot.attribute() == category_attribute {
    return Pool { values: categories_for(survey, slot), skips_demands: true }
  }

  if has_long_list { return Pool { values: any_options(demands) } }
  pool_of_any_value(survey, slot, demands)
}

fn candidates_meeting(survey: Survey, slot: Slot, demands: [Demand]) -> Candidates {
  if slot is :translation(_) { return translation_candidates(survey, slot, demands) }
  if misplaces_an_identifier(slot, demands) { return Candidates {} }

  long_lists = long_lists_for(survey, slot, demands)
  pool = pool_for(survey, slot, demands, has_long_list: not long_lists.is_empty())
  named = if not long_lists.is_empty() {
    shortlisted(survey, slot, demands, pool.values)
  } else if pool.skips_demands {
    all_written_in(survey.family.language.notation(), pool.values)
  } else {
    accepted(survey.family, slot, demands, pool.values)
  }

  Candidates { named, long_lists, open: pool.open }
}

// A row can give its variants a category, so what's asked of the value depends on the value. A
// row's name has to suit the categories that it brings, and any other value those that are left.
fn candidates_across_categories(survey: Survey, slot: Slot, rows: [Value]) -> Candidates {
  names = all_written_in(survey.family.language.notation(), rows).filter(name => {
    asked = demands_on(survey, slot, filled(copy survey.family, slot, name))
    not asked.is_empty()
      and asked.all(demand => demand.accepts(name))
      and not misplaces_an_identifier(slot, asked)
  })

  rowless = filled(survey.family, slot, sample_text(rows) else return Candidates { named: names })
  demands = demands_on(survey, slot, rowless)
  if demands.is_empty() { return Candidates { named: names } }

  others = candidates_meeting(survey, slot, demands)
  unlisted = names.filter(name => not others.named.any(value => value.key == name.key))
  Candidates { ..others, named: others.named + unlisted }
}

pub fn find_candidates(survey: Survey, slot: Slot) -> Candidates {
  (family, attribute) = (survey.family, slot.attribute())
  rows = slot.rows_to_pick(family)
  if not rows.is_empty() {
    // A value that no market would see is good only for picking a row.
    if survey.standings.all(standing => positions_reached(survey, standing, slot).is_empty()) {
      return Candidates { named: all_written_in(family.language.notation(), rows) }
    }

    if attribute != category_attribute and family.charted_by(category_attribute) == attribute {
      return candidates_across_categories(survey, slot, rows)
    }
  }

  candidates_meeting(survey, slot, demands_on(survey, slot, family))
}
