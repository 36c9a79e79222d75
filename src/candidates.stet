// Works out which values could go in a slot.
//
// A value affects a judgment only by its format, its length, and whether it equals one that the
// family or a market names. So each named value is a candidate, and a single sample can stand for
// all the rest. A new kind of requirement has to keep that true.
import ./change { Slot, filled }
import ./demands { Demand, demands_on, misplaces_an_identifier, wants_translation }
import ./family { Family, category_attribute }
import ./market { Market }
import ./measure { Notation, Range }
import ./profile { reading_of }
import ./requirement { Format }
import ./sampling { as_value, sample_measure, sample_text, short_measure }
import ./shortlist { Hints, LongList, longest_full_list }
import ./survey { Standing, Survey }
import ./value { Value }

// Describes values that all have the same outcome, for when only the seller knows the right one.
pub data OpenValue {
  range: Range? = none,  // With none, it's any text.
  max_length: Int? = none,
  // No variant has it for this attribute, no translation gives it, and it doesn't name a row.
  must_be_new: Bool = false,
  except: List<Value> = [],
  notation: Notation,  // This is the family's. No amount that's unclear in it is covered.
}

pub data Candidates {
  named: List<Value> = [],
  long_lists: List<LongList> = [],  // If there are any, `named` is just a shortlist.
  open: (OpenValue, Value)? = none,
}

// Returns the value that the rest of the listing has, if the attribute has to be the same in it.
fn listed_value(survey: Survey, standing: Standing, slot: Slot) -> Value? {
  reached = Set.of(survey.positions_reached(standing, slot))
  if reached.is_empty() { return none }

  for position in standing.members() {
    reading = reading_of(standing.profiles[position].identity, slot.attribute()) else continue
    if not reached.has(position) {
      return Value.read(reading.text, survey.family.language.notation())
    }
  }

  none
}

// Whether the market would see the slot's value. Where a chart converts it, it only picks a row.
fn is_seen_in(market: Market, slot: Slot, family: Family) -> Bool {
  if slot is :detail(detail) and detail.market is none {
    return not family.converts(detail.attribute, market.code)
  }

  slot.applies_in(market)
}

fn values_in_use(survey: Survey, slot: Slot) -> List<Value> {
  var values = Map<Text, Value>()
  for standing in survey.standings {
    if not is_seen_in(standing.market, slot, survey.family) { continue }
    for verdict in standing.verdicts {
      value = survey.family.value(verdict.sku, standing.market.code, slot.attribute()) else continue
      if not values.has(value.key) { values[value.key] = value }
    }
  }

  values.values()
}

fn options_of(demand: Demand) -> List<Value> {
  :options(spellings) = demand.requirement.format else return []
  spellings.map((_, spelling) => spelling.written)
}

// What suits every demand is among the options of any one.
fn any_options(demands: [Demand]) -> List<Value> {
  options_of(demands.first_where(demand => demand.requirement.format is :options(_)) else return [])
}

// Returns the other names that the options among these values have.
fn aliases_of(values: [Value], demands: [Demand]) -> List<Value> {
  written = Set.of(values.map(value => value.key))
  var aliases = Map<Text, Value>()
  for demand in demands {
    format = demand.requirement.format
    :options(spellings) = format else continue
    meanings = Set.of(values.map(value => format.meaning(value)))
    for key, name in spellings {
      if meanings.has(name.option.key) and not written.has(key) { aliases[key] = name.written }
    }
  }

  aliases.values()
}

// Returns the values as the seller would have to write them, without any that are unclear.
fn written_in(notation: Notation, values: [Value]) -> List<Value> {
  values.filter_map(value => value.written_in(notation))
}

// Returns what a value means to the demands, or none unless they all accept it. Translations go by
// spelling, so where they're wanted, each spelling has to be tried.
fn meaning_to(demands: [Demand], value: Value) -> List<Text>? {
  if not demands.all(demand => demand.accepts(value)) { return none }
  if wants_translation(demands) { return [value.key] }
  demands.filter_map(demand => demand.requirement.format.normalize(value))
}

// Keeps the first spelling of each value that every demand accepts. Those that name one of `rows`
// come first and are all kept, since each brings its own details.
fn accepted(values: [Value], demands: [Demand], notation: Notation, rows: [Value]) -> List<Value> {
  var meanings = Set<List<Text>>(), kept = List<Value>()
  keys = Set.of(values.map(value => value.key))
  for name in written_in(notation, rows) {
    if not keys.has(name.key) { continue }
    meanings.add(meaning_to(demands, name) else continue)
    kept.push(name)
  }

  for value in written_in(notation, values) {
    if meanings.add(meaning_to(demands, value) else continue) { kept.push(value) }
  }

  kept
}

// Adds what every demand's format asks to `open`, and finds a sample that isn't among `avoided`.
fn open_candidates(take open: OpenValue, demands: [Demand], avoided: [Value]) -> Candidates {
  for demand in demands {
    match demand.requirement.format {
      :text | :choice_text => {}
      :options(_) => return Candidates {}
      :measure(range) => open.range = (open.range else range).overlap(range)
        else return Candidates {}
    }
  }

  range = open.range
    else return Candidates { open: sample_text(avoided).map(sample => (open, sample)) }
  if range.only_amount() is some(amount) { return Candidates { named: [as_value(amount.text())] } }

  sample = if open.max_length is some(limit) {
    short_measure(range, avoided, limit, open.notation) else return Candidates {}
  } else {
    sample_measure(range, avoided, open.notation)
  }

  Candidates { open: (open, sample) }
}

fn categories_for(survey: Survey, slot: Slot) -> List<Value> {
  var common: List<Value>? = none
  for standing in survey.standings {
    if survey.positions_reached(standing, slot).is_empty() { continue }
    ids = common else standing.market.categories.map((_, category) => category.id)
    common = ids.filter(id => standing.market.categories.has(id.key))
  }

  common else []
}

// Returns the markets that the slot reaches in which there are too many values to try them all.
fn long_lists_for(survey: Survey, slot: Slot, demands: [Demand]) -> List<LongList> {
  survey.standings.filter_map(standing => {
    market = standing.market
    count = if slot.attribute() == category_attribute {
      if survey.positions_reached(standing, slot).is_empty() { return none }
      market.categories.size
    } else {
      own = demands.filter(demand => demand.market == market.code)
      try own.filter_map(demand => demand.requirement.format.option_count()).max()
    }

    if count > longest_full_list { LongList { market: market.code, count } } else { none }
  })
}

fn hints_for(survey: Survey, slot: Slot, demands: [Demand]) -> Hints {
  attribute = slot.attribute()
  var rejected = Map<Text, Value>()
  for standing in survey.standings {
    for position in survey.positions_reached(standing, slot) {
      verdict = standing.verdicts[position]
      value = survey.family.value(verdict.sku, standing.market.code, attribute) else continue
      if verdict.gaps.any(gap => gap.attribute == attribute and gap.flaw is :invalid(_, _)) {
        rejected[value.key] = value
      }
    }
  }

  var used = survey.family.values_of(attribute)
  if wants_translation(demands) {
    used += survey.family.translations_of(attribute).map(translation => translation.original)
  }

  Hints { rejected: rejected.values(), used: Set.of(used.map(value => value.key)) }
}

// Values are of one kind if the same conditions name them. Trying one of each kind finds a fix even
// if all the nearest values would bring a requirement that the variant can't meet.
fn shortlisted(survey: Survey, slot: Slot, demands: [Demand], offered: [Value]) -> List<Value> {
  var triggers = List<(Format, Set<Text>)>()
  for demand in demands {
    format = demand.requirement.format
    for condition in demand.conditions {
      triggers.push((format, Set.of(condition.values.map(value => format.meaning(value)))))
    }
  }

  notation = survey.family.language.notation()
  rows = Set.of(slot.rows_to_pick(survey.family).map(name => name.key))
  picked = hints_for(survey, slot, demands).shortlist(
    offered,
    meaning_of: value => {
      written = try value.written_in(notation)
      if slot.attribute() == category_attribute {
        [written.key]
      } else {
        meaning = try meaning_to(demands, written)
        if rows.has(written.key) { meaning + [written.key] } else { meaning }
      }
    },
    kind_of: value => triggers.map(((format, named)) => named.has(format.meaning(value))),
  )

  written_in(notation, picked)
}

fn candidates_under(survey: Survey, slot: Slot, demands: [Demand]) -> Candidates {
  (attribute, notation) = (slot.attribute(), survey.family.language.notation())
  rows = slot.rows_to_pick(survey.family)
  max_length = demands.filter_map(demand => demand.requirement.max_length).min()
  translations = survey.family.translations_of(attribute)
  is_choice = survey.family.choices.has(attribute)
  is_compared = is_choice or demands.any(demand => demand.requirement.consistency != :free)
  in_use: List<Value> = if is_compared { values_in_use(survey, slot) + rows } else { [] }
  not_new = in_use + translations.map(translation => translation.translated)
  if slot is :translation(_) {
    except: List<Value> = if is_choice {
      written_in(notation, aliases_of(not_new, demands))
    } else {
      []
    }

    open = OpenValue { max_length, must_be_new: is_choice, except, notation }
    return Candidates { open: sample_text(not_new + except).map(sample => (open, sample)) }
  }

  if misplaces_an_identifier(slot, demands) { return Candidates {} }

  listed = survey.standings.filter_map(standing => listed_value(survey, standing, slot))
  long_lists = long_lists_for(survey, slot, demands)
  if not long_lists.is_empty() {
    offered = if not listed.is_empty() {
      listed + aliases_of(listed, demands)
    } else if attribute == category_attribute {
      categories_for(survey, slot)
    } else {
      any_options(demands)
    }

    return Candidates { named: shortlisted(survey, slot, demands, offered), long_lists }
  }

  if not listed.is_empty() {
    return Candidates {
      named: accepted(listed + aliases_of(listed, demands), demands, notation, rows),
    }
  }

  if attribute == category_attribute {
    return Candidates { named: written_in(notation, categories_for(survey, slot)) }
  }

  var special =
    demands.flat_map(demand => demand.conditions).flat_map(condition => condition.values)
  if wants_translation(demands) {
    special = translations.map(translation => translation.original) + special
  }

  used_keys = Set.of(in_use.map(value => value.key))
  except = Map
    .of(written_in(notation, special), value => (value.key, value))
    .values()
    .filter(value => not used_keys.has(value.key))
  open = OpenValue { max_length, must_be_new: not in_use.is_empty(), except, notation }
  others = open_candidates(open, demands, not_new + special)
  named = in_use + special + demands.flat_map(options_of) + others.named
  Candidates { named: accepted(named, demands, notation, rows), open: others.open }
}

// A row can give its variants a category, so what's asked of the value depends on the value. A
// row's name has to suit the categories that it brings, and any other value those that are left.
fn candidates_across_categories(survey: Survey, slot: Slot, rows: [Value]) -> Candidates {
  names = written_in(survey.family.language.notation(), rows).filter(name => {
    asked = demands_on(survey, slot, filled(copy survey.family, slot, name))
    not asked.is_empty()
      and asked.all(demand => demand.accepts(name))
      and not misplaces_an_identifier(slot, asked)
  })

  rowless = filled(survey.family, slot, sample_text(rows) else return Candidates { named: names })
  demands = demands_on(survey, slot, rowless)
  if demands.is_empty() { return Candidates { named: names } }

  others = candidates_under(survey, slot, demands)
  unlisted = names.filter(name => not others.named.any(value => value.key == name.key))
  Candidates { ..others, named: others.named + unlisted }
}

pub fn find_candidates(survey: Survey, slot: Slot) -> Candidates {
  (family, attribute) = (survey.family, slot.attribute())
  rows = slot.rows_to_pick(family)
  if not rows.is_empty() {
    // A value that no market would see is good only for picking a row.
    if survey.standings.all(standing => survey.positions_reached(standing, slot).is_empty()) {
      return Candidates { named: written_in(family.language.notation(), rows) }
    }

    if attribute != category_attribute and family.charted_by(category_attribute) == attribute {
      return candidates_across_categories(survey, slot, rows)
    }
  }

  candidates_under(survey, slot, demands_on(survey, slot, family))
}
