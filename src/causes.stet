// Groups one market's findings by their cause, so that one edit can mend many variants.
import ./change { Detail, Slot }
import ./family { Attribute, Family, MarketCode, Sku }
import ./judge { Verdict }
import ./language { Language }
import ./placement {
  cell_in_row, slots_at_source, slots_for_common_fault, slots_outside_rows, translation_slot,
}
import ./profile { Combination, reading_of }
import ./survey { Standing }
import ./view { View }

// A change whose value hasn't been chosen yet, or which of the twins it keeps.
pub type Remedy = fill(Slot) | split(List<Sku>) | keep_one(List<Sku>)

// A cause is known by its alternative remedies, so markets that have the same one share a fix.
pub type Cause = List<Remedy>

fn filling(slots: [Slot]) -> Cause { slots.map(slot => Remedy.fill(slot)) }

// Whether the variants that have the attribute agree on it whenever they agree on the choice. With
// no choice, it's whether they all agree.
fn follows(view: View, attribute: Str, choice: Str?) -> Bool {
  var by_choice = Map<Text?, Text>()
  for sku, _ in view.family.variants {
    key = view.key(sku, attribute) else continue
    chosen = if choice is some(name) { view.key(sku, name) } else { none }
    if by_choice.get_or_insert(chosen, key) != key { return false }
  }

  true
}

// Groups the variants that lack an attribute by which of them can have the same value. The rest of
// the family shows that: if pictures go by color, then all the red variants need one picture.
fn groups_lacking(view: View, attribute: Str, skus: [Sku]) -> List<List<Sku>> {
  if follows(view, attribute, none) { return [skus] }
  if view.family.choices.first_where(choice => follows(view, attribute, choice)) is some(choice) {
    return skus.group_by(sku => view.key(sku, choice)).values()
  }

  skus.group_by(sku => sku).values()
}

// Returns the slots that would mend the gaps. Each is a cause of its own.
fn gap_slots(view: View, verdicts: [Verdict]) -> List<Slot> {
  var slots = List<Slot>()
  var lacking = Map<Attribute, List<Sku>>(), mistaken = Map<(Attribute, Text?), List<Sku>>()
  for verdict in verdicts {
    for gap in verdict.gaps {
      (sku, attribute) = (verdict.sku, gap.attribute)
      match gap.flaw {
        :untranslated(_, language) | :too_long(_, some(language)) =>
          slots.push(translation_slot(view, sku, attribute, language))
        _ if view.must_be_distinct(sku, attribute) =>
          slots.append(slots_at_source(view, attribute, [sku]))
        :missing if view.family.choices.has(attribute) =>
          slots.append(slots_at_source(view, attribute, [sku]))
        :missing => lacking.get_or_insert(attribute, []).push(sku)
        // An outsider's own cause offers a new value.
        :invalid(_, _)
          if verdict.conflicts.any(
            conflict => conflict is :outsider(name, _, _) and name == attribute
          ) => {}
        :invalid(_, _) | :too_long(_, none) =>
          mistaken.get_or_insert((attribute, view.key(sku, attribute)), []).push(sku)
      }
    }
  }

  for attribute, skus in lacking {
    for group in groups_lacking(view, attribute, skus) {
      slots.append(slots_at_source(view, attribute, group))
    }
  }

  for (attribute, _), skus in mistaken {
    slots.append(slots_for_common_fault(view, attribute, skus))
  }

  slots
}

// Whether another of the twins takes this variant's conversion, so that no edit of it can tell them
// apart.
fn shares_conversion(view: View, sku: Str, choice: Str, twins: [Sku]) -> Bool {
  view.origin(sku, choice) == :conversion and twins.any(other => {
    other != sku
      and view.origin(other, choice) == :conversion
      and view.family.picked(other, choice)?.key == view.family.picked(sku, choice)?.key
  })
}

// Any of the twins may be mislabeled, or all but one may be stray copies.
fn twin_cause(view: View, skus: [Sku]) -> Cause {
  var cause: Cause = []
  for sku in reverse skus {
    for choice in view.family.choices {
      if shares_conversion(view, sku, choice, skus) {
        cause.push(:fill(:detail(Detail { attribute: choice, skus: [sku] })))
      } else {
        cause.append(filling(slots_at_source(view, choice, [sku])))
      }
    }
  }

  cause.push(:keep_one(skus))
  cause
}

// Twins that the same rows make have one cause, since one edit tells all of them apart.
fn twin_causes(view: View, groups: [List<Sku>]) -> List<Cause> {
  var causes = Map<Cause, Set<Remedy>>()
  for skus in groups {
    cause = twin_cause(view, skus)
    rows = cause
      .filter_map(remedy => if remedy is :fill(:cell(cell)) { cell } else { none })
      .sorted_by(cell => (cell.attribute[..], cell.row.value.key[..]))
      .map(cell => Remedy.fill(:cell(cell)))
    causes.get_or_insert(if rows.is_empty() { cause } else { rows }, Set()).extend(cause)
  }

  causes.map((_, remedies) => remedies.keys())
}

// These are twins only in translation. The texts are sorted, so that every pair of variants that
// they confuse has the same cause.
fn translation_cause(view: View, first: Str, second: Str, language: Language) -> Cause {
  var cause: Cause = []
  for choice in view.family.choices {
    if view.key(first, choice) == view.key(second, choice) { continue }
    for sku in [first, second].sorted_by(
      twin => view.key(twin, choice) else panic("twins have every choice")
    ) {
      cause.push(:fill(translation_slot(view, sku, choice, language)))
    }
  }

  cause
}

fn conflict_causes(view: View, standing: Standing) -> List<Cause> {
  var causes = List<Cause>()
  var twins = Map<Combination?, List<Sku>>(), outsiders = Map<(Attribute, Text), List<Sku>>()
  for position, profile in standing.profiles {
    for conflict in standing.verdicts[position].conflicts {
      match conflict {
        :twin(_, none) => twins.get_or_insert(profile.choices, []).push(profile.sku)
        :twin(other, some(language)) =>
          causes.push(translation_cause(view, profile.sku, other, language))
        :repeated(attribute, _) =>
          causes.push(filling(slots_at_source(view, attribute, [profile.sku])))
        :outsider(attribute, _, _) => {
          own = reading_of(profile.identity, attribute) else panic("an outsider has a value")
          outsiders.get_or_insert((attribute, own.key), []).push(profile.sku)
        }
      }
    }
  }

  causes.append(twin_causes(view, twins.values()))
  for (attribute, _), skus in outsiders {
    causes.push([Remedy.split(skus)] + filling(slots_at_source(view, attribute, skus)))
  }

  causes
}

pub fn find_causes(family: Family, standing: Standing) -> Set<Cause> {
  view = View { family, market: standing.market }
  var causes = Set<Cause>()
  for slot in gap_slots(view, standing.verdicts) { causes.add([:fill(slot)]) }
  causes.extend(conflict_causes(view, standing))
  causes
}

// Returns the attributes that a variant may need a value of its own for. A twin's choices have no
// gap, and `twin_cause` already offers most of them on the variant. But it offers a converted one
// in its row, and the row's other variants may leave no value that suits them all.
fn attributes_to_mend_alone(view: View, verdict: Verdict) -> List<Attribute> {
  faulty = verdict.gaps.map(gap => gap.attribute)
  if not verdict.is_twin() { return faulty }
  faulty + view.family.choices.filter(choice => cell_in_row(view, verdict.sku, choice) is not none)
}

// Returns a cause for each of the variants' faulty values, except those that are `mended`.
pub fn find_lone_causes(
  family: Family,
  standing: Standing,
  mended: Set<(MarketCode, Sku, Attribute)>,
) -> Set<Cause> {
  view = View { family, market: standing.market }
  var causes = Set<Cause>()
  for verdict in standing.verdicts {
    for attribute in attributes_to_mend_alone(view, verdict) {
      if not mended.has((standing.market.code, verdict.sku, attribute)) {
        causes.add(filling(slots_outside_rows(view, attribute, [verdict.sku])))
      }
    }
  }

  causes
}
