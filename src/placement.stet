// Decides where a value is mended: in a row, in the shared details, on variants or in a glossary.
// That's usually where it was given.
import ./change { Cell, Detail, Phrase, Slot }
import ./chart { RowName }
import ./family { Family, MarketCode, Origin, Sku, category_attribute }
import ./language { Language }
import ./value { Value }
import ./view { View }

// Returns a value as the earliest variant that has it spells it, so that all spellings share one
// fix. `value_of` gives a variant's value.
fn first_spelling(family: Family, own: Value, value_of: fn(Sku) -> Value?) -> Value {
  for sku, _ in family.variants {
    value = value_of(sku) else continue
    if value.key == own.key { return value }
  }

  panic("some variant has the value")
}

// Returns the name of a variant's row, even if the chart doesn't have that row yet.
fn row_name(family: Family, sku: Str, choice: Str) -> RowName? {
  picked = try family.picked(sku, choice)
  value = family.charts[choice].rows.get(picked.key)?.name
    else first_spelling(family, picked, other => family.picked(other, choice))
  RowName { choice, value }
}

// Whether a value from this place is mended for just one market, as a missing category is.
fn is_mended_for_one_market(attribute: Str, origin: Origin?) -> Bool {
  origin?.is_local else (attribute == category_attribute)
}

// Returns the cell in which a variant's value is mended, or none if that isn't done in a row.
pub fn cell_in_row(view: View, sku: Str, attribute: Str) -> Cell? {
  choice = try view.family.charted_by(attribute)
  origin = view.origin(sku, attribute)
  belongs_in_row = match origin {
    some(:row | :row_in_market | :conversion) => true
    some(:variant | :variant_in_market) => false
    some(:family | :family_in_market) | none =>
      attribute != choice and view.key(sku, attribute) is none
  }

  if not belongs_in_row or view.must_be_distinct(sku, attribute) { return none }
  Cell {
    row: try row_name(view.family, sku, choice),
    attribute,
    market: if is_mended_for_one_market(attribute, origin) { view.market.code } else { none },
  }
}

// Returns the origin that a variant's value is taken to have if it's mended outside the rows. What
// goes by a choice isn't shared, unless the seller already shares it.
fn origin_outside_rows(view: View, sku: Str, attribute: Str) -> Origin? {
  origin = view.origin(sku, attribute)
  choice = view.family.charted_by(attribute) else return origin
  if attribute == choice
      and view.family.picked(sku, choice) is none
      and origin is none | some(:conversion) {
    return :variant  // Only a value for every market picks a row.
  }

  is_shared = origin?.is_shared == true and view.key(sku, attribute) is not none
  if is_shared and not view.must_be_distinct(sku, attribute) { return origin }
  if is_mended_for_one_market(attribute, origin) { :variant_in_market } else { :variant }
}

// Whether a shared detail would reach just these variants, whose values all have this origin.
fn can_share(view: View, attribute: Str, origin: Origin?, skus: [Sku]) -> Bool {
  variants = view.family.variants
  place = origin else return skus.size == variants.size
  place.is_shared and skus.size == variants.count((sku, _) => view.origin(sku, attribute) == place)
}

// Returns the slots that give these variants a new value, without editing any row.
pub fn slots_outside_rows(view: View, attribute: Str, skus: [Sku]) -> List<Slot> {
  skus.group_by(sku => origin_outside_rows(view, sku, attribute)).map((origin, group) => {
    Slot.detail(Detail {
      attribute,
      skus: if can_share(view, attribute, origin, group) { none } else { group },
      market: if is_mended_for_one_market(attribute, origin) { view.market.code } else { none },
    })
  })
}

// Returns the slots that give these variants a new value, in the places where they got their old
// one.
pub fn slots_at_source(view: View, attribute: Str, skus: [Sku]) -> List<Slot> {
  var slots = List<Slot>()
  for found, group in skus.group_by(sku => cell_in_row(view, sku, attribute)) {
    if found is some(cell) {
      slots.push(:cell(cell))
    } else {
      slots.append(slots_outside_rows(view, attribute, group))
    }
  }

  slots
}

// Returns the slots that replace one faulty value that these variants all have. If it's an invalid
// one that has a vote, they have to change together, or those that were left behind would belong in
// a separate listing.
pub fn slots_for_common_fault(view: View, attribute: Str, skus: [Sku]) -> List<Slot> {
  slots = slots_at_source(view, attribute, skus)
  if slots.size == 1 or not skus.any(sku => view.votes_with_invalid(sku, attribute)) {
    return slots
  }

  has_override = skus.any(sku => view.origin(sku, attribute)?.is_local == true)
  market: MarketCode? = if has_override { view.market.code } else { none }
  [:detail(Detail { attribute, skus, market })]
}

// Prefers a language that the seller already translates into, such as fr for fr-CA.
pub fn translation_slot(view: View, sku: Str, attribute: Str, wanted: Language) -> Slot {
  family = view.family
  own = view.value(sku, attribute) else panic("only a value needs a translation")
  :translation(Phrase {
    attribute,
    original: first_spelling(family, own, other => view.value(other, attribute)),
    language: wanted.fallbacks().first_where(fallback => family.phrasebooks.has(fallback))
      else wanted,
  })
}
