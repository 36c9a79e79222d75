// The edits that a seller can make to a family.
part proofs/change

import ./chart { Chart, ChartFault, Charts, Column, Row, RowName, RowSources, column_fault }
import ./family {
  Attribute, Details, Family, Layer, MarketCode, Origin, Phrasebooks, Sku, Sources, Translation,
}
import ./language { Language }
import ./market { Market }
import ./value { Value }

pub data Detail {
  attribute: Attribute,
  skus: List<Sku>? = none,     // With none, it's one of the shared details.
  market: MarketCode? = none,  // With none, it's for every market.
}

pub fn Detail.origin(self) -> Origin {
  match (@skus, @market) {
    (none, none) => :family
    (none, some(_)) => :family_in_market
    (some(_), none) => :variant
    (some(_), some(_)) => :variant_in_market
  }
}

// A detail in a row of a chart. Filling it adds the row, and the chart, if need be.
pub data Cell {
  row: RowName,
  attribute: Attribute,
  market: MarketCode? = none,  // With none, it's for every market.
}

fn Cell.detail(self) -> Detail { Detail { attribute: @attribute, market: @market } }

fn Cell.column(self) -> Column { Column { attribute: @attribute, market: @market } }

pub fn Cell.origin(self) -> Origin {
  if @market is none { return :row }
  if @attribute == @row.choice { :conversion } else { :row_in_market }
}

pub fn Cell.starts_converting(self, family: Family) -> Bool {
  @attribute == @row.choice and @market is some(code) and not family.converts(@attribute, code)
}

pub data Phrase { attribute: Attribute, original: Value, language: Language }

// A place where a value can be entered.
pub type Slot = detail(Detail) | cell(Cell) | translation(Phrase)

pub fn Slot.attribute(self) -> Str {
  match self {
    :detail(detail) => detail.attribute
    :cell(cell) => cell.attribute
    :translation(phrase) => phrase.attribute
  }
}

pub fn Slot.applies_in(self, market: Market) -> Bool {
  match self {
    :detail(detail) => detail.market is none or detail.market == market.code
    :cell(cell) => cell.market is none or cell.market == market.code
    :translation(phrase) => market.readable.has(phrase.language)
  }
}

pub spec fn can_affect(slot: Slot, family: Family, sku: Sku) -> Bool {
  family.variants.has(sku) and match slot {
    :detail(detail) => detail.skus?.has(sku) else true
    :cell(cell) => cell.starts_converting(family) or family.takes(sku, cell.row)
    :translation(_) => true
  }
}

pub spec fn has_all_affected(skus: [Sku], family: Family, slot: Slot) -> Bool {
  every sku: Sku { skus.has(sku) or not can_affect(slot, family, sku) }
}

// Returns the variants that a value here can affect. A market's first conversion affects them all.
pub fn Slot.affected_skus(self, family: Family) -> List<Sku> {
  claim has_all_affected(result, family, self)

  match self {
    :detail(detail) => detail.skus else family.variants.keys()
    :cell(cell) if not cell.starts_converting(family) =>
      family.variants.keys().filter(sku => family.takes(sku, cell.row))
    :cell(_) | :translation(_) => family.variants.keys()
  }
}

// Returns the names of the rows that a value in this slot can move variants to.
pub fn Slot.rows_to_pick(self, family: Family) -> List<Value> {
  if self is :detail(detail)
      and detail.market is none
      and family.charts.get(detail.attribute) is some(chart) {
    return chart.rows.map((_, row) => row.name)
  }

  []
}

// Returns the slots that come closest to doing this one's job in the market alone. Translations go
// by language, so that's the slot itself where the market reads its very language.
pub fn Slot.narrowed_to(self, market: Market) -> List<Slot> {
  match self {
    :detail(detail) if detail.market is none => [:detail(Detail { ..detail, market: market.code })]
    :cell(cell) if cell.market is none => [:cell(Cell { ..cell, market: market.code })]
    :detail(_) | :cell(_) => []
    :translation(phrase) => market.languages
      .filter(language => language.fallbacks().has(phrase.language))
      .map(language => Slot.translation(Phrase { ..phrase, language }))
  }
}

pub type Change =
  | set(Slot, Value)
  | split(List<Sku>)  // This moves the variants to a family of their own.
  | remove(List<Sku>)

pub data UnknownSku { sku: Sku }
pub data RefusedCell { cell: Cell, fault: ChartFault }

fn Change.skus(self) -> List<Sku> {
  match self {
    :set(:detail(detail), _) => detail.skus else []
    :set(:cell(_) | :translation(_), _) => []
    :split(skus) | :remove(skus) => skus
  }
}

fn with_detail(take layer: Layer, detail: Detail, value: Value) -> Layer {
  claim leaves_other_markets(result, old layer, detail)
  claim is_entered(result, old layer, detail, value)

  if detail.market is some(market) {
    layer.by_market.get_or_insert(market, Map())[detail.attribute] = value
  } else {
    layer.everywhere[detail.attribute] = value
  }

  layer
}

fn fill_row(edit row: Row, cell: Cell, value: Value) {
  claim leaves_other_markets(row.layer, (old row).layer, cell.detail())
  claim is_entered(row.layer, (old row).layer, cell.detail(), value)
  claim every column: Column {
    row.mentions(column) == ((old row).mentions(column) or column == cell.column())
  }

  row.layer = with_detail(row.layer, cell.detail(), value)
}

fn with_cell(take charts: Frozen<Charts>, cell: Cell, value: Value) -> Frozen<Charts> {
  claim is_entered_in_row(result, old charts, cell, value)
  claim leaves_other_rows(result, old charts, cell)
  claim leaves_other_conversions(result, old charts, cell)

  RowName { choice, value: name } = cell.row
  var rows = charts.get(choice)?.rows else Map()
  fill_row(edit rows.get_or_insert(name.key, Row { name }), cell, value)
  charts.edit_value(by_choice => { by_choice[choice] = Chart.new(rows) })
  charts
}

fn with_translation(
  take phrasebooks: Phrasebooks,
  phrase: Phrase,
  translated: Value,
) -> Phrasebooks {
  claim leaves_other_languages(result, old phrasebooks, phrase)

  phrasebooks.edit_value(by_language => {
    edit phrasebook = by_language.get_or_insert(phrase.language, Map())
    edit glossary = phrasebook.get_or_insert(phrase.attribute, Map())
    glossary[phrase.original.key] = Translation { original: phrase.original, translated }
  })

  phrasebooks
}

// Whether the layer has the value for the detail, and each of its other entries is as it was.
spec fn is_entered(after: Layer, before: Layer, detail: Detail, value: Value) -> Bool {
  (changed, former) = if detail.market is some(market) {
    (after.by_market.get(market), before.by_market.get(market))
  } else {
    (some(after.everywhere), some(before.everywhere))
  }

  (if detail.market is none {
    identical(after.by_market, before.by_market)
  } else {
    leaves_other_markets(after, before, detail)
  })
    and changed?.get(detail.attribute) is some(some(entered))
    and entered == value
    and every name: Attribute {
      name == detail.attribute or changed?.get(name) == former?.get(name)
    }
}

spec fn is_entered_in_row(after: Charts, before: Charts, cell: Cell, value: Value) -> Bool {
  (choice, key) = (cell.row.choice, cell.row.value.key)
  after.get(choice)?.rows.get(key) is some(row)
    and is_entered(
      row.layer,
      before.get(choice)?.rows.get(key)?.layer else Layer {},
      cell.detail(),
      value,
    )
}

spec fn leaves_other_markets(after: Layer, before: Layer, detail: Detail) -> Bool {
  market = detail.market else return true
  identical(after.everywhere, before.everywhere) and every other: MarketCode {
    other == market or identical(after.by_market.get(other), before.by_market.get(other))
  }
}

spec fn leaves_other_rows(after: Charts, before: Charts, cell: Cell) -> Bool {
  every choice: Attribute {
    every key: Text {
      (changed, row) = (after.get(choice)?.rows.get(key), before.get(choice)?.rows.get(key))
      if choice == cell.row.choice and key == cell.row.value.key {
        changed is some(edited)
          and leaves_other_markets(edited.layer, row?.layer else Layer {}, cell.detail())
      } else {
        identical(changed, row)
      }
    }
  }
}

spec fn leaves_other_conversions(after: Charts, before: Charts, cell: Cell) -> Bool {
  every choice: Attribute {
    every market: MarketCode {
      (after.get(choice)?.converts(choice, market) == true)
        == (before.get(choice)?.converts(choice, market) == true
          or (cell.row.choice == choice and cell.attribute == choice and cell.market == market))
    }
  }
}

spec fn leaves_other_languages(after: Phrasebooks, before: Phrasebooks, phrase: Phrase) -> Bool {
  every other: Language {
    other == phrase.language or identical(after.get(other), before.get(other))
  }
}

// Whether the layer has had the value entered if it's the slot's, and is otherwise as it was.
spec fn is_filled_layer(
  after: Layer,
  before: Layer,
  is_slots: Bool,
  slot: Slot,
  value: Value,
) -> Bool {
  if is_slots and slot is :detail(detail) {
    identical(after, with_detail(before, detail, value))
      and is_entered(after, before, detail, value)
      and leaves_other_markets(after, before, detail)
  } else {
    identical(after, before)
  }
}

// Whether `after` is `before` with the value in the slot, and nothing else changed.
pub spec fn is_filled(after: Family, before: Family, slot: Slot, value: Value) -> Bool {
  opaque
  skus = if slot is :detail(detail) { detail.skus } else { none }
  after.language == before.language
    and after.choices == before.choices
    and after.variants.keys() == before.variants.keys()
    and is_filled_layer(after.shared, before.shared, skus is none, slot, value)
    and (every sku, layer in before.variants {
      after.variants.get(sku) is some(changed)
        and is_filled_layer(changed, layer, skus is some(named) and named.has(sku), slot, value)
    })
    and (if slot is :cell(cell) {
      identical(after.charts, with_cell(before.charts, cell, value))
        and is_entered_in_row(after.charts, before.charts, cell, value)
        and leaves_other_rows(after.charts, before.charts, cell)
        and leaves_other_conversions(after.charts, before.charts, cell)
    } else {
      identical(after.charts, before.charts)
    })
    and match slot {
      :detail(_) | :cell(_) => identical(after.phrasebooks, before.phrasebooks)
      :translation(phrase) => identical(
        after.phrasebooks,
        with_translation(before.phrasebooks, phrase, value),
      ) and leaves_other_languages(after.phrasebooks, before.phrasebooks, phrase)
    }
}

pub fn filled(take family: Family, slot: Slot, value: Value) -> Family {
  claim is_filled(result, old family, slot, value)

  spec before = family
  match slot {
    :detail(detail) => if detail.skus is some(skus) {
      named = Set.of(skus)
      for sku, edit layer in family.variants {
        if named.has(sku) { layer = with_detail(layer, detail, value) }
      }
    } else {
      family.shared = with_detail(family.shared, detail, value)
    }
    :cell(cell) => family.charts = with_cell(family.charts, cell, value)
    :translation(phrase) => family.phrasebooks = with_translation(family.phrasebooks, phrase, value)
  }

  family
}

// Whether `part` is the family with just these of its variants, in this order.
pub spec fn has_just(part: Family, family: Family, skus: [Sku]) -> Bool {
  part.is_part_of(family, skus) and part.variants.keys() == skus
}

pub spec fn is_applied(families: [Family], family: Family, change: Change) -> Bool {
  keys = family.variants.keys()
  match change {
    :set(slot, value) => families.size == 1 and is_filled(families[0], family, slot, value)
    :split(skus) => families.size == 2
      and has_just(families[0], family, keys.filter(sku => not skus.has(sku)))
      and has_just(families[1], family, keys.filter(sku => skus.has(sku)))
    :remove(skus) =>
      families.size == 1 and has_just(families[0], family, keys.filter(sku => not skus.has(sku)))
  }
}

// Returns the changed family, followed by the new one if it was split.
pub fn apply(take family: Family, change: Change) -> List<Family> {
  claim if succeeds { is_applied(result, old family, change) }

  for sku in change.skus() {
    if not family.variants.has(sku) { fail UnknownSku { sku } }
  }

  if change is :set(:cell(cell), _) {
    if column_fault(family.charts, family.choices, cell.row.choice, cell.column()) is some(fault) {
      fail RefusedCell { cell, fault }
    }
  }

  (others, chosen) = family.divide(change.skus())
  match change {
    :set(slot, value) => [filled(family, slot, value)]
    :split(_) => [family.only(others), family.only(chosen)]
    :remove(_) => [family.only(others)]
  }
}
