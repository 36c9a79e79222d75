// Why the value that's entered in a slot makes no difference to any other attribute.
part of change

// It relates two things that are the same, except that where one has `first` for the attribute, the
// other may have `second`.
pub data Swap { attribute: Str, first: read Value, second: read Value }

spec fn Swap.relates_details(self, one: read Details?, other: read Details?) -> Bool {
  every name: Attribute {
    one?.get(name) == other?.get(name)
      or (name == @attribute
        and one?.get(name) is some(some(mine))
        and mine == @first
        and other?.get(name) is some(some(theirs))
        and theirs == @second)
  }
}

spec fn Swap.relates_layers(self, one: Layer, other: Layer, market: MarketCode) -> Bool {
  @relates_details(one.everywhere, other.everywhere)
    and @relates_details(one.by_market.get(market), other.by_market.get(market))
}

spec fn Swap.relates_rows(self, one: RowSources, other: RowSources) -> Bool {
  one.choice == other.choice
    and one.is_converted == other.is_converted
    and @relates_details(one.row, other.row)
    and @relates_details(one.row_in_market, other.row_in_market)
}

pub spec fn Swap.relates_values(self, one: Value?, other: Value?, name: Attribute) -> Bool {
  one == other or (name == @attribute and one == @first and other == @second)
}

pub spec fn Swap.relates(self, one: Sources, other: Sources) -> Bool {
  every name: Attribute { @relates_values(one.value(name), other.value(name), name) }
}

proof fn layers_are_swapped(
  swap: Swap,
  layer: Layer,
  detail: Detail,
  market: MarketCode,
  one: Layer,
  other: Layer,
) {
  require detail.attribute == swap.attribute
  require is_entered(one, layer, detail, swap.first), is_entered(other, layer, detail, swap.second)
  claim swap.relates_layers(one, other, market)
}

proof fn sources_are_swapped(swap: Swap, one: Sources, other: Sources, name: Attribute) {
  require swap.relates_details(one.family, other.family),
    swap.relates_details(one.family_in_market, other.family_in_market)
  require swap.relates_details(one.variant, other.variant),
    swap.relates_details(one.variant_in_market, other.variant_in_market)
  require one.charts.size == other.charts.size,
    every i in 0..one.charts.size { swap.relates_rows(one.charts[i], other.charts[i]) }
  claim swap.relates_values(one.value(name), other.value(name), name)
}

spec fn Swap.relates_found(self, one: RowSources?, other: RowSources?) -> Bool {
  first = one else return other is none
  other is some(second) and @relates_rows(first, second)
}

spec fn Swap.relates_charts(self, one: [RowSources], other: [RowSources]) -> Bool {
  one.size == other.size and every i in 0..one.size { @relates_rows(one[i], other[i]) }
}

proof fn charts_are_swapped(
  swap: Swap,
  one: Family,
  other: Family,
  sku: Sku,
  market: MarketCode,
  choices: [Attribute],
) {
  require one.variants.has(sku), other.variants.has(sku)
  require every choice in choices {
    swap.relates_found(one.row_sources(sku, choice, market), other.row_sources(sku, choice, market))
  }

  claim swap.relates_charts(
    choices.filter_map(choice => one.row_sources(sku, choice, market)),
    choices.filter_map(choice => other.row_sources(sku, choice, market)),
  )

  if choices.size > 0 {
    charts_are_swapped(swap, one, other, sku, market, choices[..choices.size - 1])
  }
}

proof fn row_is_swapped(
  swap: Swap,
  one: Charts,
  other: Charts,
  before: Charts,
  cell: Cell,
  choice: Attribute,
  picked: Value?,
  market: MarketCode,
) {
  require cell.attribute == swap.attribute
  require is_entered_in_row(one, before, cell, swap.first),
    is_entered_in_row(other, before, cell, swap.second)
  require leaves_other_rows(one, before, cell), leaves_other_rows(other, before, cell)
  require leaves_other_conversions(one, before, cell), leaves_other_conversions(other, before, cell)
  claim swap.relates_found(
    one.get(choice)?.sources(choice, picked, market),
    other.get(choice)?.sources(choice, picked, market),
  )
}

// Whether two families would be the same if this were their only variant.
pub spec fn agree_about(one: Family, other: Family, sku: Sku) -> Bool {
  one.variants.has(sku)
    and identical(one.variants.get(sku), other.variants.get(sku))
    and one.language == other.language
    and one.choices == other.choices
    and identical(one.shared, other.shared)
    and identical(one.charts, other.charts)
    and identical(one.phrasebooks, other.phrasebooks)
}

proof fn filled_layers_are_swapped(
  swap: Swap,
  slot: Slot,
  one: Family,
  before_one: Family,
  other: Family,
  before_other: Family,
  sku: Sku,
  market: MarketCode,
) {
  require agree_about(before_one, before_other, sku), slot.attribute() == swap.attribute
  require is_filled(one, before_one, slot, swap.first),
    is_filled(other, before_other, slot, swap.second)

  claim one.variants.has(sku) and other.variants.has(sku)
  claim swap.relates_layers(one.shared, other.shared, market)
  claim swap.relates_layers(one.variants[sku], other.variants[sku], market)

  if slot is :detail(detail) {
    if detail.skus is some(skus) {
      if skus.has(sku) {
        layers_are_swapped(
          swap,
          before_one.variants[sku],
          detail,
          market,
          one.variants[sku],
          other.variants[sku],
        )
      }
    }
  }
}

pub proof fn fillings_are_swapped(
  swap: Swap,
  slot: Slot,
  one: Family,
  before_one: Family,
  other: Family,
  before_other: Family,
  sku: Sku,
  market: MarketCode,
) {
  require agree_about(before_one, before_other, sku),
    slot.attribute() == swap.attribute,
    not before_one.choices.has(swap.attribute)
  require is_filled(one, before_one, slot, swap.first),
    is_filled(other, before_other, slot, swap.second)
  require one.variants.has(sku), other.variants.has(sku)

  claim swap.relates(one.sources(sku, market), other.sources(sku, market))

  filled_layers_are_swapped(swap, slot, one, before_one, other, before_other, sku, market)
  prove one.choices == other.choices and one.choices == before_one.choices
  prove every choice in one.choices { one.picked(sku, choice) == other.picked(sku, choice) }
  prove every choice in one.choices {
    swap.relates_found(one.row_sources(sku, choice, market), other.row_sources(sku, choice, market))
  } by {
    if slot is :cell(cell) {
      row_is_swapped(
        swap,
        one.charts,
        other.charts,
        before_one.charts,
        cell,
        choice,
        one.picked(sku, choice),
        market,
      )
    } else {
      prove identical(one.charts, other.charts)
    }
  }

  charts_are_swapped(swap, one, other, sku, market, one.choices)
  (first, second) = (one.sources(sku, market), other.sources(sku, market))
  prove every name: Attribute {
    swap.relates_values(first.value(name), second.value(name), name)
  } by {
    sources_are_swapped(swap, first, second, name)
  }
}
