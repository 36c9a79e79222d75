// Why two values that get the same responses from a panel give a variant the same findings.
part of panel

proof fn swapped_excerpts_are_alike(swap: Swap, one: Excerpt, other: Excerpt) {
  require one.is_same_but_for_values(other),
    swap.relates(one.sources, other.sources),
    swap.attribute != category_attribute
  require one.sources.value(swap.attribute) == other.sources.value(swap.attribute)
    or if Offer.find(one) is some(offer) {
      offer.category.responds_alike(swap.attribute, swap.first, swap.second, one.choices)
    }

  claim are_alike(one, other)
}

pub proof fn like_values_give_the_same_findings(
  stand_in: StandIn,
  value: Value,
  whole: Family,
  sku: Sku,
  market: Market,
) {
  spec panel = stand_in.panel
  spec changed = stand_in.changed

  require stand_in.stands_for(value, whole), panel.skus.has(sku)
  require (any own in panel.markets { identical(own, market) }), panel.slot.applies_in(market)
  require can_be_inspected(changed, sku, market), can_be_inspected(whole, sku, market)

  claim have_same_findings(whole, changed, sku, market)

  // The marker, the stand-in and the value each appear in the same places.
  (slot, family, affected, marked) = (panel.slot, panel.family, panel.affected, panel.marked)
  (attribute, code) = (slot.attribute(), market.code)
  prove agree_about(affected, family, sku)
  swap = Swap { attribute, first: stand_in.value, second: value }
  to_stand_in = Swap { attribute, first: panel.marker, second: stand_in.value }
  to_value = Swap { attribute, first: panel.marker, second: value }
  fillings_are_swapped(swap, slot, changed, affected, whole, family, sku, code)
  fillings_are_swapped(to_stand_in, slot, marked, affected, changed, affected, sku, code)
  fillings_are_swapped(to_value, slot, marked, affected, whole, family, sku, code)

  // So if the variant sees any difference, it had the marker, and its category is on the panel.
  (one, other) = (Excerpt.of(changed, sku, market), Excerpt.of(whole, sku, market))
  prove one.is_same_but_for_values(other)
  prove has_all_judging(panel.categories, marked, market, attribute, panel.marker)
  sources = marked.sources(sku, code)
  prove sources.value(category_attribute) == one.sources.value(category_attribute)
  prove sources.value(attribute) == panel.marker
    or one.sources.value(attribute) == other.sources.value(attribute)
  swapped_excerpts_are_alike(swap, one, other)
  like_excerpts_have_the_same_gaps(one, other)
  like_excerpts_have_the_same_profile(one, other)
}
