// Why two values that get the same responses from a panel give a variant the same findings.
part of panel

proof fn swapped_excerpts_are_alike(swap: Swap, one: Excerpt, other: Excerpt) {
  require one.is_same_but_for_values(other),
    swap.relates(one.sources, other.sources),
    swap.attribute != category_attribute
  require one.sources.value(swap.attribute) == other.sources.value(swap.attribute)
    or if Offer.find(one) is some(offer) {
      offer.category.responds_alike(swap.attribute, swap.first, swap.second, one.choices)
    }

  claim are_alike(one, other)
}

// `probe` and `tried` are a part of the family with the sample and the first value entered, and
// `whole` is all of it with the second.
pub proof fn like_values_give_the_same_findings(
  panel: Panel,
  responses: Responses,
  slot: Slot,
  sample: Value,
  first: Value,
  second: Value,
  probe: Family,
  tried: Family,
  whole: Family,
  part: Family,
  family: Family,
  sku: Sku,
  market: Market,
) {
  require is_only_judged(slot, family.choices), agree_about(part, family, sku)
  require is_filled(probe, part, slot, sample),
    is_filled(tried, part, slot, first),
    is_filled(whole, family, slot, second)
  require panel.attribute == slot.attribute(),
    panel.choices == family.choices,
    panel.is_whole(probe, market, sample)
  require panel.responds(first, responses), panel.responds(second, responses)
  require can_be_inspected(tried, sku, market), can_be_inspected(whole, sku, market)

  claim have_same_findings(whole, tried, sku, market)

  attribute = slot.attribute()
  swap = Swap { attribute, first, second }
  fillings_are_swapped(swap, slot, tried, part, whole, family, sku, market.code)
  fillings_are_swapped(
    Swap { attribute, first: sample, second: first },
    slot,
    probe,
    part,
    tried,
    part,
    sku,
    market.code,
  )
  fillings_are_swapped(
    Swap { attribute, first: sample, second },
    slot,
    probe,
    part,
    whole,
    family,
    sku,
    market.code,
  )

  (one, other) = (Excerpt.of(tried, sku, market), Excerpt.of(whole, sku, market))
  prove one.is_same_but_for_values(other)
  probed = probe.sources(sku, market.code)
  prove probed.value(category_attribute) == one.sources.value(category_attribute)
  prove probed.value(attribute) == sample
    or one.sources.value(attribute) == other.sources.value(attribute)
  swapped_excerpts_are_alike(swap, one, other)
  like_excerpts_have_the_same_gaps(one, other)
  like_excerpts_have_the_same_profile(one, other)
}
