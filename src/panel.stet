// Tells which values are bound to have the same outcome in a slot, so that just one need be tried.
part proofs/panel

import ./change { Slot, Swap, agree_about, fillings_are_swapped, is_filled }
import ./excerpt { Excerpt }
import ./family { Attribute, Family, Sku, category_attribute }
import ./inspect { Offer, are_alike, like_excerpts_have_the_same_gaps }
import ./judge { can_be_inspected, have_same_findings }
import ./market { Category, Market }
import ./profile { like_excerpts_have_the_same_profile }
import ./value { Value }

// The categories that would judge a value of one attribute.
pub data Panel { attribute: Str, choices: [Attribute], categories: List<read Category> }

// Each category's response to a value.
pub type Responses = List<List<Bool>>

// Whether a value in the slot does nothing but get judged. A choice is also compared and picks a
// row, and a category decides who judges.
pub fn is_only_judged(slot: Slot, choices: [Attribute]) -> Bool {
  attribute = slot.attribute()
  slot is not :translation(_) and attribute != category_attribute and not choices.has(attribute)
}

// `probe` has had `sample` entered in the slot. That shows which variants take the slot's value.
pub fn Panel.find(probe: Family, markets: [Market], slot: Slot, sample: Value) -> Panel {
  claim result.attribute == slot.attribute() and result.choices == probe.choices
  claim every market in markets {
    not slot.applies_in(market) or result.is_whole(probe, market, sample)
  }

  var panel = Panel { attribute: slot.attribute(), choices: probe.choices, categories: [] }
  for market in markets {
    if slot.applies_in(market) {
      panel.categories.append(categories_judging(probe, market, panel.attribute, sample))
    }
  }

  panel
}

fn categories_judging(
  probe: Family,
  market: Market,
  attribute: Str,
  sample: Value,
) -> List<read Category> {
  from market
  claim has_all_judging(result, probe, market, attribute, sample)

  var ids = Set<Text>(), categories = List<read Category>()
  for sku, _ in probe.variants {
    invariant every id in ids {
      if market.categories.get(id) is some(category) {
        any known in categories { identical(known, category) }
      }
    }

    sources = probe.sources(sku, market.code)
    id = sources.value(category_attribute) else continue
    if sources.value(attribute) == sample and ids.add(id.key) {
      categories.push(market.categories.get(id.key) else continue)
    }
  }

  categories
}

// Returns none if some category would make more of the value than which conditions it meets.
pub fn Panel.responses_to(self, value: Value) -> Responses? {
  claim if result is some(responses) { @responds(value, responses) }

  var responses: Responses = []
  for category in @categories {
    responses.push(try category.response_to(@attribute, value, @choices))
  }

  responses
}

pub spec fn Panel.responds(self, value: Value, responses: Responses) -> Bool {
  responses.size == @categories.size and every i in 0..responses.size {
    @categories[i].response_to(@attribute, value, @choices) == responses[i]
  }
}

pub spec fn Panel.is_whole(self, probe: Family, market: Market, sample: Value) -> Bool {
  has_all_judging(@categories, probe, market, @attribute, sample)
}

// Whether the category of each variant that has the sample in this market is among these.
spec fn has_all_judging(
  categories: [read Category],
  probe: Family,
  market: Market,
  attribute: Str,
  sample: Value,
) -> Bool {
  every sku, _ in probe.variants {
    sources = probe.sources(sku, market.code)
    if sources.value(attribute) == sample
        and sources.value(category_attribute) is some(id)
        and market.categories.get(id.key) is some(category) {
      any known in categories { identical(known, category) }
    }
  }
}
