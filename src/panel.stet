// Tells which values are bound to have the same outcome in a slot, so that just one need be tried.
part proofs/panel

import ./change {
  Slot, Swap, agree_about, filled, fillings_are_swapped, has_all_affected, is_filled,
}
import ./excerpt { Excerpt }
import ./family { Attribute, Family, Sku, category_attribute }
import ./inspect { Offer, are_alike, like_excerpts_have_the_same_gaps }
import ./judge { can_be_inspected, have_same_findings }
import ./market { Category, Market }
import ./profile { like_excerpts_have_the_same_profile }
import ./value { Value }

// The categories that would judge a value in one slot of a family.
pub type Panel {
  pub readonly family: read Family,
  pub readonly markets: [Market],
  pub readonly slot: read Slot,
  // These are the variants that the slot can affect, and the family with just them.
  pub readonly skus: List<Sku>,
  pub readonly affected: Family,
  // Some of them may override the slot. So a marker is entered in it, and those that are then seen
  // to have the marker are the ones whose categories judge.
  marker: read Value,
  marked: Family,
  categories: List<read Category>,
}
  claim is_only_judged(@slot, @family.choices)
  claim @affected.is_part_of(@family, @skus) and has_all_affected(@skus, @family, @slot)
  claim is_filled(@marked, @affected, @slot, @marker)
  claim every market in @markets {
    if @slot.applies_in(market) {
      has_all_judging(@categories, @marked, market, @slot.attribute(), @marker)
    }
  }

// Each category's response to a value.
pub type Responses = List<List<Bool>>

// Whether a value in the slot does nothing but get judged. A choice is also compared and picks a
// row, and a category decides who judges.
pub fn is_only_judged(slot: Slot, choices: [Attribute]) -> Bool {
  attribute = slot.attribute()
  slot is not :translation(_) and attribute != category_attribute and not choices.has(attribute)
}

// Any value will do as the marker.
pub fn Panel.find(family: Family, markets: [Market], slot: Slot, marker: Value) -> Panel {
  proved require is_only_judged(slot, family.choices)
  claim identical(result.family, family)
    and identical(result.markets, markets)
    and identical(result.slot, slot)

  skus = slot.affected_skus(family)
  affected = family.only(skus)
  marked = filled(copy affected, slot, marker)
  var categories = List<read Category>()
  for market in markets {
    if slot.applies_in(market) {
      categories.append(categories_judging(marked, market, slot.attribute(), marker))
    }
  }

  Panel { family, markets, slot, skus, affected, marker, marked, categories }
}

fn categories_judging(
  marked: Family,
  market: Market,
  attribute: Str,
  marker: Value,
) -> List<read Category> {
  from market
  claim has_all_judging(result, marked, market, attribute, marker)

  var ids = Set<Text>(), categories = List<read Category>()
  for sku, _ in marked.variants {
    invariant every id in ids {
      if market.categories.get(id) is some(category) {
        any known in categories { identical(known, category) }
      }
    }

    sources = marked.sources(sku, market.code)
    id = sources.value(category_attribute) else continue
    if sources.value(attribute) == marker and ids.add(id.key) {
      categories.push(market.categories.get(id.key) else continue)
    }
  }

  categories
}

// Returns none if some category would make more of the value than which conditions it meets.
pub fn Panel.responses_to(self, value: Value) -> Responses? {
  claim if result is some(responses) { @responds(value, responses) }

  var responses: Responses = []
  for category in @categories {
    responses.push(try category.response_to(@slot.attribute(), value, @family.choices))
  }

  responses
}

pub spec fn Panel.responds(self, value: Value, responses: Responses) -> Bool {
  responses.size == @categories.size and every i in 0..responses.size {
    @categories[i].response_to(@slot.attribute(), value, @family.choices) == responses[i]
  }
}

// Whether the category of each variant that has the marker in this market is among these.
spec fn has_all_judging(
  categories: [read Category],
  marked: Family,
  market: Market,
  attribute: Str,
  marker: Value,
) -> Bool {
  every sku, _ in marked.variants {
    sources = marked.sources(sku, market.code)
    if sources.value(attribute) == marker
        and sources.value(category_attribute) is some(id)
        and market.categories.get(id.key) is some(category) {
      any known in categories { identical(known, category) }
    }
  }
}

// A value that's tried on behalf of all those that get the same responses from a panel.
pub type StandIn {
  pub readonly panel: read Panel,
  value: read Value,
  pub readonly responses: read Responses,
  pub readonly changed: Family,  // These are the affected variants, with the value in the slot.
}
  claim @panel.responds(@value, @responses)
  claim is_filled(@changed, @panel.affected, @panel.slot, @value)

pub fn StandIn.new(panel: Panel, value: Value, responses: Responses) -> StandIn {
  proved require panel.responds(value, responses)
  claim identical(result.panel, panel) and result.responses == responses

  StandIn { panel, value, responses, changed: filled(copy panel.affected, panel.slot, value) }
}

// Whether `other` gets the same responses, and `whole` is all of the family with that in the slot.
pub spec fn StandIn.stands_for(self, other: Value, whole: Family) -> Bool {
  @panel.responds(other, @responses) and is_filled(whole, @panel.family, @panel.slot, other)
}
