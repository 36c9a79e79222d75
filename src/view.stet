// A family as one market sees it.
import ./excerpt { Excerpt }
import ./family { Family, Origin }
import ./inspect { Offer }
import ./market { Market }
import ./value { Value }

pub data View { family: read Family, market: read Market }

pub fn View.value(self, sku: Str, attribute: Str) -> Value? {
  @family.value(sku, @market.code, attribute)
}

pub fn View.key(self, sku: Str, attribute: Str) -> Text? { @value(sku, attribute)?.key }

pub fn View.origin(self, sku: Str, attribute: Str) -> Origin? {
  @family.origin(sku, @market.code, attribute)
}

pub fn View.must_be_distinct(self, sku: Str, attribute: Str) -> Bool {
  offer = Offer.find(Excerpt.of(@family, sku, @market)) else return false
  offer.requirement(attribute).consistency == :distinct
}

pub fn View.votes_with_invalid(self, sku: Str, attribute: Str) -> Bool {
  offer = Offer.find(Excerpt.of(@family, sku, @market)) else return false
  offer.category.demands(:same, attribute, @family.choices)
    and offer.key(attribute) is none
    and offer.held_key(:same, attribute) is not none
}
