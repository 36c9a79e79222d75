// The rules that a market's verdicts are proved to keep. Nothing here is built into the program.
import ./excerpt { Excerpt }
import ./family { Attribute, Family, category_attribute }
import ./inspect { Offer }
import ./judge { Verdict }
import ./language { Language }
import ./market { Market }
import ./value { Value }

// Returns the value of an attribute that has to be the same throughout a listing, unless it's both
// required and invalid.
pub spec fn identity(offer: Offer, attribute: Str) -> Text? {
  if attribute == category_attribute { return offer.category.id.key }
  is_marked = offer.category.requirements.get(attribute)?.consistency == :same
  is_barred_choice = offer.excerpt.choices.has(attribute)
    and offer.category.varies_by is some(allowed)
    and not allowed.has(attribute)
  if is_marked or is_barred_choice { offer.counted_key(:same, attribute) } else { none }
}

// Returns the valid value of an attribute that has to be distinct within a listing.
pub spec fn identifier(offer: Offer, attribute: Str) -> Text? {
  if offer.category.requirements.get(attribute)?.consistency == :distinct {
    offer.key(attribute)
  } else {
    none
  }
}

pub spec fn belong_together(first: Offer, second: Offer) -> Bool {
  every attribute: Attribute {
    if identity(first, attribute) is some(one) and identity(second, attribute) is some(other) {
      one == other
    }
  }
}

pub spec fn share_an_identifier(first: Offer, second: Offer) -> Bool {
  any attribute: Attribute {
    identifier(first, attribute) is some(one) and identifier(second, attribute) == one
  }
}

// Whether each choice has the same normalized value.
pub spec fn are_twins(first: Offer, second: Offer) -> Bool {
  every choice in first.excerpt.choices {
    first.key(choice) is some(one) and second.key(choice) == one
  }
}

// Whether each choice either has the same normalized value, or reads the same in this language.
pub spec fn are_twins_in(language: Language, first: Offer, second: Offer) -> Bool {
  every choice in first.excerpt.choices {
    first.look(choice, language) is some(one)
      and second.look(choice, language) is some(other)
      and (one.key == other.key or one.shown == other.shown)
  }
}

// Whether two variants are one product, and both a buyer and the market can tell them apart.
pub spec fn can_be_listed_together(first: Offer, second: Offer) -> Bool {
  opaque
  belong_together(first, second)
    and not share_an_identifier(first, second)
    and not are_twins(first, second)
    and every language in first.excerpt.market.languages {
      not are_twins_in(language, first, second)
    }
}

// Returns the offer of the variant at this position, or none if it has no category in the market.
pub spec fn offer_at(family: Family, market: Market, position: Int) -> Offer? {
  Offer.find(Excerpt.of(family, try family.variants.keys().get(position), market))
}

// There's a verdict for each variant. One that can be listed has a category and all that it
// requires, and is ready unless it has some lesser fault.
pub spec fn lists_only_complete(verdicts: [Verdict], family: Family, market: Market) -> Bool {
  verdicts.map(verdict => verdict.sku) == family.variants.keys() and every i, verdict in verdicts {
    if verdict.status() != :blocked {
      offer_at(family, market, i) is some(offer)
        and offer.is_complete()
        and (verdict.status() == :ready) == offer.is_perfect()
    }
  }
}

// Any two variants that can be listed are the same product, and can be told apart.
pub spec fn lists_only_compatible(verdicts: [Verdict], family: Family, market: Market) -> Bool {
  every i in 0..verdicts.size {
    every j in 0..verdicts.size {
      if i != j and verdicts[i].status() != :blocked and verdicts[j].status() != :blocked {
        offer_at(family, market, i) is some(first)
          and offer_at(family, market, j) is some(second)
          and can_be_listed_together(first, second)
      }
    }
  }
}

// Returns whatever the seller gave for an attribute that has to be the same, accepted or not.
pub spec fn given_identity(offer: Offer, attribute: Str) -> Text? {
  if attribute == category_attribute { return offer.category.id.key }
  if not offer.category.demands(:same, attribute, offer.excerpt.choices) { return none }
  offer.requirement(attribute).format.meaning(try offer.value(attribute))
}

pub spec fn disagree(first: Offer, second: Offer) -> Bool {
  opaque
  any attribute: Attribute {
    given_identity(first, attribute) is some(one)
      and given_identity(second, attribute) is some(other)
      and one != other
  }
}

// No two variants that can be listed disagree on something that has to be the same.
pub spec fn lists_no_disagreement(verdicts: [Verdict], family: Family, market: Market) -> Bool {
  every i in 0..verdicts.size {
    every j in 0..verdicts.size {
      if verdicts[i].status() != :blocked
          and verdicts[j].status() != :blocked
          and offer_at(family, market, i) is some(first)
          and offer_at(family, market, j) is some(second) {
        i == j or not disagree(first, second)
      }
    }
  }
}

// Whether the seller gave this value of a choice for this very market, on the variant or its row.
pub spec fn is_given_for(market: Str, value: Value, family: Family, sku: Str, choice: Str) -> Bool {
  (family.variants.get(sku)?.by_market.get(market)?.get(choice) else none) == value
    or family.conversion(sku, choice, market) == value
}

// Where a chart converts, no variant can be listed under a value that wasn't given for the market.
pub spec fn lists_nothing_unconverted(verdicts: [Verdict], family: Family, market: Market) -> Bool {
  opaque
  every i, verdict in verdicts {
    every choice: Attribute {
      if verdict.status() != :blocked and family.is_converted(choice, market.code) {
        offer_at(family, market, i)?.value(choice) is some(listed)
          and is_given_for(market.code, listed, family, verdict.sku, choice)
      }
    }
  }
}

// A variant that's complete is blocked only if there's another that it can't be listed with.
pub spec fn blocks_only_for_cause(verdicts: [Verdict], family: Family, market: Market) -> Bool {
  every i, verdict in verdicts {
    if verdict.status() == :blocked
        and offer_at(family, market, i) is some(offer)
        and offer.is_complete() {
      any j in 0..verdicts.size {
        j != i
          and offer_at(family, market, j) is some(other)
          and not can_be_listed_together(offer, other)
      }
    }
  }
}
