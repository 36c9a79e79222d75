// Decides whether each variant is ready, limited or blocked in each market.
import ./compare { find_conflicts }
import ./excerpt { Excerpt }
import ./family { Family, MarketCode, Sku, category_attribute }
import ./finding { Conflict, Gap, Status }
import ./inspect { Offer, find_gaps }
import ./market { Market }
import ./profile { Profile }

pub data Verdict { sku: Sku, gaps: List<Gap>, conflicts: List<Conflict> }

pub fn Verdict.status(self) -> Status {
  if @gaps.any(gap => gap.blocks) or not @conflicts.is_empty() { return :blocked }
  if @gaps.is_empty() { :ready } else { :limited }
}

// The verdicts are in the order of the family's variants.
pub data Judgment { market: MarketCode, verdicts: List<Verdict> }

spec fn differ_in_a_choice(first: Offer, second: Offer) -> Bool {
  any choice in first.excerpt.choices { first.key(choice) != second.key(choice) }
}

spec fn belong_together(first: Offer, second: Offer) -> Bool {
  first.category.id.key == second.category.id.key
    and every attribute, stated in first.category.requirements {
      if attribute != category_attribute
          and stated.consistency == :same
          and second.category.requirements.get(attribute)?.consistency == :same
          and first.key(attribute) is some(one)
          and second.key(attribute) is some(other) {
        one == other
      }
    }
}

pub fn judge_in(family: Family, market: Market) -> Judgment {
  claim result.verdicts.map(verdict => verdict.sku) == family.variants.keys()

  // A variant that can be listed has a category, and all that it requires. It's ready unless it has
  // some lesser fault.
  claim every verdict in result.verdicts {
    verdict.status() == :blocked
      or (Offer.find(Excerpt.of(family, verdict.sku, market)) is some(offer)
        and offer.is_complete()
        and (verdict.status() == :ready) == offer.is_perfect())
  }

  // Any two that can be listed are the same product, and a buyer can tell them apart.
  claim every i, later in result.verdicts {
    every j in 0..i {
      if later.status() != :blocked
          and result.verdicts[j].status() != :blocked
          and Offer.find(Excerpt.of(family, later.sku, market)) is some(first)
          and Offer.find(Excerpt.of(family, result.verdicts[j].sku, market)) is some(second) {
        differ_in_a_choice(first, second) and belong_together(first, second)
      }
    }
  }

  skus = family.variants.keys()
  profiles = skus.map(sku => Profile.find(Excerpt.of(family, sku, market)))
  conflicts = find_conflicts(profiles, market.languages)
  var verdicts = List<Verdict>()
  for index, sku in skus {
    verdicts.push(Verdict {
      sku,
      gaps: find_gaps(Excerpt.of(family, sku, market)),
      conflicts: conflicts[index],
    })
  }

  Judgment { market: market.code, verdicts }
}

pub fn judge(family: Family, markets: [Market]) -> List<Judgment> {
  claim result.size == markets.size
  claim every i in 0..markets.size { result[i] == judge_in(family, markets[i]) }

  markets.map(market => judge_in(family, market))
}

// A market's judgment is the same whichever other markets there are, and whatever they require.
pub proof fn markets_are_independent(
  family: Family,
  first: [Market],
  second: [Market],
  i: Size,
  j: Size,
) {
  require i < first.size, j < second.size, identical(first[i], second[j])

  claim if judge(family, first) returns one {
    if judge(family, second) returns other { one[i] == other[j] }
  }
}
