// Decides whether each variant is ready, limited or blocked in each market.
part proofs/judge

import ./compare {
  are_compatible, are_one_product, find_conflicts, have_same_choices, have_same_identifier,
  look_alike_in,
}
import ./excerpt { Excerpt }
import ./family { Attribute, Family, MarketCode, Sku }
import ./finding { Conflict, Gap, Status }
import ./inspect { Offer, find_gaps }
import ./market { Market }
import ./profile { Profile, describes }
import ./rules {
  are_twins, are_twins_in, belong_together, blocks_only_for_cause, can_be_listed_together, disagree,
  is_given_for, lists_no_disagreement, lists_nothing_unconverted, lists_only_compatible,
  lists_only_complete, offer_at, share_an_identifier,
}

pub data Verdict { sku: Sku, gaps: List<Gap>, conflicts: List<Conflict> }

pub fn Verdict.status(self) -> Status {
  if @gaps.any(gap => gap.blocks) or not @conflicts.is_empty() { return :blocked }
  if @gaps.is_empty() { :ready } else { :limited }
}

// Whether it has another variant's choices, even before they're translated.
pub fn Verdict.is_twin(self) -> Bool { @conflicts.any(conflict => conflict is :twin(_, none)) }

// The verdicts are in the order of the family's variants.
pub data Judgment { market: MarketCode, verdicts: List<Verdict> }

pub spec fn profile_of(family: Family, market: Market, sku: Sku) -> Profile {
  if family.variants.has(sku) {
    Profile.find(Excerpt.of(family, sku, market))
  } else {
    Profile { sku }
  }
}

pub spec fn profiles_of(family: Family, market: Market) -> [Profile] {
  claim result.size == family.variants.size

  family.variants.keys().map(sku => profile_of(family, market, sku))
}

// Returns the verdict that `judge_in` gives a variant, or none if it isn't in the family.
pub spec fn verdict_on(family: Family, market: Market, sku: Sku) -> Verdict? {
  opaque

  claim if result is some(verdict) { verdict.sku == sku and family.variants.has(sku) }

  position = try family.variants.keys().find(sku)
  Verdict {
    sku,
    gaps: find_gaps(Excerpt.of(family, sku, market)),
    conflicts: try find_conflicts(profiles_of(family, market), market.languages).get(position),
  }
}

pub spec fn are_verdicts_on(verdicts: [Verdict], family: Family, market: Market) -> Bool {
  skus = family.variants.keys()
  verdicts.size == skus.size
    and every i in 0..skus.size { verdict_on(family, market, skus[i]) == verdicts[i] }
}

// Whether the variant's gaps and profile are found without a panic, or memory running out.
pub spec fn can_be_inspected(family: Family, sku: Sku, market: Market) -> Bool {
  family.variants.has(sku)
    and find_gaps(Excerpt.of(family, sku, market)) returns _
    and Profile.find(Excerpt.of(family, sku, market)) returns _
}

// This holds whenever `judge_in` returns. Otherwise there are no verdicts to speak of.
pub spec fn can_be_judged(family: Family, market: Market) -> Bool {
  opaque
  every sku in family.variants.keys() { can_be_inspected(family, sku, market) }
}

pub spec fn have_same_findings(one: Family, other: Family, sku: Sku, market: Market) -> Bool {
  one.variants.has(sku)
    and other.variants.has(sku)
    and find_gaps(Excerpt.of(one, sku, market)) == find_gaps(Excerpt.of(other, sku, market))
    and profile_of(one, market, sku) == profile_of(other, market, sku)
}

pub fn find_profiles(family: Family, market: Market) -> List<Profile> {
  claim result == profiles_of(family, market)
  claim every i, profile in result { is_profile_at(profile, family, market, i) }
  claim every sku, _ in family.variants { Profile.find(Excerpt.of(family, sku, market)) returns _ }

  family.variants.keys().map(sku => Profile.find(Excerpt.of(family, sku, market)))
}

pub fn judge_in(family: Family, market: Market) -> Judgment {
  claim result.market == market.code and are_verdicts_on(result.verdicts, family, market)
  claim can_be_judged(family, market)
  claim lists_only_complete(result.verdicts, family, market)
  claim lists_only_compatible(result.verdicts, family, market)
  claim lists_no_disagreement(result.verdicts, family, market)
  claim lists_nothing_unconverted(result.verdicts, family, market)
  claim blocks_only_for_cause(result.verdicts, family, market)

  skus = family.variants.keys()
  profiles = find_profiles(family, market)
  conflicts = find_conflicts(profiles, market.languages)
  proof all_profiles_stand_for_offers(profiles, family, market)
  verdicts = List.filled_by(skus.size, index => Verdict {
    sku: skus[index],
    gaps: find_gaps(Excerpt.of(family, skus[index], market)),
    conflicts: conflicts[index],
  })

  // No SKU is repeated, so each verdict is found at its own position.
  prove every i in 0..skus.size { family.variants.keys().find(skus[i]) == i }
  proof listed_variants_agree(verdicts, family, market)
  proof listed_variants_are_converted(verdicts, family, market)
  Judgment { market: market.code, verdicts }
}

pub fn judge(family: Family, markets: [Market]) -> List<Judgment> {
  claim result.size == markets.size
  claim every i in 0..markets.size { result[i] == judge_in(family, markets[i]) }

  markets.map(market => judge_in(family, market))
}

// A market's judgment is the same whichever other markets there are, and whatever they require.
pub proof fn markets_are_independent(
  family: Family,
  first: [Market],
  second: [Market],
  i: Size,
  j: Size,
) {
  require i < first.size, j < second.size, identical(first[i], second[j])

  claim if judge(family, first) returns one {
    if judge(family, second) returns other { one[i] == other[j] }
  }
}
