// Tries the remedies for each cause, and proposes those that were found to do some good.
import ./candidates { Candidates, find_candidates }
import ./causes { Cause, Remedy, find_causes, find_lone_causes }
import ./change { Detail, Slot }
import ./copies { without_copies }
import ./excerpt { Excerpt }
import ./family { Attribute, Family, MarketCode, Sku, category_attribute }
import ./fixes { Fix, Proposal }
import ./inspect { Offer }
import ./reach { offers_reached }
import ./repeats { repeat_nothing, without_repeats }
import ./shortlist { most_listed }
import ./survey { Standing, Survey }

spec fn are_exact(proposals: [Proposal], survey: Survey) -> Bool {
  every proposal in proposals { proposal.is_exact(survey.family, survey.markets) }
}

// Offers the values that have one outcome together.
fn ways_to_choose(survey: Survey, slot: Slot, candidates: Candidates) -> List<Proposal> {
  claim are_exact(result, survey)

  var proposals = List<Proposal>()
  long_lists = candidates.long_lists
  for outcome, group in survey.group_by_outcome(slot, candidates.named) {
    listed = if long_lists.is_empty() { group[..] } else { group.first_items(most_listed) }
    proposals.push(Proposal.of(:choose(copy slot, listed, copy long_lists), outcome) else continue)
  }

  proposals
}

// A slot can reach other markets too, but is only worth filling if it has an effect in these.
fn ways_to_fill(survey: Survey, slot: Slot, markets: [MarketCode]) -> List<Proposal> {
  claim are_exact(result, survey)

  candidates = find_candidates(survey, slot)
  var proposals = ways_to_choose(survey, slot, candidates)
  if candidates.open is some((open, sample)) {
    outcome = survey.outcome(:set(slot, sample))
    if Proposal.of(:enter(slot, open), outcome) is some(proposal) { proposals.push(proposal) }
  }

  proposals.filter(proposal => proposal.has_effect_in(markets))
}

// Whether the offer has a use for what's now in the slot, and accepts it.
fn relies_on(offer: Offer, slot: Slot) -> Bool {
  attribute = slot.attribute()
  is_accepted = offer.attributes().has(attribute) and offer.key(attribute) is not none
  match slot {
    :detail(_) | :cell(_) => is_accepted or attribute == category_attribute
    :translation(phrase) => is_accepted
      and offer.requirement(attribute).translation != :optional
      and offer.excerpt.shows(attribute, phrase.original, phrase.language)
  }
}

// Whether the slot can move a variant out of a row whose conversion the market accepts. A twin's
// isn't worth keeping.
fn loses_a_conversion(family: Family, standing: Standing, slot: Slot) -> Bool {
  :detail(Detail { attribute, skus, market: none }) = slot else return false
  market = standing.market
  family.converts(attribute, market.code) and standing.verdicts.any(verdict => {
    sku = verdict.sku
    is_moved = skus?.has(sku) else (not family.variants[sku].everywhere.has(attribute))
    is_moved
      and not verdict.is_twin()
      and family.origin(sku, market.code, attribute) == :conversion
      and Offer.find(Excerpt.of(family, sku, market))?.key(attribute) is not none
  })
}

// Whether the slot holds a value that's asked for and accepted in a market apart from these.
fn is_accepted_elsewhere(survey: Survey, slot: Slot, markets: [MarketCode]) -> Bool {
  survey.standings.any(standing => {
    not markets.has(standing.market.code)
      and (offers_reached(survey, standing, slot, survey.family)
          .any(offer => relies_on(offer, slot))
        or loses_a_conversion(survey.family, standing, slot))
  })
}

// Tries keeping each of the twins. The earliest stays if several do as much good.
fn best_removal(survey: Survey, twins: [Sku]) -> Proposal? {
  claim if result is some(best) { best.is_exact(survey.family, survey.markets) }

  var removals = List<Proposal>()
  for kept in without_copies(survey, twins) {
    invariant are_exact(removals, survey)

    others = twins.filter(sku => sku != kept)
    removals.push(Proposal.of(:remove(others), survey.outcome(:remove(others))) else continue)
  }

  removals.min_by(removal => removal.rank())
}

// `markets` are those in which the remedy is needed.
fn try_remedy(survey: Survey, remedy: Remedy, markets: [MarketCode]) -> List<Proposal> {
  claim are_exact(result, survey)

  proposal = match remedy {
    :fill(slot) if is_accepted_elsewhere(survey, slot, markets) => return []
    :fill(slot) => return ways_to_fill(survey, slot, markets)
    :split(skus) => Proposal.of(:split(skus), survey.outcome(:split(skus)))
    :keep_one(twins) => best_removal(survey, twins)
  }

  [proposal else return []]
}

// Returns the slots that would override this one in these markets, and the markets that each is
// for.
fn overrides(survey: Survey, slot: Slot, markets: [MarketCode]) -> Map<Slot, List<MarketCode>> {
  var found = Map<Slot, List<MarketCode>>()
  for market in survey.markets {
    if not markets.has(market.code) { continue }
    for own in slot.narrowed_to(market) { found.get_or_insert(own, []).push(market.code) }
  }

  found
}

// Tries one edit for all the markets, and falls back on an override for each.
fn fixes_for(survey: Survey, cause: Cause, markets: [MarketCode]) -> List<Fix> {
  claim every fix in result { are_exact(fix.alternatives, survey) }

  var by_markets = Map<List<MarketCode>, List<Proposal>>()
  for remedy in cause {
    invariant every _, found in by_markets { are_exact(found, survey) }

    proposals = try_remedy(survey, remedy, markets)
    if proposals.is_empty() and remedy is :fill(slot) {
      for own, codes in overrides(survey, slot, markets) {
        invariant every _, found in by_markets { are_exact(found, survey) }

        by_markets.get_or_insert(codes, []).append(ways_to_fill(survey, own, codes))
      }
    } else {
      by_markets.get_or_insert(markets, []).append(proposals)
    }
  }

  by_markets.retain((_, proposals) => not proposals.is_empty())
  by_markets.map((_, proposals) => Fix {
    alternatives: proposals.sorted_by(proposal => proposal.rank()),
  })
}

// Returns the causes that `find` gives in any market, and the markets that have each.
fn gather_causes(survey: Survey, find: fn(Standing) -> Set<Cause>) -> Map<Cause, List<MarketCode>> {
  var causes = Map<Cause, List<MarketCode>>()
  for standing in survey.standings {
    for cause in find(standing) { causes.get_or_insert(cause, []).push(standing.market.code) }
  }

  causes
}

// Returns the attributes that the fixes do some good to, for each variant in each market.
fn mended_by(fixes: [Fix]) -> Set<(MarketCode, Sku, Attribute)> {
  var mended = Set<(MarketCode, Sku, Attribute)>()
  for fix in fixes {
    for proposal in fix.alternatives {
      slot = proposal.action.slot() else continue
      for impact in proposal.outcome { mended.add((impact.market, impact.sku, slot.attribute())) }
    }
  }

  mended
}

// Returns the fixes that clear most first. Each outcome is that of making just that one edit.
pub fn propose_fixes(survey: Survey) -> List<Fix> {
  claim every fix in result { are_exact(fix.alternatives, survey) }
  claim repeat_nothing(result)

  var fixes = List<Fix>()
  causes = gather_causes(survey, standing => find_causes(survey.family, standing))
  for cause, markets in causes { fixes.append(fixes_for(survey, cause, markets)) }

  // Where no one value suits a whole group, its variants may still be mended one at a time.
  mended = mended_by(fixes)
  lone = gather_causes(survey, standing => find_lone_causes(survey.family, standing, mended))
  for cause, markets in lone { fixes.append(fixes_for(survey, cause, markets)) }

  fixes.sort_by(fix => fix.alternatives[0].rank())
  without_repeats(fixes)
}
