// Narrows a report's fixes to those that some of its markets need.
import ./family { MarketCode }
import ./fixes { Fix, Proposal }
import ./repeats { is_offered_by, repeat_nothing, without_repeats }

spec fn does_good_in(proposal: Proposal, markets: [MarketCode]) -> Bool {
  any impact in proposal.outcome { markets.has(impact.market) and impact.effect != :lowered }
}

spec fn is_among(proposal: Proposal, fixes: [Fix]) -> Bool {
  any fix in fixes { fix.alternatives.has(proposal) }
}

// Whether `needed` offers just those of the fixes' alternatives that do some good in the markets.
pub spec fn are_needed_in(markets: [MarketCode], needed: [Fix], fixes: [Fix]) -> Bool {
  (every fix in needed {
    every proposal in fix.alternatives {
      does_good_in(proposal, markets) and is_among(proposal, fixes)
    }
  })
    and every fix in fixes {
      every proposal in fix.alternatives {
        if does_good_in(proposal, markets) { is_offered_by(proposal, needed) }
      }
    }
}

spec fn leads_with_best_in(fix: Fix, markets: [MarketCode]) -> Bool {
  every other in fix.alternatives {
    other.cleared_in(markets) <= fix.alternatives[0].cleared_in(markets)
  }
}

pub spec fn clear_most_first(fixes: [Fix], markets: [MarketCode]) -> Bool {
  (every fix in fixes { leads_with_best_in(fix, markets) }) and every i in 1..fixes.size {
    fixes[i].alternatives[0].cleared_in(markets) <= fixes[i - 1].alternatives[0].cleared_in(markets)
  }
}

// Returns the fixes for these markets, with what clears most there first. Their outcomes stay
// whole, since an edit has its effects in the other markets all the same.
pub fn needed_in(fixes: [Fix], markets: [MarketCode]) -> List<Fix> {
  claim are_needed_in(markets, result, fixes)
  claim clear_most_first(result, markets)
  claim repeat_nothing(result)

  var useful = List<Fix>()
  for fix in fixes {
    left = fix.alternatives.filter(proposal => proposal.has_effect_in(markets))
    if left.is_empty() { continue }
    narrowed = Fix { alternatives: left.sorted_by(proposal => proposal.rank_in(markets)) }
    prove leads_with_best_in(narrowed, markets)  // Without this step, the search is slow.
    useful.push(narrowed)
  }

  var needed = without_repeats(useful)
  needed.sort_by(fix => fix.alternatives[0].rank_in(markets))
  needed
}
