// Decides whether each variant is ready, limited or blocked in each market.
import ./compare { find_conflicts }
import ./family { Family, MarketCode, Sku }
import ./finding { Conflict, Gap, Status }
import ./inspect { find_gaps }
import ./market { Market }
import ./profile { Profile }

pub data Verdict { sku: Sku, gaps: List<Gap>, conflicts: List<Conflict> }

pub fn Verdict.status(self) -> Status {
  if @gaps.any(gap => gap.blocks) or not @conflicts.is_empty() { return :blocked }
  if @gaps.is_empty() { :ready } else { :limited }
}

// The verdicts are in the order of the family's variants.
pub data Judgment { market: MarketCode, verdicts: List<Verdict> }

pub fn judge_in(family: Family, market: Market) -> Judgment {
  skus = family.variants.keys()
  profiles = skus.map(sku => Profile.find(family, sku, market))
  conflicts = find_conflicts(profiles, market.languages)
  var verdicts = List<Verdict>()
  for index, sku in skus {
    verdicts.push(Verdict {
      sku,
      gaps: find_gaps(family, sku, market),
      conflicts: conflicts[index],
    })
  }

  Judgment { market: market.code, verdicts }
}

pub fn judge(family: Family, markets: [Market]) -> List<Judgment> {
  markets.map(market => judge_in(family, market))
}

// A market's judgment is the same whichever other markets there are, and whatever they require.
pub proof fn markets_are_independent(
  family: Family,
  first: [Market],
  second: [Market],
  i: Size,
  j: Size,
) {
  require i < first.size, j < second.size, identical(first[i], second[j])

  claim judge(family, first)[i] == judge(family, second)[j]
}
