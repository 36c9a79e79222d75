// Decides whether each variant is ready, limited or blocked in each market.
import ./family { Family, MarketCode, Sku }
import ./finding { Gap, Status }
import ./inspect { find_gaps }
import ./market { Market }

pub data Verdict { sku: Sku, gaps: List<Gap> }

pub fn Verdict.status(self) -> Status {
  if @gaps.any(gap => gap.blocks) { return :blocked }
  if @gaps.is_empty() { :ready } else { :limited }
}

// The verdicts are in the order of the family's variants.
pub data Judgment { market: MarketCode, verdicts: List<Verdict> }

pub fn judge_in(family: Family, market: Market) -> Judgment {
  verdicts =
    family.variants.keys().map(sku => Verdict { sku, gaps: find_gaps(family, sku, market) })
  Judgment { market: market.code, verdicts }
}

pub fn judge(family: Family, markets: [Market]) -> List<Judgment> {
  markets.map(market => judge_in(family, market))
}

// A market's judgment is the same whichever other markets there are, and whatever they require.
pub proof fn markets_are_independent(
  family: Family,
  first: [Market],
  second: [Market],
  i: Size,
  j: Size,
) {
  require i < first.size, j < second.size, identical(first[i], second[j])

  claim judge(family, first)[i] == judge(family, second)[j]
}
