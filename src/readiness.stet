// The library's main entry point, which judges a family and proposes fixes.
import ./chart { RowName }
import ./family { Family, MarketCode, Sku }
import ./fixes { Fix }
import ./judge { Judgment, judge_in }
import ./market { Market }
import ./named_markets { are_needed_in, clear_most_first, needed_in }
import ./remedies { propose_fixes }
import ./repeats { repeat_nothing }
import ./rules {
  blocks_only_for_cause, lists_no_disagreement, lists_nothing_unconverted, lists_only_compatible,
  lists_only_complete,
}
import ./survey { Survey }

pub data Report {
  family: Text,
  skus: List<Sku>,
  judgments: List<Judgment>,
  fixes: List<Fix>,
  // The family has details for these markets, but they weren't judged. They may be misspelled.
  unknown_markets: List<MarketCode>,
  unused_rows: List<RowName>,  // No variant takes these.
}

fn unknown_markets(family: Family, markets: [Market]) -> List<MarketCode> {
  var named = Set.of(family.shared.by_market.keys())
  for _, variant in family.variants { named.extend(variant.by_market.keys()) }
  for _, chart in family.charts {
    for _, row in chart.rows { named.extend(row.layer.by_market.keys()) }
  }

  named.keys().filter(code => not markets.any(market => market.code == code))
}

fn unused_rows(family: Family) -> List<RowName> {
  var unused = List<RowName>()
  for choice, chart in family.charts {
    taken = Set.of(family.variants.filter_map((sku, _) => family.picked(sku, choice)?.key))
    for key, row in chart.rows {
      if not taken.has(key) { unused.push(RowName { choice, value: row.name }) }
    }
  }

  unused
}

fn have_distinct_codes(markets: [Market]) -> Bool {
  Set.of(markets.map(market => market.code)).size == markets.size
}

pub fn assess(family: Family, markets: [Market]) -> Report {
  require have_distinct_codes(markets)

  claim result.skus == family.variants.keys() and result.judgments.size == markets.size
  claim every i, judgment in result.judgments {
    judgment.market == markets[i].code
      and lists_only_complete(judgment.verdicts, family, markets[i])
      and lists_only_compatible(judgment.verdicts, family, markets[i])
      and lists_no_disagreement(judgment.verdicts, family, markets[i])
      and lists_nothing_unconverted(judgment.verdicts, family, markets[i])
      and blocks_only_for_cause(judgment.verdicts, family, markets[i])
  }

  claim every i, judgment in result.judgments { judgment == judge_in(family, markets[i]) }

  // Each fix says just what it would do, and lowers no variant.
  claim every fix in result.fixes {
    every proposal in fix.alternatives {
      proposal.is_exact(family, markets)
        and proposal.outcome.all(impact => impact.effect != :lowered)
    }
  }

  claim repeat_nothing(result.fixes)

  Report {
    family: family.name,
    skus: family.variants.keys(),
    judgments: judge.judge(family, markets),
    fixes: propose_fixes(Survey.new(family, markets)),
    unknown_markets: unknown_markets(family, markets),
    unused_rows: unused_rows(family),
  }
}

// A report was asked for these codes, which no market has.
pub data UnknownCodes { codes: List<MarketCode> }

// Reports on just the markets that have these codes, or on all of them if none is given. The others
// are still judged, so that no fix harms a variant there.
pub fn assess_in(family: Family, markets: [Market], codes: [MarketCode]) -> Report {
  require have_distinct_codes(markets)

  claim fails == any code in codes {
    every market in markets { market.code != code }
  }

  // It's the full report, less the other markets and the alternatives that are only good there.
  claim if succeeds {
    if assess(family, markets) returns full {
      if codes.is_empty() or every market in markets { codes.has(market.code) } {
        result == full
      } else {
        result.judgments == full.judgments.filter(judgment => codes.has(judgment.market))
          and are_needed_in(codes, result.fixes, full.fixes)
          and clear_most_first(result.fixes, codes)
          and result.skus == full.skus
          and result.unknown_markets == full.unknown_markets
          and result.unused_rows == full.unused_rows
      }
    }
  }

  // Each fix says all that it would do, and lowers no variant, also in markets that weren't named.
  claim if succeeds {
    every fix in result.fixes {
      every proposal in fix.alternatives {
        proposal.is_exact(family, markets)
          and proposal.outcome.all(impact => impact.effect != :lowered)
      }
    }
  }

  claim if succeeds { repeat_nothing(result.fixes) }

  unknown = codes.filter(code => not markets.any(market => market.code == code))
  if not unknown.is_empty() { fail UnknownCodes { codes: Set.of(unknown).keys() } }

  var report = assess(family, markets)
  if codes.is_empty() or markets.all(market => codes.has(market.code)) { return report }
  report.judgments.retain(judgment => codes.has(judgment.market))
  report.fixes = needed_in(report.fixes, codes)
  report
}

// A market's part of a report is the same whichever other markets there are, and whatever they
// require.
pub proof fn reports_are_independent(
  family: Family,
  first: [Market],
  second: [Market],
  i: Size,
  j: Size,
) {
  require i < first.size, j < second.size, identical(first[i], second[j])
  require have_distinct_codes(first), have_distinct_codes(second)

  claim if assess(family, first) returns one {
    if assess(family, second) returns other { one.judgments[i] == other.judgments[j] }
  }
}
