// The library's main entry point, which judges a family and proposes fixes.
import ./family { Family, MarketCode, Sku }
import ./fixes { Fix, propose_fixes }
import ./judge { Judgment }
import ./market { Market }
import ./survey { Survey }

pub data Report {
  family: Text,
  skus: List<Sku>,
  judgments: List<Judgment>,
  fixes: List<Fix>,
  // The family has details for these markets, but they weren't judged. They may be misspelled.
  unknown_markets: List<MarketCode>,
}

fn unknown_markets(family: Family, markets: [Market]) -> List<MarketCode> {
  var named = Set.of(family.shared.by_market.keys())
  for _, variant in family.variants { named.extend(variant.by_market.keys()) }
  named.keys().filter(code => not markets.any(market => market.code == code))
}

pub fn assess(family: Family, markets: [Market]) -> Report {
  require Set.of(markets.map(market => market.code)).size == markets.size

  Report {
    family: family.name,
    skus: family.variants.keys(),
    judgments: judge.judge(family, markets),
    fixes: propose_fixes(Survey.new(family, markets)),
    unknown_markets: unknown_markets(family, markets),
  }
}
