import ./change { Change, apply }
import ./family_json { read_family }
import ./market_json { read_markets }
import ./samples { value }

const jacket_json: [u8] = embed "../examples/jacket.json"
const markets_json: [u8] = embed "../examples/markets.json"

fn follow_fixes(take family: Family, markets: [Market], steps: Int) -> Family {
  for step in 0..steps {
    change: Change = match assess(family, markets).fixes[0].alternatives[0].action {
      :choose(slot, values, _) => :set(slot, values[0])
      :enter(slot, open) =>
        :set(slot, value(if open.range is none { "text {step}" } else { "44 in" }))
      :split(skus) => :split(skus)
      :remove(skus) => :remove(skus)
    }

    family = apply(family, change)[0]
  }

  family
}

fn expect_all_ready(report: Report, variants: Int) {
  expect report.skus.size == variants and report.fixes.is_empty()
  expect report.judgments.all(
    judgment => judgment.verdicts.all(verdict => verdict.status() == :ready)
  )
}

test "following the first fix each time makes the jacket ready everywhere in seven edits" {
  markets = read_markets(markets_json)
  family = follow_fixes(read_family(jacket_json), markets, 7)
  expect_all_ready(assess(family, markets), 29)
}

const charted_jacket_json: [u8] = embed "../examples/charted_jacket.json"
const sized_markets_json: [u8] = embed "../examples/sized_markets.json"

test "two edits of its rows make the charted jacket ready everywhere" {
  markets = read_markets(sized_markets_json)
  family = follow_fixes(read_family(charted_jacket_json), markets, 2)
  expect_all_ready(assess(family, markets), 30)
}
