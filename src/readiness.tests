import ./change { Change, apply }
import ./family_json { read_family }
import ./market_json { read_markets }
import ./samples { value }

const jacket_json: [u8] = embed "../examples/jacket.json"
const markets_json: [u8] = embed "../examples/markets.json"

test "following the first fix each time makes the jacket ready everywhere in seven edits" {
  markets = read_markets(markets_json)
  var family = read_family(jacket_json)
  for step in 0..7 {
    change: Change = match assess(family, markets).fixes[0].alternatives[0].action {
      :choose(slot, values, _) => :set(slot, values[0])
      :enter(slot, open) =>
        :set(slot, value(if open.range is none { "text {step}" } else { "44 in" }))
      :split(skus) => :split(skus)
      :remove(skus) => :remove(skus)
    }

    family = apply(family, change)[0]
  }

  report = assess(family, markets)
  expect report.skus.size == 29 and report.fixes.is_empty()
  expect report.judgments.all(
    judgment => judgment.verdicts.all(verdict => verdict.status() == :ready)
  )
}
