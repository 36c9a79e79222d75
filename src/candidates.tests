import ./change { Detail }
import ./family { Family }
import ./market { Market }
import ./samples { jackets, shop, value }

fn candidates_for(family: Family, markets: [Market], detail: Detail) -> Candidates {
  find_candidates(Survey.new(family, markets), :detail(detail))
}

// Returns the candidates for a shared attribute that has these formats in two markets.
fn common_to(first: Str, second: Str) -> Candidates {
  markets = [shop("\"a\": \{\"format\": {first}\}"), shop("\"a\": \{\"format\": {second}\}", "US")]
  candidates_for(jackets("", [`"size": "M"`]), markets, Detail { attribute: "a" })
}

test "a shared value has to suit every market" {
  expect common_to(`{"options": [["Klein", "S"], "M"]}`, `{"options": [["Small", "S"], "L"]}`)
    == Candidates { named: [value("S")] }
  expect common_to(`{"measure": "mass"}`, `{"measure": "length"}`) == Candidates {}
  expect common_to(`{"measure": "mass", "min": "1 kg"}`, `{"measure": "mass", "max": "1000 g"}`)
    == Candidates { named: [value("1000 g")] }
  expect common_to(`{"measure": "mass", "max": "0 g"}`, `"text"`)
    == Candidates { named: [value("0 g")] }
}

test "a sample is found however narrow the range is" {
  bounds = each(`"max": "1 mg"`, `"min": "1 g", "max": "1.00001 g"`, `"min": "9 kg"`)
  found = common_to("\{\"measure\": \"mass\", {bounds}\}", `"text"`)
  expect found.open is some((open, sample))
    and open.range is some(range)
    and sample.measure is some(amount)
    and range.has(amount)
}

test "a value that a condition names is set apart from the open ones" {
  market = shop(`"source": {"need": "required", "when": [{"attribute": "fill", "is": ["down"]}]}`)
  found = candidates_for(jackets("", [`"size": "M"`]), [market], Detail { attribute: "fill" })
  expect found.named == [value("down")]
  expect found.open is some((open, _))
    and open == OpenValue { except: [value("down")], notation: :decimal_point }
}

test "a choice can fill a hole in the grid or be new, but can't make a twin" {
  variants = [
    `"size": "S", "color": "red"`,
    `"size": "M", "color": "red"`,
    `"size": "S", "color": "tan"`,
    `"color": "tan"`,
  ]
  family = jackets("", variants, choices: `"size", "color"`)
  found = candidates_for(family, [shop("")], Detail { attribute: "size", skus: ["D"] })
  expect found.named == [value("M")]
  expect found.open is some((open, _))
    and open == OpenValue { must_be_new: true, notation: :decimal_point }
}

test "what has to be the same can only take the listing's value" {
  family = jackets("", [`"size": "S", "brand": "Acme"`, `"size": "M"`])
  markets = [shop(`"brand": {"consistency": "same"}`)]
  expect candidates_for(family, markets, Detail { attribute: "brand", skus: ["B"] })
    == Candidates { named: [value("Acme")] }
}
