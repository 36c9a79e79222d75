// Reports on just some of the markets.
import ./outcome { Effect }
import ./readiness { Report, UnknownCodes, assess, assess_in }
import ./samples { charted, full_chart, jackets, shop, three_shops }
import ./summaries { advice, edits_in }
import ./worlds { World }

test "a caller is told of each unknown code, once" {
  family = charted(full_chart, ["S"])
  expect assess_in(family, three_shops(), ["jp", "US", "", "jp", "DE "]) fails UnknownCodes {
    codes: ["jp", "", "DE "],
  }
}

test "naming every market, or none, gives the full report" (seed: u64) {
  world = World.draw_each(seed)
  (family, markets) = (world.family(), world.markets())
  full = assess(family, markets)
  expect assess_in(family, markets, ["AT", "US", "DE", "AT"]) == full
  expect assess_in(family, markets, []) == full
}

test "a fix doesn't block a market that wasn't named, or replace a value that it accepts" {
  family = jackets("", [`"size": "M"`])
  us = shop(`"warning": {"need": "required", "when": [{"attribute": "hood"}]}`, "US")
  expect advice(family, [shop(`"hood": {"need": "required"}`), us], ["DE"])
    == ["Set the shared hood for DE to any text: clears DE/A"]
  expect advice(family, [shop(`"size": {"format": {"options": [38]}}`), us], ["DE"])
    == [`Set size on A for DE to "38": clears DE/A`]
}

test "a fix still names what it clears in a market that wasn't named" {
  markets = ["US", "DE"].map(code => shop(`"brand": {"need": "required"}`, code))
  expect advice(jackets("", [`"size": 1`]), markets, ["DE"])
    == ["Set the shared brand to any text: clears US/A DE/A"]
}

test "what clears most in the named market comes first, whatever it clears elsewhere" {
  family = jackets("", [
    `"size": 1, "care": "Wash"`,
    `"size": 2, "brand": "Acme"`,
    `"size": 3, "brand": "Acme"`,
  ])

  brand = `"brand": {"need": "required"}`
  markets = [shop(brand + `, "care": {"need": "required"}`), shop(brand, "US"), shop(brand, "JP")]
  for_brand = "Set brand on A to any text: clears DE/A US/A JP/A"
  for_care = "Set care on B, C to any text: clears DE/B DE/C"
  expect advice(family, markets) == [for_brand, for_care]
  expect advice(family, markets, ["DE"]) == [for_care, for_brand]
  expect advice(family, markets, ["JP"]) == [for_brand]
}

test "a split that each market needs isn't listed again for those that weren't named" {
  family = jackets("", [`"size": 1`, `"size": 2; US: "category": "vests"; DE: "category": "vests"`])
  markets = ["US", "DE"].map(code => shop("", code))
  code = each("US", "DE")
  expect assess(family, markets).fixes.size == 2
  expect advice(family, markets, [code]) == [
    "Move B to a separate listing: clears US/B DE/B",
    "or Set category on B for {code} to \"jackets\": clears {code}/B",
  ]
}

// Counts what the proposal clears, unblocks and helps in these markets.
fn good_done(proposal: Proposal, codes: [MarketCode]) -> (Int, Int, Int) {
  effects: List<Effect> =
    proposal.outcome.filter(impact => codes.has(impact.market)).map(impact => impact.effect)
  (
    effects.count(effect => effect == :cleared),
    effects.count(effect => effect == :unblocked),
    effects.count(effect => effect == :helped),
  )
}

// Takes the earliest of those that do most good, until all that do any are taken.
fn best_first<T: Copy>(items: [T], good: fn(T) -> (Int, Int, Int)) -> List<T> {
  var left = items.filter(item => good(item) != (0, 0, 0)), taken = List<T>()
  while left.find_where(item => left.all(other => good(other) <= good(item))) is some(best) {
    taken.push(left.remove(best))
  }

  taken
}

// A fix gives way to one that offers more than it does, or the same and comes earlier.
fn expected_fixes(full: [Fix], codes: [MarketCode]) -> List<List<Proposal>> {
  useful = full.map(fix => best_first(fix.alternatives, proposal => good_done(proposal, codes)))
  edits = useful.map(alternatives => edits_in(alternatives))
  var kept = List<List<Proposal>>()
  for i, own in useful {
    gives_way = any j in 0..full.size {
      edits[j].has_all(edits[i]) and (edits[j].size > edits[i].size or j < i)
    }

    if not own.is_empty() and not gives_way { kept.push(own) }
  }

  best_first(kept, alternatives => good_done(alternatives[0], codes))
}

test "any markets get their own verdicts, and the full report's fixes for them with the best first" {
  set_time_limit(120s)
  world = World.draw_each(u64(each(0..150)))
  (family, markets) = (world.family(), world.markets())
  full = assess(family, markets)
  for named in ["US", "DE", "AT", "DE US", "US AT", "AT DE AT"] {
    codes: List<MarketCode> = named.words().map(code => "{code}")
    report = assess_in(family, markets, codes)
    expect report.judgments == full.judgments.filter(judgment => named.contains(judgment.market))
    expect Report { ..report, judgments: full.judgments, fixes: full.fixes } == full
    expect report.fixes.map(fix => fix.alternatives) == expected_fixes(full.fixes, codes)
  }
}
