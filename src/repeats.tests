// No job is listed twice, in the full report or in one on named markets.
import ./readiness { assess, assess_in }
import ./samples { jackets, shop }
import ./summaries { advice, edits_in }
import ./worlds { World }

test "a variant that's an outsider for another reason in each market is moved just once" {
  family = jackets(`"brand": "Nordvik"`, [
    `"size": "S"`,
    `"size": "M"`,
    `"size": "L"`,
    `"size": "S", "brand": "Fjell"; DE: "category": "vests"`,
  ])

  markets = [shop(`"brand": {"consistency": "same"}`, "US"), shop("")]
  codes: List<Text> = each([], ["US"])
  expect advice(family, markets, codes) == ["Move D to a separate listing: clears US/D DE/D"]
}

test "a value that mends two findings isn't also a fix of its own" {
  variants = [`"size": "S"`, `"size": "M"`, `"size": "L", "brand": "Acme Ltd"`]
  market = shop(`"brand": {"consistency": "same", "max_length": 4}`)
  family = jackets(`"brand": "Acme"`, variants)
  verdict = assess(family, [market]).judgments[0].verdicts[2]
  expect verdict.gaps.size == 1 and verdict.conflicts.size == 1
  expect advice(family, [market])
    == [`Set brand on C to "Acme": clears DE/C`, "or Move C to a separate listing: unblocks DE/C"]
}

test "a text is translated just once, however each market's copy of it is spelled" {
  family = jackets(`"title": "Coat"`, [`"size": 1`], `"markets": {"AT": {"title": "COAT"}}`)
  markets = ["DE", "AT"].map(code => shop(`"title": {"translation": "required"}`, code))
  expect advice(family, markets) == [`Translate title "Coat" into de as any text: clears DE/A AT/A`]
}

test "in no report does a fix offer every edit that another does" {
  set_time_limit(120s)
  world = World.draw_each(u64(each(0..500)))
  (family, markets) = (world.family(), world.markets())
  for named in ["", "US", "DE AT"] {
    report = assess_in(family, markets, named.words().map(code => "{code}"))
    edits = report.fixes.map(fix => edits_in(fix.alternatives))
    for own in edits { expect edits.count(other => other.has_all(own)) == 1 }
  }
}
