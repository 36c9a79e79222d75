// No job is listed twice, in the full report or in one on named markets.
import ./fixes { Proposal }
import ./readiness { Report, assess, assess_in }
import ./samples { jackets, shop }
import ./wording { instruction }
import ./worlds { World }

// Returns each fix's alternatives, with all that they do.
fn advice(report: Report) -> List<List<Text>> {
  report.fixes.map(fix => fix.alternatives.map(proposal => {
    effects = proposal.outcome.map(impact => "{impact.market}/{impact.sku} {impact.effect}")
    "{instruction(proposal.action)}: {effects.join(", ")}"
  }))
}

test "a variant that's an outsider for another reason in each market is moved just once" {
  family = jackets(`"brand": "Nordvik"`, [
    `"size": "S"`,
    `"size": "M"`,
    `"size": "L"`,
    `"size": "S", "brand": "Fjell"; DE: "category": "vests"`,
  ])

  markets = [shop(`"brand": {"consistency": "same"}`, "US"), shop("")]
  codes: List<Text> = each([], ["US"])
  expect advice(assess_in(family, markets, codes))
    == [["Move D to a separate listing: US/D cleared, DE/D cleared"]]
}

test "a value that mends two findings isn't also a fix of its own" {
  variants = [`"size": "S"`, `"size": "M"`, `"size": "L", "brand": "Acme Ltd"`]
  market = shop(`"brand": {"consistency": "same", "max_length": 4}`)
  report = assess(jackets(`"brand": "Acme"`, variants), [market])
  verdict = report.judgments[0].verdicts[2]
  expect verdict.gaps.size == 1 and verdict.conflicts.size == 1
  expect advice(report)
    == [[`Set brand on C to "Acme": DE/C cleared`, "Move C to a separate listing: DE/C unblocked"]]
}

test "a text is translated just once, however each market's copy of it is spelled" {
  family = jackets(`"title": "Coat"`, [`"size": 1`], `"markets": {"AT": {"title": "COAT"}}`)
  markets = ["DE", "AT"].map(code => shop(`"title": {"translation": "required"}`, code))
  expect advice(assess(family, markets))
    == [[`Translate title "Coat" into de as any text: DE/A cleared, AT/A cleared`]]
}

// Spells out each edit that a seller could make on reading these, with one for each listed value.
pub fn edits_in(proposals: [Proposal]) -> Set<Text> {
  var edits = Set<Text>()
  for proposal in proposals {
    match proposal.action {
      :choose(slot, values, _) =>
        edits.extend(values.map(value => instruction(:choose(copy slot, [copy value], []))))
      :enter(:translation(phrase), _) =>
        _ = edits.add("{phrase.attribute} {phrase.original.key} into {phrase.language}")
      else => _ = edits.add(instruction(proposal.action))
    }
  }

  edits
}

test "in no report does a fix offer every edit that another does" {
  set_time_limit(120s)
  world = World.draw_each(u64(each(0..500)))
  (family, markets) = (world.family(), world.markets())
  for named in ["", "US", "DE AT"] {
    report = assess_in(family, markets, named.words().map(code => "{code}"))
    edits = report.fixes.map(fix => edits_in(fix.alternatives))
    for own in edits { expect edits.count(other => other.has_all(own)) == 1 }
  }
}
