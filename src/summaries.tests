// Puts findings and fixes into short lines, for the tests to compare.
import ./family { Family, MarketCode }
import ./fixes { Proposal }
import ./judge { judge }
import ./market { Market }
import ./outcome { Outcome }
import ./readiness { assess_in }
import ./wording { instruction, remarks }

// Returns a line for each finding, so whatever isn't named is ready.
pub fn findings(family: Family, markets: [Market]) -> List<Text> {
  judge(family, markets).flat_map(judgment => judgment.verdicts.flat_map(verdict => {
    place = "{judgment.market}/{verdict.sku}"
    remarks(verdict).map(remark => "{place} {remark.kind}: {remark.message}")
  }))
}

// Keeps the outcome's order, as in "clears US/A DE/A, helps DE/B".
fn effects(outcome: Outcome) -> Text {
  phrases = outcome.chunks_by(impact => impact.effect).map(run => {
    "{run[0].effect.verb} {run.map(impact => "{impact.market}/{impact.sku}").join(" ")}"
  })

  phrases.join(", ")
}

// Returns a line for each alternative of each fix, with all that it does. "or" begins all but a
// fix's first. If codes are given, it's the report on just those markets.
pub fn advice(family: Family, markets: [Market], codes: [MarketCode] = []) -> List<Text> {
  var lines = List<Text>()
  for fix in assess_in(family, markets, codes).fixes {
    for index, proposal in fix.alternatives {
      start = if index == 0 { "" } else { "or " }
      lines.push("{start}{instruction(proposal.action)}: {effects(proposal.outcome)}")
    }
  }

  lines
}

// Spells out each edit that a seller could make on reading these, with one for each listed value.
pub fn edits_in(proposals: [Proposal]) -> Set<Text> {
  var edits = Set<Text>()
  for proposal in proposals {
    match proposal.action {
      :choose(slot, values, _) =>
        edits.extend(values.map(value => instruction(:choose(copy slot, [copy value], []))))
      :enter(:translation(phrase), _) =>
        _ = edits.add("{phrase.attribute} {phrase.original.key} into {phrase.language}")
      else => _ = edits.add(instruction(proposal.action))
    }
  }

  edits
}
