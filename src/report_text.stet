// Writes a report for people to read.
import printf
import unicode
import ./family { MarketCode, Sku }
import ./finding { Status }
import ./outcome { Effect }
import ./readiness { Report }
import ./wording { Remark, describe_row, instruction, remarks }

fn status_table(report: Report) -> Text {
  var rows = List<List<Text>>()
  rows.push(["SKU"] + report.judgments.map(judgment => judgment.market))
  for index, sku in report.skus {
    rows.push([sku] + report.judgments.map(judgment => "{judgment.verdicts[index].status()}"))
  }

  unicode.format_table(rows, [])
}

fn total_lines(report: Report) -> List<Text> {
  var lines = List<Text>()
  for judgment in report.judgments {
    totals = Status.all.reversed().map(status => {
      "{judgment.verdicts.count(verdict => verdict.status() == status)} {status}"
    })

    lines.push("{judgment.market}: {totals.join(", ")}")
  }

  lines
    + report.unknown_markets.map(code => "{code}: not judged, since no market has this code")
    + report.unused_rows.map(row => "Unused: {describe_row(row)}, which no variant takes")
}

// Names variants in markets. Markets that have the same variants share a phrase.
fn name_variants(report: Report, variants: [(MarketCode, Sku)]) -> List<Text> {
  var skus_by_market = Map<MarketCode, List<Sku>>()
  var markets_by_skus = Map<List<Sku>, List<MarketCode>>()
  for (market, sku) in variants { skus_by_market.get_or_insert(market, []).push(sku) }
  for market, skus in skus_by_market { markets_by_skus.get_or_insert(skus, []).push(market) }
  markets_by_skus.map((skus, markets) => {
    names = if skus.size == report.skus.size { "every variant" } else { skus.join(", ") }
    "in {markets.join(", ")}: {names}"
  })
}

fn finding_lines(report: Report) -> List<Text> {
  var affected = Map<Remark, List<(MarketCode, Sku)>>()
  for judgment in report.judgments {
    for verdict in judgment.verdicts {
      for remark in remarks(verdict) {
        affected.get_or_insert(remark, []).push((judgment.market, verdict.sku))
      }
    }
  }

  var lines = List<Text>()
  for remark, variants in affected {
    lines.push("- {remark.message}")
    verb = if remark.blocks { "blocks" } else { "limits" }
    for phrase in name_variants(report, variants) { lines.push("    {verb} {phrase}") }
  }

  lines
}

fn fix_lines(report: Report) -> List<Text> {
  var lines = List<Text>()
  for index, fix in report.fixes {
    for alternative, proposal in fix.alternatives {
      label: Text = if alternative == 0 { "{index + 1}." } else { "or" }
      lines.push("{label} {instruction(proposal.action)}")
      for effect in Effect.all {
        impacts = proposal.outcome.filter(impact => impact.effect == effect)
        for phrase in name_variants(report, impacts.map(impact => (impact.market, impact.sku))) {
          lines.push("    {effect.verb} {phrase}")
        }
      }
    }
  }

  lines
}

// The lines hold text from the input, which mustn't be able to control a terminal.
fn paragraph(heading: Str, lines: [Text]) -> Text {
  var text = "{printf.replace_control_chars(heading)}\n"
  for line in lines { text.add("{printf.replace_control_chars(line)}\n") }
  text
}

pub fn render(report: Report) -> Text {
  var paragraphs: List<Text> = [paragraph(report.family, total_lines(report)), status_table(report)]
  findings = finding_lines(report)
  if not findings.is_empty() { paragraphs.push(paragraph("Findings", findings)) }
  if not report.fixes.is_empty() { paragraphs.push(paragraph("Fixes", fix_lines(report))) }
  paragraphs.join("\n")
}
