// Writes a report for programs to read.
import json { Json }
import ./finding { Status }
import ./judge { Judgment }
import ./readiness { Report }
import ./wording { Remark, remarks }

data VariantJson is Json { sku: Text, status: Status, findings: List<Remark> }
data MarketJson is Json { market: Text, variants: List<VariantJson> }
data ReportJson is Json { family: Text, markets: List<MarketJson>, unknown_markets: List<Text> }

fn market_json(judgment: Judgment) -> MarketJson {
  variants = judgment.verdicts.map(verdict => {
    VariantJson { sku: verdict.sku, status: verdict.status(), findings: remarks(verdict) }
  })

  MarketJson { market: judgment.market, variants }
}

pub fn render(report: Report) -> Text {
  document = ReportJson {
    family: report.family,
    markets: report.judgments.map(market_json),
    unknown_markets: report.unknown_markets,
  }

  "{json.pretty(json.encode(document))}\n"
}
