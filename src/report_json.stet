// Writes a report for programs to read.
import json { Json }
import ./candidates { OpenValue }
import ./change { Slot }
import ./chart { RowName }
import ./finding { Status }
import ./fixes { Action, Fix }
import ./judge { Judgment }
import ./measure { Dimension }
import ./outcome { Outcome }
import ./readiness { Report }
import ./shortlist { LongList }
import ./wording { Remark, instruction, remarks }

data VariantJson is Json { sku: Text, status: Status, findings: List<Remark> }
data MarketJson is Json { market: Text, variants: List<VariantJson> }
data RowJson is Json { choice: Text, value: Text }

data OpenJson is Json {
  measure: Dimension?,
  min: Text?,
  max: Text?,
  max_length: Int?,
  must_be_new: Bool,
  except: List<Text>,
}

data EditJson is Json {
  kind: Text,
  attribute: Text? = none,
  skus: List<Text>? = none,
  row: RowJson? = none,
  market: Text? = none,
  language: Text? = none,
  original: Text? = none,
  one_of: List<Text>? = none,
  offered: List<LongList>? = none,
  any_value: OpenJson? = none,
}

data ProposalJson is Json { message: Text, change: EditJson, outcome: Outcome }
data FixJson is Json { alternatives: List<ProposalJson> }

data ReportJson is Json {
  family: Text,
  markets: List<MarketJson>,
  unknown_markets: List<Text>,
  unused_rows: List<RowJson>?,
  fixes: List<FixJson>,
}

fn row_json(row: RowName) -> RowJson { RowJson { choice: row.choice, value: row.value.text } }

fn open_json(open: OpenValue) -> OpenJson {
  OpenJson {
    measure: open.range?.dimension,
    min: open.range?.min?.text_in(open.notation),
    max: open.range?.max?.text_in(open.notation),
    max_length: open.max_length,
    must_be_new: open.must_be_new,
    except: open.except.map(value => value.text),
  }
}

fn slot_json(slot: Slot) -> EditJson {
  match slot {
    :detail(detail) => EditJson {
      kind: "set",
      attribute: detail.attribute,
      skus: detail.skus,
      market: detail.market,
    }
    :cell(cell) => EditJson {
      kind: "set",
      attribute: cell.attribute,
      row: row_json(cell.row),
      market: cell.market,
    }
    :translation(phrase) => EditJson {
      kind: "translate",
      attribute: phrase.attribute,
      language: phrase.language.text(),
      original: phrase.original.text,
    }
  }
}

fn action_json(action: Action) -> EditJson {
  match action {
    :choose(slot, values, long_lists) => EditJson {
      ..slot_json(slot),
      one_of: values.map(value => value.text),
      offered: if long_lists.is_empty() { none } else { long_lists },
    }
    :enter(slot, open) => EditJson { ..slot_json(slot), any_value: open_json(open) }
    :split(skus) => EditJson { kind: "split", skus }
    :remove(skus) => EditJson { kind: "remove", skus }
  }
}

fn fix_json(fix: Fix) -> FixJson {
  alternatives = fix.alternatives.map(proposal => ProposalJson {
    message: instruction(proposal.action),
    change: action_json(proposal.action),
    outcome: proposal.outcome,
  })

  FixJson { alternatives }
}

fn market_json(judgment: Judgment) -> MarketJson {
  variants = judgment.verdicts.map(verdict => {
    VariantJson { sku: verdict.sku, status: verdict.status(), findings: remarks(verdict) }
  })

  MarketJson { market: judgment.market, variants }
}

pub fn render(report: Report) -> Text {
  document = ReportJson {
    family: report.family,
    markets: report.judgments.map(market_json),
    unknown_markets: report.unknown_markets,
    unused_rows: if report.unused_rows.is_empty() {
      none
    } else {
      report.unused_rows.map(row_json)
    },
    fixes: report.fixes.map(fix_json),
  }

  "{json.pretty(json.encode(document))}\n"
}
