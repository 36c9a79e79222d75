// The proofs end at a Report. These tests read both of its printed forms back, on random worlds.
import json
import ./change { Slot }
import ./fixes { Action }
import ./outcome { Effect, Impact }
import ./readiness { Report, assess }
import ./report_json
import ./report_text
import ./wording { instruction }
import ./worlds { World }

fn report_on(seed: u64) -> Report {
  world = World.draw_each(seed)
  assess(world.family(), world.markets())
}

fn texts(node: json.Node) -> List<Text>? {
  if node.has_value() { node.items().map(item => "{item.text()}") } else { none }
}

fn check_slot(change: json.Node, slot: Slot) {
  expect change.at("attribute").text() == slot.attribute()
  match slot {
    :detail(detail) => {
      expect change.at("kind").text() == "set" and texts(change.at("skus")) == detail.skus
      expect change.at("market").as_text() == detail.market
      expect not change.at("row").has_value()
    }
    :cell(cell) => {
      expect change.at("kind").text() == "set" and not change.at("skus").has_value()
      expect change.at("row").at("choice").text() == cell.row.choice
      expect change.at("row").at("value").text() == cell.row.value.text
      expect change.at("market").as_text() == cell.market
    }
    :translation(phrase) => {
      expect change.at("kind").text() == "translate"
      expect change.at("language").text() == phrase.language.text()
      expect change.at("original").text() == phrase.original.text
    }
  }
}

fn check_change(change: json.Node, action: Action) {
  match action {
    :split(skus) => expect change.at("kind").text() == "split" and texts(change.at("skus")) == skus
    :remove(skus) =>
      expect change.at("kind").text() == "remove" and texts(change.at("skus")) == skus
    :choose(slot, values, long_lists) => {
      check_slot(change, slot)
      expect texts(change.at("one_of")) == values.map(value => value.text)
      expect change.at("offered").has_value() == not long_lists.is_empty()
    }
    :enter(slot, open) => {
      check_slot(change, slot)
      described = change.at("any_value")
      expect described.at("measure").as_text() == open.range?.dimension.name
      expect described.at("min").as_text() == open.range?.min?.text_in(open.notation)
      expect described.at("max").as_text() == open.range?.max?.text_in(open.notation)
      expect described.at("max_length").opt_int() == open.max_length
      expect described.at("must_be_new").json() == "{open.must_be_new}"
      expect texts(described.at("except")) == open.except.map(value => value.text)
    }
  }
}

test "the JSON report has each status, edit and outcome" (seed: u64) {
  report = report_on(seed)
  document = json.parse(report_json.render(report))
  expect document.at("markets").items().count() == report.judgments.size
  for index, judgment in report.judgments {
    market = document.at("markets").item(index)
    expect market.at("market").text() == judgment.market
    expect market.at("variants")
        .items()
        .map(variant => "{variant.at("sku").text()} {variant.at("status").text()}")
      == judgment.verdicts.map(verdict => "{verdict.sku} {verdict.status()}")
  }

  written =
    document.at("fixes").items().list().flat_map(fix => fix.at("alternatives").items().list())
  proposals = report.fixes.flat_map(fix => fix.alternatives)
  expect written.size == proposals.size
  for index, proposal in proposals {
    check_change(written[index].at("change"), proposal.action)
    expect written[index].at("outcome").decode<List<Impact>>() == proposal.outcome
  }
}

// Reads a line such as "clears in US, DE: V0, V2".
fn read_impacts(line: Str, skus: [Text]) -> List<Impact> {
  (verb, rest) = line.trim().cut_text(" in ")
  (markets, named) = (rest else panic("the line names markets")).cut_text(": ")
  names = named else panic("the line names variants")
  effect = Effect.all.first_where(known => known.name[..4] == verb[..4]) else panic("it has a verb")
  var impacts = List<Impact>()
  for market in markets.split_text(", ") {
    for sku in skus.filter(sku => names == "every variant" or names.split_text(", ").has(sku)) {
      impacts.push(Impact { market, sku, effect })
    }
  }

  impacts
}

test "the text report has each status, and names just the variants that each fix affects" (
  seed: u64,
) {
  report = report_on(seed)
  paragraphs = report_text.render(report).split_text("\n\n").list()
  rows = paragraphs[1].lines().map(line => line.words().list().join(" "))
  expect rows[0] == "SKU US DE AT" and rows.size == 1 + report.skus.size
  for index, sku in report.skus {
    statuses = report.judgments.map(judgment => "{judgment.verdicts[index].status()}")
    expect rows[1 + index] == "{sku} {statuses.join(" ")}"
  }

  var written = List<(Text, Set<Impact>)>()
  for line in (paragraphs.first_where(text => text.starts_with("Fixes"))
      else "Fixes").lines()[1..] {
    if line.starts_with(" ") {
      written[written.size - 1].1.extend(read_impacts(line, report.skus))
    } else {
      written.push((line.cut(' ').1 else "", Set()))
    }
  }

  expect written == report.fixes
    .flat_map(fix => fix.alternatives)
    .map(proposal => (instruction(proposal.action), Set.of(proposal.outcome)))
}
