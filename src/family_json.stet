// Reads a family from JSON. Poor values are accepted, since finding them is the judge's job.
import json
import ./chart { Chart, ChartFault, Charts, Column, Row, column_fault }
import ./family { Attribute, Details, Family, Glossary, Layer, Phrasebook, Sku, Translation }
import ./json_input { members, read_language, read_name, read_names, read_optional_value }
import ./language { Language }
import ./measure { Notation }
import ./value { Value }

fn read_details(node: json.Node, notation: Notation) -> Details {
  var details: Details = Map()
  for member in members(node) {
    details[member.name] = read_optional_value(member.value, notation)
  }

  details
}

fn read_layer(node: json.Node, notation: Notation) -> Layer {
  var layer = Layer { everywhere: read_details(node.at("details"), notation) }
  for market in members(node.at("markets")) {
    layer.by_market[market.name] = read_details(market.value, notation)
  }

  layer
}

fn read_variants(node: json.Node, notation: Notation) -> Map<Sku, Layer> {
  var variants = Map<Sku, Layer>()
  for variant in node.items() {
    variant.deny_unknown_names(["sku", "details", "markets"])
    sku = read_name(variant.at("sku"))
    if variants.has(sku) {
      fail variant.at("sku").error("is used by an earlier variant")
    }

    variants[sku] = read_layer(variant, notation)
  }

  if variants.is_empty() { fail node.error("needs at least one variant") }
  variants
}

fn node_of(column: Column, row: json.Node) -> json.Node {
  details = if column.market is some(code) { row.at("markets").at(code) } else { row.at("details") }
  details.at(column.attribute)
}

fn read_row(member: json.Member, notation: Notation) -> Row {
  name = Value.read(member.name, notation) else fail member.value.error("has a blank name")
  member.value.deny_unknown_names(["details", "markets"])
  Row { name, layer: read_layer(member.value, notation) }
}

fn read_charts(node: json.Node, choices: [Attribute], notation: Notation) -> Charts {
  var charts: Charts = Map()
  for chart in members(node) {
    if not choices.has(chart.name) { fail chart.value.error(ChartFault.not_a_choice.message) }

    var rows = Map<Text, Row>()
    for member in members(chart.value) {
      row = read_row(member, notation)
      if rows.has(row.name.key) {
        fail member.value.error("is the same value as an earlier row")
      }

      for column in row.columns() {
        fault = column_fault(charts, choices, chart.name, column) else continue
        fail node_of(column, member.value).error(fault.message)
      }

      rows[row.name.key] = row
    }

    charts[chart.name] = Chart.new(rows)
  }

  charts
}

fn read_glossary(node: json.Node, notation: Notation) -> Glossary {
  var glossary: Glossary = Map()
  for entry in members(node) {
    original =
      Value.read(entry.name, notation) else fail entry.value.error("translates a blank text")
    translated = read_optional_value(entry.value, notation) else continue
    if glossary.get(original.key) is some(earlier) and earlier.translated.key != translated.key {
      fail entry.value.error("has another translation under a different spelling")
    }

    glossary[original.key] = Translation { original, translated }
  }

  glossary
}

fn read_phrasebooks(node: json.Node, notation: Notation) -> Map<Language, Phrasebook> {
  var phrasebooks = Map<Language, Phrasebook>()
  for section in members(node) {
    language = Language.read(section.name) else fail section.value.error("isn't a language tag")
    for attribute in members(section.value) {
      edit phrasebook = phrasebooks.get_or_insert(language, Map())
      if phrasebook.has(attribute.name) {
        fail attribute.value.error("is given twice for this language")
      }

      phrasebook[attribute.name] = read_glossary(attribute.value, notation)
    }
  }

  phrasebooks
}

// The parser refuses any repeated name, but doesn't say where it is.
fn refuse_repeated_rows(source: [u8]) {
  options = json.Options { allow_duplicates: true }
  document = json.parse_with(source, options) catch _ { return }  // The first error stands.
  for chart in members(document.root().at("charts")) {
    var names = Set<Text>()
    for row in members(chart.value) {
      if not names.add(row.name) { fail row.value.error("is the same value as an earlier row") }
    }
  }
}

pub fn read_family(source: [u8]) -> Family {
  document = json.parse(source) catch e {
    if e.cause == :duplicate_name { refuse_repeated_rows(source) }
    fail e
  }

  root = document.root()
  root.deny_unknown_names([
    "name", "language", "choices", "details", "markets", "charts", "translations", "variants",
  ])
  (name, language) = (read_name(root.at("name")), read_language(root.at("language")))
  (notation, choices) = (language.notation(), read_names(root.at("choices")))
  Family {
    name,
    language,
    choices,
    shared: read_layer(root, notation),
    charts: Frozen.of(read_charts(root.at("charts"), choices, notation)),
    variants: read_variants(root.at("variants"), notation),
    phrasebooks: Frozen.of(read_phrasebooks(root.at("translations"), notation)),
  }
}
