// Reads markets from JSON. An unknown field is refused, since it's likely a misspelled requirement.
import json
import ./family { MarketCode, category_attribute }
import ./json_input { members, read_language, read_name, read_names, read_optional_value }
import ./language { Language }
import ./market { CategoryTree, Languages, Market }
import ./measure { Dimension, Measure, Range }
import ./requirement { Clause, Condition, Consistency, Format, Need, Refinement, Spelling }
import ./value { Value }

fn optional<T>(node: json.Node, reader: fn(json.Node) -> T fails json.Error) -> T? {
  if node.has_value() { reader(node) } else { none }
}

fn read_value(node: json.Node) -> Value {
  read_optional_value(node, :decimal_point) else fail node.error("needs a value")
}

fn read_bound(node: json.Node, dimension: Dimension) -> Measure {
  if read_value(node).measure is some(bound) and bound.dimension == dimension { return bound }
  fail node.error("must be a {dimension}")
}

fn read_range(node: json.Node) -> Range {
  node.deny_unknown_names(["measure", "min", "max"])
  dimension = node.at("measure").decode<Dimension>()
  range = Range {
    dimension,
    min: optional(node.at("min"), bound => read_bound(bound, dimension)),
    max: optional(node.at("max"), bound => read_bound(bound, dimension)),
  }

  if range.min is some(low) and not range.has(low) { fail node.error("has a min above its max") }
  range
}

// Each option is a value, or a list of a value and its aliases.
fn read_options(node: json.Node) -> Map<Text, Spelling> {
  var spellings = Map<Text, Spelling>()
  for item in node.items() {
    names: List<Value> = if item.value() is :list(_) {
      item.list(min_items: 1, f: read_value)
    } else {
      [read_value(item)]
    }

    for written in names.flat_map(name => name.with_unclear_reading()) {
      spelling = spellings.get_or_insert(written.key, Spelling { written, option: names[0] })
      if spelling.option.key != names[0].key {
        fail item.error("shares a name with another option")
      }
    }
  }

  if spellings.is_empty() { fail node.error("needs at least one option") }
  spellings
}

fn read_format(node: json.Node) -> Format {
  if node.as_text() == "text" { return :text }
  if node.at("measure").has_value() { return :measure(read_range(node)) }
  options =
    node.get("options") else fail node.error("must be \"text\", or have options or a measure")
  node.deny_unknown_names(["options"])
  :options(Frozen.of(read_options(options)))
}

fn read_condition(node: json.Node) -> Condition {
  node.deny_unknown_names(["attribute", "is"])
  values = optional(node.at("is"), listed => listed.list(min_items: 1, f: read_value)) else []
  Condition {
    attribute: read_name(node.at("attribute")),
    values: values.flat_map(value => value.with_unclear_reading()),
  }
}

fn read_refinement(node: json.Node) -> Refinement {
  node.deny_unknown_names(["need", "when", "format", "max_length", "translation", "consistency"])

  // Otherwise a forgotten need would leave the attribute optional, whatever the conditions.
  if node.at("when").has_value() and not node.at("need").has_value() {
    fail node.error("has a \"when\" but no \"need\"")
  }

  Refinement {
    clause: optional(node.at("need"), need => Clause {
      need: need.decode<Need>(),
      conditions: optional(node.at("when"), when => when.list(f: read_condition)) else [],
    }),
    format: optional(node.at("format"), read_format),
    max_length: node.at("max_length").opt_int(min: 1),
    translation: optional(node.at("translation"), need => need.decode<Need>()),
    consistency: optional(node.at("consistency"), consistency => consistency.decode<Consistency>()),
  }
}

fn read_tree(node: json.Node) -> CategoryTree fails json.Error {
  node.deny_unknown_names(["id", "requirements", "varies_by", "children"])
  var tree = CategoryTree {
    id: read_value(node.at("id")),
    varies_by: optional(node.at("varies_by"), read_names),
    children: optional(node.at("children"), children => children.list(f: read_tree)) else [],
  }

  for member in members(node.at("requirements")) {
    if member.name == category_attribute { fail member.value.error("is a reserved name") }
    tree.requirements[member.name] = read_refinement(member.value)
  }

  tree
}

fn read_languages(node: json.Node) -> Languages {
  var languages = List<Language>()
  for item in node.items() { _ = languages.push_unique(read_language(item)) }
  Languages.of(languages) else fail node.error("needs at least one language")
}

fn read_market(take code: MarketCode, node: json.Node) -> Market {
  node.deny_unknown_names(["languages", "categories"])
  roots = node.at("categories").list(min_items: 1, f: read_tree)
  Market.new(code, read_languages(node.at("languages")), roots)
}

// Reads an object that has a market under each code.
pub fn read_markets(source: [u8]) -> List<Market> {
  document = json.parse(source)
  var markets = List<Market>()
  for member in document.root().entries() { markets.push(read_market(member.name, member.value)) }
  if markets.is_empty() { fail document.root().error("needs at least one market") }
  markets
}
