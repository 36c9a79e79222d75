// Reads a family from JSON. Poor values are accepted, since finding them is the judge's job.
import json
import ./family { Attribute, Details, Family, Glossary, Layer, Sku, Translation }
import ./json_input { members, read_language, read_name, read_names, read_optional_value }
import ./language { Language }
import ./value { Value }

fn read_details(node: json.Node) -> Details {
  var details: Details = Map()
  for member in members(node) { details[member.name] = read_optional_value(member.value) }
  details
}

fn read_layer(node: json.Node) -> Layer {
  var layer = Layer { everywhere: read_details(node.at("details")) }
  for market in members(node.at("markets")) {
    layer.by_market[market.name] = read_details(market.value)
  }

  layer
}

fn read_variants(node: json.Node) -> Map<Sku, Layer> {
  var variants = Map<Sku, Layer>()
  for variant in node.items() {
    variant.deny_unknown_names(["sku", "details", "markets"])
    sku = read_name(variant.at("sku"))
    if variants.has(sku) {
      fail variant.at("sku").error("is used by an earlier variant")
    }

    variants[sku] = read_layer(variant)
  }

  if variants.is_empty() { fail node.error("needs at least one variant") }
  variants
}

fn read_glossary(node: json.Node) -> Glossary {
  var glossary: Glossary = Map()
  for entry in members(node) {
    original = Value.read(entry.name) else fail entry.value.error("translates a blank text")
    translated = read_optional_value(entry.value) else continue
    if glossary.get(original.key) is some(earlier) and earlier.translated.key != translated.key {
      fail entry.value.error("has another translation under a different spelling")
    }

    glossary[original.key] = Translation { original, translated }
  }

  glossary
}

fn read_glossaries(node: json.Node) -> Map<(Language, Attribute), Glossary> {
  var glossaries = Map<(Language, Attribute), Glossary>()
  for section in members(node) {
    language = Language.read(section.name) else fail section.value.error("isn't a language tag")
    for attribute in members(section.value) {
      key: (Language, Attribute) = (language, attribute.name)
      if glossaries.has(key) {
        fail attribute.value.error("is given twice for this language")
      }

      glossaries[key] = read_glossary(attribute.value)
    }
  }

  glossaries
}

pub fn read_family(source: [u8]) -> Family {
  document = json.parse(source)
  root = document.root()
  root.deny_unknown_names([
    "name", "language", "choices", "details", "markets", "translations", "variants",
  ])
  Family {
    name: read_name(root.at("name")),
    language: read_language(root.at("language")),
    choices: read_names(root.at("choices")),
    shared: read_layer(root),
    variants: read_variants(root.at("variants")),
    glossaries: Frozen.of(read_glossaries(root.at("translations"))),
  }
}
