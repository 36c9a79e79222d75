// Reads a family from JSON. Poor values are accepted, since finding them is the judge's job.
import json
import ./family { Details, Family, Glossary, Layer, Phrasebook, Sku, Translation }
import ./json_input { members, read_language, read_name, read_names, read_optional_value }
import ./language { Language }
import ./measure { Notation }
import ./value { Value }

fn read_details(node: json.Node, notation: Notation) -> Details {
  var details: Details = Map()
  for member in members(node) {
    details[member.name] = read_optional_value(member.value, notation)
  }

  details
}

fn read_layer(node: json.Node, notation: Notation) -> Layer {
  var layer = Layer { everywhere: read_details(node.at("details"), notation) }
  for market in members(node.at("markets")) {
    layer.by_market[market.name] = read_details(market.value, notation)
  }

  layer
}

fn read_variants(node: json.Node, notation: Notation) -> Map<Sku, Layer> {
  var variants = Map<Sku, Layer>()
  for variant in node.items() {
    variant.deny_unknown_names(["sku", "details", "markets"])
    sku = read_name(variant.at("sku"))
    if variants.has(sku) {
      fail variant.at("sku").error("is used by an earlier variant")
    }

    variants[sku] = read_layer(variant, notation)
  }

  if variants.is_empty() { fail node.error("needs at least one variant") }
  variants
}

fn read_glossary(node: json.Node, notation: Notation) -> Glossary {
  var glossary: Glossary = Map()
  for entry in members(node) {
    original =
      Value.read(entry.name, notation) else fail entry.value.error("translates a blank text")
    translated = read_optional_value(entry.value, notation) else continue
    if glossary.get(original.key) is some(earlier) and earlier.translated.key != translated.key {
      fail entry.value.error("has another translation under a different spelling")
    }

    glossary[original.key] = Translation { original, translated }
  }

  glossary
}

fn read_phrasebooks(node: json.Node, notation: Notation) -> Map<Language, Phrasebook> {
  var phrasebooks = Map<Language, Phrasebook>()
  for section in members(node) {
    language = Language.read(section.name) else fail section.value.error("isn't a language tag")
    for attribute in members(section.value) {
      edit phrasebook = phrasebooks.get_or_insert(language, Map())
      if phrasebook.has(attribute.name) {
        fail attribute.value.error("is given twice for this language")
      }

      phrasebook[attribute.name] = read_glossary(attribute.value, notation)
    }
  }

  phrasebooks
}

pub fn read_family(source: [u8]) -> Family {
  document = json.parse(source)
  root = document.root()
  root.deny_unknown_names([
    "name", "language", "choices", "details", "markets", "translations", "variants",
  ])
  (name, language) = (read_name(root.at("name")), read_language(root.at("language")))
  notation = language.notation()
  Family {
    name,
    language,
    choices: read_names(root.at("choices")),
    shared: read_layer(root, notation),
    variants: read_variants(root.at("variants"), notation),
    phrasebooks: Frozen.of(read_phrasebooks(root.at("translations"), notation)),
  }
}
