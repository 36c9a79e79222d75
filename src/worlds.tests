// Random families and markets, drawn from so few words that they often clash. A world is plain
// data, which a model can judge without calling the library.
import random
import ./family { Family, Glossary, Layer, Translation }
import ./language { Language }
import ./market { Market }
import ./market_json { read_markets }
import ./samples { value }

pub table Field | format: Str                       | consistency: Str {
  category      | ""                                | ""
  size          | `{"options": [["S", "small"], "M", "L", "XL"]}` | "free"
  color         | `{"options": ["Navy", "Royal", "Red", "Teal"]}` | "free"
  brand         | `"text"`                          | "same"
  weight        | `{"measure": "mass", "min": "1 g", "max": "1 kg"}` | "same"
  fill          | `{"options": ["down", "wool"]}`   | "free"
  source        | `"text"`                          | "free"
  barcode       | `{"measure": "number", "max": 9}` | "distinct"
}

// `meaning` is what a word means as free text, and `strict_meaning` what it means under its field's
// format, where it's empty if the word is invalid.
pub table Word | field: Field | text: Str | meaning: Str | strict_meaning: Str | german: Str {
  jackets      | :category    | "Jackets" | "jackets"    | "jackets"           | ""
  vests        | :category    | "vests"   | "vests"      | "vests"             | ""
  hats         | :category    | "hats"    | "hats"       | ""                  | ""
  s            | :size        | "S"       | "s"          | "s"                 | "S"
  small        | :size        | "Small"   | "small"      | "s"                 | "Klein"
  m            | :size        | "m"       | "m"          | "m"                 | "M"
  l            | :size        | "L"       | "l"          | "l"                 | "L"
  inches       | :size        | "12 in"   | "a foot"     | ""                  | "Fuss"
  centimeters  | :size        | "30.48cm" | "a foot"     | ""                  | "Fuss"
  navy         | :color       | "Navy"    | "navy"       | "navy"              | "Blau"
  loud_navy    | :color       | "NAVY"    | "navy"       | "navy"              | "Blau"
  royal        | :color       | "Royal"   | "royal"      | "royal"             | "Blau"
  red          | :color       | "Red"     | "red"        | "red"               | "Feuerrot"
  acme         | :brand       | "Acme"    | "acme"       | "acme"              | "Acme"
  bolt         | :brand       | "Bolt"    | "bolt"       | "bolt"              | "Bolt"
  pound        | :weight      | "1 lb"    | "a pound"    | "a pound"           | "Pfund"
  ounces       | :weight      | "16 oz"   | "a pound"    | "a pound"           | "Pfund"
  light        | :weight      | "9 g"     | "light"      | "light"             | "9 g"
  heavy        | :weight      | "2 kg"    | "heavy"      | ""                  | "2 kg"
  down         | :fill        | "Down"    | "down"       | "down"              | "Daune"
  wool         | :fill        | "wool"    | "wool"       | "wool"              | "Wolle"
  straw        | :fill        | "straw"   | "straw"      | ""                  | "Stroh"
  farm         | :source      | "farm"    | "farm"       | "farm"              | "Hof"
  hungary      | :source      | "Hungary" | "hungary"    | "hungary"           | "HU"
  one          | :barcode     | "1"       | "1"          | "one"               | "1"
  padded_one   | :barcode     | "01"      | "01"         | "one"               | "01"
  two          | :barcode     | "2"       | "2"          | "two"               | "2"
  nine         | :barcode     | "9"       | "9"          | "nine"              | "9"
}

pub type Level = optional | recommended | required

pub data Rule {
  need: Level,
  only_if_down: Bool,
  need_for_vests: Level?,
  is_strict: Bool,
  is_short: Bool,  // It may have at most five characters.
  translation: Level,
  is_compared: Bool,
}

pub data Country { code: Text, is_german: Bool, varies_by_color: Bool, rules: Map<Field, Rule> }
pub data Entry { sku: Text?, country: Text?, field: Field, word: Word? }

pub data World {
  skus: List<Text>,
  entries: List<Entry>,
  untranslated: List<Text>,  // These meanings have no German.
  countries: List<Country>,
}

fn pick<T: Copy>(edit rng: random.Rng, items: [T]) -> T { items[rng.below(items.size)] }

fn one_in(edit rng: random.Rng, chances: Int) -> Bool { rng.below(chances) == 0 }

fn Field.words(self) -> List<Word> { Word.all.filter(word => word.field == self) }

fn draw_country(edit rng: random.Rng, code: Str) -> Country {
  var rules = Map<Field, Rule>()
  for field in Field.all {
    if field == :category or one_in(edit rng, 2) { continue }
    rules[field] = Rule {
      need: pick(edit rng, Level.all),
      only_if_down: one_in(edit rng, 3),
      need_for_vests: if one_in(edit rng, 3) { pick(edit rng, Level.all) } else { none },
      is_strict: one_in(edit rng, 2),
      is_short: one_in(edit rng, 4),
      translation: pick(edit rng, Level.all),
      is_compared: not one_in(edit rng, 3),
    }
  }

  Country { code, is_german: code != "US", varies_by_color: not one_in(edit rng, 6), rules }
}

pub fn World.draw(seed: u64) -> World {
  var rng = random.new(seed), entries = List<Entry>()
  skus = List.filled_by(1 + rng.below(5), index => "V{index}")
  countries = ["US", "DE", "AT"].map(code => draw_country(edit rng, code))
  for field in Field.all {
    if field is :size | :color | :barcode {
      for sku in skus {
        if one_in(edit rng, 12) { continue }
        entries.push(Entry { sku, country: none, field, word: pick(edit rng, field.words()) })
      }
    } else if not one_in(edit rng, if field == :category { 12 } else { 3 }) {
      entries.push(Entry { sku: none, country: none, field, word: field.words()[0] })
    }
  }

  for _ in 0..rng.below(8) {
    word = pick(edit rng, Word.all)
    entries.push(Entry {
      sku: if one_in(edit rng, 4) { none } else { pick(edit rng, skus) },
      country: if one_in(edit rng, 3) { pick(edit rng, countries).code } else { none },
      field: word.field,
      word: if one_in(edit rng, 6) { none } else { word },
    })
  }

  untranslated = List.filled_by(rng.below(4), _ => "{pick(edit rng, Word.all).meaning}")
  World { skus, entries, untranslated, countries }
}

fn tag(text: Str) -> Language { Language.read(text) else panic("the test gives a tag") }

fn World.layer(self, sku: Text?) -> Layer {
  var layer = Layer {}
  for entry in @entries.filter(each_entry => each_entry.sku == sku) {
    written = entry.word.map(word => value(word.text))
    if entry.country is some(code) {
      layer.by_market.get_or_insert(code, Map())[entry.field.name] = written
    } else {
      layer.everywhere[entry.field.name] = written
    }
  }

  layer
}

pub fn World.family(self) -> Family {
  var glossaries = Map<(Language, Text), Glossary>()
  for word in Word.all {
    if word.german.is_empty() or @untranslated.has(word.meaning) { continue }
    original = value(word.text)
    edit glossary = glossaries.get_or_insert((tag("de"), word.field.name), Map())
    glossary[original.key] = Translation { original, translated: value(word.german) }
  }

  Family {
    name: "Jacket",
    language: tag("en"),
    choices: ["size", "color"],
    shared: @layer(none),
    variants: Map.of(@skus, sku => (sku, @layer(sku))),
    glossaries: Frozen.of(glossaries),
  }
}

fn Rule.json(self, field: Field) -> Text {
  var parts = "\"need\": \"{@need}\", \"translation\": \"{@translation}\""
  if @only_if_down { parts += `, "when": [{"attribute": "fill", "is": ["down"]}]` }
  if @is_strict { parts += ", \"format\": {field.format}" }
  if @is_short { parts += `, "max_length": 5` }
  if @is_compared { parts += ", \"consistency\": \"{field.consistency}\"" }
  "\"{field}\": \{{parts}\}"
}

fn Country.json(self) -> Text {
  for_vests = @rules.filter_map((field, rule) => {
    rule.need_for_vests.map(need => "\"{field}\": \{\"need\": \"{need}\"\}")
  })

  """
    "{@code}": \{
      "languages": ["{if @is_german { "de-{@code}" } else { "en" }}"],
      "categories": [\{
        "id": "clothing",
        "varies_by": [{if @varies_by_color { `"size", "color"` } else { `"size"` }}],
        "requirements": \{{@rules.map((field, rule) => rule.json(field)).join(", ")}\},
        "children": [\{"id": "jackets"\}, \{"id": "vests", "requirements": \{{for_vests.join(", ")}\}\}]
      \}]
    \}
    """
}

pub fn World.markets(self) -> List<Market> {
  read_markets("\{{@countries.map(country => country.json()).join(", ")}\}")
}
