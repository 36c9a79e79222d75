// Random families and markets, drawn from so few words that they often clash. A world is plain
// data, which a model can judge without calling the library.
import random
import ./chart { Chart, Charts, Row }
import ./family { Family, Layer, Phrasebook, Translation }
import ./language { Language }
import ./market { Market }
import ./market_json { read_markets }
import ./samples { tag }
import ./value { Value }

// Each field has two formats, so that markets and categories can disagree about its values.
pub table Field | usual_format: Str                 | other_format: Str                 | consistency: Str {
  category      | ""                                | ""                                | ""
  size          | `{"options": [["S", "small", "klein"], ["M", "medium"], "L", "XL"]}` | `{"options": [["small", "S"], ["L", "M"], "1 ft"]}` | "free"
  color         | `{"options": [["Navy", "marine"], "Royal", "Red", "Teal"]}` | `{"options": [["Blau", "Navy", "Royal"], "Red"]}` | "free"
  brand         | `"text"`                          | `{"options": ["Acme"]}`           | "same"
  weight        | `{"measure": "mass", "min": "1 g", "max": "1 kg"}` | `{"measure": "mass", "min": "1 lb"}` | "same"
  fill          | `{"options": ["down", "wool"]}`   | `{"options": [["Daune", "down"], "straw"]}` | "free"
  source        | `"text"`                          | `"text"`                          | "free"
  barcode       | `{"measure": "number", "max": 9}` | `{"measure": "number", "min": 2}` | "distinct"
}

// `meaning` is what a word means as free text. `usual` and `other` are what it means under its
// field's two formats, where they're empty if the word is invalid. That's as a market reads it.
pub table Word | field: Field | text: Str   | meaning: Str | usual: Str | other: Str {
  jackets      | :category    | "Jackets"   | "jackets"    | ""         | ""
  vests        | :category    | "vests"     | "vests"      | ""         | ""
  hats         | :category    | "hats"      | "hats"       | ""         | ""
  s            | :size        | "S"         | "s"          | "s"        | "s"
  small        | :size        | "Small"     | "small"      | "s"        | "s"
  klein        | :size        | "Klein"     | "klein"      | "s"        | ""
  m            | :size        | "m"         | "m"          | "m"        | "l"
  medium       | :size        | "Medium"    | "medium"     | "m"        | ""
  l            | :size        | "L"         | "l"          | "l"        | "l"
  xl           | :size        | "XL"        | "xl"         | "xl"       | ""
  inches       | :size        | "12 in"     | "a foot"     | ""         | "a foot"
  centimeters  | :size        | "30.48cm"   | "a foot"     | ""         | "a foot"
  point_inches | :size        | "12.000 in" | "a foot"     | ""         | "a foot"
  navy         | :color       | "Navy"      | "navy"       | "navy"     | "blau"
  loud_navy    | :color       | "NAVY"      | "navy"       | "navy"     | "blau"
  marine       | :color       | "Marine"    | "marine"     | "navy"     | ""
  royal        | :color       | "Royal"     | "royal"      | "royal"    | "blau"
  red          | :color       | "Red"       | "red"        | "red"      | "red"
  teal         | :color       | "Teal"      | "teal"       | "teal"     | ""
  acme         | :brand       | "Acme"      | "acme"       | "acme"     | "acme"
  bolt         | :brand       | "Bolt"      | "bolt"       | "bolt"     | ""
  pound        | :weight      | "1 lb"      | "a pound"    | "a pound"  | "a pound"
  ounces       | :weight      | "16 oz"     | "a pound"    | "a pound"  | "a pound"
  light        | :weight      | "9 g"       | "light"      | "light"    | ""
  heavy        | :weight      | "2 kg"      | "heavy"      | ""         | "heavy"
  point_grams  | :weight      | "9.000 g"   | "light"      | "light"    | ""
  comma_grams  | :weight      | "9,000 g"   | "9,000 g"    | ""         | ""
  down         | :fill        | "Down"      | "down"       | "down"     | "down"
  daune        | :fill        | "Daune"     | "daune"      | ""         | "down"
  wool         | :fill        | "wool"      | "wool"       | "wool"     | ""
  straw        | :fill        | "straw"     | "straw"      | ""         | "straw"
  farm         | :source      | "farm"      | "farm"       | "farm"     | "farm"
  hungary      | :source      | "Hungary"   | "hungary"    | "hungary"  | "hungary"
  one          | :barcode     | "1"         | "1"          | "1"        | ""
  two          | :barcode     | "2"         | "2"          | "2"        | "2"
  padded_two   | :barcode     | "02"        | "02"         | "2"        | "2"
  five         | :barcode     | "5"         | "5"          | "5"        | "5"
  nine         | :barcode     | "9"         | "9"          | "9"        | "9"
  ten          | :barcode     | "10"        | "10"         | ""         | "10"
}

pub fn Field.words(self) -> List<Word> { Word.all.filter(word => word.field == self) }

// Whether a family in this language can't tell the amount from one that's a thousand times more.
pub fn has_two_readings(text: Str, language: Str) -> Bool {
  pattern = text.chars.map(letter => if letter.is_digit() { "9" } else { "{letter}" }).join("")
  separators = if language.cut('-').0 == "en" { "," } else { ".," }
  not text.starts_with("0") and ["9", "99", "999"].any(whole => separators.chars.any(separator => {
    pattern.strip_prefix("{whole}{separator}999")?.trim() is some("g" | "kg" | "in" | "mm")
  }))
}

pub type Level = optional | recommended | required
pub type Shape = text | usual | other

// This holds if the field has one of the words, or any word if none are listed.
pub data When { field: Field, words: List<Word> }

// What one category states about one field.
pub data Rule {
  need: (Level, List<When>)?,
  shape: Shape?,
  max_length: Int?,
  translation: Level?,
  consistency: Text?,
}

pub data Node { rules: Map<Field, Rule>, varies_by: List<Field>? }

// Clothing has outerwear and vests under it, and outerwear has jackets.
pub data Country {
  code: Text,
  languages: List<Text>,
  clothing: Node,
  outerwear: Node,
  jackets: Node,
  vests: Node,
}

// An entry is a variant's, a row's or else the family's.
pub data Entry { sku: Text?, row: Word? = none, country: Text?, field: Field, word: Word? }

// A translation. Its text is another of the field's words, or else means nothing in any format.
pub data Gloss { language: Text, original: Word, text: Text }

pub data World {
  language: Text,
  choices: List<Field>,
  skus: List<Text>,
  rows: List<Word> = [],  // Each is in the chart for its field.
  entries: List<Entry>,   // Of two for one place, the later counts. So it does with glosses.
  glosses: List<Gloss>,
  countries: List<Country>,
}

pub const language_tags: List<Text> = ["en", "en-us", "en-gb", "de", "de-at", "fr", "fr-ca"]

type Dice { rng: random.Rng }

fn Dice.pick<T: Copy>(edit self, items: [T]) -> T { items[@rng.below(items.size)] }

fn Dice.one_in(edit self, chances: Int) -> Bool { @rng.below(chances) == 0 }

// Picks an item, but just one time in `chances`.
fn Dice.maybe<T: Copy>(edit self, chances: Int, items: [T]) -> T? {
  if @one_in(chances) { @pick(items) } else { none }
}

fn Dice.several<T: Copy>(edit self, items: [T], count: Int) -> List<T> {
  var shuffled = copy items
  @rng.shuffle(edit shuffled)
  shuffled[..min(count, shuffled.size)]
}

fn Dice.condition(edit self) -> When {
  field = @pick(Field.all)
  count = @rng.below(3)
  When { field, words: @several(field.words(), count) }
}

fn Dice.rule(edit self, field: Field) -> Rule {
  count = @pick([0, 0, 1, 1, 2])
  conditions = List.filled_by(count, _ => @condition())
  consistencies: List<Text> = if @one_in(6) {
    ["free", "same", "distinct"]
  } else {
    [field.consistency]
  }

  Rule {
    need: @maybe(2, Level.all).map(need => (need, conditions)),
    shape: @maybe(2, [Shape.text, Shape.usual, Shape.usual, Shape.other]),
    max_length: @maybe(6, [1, 5, 5, 9]),
    translation: @maybe(if field is :size | :color { 1 } else { 3 }, Level.all),
    consistency: if @one_in(3) { none } else { @pick(consistencies) },
  }
}

// The node has a rule for about one field in `rarity`, and more often for the usual choices.
fn Dice.node(edit self, rarity: Int) -> Node {
  var rules = Map<Field, Rule>()
  for field in Field.all {
    chances = if field is :size | :color { rarity - 1 } else { rarity }
    if field != :category and @one_in(chances) { rules[field] = @rule(field) }
  }

  count = @rng.below(Field.all.size)
  Node { rules, varies_by: if @one_in(3 * rarity) { @several(Field.all, count) } else { none } }
}

fn Dice.country(edit self, code: Str) -> Country {
  count = @pick([1, 1, 2, 3])
  Country {
    code,
    languages: @several(language_tags, count),
    clothing: @node(2),
    outerwear: @node(8),
    jackets: @node(8),
    vests: @node(4),
  }
}

fn Dice.choices(edit self) -> List<Field> {
  if @one_in(2) { return @several([Field.size, Field.color], 2) }
  count = @pick([0, 1, 1, 2, 3, 4])
  if @one_in(2) {
    @several([Field.size, Field.color, Field.fill], count)
  } else {
    @several(Field.all, count)
  }
}

fn Dice.entries(edit self, skus: [Text], choices: [Field], countries: [Country]) -> List<Entry> {
  var entries = List<Entry>(), stride = 1
  for field in Field.all {
    if field != :category and choices.has(field) {
      // The variants mostly fill a grid, so that many pairs differ in just one choice.
      count = if choices.size == 1 { skus.size } else { 2 + @rng.below(1 + skus.size / 3) }
      words = @several(field.words(), count)
      for index, sku in skus {
        word = @maybe(10, field.words()) else words[index / stride % words.size]
        if not @one_in(16) { entries.push(Entry { sku, country: none, field, word }) }
      }

      stride *= words.size
    } else if field == :barcode {
      for sku in skus {
        if not @one_in(4) {
          entries.push(Entry { sku, country: none, field, word: @pick(field.words()) })
        }
      }
    } else if not @one_in(if field == :category { 24 } else { 3 }) {
      entries.push(Entry { sku: none, country: none, field, word: field.words()[0] })
    }
  }

  for _ in 0..@rng.below(4 + 2 * skus.size) {
    field = @pick(Field.all)
    entries.push(Entry {
      sku: if @one_in(5) { none } else { @pick(skus) },
      country: @maybe(3, countries)?.code,
      field,
      word: if @one_in(6) { none } else { @pick(field.words()) },
    })
  }

  entries
}

// A regional glossary has fewer entries, so that some words fall back on the broader one.
fn Dice.glossary(edit self, language: Str) -> List<Gloss> {
  var glosses = List<Gloss>()
  spread = @pick([5, 12])  // With the smaller one, most of the texts clash.
  for original in Word.all {
    if @one_in(if language.contains("-") { 2 } else { 5 }) { continue }
    text: Text = match @rng.below(spread) {
      0 | 1 => @pick(original.field.words()).text
      2 | 3 => "alike"
      4 => "{original} in {language}"
      else => "#{Int(original)}"
    }

    glosses.push(Gloss { language, original, text })
  }

  glosses
}

pub fn World.draw(seed: u64) -> World {
  var dice = Dice { rng: random.new(seed) }, glosses = List<Gloss>()
  most = if dice.one_in(6) { 16 } else { 6 }
  skus = List.filled_by(1 + dice.rng.below(most), index => "V{index}")
  choices = dice.choices()
  countries = ["US", "DE", "AT"].map(code => dice.country(code))
  for language in language_tags {
    if dice.one_in(if language is "de" | "fr" { 1 } else { 3 }) {
      glosses += dice.glossary(language)
    }
  }

  entries = dice.entries(skus, choices, countries)
  World {
    language: dice.pick(["en", "en", "en-us", "de"]),
    choices,
    skus,
    entries,
    glosses,
    countries,
  }
}

// The rows are mostly for words that the family uses.
fn Dice.rows(edit self, world: World, choice: Field) -> List<Word> {
  var rows = List<Word>()
  for word in @several(choice.words(), choice.words().size) {
    is_wanted = @one_in(4) != world.entries.any(entry => entry.word == word)
    if is_wanted and rows.all(row => row.meaning != word.meaning) { rows.push(word) }
  }

  rows
}

fn Dice.column(edit self, rows: [Word], field: Field, country: Text?) -> List<Entry> {
  words = @several(field.words(), field.words().size)
  var entries = List<Entry>()
  for index, row in rows {
    word = @maybe(4, words) else words[index % words.size]
    if @one_in(5) { continue }
    entries.push(Entry {
      sku: none,
      row,
      country,
      field,
      word: if @one_in(8) { none } else { word },
    })
  }

  entries
}

// Returns the seed's world with charts for most of its choices.
pub fn World.draw_charted(seed: u64) -> World {
  var world = World.draw(seed), dice = Dice { rng: random.new(~seed) }
  var unclaimed = Field.all.filter(field => not world.choices.has(field))
  for choice in copy world.choices {
    if dice.one_in(5) { continue }
    (rows, count) = (dice.rows(world, choice), dice.rng.below(4))
    fields = dice.several(unclaimed, count)
    unclaimed.retain(field => not fields.has(field))
    world.rows += rows
    for field in fields {
      if not dice.one_in(4) { world.entries += dice.column(rows, field, none) }
    }

    for code in world.countries.map(country => country.code) {
      for field in [choice] + fields {
        if dice.one_in(3) { world.entries += dice.column(rows, field, code) }
      }
    }
  }

  world
}

// A test that calls this runs twice, without charts and with them.
pub fn World.draw_each(seed: u64) -> World {
  if each(false, true) { World.draw_charted(seed) } else { World.draw(seed) }
}

fn World.value(self, text: Str) -> Value { samples.value(text, tag(@language).notation()) }

fn World.layer(self, sku: Text?, row: Word? = none) -> Layer {
  var layer = Layer {}
  for entry in @entries.filter(each_entry => each_entry.sku == sku and each_entry.row == row) {
    written = entry.word.map(word => @value(word.text))
    if entry.country is some(code) {
      layer.by_market.get_or_insert(code, Map())[entry.field.name] = written
    } else {
      layer.everywhere[entry.field.name] = written
    }
  }

  layer
}

pub fn World.family(self) -> Family {
  var phrasebooks = Map<Language, Phrasebook>()
  for gloss in @glosses {
    original = @value(gloss.original.text)
    edit phrasebook = phrasebooks.get_or_insert(tag(gloss.language), Map())
    edit glossary = phrasebook.get_or_insert(gloss.original.field.name, Map())
    glossary[original.key] = Translation { original, translated: @value(gloss.text) }
  }

  var charts: Charts = Map()
  for choice, words in @rows.group_by(word => word.field) {
    rows = words.map(word => Row { name: @value(word.text), layer: @layer(none, word) })
    charts[choice.name] = Chart.new(Map.of(rows, row => (row.name.key, row)))
  }

  Family {
    name: "Jacket",
    language: tag(@language),
    choices: @choices.map(field => "{field}"),
    shared: @layer(none),
    charts: Frozen.of(charts),
    variants: Map.of(@skus, sku => (sku, @layer(sku))),
    phrasebooks: Frozen.of(phrasebooks),
  }
}

fn json_list<T>(items: [T], text: fn(T) -> Text) -> Text {
  "[{items.map(item => "\"{text(item)}\"").join(", ")}]"
}

fn When.json(self) -> Text {
  values: Text = if @words.is_empty() { "null" } else { json_list(@words, word => word.text) }
  "\{\"attribute\": \"{@field}\", \"is\": {values}\}"
}

fn Rule.json(self, field: Field) -> Text {
  var parts = List<Text>()
  if @need is some((need, conditions)) {
    parts.push("\"need\": \"{need}\", \"when\": [{conditions.map(when => when.json()).join(", ")}]")
  }

  if @shape is some(shape) {
    format = match shape {
      :text => `"text"`
      :usual => field.usual_format
      :other => field.other_format
    }

    parts.push("\"format\": {format}")
  }

  if @max_length is some(limit) { parts.push("\"max_length\": {limit}") }
  if @translation is some(need) { parts.push("\"translation\": \"{need}\"") }
  if @consistency is some(kind) { parts.push("\"consistency\": \"{kind}\"") }
  "\"{field}\": \{{parts.join(", ")}\}"
}

fn Node.json(self, id: Str, children: Str = "") -> Text {
  """
    \{
      "id": "{id}",
      "varies_by": {@varies_by.map(fields => json_list(fields, field => field.name)) else "null"},
      "requirements": \{{@rules.map((field, rule) => rule.json(field)).join(", ")}\},
      "children": [{children}]
    \}
    """
}

fn Country.json(self) -> Text {
  children = "{@outerwear.json("outerwear", @jackets.json("jackets"))}, {@vests.json("vests")}"
  """
    "{@code}": \{
      "languages": {json_list(@languages, language => language)},
      "categories": [{@clothing.json("clothing", children)}]
    \}
    """
}

pub fn World.markets(self) -> List<Market> {
  read_markets("\{{@countries.map(country => country.json()).join(", ")}\}")
}
