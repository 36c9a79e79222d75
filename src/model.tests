// A slow, plain judge, which shares no code with the library.
import ./worlds {
  Country, Entry, Field, Level, Node, Rule, Shape, When, Word, World, has_two_readings,
}

// One variant in one country.
data Item { world: read World, country: read Country, sku: Str }

// Returns the last entry for one place.
fn Item.given(self, field: Field, is_place: fn(Entry) -> Bool) -> Entry? {
  @world.entries.last_where(entry => entry.field == field and is_place(entry))
}

fn Item.takes(self, row: Word?) -> Bool {
  name = row else return false
  entry = @given(name.field, own => own.sku == @sku and own.country is none) else @given(
    name.field,
    shared => shared.sku is none and shared.row is none and shared.country is none,
  )
  entry?.word is some(word) and @plain_meaning(word) == @plain_meaning(name)
}

fn Item.word(self, field: Field) -> Word? {
  code = @country.code
  if @given(field, entry => entry.row?.field == field and entry.country == code) is not none {
    own = @given(field, entry => entry.sku == @sku and entry.country == code)
    return (own else @given(field, entry => @takes(entry.row) and entry.country == code))?.word
  }

  var best_rank = -1, word: Word? = none
  for entry in @world.entries {
    applies = entry.field == field
      and (entry.sku is none or entry.sku == @sku)
      and (entry.row is none or @takes(entry.row))
      and (entry.country is none or entry.country == code)
    level = if entry.sku is not none { 4 } else if entry.row is not none { 2 } else { 0 }
    rank = level + if entry.country is none { 0 } else { 1 }
    if applies and rank >= best_rank {
      best_rank = rank
      word = entry.word
    }
  }

  word
}

// Returns the world with no charts, and their values written out on each variant for each country.
pub fn written_out(world: World) -> World {
  var entries = world.entries.filter(entry => entry.row is none)
  for field in Field.all {
    if not world.entries.any(entry => entry.field == field and entry.row is not none) { continue }
    for country in world.countries {
      for sku in world.skus {
        word = Item { world, country, sku }.word(field)
        entries.push(Entry { sku, country: country.code, field, word })
      }
    }
  }

  World { ..world, rows: [], entries }
}

// Returns what the variant's category says, or else the nearest one above it that says anything.
fn Item.inherited<T>(self, part: fn(Node) -> T?) -> T? {
  if @word(:category) == :vests { return part(@country.vests) else part(@country.clothing) }
  part(@country.jackets) else part(@country.outerwear) else part(@country.clothing)
}

fn Item.stated<T>(self, field: Field, part: fn(Rule) -> T?) -> T? {
  @inherited(node => part(try node.rules.get(field)))
}

fn Item.shape(self, field: Field) -> Shape { @stated(field, rule => rule.shape) else Shape.text }

// Returns what a word means in the markets' file, or "" if it's invalid.
fn Item.market_meaning(self, word: Word) -> Str {
  match @shape(word.field) {
    :text => word.meaning
    :usual => word.usual
    :other => word.other
  }
}

fn Item.is_unclear(self, word: Word) -> Bool { has_two_readings(word.text, @world.language) }

// Returns what a word of the family's means as free text.
fn Item.plain_meaning(self, word: Word) -> Str {
  if @is_unclear(word) { word.text } else { word.meaning }
}

// Returns what a word of the family's means, or "" if it's invalid. No option is spelled unclearly.
fn Item.valid_meaning(self, word: Word) -> Str {
  if not @is_unclear(word) { return @market_meaning(word) }
  if @shape(word.field) == :text and not @world.choices.has(word.field) { word.text } else { "" }
}

fn or_invalid(valid: Str, plain: Str) -> Text {
  if valid == "" { "invalid {plain}" } else { valid }
}

fn Item.any_meaning(self, word: Word) -> Text {
  or_invalid(@valid_meaning(word), @plain_meaning(word))
}

// Returns none if the field is missing or invalid.
fn Item.meaning(self, field: Field) -> Text? {
  meaning = @valid_meaning(try @word(field))
  if meaning == "" { none } else { meaning }
}

fn Item.meets(self, condition: When) -> Bool {
  own = @word(condition.field) else return false
  condition.words.is_empty()
    or condition.words.any(
      word => word == own or or_invalid(@market_meaning(word), word.meaning) == @any_meaning(own)
    )
}

fn Item.need(self, field: Field) -> Level {
  if @world.choices.has(field) { return :required }
  @stated(field, rule => {
    (need, conditions) = try rule.need
    if conditions.all(condition => @meets(condition)) { need } else { none }
  }) else :optional
}

fn Item.translation_need(self, field: Field) -> Level {
  @stated(field, rule => rule.translation) else :optional
}

// Returns what a reader of the language is shown, or none if a translation is wanted and missing.
fn Item.shown(self, word: Word, language: Str) -> Text? {
  if @translation_need(word.field) == :optional { return word.text }

  // A reader of the family's own language has no use for a broader one.
  broadest = if language == @world.language { language } else { language.cut('-').0 }
  for wanted in [language, broadest] {
    gloss = @world.glosses.last_where(
      gloss => gloss.language == wanted
        and gloss.original.field == word.field
        and @plain_meaning(gloss.original) == @plain_meaning(word)
    ) else continue
    return gloss.text
  }

  if language.starts_with(@world.language) or @world.language.starts_with(language) {
    word.text
  } else {
    none
  }
}

fn gap(field: Field, complaint: Str, blocks: Bool) -> Text {
  "{field} {complaint}{if blocks { "!" } else { "" }}"
}

fn Item.gaps(self, field: Field) -> List<Text> {
  is_required = @need(field) == :required
  word = @word(field) else {
    return if @need(field) == :optional { [] } else { [gap(field, "missing", is_required)] }
  }

  if @meaning(field) is none { return [gap(field, "invalid", is_required)] }

  var gaps = List<Text>()
  for language in @country.languages {
    if @shown(word, language) is none {
      gaps.push(
        gap(field, "lacks {language}", is_required and @translation_need(field) == :required)
      )
    }

    text = @shown(word, language) else word.text
    if @stated(field, rule => rule.max_length) is some(limit) and text.size > limit {
      gaps.push_unique(
        gap(field, if text == word.text { "long" } else { "long in {language}" }, is_required)
      )
    }
  }

  gaps
}

// Returns the field's meaning, if the field is held to this kind of consistency.
fn Item.held_to(self, consistency: Str, field: Field) -> Text? {
  cannot_vary = field == :category
    or (@world.choices.has(field)
      and @inherited(node => node.varies_by) is some(allowed)
      and not allowed.has(field))
  is_held = @stated(field, rule => rule.consistency) == consistency
    or (consistency == "same" and cannot_vary)
  if not is_held { return none }
  if consistency == "same" and @need(field) != :required { return @any_meaning(try @word(field)) }
  @meaning(field)
}

// Returns what a reader of the language takes a valid field to be.
fn Item.understood(self, field: Field, language: Str) -> Text {
  word = @word(field) else panic("the field is valid")
  text = @shown(word, language) else word.text
  field.words().first_where(known => known.text == text).map(known => @any_meaning(known)) else text
}

// With no language, this compares just what the seller wrote.
fn Item.is_twin_of(self, other: Item, language: Str?) -> Bool {
  @world.choices.all(field => {
    (own, theirs) = (@meaning(field) else return false, other.meaning(field) else return false)
    own == theirs
      or (language is some(read_in)
        and @understood(field, read_in) == other.understood(field, read_in))
  })
}

// `others` are the rest of the listing.
fn Item.clashes(self, others: [Item]) -> List<Text> {
  var clashes: List<Text> = if others.any(other => @is_twin_of(other, none)) {
    ["twin!"]
  } else {
    @country.languages
      .filter(language => others.any(other => @is_twin_of(other, language)))
      .map(language => "twin in {language}!")
  }

  for field in Field.all {
    own = @held_to("distinct", field) else continue
    if others.any(other => other.meaning(field) == own) { clashes.push("{field} repeated!") }
  }

  clashes
}

// Returns each variant's findings in alphabetical order, with a "!" after each one that blocks.
pub fn plain_findings(world: World, country: Country) -> List<List<Text>> {
  var found = Map<Text, List<Text>>(), listing = List<Item>()
  for sku in world.skus {
    item = Item { world, country, sku }
    found[sku] = match item.word(:category) {
      none => ["category missing!"]
      some(:hats) => ["category invalid!"]
      else => {
        listing.push(item)
        Field.all.flat_map(field => item.gaps(field))
      }
    }
  }

  for field in Field.all.sorted_by(field => (field != :category, field.name)) {
    votes = listing.filter_map(item => item.held_to("same", field))
    var winner = ""
    for meaning in votes {
      if votes.count(vote => vote == meaning) > votes.count(vote => vote == winner) {
        winner = meaning
      }
    }

    listing.retain(item => {
      stays = (item.held_to("same", field) else winner) == winner
      if not stays { found[item.sku].push("{field} outsider!") }
      stays
    })
  }

  for item in listing {
    found[item.sku] += item.clashes(listing.filter(other => other.sku != item.sku))
  }

  found.map((_, findings) => findings.sorted())
}

pub fn plain_status(findings: [Text]) -> Text {
  if findings.any(finding => finding.ends_with("!")) { return "blocked" }
  if findings.is_empty() { "ready" } else { "limited" }
}
