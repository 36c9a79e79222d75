// A slow, plain judge, which shares no code with the library.
import ./worlds { Country, Field, Level, Rule, Word, World }

const no_rule = Rule {
  need: :optional,
  only_if_down: false,
  need_for_vests: none,
  is_strict: false,
  is_short: false,
  translation: :optional,
  is_compared: false,
}

pub data Model { world: World, country: Country }

fn Model.rule(self, field: Field) -> Rule { @country.rules.get(field) else no_rule }

fn Model.word(self, sku: Str, field: Field) -> Word? {
  var best_rank = -1, word: Word? = none
  for entry in @world.entries {
    applies = (entry.sku is none or entry.sku == sku)
      and (entry.country is none or entry.country == @country.code)
    rank = (if entry.sku is none { 0 } else { 2 }) + (if entry.country is none { 0 } else { 1 })
    if entry.field == field and applies and rank >= best_rank {
      best_rank = rank
      word = entry.word
    }
  }

  word
}

// Returns "" if the field is missing or invalid.
fn Model.meaning(self, sku: Str, field: Field) -> Text {
  word = @word(sku, field) else return ""
  if field == :category or @rule(field).is_strict { word.strict_meaning } else { word.meaning }
}

fn Model.need(self, sku: Str, field: Field) -> Level {
  rule = @rule(field)
  if field is :category | :size | :color { return :required }
  if @word(sku, :category) == :vests and rule.need_for_vests is some(need) { return need }
  if rule.only_if_down and @word(sku, :fill) != :down { :optional } else { rule.need }
}

fn Model.wants_german(self, field: Field) -> Bool {
  @country.is_german and @rule(field).translation != :optional
}

fn Model.german(self, word: Word) -> Text? {
  if @wants_german(word.field) and not @world.untranslated.has(word.meaning) {
    word.german
  } else {
    none
  }
}

// Returns the level of what the variant fails to meet, which is :optional if it meets everything.
fn Model.shortfall(self, sku: Str, field: Field) -> Level {
  need = @need(sku, field)
  word = @word(sku, field) else return need
  is_long = @rule(field).is_short and (@german(word) else word.text).size > 5
  if @meaning(sku, field) == "" or is_long {
    return if need == :required { need } else { :recommended }
  }

  if not @wants_german(field) or @german(word) is not none { return :optional }
  if need == :required { @rule(field).translation } else { :recommended }
}

fn Model.must_be_same(self, field: Field) -> Bool {
  field == :category
    or (field == :color and not @country.varies_by_color)
    or (field is :brand | :weight and @rule(field).is_compared)
}

fn Model.listing(self) -> List<Text> {
  var skus = @world.skus.filter(sku => @meaning(sku, :category) != "")
  for field in [Field.category, Field.brand, Field.color, Field.weight] {
    if not @must_be_same(field) { continue }
    meanings = skus.map(sku => @meaning(sku, field)).filter(meaning => meaning != "")
    var winner = ""
    for meaning in meanings {
      if meanings.count(vote => vote == meaning) > meanings.count(vote => vote == winner) {
        winner = meaning
      }
    }

    skus.retain(sku => @meaning(sku, field) == "" or @meaning(sku, field) == winner)
  }

  skus
}

// Returns what a buyer reads, or "" if the field is missing or invalid.
fn Model.shown(self, sku: Str, field: Field) -> Text {
  meaning = @meaning(sku, field)
  if meaning != "" and @word(sku, field) is some(word) { @german(word) else meaning } else { "" }
}

fn agree(first: Str, second: Str) -> Bool {
  first != "" and first.lower_ascii() == second.lower_ascii()
}

fn Model.clash(self, first: Str, second: Str) -> Bool {
  choices = [Field.size, Field.color]
  choices.all(field => {
    agree(@meaning(first, field), @meaning(second, field))
      or agree(@shown(first, field), @shown(second, field))
  })
    or (@rule(:barcode).is_compared
      and agree(@meaning(first, :barcode), @meaning(second, :barcode)))
}

pub fn Model.status(self, sku: Str) -> Text {
  listing = @listing()
  shortfalls = Field.all.map(field => @shortfall(sku, field))
  clashes = listing.any(other => other != sku and @clash(sku, other))
  if not listing.has(sku) or clashes or shortfalls.has(:required) { return "blocked" }
  if shortfalls.has(:recommended) { "limited" } else { "ready" }
}
