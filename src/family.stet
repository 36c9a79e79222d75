// A seller's family of variants, and how its overrides are resolved.
import ./language { Language }
import ./value { Value }

pub type Sku = Text
pub type Attribute = Text
pub type MarketCode = Text

// A variant's category is a detail like any other, so it can be shared and overridden.
pub const category_attribute = "category"

// An entry that's none withdraws the value that would have been inherited.
pub type Details = Map<Attribute, Value?>

// The details of one variant, or those that all variants share.
pub data Layer { everywhere: Details = Map(), by_market: Map<MarketCode, Details> = Map() }

// Where a detail was given. Each place overrides the ones above it.
pub table Origin    | is_shared: Bool | is_local: Bool {
  family            | true            | false
  family_in_market  | true            | true
  variant           | false           | false
  variant_in_market | false           | true
}

pub data Translation { original: Value, translated: Value }

// One attribute's translations into one language, by the key of the original. Since it's the text
// that's translated, a variant that overrides a text never inherits the old one's translation.
pub type Glossary = Map<Text, Translation>

pub data Family {
  name: Text,
  language: Language,
  choices: List<Attribute>,  // A buyer picks a variant by these.
  shared: Layer = Layer {},
  variants: Map<Sku, Layer>,
  glossaries: Frozen<Map<(Language, Attribute), Glossary>> = Frozen.of(Map()),
}

fn Layer.has_local(self, market: Str, attribute: Str) -> Bool {
  @by_market.get(market) is some(details) and details.has(attribute)
}

// Returns the most specific place that mentions the attribute.
pub fn Family.origin(self, sku: Str, market: Str, attribute: Str) -> Origin? {
  require @variants.has(sku)

  if @variants[sku].has_local(market, attribute) { return :variant_in_market }
  if @variants[sku].everywhere.has(attribute) { return :variant }
  if @shared.has_local(market, attribute) { return :family_in_market }
  if @shared.everywhere.has(attribute) { return :family }
  none
}

pub fn Family.value(self, sku: Str, market: Str, attribute: Str) -> Value? {
  require @variants.has(sku)

  // The most specific entry decides, even if it withdraws the value.
  claim result
    == if @variants[sku].by_market.get(market)?.get(attribute) is some(entry) {
      entry
    } else if @variants[sku].everywhere.get(attribute) is some(entry) {
      entry
    } else if @shared.by_market.get(market)?.get(attribute) is some(entry) {
      entry
    } else if @shared.everywhere.get(attribute) is some(entry) {
      entry
    } else {
      none
    }

  match try @origin(sku, market, attribute) {
    :variant_in_market => @variants[sku].by_market[market][attribute]
    :variant => @variants[sku].everywhere[attribute]
    :family_in_market => @shared.by_market[market][attribute]
    :family => @shared.everywhere[attribute]
  }
}

// Returns the value as a reader of the language should see it, or none if it isn't translated.
pub fn Family.translate(self, attribute: Str, value: Value, language: Language) -> Value? {
  for fallback in language.fallbacks() {
    glossary = @glossaries.get((fallback, attribute)) else continue
    if glossary.get(value.key) is some(translation) { return translation.translated }
  }

  if @language.serves(language) { value } else { none }
}

pub fn Family.translations_of(self, attribute: Str) -> List<Translation> {
  var translations = List<Translation>()
  for (_, translated), glossary in @glossaries {
    if translated == attribute { translations.append(glossary.values()) }
  }

  translations
}

// Returns a family with the same shared details, and just these of the variants.
pub fn Family.only(self, skus: [Sku]) -> Family {
  Family {
    name: @name,
    language: @language,
    choices: @choices,
    shared: @shared,
    variants: Map.of(skus, sku => (sku, @variants[sku])),
    glossaries: @glossaries,
  }
}
