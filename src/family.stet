// A seller's family of variants, and how its overrides are resolved.
import ./language { Language }
import ./value { Value }

pub type Sku = Text
pub type Attribute = Text
pub type MarketCode = Text

// A variant's category is a detail like any other, so it can be shared and overridden.
pub const category_attribute = "category"

// An entry that's none withdraws the value that would have been inherited.
pub type Details = Map<Attribute, Value?>

// The details of one variant, or those that all variants share.
pub data Layer { everywhere: Details = Map(), by_market: Map<MarketCode, Details> = Map() }

// Where a detail was given. Each place overrides the ones above it.
pub table Origin    | is_shared: Bool | is_local: Bool {
  family            | true            | false
  family_in_market  | true            | true
  variant           | false           | false
  variant_in_market | false           | true
}

pub data Translation { original: Value, translated: Value }

// One attribute's translations into one language, by the key of the original. Since it's the text
// that's translated, a variant that overrides a text never inherits the old one's translation.
pub type Glossary = Map<Text, Translation>

// One language's glossaries.
pub type Phrasebook = Map<Attribute, Glossary>

pub data Family {
  name: Text,
  language: Language,
  choices: List<Attribute>,  // A buyer picks a variant by these.
  shared: Layer = Layer {},
  variants: Map<Sku, Layer>,
  phrasebooks: Frozen<Map<Language, Phrasebook>> = Frozen.of(Map()),
}

// The places that one variant can get its details from, in one market.
pub data Sources {
  family: read Details,
  family_in_market: read Details?,
  variant: read Details,
  variant_in_market: read Details?,
}

pub fn Family.sources(self, sku: Str, market: Str) -> Sources {
  require @variants.has(sku)

  own = @variants[sku]
  Sources {
    family: @shared.everywhere,
    family_in_market: @shared.by_market.get(market),
    variant: own.everywhere,
    variant_in_market: own.by_market.get(market),
  }
}

// Returns the most specific place that mentions the attribute, and what it says.
fn Sources.entry(self, attribute: Str) -> (Origin, Value?)? {
  if @variant_in_market?.get(attribute) is some(entry) { return (:variant_in_market, entry) }
  if @variant.get(attribute) is some(entry) { return (:variant, entry) }
  if @family_in_market?.get(attribute) is some(entry) { return (:family_in_market, entry) }
  (:family, try @family.get(attribute))
}

pub fn Sources.value(self, attribute: Str) -> Value? { (try @entry(attribute)).1 }

pub fn Family.origin(self, sku: Str, market: Str, attribute: Str) -> Origin? {
  require @variants.has(sku)

  (try @sources(sku, market).entry(attribute)).0
}

pub fn Family.value(self, sku: Str, market: Str, attribute: Str) -> Value? {
  require @variants.has(sku)

  // The most specific entry decides, even if it withdraws the value.
  claim result
    == if @variants[sku].by_market.get(market)?.get(attribute) is some(entry) {
      entry
    } else if @variants[sku].everywhere.get(attribute) is some(entry) {
      entry
    } else if @shared.by_market.get(market)?.get(attribute) is some(entry) {
      entry
    } else if @shared.everywhere.get(attribute) is some(entry) {
      entry
    } else {
      none
    }

  @sources(sku, market).value(attribute)
}

pub fn Family.translations_of(self, attribute: Str) -> List<Translation> {
  var translations = List<Translation>()
  for _, phrasebook in @phrasebooks {
    if phrasebook.get(attribute) is some(glossary) { translations.append(glossary.values()) }
  }

  translations
}

// Returns a family with the same shared details, and just these of the variants.
pub fn Family.only(self, skus: [Sku]) -> Family {
  Family {
    name: @name,
    language: @language,
    choices: @choices,
    shared: @shared,
    variants: Map.of(skus, sku => (sku, @variants[sku])),
    phrasebooks: @phrasebooks,
  }
}
