// All that a family says about one variant in one market. A variant is inspected from nothing else,
// so an edit that leaves its excerpt alone can't change its gaps or its profile.
import ./family { Attribute, Family, Phrasebook, Sku, Sources }
import ./language { Language }
import ./market { Market }
import ./value { Value }

pub data Excerpt {
  sku: Str,
  market: read Market,
  choices: [Attribute],
  sources: Sources,
  language: read Language,
  // There's one for each of the market's `readable` languages.
  phrasebooks: List<read Phrasebook?>,
}

pub fn Excerpt.of(family: Family, sku: Str, market: Market) -> Excerpt {
  require family.variants.has(sku)

  claim result.sku == sku and identical(result.market, market) and result.choices == family.choices

  claim result.language == family.language
    and identical(result.sources, family.sources(sku, market.code))
  claim identical(
    result.phrasebooks,
    market.readable.map(language => family.phrasebooks.get(language)),
  )

  // What's inspected is the most specific value that the family gives.
  claim every attribute: Attribute {
    identical(result.sources.value(attribute), family.value(sku, market.code, attribute))
  }

  var phrasebooks = List<read Phrasebook?>()
  for language in market.readable { phrasebooks.push(family.phrasebooks.get(language)) }
  Excerpt {
    sku,
    market,
    choices: family.choices,
    sources: family.sources(sku, market.code),
    language: family.language,
    phrasebooks,
  }
}

// Returns the value as a reader of one of the market's languages should see it, or none if it isn't
// translated.
pub fn Excerpt.translate(self, attribute: Str, value: Value, language: Language) -> Value? {
  for fallback in language.fallbacks() {
    index = @market.readable.find(fallback) else panic("the language is one of the market's")
    glossary = @phrasebooks[index]?.get(attribute)
    if glossary?.get(value.key) is some(translation) { return translation.translated }

    // The family's own text is closer than a translation into any broader language.
    if @language.fallbacks().has(fallback) and @language.serves(language) { return value }
  }

  none
}

// Whether some reader in the market is shown what this language's glossary has for the value.
pub fn Excerpt.shows(self, attribute: Str, value: Value, language: Language) -> Bool {
  index = @market.readable.find(language) else return false
  entry = @phrasebooks[index]?.get(attribute)?.get(value.key) else return false
  @market.languages.any(
    own => own.fallbacks().has(language) and @translate(attribute, value, own) == entry.translated
  )
}

pub spec fn Excerpt.is_same_but_for_values(self, other: Excerpt) -> Bool {
  @sku == other.sku
    and identical(@market, other.market)
    and @choices == other.choices
    and @language == other.language
    and identical(@phrasebooks, other.phrasebooks)
}

// Whether two families say the same about a variant in a market.
pub spec fn say_the_same(one: Family, other: Family, sku: Sku, market: Market) -> Bool {
  one.variants.has(sku)
    and other.variants.has(sku)
    and one.language == other.language
    and one.choices == other.choices
    and identical(one.sources(sku, market.code), other.sources(sku, market.code))
    and every language in market.readable {
      identical(one.phrasebooks.get(language), other.phrasebooks.get(language))
    }
}

pub proof fn excerpts_are_identical(one: Family, other: Family, sku: Sku, market: Market) {
  require say_the_same(one, other, sku, market)
  claim identical(Excerpt.of(one, sku, market), Excerpt.of(other, sku, market))
}
