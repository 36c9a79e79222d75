// The edits that a seller can make to a family.
import ./family { Attribute, Family, Layer, MarketCode, Origin, Sku, Translation }
import ./language { Language }
import ./market { Market }
import ./value { Value }

pub data Detail {
  attribute: Attribute,
  skus: List<Sku>? = none,     // With none, it's one of the shared details.
  market: MarketCode? = none,  // With none, it's for every market.
}

pub fn Detail.origin(self) -> Origin {
  match (@skus, @market) {
    (none, none) => :family
    (none, some(_)) => :family_in_market
    (some(_), none) => :variant
    (some(_), some(_)) => :variant_in_market
  }
}

pub data Phrase { attribute: Attribute, original: Value, language: Language }

// A place where a value can be entered.
pub type Slot = detail(Detail) | translation(Phrase)

pub fn Slot.attribute(self) -> Str {
  match self {
    :detail(detail) => detail.attribute
    :translation(phrase) => phrase.attribute
  }
}

pub fn Slot.applies_in(self, market: Market) -> Bool {
  match self {
    :detail(detail) => detail.market is none or detail.market == market.code
    :translation(phrase) => market.readable.has(phrase.language)
  }
}

pub type Change =
  | set(Slot, Value)
  | split(List<Sku>)  // This moves the variants to a family of their own.
  | remove(List<Sku>)

pub data UnknownSku { sku: Sku }

fn Change.skus(self) -> List<Sku> {
  match self {
    :set(:detail(detail), _) => detail.skus else []
    :set(:translation(_), _) => []
    :split(skus) | :remove(skus) => skus
  }
}

fn set_detail(edit layer: Layer, detail: Detail, value: Value) {
  if detail.market is some(market) {
    layer.by_market.get_or_insert(market, Map())[detail.attribute] = value
  } else {
    layer.everywhere[detail.attribute] = value
  }
}

// The slot's variants have to be in the family.
pub fn filled(take family: Family, slot: Slot, value: Value) -> Family {
  match slot {
    :detail(detail) => if detail.skus is some(skus) {
      for sku in skus { set_detail(edit family.variants[sku], detail, value) }
    } else {
      set_detail(edit family.shared, detail, value)
    }
    :translation(phrase) => family.phrasebooks.edit_value(phrasebooks => {
      edit phrasebook = phrasebooks.get_or_insert(phrase.language, Map())
      edit glossary = phrasebook.get_or_insert(phrase.attribute, Map())
      glossary[phrase.original.key] = Translation { original: phrase.original, translated: value }
    })
  }

  family
}

// Returns the changed family, followed by the new one if it was split.
pub fn apply(take family: Family, change: Change) -> List<Family> {
  named = Set.of(change.skus())
  for sku in named {
    if not family.variants.has(sku) { fail UnknownSku { sku } }
  }

  chosen = family.variants.keys().filter(sku => named.has(sku))
  others = family.variants.keys().filter(sku => not named.has(sku))
  match change {
    :set(slot, value) => [filled(family, slot, value)]
    :split(_) => [family.only(others), family.only(chosen)]
    :remove(_) => [family.only(others)]
  }
}
