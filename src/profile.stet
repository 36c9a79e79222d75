// The normalized facts by which a variant is compared with the rest of its family in one market.
import ./family { Attribute, Family, Sku, category_attribute }
import ./inspect { Offer }
import ./language { Language }
import ./market { Market }

// The keys of a variant's choices, in the family's order.
pub type Combination = List<Text>

pub data Reading { text: Text, key: Text }

// Missing and invalid values are left out, since they're reported as gaps.
pub data Profile {
  sku: Sku,
  choices: Combination? = none,
  translated_choices: Map<Language, Combination> = Map(),
  identity: Map<Attribute, Reading> = Map(),  // These have to be the same throughout a listing.
  identifiers: Map<Attribute, Text> = Map(),  // These have to be distinct within one.
}

// Returns none unless every choice has a valid value.
pub fn combination(offer: Offer) -> Combination? {
  claim (result is none) == offer.family.choices.any(choice => offer.key(choice) is none)
  claim if result is some(keys) {
    keys.size == offer.family.choices.size
      and every i, key in keys { offer.key(offer.family.choices[i]) == key }
  }

  var keys = List<Text>()
  for choice in offer.family.choices { keys.push(try offer.key(choice)) }
  keys
}

fn translated_combination(offer: Offer, language: Language) -> Combination? {
  var keys = try combination(offer)
  for index, choice in offer.family.choices {
    if offer.requirement(choice).translation == :optional { continue }
    value = try offer.value(choice)
    keys[index] = offer.family.translate(choice, value, language)?.key else continue
  }

  keys
}

pub fn Profile.find(family: Family, sku: Str, market: Market) -> Profile {
  claim result.sku == sku
  claim if Offer.find(family, sku, market) is some(found) { result.choices == combination(found) }

  offer = Offer.find(family, sku, market) else return Profile { sku }
  var profile = Profile { sku, choices: combination(offer) }
  for language in market.languages {
    profile.translated_choices[language] = translated_combination(offer, language) else continue
  }

  profile.identity[category_attribute] = Reading {
    text: offer.category.id.text,
    key: offer.category.id.key,
  }

  for attribute in offer.attributes() {
    value = offer.value(attribute) else continue
    requirement = offer.requirement(attribute)
    key = requirement.format.normalize(value) else continue
    match requirement.consistency {
      :free => {}
      :same => profile.identity[attribute] = Reading { text: value.text, key }
      :distinct => profile.identifiers[attribute] = key
    }
  }

  profile
}
