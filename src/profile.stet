// The normalized facts by which a variant is compared with the rest of its family in one market.
part proofs/profile

import ./excerpt { Excerpt }
import ./family { Attribute, Sku, category_attribute }
import ./inspect { Offer, are_alike, like_offers_have_the_same_keys }
import ./language { Language }
import ./matches { Look }
import ./requirement { Consistency }
import ./rules { identifier, identity }

// The keys of a variant's choices, in the family's order.
pub type Combination = List<Text>

pub data Reading { attribute: Attribute, text: Text, key: Text }

// Missing values are left out, and so are invalid ones, except in `identity` if they only limit the
// variant. There are no Maps here, because `==` ignores their order, and equal profiles have to
// give the very same conflicts.
pub data Profile {
  sku: Sku,
  choices: Combination? = none,
  looks: List<List<Look>?> = [],    // The choices, in each of the market's languages.
  identity: List<Reading> = [],     // These have to be the same throughout a listing.
  identifiers: List<Reading> = [],  // These have to be distinct within one.
}

pub fn reading_of(readings: [Reading], attribute: Str) -> read Reading? {
  readings.first_where(reading => reading.attribute == attribute)
}

pub spec fn lists_choices(listed: Combination?, offer: Offer) -> Bool {
  choices = offer.excerpt.choices
  keys = listed else return any choice in choices { offer.key(choice) is none }
  keys.size == choices.size and every i in 0..keys.size { offer.key(choices[i]) == keys[i] }
}

// Returns none unless every choice has a valid value.
fn combination(offer: Offer) -> Combination? {
  claim lists_choices(result, offer)

  var keys = List<Text>()
  for choice in offer.excerpt.choices { keys.push(try offer.key(choice)) }
  keys
}

pub spec fn lists_looks(listed: List<Look>?, offer: Offer, language: Language) -> Bool {
  choices = offer.excerpt.choices
  looks = listed else return any choice in choices { offer.look(choice, language) is none }
  looks.size == choices.size
    and every i in 0..looks.size { offer.look(choices[i], language) == looks[i] }
}

fn looks_in(offer: Offer, language: Language) -> List<Look>? {
  claim lists_looks(result, offer, language)

  var looks = List<Look>()
  for choice in offer.excerpt.choices { looks.push(try offer.look(choice, language)) }
  looks
}

fn reading_in(offer: Offer, consistency: Consistency, attribute: Str) -> Reading? {
  if not offer.category.demands(consistency, attribute, offer.excerpt.choices) { return none }
  text = (try offer.value(attribute)).text
  Reading { attribute, text, key: try offer.held_key(consistency, attribute) }
}

// Returns the values of the attributes that are held to this kind of consistency.
fn readings(offer: Offer, consistency: Consistency) -> List<Reading> {
  claim every attribute: Attribute {
    reading_of(result, attribute)?.key
      == if offer.category.demands(consistency, attribute, offer.excerpt.choices) {
        offer.counted_key(consistency, attribute)
      } else {
        none
      }
  }

  claim are_readings_of(result, offer, consistency)

  offer.attributes().filter_map(attribute => reading_in(offer, consistency, attribute))
}

fn Profile.of(offer: Offer) -> Profile {
  claim describes(result, offer)
  claim result.sku == offer.excerpt.sku
  claim result.identity.first() is some(first)
    and first.text == offer.category.id.text
    and first.key == offer.category.id.key
    and first.attribute == category_attribute
    and are_readings_of(result.identity[1..], offer, :same)
  claim are_readings_of(result.identifiers, offer, :distinct)

  id = offer.category.id
  category = Reading { attribute: category_attribute, text: id.text, key: id.key }
  Profile {
    sku: offer.excerpt.sku,
    choices: combination(offer),
    looks: offer.excerpt.market.languages.map(language => looks_in(offer, language)),
    identity: [category] + readings(offer, :same),
    identifiers: readings(offer, :distinct),
  }
}

pub spec fn describes(profile: Profile, offer: Offer) -> Bool {
  opaque
  languages = offer.excerpt.market.languages
  lists_choices(profile.choices, offer)
    and profile.looks.size == languages.size
    and (every i in 0..languages.size { lists_looks(profile.looks[i], offer, languages[i]) })
    and (every attribute: Attribute {
      reading_of(profile.identity, attribute)?.key == identity(offer, attribute)
    })
    and every attribute: Attribute {
      reading_of(profile.identifiers, attribute)?.key == identifier(offer, attribute)
    }
}

pub fn Profile.find(excerpt: Excerpt) -> Profile {
  claim if Offer.find(excerpt) is some(found) {
    describes(result, found)
  } else {
    result == Profile { sku: excerpt.sku }
  }

  if Offer.find(excerpt) is some(offer) { Profile.of(offer) } else { Profile { sku: excerpt.sku } }
}
