// The normalized facts by which a variant is compared with the rest of its family in one market.
import ./excerpt { Excerpt }
import ./family { Attribute, Sku, category_attribute }
import ./inspect { Offer }
import ./language { Language }
import ./matches { Look }
import ./requirement { Consistency }

// The keys of a variant's choices, in the family's order.
pub type Combination = List<Text>

pub data Reading { attribute: Attribute, text: Text, key: Text }

// Missing and invalid values are left out, since they're reported as gaps. There are no Maps here,
// because `==` ignores their order, and equal profiles have to give the very same conflicts.
pub data Profile {
  sku: Sku,
  choices: Combination? = none,
  looks: List<List<Look>?> = [],    // The choices, in each of the market's languages.
  identity: List<Reading> = [],     // These have to be the same throughout a listing.
  identifiers: List<Reading> = [],  // These have to be distinct within one.
}

pub fn reading_of(readings: [Reading], attribute: Str) -> read Reading? {
  readings.first_where(reading => reading.attribute == attribute)
}

pub spec fn lists_choices(listed: Combination?, offer: Offer) -> Bool {
  choices = offer.excerpt.choices
  keys = listed else return any choice in choices { offer.key(choice) is none }
  keys.size == choices.size and every i in 0..keys.size { offer.key(choices[i]) == keys[i] }
}

// Returns none unless every choice has a valid value.
fn combination(offer: Offer) -> Combination? {
  claim lists_choices(result, offer)

  var keys = List<Text>()
  for choice in offer.excerpt.choices { keys.push(try offer.key(choice)) }
  keys
}

// Returns none if the choice has no valid value.
fn look_of(offer: Offer, choice: Str, language: Language) -> Look? {
  key = try offer.key(choice)
  requirement = offer.requirement(choice)
  if requirement.translation != :optional
      and offer.excerpt.translate(choice, try offer.value(choice), language) is some(translated) {
    return Look { key, shown: requirement.format.meaning(translated) }
  }

  Look { key, shown: key }
}

fn looks_in(offer: Offer, language: Language) -> List<Look>? {
  var looks = List<Look>()
  for choice in offer.excerpt.choices { looks.push(try look_of(offer, choice, language)) }
  looks
}

// Returns the valid values of the attributes that are held to this kind of consistency.
fn readings(offer: Offer, consistency: Consistency) -> List<Reading> {
  claim every attribute in offer.attributes() {
    if offer.category.demands(consistency, attribute, offer.excerpt.choices)
        and offer.key(attribute) is some(key) {
      reading_of(result, attribute)?.key == key
    }
  }

  var found = List<Reading>()
  for attribute in offer.attributes() {
    if not offer.category.demands(consistency, attribute, offer.excerpt.choices) { continue }
    if offer.value(attribute) is some(value) and offer.key(attribute) is some(key) {
      found.push(Reading { attribute, text: value.text, key })
    }
  }

  found
}

fn Profile.of(offer: Offer) -> Profile {
  claim describes(result, offer)

  id = offer.category.id
  category = Reading { attribute: category_attribute, text: id.text, key: id.key }
  Profile {
    sku: offer.excerpt.sku,
    choices: combination(offer),
    looks: offer.excerpt.market.languages.map(language => looks_in(offer, language)),
    identity: [category] + readings(offer, :same),
    identifiers: readings(offer, :distinct),
  }
}

pub spec fn describes(profile: Profile, offer: Offer) -> Bool {
  lists_choices(profile.choices, offer)
    and reading_of(profile.identity, category_attribute)?.key == offer.category.id.key
    and every attribute, stated in offer.category.requirements {
      if attribute != category_attribute
          and stated.consistency == :same
          and offer.key(attribute) is some(key) {
        reading_of(profile.identity, attribute)?.key == key
      }
    }
}

pub fn Profile.find(excerpt: Excerpt) -> Profile {
  claim if Offer.find(excerpt) is some(found) { describes(result, found) }

  if Offer.find(excerpt) is some(offer) { Profile.of(offer) } else { Profile { sku: excerpt.sku } }
}
