// Why two values that get the same response from a category give a variant the same profile.
part of profile

proof fn like_offers_have_the_same_reading(
  one: Offer,
  other: Offer,
  consistency: Consistency,
  attribute: Attribute,
) {
  require one.is_like(other), consistency != :free
  claim reading_in(one, consistency, attribute) == reading_in(other, consistency, attribute)

  if one.value(attribute) == other.value(attribute) {
    like_offers_have_the_same_keys(one, other, attribute, consistency)
  }
}

spec fn are_readings_of(found: [Reading], offer: Offer, consistency: Consistency) -> Bool {
  opaque
  offer.attributes() returns _
    and (every attribute in offer.attributes() {
      reading_in(offer, consistency, attribute) returns _
    })
    and found
      == offer.attributes().filter_map(attribute => reading_in(offer, consistency, attribute))
}

proof fn like_offers_have_the_same_readings(
  one: Offer,
  other: Offer,
  consistency: Consistency,
  first: [Reading],
  second: [Reading],
) {
  require one.is_like(other), consistency != :free
  require are_readings_of(first, one, consistency), are_readings_of(second, other, consistency)
  claim first == second

  prove one.attributes() == other.attributes()
  prove every attribute in one.attributes() { reading_in(one, consistency, attribute) returns _ }
  prove every attribute in one.attributes() { reading_in(other, consistency, attribute) returns _ }
  prove every attribute in one.attributes() {
    identical(reading_in(one, consistency, attribute), reading_in(other, consistency, attribute))
  } by {
    like_offers_have_the_same_reading(one, other, consistency, attribute)
  }
}

proof fn same_looks_make_one_list(
  one: Offer,
  other: Offer,
  language: Language,
  first: List<Look>?,
  second: List<Look>?,
) {
  require lists_looks(first, one, language), lists_looks(second, other, language)
  require one.excerpt.choices == other.excerpt.choices
  require every choice in one.excerpt.choices {
    one.look(choice, language) == other.look(choice, language)
  }

  claim first == second
}

proof fn like_offers_have_the_same_profile(one: Offer, other: Offer) {
  require one.is_like(other), Profile.of(one) returns _, Profile.of(other) returns _
  claim Profile.of(one) == Profile.of(other)

  (first, second) = (Profile.of(one), Profile.of(other))
  prove every choice in one.excerpt.choices { one.key(choice) == other.key(choice) }
  prove first.choices == second.choices
  prove every language in one.excerpt.market.languages {
    every choice in one.excerpt.choices {
      one.look(choice, language) == other.look(choice, language)
    }
  }

  prove every i in 0..first.looks.size { first.looks[i] == second.looks[i] } by {
    same_looks_make_one_list(
      one,
      other,
      one.excerpt.market.languages[i],
      first.looks[i],
      second.looks[i],
    )
  }

  prove first.looks == second.looks

  prove one.attributes() == other.attributes()
  like_offers_have_the_same_readings(one, other, :same, first.identity[1..], second.identity[1..])
  like_offers_have_the_same_readings(one, other, :distinct, first.identifiers, second.identifiers)
}

pub proof fn like_excerpts_have_the_same_profile(one: Excerpt, other: Excerpt) {
  require are_alike(one, other), Profile.find(one) returns _, Profile.find(other) returns _
  claim Profile.find(one) == Profile.find(other)

  if Offer.find(one) is some(first) and Offer.find(other) is some(second) {
    like_offers_have_the_same_profile(first, second)
  }
}
