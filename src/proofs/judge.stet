// Why comparing profiles is as good as comparing the offers that they describe.
part of judge

proof fn profiles_stand_for_offers(one: Profile, first: Offer, other: Profile, second: Offer) {
  spec languages = first.excerpt.market.languages

  require describes(one, first), describes(other, second)
  require second.excerpt.choices == first.excerpt.choices,
    second.excerpt.market.languages == languages

  claim are_compatible(one, other, languages.size) == can_be_listed_together(first, second)

  prove are_one_product(one, other) == belong_together(first, second)
  prove have_same_choices(one, other) == are_twins(first, second)
  prove every i in 0..languages.size {
    look_alike_in(one, other, i) == are_twins_in(languages[i], first, second)
  }

  prove (any attribute: Attribute { have_same_identifier(one, other, attribute) })
    == share_an_identifier(first, second)
}

spec fn is_profile_at(profile: Profile, family: Family, market: Market, position: Int) -> Bool {
  if offer_at(family, market, position) is some(offer) {
    describes(profile, offer)
      and offer.excerpt.choices == family.choices
      and offer.excerpt.market.languages == market.languages
  } else {
    profile.choices is none
      and profile.looks.is_empty()
      and profile.identity.is_empty()
      and profile.identifiers.is_empty()
  }
}

spec fn stand_for_offers(profiles: [Profile], family: Family, market: Market) -> Bool {
  every i in 0..profiles.size {
    every j in 0..profiles.size {
      are_compatible(profiles[i], profiles[j], market.languages.size)
        == if offer_at(family, market, i) is some(first)
            and offer_at(family, market, j) is some(second) {
              can_be_listed_together(first, second)
            } else {
              true
            }
    }
  }
}

proof fn all_profiles_stand_for_offers(profiles: [Profile], family: Family, market: Market) {
  require every i, profile in profiles { is_profile_at(profile, family, market, i) }
  claim stand_for_offers(profiles, family, market)

  prove every i in 0..profiles.size {
    every j in 0..profiles.size {
      if offer_at(family, market, i) is some(first)
          and offer_at(family, market, j) is some(second) {
        are_compatible(profiles[i], profiles[j], market.languages.size)
          == can_be_listed_together(first, second)
      }
    }
  } by {
    if offer_at(family, market, i) is some(first) and offer_at(family, market, j) is some(second) {
      profiles_stand_for_offers(profiles[i], first, profiles[j], second)
    }
  }
}

// A complete variant has no invalid value that's required, so all of its values are compared.
proof fn complete_offers_agree(first: Offer, second: Offer) {
  claim if first.is_complete() and second.is_complete() and can_be_listed_together(first, second) {
    not disagree(first, second)
  }
}

proof fn listed_variants_agree(verdicts: [Verdict], family: Family, market: Market) {
  require lists_only_complete(verdicts, family, market),
    lists_only_compatible(verdicts, family, market)
  claim lists_no_disagreement(verdicts, family, market)

  prove every i in 0..verdicts.size {
    every j in 0..verdicts.size {
      if offer_at(family, market, i) is some(first)
          and offer_at(family, market, j) is some(second)
          and first.is_complete()
          and second.is_complete()
          and can_be_listed_together(first, second) {
        not disagree(first, second)
      }
    }
  } by {
    if offer_at(family, market, i) is some(first) and offer_at(family, market, j) is some(second) {
      complete_offers_agree(first, second)
    }
  }
}

// A choice is always required, and a chart that converts it lets no other value through.
proof fn listed_variants_are_converted(verdicts: [Verdict], family: Family, market: Market) {
  require lists_only_complete(verdicts, family, market)
  claim lists_nothing_unconverted(verdicts, family, market)
}
