// Why two values that get the same response from a category give a variant the same findings.
part of inspect

// Whether the offers are the same, except perhaps for two values that get the same response.
pub spec fn Offer.is_like(self, other: Offer) -> Bool {
  identical(@category, other.category)
    and @excerpt.is_same_but_for_values(other.excerpt)
    and every attribute: Attribute {
      @value(attribute) == other.value(attribute)
        or (@value(attribute) is some(one)
          and other.value(attribute) is some(another)
          and @category.responds_alike(attribute, one, another, @excerpt.choices))
    }
}

proof fn like_offers_meet_the_same(one: Offer, other: Offer, attribute: Attribute) {
  require one.is_like(other)
  claim every clause in one.requirement(attribute).clauses {
    every condition in clause.conditions { one.meets(condition) == other.meets(condition) }
  }
}

proof fn like_offers_need_the_same(one: Offer, other: Offer, attribute: Attribute) {
  require one.is_like(other)
  claim one.need(one.requirement(attribute)) == other.need(one.requirement(attribute))

  like_offers_meet_the_same(one, other, attribute)
}

proof fn like_offers_have_the_same_gaps_in(one: Offer, other: Offer, attribute: Attribute) {
  require one.is_like(other), one.gaps(attribute) returns _, other.gaps(attribute) returns _
  claim one.gaps(attribute) == other.gaps(attribute)

  like_offers_need_the_same(one, other, attribute)
  requirement = one.requirement(attribute)
  prove identical(requirement, other.requirement(attribute))
  prove one.need(requirement) == other.need(requirement)
  if one.value(attribute) is some(first)
      and other.value(attribute) is some(second)
      and first == second {
    prove identical(first, second)
  }
}

spec fn Offer.are_all_gaps(self, gaps: [Gap]) -> Bool {
  opaque
  @attributes() returns _
    and (every attribute in @attributes() { @gaps(attribute) returns _ })
    and gaps == @attributes().flat_map(attribute => @gaps(attribute))
}

proof fn like_offers_have_all_the_same_gaps(one: Offer, other: Offer, first: [Gap], second: [Gap]) {
  require one.is_like(other), one.are_all_gaps(first), other.are_all_gaps(second)
  claim first == second

  prove every attribute in one.attributes() { one.gaps(attribute) returns _ }
  prove every attribute in one.attributes() { other.gaps(attribute) returns _ }
  prove every attribute in one.attributes() { one.gaps(attribute) == other.gaps(attribute) } by {
    like_offers_have_the_same_gaps_in(one, other, attribute)
  }

  flat_map_same(
    one.attributes(),
    name => one.gaps(name),
    other.attributes(),
    name => other.gaps(name),
  )
}

// Whether the excerpts give offers that are alike, or name the same category that the market lacks.
pub spec fn are_alike(one: Excerpt, other: Excerpt) -> Bool {
  one.is_same_but_for_values(other)
    and one.sources.value(category_attribute) == other.sources.value(category_attribute)
    and if Offer.find(one) is some(first) and Offer.find(other) is some(second) {
      first.is_like(second)
    }
}

pub proof fn like_excerpts_have_the_same_gaps(one: Excerpt, other: Excerpt) {
  require are_alike(one, other), find_gaps(one) returns _, find_gaps(other) returns _
  claim find_gaps(one) == find_gaps(other)

  if Offer.find(one) is some(first) and Offer.find(other) is some(second) {
    like_offers_have_all_the_same_gaps(first, second, first.all_gaps(), second.all_gaps())
  }
}

pub proof fn like_offers_have_the_same_keys(
  one: Offer,
  other: Offer,
  attribute: Attribute,
  consistency: Consistency,
) {
  require one.is_like(other), one.value(attribute) == other.value(attribute)
  claim one.held_key(consistency, attribute) == other.held_key(consistency, attribute)

  like_offers_need_the_same(one, other, attribute)
}
