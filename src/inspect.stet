// Checks one variant, by itself, against its category in one market.
part proofs/inspect

import ./excerpt { Excerpt }
import ./family { Attribute, category_attribute }
import ./finding { Flaw, Gap }
import ./language { Language }
import ./market { Category }
import ./matches { Look }
import ./requirement { Clause, Condition, Consistency, Need, Requirement }
import ./value { Value }

// A variant as it's offered in a market where it has a category.
pub data Offer { excerpt: Excerpt, category: read Category }

pub fn Offer.find(take excerpt: Excerpt) -> Offer? {
  spec named = (old excerpt).sources.value(category_attribute)

  claim (result is not none) == (named is some(id) and excerpt.market.categories.has(id.key))
  claim if result is some(offer) and named is some(id) {
    identical(offer.excerpt, excerpt)
      and identical(excerpt.market.categories.get(id.key), offer.category)
  }

  id = try excerpt.sources.value(category_attribute)
  market = excerpt.market
  Offer { excerpt, category: try market.categories.get(id.key) }
}

pub fn Offer.value(self, attribute: Str) -> Value? { @excerpt.sources.value(attribute) }

pub fn Offer.requirement(self, attribute: Str) -> Requirement {
  @category.requirement(attribute, @excerpt.choices)
}

pub fn Offer.attributes(self) -> List<Attribute> {
  claim every name: Attribute {
    result.has(name) == (@excerpt.choices.has(name) or @category.requirements.has(name))
  }

  @excerpt.choices + @category.requirements.keys().filter(name => not @excerpt.choices.has(name))
}

fn Offer.meets(self, condition: Condition) -> Bool {
  value = @value(condition.attribute) else return false
  condition.holds_for(value, @requirement(condition.attribute).format)
}

fn Offer.is_under(self, clause: Clause) -> Bool {
  clause.conditions.all(condition => @meets(condition))
}

fn Offer.need(self, requirement: Requirement) -> Need {
  requirement.clauses.first_where(clause => @is_under(clause))?.need else :optional
}

// Checks the text that's shown in each of the market's languages.
fn Offer.wording_gaps(
  self,
  attribute: Str,
  value: Value,
  requirement: Requirement,
  is_required: Bool,
) -> List<Gap> {
  spec languages = @excerpt.market.languages

  claim result.is_empty() == every language in languages {
    @reads_well(attribute, value, requirement, language, :optional)
  }

  claim result.any(gap => gap.blocks)
    == (is_required and not every language in languages {
      @reads_well(attribute, value, requirement, language, :recommended)
    })

  var gaps = List<Gap>()
  for language in @excerpt.market.languages {
    var shown = value
    if requirement.translation != :optional {
      if @excerpt.translate(attribute, value, language) is some(translated) {
        shown = translated
      } else {
        flaw: Flaw = :untranslated(value.text, language)
        blocks = is_required and requirement.translation == :required
        gaps.push(Gap { attribute, flaw, blocks })
      }
    }

    if requirement.max_length is some(limit) and shown.length() > limit {
      flaw: Flaw = :too_long(limit, if shown == value { none } else { language })
      _ = gaps.push_unique(Gap { attribute, flaw, blocks: is_required })
    }
  }

  gaps
}

fn Offer.gaps(self, attribute: Str) -> List<Gap> {
  claim result.any(gap => gap.blocks) == @lacks(attribute)
  claim result.is_empty() == @is_faultless(attribute)

  requirement = @requirement(attribute)
  need = @need(requirement)
  blocks = need == :required
  value = @value(attribute) else {
    return if need == :optional { [] } else { [Gap { attribute, flaw: :missing, blocks }] }
  }

  if requirement.format.normalize(value) is none {
    return [Gap { attribute, flaw: :invalid(value.text, value.is_unclear), blocks }]
  }

  @wording_gaps(attribute, value, requirement, is_required: blocks)
}

// Returns the normalized value, or none if it's missing or invalid.
pub fn Offer.key(self, attribute: Str) -> Text? {
  @requirement(attribute).format.normalize(try @value(attribute))
}

// Returns the key by which a value is held to a kind of consistency. An invalid one that isn't
// required leaves its variant in the listing, so it has to be the same there, as it's written.
pub fn Offer.held_key(self, consistency: Consistency, attribute: Str) -> Text? {
  claim result == @counted_key(consistency, attribute)

  requirement = @requirement(attribute)
  if consistency == :same and @need(requirement) != :required {
    requirement.format.meaning(try @value(attribute))
  } else {
    @key(attribute)
  }
}

// Returns a choice as a reader of the language meets it, or none if it has no valid value.
pub fn Offer.look(self, choice: Str, language: Language) -> Look? {
  claim result?.key == @key(choice)

  // Where the category wants a translation and there is one, that's what is compared.
  claim if result is some(look)
      and @value(choice) is some(written)
      and @category.requirements.get(choice) is some(stated) {
    look.shown
      == if stated.translation != :optional
          and @excerpt.translate(choice, written, language) is some(text) {
            stated.format.meaning(text)
          } else {
            look.key
          }
  }

  (value, requirement) = (try @value(choice), @requirement(choice))
  key = try requirement.format.normalize(value)
  if requirement.translation != :optional
      and @excerpt.translate(choice, value, language) is some(translated) {
    return Look { key, shown: requirement.format.meaning(translated) }
  }

  Look { key, shown: key }
}

// What's asked of the attribute, given the variant's other details. A choice is always required.
spec fn Offer.asked(self, attribute: Str) -> Need {
  if @excerpt.choices.has(attribute) { return :required }
  stated = @category.requirements.get(attribute) else return :optional
  stated.clauses.first_where(clause => @is_under(clause))?.need else :optional
}

pub spec fn Offer.counted_key(self, consistency: Consistency, attribute: Str) -> Text? {
  if consistency != :same or @asked(attribute) == :required { return @key(attribute) }
  @requirement(attribute).format.meaning(try @value(attribute))
}

// Whether the value is translated if it's wanted to be, and is short enough as it's shown.
// `excused` is a need for a translation that may go unmet.
spec fn Offer.reads_well(
  self,
  attribute: Str,
  value: Value,
  stated: Requirement,
  language: Language,
  excused: Need,
) -> Bool {
  translated = if stated.translation == :optional {
    value
  } else {
    @excerpt.translate(attribute, value, language)
  }

  (translated is not none or stated.translation == excused)
    and not (stated.max_length is some(limit) and (translated else value).length() > limit)
}

spec fn Offer.has_good_value(self, attribute: Str, excused: Need) -> Bool {
  value = @value(attribute) else return false
  is_unclear_choice = value.is_unclear and @excerpt.choices.has(attribute)
  stated = @category.requirements.get(attribute) else return not is_unclear_choice
  if is_unclear_choice and stated.format is :text { return false }
  stated.format.normalize(value) is not none and every language in @excerpt.market.languages {
    @reads_well(attribute, value, stated, language, excused)
  }
}

spec fn Offer.lacks(self, attribute: Str) -> Bool {
  @asked(attribute) == :required and not @has_good_value(attribute, :recommended)
}

spec fn Offer.is_faultless(self, attribute: Str) -> Bool {
  @has_good_value(attribute, :optional)
    or (@value(attribute) is none and @asked(attribute) == :optional)
}

// Whether each choice, and all else that's required, has a value that's valid, short enough, and
// translated where that's required too.
pub spec fn Offer.is_complete(self) -> Bool {
  opaque
  every attribute: Attribute { not @lacks(attribute) }
}

// Whether nothing that's asked for is missing, and nothing is invalid, too long or untranslated.
pub spec fn Offer.is_perfect(self) -> Bool {
  opaque
  every attribute: Attribute {
    if @excerpt.choices.has(attribute) or @category.requirements.has(attribute) {
      @is_faultless(attribute)
    }
  }
}

fn Offer.all_gaps(self) -> List<Gap> {
  claim result.any(gap => gap.blocks) == not @is_complete()
  claim result.is_empty() == @is_perfect()
  claim @are_all_gaps(result)

  attributes = @attributes()
  var gaps = List<Gap>()
  for done, attribute in attributes {
    invariant gaps.any(gap => gap.blocks) == any i in 0..done { @lacks(attributes[i]) }
    invariant gaps.is_empty() == every i in 0..done { @is_faultless(attributes[i]) }
    invariant every i in 0..done { @gaps(attributes[i]) returns _ }

    gaps.append(@gaps(attribute))
  }

  gaps
}

pub fn find_gaps(excerpt: Excerpt) -> List<Gap> {
  claim result.any(gap => gap.blocks)
    == not (Offer.find(excerpt) is some(found) and found.is_complete())
  claim result.is_empty() == (Offer.find(excerpt) is some(found) and found.is_perfect())

  offer = Offer.find(excerpt) else {
    id = excerpt.sources.value(category_attribute)
    flaw: Flaw = if id is some(unknown) { :invalid(unknown.text, false) } else { :missing }
    return [Gap { attribute: category_attribute, flaw, blocks: true }]
  }

  offer.all_gaps()
}
