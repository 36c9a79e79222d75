// Checks one variant, by itself, against its category in one market.
import ./excerpt { Excerpt }
import ./family { Attribute, category_attribute }
import ./finding { Flaw, Gap }
import ./market { Category }
import ./requirement { Condition, Need, Requirement }
import ./value { Value }

// A variant as it's offered in a market where it has a category.
pub data Offer { excerpt: Excerpt, category: read Category }

pub fn Offer.find(take excerpt: Excerpt) -> Offer? {
  id = try excerpt.sources.value(category_attribute)
  market = excerpt.market
  Offer { excerpt, category: try market.categories.get(id.key) }
}

pub fn Offer.value(self, attribute: Str) -> Value? { @excerpt.sources.value(attribute) }

pub fn Offer.requirement(self, attribute: Str) -> Requirement {
  @category.requirement(attribute, @excerpt.choices)
}

pub fn Offer.attributes(self) -> List<Attribute> {
  claim every name: Attribute {
    result.has(name) == (@excerpt.choices.has(name) or @category.requirements.has(name))
  }

  @excerpt.choices + @category.requirements.keys().filter(name => not @excerpt.choices.has(name))
}

fn Offer.meets(self, condition: Condition) -> Bool {
  value = @value(condition.attribute) else return false
  format = @requirement(condition.attribute).format

  // An invalid value counts too, so it can't be used to escape a condition.
  meaning = format.meaning(value)
  condition.values.is_empty() or condition.values.any(named => format.meaning(named) == meaning)
}

fn Offer.need(self, requirement: Requirement) -> Need {
  if requirement.conditions.all(condition => @meets(condition)) {
    requirement.need
  } else {
    :optional
  }
}

// Checks the text that's shown in each of the market's languages.
fn Offer.wording_gaps(self, attribute: Str, value: Value, requirement: Requirement) -> List<Gap> {
  is_required = @need(requirement) == :required
  var gaps = List<Gap>()
  for language in @excerpt.market.languages {
    var shown = value
    if requirement.translation != :optional {
      if @excerpt.translate(attribute, value, language) is some(translated) {
        shown = translated
      } else {
        flaw: Flaw = :untranslated(value.text, language)
        blocks = is_required and requirement.translation == :required
        gaps.push(Gap { attribute, flaw, blocks })
      }
    }

    if requirement.max_length is some(limit) and shown.length() > limit {
      flaw: Flaw = :too_long(limit, if shown == value { none } else { language })
      _ = gaps.push_unique(Gap { attribute, flaw, blocks: is_required })
    }
  }

  gaps
}

fn Offer.gaps(self, attribute: Str) -> List<Gap> {
  claim if @lacks(attribute) { result.any(gap => gap.blocks) }

  requirement = @requirement(attribute)
  need = @need(requirement)
  blocks = need == :required
  value = @value(attribute) else {
    return if need == :optional { [] } else { [Gap { attribute, flaw: :missing, blocks }] }
  }

  if requirement.format.normalize(value) is none {
    return [Gap { attribute, flaw: :invalid(value.text), blocks }]
  }

  @wording_gaps(attribute, value, requirement)
}

// Returns the normalized value, or none if it's missing or invalid.
pub fn Offer.key(self, attribute: Str) -> Text? {
  @requirement(attribute).format.normalize(try @value(attribute))
}

// Whether the attribute is a choice or is required, and has no valid value.
pub spec fn Offer.lacks(self, attribute: Str) -> Bool {
  is_required = @category.requirements.get(attribute) is some(stated)
    and stated.need == :required
    and stated.conditions.all(condition => @meets(condition))

  (is_required or @excerpt.choices.has(attribute)) and @key(attribute) is none
}

fn Offer.all_gaps(self) -> List<Gap> {
  claim result.any(gap => gap.blocks) or every attribute: Attribute { not @lacks(attribute) }

  var gaps = List<Gap>()
  for attribute in @attributes() { gaps.append(@gaps(attribute)) }
  gaps
}

pub fn find_gaps(excerpt: Excerpt) -> List<Gap> {
  claim result.any(gap => gap.blocks) or is_complete(excerpt)

  offer = Offer.find(excerpt) else {
    id = excerpt.sources.value(category_attribute)
    flaw: Flaw = if id is some(unknown) { :invalid(unknown.text) } else { :missing }
    return [Gap { attribute: category_attribute, flaw, blocks: true }]
  }

  offer.all_gaps()
}

pub spec fn is_complete(excerpt: Excerpt) -> Bool {
  Offer.find(excerpt) is some(offer) and every attribute: Attribute { not offer.lacks(attribute) }
}
