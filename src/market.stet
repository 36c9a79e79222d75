// A country's marketplace, with what each of its categories inherits worked out.
import ./family { Attribute, MarketCode }
import ./language { Language }
import ./requirement { Clause, Condition, Consistency, Refinement, Requirement }
import ./value { Value }

// A category as its market publishes it.
pub data CategoryTree {
  id: Value,
  requirements: Map<Attribute, Refinement> = Map(),
  varies_by: List<Attribute>? = none,
  children: List<CategoryTree> = [],
}

// A category that products can be listed in, with all that it inherits.
pub data Category {
  id: Value,
  requirements: Map<Attribute, Requirement>,
  // The choices that a listing may offer, or none if it may offer any.
  varies_by: List<Attribute>?,
}

pub type Languages = List<Language> where it.size > 0

pub type Market {
  pub readonly code: MarketCode,
  pub readonly languages: Languages,
  // These are the languages, and those that stand in for them.
  pub readonly readable: List<Language>,
  pub readonly categories: Map<Text, Category>,  // The tree's leaves, by the key of their id.
}

pub data DuplicateCategory { market: MarketCode, id: Text }

pub DuplicateCategory is Shown {
  fn text(self) -> LogLine { "market {@market} has two categories named {@id}" }
}

pub fn Market.new(
  take code: MarketCode,
  take languages: Languages,
  roots: [CategoryTree],
) -> Market {
  readable = Set.of(languages.flat_map(language => language.fallbacks())).keys()
  var market = Market { code, languages, readable, categories: Map() }
  for root in roots { market.add_leaves(root, Map(), none) }
  market
}

fn Market.add_leaves(
  edit self,
  tree: CategoryTree,
  inherited: Map<Attribute, Requirement>,
  inherited_choices: List<Attribute>?,
) {
  var requirements = copy inherited
  for attribute, own in tree.requirements {
    edit requirement = requirements.get_or_insert(attribute, Requirement {})
    requirement = requirement.refined(own)
  }

  varies_by = tree.varies_by else inherited_choices
  for child in tree.children { @add_leaves(child, requirements, varies_by) }
  if not tree.children.is_empty() { return }

  if @categories.has(tree.id.key) { fail DuplicateCategory { market: @code, id: tree.id.text } }
  @categories[tree.id.key] = Category { id: tree.id, requirements, varies_by }
}

// Returns what's asked of an attribute in a family that offers these choices.
pub fn Category.requirement(self, attribute: Str, choices: [Attribute]) -> Requirement {
  var requirement = @requirements.get(attribute) else Requirement {}
  if choices.has(attribute) {
    requirement.clauses = [Clause { need: :required }]
    if requirement.format is :text { requirement.format = :choice_text }
  }

  requirement
}

// Whether the attribute is held to this kind of consistency in a family that offers these choices.
// A choice that a listing may not offer has to be the same in it, as well as what's stated for it.
pub fn Category.demands(
  self,
  consistency: Consistency,
  attribute: Str,
  choices: [Attribute],
) -> Bool {
  if @requirements.get(attribute)?.consistency == consistency { return true }
  consistency == :same
    and choices.has(attribute)
    and @varies_by is some(allowed)
    and not allowed.has(attribute)
}

// Returns the conditions that look at this attribute, whichever requirements they belong to.
pub fn Category.conditions_on(self, attribute: Str) -> List<Condition> {
  claim every _, requirement in @requirements {
    every clause in requirement.clauses {
      every condition in clause.conditions {
        condition.attribute != attribute or result.has(condition)
      }
    }
  }

  var found = List<Condition>()
  for _, requirement in @requirements {
    for clause in requirement.clauses {
      found.append(clause.conditions.filter(condition => condition.attribute == attribute))
    }
  }

  found
}

// Says which of the conditions on an attribute a value meets, if that's all that tells it from
// another. Returns none if the value is faulty, or if it would be translated or compared.
pub fn Category.response_to(
  self,
  attribute: Str,
  value: Value,
  choices: [Attribute],
) -> List<Bool>? {
  requirement = @requirement(attribute, choices)
  if requirement.translation != :optional or requirement.consistency != :free { return none }
  if requirement.format.normalize(value) is none { return none }
  if requirement.max_length is some(limit) and value.length() > limit { return none }
  @conditions_on(attribute).map(condition => condition.holds_for(value, requirement.format))
}

pub spec fn Category.responds_alike(
  self,
  attribute: Str,
  one: Value,
  other: Value,
  choices: [Attribute],
) -> Bool {
  not choices.has(attribute)
    and @response_to(attribute, one, choices) is some(response)
    and @response_to(attribute, other, choices) == response
}
