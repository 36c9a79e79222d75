// What a category asks of one attribute.
import json { Json }
import ./family { Attribute }
import ./measure { Range }
import ./value { Value }

pub type Need = optional | recommended | required

// How an attribute's values have to relate across the variants of a listing.
pub type Consistency = free | same | distinct

pub Need is Json
pub Consistency is Json

pub data Spelling { written: Value, option: Value }

pub type Format =
  | text
  | choice_text  // Any text but an unclear amount, which could hide a twin.
  | options(Frozen<Map<Text, Spelling>>)  // The options and their aliases, by key.
  | measure(Range)

// Returns the key that the value is compared by, or none if it doesn't have this format.
pub fn Format.normalize(self, value: Value) -> Text? {
  match self {
    :text => value.key
    :choice_text => if value.is_unclear { none } else { value.key }
    :options(spellings) => spellings.get(value.key)?.option.key
    :measure(range) => if value.measure is some(amount) and range.has(amount) {
      amount.text()
    } else {
      none
    }
  }
}

// Aliases aren't counted.
pub fn Format.option_count(self) -> Int? {
  :options(spellings) = self else return none
  spellings.count((key, spelling) => key == spelling.option.key)
}

// Returns the key that any value is compared by. One that's invalid counts as it's written.
pub fn Format.meaning(self, value: Value) -> Text { @normalize(value) else value.key }

// This holds if the attribute has one of the values, or has any value if none are listed.
pub data Condition { attribute: Attribute, values: List<Value> }

// An invalid value counts too, so it can't be used to escape a condition.
pub fn Condition.holds_for(self, value: Value, format: Format) -> Bool {
  meaning = format.meaning(value)
  @values.is_empty() or @values.any(named => format.meaning(named) == meaning)
}

// A need that one category states, for the variants that meet all of its conditions.
pub data Clause { need: Need, conditions: List<Condition> = [] }

pub data Requirement {
  // The lowest category's is first, and the first that applies decides. If none does, the attribute
  // is optional.
  clauses: List<Clause> = [],
  format: Format = :text,
  max_length: Int? = none,
  translation: Need = :optional,
  consistency: Consistency = :free,
}

// The parts of a requirement that a category states for itself. It inherits the rest.
pub data Refinement {
  clause: Clause? = none,
  format: Format? = none,
  max_length: Int? = none,
  translation: Need? = none,
  consistency: Consistency? = none,
}

pub fn Requirement.refined(take self, own: Refinement) -> Requirement {
  Requirement {
    clauses: match own.clause {
      none => @clauses
      some(clause) if clause.conditions.is_empty() => [clause]
      some(clause) => [clause] + @clauses
    },
    format: own.format else @format,
    max_length: own.max_length else @max_length,
    translation: own.translation else @translation,
    consistency: own.consistency else @consistency,
  }
}
