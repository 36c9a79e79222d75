// Gathers what the categories ask of a value that's entered in a slot.
import ./change { Slot }
import ./family { Attribute, Family, MarketCode }
import ./inspect { Offer }
import ./profile { reading_of }
import ./reach { offers_reached }
import ./requirement { Condition, Requirement }
import ./survey { Standing, Survey }
import ./value { Value }

// What one category of one market asks of the slot's value.
pub data Demand {
  market: MarketCode,
  requirement: Requirement,
  conditions: List<Condition>,  // These are the category's conditions on the value.
  taken: Set<Text>,             // These keys would make twins, or repeat an identifier.
  variants: Int = 1,            // This many would get the value.
}

pub fn Demand.accepts(self, value: Value) -> Bool {
  key = @requirement.format.normalize(value) else return false
  is_shown = @requirement.translation == :optional
  not @taken.has(key)
    and not (is_shown and @requirement.max_length is some(limit) and value.length() > limit)
}

fn taken_keys(
  standing: Standing,
  offers: [Offer],
  choices: [Attribute],
  attribute: Str,
) -> Set<Text> {
  // A variant can keep its own value, under a name that's shorter or translated.
  reached = Set.of(offers.map(offer => offer.excerpt.sku))
  members = standing.members().filter(at => not reached.has(standing.profiles[at].sku))
  var taken =
    Set.of(members.filter_map(at => reading_of(standing.profiles[at].identifiers, attribute)?.key))
  index = choices.find(attribute) else return taken

  other_choices = choices.filter(choice => choice != attribute)
  rows = Set.of(offers.map(offer => other_choices.filter_map(choice => offer.key(choice))))
  for position in members {
    keys = standing.profiles[position].choices else continue
    if rows.has(keys[..index] + keys[index + 1..]) { taken.add(keys[index]) }
  }

  taken
}

fn demands_in(survey: Survey, standing: Standing, slot: Slot, family: Family) -> List<Demand> {
  (attribute, offers) = (slot.attribute(), offers_reached(survey, standing, slot, family))
  var demands = Map<Text, Demand>()
  for offer in offers {
    if edit demands.get(offer.category.id.key) is some(demand) {
      demand.variants += 1
      continue
    }

    requirement = offer.requirement(attribute)
    can_clash = requirement.consistency == :distinct or survey.family.choices.has(attribute)
    taken = if can_clash {
      taken_keys(standing, offers, survey.family.choices, attribute)
    } else {
      Set<Text>()
    }

    demands[offer.category.id.key] = Demand {
      market: standing.market.code,
      requirement,
      conditions: offer.category.conditions_on(attribute),
      taken,
    }
  }

  demands.values()
}

// The variants are taken to have the categories that they have in `family`.
pub fn demands_on(survey: Survey, slot: Slot, family: Family) -> List<Demand> {
  survey.standings.flat_map(standing => demands_in(survey, standing, slot, family))
}

pub fn wants_translation(demands: [Demand]) -> Bool {
  demands.any(demand => demand.requirement.translation != :optional)
}

// No value suits several variants that each need their own, and such a value isn't kept in a row.
pub fn misplaces_an_identifier(slot: Slot, demands: [Demand]) -> Bool {
  demands.any(demand => {
    demand.requirement.consistency == :distinct and (demand.variants > 1 or slot is :cell(_))
  })
}
