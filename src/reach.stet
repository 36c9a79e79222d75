// Finds the variants that a slot reaches, which are those that have nothing to override its value.
import ./change { Slot }
import ./excerpt { Excerpt }
import ./family { Family }
import ./inspect { Offer }
import ./survey { Standing, Survey }

// Returns the positions of the variants that would take their value from the slot in one market.
pub fn positions_reached(survey: Survey, standing: Standing, slot: Slot) -> List<Size> {
  if not slot.applies_in(standing.market) { return [] }

  family = survey.family
  affected = Set.of(slot.affected_skus(family).map(sku => survey.position_of(sku)))
  affected.keys().sorted().filter(position => {
    sku = standing.verdicts[position].sku
    match slot {
      :detail(detail) => {
        origin = family.origin(sku, standing.market.code, detail.attribute) else return true
        Int(origin) <= Int(detail.origin())
      }
      :cell(cell) => {
        origin = family.origin(sku, standing.market.code, cell.attribute) else :family
        family.takes(sku, cell.row) and Int(origin) <= Int(cell.origin())
      }
      :translation(phrase) =>
        family.value(sku, standing.market.code, phrase.attribute)?.key == phrase.original.key
    }
  })
}

// Returns those variants' offers in `family`, which is the survey's own or an edited copy of it.
pub fn offers_reached(
  survey: Survey,
  standing: Standing,
  slot: Slot,
  family: Family,
) -> List<Offer> {
  var offers = List<Offer>()
  for position in positions_reached(survey, standing, slot) {
    offers.push(
      Offer.find(Excerpt.of(family, standing.verdicts[position].sku, standing.market)) else continue
    )
  }

  offers
}
