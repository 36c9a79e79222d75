// A judged family that changes can be tried on. It gives the answers that `preview` does, but
// inspects again only the variants that a change can reach, since finding fixes tries many.
import ./change { Change, Slot, filled }
import ./compare { find_conflicts }
import ./excerpt { Excerpt }
import ./family { Family, Sku }
import ./inspect { Offer, find_gaps }
import ./judge { Verdict, judge_in }
import ./market { Market }
import ./outcome { Impact, Outcome, effect_on }
import ./profile { Profile }

// The family in one market. Both lists are in the order of its variants.
pub type Standing {
  pub readonly market: read Market,
  pub readonly profiles: List<Profile>,
  pub readonly verdicts: List<Verdict>,
}

pub type Survey {
  pub readonly family: read Family,
  pub readonly standings: List<Standing>,
  positions: Map<Sku, Size>,
}

pub fn Survey.new(family: Family, markets: [Market]) -> Survey {
  skus = family.variants.keys()
  var survey = Survey { family, standings: [], positions: Map() }
  for position, sku in skus { survey.positions[sku] = position }
  for market in markets {
    profiles = skus.map(sku => Profile.find(Excerpt.of(family, sku, market)))
    survey.standings.push(Standing {
      market,
      profiles,
      verdicts: judge_in(family, market).verdicts,
    })
  }

  survey
}

// Returns the positions of the variants that don't belong in a separate listing.
pub fn Standing.members(self) -> List<Size> {
  var positions = List<Size>()
  for position, verdict in @verdicts {
    if not verdict.conflicts.any(conflict => conflict is :outsider(_, _, _)) {
      positions.push(position)
    }
  }

  positions
}

fn Standing.impact(self, position: Size, after: read Verdict?) -> Impact? {
  before = @verdicts[position]
  Impact { market: @market.code, sku: before.sku, effect: try effect_on(before, after) }
}

// Tries dividing the variants at these positions into families. Any others are removed.
fn Standing.regrouped(self, families: [List<Size>]) -> Outcome {
  var after = Map<Size, Verdict>()
  for positions in families {
    conflicts = find_conflicts(positions.map(position => @profiles[position]), @market.languages)
    for index, position in positions {
      after[position] = Verdict { ..@verdicts[position], conflicts: conflicts[index] }
    }
  }

  List
    .filled_by(@verdicts.size, position => @impact(position, after.get(position)))
    .filter_map(impact => impact)
}

// Tries new details for the variants at these positions, which are in rising order.
fn Standing.revised(self, changed: Family, positions: [Size]) -> Outcome {
  var after = Map<Size, Verdict>(), new_profiles = Map<Size, Profile>()
  for position in positions {
    before = @verdicts[position]
    excerpt = Excerpt.of(changed, before.sku, @market)
    after[position] = Verdict { ..before, gaps: find_gaps(excerpt) }
    profile = Profile.find(excerpt)
    if profile != @profiles[position] { new_profiles[position] = profile }
  }

  // Variants affect one another only through their profiles.
  if new_profiles.is_empty() {
    return after.filter_map((position, verdict) => @impact(position, verdict))
  }

  var profiles = copy @profiles, outcome: Outcome = []
  for position, profile in new_profiles { profiles[position] = profile }
  for position, conflicts in find_conflicts(profiles, @market.languages) {
    if not after.has(position) and conflicts == @verdicts[position].conflicts { continue }
    verdict = Verdict { ..(after.get(position) else @verdicts[position]), conflicts }
    outcome.push(@impact(position, verdict) else continue)
  }

  outcome
}

// Returns the variants that a slot is meant for.
fn Survey.skus_of(self, slot: Slot) -> List<Sku> {
  if slot is :detail(detail) and detail.skus is some(skus) { skus } else { @positions.keys() }
}

fn Survey.positions_of(self, skus: [Sku]) -> List<Size> {
  Set.of(skus.map(sku => @positions[sku])).keys().sorted()
}

fn Survey.positions_without(self, skus: [Sku]) -> List<Size> {
  left_out = Set.of(skus)
  @positions.filter_map((sku, position) => if left_out.has(sku) { none } else { position })
}

// Returns the positions of the variants that would take their value from the slot in one market.
pub fn Survey.positions_reached(self, standing: Standing, slot: Slot) -> List<Size> {
  if not slot.applies_in(standing.market) { return [] }

  @positions_of(@skus_of(slot)).filter(position => {
    sku = standing.verdicts[position].sku
    match slot {
      :detail(detail) => {
        origin = @family.origin(sku, standing.market.code, detail.attribute) else return true
        Int(origin) <= Int(detail.origin())
      }
      :translation(phrase) =>
        @family.value(sku, standing.market.code, phrase.attribute)?.key == phrase.original.key
    }
  })
}

pub fn Survey.offers_reached(self, standing: Standing, slot: Slot) -> List<Offer> {
  var offers = List<Offer>()
  for position in @positions_reached(standing, slot) {
    offers.push(
      Offer.find(Excerpt.of(@family, standing.verdicts[position].sku, standing.market))
        else continue
    )
  }

  offers
}

// The change's variants have to be in the family.
pub fn Survey.outcome(self, change: Change) -> Outcome {
  match change {
    :set(slot, value) => {
      skus = @skus_of(slot)
      (changed, positions) = (filled(@family.only(skus), slot, value), @positions_of(skus))
      @standings.flat_map(standing => {
        if slot.applies_in(standing.market) { standing.revised(changed, positions) } else { [] }
      })
    }
    :split(skus) => {
      families = [@positions_without(skus), @positions_of(skus)]
      @standings.flat_map(standing => standing.regrouped(families))
    }
    :remove(skus) => @standings.flat_map(standing => standing.regrouped([@positions_without(skus)]))
  }
}
