// A judged family that changes can be tried on. It gives the answers that `preview` does, but
// inspects again only the variants that a change can reach, since finding fixes tries many.
// For that reason too, it tries just one of the values that are bound to have the same outcome.
part proofs/survey

import ./change {
  Change, Slot, can_affect, filled, has_all_affected, has_just, is_applied, is_filled,
}
import ./compare { find_conflicts }
import ./excerpt { Excerpt, excerpts_are_identical, say_the_same }
import ./family { Attribute, Family, MarketCode, Sku }
import ./finding { Conflict, Gap }
import ./inspect { find_gaps }
import ./judge {
  Verdict, are_verdicts_on, can_be_inspected, can_be_judged, find_profiles, have_same_findings,
  judge_in, profile_of, profiles_of, verdict_on,
}
import ./market { Market }
import ./outcome {
  Effect, Impact, Outcome, effect_in, effect_on, is_outcome_across, is_outcome_of, verdict_among,
}
import ./panel { Panel, Responses, StandIn, is_only_judged, like_values_give_the_same_findings }
import ./profile { Profile }
import ./value { Value }

// The family in one market. Both lists are in the order of its variants.
pub type Standing {
  pub readonly market: read Market,
  pub readonly profiles: List<Profile>,
  pub readonly verdicts: List<Verdict>,
}

spec fn Standing.is_of(self, family: Family) -> Bool {
  @profiles == profiles_of(family, @market) and are_verdicts_on(@verdicts, family, @market)
}

pub type Survey {
  pub readonly family: read Family,
  pub readonly markets: [Market],
  pub readonly standings: List<Standing>,
  positions: Map<Sku, Size>,
}
  claim every sku, position in @positions { @family.variants.keys().get(position) == sku }
  claim @standings.size == @markets.size
  claim every i, standing in @standings {
    identical(standing.market, @markets[i]) and standing.is_of(@family)
  }

pub fn Survey.new(family: Family, markets: [Market]) -> Survey {
  claim identical(result.family, family) and identical(result.markets, markets)

  var positions = Map<Sku, Size>(), standings = List<Standing>()
  for position, sku in family.variants.keys() { positions[sku] = position }
  for market in markets {
    verdicts = judge_in(family, market).verdicts
    standings.push(Standing { market, profiles: find_profiles(family, market), verdicts })
  }

  Survey { family, markets, standings, positions }
}

// Returns where the variant comes in the family, and so in each standing.
pub fn Survey.position_of(self, sku: Str) -> Size { @positions[sku] }

// Returns the positions of the variants that don't belong in a separate listing.
pub fn Standing.members(self) -> List<Size> {
  var positions = List<Size>()
  for position, verdict in @verdicts {
    if not verdict.conflicts.any(conflict => conflict is :outsider(_, _, _)) {
      positions.push(position)
    }
  }

  positions
}

// Names the variants that are affected. `effects` is in the order of the variants.
fn Standing.impacts(self, effects: [Effect?]) -> Outcome {
  require effects.size == @verdicts.size
  claim @names(result, effects)

  var outcome: Outcome = []
  for position, effect in effects {
    outcome.push(Impact {
      market: @market.code,
      sku: @verdicts[position].sku,
      effect: effect else continue,
    })
  }

  outcome
}

// Judges these variants as a family of their own.
fn Survey.regrouped(self, standing: Standing, skus: [Sku]) -> Map<Sku, Verdict> {
  proved require standing.is_of(@family)
  claim every part: Family {
    if has_just(part, @family, skus) {
      every sku: Sku { result.get(sku) == verdict_on(part, standing.market, sku) }
    }
  }

  positions = skus.map(sku => @positions[sku])
  profiles = positions.map(position => standing.profiles[position])
  conflicts = find_conflicts(profiles, standing.market.languages)
  verdicts = List.filled_by(skus.size, index => Verdict {
    ..standing.verdicts[positions[index]],
    conflicts: conflicts[index],
  })

  prove every part: Family {
    if has_just(part, @family, skus) { are_verdicts_on(verdicts, part, standing.market) }
  } by {
    part_has_same_findings(part, @family, standing, positions)
    prove profiles == profiles_of(part, standing.market)
  }

  spec listed = verdicts
  var by_sku = Map<Sku, Verdict>()
  for done, verdict in take verdicts {
    invariant every i in 0..done { by_sku.has(listed[i].sku) }
    invariant every sku, found in by_sku { found.sku == sku and listed.has(found) }

    by_sku[copy verdict.sku] = verdict
  }

  by_sku
}

// Tries keeping some variants and moving some to a new family. Any others are removed.
fn Survey.divided(self, standing: Standing, kept: [Sku], moved: [Sku]) -> Outcome {
  proved require standing.is_of(@family)
  claim every families: List<Family> {
    if is_divided(families, @family, kept, moved) {
      is_outcome_in(standing.market, result, @family, families)
    }
  }

  (first, second) = (@regrouped(standing, kept), @regrouped(standing, moved))
  effects = standing.verdicts.map(
    before => effect_on(before, first.get(before.sku) else second.get(before.sku))
  )
  outcome = standing.impacts(effects)
  prove every families: List<Family> {
    if is_divided(families, @family, kept, moved) {
      is_outcome_in(standing.market, outcome, @family, families)
    }
  } by {
    // Each variant is judged in the family that it ends up in.
    prove every sku: Sku {
      (first.get(sku) else second.get(sku)) == verdict_among(families, standing.market, sku)
    }

    // It had the verdict that the standing holds.
    prove every before in standing.verdicts {
      verdict_on(@family, standing.market, before.sku) == before
    }

    effects_make_outcome(standing, effects, outcome, @family, families)
  }

  outcome
}

// The gaps and profiles of the variants that an edit reaches, by position.
data Revision {
  gaps: Map<Size, List<Gap>> = Map(),
  profiles: Map<Size, Profile> = Map(),  // This has only those that changed.
}

fn Survey.revision(self, standing: Standing, changed: Family) -> Revision {
  proved require standing.is_of(@family)
  claim result.covers(changed.variants.keys(), changed, standing)
  claim can_be_judged(changed, standing.market)

  skus = changed.variants.keys()
  var revision = Revision {}
  for done, sku in skus {
    invariant revision.covers(skus[..done], changed, standing)
    invariant every i in 0..done { can_be_inspected(changed, skus[i], standing.market) }

    (position, excerpt) = (@positions[sku], Excerpt.of(changed, sku, standing.market))
    revision.gaps[position] = find_gaps(excerpt)
    profile = Profile.find(excerpt)
    if profile != standing.profiles[position] { revision.profiles[position] = profile }
  }

  revision
}

// Returns each variant's new conflicts, or none if they can't have changed. Variants affect one
// another only through their profiles.
fn Standing.recompared(self, revision: Revision) -> List<List<Conflict>>? {
  claim @is_recompared(result, revision)

  if revision.profiles.is_empty() { return none }
  profiles = List.filled_by(@profiles.size, at => revision.profiles.get(at) else @profiles[at])
  find_conflicts(profiles, @market.languages)
}

// Tries new details. `changed` has just the variants that they were entered for.
fn Survey.revised(self, standing: Standing, changed: Family) -> Outcome {
  proved require standing.is_of(@family)
  claim can_be_judged(changed, standing.market)
  claim every whole: Family {
    if is_patched(whole, @family, changed, standing.market) {
      is_outcome_in(standing.market, result, @family, [whole])
    }
  }

  revision = @revision(standing, changed)
  recompared = standing.recompared(revision)
  effects = List.filled_by(standing.verdicts.size, at => {
    before = standing.verdicts[at]
    gaps = revision.gaps.get(at) else before.gaps
    conflicts = if recompared is some(all) { all[at] } else { before.conflicts }
    if gaps == before.gaps and conflicts == before.conflicts { return none }
    effect_on(before, Verdict { sku: before.sku, gaps, conflicts })
  })

  outcome = standing.impacts(effects)
  prove every whole: Family {
    if is_patched(whole, @family, changed, standing.market) {
      is_outcome_in(standing.market, outcome, @family, [whole])
    }
  } by {
    revision_gives_verdicts(revision, recompared, standing, whole, @family, changed)
    effects_make_outcome(standing, effects, outcome, @family, [whole])
  }

  outcome
}

// A change in the form in which it's tried on each market.
type Trial = revise(Slot, changed: Family) | divide(kept: List<Sku>, moved: List<Sku>)

fn Survey.prepare(self, change: Change) -> Trial {
  claim every families: List<Family> {
    if is_applied(families, @family, change) {
      every market: Market { result.leads_to(families, @family, market) }
    }
  }

  match change {
    :set(slot, value) => {
      part = @family.only(slot.affected_skus(@family))
      spec unfilled = part
      changed = filled(part, slot, value)
      prove every whole: Family {
        if is_filled(whole, @family, slot, value) {
          every market: Market { is_revised(whole, @family, slot, changed, market) }
        }
      } by {
        filling_a_part_is_enough(
          whole,
          @family,
          changed,
          unfilled,
          slot,
          value,
          slot.affected_skus(@family),
        )
      }

      :revise(slot, changed)
    }
    :split(skus) => {
      (others, chosen) = @family.divide(skus)
      :divide(others, chosen)
    }
    :remove(skus) => :divide(@family.divide(skus).0, [])
  }
}

fn Survey.outcome_in(self, standing: Standing, trial: Trial) -> Outcome {
  proved require standing.is_of(@family)
  claim trial.can_be_judged_in(standing.market)
  claim every families: List<Family> {
    if trial.leads_to(families, @family, standing.market) {
      is_outcome_in(standing.market, result, @family, families)
    }
  }

  match trial {
    :divide(kept, moved) => @divided(standing, kept, moved)
    :revise(slot, changed) if slot.applies_in(standing.market) => @revised(standing, changed)
    :revise(_, _) => {
      prove every whole: Family {
        if is_untouched(whole, @family, standing.market) {
          is_outcome_in(standing.market, [], @family, [whole])
        }
      } by {
        untouched_market_has_no_outcome(whole, @family, standing)
      }

      []
    }
  }
}

fn Survey.run(self, trial: Trial) -> Outcome {
  claim trial.has_outcome(result, @family, @markets)

  var outcome: Outcome = []
  for done, standing in @standings {
    invariant every families: List<Family> {
      if every market in @markets { trial.leads_to(families, @family, market) } {
        is_outcome_across(@markets[..done], outcome, @family, families)
      }
    }

    outcome.append(@outcome_in(standing, trial))
  }

  outcome
}

// The change's variants have to be in the family.
pub fn Survey.outcome(self, change: Change) -> Outcome {
  claim is_outcome_of(change, result, @family, @markets)

  @run(@prepare(change))
}

fn Survey.add_by_outcome(self, edit groups: Map<Outcome, List<Value>>, slot: Slot, value: Value) {
  claim if @are_grouped(old groups, slot) { @are_grouped(groups, slot) }

  groups.get_or_insert(@outcome(:set(slot, value)), []).push(value)
}

// Tries a value, and so learns the outcome of all that get the same responses.
fn Survey.outcome_of_all(self, stand_in: StandIn) -> Outcome {
  spec panel = stand_in.panel

  proved require identical(panel.family, @family) and identical(panel.markets, @markets)
  claim is_outcome_of_all(panel, stand_in.responses, result)

  outcome = @run(:revise(copy stand_in.panel.slot, copy stand_in.changed))
  proof one_trial_is_enough(stand_in, outcome)
  outcome
}

// Groups the values by the outcome of setting the slot to each. Of those that get the same
// responses from the categories, just one is tried.
pub fn Survey.group_by_outcome(self, slot: Slot, values: [Value]) -> Map<Outcome, List<Value>> {
  claim @are_grouped(result, slot)

  var groups = Map<Outcome, List<Value>>(), known = Map<Responses, Outcome>()
  if values.size < 2 or not is_only_judged(slot, @family.choices) {
    for value in values { @add_by_outcome(edit groups, slot, value) }
    return groups
  }

  panel = Panel.find(@family, @markets, slot, marker: values[0])
  for value in values {
    invariant @are_grouped(groups, slot)
    invariant every responses, outcome in known { is_outcome_of_all(panel, responses, outcome) }

    if panel.responses_to(value) is some(responses) {
      if not known.has(responses) {
        known[responses] = @outcome_of_all(StandIn.new(panel, value, responses))
      }

      groups.get_or_insert(known[responses], []).push(value)
    } else {
      @add_by_outcome(edit groups, slot, value)
    }
  }

  groups
}

spec fn Survey.are_grouped(self, groups: Map<Outcome, List<Value>>, slot: Slot) -> Bool {
  every outcome, group in groups {
    group.size > 0
      and every value in group { is_outcome_of(:set(slot, value), outcome, @family, @markets) }
  }
}
