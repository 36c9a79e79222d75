// Why a survey's shortcuts give the outcome that judging afresh does.
part of survey

spec fn is_outcome_in(
  market: Market,
  outcome: Outcome,
  family: Family,
  families: [Family],
) -> Bool {
  every impact: Impact {
    outcome.has(impact)
      == (impact.market == market.code
        and effect_in(market, family, families, impact.sku) == impact.effect)
  }
}

// Whether the outcome has just these effects, on the first of the variants.
spec fn Standing.names(self, outcome: Outcome, effects: [Effect?]) -> Bool {
  effects.size <= @verdicts.size and every impact: Impact {
    outcome.has(impact)
      == (impact.market == @market.code and any i in 0..effects.size {
        @verdicts[i].sku == impact.sku and effects[i] == impact.effect
      })
  }
}

proof fn effects_make_outcome(
  standing: Standing,
  effects: [Effect?],
  outcome: Outcome,
  family: Family,
  families: [Family],
) {
  require standing.is_of(family),
    effects.size == standing.verdicts.size,
    standing.names(outcome, effects)
  require every i, before in standing.verdicts {
    effects[i] == effect_in(standing.market, family, families, before.sku)
  }

  claim is_outcome_in(standing.market, outcome, family, families)
}

// Whether these are the gaps and the profile that the family gives the variant.
spec fn has_findings(
  family: Family,
  market: Market,
  sku: Sku,
  gaps: List<Gap>,
  profile: Profile,
) -> Bool {
  family.variants.has(sku)
    and gaps == find_gaps(Excerpt.of(family, sku, market))
    and profile == profile_of(family, market, sku)
}

proof fn findings_carry_over(
  from: Family,
  to: Family,
  market: Market,
  sku: Sku,
  gaps: List<Gap>,
  profile: Profile,
) {
  require say_the_same(to, from, sku, market), has_findings(from, market, sku, gaps, profile)
  claim has_findings(to, market, sku, gaps, profile)

  excerpts_are_identical(to, from, sku, market)
}

proof fn standing_has_findings(standing: Standing, family: Family) {
  require standing.is_of(family)
  claim every i, verdict in standing.verdicts {
    verdict.sku == family.variants.keys()[i]
      and has_findings(family, standing.market, verdict.sku, verdict.gaps, standing.profiles[i])
      and find_conflicts(standing.profiles, standing.market.languages).get(i) == verdict.conflicts
  }
}

spec fn is_divided(families: [Family], family: Family, kept: [Sku], moved: [Sku]) -> Bool {
  families.get(0) is some(first)
    and has_just(first, family, kept)
    and if families.get(1) is some(second) {
      has_just(second, family, moved)
    } else {
      moved.is_empty()
    }
}

proof fn charts_say_the_same(one: Family, other: Family, sku: Sku, market: MarketCode) {
  require one.variants.has(sku), other.variants.has(sku), one.choices == other.choices
  require every choice: Attribute {
    identical(one.row_sources(sku, choice, market), other.row_sources(sku, choice, market))
  }

  claim identical(one.sources(sku, market).charts, other.sources(sku, market).charts)
}

proof fn part_says_the_same(part: Family, family: Family, skus: [Sku], sku: Sku, market: Market) {
  require part.is_part_of(family, skus), part.variants.has(sku)
  claim say_the_same(part, family, sku, market)

  charts_say_the_same(part, family, sku, market.code)
}

proof fn part_has_same_findings(
  part: Family,
  family: Family,
  standing: Standing,
  positions: [Size],
) {
  spec skus = part.variants.keys()

  require standing.is_of(family), part.is_part_of(family, skus), positions.size == skus.size
  require every i, position in positions { family.variants.keys().get(position) == skus[i] }

  claim every i, position in positions {
    standing.verdicts[position].sku == skus[i]
      and has_findings(
        part,
        standing.market,
        skus[i],
        standing.verdicts[position].gaps,
        standing.profiles[position],
      )
  } by {
    standing_has_findings(standing, family)
    part_says_the_same(part, family, skus, skus[i], standing.market)

    // A variant's gaps and profile depend on nothing else.
    findings_carry_over(
      family,
      part,
      standing.market,
      skus[i],
      standing.verdicts[position].gaps,
      standing.profiles[position],
    )
  }
}

// Whether this has what `changed` gives these variants, and nothing about any other.
spec fn Revision.covers(self, skus: [Sku], changed: Family, standing: Standing) -> Bool {
  standing.profiles.size == standing.verdicts.size and every at, before in standing.verdicts {
    if skus.has(before.sku) {
      @gaps.get(at) is some(gaps)
        and has_findings(
          changed,
          standing.market,
          before.sku,
          gaps,
          @profiles.get(at) else standing.profiles[at],
        )
    } else {
      not @gaps.has(at) and not @profiles.has(at)
    }
  }
}

spec fn Revision.all_profiles(self, standing: Standing) -> [Profile] {
  range_list(0, standing.profiles.size).map(at => @profiles.get(at) else standing.profiles[at])
}

// Whether `whole` has the findings of `changed` for its variants, and says what `family` does about
// the rest.
spec fn is_patched(whole: Family, family: Family, changed: Family, market: Market) -> Bool {
  whole.variants.keys() == family.variants.keys() and every sku in family.variants.keys() {
    if changed.variants.has(sku) {
      have_same_findings(whole, changed, sku, market)
    } else {
      say_the_same(whole, family, sku, market)
    }
  }
}

proof fn revision_has_new_findings(
  revision: Revision,
  standing: Standing,
  whole: Family,
  family: Family,
  changed: Family,
) {
  spec market = standing.market

  require standing.is_of(family), is_patched(whole, family, changed, market)
  require revision.covers(changed.variants.keys(), changed, standing)

  claim revision.all_profiles(standing) == profiles_of(whole, market)
  claim every at, before in standing.verdicts {
    before.sku == whole.variants.keys()[at]
      and has_findings(
        whole,
        market,
        before.sku,
        revision.gaps.get(at) else before.gaps,
        revision.profiles.get(at) else standing.profiles[at],
      )
  }

  standing_has_findings(standing, family)
  prove every at, before in standing.verdicts {
    has_findings(
      whole,
      market,
      before.sku,
      revision.gaps.get(at) else before.gaps,
      revision.profiles.get(at) else standing.profiles[at],
    )
  } by {
    (gaps, profile) =
      (revision.gaps.get(at) else before.gaps, revision.profiles.get(at) else standing.profiles[at])
    if not changed.variants.has(before.sku) {
      findings_carry_over(family, whole, market, before.sku, gaps, profile)
    }
  }
}

spec fn Standing.is_recompared(
  self,
  recompared: List<List<Conflict>>?,
  revision: Revision,
) -> Bool {
  conflicts = recompared else return revision.all_profiles(self) == @profiles
  conflicts.size == @profiles.size
    and conflicts == find_conflicts(revision.all_profiles(self), @market.languages)
}

proof fn revision_gives_verdicts(
  revision: Revision,
  recompared: List<List<Conflict>>?,
  standing: Standing,
  whole: Family,
  family: Family,
  changed: Family,
) {
  spec market = standing.market

  require standing.is_of(family), is_patched(whole, family, changed, market)
  require revision.covers(changed.variants.keys(), changed, standing),
    standing.is_recompared(recompared, revision)

  claim every at, before in standing.verdicts {
    verdict_on(whole, market, before.sku) is some(after)
      and after.gaps == (revision.gaps.get(at) else before.gaps)
      and after.conflicts == if recompared is some(all) { all[at] } else { before.conflicts }
  }

  revision_has_new_findings(revision, standing, whole, family, changed)
  standing_has_findings(standing, family)
  prove every at, before in standing.verdicts {
    find_conflicts(profiles_of(whole, market), market.languages).get(at)
      == if recompared is some(all) { all[at] } else { before.conflicts }
  }

  prove every at, before in standing.verdicts { whole.variants.keys().find(before.sku) == at }
}

spec fn is_untouched(whole: Family, family: Family, market: Market) -> Bool {
  whole.variants.keys() == family.variants.keys()
    and every sku in family.variants.keys() { say_the_same(whole, family, sku, market) }
}

proof fn untouched_market_has_no_outcome(whole: Family, family: Family, standing: Standing) {
  spec market = standing.market

  require standing.is_of(family), is_untouched(whole, family, market)

  claim is_outcome_in(market, [], family, [whole])

  standing_has_findings(standing, family)
  prove every at, before in standing.verdicts {
    has_findings(whole, market, before.sku, before.gaps, standing.profiles[at])
  } by {
    findings_carry_over(family, whole, market, before.sku, before.gaps, standing.profiles[at])
  }

  prove profiles_of(whole, market) == standing.profiles
  prove are_verdicts_on(standing.verdicts, whole, market)
}

spec fn is_revised(
  whole: Family,
  family: Family,
  slot: Slot,
  changed: Family,
  market: Market,
) -> Bool {
  if slot.applies_in(market) {
    is_patched(whole, family, changed, market)
  } else {
    is_untouched(whole, family, market)
  }
}

proof fn filling_leaves_the_rest(
  whole: Family,
  family: Family,
  slot: Slot,
  value: Value,
  sku: Sku,
  market: Market,
) {
  require is_filled(whole, family, slot, value), family.variants.has(sku)
  require not (slot.applies_in(market) and can_affect(slot, family, sku))

  claim say_the_same(whole, family, sku, market)

  charts_say_the_same(whole, family, sku, market.code)
}

proof fn part_is_filled_alike(
  whole: Family,
  family: Family,
  changed: Family,
  part: Family,
  slot: Slot,
  value: Value,
  skus: [Sku],
  sku: Sku,
  market: Market,
) {
  require is_filled(whole, family, slot, value), is_filled(changed, part, slot, value)
  require part.is_part_of(family, skus), skus.has(sku), family.variants.has(sku)

  claim have_same_findings(whole, changed, sku, market)

  charts_say_the_same(whole, changed, sku, market.code)
  excerpts_are_identical(whole, changed, sku, market)
}

proof fn filling_a_part_is_enough(
  whole: Family,
  family: Family,
  changed: Family,
  part: Family,
  slot: Slot,
  value: Value,
  skus: [Sku],
) {
  require is_filled(whole, family, slot, value), is_filled(changed, part, slot, value)
  require part.is_part_of(family, skus)
  require has_all_affected(skus, family, slot)

  claim every market: Market { is_revised(whole, family, slot, changed, market) }

  // Filling adds no variant, and drops none.
  prove whole.variants.keys() == family.variants.keys()
    and every sku in family.variants.keys() { changed.variants.has(sku) == skus.has(sku) }

  prove every market: Market {
    every sku in family.variants.keys() {
      if slot.applies_in(market) and skus.has(sku) {
        have_same_findings(whole, changed, sku, market)
      } else {
        say_the_same(whole, family, sku, market)
      }
    }
  } by {
    if slot.applies_in(market) and skus.has(sku) {
      part_is_filled_alike(whole, family, changed, part, slot, value, skus, sku, market)
    } else {
      filling_leaves_the_rest(whole, family, slot, value, sku, market)
    }
  }
}

spec fn Trial.leads_to(self, families: [Family], family: Family, market: Market) -> Bool {
  match self {
    :revise(slot, changed) =>
      families.size == 1 and is_revised(families[0], family, slot, changed, market)
    :divide(kept, moved) => is_divided(families, family, kept, moved)
  }
}

spec fn Trial.can_be_judged_in(self, market: Market) -> Bool {
  if self is :revise(slot, changed) and slot.applies_in(market) { can_be_judged(changed, market) }
}

// Whether each value that gets these responses has this outcome in the panel's slot.
spec fn is_outcome_of_all(panel: Panel, responses: Responses, outcome: Outcome) -> Bool {
  every value: Value {
    if panel.responds(value, responses) {
      is_outcome_of(:set(panel.slot, value), outcome, panel.family, panel.markets)
    }
  }
}

proof fn like_value_is_a_revision(stand_in: StandIn, value: Value, whole: Family, market: Market) {
  spec panel = stand_in.panel
  spec changed = stand_in.changed

  require stand_in.stands_for(value, whole), any own in panel.markets { identical(own, market) }
  require can_be_judged(whole, market),
    if panel.slot.applies_in(market) { can_be_judged(changed, market) }

  claim is_revised(whole, panel.family, panel.slot, changed, market)

  (family, slot, skus) = (panel.family, panel.slot, panel.skus)

  // Filling adds no variant, and drops none.
  prove whole.variants.keys() == family.variants.keys()
    and every sku in family.variants.keys() { changed.variants.has(sku) == skus.has(sku) }

  prove every sku in family.variants.keys() {
    if slot.applies_in(market) and skus.has(sku) {
      have_same_findings(whole, changed, sku, market)
    } else {
      say_the_same(whole, family, sku, market)
    }
  } by {
    if slot.applies_in(market) and skus.has(sku) {
      prove changed.variants.keys().has(sku) and whole.variants.keys().has(sku)
      like_values_give_the_same_findings(stand_in, value, whole, sku, market)
    } else {
      filling_leaves_the_rest(whole, family, slot, value, sku, market)
    }
  }
}

// Whether running the trial could have given this outcome.
spec fn Trial.has_outcome(self, outcome: Outcome, family: Family, markets: [Market]) -> Bool {
  (every market in markets { @can_be_judged_in(market) }) and every families: List<Family> {
    if every market in markets { @leads_to(families, family, market) } {
      is_outcome_across(markets, outcome, family, families)
    }
  }
}

proof fn one_trial_is_enough(stand_in: StandIn, outcome: Outcome) {
  spec panel = stand_in.panel

  require Trial.revise(panel.slot, stand_in.changed)
    .has_outcome(outcome, panel.family, panel.markets)

  claim is_outcome_of_all(panel, stand_in.responses, outcome)

  prove every value: Value {
    every whole: Family {
      every market in panel.markets {
        if stand_in.stands_for(value, whole) and can_be_judged(whole, market) {
          is_revised(whole, panel.family, panel.slot, stand_in.changed, market)
        }
      }
    }
  } by {
    like_value_is_a_revision(stand_in, value, whole, market)
  }
}
