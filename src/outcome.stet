// What a change does to each variant in each market.
import json { Json }
import ./change { Change, apply }
import ./family { Family, MarketCode, Sku }
import ./finding { Conflict, Gap }
import ./judge { Verdict, can_be_judged, judge_in, verdict_on }
import ./market { Market }

pub table Effect | verb: Str {
  cleared        | "clears"    // It becomes ready.
  unblocked      | "unblocks"  // It goes from blocked to limited.
  helped         | "helps"     // It loses a finding, but keeps its status.
  lowered        | "lowers"    // Its status drops, or it could be listed and is removed.
}

pub data Impact { market: MarketCode, sku: Sku, effect: Effect }

pub Impact is Json

// This is ordered by market and then by variant, and leaves out the variants that aren't affected.
pub type Outcome = List<Impact>

// Swapping one invalid or untranslated text for another isn't progress, so texts aren't compared.
fn is_same_gap(before: Gap, after: Gap) -> Bool {
  before.attribute == after.attribute and match (before.flaw, after.flaw) {
    (:invalid(_, _), :invalid(_, _)) => true
    (:untranslated(_, first), :untranslated(_, second)) => first == second
    else => before.flaw == after.flaw
  }
}

// Nor is clashing with a different variant.
fn is_same_conflict(before: Conflict, after: Conflict) -> Bool {
  match (before, after) {
    (:outsider(first, _, _), :outsider(second, _, _)) => first == second
    (:twin(_, first), :twin(_, second)) => first == second
    (:repeated(first, _), :repeated(second, _)) => first == second
    else => false
  }
}

fn loses_a_finding(before: Verdict, after: Verdict) -> Bool {
  if after == before { return false }  // This is the usual case, and the search below is slow.
  before.gaps.any(gap => not after.gaps.any(kept => is_same_gap(gap, kept)))
    or before.conflicts.any(
      conflict => not after.conflicts.any(kept => is_same_conflict(conflict, kept))
    )
}

// `after` is none if the variant was removed.
pub fn effect_on(before: Verdict, after: read Verdict?) -> Effect? {
  claim (result == :cleared) == (before.status() != :ready and after?.status() == :ready)
  claim (result == :unblocked) == (before.status() == :blocked and after?.status() == :limited)
  claim (result == :lowered) == (Int(after?.status() else :blocked) < Int(before.status()))
  claim if after == before { result is none }

  verdict = after else return if before.status() == :blocked { none } else { :lowered }
  match (before.status(), verdict.status()) {
    (:blocked | :limited, :ready) => :cleared
    (:blocked, :limited) => :unblocked
    (:ready | :limited, :blocked) | (:ready, :limited) => :lowered
    else => if loses_a_finding(before, verdict) { :helped } else { none }
  }
}

// `families` are what a change made of a family, so there are at most two.
pub spec fn verdict_among(families: [Family], market: Market, sku: Sku) -> Verdict? {
  verdict_on(try families.get(0), market, sku) else verdict_on(try families.get(1), market, sku)
}

// Returns what the change that made these families does to a variant in a market.
pub spec fn effect_in(market: Market, family: Family, families: [Family], sku: Sku) -> Effect? {
  effect_on(try verdict_on(family, market, sku), verdict_among(families, market, sku))
}

pub spec fn is_outcome_across(
  markets: [Market],
  outcome: Outcome,
  family: Family,
  families: [Family],
) -> Bool {
  every impact: Impact {
    outcome.has(impact) == any market in markets {
      market.code == impact.market
        and effect_in(market, family, families, impact.sku) == impact.effect
    }
  }
}

// Whether the outcome names all that happens if the change is made and the result is judged afresh,
// and names nothing else.
pub spec fn is_outcome_of(
  change: Change,
  outcome: Outcome,
  family: Family,
  markets: [Market],
) -> Bool {
  opaque
  if apply(family, change) returns families {
    if can_all_be_judged(families, markets) {
      is_outcome_across(markets, outcome, family, families)
    }
  }
}

pub spec fn can_all_be_judged(families: [Family], markets: [Market]) -> Bool {
  every family in families {
    every market in markets { can_be_judged(family, market) }
  }
}

// An exact outcome clears a variant just when the change makes it ready, and lowers it just when
// its status drops. One that's removed counts as blocked.
pub proof fn outcomes_follow_statuses(
  change: Change,
  outcome: Outcome,
  family: Family,
  markets: [Market],
  at: Size,
  before: Verdict,
) {
  require at < markets.size,
    every i in 0..markets.size { i == at or markets[i].code != markets[at].code }
  require is_outcome_of(change, outcome, family, markets)
  require verdict_on(family, markets[at], before.sku) == before

  spec market = markets[at]
  claim if apply(family, change) returns families {
    status = verdict_among(families, market, before.sku)?.status() else :blocked
    if can_all_be_judged(families, markets) {
      outcome.has(Impact { market: market.code, sku: before.sku, effect: :cleared })
          == (before.status() != :ready and status == :ready)
        and outcome.has(Impact { market: market.code, sku: before.sku, effect: :lowered })
          == (Int(status) < Int(before.status()))
    }
  }
}

// Says what any change would do, by making it to a copy and judging that afresh.
pub fn preview(family: Family, markets: [Market], change: Change) -> Outcome {
  families = apply(family, change)
  var outcome: Outcome = []
  for market in markets {
    verdicts = families.flat_map(changed => judge_in(changed, market).verdicts)
    after = Map.of(verdicts, verdict => (verdict.sku, verdict))
    for before in judge_in(family, market).verdicts {
      effect = effect_on(before, after.get(before.sku)) else continue
      outcome.push(Impact { market: market.code, sku: before.sku, effect })
    }
  }

  outcome
}
