// What a fix is: a choice of edits, each with the outcome that it was found to have.
import ./candidates { OpenValue }
import ./change { Slot }
import ./family { Family, MarketCode, Sku }
import ./market { Market }
import ./outcome { Effect, Outcome, is_outcome_of }
import ./shortlist { LongList }
import ./value { Value }

pub type Action =
  // Set the slot to any one of these. If there are long lists, these are just a few from them.
  | choose(Slot, List<Value>, List<LongList>)
  | enter(Slot, OpenValue)  // Set it to any value that fits the description.
  | split(List<Sku>)
  | remove(List<Sku>)

pub fn Action.slot(self) -> Slot? {
  match self {
    :choose(slot, _, _) | :enter(slot, _) => slot
    :split(_) | :remove(_) => none
  }
}

pub type Proposal { pub readonly action: Action, pub readonly outcome: Outcome }
  // Nothing is proposed that was found to be useless, or to harm a variant anywhere.
  claim not @outcome.is_empty() and @outcome.all(impact => impact.effect != :lowered)

pub fn Proposal.of(take action: Action, take outcome: Outcome) -> Proposal? {
  claim if result is some(made) {
    identical(made.action, old action) and made.outcome == old outcome
  }

  if outcome.is_empty() or outcome.any(impact => impact.effect == :lowered) { return none }
  Proposal { action, outcome }
}

// Whether following the proposal has just the outcome that it states. If the value is the seller's
// to choose, this only says that some value has it.
pub spec fn Proposal.is_exact(self, family: Family, markets: [Market]) -> Bool {
  match @action {
    :choose(slot, values, _) => values.size > 0
      and every value in values { is_outcome_of(:set(slot, value), @outcome, family, markets) }
    :enter(slot, _) => any value: Value {
      is_outcome_of(:set(slot, value), @outcome, family, markets)
    }
    :split(skus) => is_outcome_of(:split(skus), @outcome, family, markets)
    :remove(skus) => is_outcome_of(:remove(skus), @outcome, family, markets)
  }
}

// The best proposal has the lowest rank. It clears most, then unblocks most, then helps most.
pub type Rank = List<Int>

const good_effects: List<Effect> = [:cleared, :unblocked, :helped]

// Counts what it does in every market.
pub fn Proposal.rank(self) -> Rank {
  claim result.size == 3

  good_effects.map(effect => -@outcome.count(impact => impact.effect == effect))
}

// Counts just what it does in these markets.
pub fn Proposal.rank_in(self, markets: [MarketCode]) -> Rank {
  claim result.size == 3 and result[0] == -@cleared_in(markets)

  good_effects.map(effect => {
    -@outcome.count(impact => impact.effect == effect and markets.has(impact.market))
  })
}

pub spec fn Proposal.cleared_in(self, markets: [MarketCode]) -> Int {
  @outcome.count(impact => impact.effect == :cleared and markets.has(impact.market))
}

pub fn Proposal.has_effect_in(self, markets: [MarketCode]) -> Bool {
  @outcome.any(impact => markets.has(impact.market))
}

// The ways to mend one cause, with the one that clears most first.
pub data Fix { alternatives: List<Proposal> } where alternatives.size > 0
