// A fix can be exact and still be poor advice. These tests ask for more, on random worlds.
import ./change { Detail, Phrase, Slot, filled }
import ./excerpt { Excerpt }
import ./family { Family, Sku }
import ./fixes { Proposal }
import ./inspect { Offer }
import ./judge { judge_in }
import ./market { Market }
import ./outcome { Effect, Impact, preview }
import ./readiness { Report, assess }
import ./samples { jackets, shop, value }
import ./wording { instruction }
import ./worlds { Word, World }

// The cases that matter are rare, so the same many worlds are tried every time.
fn for_many_worlds(check: fn(Family, [Market], Report)) {
  world = World.draw_each(u64(each(0..2500)))
  (family, markets) = (world.family(), world.markets())
  check(family, markets, assess(family, markets))
}

fn Report.proposals(self) -> List<Proposal> { @fixes.flat_map(fix => fix.alternatives) }

// Whether a new translation of the phrase would take the place of one that the market shows.
fn replaces_a_text(family: Family, market: Market, phrase: Phrase) -> Bool {
  entry = family.phrasebooks.get(phrase.language)?.get(phrase.attribute)?.get(phrase.original.key)
  changed = filled(family, :translation(phrase), value("new"))
  entry is not none and family.variants.any((sku, _) => {
    offer = Offer.find(Excerpt.of(changed, sku, market)) else return false
    written = offer.value(phrase.attribute) else return false
    offer.key(phrase.attribute) is not none
      and offer.requirement(phrase.attribute).translation != :optional
      and market.languages.any(
        language => offer.excerpt.translate(phrase.attribute, written, language) == value("new")
      )
  })
}

test "a translation that suits one market is replaced only for another that reads that very language" {
  set_time_limit(120s)
  for_many_worlds((family, markets, report) => {
    for proposal in report.proposals() {
      :enter(:translation(phrase), _) = proposal.action else continue
      helped =
        markets.filter(market => proposal.outcome.any(impact => impact.market == market.code))
      if helped.any(market => market.languages.has(phrase.language)) { continue }
      for index, market in markets {
        if proposal.outcome.any(impact => impact.market == market.code) { continue }

        // A text that makes twins there doesn't suit the market, even if a new one isn't enough.
        expect not replaces_a_text(family, market, phrase)
          or report.judgments[index].verdicts.any(verdict => {
            verdict.conflicts.any(conflict => {
              :twin(other, some(_)) = conflict else return false
              [verdict.sku, other].any(
                sku => family.value(sku, market.code, phrase.attribute)?.key == phrase.original.key
              )
            })
          })
      }
    }
  })
}

test "no fix gives one value to several variants of a category in which it has to be distinct" {
  set_time_limit(120s)
  for_many_worlds((family, markets, report) => {
    for proposal in report.proposals() {
      slot = proposal.action.slot() else continue
      changed = filled(family, slot, value("new"))
      for market in markets {
        var categories = Set<Text>()
        for sku, _ in changed.variants {
          offer = Offer.find(Excerpt.of(changed, sku, market)) else continue
          is_identifier = offer.requirement(slot.attribute()).consistency == :distinct
          if is_identifier and offer.value(slot.attribute()) == value("new") {
            expect categories.add(offer.category.id.key)
          }
        }
      }
    }
  })
}

// Whether some faultless value of its own, in just this market, would raise a variant's status
// there without bringing any variant a new conflict.
fn can_be_raised(family: Family, market: Market, sku: Str, attribute: Str) -> Bool {
  slot: Slot = :detail(Detail { attribute, skus: [sku], market: market.code })
  words = Word.all.filter(word => word.field.name == attribute).map(word => word.text)
  before = judge_in(family, market).verdicts
  position = family.variants.keys().find(sku) else panic("the variant is in the family")
  given = family.values_of(attribute).map(own => own.text)
  Set.of(words + given + ["n", "3", "5g", "1kg"]).any(text => {
    entered = value(text, family.language.notation())

    // A fix never proposes an unclear amount. Nor does it think up a briefer way to write one
    // that's too long, though it has to find one that another variant has.
    holders = before.filter(
      verdict => family.value(verdict.sku, market.code, attribute)?.key == entered.key
    )
    is_abridged = entered.measure is not none
      and not holders.is_empty()
      and holders.all(verdict => {
        verdict.gaps.any(gap => gap.attribute == attribute and gap.flaw is :too_long(_, none))
      })

    if entered.is_unclear or is_abridged { return false }

    after = judge_in(filled(family, slot, entered), market).verdicts
    Int(after[position].status()) > Int(before[position].status())
      and after[position].gaps.all(gap => gap.attribute != attribute)
      and every i in 0..after.size { after[i].conflicts.all(new => before[i].conflicts.has(new)) }
  })
}

test "a gap gets a fix if one new value would raise the variant and harm no other" {
  set_time_limit(120s)
  for_many_worlds((family, markets, report) => {
    for index, market in markets {
      for verdict in report.judgments[index].verdicts {
        for gap in verdict.gaps {
          has_fix = report.proposals().any(proposal => {
            proposal.action.slot()?.attribute() == gap.attribute
              and proposal.outcome.any(
                impact => impact.market == market.code and impact.sku == verdict.sku
              )
          })

          expect has_fix or not can_be_raised(family, market, verdict.sku, gap.attribute)
        }
      }
    }
  })
}

test "an amount that the rest of the listing writes briefly has a fix, which `can_be_raised` finds" {
  family = jackets("", [
    `"size": "S", "chest": "30.48cm"`,
    `"size": "M", "chest": "12 in"`,
    `"size": "L", "chest": "12 in"`,
  ])

  market = shop(`
    "chest": {
      "need": "required", "format": {"measure": "length"}, "consistency": "same", "max_length": 6
    }
    `)

  report = assess(family, [market])
  expect report.judgments[0].verdicts.map(verdict => verdict.status()) == [:blocked, :ready, :ready]
  expect can_be_raised(family, market, "A", "chest")
  expect report.proposals().map(proposal => instruction(proposal.action))
    == [`Set chest on A to "12 in"`]
  expect report.proposals()[0].outcome == [Impact { market: "DE", sku: "A", effect: :cleared }]
}

// Returns the groups of variants that are twins as they're written, in any market.
fn twin_groups(report: Report) -> List<List<Sku>> {
  var groups = List<List<Sku>>()
  for judgment in report.judgments {
    // Each twin's finding names the earliest of the others.
    var by_earliest = Map<Sku, List<Sku>>()
    for verdict in judgment.verdicts {
      for conflict in verdict.conflicts {
        :twin(other, none) = conflict else continue
        earliest = if by_earliest.has(other) { other } else { verdict.sku }
        by_earliest.get_or_insert(earliest, []).push(verdict.sku)
      }
    }

    groups += by_earliest.values()
  }

  groups
}

// Tries keeping each twin, and judges the result afresh.
fn most_useful_removal(family: Family, markets: [Market], twins: [Sku]) -> List<Sku>? {
  var best: List<Sku>? = none, most_good: List<Int> = [0, 0, 0]
  for kept in twins {
    others = twins.filter(sku => sku != kept)
    effects = preview(family, markets, :remove(others)).map(impact => impact.effect)
    good = [Effect.cleared, Effect.unblocked, Effect.helped].map(
      wanted => Int(effects.count(effect => effect == wanted))
    )

    if not effects.has(:lowered) and good > most_good {
      best = others
      most_good = good
    }
  }

  best
}

test "each group of twins is offered just the removal that does most good, whichever comes first" {
  set_time_limit(120s)
  for_many_worlds((family, markets, report) => {
    offered: List<List<Sku>> = report.proposals().filter_map(proposal => {
      if proposal.action is :remove(skus) { skus } else { none }
    })

    best = twin_groups(report).filter_map(twins => most_useful_removal(family, markets, twins))
    expect Set.of(offered) == Set.of(best)
  })
}
