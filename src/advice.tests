// A fix can be exact and still be poor advice. These tests ask for more, on random worlds.
import ./change { Phrase, Slot, filled }
import ./excerpt { Excerpt }
import ./family { Family }
import ./fixes { Action, Proposal }
import ./inspect { Offer }
import ./market { Market }
import ./readiness { Report, assess }
import ./samples { value }
import ./worlds { World }

// The cases that matter are rare, so the same many worlds are tried every time.
fn for_many_worlds(check: fn(Family, [Market], Report)) {
  world = World.draw(u64(each(0..2500)))
  (family, markets) = (world.family(), world.markets())
  check(family, markets, assess(family, markets))
}

fn Report.proposals(self) -> List<Proposal> { @fixes.flat_map(fix => fix.alternatives) }

fn Action.slot(self) -> Slot? {
  match self {
    :choose(slot, _) | :enter(slot, _) => slot
    :split(_) | :remove(_) => none
  }
}

// Whether a new translation of the phrase would take the place of one that the market shows.
fn replaces_a_text(family: Family, market: Market, phrase: Phrase) -> Bool {
  entry = family.phrasebooks.get(phrase.language)?.get(phrase.attribute)?.get(phrase.original.key)
  changed = filled(family, :translation(phrase), value("new"))
  entry is not none and family.variants.any((sku, _) => {
    offer = Offer.find(Excerpt.of(changed, sku, market)) else return false
    written = offer.value(phrase.attribute) else return false
    offer.key(phrase.attribute) is not none
      and offer.requirement(phrase.attribute).translation != :optional
      and market.languages.any(
        language => offer.excerpt.translate(phrase.attribute, written, language) == value("new")
      )
  })
}

test "a translation that suits one market is replaced only for another that reads that very language" {
  set_time_limit(120s)
  for_many_worlds((family, markets, report) => {
    for proposal in report.proposals() {
      :enter(:translation(phrase), _) = proposal.action else continue
      helped =
        markets.filter(market => proposal.outcome.any(impact => impact.market == market.code))
      if helped.any(market => market.languages.has(phrase.language)) { continue }
      for index, market in markets {
        if proposal.outcome.any(impact => impact.market == market.code) { continue }

        // A text that makes twins there doesn't suit the market, even if a new one isn't enough.
        expect not replaces_a_text(family, market, phrase)
          or report.judgments[index].verdicts.any(verdict => {
            verdict.conflicts.any(conflict => {
              :twin(other, some(_)) = conflict else return false
              [verdict.sku, other].any(
                sku => family.value(sku, market.code, phrase.attribute)?.key == phrase.original.key
              )
            })
          })
      }
    }
  })
}

test "no fix gives one value to several variants of a category in which it has to be distinct" {
  set_time_limit(120s)
  for_many_worlds((family, markets, report) => {
    for proposal in report.proposals() {
      slot = proposal.action.slot() else continue
      changed = filled(family, slot, value("new"))
      for market in markets {
        var categories = Set<Text>()
        for sku, _ in changed.variants {
          offer = Offer.find(Excerpt.of(changed, sku, market)) else continue
          is_identifier = offer.requirement(slot.attribute()).consistency == :distinct
          if is_identifier and offer.value(slot.attribute()) == value("new") {
            expect categories.add(offer.category.id.key)
          }
        }
      }
    }
  })
}
