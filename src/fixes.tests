import ./change { Change, apply }
import ./family { Family }
import ./finding { Status }
import ./judge { judge }
import ./market { Market }
import ./outcome { preview }
import ./samples { value }
import ./worlds { Word, World }

fn is_in_use(family: Family, markets: [Market], attribute: Str, entered: Value) -> Bool {
  var used = family.translations_of(attribute).map(translation => translation.translated)
  for market in markets {
    used += family.variants.filter_map((sku, _) => family.value(sku, market.code, attribute))
  }

  used.any(other => means_the_same(other, entered))
}

fn means_the_same(first: Value, second: Value) -> Bool {
  first.key == second.key or (first.measure is not none and first.measure == second.measure)
}

// Returns edits that a seller might make on reading the action.
fn ways_to_follow(action: Action, family: Family, markets: [Market]) -> List<Change> {
  match action {
    :split(skus) => [:split(skus)]
    :remove(skus) => [:remove(skus)]
    :choose(slot, values) => values.map(chosen => Change.set(slot, chosen))
    :enter(slot, open) => {
      var texts: List<Text> = ["new", "something new", "7", "-3.5", "3 oz", "1 kg"]
      var changes = List<Change>()
      for word in Word.all.filter(known => known.field.name == slot.attribute()) {
        texts += [word.text, word.german]
      }

      for entered in texts.map(text => value(text)) {
        if open.range is some(range)
            and not (entered.measure is some(amount) and range.has(amount)) {
          continue
        }

        if open.max_length is some(limit) and entered.length() > limit { continue }
        if open.must_be_new and is_in_use(family, markets, slot.attribute(), entered) { continue }
        if open.except.any(other => means_the_same(other, entered)) { continue }
        changes.push(:set(slot, entered))
      }

      changes
    }
  }
}

fn statuses(families: [Family], markets: [Market]) -> Map<(MarketCode, Sku), Status> {
  var found = Map<(MarketCode, Sku), Status>()
  for judgment in families.flat_map(family => judge(family, markets)) {
    for verdict in judgment.verdicts { found[(judgment.market, verdict.sku)] = verdict.status() }
  }

  found
}

fn check_promises(seed: u64) {
  world = World.draw(seed)
  (family, markets) = (world.family(), world.markets())
  before = statuses([family], markets)
  for proposal in propose_fixes(Survey.new(family, markets)).flat_map(fix => fix.alternatives) {
    promised = proposal.outcome
      .filter(impact => impact.effect == :cleared)
      .map(impact => (impact.market, impact.sku))
    changes = ways_to_follow(proposal.action, family, markets)
    expect not changes.is_empty()
    for change in changes {
      after = statuses(apply(family, change), markets)
      expect before.keys().filter(key => before[key] != :ready and after.get(key) == :ready)
        == promised
      expect before.all((key, status) => Int(after.get(key) else :blocked) >= Int(status))
      expect preview(family, markets, change) == proposal.outcome
    }
  }
}

test "any way of following a fix clears just what it says, and harms nothing" (seed: u64) {
  check_promises(seed)
}
