import ./change { Change, apply }
import ./family { Family }
import ./finding { Status }
import ./judge { judge }
import ./market { Market }
import ./outcome { preview }
import ./samples { jackets, shop, value }
import ./wording { instruction }
import ./worlds { Word, World }

// Returns each alternative of each fix, with the variants that it clears.
fn advice(family: Family, markets: [Market]) -> List<Text> {
  var lines = List<Text>()
  for fix in propose_fixes(Survey.new(family, markets)) {
    for index, proposal in fix.alternatives {
      var line = "{if index == 0 { "" } else { "or " }}{instruction(proposal.action)}:"
      for impact in proposal.outcome {
        if impact.effect == :cleared { line += " {impact.market}/{impact.sku}" }
      }

      lines.push(line)
    }
  }

  lines
}

test "one shared edit clears every variant in every market" {
  markets = [
    shop(`"weight": {"need": "required", "format": {"measure": "mass", "min": "1 oz"}}`),
    shop(`"weight": {"need": "required", "format": {"measure": "mass", "max": "2 kg"}}`, "US"),
  ]

  expect advice(jackets(each("", `"weight": 800`), [`"size": 1`, `"size": 2`]), markets)
    == ["Set the shared weight to a mass from 28.349523125 g to 2000 g: DE/A DE/B US/A US/B"]
  expect advice(jackets(`"weight": "800 g"`, [`"size": 1`]), markets) == []
}

test "an attribute that goes by color is asked for once for each color, with the largest fix first" {
  family = jackets(
    "",
    [
      `"size": 1, "color": "tan", "image": "tan.jpg"`,
      `"size": 1, "color": "ash", "image": "ash.jpg"`,
      `"size": 1, "color": "sky"`,
      `"size": 1, "color": "red"`,
      `"size": 2, "color": "Red"`,
    ],
    choices: `"size", "color"`,
  )

  expect advice(family, [shop(`"image": {"need": "recommended"}`)])
    == ["Set image on D, E to any text: DE/D DE/E", "Set image on C to any text: DE/C"]
}

test "an option that brings another requirement isn't said to clear anything" {
  market = shop(`
    "fill": {"need": "required", "format": {"options": ["down", "wool", "kapok"]}},
    "source": {"need": "required", "when": [{"attribute": "fill", "is": ["down"]}]}
    `)

  expect advice(jackets("", [`"size": 1`]), [market])
    == [`Set the shared fill to "wool" or "kapok": DE/A`, `or Set the shared fill to "down":`]
}

test "a fix stays in its own market if it would block another, or replace a value that's accepted" {
  family = jackets("", [`"size": "M"`])
  us = shop(`"warning": {"need": "required", "when": [{"attribute": "hood"}]}`, "US")
  expect advice(family, [shop(`"hood": {"need": "required"}`), us])
    == ["Set the shared hood for DE to any text: DE/A"]
  expect advice(family, [shop(`"size": {"format": {"options": [38]}}`), us])
    == [`Set size on A for DE to "38": DE/A`]
}

test "one translation serves every market that can use it" {
  french = `"translations": {"fr": {"care": {"Wash": "Laver"}}}`
  markets = [
    shop(`"title": {"translation": "required", "max_length": 20}`, "FR", `"fr"`),
    shop(`"title": {"translation": "required", "max_length": 10}`, "CA", `"en", "fr-CA"`),
  ]

  expect advice(jackets(`"title": "Coat"`, [`"size": 1`], french), markets)
    == [`Translate title "Coat" into fr as any text, up to 10 characters: FR/A CA/A`]
}

test "a category is chosen from the market's leaves" {
  family = jackets("", [`"size": 1`], `"markets": {"DE": {"category": "hats"}}`)
  expect advice(family, [shop("")])
    == [`Set the shared category for DE to "jackets" or "vests": DE/A`]
}

test "either twin can be relabeled, or the later one removed" {
  market = shop(`"size": {"format": {"options": [["S", "small"], "M", "L"]}}`)
  expect advice(jackets("", [`"size": "S"`, `"size": "small"`, `"size": "L"`]), [market]) == [
    `Set size on B to "M": DE/A DE/B`,
    `or Set size on A to "M": DE/A DE/B`,
    "or Remove B: DE/A",
  ]
}

test "a twin that another market lists isn't removed" {
  markets = [shop(`"size": {"format": {"options": [["S", "small"]]}}`), shop("", "US")]
  expect advice(jackets("", [`"size": "S"`, `"size": "small"`]), markets) == []
}

test "one new translation tells every pair of twins apart" {
  german = `"translations": {"de": {"color": {"Navy": "Blau", "Royal": "Blau"}}}`
  variants = [
    `"size": 1, "color": "Navy"`,
    `"size": 1, "color": "Royal"`,
    `"size": 2, "color": "Royal"`,
    `"size": 2, "color": "NAVY"`,
  ]

  family = jackets("", variants, german, `"size", "color"`)
  expect advice(family, [shop(`"color": {"translation": "required"}`)]) == [
    `Translate color "Navy" into de as any text, not already in use: DE/A DE/B DE/C DE/D`,
    `or Translate color "Royal" into de as any text, not already in use: DE/A DE/B DE/C DE/D`,
  ]
}

test "a new translation can't be another name for an option that's in use" {
  market = shop(`
    "size": {"format": {"options": [["S", "small"], "M", "L"]}, "translation": "recommended"}
    `)

  expect advice(jackets("", [`"size": "Small"`, `"size": "M"`]), [market])[1]
    == `Translate size "M" into de as any text, not already in use, other than "S": DE/B`
}

test "outsiders move together, and one that would still be blocked isn't said to be cleared" {
  family =
    jackets("", [`"size": 1`, `"size": 2`, `"size": 3, "category": "vests"`, `"category": "vests"`])

  expect advice(family, [shop("")])[..2]
    == ["Move C, D to a separate listing: DE/C", `or Set category on C, D to "jackets": DE/C`]
}

test "an identifier is asked for one variant at a time" {
  market = shop(`"ean": {"need": "required", "consistency": "distinct"}`)
  expect advice(jackets("", [`"size": 1`, `"size": 2`]), [market])
    == ["Set ean on A to any text: DE/A", "Set ean on B to any text: DE/B"]
  expect advice(jackets(`"ean": 7`, [`"size": 1`, `"size": 2`]), [market])[0]
    == "Set ean on A to any text, not already in use: DE/A DE/B"
}

fn is_in_use(family: Family, markets: [Market], attribute: Str, entered: Value) -> Bool {
  var used = family.translations_of(attribute).map(translation => translation.translated)
  for market in markets {
    used += family.variants.filter_map((sku, _) => family.value(sku, market.code, attribute))
  }

  used.any(other => means_the_same(other, entered))
}

fn means_the_same(first: Value, second: Value) -> Bool {
  first.key == second.key or (first.measure is not none and first.measure == second.measure)
}

// Returns edits that a seller might make on reading the action.
fn ways_to_follow(action: Action, family: Family, markets: [Market]) -> List<Change> {
  match action {
    :split(skus) => [:split(skus)]
    :remove(skus) => [:remove(skus)]
    :choose(slot, values) => values.map(chosen => Change.set(slot, chosen))
    :enter(slot, open) => {
      var texts: List<Text> = ["new", "something new", "7", "-3.5", "3 oz", "1 kg", "alike"]
      var changes = List<Change>()
      for word in Word.all.filter(known => known.field.name == slot.attribute()) {
        texts.push(word.text)
      }

      for entered in texts.map(text => value(text)) {
        if open.range is some(range)
            and not (entered.measure is some(amount) and range.has(amount)) {
          continue
        }

        if open.max_length is some(limit) and entered.length() > limit { continue }
        if open.must_be_new and is_in_use(family, markets, slot.attribute(), entered) { continue }
        if open.except.any(other => means_the_same(other, entered)) { continue }
        changes.push(:set(slot, entered))
      }

      changes
    }
  }
}

fn statuses(families: [Family], markets: [Market]) -> Map<(MarketCode, Sku), Status> {
  var found = Map<(MarketCode, Sku), Status>()
  for judgment in families.flat_map(family => judge(family, markets)) {
    for verdict in judgment.verdicts { found[(judgment.market, verdict.sku)] = verdict.status() }
  }

  found
}

fn check_promises(seed: u64) {
  world = World.draw(seed)
  (family, markets) = (world.family(), world.markets())
  before = statuses([family], markets)
  for proposal in propose_fixes(Survey.new(family, markets)).flat_map(fix => fix.alternatives) {
    promised = proposal.outcome
      .filter(impact => impact.effect == :cleared)
      .map(impact => (impact.market, impact.sku))
    changes = ways_to_follow(proposal.action, family, markets)
    expect not changes.is_empty()
    for change in changes {
      after = statuses(apply(family, change), markets)
      expect before.keys().filter(key => before[key] != :ready and after.get(key) == :ready)
        == promised
      expect before.all((key, status) => Int(after.get(key) else :blocked) >= Int(status))
      expect preview(family, markets, change) == proposal.outcome
    }
  }
}

test "any way of following a fix clears just what it says, and harms nothing" (seed: u64) {
  check_promises(seed)
}
