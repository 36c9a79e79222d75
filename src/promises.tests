// Follows each fix in every way that a seller might, and judges the result afresh.
import ./candidates { OpenValue }
import ./change { Change, apply }
import ./family { Family, MarketCode, Sku }
import ./finding { Status }
import ./fixes { Action }
import ./judge { judge }
import ./market { Market }
import ./outcome { preview }
import ./readiness { assess }
import ./requirement { Format }
import ./samples { charted, jackets, shop }
import ./value { Value }
import ./wording { instruction }
import ./worlds { Word, World, has_two_readings }

// One attribute of a family, in all of its markets.
data Subject { family: read Family, markets: [Market], attribute: Str }

fn Subject.formats(self) -> List<Format> {
  @markets
    .flat_map(market => market.categories.values())
    .filter_map(category => category.requirements.get(@attribute)?.format)
}

fn Subject.values_in_use(self) -> List<Value> {
  var used = @family.translations_of(@attribute).map(translation => translation.translated)
  for market in @markets {
    used += @family.variants.filter_map((sku, _) => @family.value(sku, market.code, @attribute))
  }

  if @family.charts.get(@attribute) is some(chart) { used += chart.rows.map((_, row) => row.name) }
  used
}

// Returns every text that means something to the family or a market, and others at the very edges
// of the description.
fn Subject.values_to_try(self, open: OpenValue) -> List<Value> {
  var texts: List<Text> = ["n", "something new", "\u{F0000}", "-3.5", "7", "02.0", "3 oz", "1000 G"]
  texts += ["7g", "0.7kg"]  // These fit a short length limit.
  texts += Word.all
    .filter(word => word.field.name == @attribute)
    .map(word => word.text.upper_ascii())
  texts += @values_in_use().map(used => used.text)
  for format in @formats() {
    if format is :options(spellings) {
      texts += spellings.map((_, spelling) => spelling.written.text)
    }
  }

  if open.max_length is some(limit) { texts.push("e\u{301}".repeat(limit)) }
  if open.range?.min is some(low) {
    texts += [low, low.nudged(1, 3)].map(edge => edge.text_in(open.notation))
  }

  if open.range?.max is some(high) {
    texts += [high, high.nudged(-1, 3)].map(edge => edge.text_in(open.notation))
  }

  Set.of(texts).map(text => samples.value(text, @family.language.notation()))
}

// Reads the description as generously as a seller could. So an option's alias is a value of its
// own, and 02 is the same as 2 only where some market takes the attribute as a number.
fn Subject.fitting(self, open: OpenValue, values: [Value]) -> List<Value> {
  avoided = if open.must_be_new { open.except + @values_in_use() } else { open.except }
  is_number = @formats().any(format => format is :measure(range) and range.dimension == :number)
  values.filter(entered => {
    if entered.is_unclear { return false }
    if open.range is some(range) and not (entered.measure is some(amount) and range.has(amount)) {
      return false
    }

    if open.max_length is some(limit) and entered.length() > limit { return false }
    avoided.all(
      other => other.key != entered.key
        and not (is_number and other.measure is not none and other.measure == entered.measure)
    )
  })
}

// Returns edits that a seller might make on reading the action.
fn ways_to_follow(action: Action, family: Family, markets: [Market]) -> List<Change> {
  match action {
    :split(skus) => [:split(skus)]
    :remove(skus) => [:remove(skus)]
    :choose(slot, values, _) =>
      values.map(chosen => Change.set(slot, samples.value(chosen.text, family.language.notation())))
    :enter(slot, open) => {
      subject = Subject { family, markets, attribute: slot.attribute() }
      subject.fitting(open, subject.values_to_try(open)).map(entered => Change.set(slot, entered))
    }
  }
}

fn statuses(families: [Family], markets: [Market]) -> Map<(MarketCode, Sku), Status> {
  var found = Map<(MarketCode, Sku), Status>()
  for judgment in families.flat_map(family => judge(family, markets)) {
    for verdict in judgment.verdicts { found[(judgment.market, verdict.sku)] = verdict.status() }
  }

  found
}

pub fn check_promises(family: Family, markets: [Market]) {
  before = statuses([family], markets)
  for proposal in assess(family, markets).fixes.flat_map(fix => fix.alternatives) {
    promised = proposal.outcome
      .filter(impact => impact.effect == :cleared)
      .map(impact => (impact.market, impact.sku))
    changes = ways_to_follow(proposal.action, family, markets)
    expect not changes.is_empty()
    for change in changes {
      after = statuses(apply(family, change), markets)
      expect before.keys().filter(key => before[key] != :ready and after.get(key) == :ready)
        == promised
      expect before.all((key, status) => Int(after.get(key) else :blocked) >= Int(status))
      expect preview(family, markets, change) == proposal.outcome
    }
  }
}

test "any way of following a fix clears just what it says, and harms nothing" (seed: u64) {
  set_time_limit(120s)
  world = World.draw_each(seed)
  check_promises(world.family(), world.markets())
}

test "fixes keep their promises on many charted worlds, since moves between rows are rare" {
  set_time_limit(120s)
  world = World.draw_charted(u64(each(0..300)))
  check_promises(world.family(), world.markets())
}

test "fixes keep their promises if leaving a row brings a category that asks more of the choice" {
  chart =
    `"size": {"M": {"details": {"category": "vests"}}, "L": {"details": {"category": "vests"}}}`
  size = each(`{"max_length": 2}`, `{"format": {"options": ["S"]}}`)
  check_promises(charted(chart, ["M", "M"]), [shop("", for_jackets: `"size": ` + size)])
}

test "fixes keep their promises for a mass that has to be written briefly" {
  market = shop(`
    "weight": {"need": "required", "max_length": 5, "format": {"measure": "mass", "min": "1 lb"}}
    `)

  check_promises(jackets("", [`"size": 1`]), [market])
}

// Random worlds seldom line these up, so every combination is tried.
test "fixes keep their promises for choices that are written as aliases, translated or not" {
  set_time_limit(120s)
  (first, second) = (each("S", "Small"), each("petite", "M", "Medium"))
  translation = each("", `"S": "M"`, `"Small": "Klein"`, `"Small": "medium"`, `"M": "petite"`)
  glossary = "\"translations\": \{\"{each("de", "de-AT")}\": \{\"size\": \{{translation}\}\}\}"
  family = jackets("", ["\"size\": \"{first}\"", "\"size\": \"{second}\""], glossary)
  format = `{"options": [["S", "small", "petite"], ["M", "medium"], ["L", "large"]]}`
  size =
    "\"size\": \{\"format\": {format}, \"translation\": \"{each("recommended", "required")}\"\}"
  check_promises(family, [shop(size), shop(size, "AT", `"de-AT", "en"`)])
}

test "fixes keep their promises for amounts with three decimals, and write none unclearly" {
  (language, attribute) = (each("en", "de"), each("size", "weight"))
  format = each(
    `"text"`,
    `{"options": ["1.500 g", "2,500 g", ["3.125 g", "0.003125 kg"], "7 g"]}`,
    `{"measure": "mass", "min": "1.125 g", "max": "1.125 g"}`,
    `{"measure": "mass", "min": "1.125 g", "max": "1.135 g"}`,
    `{"measure": "mass", "min": "1 g", "max": "1.005 g"}`,
  )

  market = shop("""
    "{attribute}": \{"need": "required", "format": {format}, "consistency": "{each("free", "same")}"\},
    "note": \{"need": "required", "when": [\{"attribute": "{attribute}", "is": ["1.125 g", "2,500 g"]\}]\}
    """)

  other = "\"{attribute}\": \"{each("7 g", "1.500 g", "2,500 g")}\""
  variants = if attribute == "size" { ["", other] } else { [`"size": 1`, "\"size\": 2, {other}"] }
  family = jackets("", variants, language: language)
  for proposal in assess(family, [market]).fixes.flat_map(fix => fix.alternatives) {
    words = instruction(proposal.action).replace("\"", "").words().list()
    for i in 1..words.size {
      expect not has_two_readings("{words[i - 1]} {words[i].trim_suffix(",")}", language)
    }
  }

  check_promises(family, [market])
}
