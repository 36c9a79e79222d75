// A seller's family of variants, and how its overrides are resolved.
import ./chart { Charts, Column, Row, RowName, RowSources }
import ./language { Language }
import ./value { Value }

pub type Sku = Text
pub type Attribute = Text
pub type MarketCode = Text

// A variant's category is a detail like any other, so it can be shared and overridden.
pub const category_attribute = "category"

// An entry that's none withdraws the value that would have been inherited.
pub type Details = Map<Attribute, Value?>

// The details of one variant, or those that all variants share.
pub data Layer { everywhere: Details = Map(), by_market: Map<MarketCode, Details> = Map() }

fn Layer.values_of(self, attribute: Str) -> List<Value> {
  var values = @by_market.filter_map((_, details) => try details.get(attribute))
  if @everywhere.get(attribute) is some(some(value)) { values.push(value) }
  values
}

// Where a detail was given. Each place overrides the ones above it.
pub table Origin    | is_shared: Bool | is_local: Bool {
  family            | true            | false
  family_in_market  | true            | true
  row               | false           | false
  row_in_market     | false           | true
  variant           | false           | false
  conversion        | false           | true
  variant_in_market | false           | true
}

pub data Translation { original: Value, translated: Value }

// One attribute's translations into one language, by the key of the original. Since it's the text
// that's translated, a variant that overrides a text never inherits the old one's translation.
pub type Glossary = Map<Text, Translation>

// One language's glossaries.
pub type Phrasebook = Map<Attribute, Glossary>

pub type Phrasebooks = Frozen<Map<Language, Phrasebook>>

pub data Family {
  name: Text,
  language: Language,
  choices: List<Attribute>,  // A buyer picks a variant by these.
  shared: Layer = Layer {},
  charts: Frozen<Charts> = Frozen.of(Map()),
  variants: Map<Sku, Layer>,
  phrasebooks: Phrasebooks = Frozen.of(Map()),
}

// The places that one variant can get its details from, in one market.
pub data Sources {
  family: read Details,
  family_in_market: read Details?,
  charts: List<RowSources>,
  variant: read Details,
  variant_in_market: read Details?,
}

// Returns the value by which a variant picks its row of a choice's chart, in every market.
pub fn Family.picked(self, sku: Str, choice: Str) -> Value? {
  require @variants.has(sku)

  if @variants[sku].everywhere.get(choice) is some(entry) { return entry }
  try @shared.everywhere.get(choice)
}

pub fn Family.takes(self, sku: Str, row: RowName) -> Bool {
  require @variants.has(sku)

  @picked(sku, row.choice)?.key == row.value.key
}

pub fn Family.converts(self, choice: Str, market: Str) -> Bool {
  @charts.get(choice) is some(chart) and chart.converts(choice, market)
}

// Returns the choice whose chart is for this attribute, or mentions it.
pub fn Family.charted_by(self, attribute: Str) -> Attribute? {
  for choice, chart in @charts {
    if choice == attribute or chart.mentions(attribute) { return choice }
  }

  none
}

pub fn Family.row_sources(self, sku: Str, choice: Str, market: Str) -> RowSources? {
  require @variants.has(sku)

  claim if result is some(found) { found.choice == choice }
  claim if @choices.has(choice) {
    (result?.is_converted == true) == @is_converted(choice, market)
  }

  claim (result?.row_in_market?.get(choice) else none) == @conversion(sku, choice, market)
  claim every attribute: Attribute {
    @row_entry(sku, choice, market, attribute)
      == if result is some(found) { found.entry(attribute) } else { none }
  }

  (try @charts.get(choice)).sources(choice, @picked(sku, choice), market)
}

pub fn Family.sources(self, sku: Str, market: Str) -> Sources {
  require @variants.has(sku)

  claim identical(result.family, @shared.everywhere)
    and identical(result.family_in_market, @shared.by_market.get(market))
    and identical(result.variant, @variants[sku].everywhere)
    and identical(result.variant_in_market, @variants[sku].by_market.get(market))
  claim identical(result.charts, @choices.filter_map(choice => @row_sources(sku, choice, market)))

  own = @variants[sku]
  var charts = List<RowSources>()
  if not @charts.is_empty() {
    for choice in @choices { charts.push(@row_sources(sku, choice, market) else continue) }
  }

  Sources {
    family: @shared.everywhere,
    family_in_market: @shared.by_market.get(market),
    charts,
    variant: own.everywhere,
    variant_in_market: own.by_market.get(market),
  }
}

// Returns the most specific place that mentions the attribute, and what it says. A chart that
// converts the attribute always has a say, so that nothing unconverted shows through.
fn Sources.entry(self, attribute: Str) -> (Origin, Value?)? {
  if @variant_in_market?.get(attribute) is some(entry) { return (:variant_in_market, entry) }
  if @charts.first_where(chart => chart.is_converted and chart.choice == attribute) is some(chart) {
    return (:conversion, chart.row_in_market?.get(attribute) else none)
  }

  if @variant.get(attribute) is some(entry) { return (:variant, entry) }
  for chart in @charts {
    if chart.row_in_market?.get(attribute) is some(entry) { return (:row_in_market, entry) }
    if chart.row?.get(attribute) is some(entry) { return (:row, entry) }
  }

  if @family_in_market?.get(attribute) is some(entry) { return (:family_in_market, entry) }
  (:family, try @family.get(attribute))
}

pub fn Sources.value(self, attribute: Str) -> Value? {
  claim if @variant_in_market?.get(attribute) is some(entry) {
    result == entry
  } else if any chart in @charts { chart.is_converted and chart.choice == attribute } {
    any chart in @charts {
      chart.choice == attribute and result == (chart.row_in_market?.get(attribute) else none)
    }
  } else if @variant.get(attribute) is some(entry) {
    result == entry
  } else if any chart in @charts { chart.entry(attribute) is not none } {
    any chart in @charts { chart.entry(attribute) is some(entry) and result == entry }
  } else if @family_in_market?.get(attribute) is some(entry) {
    result == entry
  } else {
    result == (@family.get(attribute) else none)
  }

  (try @entry(attribute)).1
}

pub fn Family.origin(self, sku: Str, market: Str, attribute: Str) -> Origin? {
  require @variants.has(sku)

  (try @sources(sku, market).entry(attribute)).0
}

// Whether any row of the choice's chart, used or not, mentions the choice for the market.
pub spec fn Family.is_converted(self, choice: Str, market: Str) -> Bool {
  @choices.has(choice)
    and @charts.get(choice) is some(chart)
    and any _, row in chart.rows { row.mentions(Column { attribute: choice, market }) }
}

// Returns the row for the value in the variant's own details, or else in the family's.
spec fn Family.row_of(self, sku: Str, choice: Str) -> Row? {
  own = (try @variants.get(sku)).everywhere
  entry = try if own.has(choice) { own.get(choice) } else { @shared.everywhere.get(choice) }
  (try @charts.get(choice)).rows.get((try entry).key)
}

pub spec fn Family.conversion(self, sku: Str, choice: Str, market: Str) -> Value? {
  try @row_of(sku, choice)?.layer.by_market.get(market)?.get(choice)
}

// Returns what the variant's row of a choice's chart says, or none if it doesn't mention the
// attribute.
spec fn Family.row_entry(self, sku: Str, choice: Str, market: Str, attribute: Str) -> Value?? {
  layer = (try @row_of(sku, choice)).layer
  local = layer.by_market.get(market)?.get(attribute)
  if local is none { layer.everywhere.get(attribute) } else { local }
}

pub fn Family.value(self, sku: Str, market: Str, attribute: Str) -> Value? {
  require @variants.has(sku)

  // The most specific entry decides, even if it withdraws the value.
  claim if @variants[sku].by_market.get(market)?.get(attribute) is some(entry) {
    result == entry
  } else if @is_converted(attribute, market) {
    result == @conversion(sku, attribute, market)
  } else if @variants[sku].everywhere.get(attribute) is some(entry) {
    result == entry
  } else if any choice in @choices { @row_entry(sku, choice, market, attribute) is not none } {
    any choice in @choices {
      @row_entry(sku, choice, market, attribute) is some(entry) and result == entry
    }
  } else if @shared.by_market.get(market)?.get(attribute) is some(entry) {
    result == entry
  } else if @shared.everywhere.get(attribute) is some(entry) {
    result == entry
  } else {
    result is none
  }

  @sources(sku, market).value(attribute)
}

// Returns each value that's given for the attribute, in any place and for any market.
pub fn Family.values_of(self, attribute: Str) -> List<Value> {
  var values = @shared.values_of(attribute)
  for _, layer in @variants { values.append(layer.values_of(attribute)) }
  for choice, chart in @charts {
    for _, row in chart.rows {
      values.append(row.layer.values_of(attribute))
      if choice == attribute { values.push(row.name) }
    }
  }

  values
}

pub fn Family.translations_of(self, attribute: Str) -> List<Translation> {
  var translations = List<Translation>()
  for _, phrasebook in @phrasebooks {
    if phrasebook.get(attribute) is some(glossary) { translations.append(glossary.values()) }
  }

  translations
}

// Whether this has just these of the whole family's variants, and is otherwise the same.
pub spec fn Family.is_part_of(self, whole: Family, skus: [Sku]) -> Bool {
  @language == whole.language
    and @choices == whole.choices
    and identical(@shared, whole.shared)
    and identical(@charts, whole.charts)
    and identical(@phrasebooks, whole.phrasebooks)
    and every sku: Sku {
      identical(@variants.get(sku), if skus.has(sku) { whole.variants.get(sku) } else { none })
    }
}

// Returns a family with the same shared details and charts, and just these of the variants.
pub fn Family.only(self, skus: [Sku]) -> Family {
  claim result.is_part_of(self, skus)
  claim every sku in skus { @variants.has(sku) }
  claim if skus.all_distinct(sku => sku) { result.variants.keys() == skus }

  Family {
    name: @name,
    language: @language,
    choices: @choices,
    shared: @shared,
    charts: @charts,
    variants: Map.of(skus, sku => (sku, @variants[sku])),
    phrasebooks: @phrasebooks,
  }
}

// Returns the variants that aren't among these and those that are, both in the family's order.
pub fn Family.divide(self, skus: [Sku]) -> (List<Sku>, List<Sku>) {
  claim result.0 == @variants.keys().filter(sku => not skus.has(sku))
  claim result.1 == @variants.keys().filter(sku => skus.has(sku))

  named = Set.of(skus)
  (
    @variants.keys().filter(sku => not named.has(sku)),
    @variants.keys().filter(sku => named.has(sku)),
  )
}
