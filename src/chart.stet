// A chart gives details, and conversions for other markets, by the value of one choice.
import error
import ./family { Attribute, Details, Layer, MarketCode }
import ./value { Value }

pub data Row { name: Value, layer: Layer = Layer {} }

// Names a row, which may not exist yet.
pub data RowName { choice: Attribute, value: Value }

// Something that a row mentions, even if it only withdraws it.
pub data Column {
  attribute: Attribute,
  market: MarketCode? = none,  // With none, it's for every market.
}

pub spec fn Row.mentions(self, column: Column) -> Bool {
  market = column.market else return @layer.everywhere.has(column.attribute)
  @layer.by_market.get(market) is some(details) and details.has(column.attribute)
}

pub fn Row.columns(self) -> List<Column> {
  claim every column: Column { result.has(column) == @mentions(column) }

  var columns = @layer.everywhere.keys().map(attribute => Column { attribute })
  for market, details in @layer.by_market {
    invariant every column: Column {
      columns.has(column)
        == (@mentions(column) and not (column.market is some(code) and _rest.has(code)))
    }

    columns.append(details.keys().map(attribute => Column { attribute, market }))
  }

  columns
}

pub type Chart {
  pub readonly rows: Map<Text, Row>,  // These are by the key of their name.
  columns: Set<Column>,
}
  claim every column: Column {
    @columns.has(column) == any _, row in @rows { row.mentions(column) }
  }

pub fn Chart.new(take rows: Map<Text, Row>) -> Chart {
  claim identical(result.rows, old rows)

  var columns = Set<Column>()
  for _, row in rows {
    invariant every column: Column {
      columns.has(column) == any key, done in rows { not _rest.has(key) and done.mentions(column) }
    }

    columns.extend(row.columns())
  }

  Chart { rows, columns }
}

pub fn Chart.mentions(self, attribute: Str) -> Bool {
  @columns.any(column => column.attribute == attribute)
}

// Whether any row mentions the chart's own choice for the market.
pub fn Chart.converts(self, choice: Str, market: Str) -> Bool {
  @columns.has(Column { attribute: choice, market })
}

// What one chart says about one variant in one market.
pub data RowSources {
  choice: Str,
  is_converted: Bool,  // The chart converts for the market, even if the variant has no row.
  row: read Details? = none,
  row_in_market: read Details? = none,
}

// Returns what the row says, or none if it doesn't mention the attribute.
pub spec fn RowSources.entry(self, attribute: Str) -> Value?? {
  local = @row_in_market?.get(attribute)
  if local is none { @row?.get(attribute) } else { local }
}

// `picked` is the value by which the variant picks its row. Returns none if the chart has nothing
// to say, so that an empty row or chart is just like a missing one.
pub fn Chart.sources(self, choice: Str, picked: Value?, market: Str) -> RowSources? {
  from self, choice

  var sources = RowSources { choice, is_converted: @converts(choice, market) }
  if picked is some(name) and @rows.get(name.key) is some(row) {
    if not row.layer.everywhere.is_empty() { sources.row = row.layer.everywhere }
    sources.row_in_market = row.layer.by_market.get(market)
  }

  is_silent = sources.row is none and sources.row_in_market is none and not sources.is_converted
  if is_silent { none } else { sources }
}

// A family's charts, by choice.
pub type Charts = Map<Attribute, Chart>

pub table ChartFault | message: error.Sentence {
  not_a_choice       | "isn't one of the family's choices"
  other_choice       | "is another choice, which a row can't mention"
  own_choice         | "is the chart's own choice, which a row can give only for a market"
  in_two_charts      | "is also mentioned in another chart"
}

// Returns why the chart for this choice can't have the column, if it can't.
pub fn column_fault(
  charts: Charts,
  choices: [Attribute],
  choice: Str,
  column: Column,
) -> ChartFault? {
  attribute = column.attribute
  if not choices.has(choice) { return :not_a_choice }
  if attribute == choice {
    return if column.market is none { :own_choice } else { none }
  }

  if choices.has(attribute) { return :other_choice }
  if charts.any((other, chart) => other != choice and chart.mentions(attribute)) {
    return :in_two_charts
  }

  none
}
