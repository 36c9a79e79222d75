// An attribute's value as someone wrote it, with the normalized forms that it's compared by.
import unicode
import ./folding { fold }
import ./fractions { with_decimals }
import ./measure { Measure, Notation, clarified, unclear_key }

pub type Value {
  pub readonly text: Text,  // This is trimmed, and never blank.
  pub readonly key: Text,   // Two spellings of one value have the same key.
  pub readonly measure: Measure?,
  pub readonly is_unclear: Bool = false,  // It's an amount that can be read in two ways.
}

// What reads as an amount may be a label. Dress sizes 0 and 00 are different, so a number with no
// unit keeps its digits. So are gauges 0G and 00G, so an amount of nothing keeps its zeros.
fn amount_key(amount: Measure, written: Str) -> Text {
  if amount.dimension == :number { return written.replace(",", ".") }
  zeros = written.skip(0, "0")
  if zeros > 1 and amount == Measure.zero(amount.dimension) {
    return "{written[..zeros]} {amount.dimension.base_unit}"
  }

  amount.text()
}

// Returns none if the text is blank.
pub fn Value.read(text: Str, notation: Notation) -> Value? {
  folded = fold(text)
  if folded.is_empty() { return none }
  if unclear_key(folded, notation) is some(key) {
    return Value { text: unicode.trim(text), key, measure: none, is_unclear: true }
  }

  plain = with_decimals(folded)
  measure = Measure.read(plain)
  key = if measure is some(amount) { amount_key(amount, plain) } else { plain }
  Value { text: unicode.trim(text), key, measure }
}

// Returns a market's value, and then what a family makes of the same text if it finds it unclear.
pub fn Value.with_unclear_reading(self) -> List<Value> {
  if @measure is not none and Value.read(@text, :unknown) is some(copied) and copied.is_unclear {
    [self, copied]
  } else {
    [self]
  }
}

// Returns the value in words that mean just that in this notation, or none if it's unclear itself.
pub fn Value.written_in(self, notation: Notation) -> Value? {
  if @is_unclear { return none }
  if @measure is none { return self }
  folded = fold(@text)
  if unclear_key(folded, notation) is none { return self }
  Value.read(clarified(folded, notation), notation)
}

// Counts the characters that a reader sees.
pub fn Value.length(self) -> Int { unicode.grapheme_count(@text) }

// Returns the values as the seller would have to write them, without any that are unclear.
pub fn all_written_in(notation: Notation, values: [Value]) -> List<Value> {
  values.filter_map(value => value.written_in(notation))
}
