// Makes up a value that nobody has named, to be tried in place of all those that fit a description.
import ./measure { Measure, Notation, Range }
import ./value { Value }

pub fn as_value(text: Str) -> Value {
  Value.read(text, :decimal_point) else panic("a sample isn't blank")
}

// Returns a single private-use character, which is short enough for any length limit.
pub fn sample_text(avoided: [Value]) -> Value? {
  keys = Set.of(avoided.map(value => value.key))
  for code in 0xF0000..0xFFFFE {
    sample = as_value("{Char.of(u32(code)) else panic("these are all characters")}")
    if not keys.has(sample.key) { return sample }
  }

  none
}

fn is_unused_amount(sample: Value, range: Range, avoided: [Value]) -> Bool {
  sample.measure is some(amount)
    and range.has(amount)
    and not avoided.any(value => value.measure == amount)
}

// Takes ever smaller steps from an end of the range, which has to hold more than one amount.
pub fn sample_measure(range: Range, avoided: [Value], notation: Notation) -> Value {
  start = range.min else range.max else Measure.zero(range.dimension)
  direction = if range.min is none and range.max is not none { -1 } else { 1 }
  var places: Size = 0
  loop {
    sample = as_value(start.nudged(direction, places).text_in(notation))
    if is_unused_amount(sample, range, avoided) { return sample }
    places += 1
  }
}

// A sample that's too long may fit without its space, or as a small number of some other unit.
pub fn short_measure(range: Range, avoided: [Value], limit: Int, notation: Notation) -> Value? {
  nearest = as_value(sample_measure(range, avoided, notation).text.replace(" ", ""))
  if nearest.length() <= limit { return nearest }

  for count in 1..100 {
    for symbol in range.dimension.symbols() {
      sample = as_value("{count}{symbol}")
      if sample.length() <= limit and is_unused_amount(sample, range, avoided) { return sample }
    }
  }

  none
}
