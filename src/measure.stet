// Exact measures. Nothing is rounded, so "1 lb" equals "453.59237 g" and no other mass.
import big { Integer }
import json { Json }

pub table Dimension | base_unit: Str {
  number            | ""
  length            | "mm"
  mass              | "g"
  volume            | "ml"
}

pub Dimension is Json

// A unit is `factor` / 10^`places` of its dimension's base unit. Fluid ounces, pints and gallons
// are left out, since their sizes depend on the country. Unicode's inch sign normalizes to two
// primes.
table Unit   | dimension: Dimension | factor: Int    | places: Size | spellings: Str {
  count      | :number              | 1              | 0            | ""
  millimeter | :length              | 1              | 0            | "mm millimeter millimeters millimetre millimetres"
  centimeter | :length              | 10             | 0            | "cm centimeter centimeters centimetre centimetres"
  meter      | :length              | 1000           | 0            | "m meter meters metre metres"
  inch       | :length              | 254            | 1            | "in inch inches \" '' \u{2032}\u{2032}"
  foot       | :length              | 3048           | 1            | "ft foot feet"
  yard       | :length              | 9144           | 1            | "yd yard yards"
  milligram  | :mass                | 1              | 3            | "mg milligram milligrams"
  gram       | :mass                | 1              | 0            | "g gram grams"
  kilogram   | :mass                | 1000           | 0            | "kg kilogram kilograms"
  ounce      | :mass                | 28_349_523_125 | 9            | "oz ounce ounces"
  pound      | :mass                | 45_359_237     | 5            | "lb lbs pound pounds"
  milliliter | :volume              | 1              | 0            | "ml milliliter milliliters millilitre millilitres"
  centiliter | :volume              | 10             | 0            | "cl centiliter centiliters centilitre centilitres"
  liter      | :volume              | 1000           | 0            | "l liter liters litre litres"
}

fn unit_named(spelling: Str) -> Unit? {
  if spelling.bytes.any(byte => byte.is_digit()) { return none }  // This spares a slow search.
  Unit.all.first_where(known => known.spellings.split(' ').has(spelling))
}

pub fn is_unit(spelling: Str) -> Bool {
  not spelling.is_empty() and unit_named(spelling) is not none
}

// Returns the shortest name of each of the dimension's units.
pub fn Dimension.symbols(self) -> List<Text> {
  Unit.all.filter(unit => unit.dimension == self).map(unit => "{unit.spellings.cut(' ').0}")
}

// This is `digits` / 10^`places` base units. It has no spare zeros, so `==` compares amounts.
pub type Measure { pub readonly dimension: Dimension, digits: Integer, places: Size }

fn reduced(dimension: Dimension, take digits: Integer, places: Size) -> Measure {
  var measure = Measure { dimension, digits, places }
  while measure.places > 0 {
    tenth = measure.digits.div_rem_truncated(Integer.from_int(10)) else panic("10 isn't zero")
    if not tenth.remainder.is_zero() { break }
    measure = Measure { dimension, digits: tenth.quotient, places: measure.places - 1 }
  }

  measure
}

pub fn Measure.zero(dimension: Dimension) -> Measure { reduced(dimension, Integer.from_int(0), 0) }

const number_bytes = ascii_set("0123456789.,")
const separators = ascii_set(".,")

// Splits text such as "1.5 kg" into what may be a number, and its unit.
fn split_amount(text: Str) -> (Str, Unit)? {
  number_end = text.skip(0, number_bytes)
  (text[..number_end], try unit_named(text[number_end..].trim()))
}

// Whether a writer's point is known to be decimal, or might separate thousands as a comma might.
pub type Notation = decimal_point | unknown

// Whether the amount is a thousand times larger to some readers than to others.
fn has_two_readings(number: Str, unit: Unit, notation: Notation) -> Bool {
  (whole, rest) = number.cut_in(separators)
  unit != :count
    and (notation == :unknown or number.has(','))
    and 1 <= whole.size <= 3
    and not whole.starts_with("0")
    and rest is some(decimals)
    and decimals.size == 3
    and decimals.bytes.all(byte => byte.is_digit())
}

// Returns a key for lower-case text that's an unclear amount, or none for any other text. The unit
// is written out, so that this is never a measure's text.
pub fn unclear_key(text: Str, notation: Notation) -> Text? {
  (number, unit) = try split_amount(text)
  if has_two_readings(number, unit, notation) { "{number} {unit}" } else { none }
}

// Rewrites a measure that has a decimal point, if it would be unclear in this notation.
pub fn clarified(text: Str, notation: Notation) -> Text {
  (number, unit) = split_amount(text) else return text
  if not has_two_readings(number, unit, notation) { return text }
  digits = if number.ends_with("0") { number.without_trailing_zeros() } else { "{number}0" }
  "{digits}{text[number.size..]}"
}

// Returns a number's digits, and how many of them follow its decimal point or comma.
fn read_decimal(number: Str, unit: Unit) -> (Integer, Size)? {
  (whole, rest) = if number.has(',') { number.cut(',') } else { number.cut('.') }
  fraction = rest else ""

  // A plain "1,500" isn't called unclear, since it may be a label, but nor is it a number.
  if unit == :count and number.has(',') and fraction.size == 3 and whole != "0" { return none }

  digits = "{whole}{fraction}"
  (try Integer.parse_decimal(digits, max_digits: digits.size), fraction.size)
}

// Reads lower-case text such as "1.5 kg", "1,5kg" or "-10", in which a point is decimal. Only a
// plain number may be negative.
pub fn Measure.read(text: Str) -> Measure? {
  (number, unit) = try split_amount(text.trim_prefix("-"))
  if has_two_readings(number, unit, :decimal_point) { return none }

  (digits, places) = try read_decimal(number, unit)
  is_negative = text.starts_with("-")
  if is_negative and unit.dimension != :number { return none }

  factor = if is_negative { -unit.factor } else { unit.factor }
  reduced(unit.dimension, digits.mul_int(factor), places + unit.places)
}

// Returns the amount in units of 10^-`places`.
fn Measure.scaled(self, places: Size) -> Integer {
  require places >= @places

  @digits.mul(Integer.from_int(10).pow(places - @places))
}

pub fn Measure.is_at_most(self, other: Measure) -> Bool {
  places = max(@places, other.places)
  @dimension == other.dimension and @scaled(places).compare(other.scaled(places)) <= 0
}

// Adds `steps` / 10^`places` base units.
pub fn Measure.nudged(self, steps: Int, places: Size) -> Measure {
  step = Measure { dimension: @dimension, digits: Integer.from_int(steps), places }
  finest = max(@places, places)
  reduced(@dimension, @scaled(finest).add(step.scaled(finest)), finest)
}

// Each amount has just one text, which is in its base unit.
pub Measure is Shown {
  fn text(self) -> Text {
    var text = @digits.abs().decimal().pad_start(@places + 1, '0')
    if @places > 0 { text.insert(text.size - @places, ".") }
    if @digits.negative { text.insert(0, "-") }
    if @dimension != :number { text.add(" {@dimension.base_unit}") }
    text
  }
}

pub fn Measure.text_in(self, notation: Notation) -> Text { clarified(@text(), notation) }

// The measures of one dimension from `min` to `max`, including both.
pub data Range { dimension: Dimension, min: Measure? = none, max: Measure? = none }

pub fn Range.has(self, measure: Measure) -> Bool {
  if @min is some(low) and not low.is_at_most(measure) { return false }
  if @max is some(high) and not measure.is_at_most(high) { return false }
  measure.dimension == @dimension
}

// Returns the measures that are in both ranges, or none if there aren't any.
pub fn Range.overlap(self, other: Range) -> Range? {
  if @dimension != other.dimension { return none }

  var both = copy self
  if other.min is some(low) and (@min else low).is_at_most(low) { both.min = low }
  if other.max is some(high) and high.is_at_most(@max else high) { both.max = high }
  if both.min is some(low) and not both.has(low) { return none }
  both
}

// Returns the range's amount if it has just one. Only a plain number can be below zero.
pub fn Range.only_amount(self) -> Measure? {
  lowest = if @dimension == :number { try @min } else { @min else Measure.zero(@dimension) }
  if @max == lowest { lowest } else { none }
}
