fn measure(text: Str) -> Measure { Measure.read(text) else panic("the test gives a measure") }

test "units convert exactly" {
  for (written, base) in [
    ("1 lb", "453.59237 g"),
    ("16oz", "453.59237 g"),
    ("0.80 kg", "800 g"),
    ("5 mg", "0.005 g"),
    ("12\"", "304.8 mm"),
    ("1 foot", "304.8 mm"),
    ("1 yd", "914.4 mm"),
    ("30,48 cm", "304.8 mm"),
    (".5 m", "500 mm"),
    ("0,750 l", "750 ml"),
    ("75 cl", "750 ml"),
    ("-0.50", "-0.5"),
    ("-0", "0"),
    ("99999999999999999999 kg", "99999999999999999999000 g"),
  ] {
    expect measure(written).text() == base
  }
}

test "unclear measures are refused" {
  text = each("", "kg", ".", "1,500 g", "1.2.3 g", "1,000.5 g", "-1 kg", "--1", "3 pints", "1e3")
  expect Measure.read(text) is none
}

test "a measure's text reads back" (whole: u32, fraction: u16, unit: Unit) {
  original = measure("{whole}.{fraction} {unit.spellings.cut(' ').0}")
  expect measure(original.text()) == original
}

test "a very long measure's text reads back" {
  original = measure("{"7".repeat(4999)} oz")
  expect measure(original.text()) == original
}

test "measures compare as their amounts do" (inches: u16, millimeters: u16) {
  expect measure("{inches} in").is_at_most(measure("{millimeters} mm"))
    == (Int(inches) * 254 <= Int(millimeters) * 10)
}

expect measure("1 kg").nudged(-1, 2) == measure("999.99 g")

fn grams(low: u8?, high: u8?) -> Range {
  Range {
    dimension: :mass,
    min: low.map(n => measure("{n} g")),
    max: high.map(n => measure("{n} g")),
  }
}

test "a range includes its ends, and only its own dimension" {
  expect grams(1, 2).has(measure(each("1 g", "2000 mg")))
  expect not grams(1, 2).has(measure(each("0.999 g", "2.001 g")))
  expect not grams(none, none).has(measure("1 ml"))
}

test "an overlap has what both ranges have" (a: (u8?, u8?), b: (u8?, u8?), amount: u8) {
  (first, second, mass) = (grams(a.0, a.1), grams(b.0, b.1), measure("{amount} g"))
  expect (first.overlap(second) is some(both) and both.has(mass))
    == (first.has(mass) and second.has(mass))
}
