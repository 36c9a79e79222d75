fn key(text: Str) -> Text? { Value.read(text, :decimal_point)?.key }

test "case, spacing, width, invisible marks and units don't tell values apart" {
  expect key(each("Navy Blue", " NAVY\u{a0} blue\n", "Ｎａｖｙ blue", "Na\u{200b}vy blue"))
    == "navy blue"
  expect key("Weiß") == key("WEISS") and key("e\u{301}cru") == key("Écru")
  expect key("12 IN") == key("30.48cm")
}

// Each list has ways to write one unit, and the first is for a number that has none.
const unit_names: List<List<Text>> = [
  [""],
  ["in", " IN", " inches", "\"", "\u{ff02}", "”", "\u{2033}", "''"],
  ["cm", " Centimetres", "㎝"],
  ["kg", "\u{a0}KG", " kilograms"],
  ["l", " L", "ℓ", " litres"],
]

test "an amount has one key, however its point and its unit are written" (whole: u16, part: u8) {
  for names in unit_names {
    for point in [".", ",", "．", "，"] {
      written = names.map(name => key("{whole}{point}{part % 100}{name}"))
      expect written.all(found => found == key("{whole}.{part % 100}{names[0]}"))
    }
  }
}

test "a run of zeros is a label, whatever follows it, but other padding means nothing" {
  names = unit_names[each(0..unit_names.size)] + ["G", " mg", "P"]
  (one, other) = ("0".repeat(each(1..5)), "0".repeat(each(1..5)))
  for name in names {
    expect (key("{one}{name}") == key("{other}{name}")) == (one == other)
  }

  expect key("{one}G") == key("{one} g") and key("{one}5 kg") == key("{other}5000 g")
  expect key("{one}.5 kg") == key("500 g") and key("0mg") == key("0.0 g")
}

test "no character that can't be seen makes a value, or tells two apart" {
  for code in 0..0x110000 {
    unseen = Char.of(u32(code)) else continue
    if not unicode.is_default_ignorable(unseen) and unicode.category(unseen) != :control {
      continue
    }

    expect key("{unseen}") is none and key("{unseen}navy {unseen}blue{unseen}") == "navy blue"
    expect key("navy{unseen}blue") == if unseen.is_space() { "navy blue" } else { "navyblue" }
  }
}

test "accents and the digits of a label do" {
  expect key("rose") != key("rosé") and key("0") != key("00")
}

test "blank text is no value" {
  expect Value.read(each("", " \t", "\u{3000}\u{200b}"), :unknown) is none
}

test "a value's text reads back" (text: Text, notation: Notation) {
  if Value.read(text, notation) is some(value) { expect Value.read(value.text, notation) == value }
}

expect Value.read(" e\u{301}cru ", :unknown)?.length() == 4
