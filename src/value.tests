fn key(text: Str) -> Text? { Value.read(text, :decimal_point)?.key }

test "case, spacing, width, invisible marks and units don't tell values apart" {
  expect key(each("Navy Blue", " NAVY\u{a0} blue\n", "Ｎａｖｙ blue", "Na\u{200b}vy blue"))
    == "navy blue"
  expect key("Weiß") == key("WEISS") and key("e\u{301}cru") == key("Écru")
  expect key("12 IN") == key("30.48cm")
}

// Each list has ways to write one unit, and the first is for a number that has none.
const unit_names: List<List<Text>> = [
  [""],
  ["in", " IN", " inches", "\"", "\u{ff02}", "”", "\u{2033}", "''"],
  ["cm", " Centimetres", "㎝"],
  ["kg", "\u{a0}KG", " kilograms"],
  ["l", " L", "ℓ", " litres"],
]

test "an amount has one key, however its point and its unit are written" (whole: u16, part: u8) {
  for names in unit_names {
    for point in [".", ",", "．", "，"] {
      written = names.map(name => key("{whole}{point}{part % 100}{name}"))
      expect written.all(found => found == key("{whole}.{part % 100}{names[0]}"))
    }
  }
}

// Returns ways to write a fraction after a whole number, which may be empty.
fn fraction_spellings(whole: Str, above: Int, below: Int) -> List<Text> {
  raised = "{above}".chars.map(digit => "⁰¹²³⁴⁵⁶⁷⁸⁹".char_list()[Int(digit) - 48].text()).join("")
  lowered = "{below}".chars.map(digit => "₀₁₂₃₄₅₆₇₈₉".char_list()[Int(digit) - 48].text()).join("")
  var spellings: List<Text> = [
    "{whole} {above}/{below}",
    "{whole} {above}\u{2044}{below}",
    "{whole}{raised}\u{2044}{lowered}",
  ]
  for single in "¼½¾⅐⅑⅒⅓⅔⅕⅖⅗⅘⅙⅚⅛⅜⅝⅞".chars {
    if unicode.nfkc("{single}") == "{above}\u{2044}{below}" {
      spellings += ["{whole}{single}", "{whole} {single}"]
    }
  }

  spellings
}

test "a fraction is its decimal just if it's proper, in lowest terms, and of 2, 4, 8 or 16" {
  (whole, notation) = (each("", "1", "10", "1 000"), each(Notation.all))
  (before, after) = each(("", ""), ("", " in"), ("", "kg."), ("US ", " W"), ("7 x ", "x9"))
  for below in 1..=32 {
    for above in 0..=below + 1 {
      is_decimal = below is 2 | 4 | 8 | 16 and above < below and above.gcd(below) == 1
      decimal =
        ((F64(whole.replace(" ", "").to_int() else 0) + F64(above) / F64(below))).to_fixed(4)
      expected = key("{before}{decimal.without_trailing_zeros()}{after}")
      for written in fraction_spellings(whole, above, below) {
        expect (Value.read("{before}{written}{after}", notation)?.key == expected) == is_decimal
      }
    }
  }
}

test "a fraction is read as it is alone, whatever numbers stand beside it" {
  before = each("", "(", "S/", "9/", "7/", "1/2/", "9½/", "9\u{2044}", "9,", "9-", "8 oz./")
  after = each("", " oz.)", "/34", "/8", "/1/2", "/10½", "\u{2044}8", ",10", " 110 mm", " 100 000")
  for whole in ["", "8", "15", "1 000"] {
    for (above, below, decimals) in [(1, 2, "5"), (3, 4, "75"), (5, 8, "625"), (1, 16, "0625")] {
      expected = key("{before}{if whole == "" { "0" } else { whole }}.{decimals}{after}")
      for written in fraction_spellings(whole, above, below).map(text => text.trim()) {
        // Typed digits and slashes that run on are a label.
        runs_on = ["/", "\u{2044}", ","].any(
          mark => after.starts_with(mark) or (whole == "" and before.ends_with(mark))
        )
        if runs_on and written.contains("/") { continue }

        // This is two typed fractions, as in "7/8 1/2".
        if before == "7/" and written.starts_with("8 {above}/") {
          expect key("{before}{written}{after}") == key("0.875 0.{decimals}{after}")
        } else {
          expect key("{before}{written}{after}") == expected
        }
      }
    }
  }
}

test "a space after a fraction never separates thousands, though one after a label may" {
  fraction = each("½", "10⅛", "10 1/2", "3/16", "42⅔", "⅒")
  expect key("{fraction} 110 mm") == "{key(fraction) else ""} 110 mm"
  expect key("{fraction} 100 000 g") == key("{fraction} 100000 g")
  expect key("500/2 000 g") == key("500/2000 g")
}

test "a slash among other digits is no fraction" {
  (written, decimal) = each(
    ("101/2", "100.5"),
    ("1/2/3", "0.5/3"),
    ("3/1/2", "3/0.5"),
    ("1/2.5", "0.5.5"),
    ("1.1/2", "1.0.5"),
    ("01/2", "0.5"),
    ("1⅙", "11\u{2044}6"),
    ("1.5 1/2", "1.5.5"),
  )

  expect key(written) != key(decimal)
}

test "any space may separate thousands, and any unit may end in a point" (amount: u32) {
  for names in unit_names {
    for name in names {
      for space in [" ", "\u{a0}", "\u{2009}", "\u{202f}"] {
        grouped = Int(amount).with_commas().replace(",", space)
        expect key("{grouped}{name}") == key("{amount}{name}")
        expect key("{grouped},25{name}") == key("{amount}.25{name}")
      }

      if name == "" { continue }
      expect key("{amount}{name}.") == key("{amount}{name}")
      expect key("2x{amount}{name}. box") == key("2x{amount}{name} box")
    }
  }
}

test "a unit's point counts for nothing before any mark, and another word's always counts" {
  (before, after) = each(("", ""), ("Small (", "Mint"), ("2x", "227 g"), ("", " 2 in.)"))
  for code in 0..0x10000 {
    mark = Char.of(u32(code)) else continue
    if not unicode.is_punctuation_or_symbol(mark) { continue }

    // Some symbols, such as ™, are another form of letters.
    if not unicode.nfkc("{mark}").chars.all(part => unicode.is_punctuation_or_symbol(part)) {
      continue
    }

    for amount in ["8 oz", "1 000g", "½ Inch"] {
      expect key("{before}{amount}.{mark}{after}") == key("{before}{amount}{mark}{after}")
    }

    expect key("{before}8 pcs.{mark}{after}") != key("{before}8 pcs{mark}{after}")
  }
}

test "a unit's point that joins it to a letter or a digit is kept" {
  written = each("8 oz.jar", "5 ft.3 in", "2 m.é")
  expect key(written) != key(written.replace(".", ""))
}

test "only a space between thousands joins digits, and only a unit's point is dropped" {
  written = each("10 20", "1 0000", "1234 567", "0 500", "1.5 000")
  expect key(written) != key(written.replace(" ", ""))
  expect key("No. 5") != key("No 5") and key("5 pcs.") != key("5 pcs") and key("m.") != key("m")
  expect Value.read("1,500 g.", :decimal_point)?.is_unclear == true
}

test "a typographer's mark is the plain one" {
  (marks, plain) = each(("‘’‚‛", "'"), ("“”„\u{201f}", "\""), ("–—", "-"))
  for mark in marks.chars {
    expect key("a{mark}b") == key("a{plain}b") and key("12{mark}") == key("12{plain}")
  }
}

test "x and × are alike between digits, however they're spaced, and nowhere else" {
  times = "{each("", " ")}{each("x", "X", "×")}{each("", "  ")}"
  expect key("1{times}2{times}30 cm") == key("1x2x30 cm")
  expect key("8½{times}¾") == key("8.5x0.75")
  expect key("2 x L") != key("2xL") and key("a×2") != key("ax2")
}

test "a run of zeros is a label, whatever follows it, but other padding means nothing" {
  names = unit_names[each(0..unit_names.size)] + ["G", " mg", "P"]
  (one, other) = ("0".repeat(each(1..5)), "0".repeat(each(1..5)))
  for name in names {
    expect (key("{one}{name}") == key("{other}{name}")) == (one == other)
  }

  expect key("{one}G") == key("{one} g") and key("{one}5 kg") == key("{other}5000 g")
  expect key("{one}.5 kg") == key("500 g") and key("0mg") == key("0.0 g")
}

test "no character that can't be seen makes a value, or tells two apart" {
  for code in 0..0x110000 {
    unseen = Char.of(u32(code)) else continue
    if not unicode.is_default_ignorable(unseen) and unicode.category(unseen) != :control {
      continue
    }

    expect key("{unseen}") is none and key("{unseen}navy {unseen}blue{unseen}") == "navy blue"
    expect key("navy{unseen}blue") == if unseen.is_space() { "navy blue" } else { "navyblue" }
  }
}

test "accents and the digits of a label tell values apart" {
  expect key("rose") != key("rosé") and key("0") != key("00")
}

test "blank text is no value" {
  expect Value.read(each("", " \t", "\u{3000}\u{200b}"), :unknown) is none
}

test "a value's text reads back" (text: Text, notation: Notation) {
  if Value.read(text, notation) is some(value) { expect Value.read(value.text, notation) == value }
}

expect Value.read(" e\u{301}cru ", :unknown)?.length() == 4
