fn key(text: Str) -> Text? { Value.read(text)?.key }

test "case, spacing, width, invisible marks and units don't tell values apart" {
  expect key(each("Navy Blue", " NAVY\u{a0} blue\n", "Ｎａｖｙ blue", "Na\u{200b}vy blue"))
    == "navy blue"
  expect key("Weiß") == key("WEISS") and key("e\u{301}cru") == key("Écru")
  expect key("12 IN") == key("30.48cm")
}

test "accents and the digits of a label do" {
  expect key("rose") != key("rosé") and key("0") != key("00")
}

test "blank text is no value" {
  expect Value.read(each("", " \t", "\u{3000}\u{200b}")) is none
}

test "a value's text reads back" (text: Text) {
  if Value.read(text) is some(value) { expect Value.read(value.text) == value }
}

expect Value.read(" e\u{301}cru ")?.length() == 4
