import ./samples { tag }

test "a language serves its broader and narrower forms, but not its neighbors" {
  expect tag("zh-Hant-TW").fallbacks() == [tag("zh-hant-tw"), tag("zh-hant"), tag("zh")]
  expect tag("en").serves(tag("EN-gb")) and tag("en-US").serves(tag("en"))
  expect not tag("zh-CN").serves(tag("zh-TW")) and not tag("fi").serves(tag("fil"))
}

test "a malformed tag is refused" { expect Language.read(each("", "en-", "en_US")) is none }
