import ./change { Phrase, filled }
import ./samples { jackets, shop, tag, value }

const tags: List<Text> = ["zh", "zh-hans", "zh-hant", "zh-hant-hk", "zh-hant-tw", "en"]

// Counts the subtags that two tags begin with.
fn closeness(one: Str, other: Str) -> Int {
  (first, second) = (one.split('-').list(), other.split('-').list())
  var shared = 0
  while shared < min(first.size, second.size) and first[shared] == second[shared] { shared += 1 }
  shared
}

test "a reader is shown the closest text that serves them, and a translation wins a tie" {
  (written_in, read_in) = (each(tags), each(tags))
  market = shop("", languages: "\"{read_in}\"")
  for subset in 0..1 << tags.size {
    var family = jackets("", [""], language: written_in)
    var texts = List<(Int, Text)>()
    for index, language in tags {
      if (subset >> index) % 2 == 0 { continue }
      phrase = Phrase { attribute: "title", original: value("own"), language: tag(language) }
      family = filled(family, :translation(phrase), value(language))
      if read_in.starts_with(language) { texts.push((closeness(language, read_in), language)) }
    }

    if read_in.starts_with(written_in) or written_in.starts_with(read_in) {
      texts.push((closeness(written_in, read_in), "own"))
    }

    expect Excerpt.of(family, "A", market).translate("title", value("own"), tag(read_in))?.text
      == texts.min_by(text => -text.0)?.1
  }
}
