// An attribute's value as someone wrote it, with the normalized forms that it's compared by.
import unicode
import ./measure { Measure }

pub type Value {
  pub readonly text: Text,  // This is trimmed, and never blank.
  pub readonly key: Text,   // Two spellings of one value have the same key.
  pub readonly measure: Measure?,
}

// Removes the differences that don't help a buyer to tell two texts apart.
fn fold(text: Str) -> Text {
  var visible = ""
  for letter in text.chars {
    is_unseen = unicode.is_default_ignorable(letter) or unicode.category(letter) == :control
    if letter.is_space() or not is_unseen { visible.push_char(letter) }
  }

  folded = unicode.nfkc(unicode.fold_full(unicode.nfkc(visible)))
  unicode.words(folded).join(" ")
}

// A number with no unit may be a label, so it keeps its digits: dress sizes 0 and 00 are different.
fn amount_key(amount: Measure, written: Str) -> Text {
  if amount.dimension == :number { written.replace(",", ".") } else { amount.text() }
}

// Returns none if the text is blank.
pub fn Value.read(text: Str) -> Value? {
  folded = fold(text)
  if folded.is_empty() { return none }

  measure = Measure.read(folded)
  key = if measure is some(amount) { amount_key(amount, folded) } else { folded }
  Value { text: unicode.trim(text), key, measure }
}

// Counts the characters that a reader sees.
pub fn Value.length(self) -> Int { unicode.grapheme_count(@text) }
