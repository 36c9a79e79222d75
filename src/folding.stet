// Removes the differences that don't help a buyer to tell two texts apart.
import unicode
import ./measure { is_unit }

// In Unicode's normal form, a fraction that was one character is plain digits around this.
const fraction_slash = "\u{2044}"

fn without_unseen(text: Str) -> Text {
  var visible = ""
  for letter in text.chars {
    is_unseen = unicode.is_default_ignorable(letter) or unicode.category(letter) == :control
    if letter.is_space() or not is_unseen { visible.push_char(letter) }
  }

  visible
}

fn is_slash(text: Str) -> Bool { text == "/" or text == fraction_slash }

// Whether the text begins with a fraction that's one character, or is written in raised digits.
fn starts_with_small_fraction(text: Str) -> Bool {
  (small, rest) =
    unicode.split_prefix_where(text, letter => unicode.category(letter) == :other_number)
  not small.is_empty()
    and (unicode.nfkc(small).contains(fraction_slash) or is_slash(rest.first_chars(1)))
}

// Unicode's normal form would otherwise run the digits of 10½ together, as in 101/2.
fn with_fractions_apart(text: Str) -> Text {
  var spaced = "", follows_digit = false
  for (at, letter) in unicode.char_indices(text) {
    if follows_digit and starts_with_small_fraction(text[at..]) { spaced.push(' ') }
    spaced.push_char(letter)
    follows_digit = unicode.is_digit(letter)
  }

  spaced
}

fn with_plain_marks(text: Str) -> Text {
  var plain = ""
  for letter in text.chars {
    plain.push_char(match letter {
      '\u{2018}'..='\u{201b}' => '\''
      '\u{201c}'..='\u{201f}' => '"'
      '\u{2013}' | '\u{2014}' => '-'
      else => letter
    })
  }

  plain
}

// A run of digits, with all the text between it and its neighbors.
data Run { before: Str, digits: Str, after: Str }

const digit_bytes = ascii_set("0123456789")

fn runs_in(text: Str) -> List<Run> {
  var runs = List<Run>(), gap_start = 0, start = text.find_in(digit_bytes) else text.size
  while start < text.size {
    end = text.skip(start, digit_bytes)
    next = end + (text[end..].find_in(digit_bytes) else (text.size - end))
    runs.push(Run {
      before: text[gap_start..start],
      digits: text[start..end],
      after: text[end..next],
    })

    gap_start = end
    start = next
  }

  runs
}

// Whether this text between two runs of digits makes them parts of one number or label.
fn is_joint(text: Str) -> Bool { text == "." or text == "," or is_slash(text) }

fn could_be_thousands(runs: [Run], index: Int) -> Bool {
  Run { before, digits, .. } = runs[index]
  ends_fraction = before == fraction_slash or decimals_at(runs, index - 1) is not none
  digits.size <= 3 and not digits.starts_with("0") and before is not "." | "," and not ends_fraction
}

// Drops the point of a unit that begins the text. `is_last` says that no digit follows the text.
fn without_unit_point(text: Str, is_last: Bool) -> Text {
  (name, rest) = text.cut('.')
  if rest is none or not is_unit(name.trim_start()) { return text }

  // A point is punctuation too, so only the last of several can join the unit to what follows.
  after = text[name.size..].trim_start_chars(".")
  ends_word = if after.chars.first() is some(next) {
    next == ' ' or unicode.is_punctuation_or_symbol(next)
  } else {
    is_last
  }

  if ends_word { "{name}{after}" } else { "{name}.{after}" }
}

// Rewrites "1 000 × 20 mm." as "1000x20 mm".
fn with_plain_numbers(text: Str) -> Text {
  runs = runs_in(text)
  var plain: Text = runs.first()?.before else return text, is_grouped = false
  for index, run in runs {
    next = runs.get(index + 1)
    is_grouped = run.after == " "
      and next?.digits.size == 3
      and (is_grouped or could_be_thousands(runs, index))
    plain.add(run.digits)
    if next is not none and run.after.trim() is "x" | "×" {
      plain.add("x")
    } else if not is_grouped {
      plain.add(without_unit_point(run.after, is_last: next is none))
    }
  }

  plain
}

// Leaves fractions as they are, since "1⅛ in" is clear even where "1.125 in" isn't.
pub fn fold(text: Str) -> Text {
  normal = unicode.nfkc(unicode.fold_full(unicode.nfkc(with_fractions_apart(without_unseen(text)))))
  with_plain_numbers(with_plain_marks(unicode.words(normal).join(" ")))
}

// Whether the run at this position and the next, which a slash divides, are part of a longer number
// or label. A typed slash can be, as in 1/2/3, or in 7/8½ where the half belongs to the 8.
fn runs_on(runs: [Run], index: Int) -> Bool {
  (top, next) = (runs[index], runs.get(index + 2))
  after = if next is none { "" } else { runs[index + 1].after }
  if top.after == fraction_slash { return top.before == "." or after == "." }
  is_joint(top.before) or is_joint(after) or (after == " " and next?.after == fraction_slash)
}

// Returns the digits after the point, if the run at this position and the next are a half, a
// quarter, an eighth or a sixteenth that's below one and in lowest terms.
fn decimals_at(runs: [Run], index: Int) -> Text? {
  (top, bottom) = (try runs.get(index), try runs.get(index + 1))
  if not is_slash(top.after) or top.digits.starts_with("0") or runs_on(runs, index) { return none }
  if bottom.digits is not "2" | "4" | "8" | "16" { return none }

  (above, below) = (try top.digits.to_int(), try bottom.digits.to_int())
  if above >= below or above % 2 == 0 { return none }
  (above * 10_000 / below).zero_pad(4).trim_end_chars("0")
}

// Rewrites the fractions of folded text, such as "10 1/2" as "10.5".
pub fn with_decimals(text: Str) -> Text {
  runs = runs_in(text)
  var plain: Text = runs.first()?.before else return text, index = 0
  while runs.get(index) is some(run) {
    may_be_whole = run.after == " " and run.before != "."
    if decimals_at(runs, index) is some(decimals) {
      plain.add("0.{decimals}{runs[index + 1].after}")
      index += 2
    } else if may_be_whole and decimals_at(runs, index + 1) is some(decimals) {
      plain.add("{run.digits}.{decimals}{runs[index + 2].after}")
      index += 3
    } else {
      plain.add("{run.digits}{run.after}")
      index += 1
    }
  }

  plain
}
