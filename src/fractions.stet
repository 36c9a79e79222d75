// Says what counts as a fraction, and rewrites those that have a short decimal.
import unicode
import ./runs { Run }

// In Unicode's normal form, a fraction that was one character is plain digits around this.
const fraction_slash = "\u{2044}"

fn is_slash(text: Str) -> Bool { text == "/" or text == fraction_slash }

// Whether the text begins with a fraction that's one character, or is written in raised digits.
fn starts_with_small_fraction(text: Str) -> Bool {
  (small, rest) =
    unicode.split_prefix_where(text, letter => unicode.category(letter) == :other_number)
  not small.is_empty()
    and (unicode.nfkc(small).contains(fraction_slash) or is_slash(rest.first_chars(1)))
}

// Unicode's normal form would otherwise run the digits of 10½ together, as in 101/2.
pub fn with_fractions_apart(text: Str) -> Text {
  if text.is_ascii() { return text }

  var spaced = "", follows_digit = false
  for (at, letter) in unicode.char_indices(text) {
    if follows_digit and starts_with_small_fraction(text[at..]) { spaced.push(' ') }
    spaced.push_char(letter)
    follows_digit = unicode.is_digit(letter)
  }

  spaced
}

// Whether this text between two runs of digits makes them parts of one number or label.
fn is_joint(text: Str) -> Bool { text == "." or text == "," or is_slash(text) }

// Whether two runs that a slash divides belong to a longer number or label. Only a point can join
// a fraction slash to one. A typed slash is also joined in 1/2/3, and in 7/8½, where the half
// belongs to the 8.
fn is_part_of_more(top: Run, bottom: Run) -> Bool {
  after = if bottom.is_last() { "" } else { bottom.after }
  if top.after == fraction_slash { return top.before == "." or after == "." }
  has_own_fraction = after == " " and bottom.next()?.after == fraction_slash
  is_joint(top.before) or is_joint(after) or has_own_fraction
}

// A half, a quarter, an eighth or a sixteenth that's below one and in lowest terms.
data Fraction {
  decimals: Text,  // These are the digits after its point.
  bottom: Run,
}

fn Fraction.starting_at(top: Run) -> Fraction? {
  if not is_slash(top.after) or top.digits.starts_with("0") { return none }
  bottom = try top.next()
  if bottom.digits is not "2" | "4" | "8" | "16" or is_part_of_more(top, bottom) { return none }

  (above, below) = (try top.digits.to_int(), try bottom.digits.to_int())
  if above >= below or above % 2 == 0 { return none }
  Fraction { decimals: (above * 10_000 / below).zero_pad(4).trim_end_chars("0"), bottom }
}

// Returns the fraction that's added to a whole number, as in "10 1/2".
fn Fraction.added_to(whole: Run) -> Fraction? {
  if whole.after != " " or whole.before == "." { return none }
  Fraction.starting_at(try whole.next())
}

// What has a fraction slash counts even if it has no decimal, as ⅔ doesn't.
pub fn ends_a_fraction(run: Run) -> Bool {
  run.before == fraction_slash
    or (run.previous() is some(top) and Fraction.starting_at(top) is not none)
}

// Rewrites the fractions of folded text, such as "10 1/2" as "10.5".
pub fn with_decimals(text: Str) -> Text {
  first = Run.first(text) else return text
  if not text.has('/') and not text.contains(fraction_slash) { return text }

  var plain: Text = first.before, next: Run? = first
  while next is some(run) {
    var last = run
    if Fraction.starting_at(run) is some(fraction) {
      plain.add("0.{fraction.decimals}")
      last = fraction.bottom
    } else if Fraction.added_to(run) is some(fraction) {
      plain.add("{run.digits}.{fraction.decimals}")
      last = fraction.bottom
    } else {
      plain.add(run.digits)
    }

    plain.add(last.after)
    next = last.next()
  }

  plain
}
