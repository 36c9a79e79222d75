// Removes the differences that don't help a buyer to tell two texts apart.
import unicode
import ./fractions { ends_a_fraction, with_fractions_apart }
import ./measure { is_unit }
import ./runs { Run, replace_after_runs }

fn without_unseen(text: Str) -> Text {
  var visible = ""
  for letter in text.chars {
    is_unseen = unicode.is_default_ignorable(letter) or unicode.category(letter) == :control
    if letter.is_space() or not is_unseen { visible.push_char(letter) }
  }

  visible
}

fn with_plain_marks(take text: Text) -> Text {
  if text.is_ascii() { return text }

  var plain = ""
  for letter in text.chars {
    plain.push_char(match letter {
      '\u{2018}'..='\u{201b}' => '\''
      '\u{201c}'..='\u{201f}' => '"'
      '\u{2013}' | '\u{2014}' => '-'
      else => letter
    })
  }

  plain
}

fn can_lead_thousands(run: Run) -> Bool {
  run.digits.size <= 3
    and not run.digits.starts_with("0")
    and run.before is not "." | ","
    and not ends_a_fraction(run)
}

// Rewrites "1 000 000" as "1000000".
fn with_thousands_joined(take text: Text) -> Text {
  if not text.has(' ') { return text }
  var is_joining = false
  replace_after_runs(text, run => {
    is_joining =
      run.after == " " and run.next()?.digits.size == 3 and (is_joining or can_lead_thousands(run))
    if is_joining { "" } else { none }
  })
}

// Rewrites "10 × 20" as "10x20".
fn with_plain_times(take text: Text) -> Text {
  if not text.has('x') and not text.contains("×") { return text }
  replace_after_runs(text, run => {
    if not run.is_last() and run.after.trim() is "x" | "×" { "x" } else { none }
  })
}

// Rewrites "(8 oz.)" as "(8 oz)". A point that joins its unit to a letter or a digit is kept.
fn without_unit_points(take text: Text) -> Text {
  if not text.has('.') { return text }
  replace_after_runs(text, run => {
    (name, rest) = run.after.cut('.')
    if rest is none or not is_unit(name.trim_start()) { return none }

    // A point is punctuation too, so only the last of several can join the unit to what follows.
    following = run.after[name.size..].trim_start_chars(".")
    ends_word = if following.chars.first() is some(next) {
      next == ' ' or unicode.is_punctuation_or_symbol(next)
    } else {
      run.is_last()
    }

    if ends_word { "{name}{following}" } else { "{name}.{following}" }
  })
}

// Returns the spelling by which a text is compared. It's in lower case and Unicode's normal form,
// with single spaces, nothing invisible, plain marks and plainly written numbers. Fractions are
// left for `with_decimals`, since "1⅛ in" is clear even where "1.125 in" isn't.
pub fn fold(text: Str) -> Text {
  normal = unicode.nfkc(unicode.fold_full(unicode.nfkc(with_fractions_apart(without_unseen(text)))))
  plain = with_plain_marks(unicode.words(normal).join(" "))
  if Run.first(plain) is none { return plain }
  without_unit_points(with_plain_times(with_thousands_joined(plain)))
}
