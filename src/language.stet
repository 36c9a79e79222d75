// Language tags, such as "de" or "fr-CA". They're kept in lower case.
import ./measure { Notation }

pub type Language { tag: Text }

pub Language is Shown {
  fn text(self) -> Text { @tag }
}

pub Language is FromText {
  fn read(text: Str) -> Language? {
    is_tag = text.split('-').all(subtag => {
      not subtag.is_empty() and subtag.bytes.all(byte => byte.is_letter() or byte.is_digit())
    })

    if is_tag { Language { tag: text.lower_ascii() } } else { none }
  }
}

// Returns this language and then the broader ones that can stand in for it, as fr can for fr-CA.
pub fn Language.fallbacks(self) -> List<Language> {
  subtags = @tag.split('-').list()
  List.filled_by(subtags.size, dropped => Language {
    tag: subtags[..subtags.size - dropped].join("-"),
  })
}

// Whether text in this language needs no translation for readers of the other.
pub fn Language.serves(self, other: Language) -> Bool {
  other.fallbacks().has(self) or @fallbacks().has(other)
}

// Only in English is a point always taken to be decimal.
pub fn Language.notation(self) -> Notation {
  if @tag.cut('-').0 == "en" { :decimal_point } else { :unknown }
}
