// Puts findings into words for the seller.
import json { quote }
import ./finding { Conflict, Gap }
import ./judge { Verdict }

pub data Remark { kind: Text, attribute: Text?, blocks: Bool, message: Text }

pub Remark is json.Json

fn gap_remark(gap: Gap) -> Remark {
  (kind, complaint): (Text, Text) = match gap.flaw {
    :missing => ("missing", "is missing")
    :invalid(text) => ("invalid", "{quote(text)} isn't accepted")
    :untranslated(text, language) => ("untranslated", "{quote(text)} has no {language} translation")
    :too_long(limit, none) => ("too_long", "is over {limit} characters")
    :too_long(limit, some(language)) => ("too_long", "is over {limit} characters in {language}")
  }

  Remark {
    kind,
    attribute: gap.attribute,
    blocks: gap.blocks,
    message: "{gap.attribute} {complaint}",
  }
}

fn conflict_remark(conflict: Conflict) -> Remark {
  match conflict {
    :outsider(attribute, own, listed) => {
      message = "belongs in a separate listing: {attribute} is {quote(own)}, not {quote(listed)}"
      Remark { kind: "separate_listing", attribute, blocks: true, message }
    }
    :twin(other, translation) => {
      var message = "has the same choices as {other}"
      if translation is some(language) { message.add(" in {language}") }
      Remark { kind: "indistinguishable", attribute: none, blocks: true, message }
    }
    :repeated(attribute, other) => {
      message = "has the same {attribute} as {other}"
      Remark { kind: "repeated", attribute, blocks: true, message }
    }
  }
}

pub fn remarks(verdict: Verdict) -> List<Remark> {
  verdict.gaps.map(gap_remark) + verdict.conflicts.map(conflict_remark)
}
