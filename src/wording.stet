// Puts findings and fixes into words for the seller.
import json { quote }
import ./candidates { OpenValue }
import ./change { Slot }
import ./chart { RowName }
import ./finding { Conflict, Gap }
import ./fixes { Action }
import ./judge { Verdict }
import ./measure { Notation, Range }
import ./shortlist { LongList }
import ./value { Value }

pub data Remark { kind: Text, attribute: Text?, blocks: Bool, message: Text }

pub Remark is json.Json

fn gap_remark(gap: Gap) -> Remark {
  (kind, complaint): (Text, Text) = match gap.flaw {
    :missing => ("missing", "is missing")
    :invalid(text, false) => ("invalid", "{quote(text)} isn't accepted")
    :invalid(text, true) => ("invalid", "{quote(text)} can be read in two ways")
    :untranslated(text, language) => ("untranslated", "{quote(text)} has no {language} translation")
    :too_long(limit, none) => ("too_long", "is over {limit} characters")
    :too_long(limit, some(language)) => ("too_long", "is over {limit} characters in {language}")
  }

  Remark {
    kind,
    attribute: gap.attribute,
    blocks: gap.blocks,
    message: "{gap.attribute} {complaint}",
  }
}

fn conflict_remark(conflict: Conflict) -> Remark {
  match conflict {
    :outsider(attribute, own, listed) => {
      message = "belongs in a separate listing: {attribute} is {quote(own)}, not {quote(listed)}"
      Remark { kind: "separate_listing", attribute, blocks: true, message }
    }
    :twin(other, translation) => {
      var message = "has the same choices as {other}"
      if translation is some(language) { message.add(" in {language}") }
      Remark { kind: "indistinguishable", attribute: none, blocks: true, message }
    }
    :repeated(attribute, other) => {
      message = "has the same {attribute} as {other}"
      Remark { kind: "repeated", attribute, blocks: true, message }
    }
  }
}

pub fn remarks(verdict: Verdict) -> List<Remark> {
  verdict.gaps.map(gap_remark) + verdict.conflicts.map(conflict_remark)
}

fn quote_all(values: [Value]) -> Text { values.map(value => quote(value.text)).join(" or ") }

// Markets whose lists are equally long share a phrase.
fn describe_lists(long_lists: [LongList]) -> Text {
  phrases = long_lists.group_by(list => list.count).map((count, lists) => {
    "a list of {count.with_commas()} in {lists.map(list => list.market).join(", ")}"
  })

  phrases.join(", and ")
}

fn describe_range(range: Range, notation: Notation) -> Text {
  match (range.min?.text_in(notation), range.max?.text_in(notation)) {
    (some(low), some(high)) => "a {range.dimension} from {low} to {high}"
    (some(low), none) => "a {range.dimension} of at least {low}"
    (none, some(high)) => "a {range.dimension} of at most {high}"
    (none, none) => "a {range.dimension}"
  }
}

fn describe_open(open: OpenValue) -> Text {
  var text: Text = if open.range is some(range) {
    describe_range(range, open.notation)
  } else {
    "any text"
  }

  if open.max_length is some(limit) {
    text.add(", up to {limit.with_noun("character", "characters")}")
  }

  if open.must_be_new { text.add(", not already in use") }
  if not open.except.is_empty() { text.add(", other than {quote_all(open.except)}") }
  text
}

pub fn describe_row(row: RowName) -> Text { "the {row.choice} row {quote(row.value.text)}" }

fn describe_filling(slot: Slot, value: Str) -> Text {
  match slot {
    :translation(phrase) =>
      "Translate {phrase.attribute} {quote(phrase.original.text)} into {phrase.language} as {value}"
    :cell(cell) => {
      var place = "{cell.attribute} in {describe_row(cell.row)}"
      if cell.market is some(market) { place.add(" for {market}") }
      "Set {place} to {value}"
    }
    :detail(detail) => {
      var place = if detail.skus is some(skus) {
        "{detail.attribute} on {skus.join(", ")}"
      } else {
        "the shared {detail.attribute}"
      }

      if detail.market is some(market) { place.add(" for {market}") }
      "Set {place} to {value}"
    }
  }
}

pub fn instruction(action: Action) -> Text {
  match action {
    :choose(slot, values, []) => describe_filling(slot, quote_all(values))
    :choose(slot, values, long_lists) =>
      describe_filling(slot, "{quote_all(values)} (from {describe_lists(long_lists)})")
    :enter(slot, open) => describe_filling(slot, describe_open(open))
    :split(skus) => "Move {skus.join(", ")} to a separate listing"
    :remove(skus) => "Remove {skus.join(", ")}"
  }
}
