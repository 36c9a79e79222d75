import ./change { Detail, Phrase }
import ./outcome { preview }
import ./samples { value }
import ./worlds { Word, World, language_tags, tag }

test "a survey's shortcuts give the outcome that judging afresh does" (
  seed: u64,
  picks: List<u8>,
  word: Word,
  other: Word,
) {
  world = World.draw(seed)
  (family, markets) = (world.family(), world.markets())
  survey = Survey.new(family, markets)
  skus = picks.map(pick => world.skus[Int(pick) % world.skus.size])
  attribute = word.field.name
  var changes: List<Change> = [:split(skus), :remove(skus)]
  for detail in [
    Detail { attribute },
    Detail { attribute, market: "DE" },
    Detail { attribute, skus },
    Detail { attribute, skus, market: "US" },
  ] {
    changes.push(:set(:detail(detail), value(word.text)))
  }

  for language in language_tags {
    phrase = Phrase { attribute, original: value(word.text), language: tag(language) }
    for text in [other.text, "alike"] { changes.push(:set(:translation(phrase), value(text))) }
  }

  for change in changes {
    expect survey.outcome(change) == preview(family, markets, change)
  }
}
