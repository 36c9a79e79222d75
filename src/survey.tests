import ./change { Cell, Detail, Phrase, RefusedCell }
import ./chart { RowName }
import ./outcome { preview }
import ./samples { tag, value }
import ./worlds { Field, Word, World, language_tags }

test "a survey's shortcuts give the outcome that judging afresh does" (
  seed: u64,
  picks: List<u8>,
  word: Word,
  other: Word,
) {
  world = World.draw_each(seed)
  (family, markets) = (world.family(), world.markets())
  survey = Survey.new(family, markets)
  skus = picks.map(pick => world.skus[Int(pick) % world.skus.size])
  attribute = word.field.name
  var changes: List<Change> = [:split(skus), :remove(skus)]
  for detail in [
    Detail { attribute },
    Detail { attribute, market: "DE" },
    Detail { attribute, skus },
    Detail { attribute, skus, market: "US" },
  ] {
    changes.push(:set(:detail(detail), value(word.text)))
  }

  for language in language_tags {
    phrase = Phrase { attribute, original: value(word.text), language: tag(language) }
    for text in [other.text, "alike"] { changes.push(:set(:translation(phrase), value(text))) }
  }

  for change in changes {
    expect survey.outcome(change) == preview(family, markets, change)
  }
}

test "a survey agrees with judging afresh on any row's edit, even one that starts converting" (
  seed: u64,
  word: Word,
) {
  world = World.draw_each(seed)
  (family, markets) = (world.family(), world.markets())
  survey = Survey.new(family, markets)
  market: Text? = each(none, "DE")
  for name in world.choices.flat_map(choice => choice.words()) {
    for entered in [word, name.field.words()[0]] {
      row = RowName { choice: name.field.name, value: value(name.text) }
      cell = Cell { row, attribute: entered.field.name, market }
      change: Change = :set(:cell(cell), value(entered.text))
      expected = preview(family, markets, change) catch RefusedCell(_) { continue }
      expect survey.outcome(change) == expected
    }
  }
}

test "a survey groups values as judging each afresh does, though some of them aren't tried" {
  set_time_limit(120s)
  world = World.draw_each(u64(each(0..100)))
  (family, markets) = (world.family(), world.markets())
  survey = Survey.new(family, markets)
  for field in Field.all {
    (attribute, values) = (field.name, field.words().map(word => value(word.text)))
    var slots: List<Slot> = []
    for market in [none, some("DE")] {
      slots.push(:detail(Detail { attribute, market }))
      slots.push(:detail(Detail { attribute, skus: world.skus[..1], market }))
      for name in world.rows.first_items(1) {
        row = RowName { choice: name.field.name, value: value(name.text) }
        slots.push(:cell(Cell { row, attribute, market }))
      }
    }

    for slot in slots {
      expected = values.group_by(
        entered => preview(family, markets, :set(slot, entered))
      ) catch RefusedCell(_) {
        continue
      }

      expect survey.group_by_outcome(slot, values) == expected
    }
  }
}
