import ./change { Cell, Detail, Phrase, RefusedCell, UnknownSku }
import ./chart { RowName }
import ./samples { charted, full_chart, jackets, shop, three_shops, value }

fn effects(family: Family, markets: [Market], change: Change) -> Text {
  preview(family, markets, change)
    .map(impact => "{impact.market} {impact.sku} {impact.effect}")
    .join(", ")
}

test "a shared detail clears, unblocks or only helps, and doesn't reach past an override" {
  family = jackets("", [
    `"size": 1, "b": 1, "c": 1`,
    `"size": 2, "b": 1`,
    `"size": 3`,
    `"size": 4, "a": null`,
  ])

  market =
    shop(`"a": {"need": "required"}, "b": {"need": "required"}, "c": {"need": "recommended"}`)
  expect effects(family, [market], :set(:detail(Detail { attribute: "a" }), value("x")))
    == "DE A cleared, DE B unblocked, DE C helped"
}

test "a detail for one market leaves the others alone" {
  family = jackets("", [`"size": "M"`])
  markets = [
    shop(`"size": {"format": {"options": [38]}}`),
    shop(`"size": {"format": {"options": ["M"]}}`, "US"),
  ]
  size = Detail { attribute: "size", skus: ["A"] }
  expect effects(family, markets, :set(:detail(size), value("38"))) == "DE A cleared, US A lowered"
  expect effects(family, markets, :set(:detail(Detail { ..size, market: "DE" }), value("38")))
    == "DE A cleared"
  expect effects(family, markets, :set(:detail(Detail { ..size, market: "DE" }), value("39"))) == ""
}

test "a translation can clear one variant, or make a twin of another" {
  german = `"translations": {"de": {"size": {"Big": "Groß"}}}`
  family = jackets("", [`"size": "Big"`, `"size": "Tall"`], german)
  markets = [shop(`"size": {"translation": "required"}`)]
  tall = Phrase { attribute: "size", original: value("tall"), language: markets[0].languages[0] }
  expect effects(family, markets, :set(:translation(tall), value("Lang"))) == "DE B cleared"
  expect effects(family, markets, :set(:translation(tall), value("gross")))
    == "DE A lowered, DE B helped"
}

test "twins can be split or removed, but only if they're in the family" {
  family = jackets("", [`"size": "M"`, `"size": "m"`, `"size": "L"`])
  expect effects(family, [shop("")], :split(["B"])) == "DE A cleared, DE B cleared"
  expect effects(family, [shop("")], :remove(["B", "C"])) == "DE A cleared, DE C lowered"
  expect apply(family, :remove(["Z"])) fails UnknownSku { sku: "Z" }
}

fn row_edit(choice: Str, name: Str, attribute: Str, market: Text?, text: Str) -> Change {
  row = RowName { choice, value: value(name) }
  :set(:cell(Cell { row, attribute, market }), value(text))
}

test "an edit finds its row by value, and adds the row or the chart if need be" {
  family = charted(full_chart, ["S", "medium"])
  expect effects(family, three_shops(), row_edit("size", " s", "size", "DE", "9")) == "DE A lowered"
  expect effects(family, three_shops(), row_edit("size", "Medium", "size", "DE", "48"))
    == "DE B cleared"
  expect effects(charted("", ["S", "M"]), three_shops(), row_edit("size", "M", "size", "JP", "L"))
    == "JP A lowered"
}

test "an edit that would make a refused chart fails" {
  family = charted(`"color": {"Red": {"markets": {"US": {"image": null}}}}`, ["S"])
  expect apply(family, row_edit("brand", "Acme", "note", none, "x")) fails RefusedCell {
    fault: :not_a_choice,
    ..,
  }

  expect apply(family, row_edit("size", "S", "color", "DE", "x")) fails RefusedCell {
    fault: :other_choice,
    ..,
  }

  expect apply(family, row_edit("size", "S", "size", none, "x")) fails RefusedCell {
    fault: :own_choice,
    ..,
  }

  expect preview(family, [], row_edit("size", "S", "image", "DE", "x")) fails RefusedCell {
    fault: :in_two_charts,
    ..,
  }

  expect apply(family, row_edit("color", "Tan", "image", none, "x")) succeeds
}

test "a split leaves both families with all the charts" {
  family = charted(full_chart, ["S", "M"])
  expect apply(family, :split(["B"])).map(part => part.charts) == [family.charts, family.charts]
}
