import ./readiness { assess }
import ./samples { chart_without_japans_l, charted, full_chart, jackets, sized_shop, three_shops }
import ./summaries { findings }

test "a row is picked by the normalized value, and not by an alias" {
  expect findings(charted(full_chart, ["S", " m ", "L"]), three_shops()) == []
  expect findings(charted(full_chart, ["S", "medium", "L"]), three_shops())
    == ["DE/B missing: size is missing", "JP/B missing: size is missing"]
  expect assess(charted(full_chart, ["S", " m ", "L"]), three_shops()).unused_rows == []
  expect assess(charted(full_chart, ["S", "medium", "L"]), three_shops()).unused_rows
    == [RowName { choice: "size", value: samples.value("M") }]
}

test "a variant with no conversion is missing its size, and isn't listed under the unconverted one" {
  (last, expected): (Str, List<Text>) = each(
    ("L/Navy", ["JP/C missing: size is missing", "JP/F missing: size is missing"]),
    (`L/Navy; JP: "size": "LL"`, ["JP/C missing: size is missing"]),
  )

  family = charted(chart_without_japans_l(), ["S", "M", "L", "S/Navy", "M/Navy", last])
  expect findings(family, three_shops()) == expected
}

test "even a null in an unused row makes a chart convert" {
  family = charted(`"size": {"XL": {"markets": {"JP": {"size": null}}}}`, ["M"])
  expect findings(family, [sized_shop("US"), sized_shop("JP")]) == ["JP/A missing: size is missing"]
}

test "two rows that convert to one size make twins in just that market" {
  expect findings(charted(full_chart.replace("50", "48"), ["S", "M", "L"]), three_shops()) == [
    "DE/B indistinguishable: has the same choices as C",
    "DE/C indistinguishable: has the same choices as B",
  ]
}

// Each of `notes` is JSON for one place, from most specific to least, or is empty to leave it out.
fn noted(notes: [Str]) -> List<Text> {
  [variant_in_de, variant, row_in_de, row, shared_in_de, shared] = notes.map(note => if note == "" {
    "\"x\": 1"
  } else {
    "\"x\": 1, \"note\": {note}"
  }) else panic("there are six places")

  family = jackets(
    "\"color\": \"Red\", {shared}",
    ["\"size\": 48, {variant}; DE: {variant_in_de}"],
    """
      "charts": \{"size": \{"48": \{"markets": \{"DE": \{{row_in_de}\}\}, "details": \{{row}\}\}\}\},
      "markets": \{"DE": \{{shared_in_de}\}\}
      """,
    `"size", "color"`,
  )

  market = sized_shop("DE", `, "note": {"need": "required", "format": {"options": ["ok"]}}`)
  findings(family, [market])
}

test "a row's values come between the variant's and the family's" {
  var notes = [`"a"`, `"b"`, `"c"`, `"d"`, `"e"`, `"f"`]
  for place in 0..notes.size {
    expect noted(notes) == ["DE/A invalid: note {notes[place]} isn't accepted"]
    notes[place] = ""
  }

  expect noted(["", "", "", "null", `"e"`, `"f"`]) == ["DE/A missing: note is missing"]
}
