import ./readiness { assess }
import ./samples {
  chart_without_japans_l, charted, full_chart, jackets, shop, sized_shop, three_shops,
}
import ./summaries { advice }

test "one shared edit clears every variant in every market" {
  markets = [
    shop(`"weight": {"need": "required", "format": {"measure": "mass", "min": "1 oz"}}`),
    shop(`"weight": {"need": "required", "format": {"measure": "mass", "max": "2 kg"}}`, "US"),
  ]

  expect advice(jackets(each("", `"weight": 800`), [`"size": 1`, `"size": 2`]), markets)
    == ["Set the shared weight to a mass from 28.349523125 g to 2000 g: clears DE/A DE/B US/A US/B"]
  expect advice(jackets(`"weight": "800 g"`, [`"size": 1`]), markets) == []
}

test "an attribute that goes by color is asked for once for each color, with the largest fix first" {
  family = jackets(
    "",
    [
      `"size": 1, "color": "tan", "image": "tan.jpg"`,
      `"size": 1, "color": "ash", "image": "ash.jpg"`,
      `"size": 1, "color": "sky"`,
      `"size": 1, "color": "red"`,
      `"size": 2, "color": "Red"`,
    ],
    choices: `"size", "color"`,
  )

  expect advice(family, [shop(`"image": {"need": "recommended"}`)]) == [
    "Set image on D, E to any text: clears DE/D DE/E",
    "Set image on C to any text: clears DE/C",
  ]
}

test "an option that brings another requirement isn't said to clear anything" {
  market = shop(`
    "fill": {"need": "required", "format": {"options": ["down", "wool", "kapok"]}},
    "source": {"need": "required", "when": [{"attribute": "fill", "is": ["down"]}]}
    `)

  expect advice(jackets("", [`"size": 1`]), [market]) == [
    `Set the shared fill to "wool" or "kapok": clears DE/A`,
    `or Set the shared fill to "down": helps DE/A`,
  ]
}

test "a fix stays in its own market if it would block another, or replace a value that's accepted" {
  family = jackets("", [`"size": "M"`])
  us = shop(`"warning": {"need": "required", "when": [{"attribute": "hood"}]}`, "US")
  expect advice(family, [shop(`"hood": {"need": "required"}`), us])
    == ["Set the shared hood for DE to any text: clears DE/A"]
  expect advice(family, [shop(`"size": {"format": {"options": [38]}}`), us])
    == [`Set size on A for DE to "38": clears DE/A`]
}

test "one translation serves every market that can use it" {
  french = `"translations": {"fr": {"care": {"Wash": "Laver"}}}`
  markets = [
    shop(`"title": {"translation": "required", "max_length": 20}`, "FR", `"fr"`),
    shop(`"title": {"translation": "required", "max_length": 10}`, "CA", `"en", "fr-CA"`),
  ]

  expect advice(jackets(`"title": "Coat"`, [`"size": 1`], french), markets)
    == [`Translate title "Coat" into fr as any text, up to 10 characters: clears FR/A CA/A`]
}

test "a translation that France accepts isn't replaced to suit Canada" {
  french = `"translations": {"fr": {"title": {"Hat": "Bonnet en laine"}}}`
  markets = [
    shop(`"title": {"translation": "required", "max_length": 20}`, "FR", `"fr"`),
    shop(`"title": {"translation": "required", "max_length": 10}`, "CA", `"en", "fr-CA"`),
  ]

  expect advice(jackets(`"title": "Hat"`, [`"size": 1`], french), markets)
    == [`Translate title "Hat" into fr-ca as any text, up to 10 characters: clears CA/A`]
}

test "a category is chosen from the market's leaves" {
  family = jackets("", [`"size": 1`], `"markets": {"DE": {"category": "hats"}}`)
  expect advice(family, [shop("")])
    == [`Set the shared category for DE to "jackets" or "vests": clears DE/A`]
}

test "a missing category gets a fix for each market, though one edit would do" {
  var family = jackets("", [`"size": 1`])
  family.shared.everywhere.clear()
  expect advice(family, [shop("", "US"), shop("")]) == [
    `Set the shared category for US to "jackets" or "vests": clears US/A`,
    `Set the shared category for DE to "jackets" or "vests": clears DE/A`,
  ]
}

test "either twin can be relabeled, or the later one removed" {
  market = shop(`"size": {"format": {"options": [["S", "small"], "M", "L"]}}`)
  expect advice(jackets("", [`"size": "S"`, `"size": "small"`, `"size": "L"`]), [market]) == [
    `Set size on B to "M": clears DE/A DE/B`,
    `or Set size on A to "M": clears DE/A DE/B`,
    "or Remove B: clears DE/A",
  ]
}

test "a twin that another market lists isn't removed" {
  markets = [shop(`"size": {"format": {"options": [["S", "small"]]}}`), shop("", "US")]
  expect advice(jackets("", [`"size": "S"`, `"size": "small"`]), markets) == []
}

const needs_title = `"title": {"need": "required"}`

test "the stray twin is the one that's removed, even if it comes first" {
  family = jackets("", [
    `"size": "M"`,
    `"size": "Medium", "title": "Coat"`,
    `"size": "S", "title": "Coat"`,
  ])

  us = shop(needs_title + `, "size": {"format": {"options": ["S", ["M", "Medium"]]}}`, "US")
  expect advice(family, [us]) == ["Remove A: clears US/B", "Set title on A to any text: helps US/A"]
  expect advice(family, [us, shop(needs_title)])
    == ["Set title on A to any text: helps US/A, clears DE/A", "Remove A: clears US/B"]
}

test "of three twins, the earliest of those that would be ready stays" {
  (first, removal) = each(
    (`"size": "M"`, "Remove A, C: clears DE/B"),
    (`"size": "M", "title": "Coat"`, "Remove B, C: clears DE/A"),
  )

  family = jackets("", [first, `"size": "M", "title": "Coat"`, `"size": "M", "title": "Coat"`])
  lines = advice(family, [shop(needs_title)]).map(line => "{line.trim_prefix("or ")}")
  expect lines.filter(line => line.starts_with("Remove")) == [removal]
}

test "one new translation tells every pair of twins apart" {
  german = `"translations": {"de": {"color": {"Navy": "Blau", "Royal": "Blau"}}}`
  variants = [
    `"size": 1, "color": "Navy"`,
    `"size": 1, "color": "Royal"`,
    `"size": 2, "color": "Royal"`,
    `"size": 2, "color": "NAVY"`,
  ]

  family = jackets("", variants, german, `"size", "color"`)
  expect advice(family, [shop(`"color": {"translation": "required"}`)]) == [
    `Translate color "Navy" into de as any text, not already in use: clears DE/A DE/B DE/C DE/D`,
    `or Translate color "Royal" into de as any text, not already in use: clears DE/A DE/B DE/C DE/D`,
  ]
}

test "a new translation can't be another name for an option that's in use" {
  market = shop(`
    "size": {"format": {"options": [["S", "small"], "M", "L"]}, "translation": "recommended"}
    `)

  expect advice(jackets("", [`"size": "Small"`, `"size": "M"`]), [market])[1]
    == `Translate size "M" into de as any text, not already in use, other than "S": clears DE/B`
}

test "outsiders move together, and one that would still be blocked isn't said to be cleared" {
  family =
    jackets("", [`"size": 1`, `"size": 2`, `"size": 3, "category": "vests"`, `"category": "vests"`])

  expect advice(family, [shop("")])[..2] == [
    "Move C, D to a separate listing: clears DE/C, helps DE/D",
    `or Set category on C, D to "jackets": clears DE/C, helps DE/D`,
  ]
}

test "an identifier is asked for one variant at a time" {
  market = shop(`"ean": {"need": "required", "consistency": "distinct"}`)
  expect advice(jackets("", [`"size": 1`, `"size": 2`]), [market])
    == ["Set ean on A to any text: clears DE/A", "Set ean on B to any text: clears DE/B"]
  expect advice(jackets(`"ean": 7`, [`"size": 1`, `"size": 2`]), [market])[0]
    == "Set ean on A to any text, not already in use: clears DE/A DE/B"
}

test "one barcode isn't proposed for every variant where another market needs them to differ" {
  markets = [
    shop(`"ean": {"need": "required"}`, "US"),
    shop(`"ean": {"need": "required", "consistency": "distinct"}`),
  ]

  expect advice(jackets("", [`"size": 1`, `"size": 2`]), markets) == [
    "Set the shared ean for US to any text: clears US/A US/B",
    "Set ean on A to any text: clears US/A DE/A",
    "Set ean on B to any text: clears US/B DE/B",
  ]
}

test "a variant gets a fix of its own if no one value suits its whole group" {
  variants = [
    `"size": "S", "color": "red"`,
    `"size": "M", "color": "red"`,
    `"size": "Sm", "color": "red"`,
    `"size": "M", "color": "tan"`,
    `"size": "Sm", "color": "tan"`,
  ]

  market = shop(`"size": {"format": {"options": ["S", "M"]}}`)
  expect advice(jackets("", variants, choices: `"size", "color"`), [market])
    == [`Set size on E to "S": clears DE/E`]
}

test "a measure that has to be short still gets a fix" {
  market = shop(`
    "weight": {"need": "required", "max_length": 6, "format": {"measure": "mass", "max": "30 kg"}}
    `)

  expect advice(jackets("", [`"size": 1`]), [market])
    == ["Set the shared weight to a mass of at most 30000 g, up to 6 characters: clears DE/A"]
}

test "a size that's too long can keep its meaning under a shorter name" {
  market = shop(`"size": {"format": {"options": [["M", "medium"], "L"]}, "max_length": 3}`)
  expect advice(jackets("", [`"size": "medium"`, `"size": "L"`]), [market])
    == [`Set size on A to "M": clears DE/A`]
}

test "a fix writes an amount so that the family can read it in just one way" {
  market =
    shop(`"net": {"need": "required", "format": {"options": ["1.500 g", "2,500 g", "3.125 g"]}}`)
  expect advice(jackets("", [`"size": 1`]), [market])
    == [`Set the shared net to "1.500 g" or "3.125 g": clears DE/A`]
  expect advice(jackets("", [`"size": 1`], language: "de"), [market])
    == [`Set the shared net to "1.5 g" or "3.1250 g": clears DE/A`]
}

const only_acme = `"brand": {"consistency": "same", "format": {"options": ["Acme"]}}`

test "a brand that isn't accepted can be replaced or moved out, in one fix" {
  family = jackets(`"brand": "Acme"`, [`"size": 1`, `"size": 2, "brand": "Bolt"`])
  expect advice(family, [shop(only_acme)])
    == [`Set brand on B to "Acme": clears DE/B`, "or Move B to a separate listing: unblocks DE/B"]
}

test "a listing's invalid brand is replaced all at once, wherever it was given" {
  family = jackets(`"brand": "Bolt"`, [`"size": 1`, `"size": 2`, `"size": 3, "brand": "BOLT"`])
  expect advice(family, [shop(only_acme)])
    == [`Set brand on A, B, C to "Acme": clears DE/A DE/B DE/C`]
}

test "a missing conversion is fixed once, in its row" {
  (last, expected) = each(
    ("L/Navy", `Set size in the size row "L" for JP to "S" or "LL": clears JP/C JP/F`),
    (`L/Navy; JP: "size": "LL"`, `Set size in the size row "L" for JP to "LL" or "S": clears JP/C`),
  )

  family = charted(chart_without_japans_l(), ["S", "M", "L", "S/Navy", "M/Navy", last])
  expect advice(family, three_shops()) == [expected]
}

test "a row is added under the family's first spelling" {
  expect advice(charted(full_chart, ["S", "medium", "L", "MEDIUM/Navy"]), three_shops()) == [
    `Set size in the size row "medium" for DE to "48": clears DE/B DE/D`,
    `Set size in the size row "medium" for JP to "S" or "L": clears JP/B JP/D`,
  ]
}

test "the twins that two rows make share one fix, in either row" {
  chart = full_chart.replace("50", "48")
  expect advice(charted(chart, ["S", "M", "L"]), three_shops())[0]
    == `Set size in the size row "L" for DE to "50": clears DE/B DE/C`

  lines = advice(charted(chart, ["S", "M", "L", "L/Navy", "M/Navy"]), three_shops())
  expect lines[..2] == [
    `Set size in the size row "L" for DE to "50": clears DE/B DE/C DE/D DE/E`,
    `or Set size in the size row "M" for DE to "50": clears DE/B DE/C DE/D DE/E`,
  ]
  expect lines[2..].all(line => line.starts_with("or Set color on"))
}

const needs_image = `, "image": {"need": "required"}`

test "what a chart mentions is asked for once for each row, and never shared" {
  variants = ["S", "M", "S/Navy", "M/Navy", "S/Olive", "M/Olive"]
  markets = [sized_shop("US", needs_image)]
  expected: List<Text> = [
    `Set image in the color row "Red" to any text: clears US/A US/B`,
    `Set image in the color row "Navy" to any text: clears US/C US/D`,
    `Set image in the color row "Olive" to any text: clears US/E US/F`,
  ]

  chart = `"color": {"Red": {"details": {"image": null}}}`
  expect advice(charted(chart.replace("null", `"red.jpg"`), variants), markets) == expected[1..]
  expect advice(charted(chart, variants), markets) == expected
}

test "a faulty value is fixed where it's kept, for one market if another accepts it" {
  chart = `"color": {"Red": {"details": {"image": "crimson.jpg"}}}`
  family = charted(chart, ["S", "M", "S/Navy"], `"image": "general.jpg"`)
  strict = shop(`"image": {"format": {"options": ["a"]}}`)
  expect advice(family, [strict]) == [
    `Set image in the color row "Red" to "a": clears DE/A DE/B`,
    `Set the shared image to "a": clears DE/C`,
  ]
  expect advice(family, [strict, sized_shop("US", needs_image)])[0]
    == `Set image in the color row "Red" for DE to "a": clears DE/A DE/B`
}

test "an identifier, a withdrawn value and one with no choice to go by are fixed on the variant" {
  chart = `"color": {"Tan": {"details": {"image": "tan.jpg"}}}`
  var family = charted(chart, ["S"])
  markets = [sized_shop("US", needs_image)]
  distinct = shop(`"image": {"need": "required", "consistency": "distinct"}`)
  expect advice(family, [distinct, markets[0]]) == [
    "Set image on A to any text: clears DE/A US/A",
    `Set image in the color row "Red" for US to any text: clears US/A`,
  ]

  family.variants["A"].everywhere["image"] = none
  expect advice(family, markets) == ["Set image on A to any text: clears US/A"]
  expect advice(charted(chart, ["S/"]), markets).has("Set image on A to any text: helps US/A")
}

test "a variant gets a fix of its own if no one value suits its whole row" {
  market = shop(`"size": {"format": {"options": [46, 48]}}`)
  variants = ["S", "M", "L", "M/Navy", "L/Navy"]
  expect advice(charted(full_chart, variants), [market, sized_shop("US")])
    == [`Set size on E for DE to "46": clears DE/E`]
  expect advice(charted(full_chart.replace("50", "48"), variants), [market, sized_shop("US")])
    .has(`Set size on E for DE to "46": clears DE/D DE/E`)
}

const chart_with_chests = `
  "size": {
    "S": {"markets": {"DE": {"size": "46"}, "JP": {"size": "M"}}, "details": {"chest": "36 in"}},
    "M": {"markets": {"DE": {"size": "48"}, "JP": {"size": "L"}}, "details": {"chest": "38 in"}},
    "L": {"markets": {"DE": {"size": "50"}, "JP": {"size": "LL"}}, "details": {"chest": "40 in"}}
  }
  `

test "a twin is moved to another row, with all that follows" {
  markets = [sized_shop("US"), sized_shop("DE", `, "chest": {"need": "required"}`)]
  family = charted(chart_with_chests, ["S", "M", "M"])
  report = assess(family, markets)
  expect report.unused_rows.map(row => row.value.text) == ["L"]
  for judgment in report.judgments {
    expect judgment.verdicts.map(verdict => verdict.is_twin()) == [false, true, true]
  }

  move = `Set size on C to "L"`
  expect advice(family, markets).filter(line => line.contains(move))
    == ["{move}: clears US/B US/C DE/B DE/C"]

  chestless = charted(chart_with_chests.replace(`"chest": "40 in"`, ""), ["S", "M", "M"])
  expect advice(chestless, markets).filter(line => line.contains(move))
    == ["or {move}: clears US/B US/C DE/B, helps DE/C"]
}

test "where every market converts, only the rows' values are offered" {
  expect advice(charted(full_chart, ["S", "M", "M"]), [sized_shop("DE")])
      .filter(line => line.contains("size on C"))
    == [`Set size on C to "L": clears DE/B DE/C`]
  expect advice(charted(full_chart, ["S", ""]), [sized_shop("DE"), sized_shop("JP")])
    == [`Set size on B to "M" or "L": clears DE/B JP/B`]
}

test "a value that's not already in use doesn't name a row" {
  expect advice(charted(full_chart, [""]), [shop("", "US"), sized_shop("DE")]) == [
    `Set size on A to "S" or "M" or "L": clears US/A DE/A`,
    "or Set size on A to any text, not already in use: clears US/A",
  ]
}

test "a row is offered even if it's named by an alias, however long the market's list is" {
  numbers = List.filled_by(each(1, 200), number => "{number}").join(", ")
  us = shop(`"size": {"format": {"options": [` + numbers + `, ["M", "medium"]]}}`, "US")
  family = charted(`"size": {"medium": {"markets": {"DE": {"size": 48}}}}`, ["Mm"])
  expect advice(family, [us, sized_shop("DE")])[0].starts_with(`Set size on A to "medium"`)
}

test "a variant isn't moved for one market if another accepts its conversion" {
  family = charted(full_chart.replace(`"L": {`, `"XL": {`), ["S", "XL"])
  expect advice(family, three_shops()) == [`Set size on B for US to "M" or "L": clears US/B`]
}

test "a row is offered only if its name suits the category that it brings" {
  chart = `
    "size": {
      "S": {"details": {"category": "vests"}},
      "M": {"details": {"category": "hats"}},
      "L": {}
    }
    `

  market = shop("", for_jackets: `"size": {"format": {"options": ["XL"]}}`)
  expect advice(charted(chart, ["?"]), [market]) == [`Set size on A to "XL" or "S": clears DE/A`]
}
