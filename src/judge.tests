import ./family { Origin }
import ./model { plain_findings, plain_status, written_out }
import ./readiness { assess }
import ./samples { gap_name, jackets, shop }
import ./summaries { findings }
import ./wording { remarks }
import ./worlds { Field, World }

fn statuses(family: Family, market: Market) -> Text {
  judge_in(family, market).verdicts.map(verdict => "{verdict.status()}").join(" ")
}

test "variants are ready, limited or blocked by their worst gap" {
  family = jackets("", [`"size": "S", "a": 1, "b": 1`, `"size": "M", "a": 1`, `"size": "L"`])
  market = shop(`"a": {"need": "required"}, "b": {"need": "recommended"}`)
  expect statuses(family, market) == "ready limited blocked"
  expect statuses(family, shop("")) == "ready ready ready"
}

test "all variants with the same normalized choices are blocked" {
  family =
    jackets("", [`"size": "12 in"`, `"size": "30 cm"`, `"size": "1FT"`, `"size": "30,48 cm"`])
  expect statuses(family, shop("")) == "blocked ready blocked blocked"
  verdicts = judge_in(family, shop("")).verdicts
  expect verdicts[0].conflicts == [:twin("C", none)] and verdicts[3].conflicts == [:twin("A", none)]
}

test "a decimal comma, another inch mark or a control character doesn't hide a twin" {
  (first, second) = each(
    (`"size": 42.5`, `"size": "42,5"`),
    (`"size": "12 in"`, `"size": "12”"`),
    (`"size": "Tall"`, `"size": "Tall\u0000"`),
  )

  expect statuses(jackets("", [first, second]), shop("")) == "blocked blocked"
}

fn sized(sizes: [Str]) -> Family {
  variants = sizes.map(size => "\"size\": \"{size}\"")
  jackets("", variants.map(details => details[..]))
}

test "a fraction, a space in a number or a typographer's mark doesn't hide a twin" {
  pair = each(
    ["10½", "10.5"],
    ["10 1/2", "10,5"],
    ["⅜ in", "9.525 mm"],
    ["1/2 in", "0.5 in"],
    ["1 000 g", "1 kg"],
    ["32 in.", "32 in"],
    ["Men's", "Men’s"],
    ["S-M", "S–M"],
    ["10x20 cm", "10 × 20 cm"],
  )

  expect statuses(sized(pair), shop("")) == "blocked blocked"
}

test "a unit's point before a bracket or punctuation doesn't hide a twin" {
  pair = each(
    ["Small (8 oz.)", "Small (8 oz)"],
    ["8 oz., Mint", "8 oz, Mint"],
    ["8 oz./227 g", "8 oz/227 g"],
    ["8 oz.-Mint", "8 oz-Mint"],
  )

  expect statuses(sized(pair), shop("")) == "blocked blocked"
}

test "sizes differ if their amounts do, or by a point after a word that isn't a unit" {
  pair = each(["Small (8 oz.)", "Small (9 oz)"], ["Vol. (2)", "Vol (2)"])
  expect statuses(sized(pair), shop("")) == "ready ready"
}

test "a half size next to another number doesn't hide a twin" {
  pair = each(
    ["15½/34", "15.5/34"],
    ["9½/10½", "9.5/10.5"],
    ["9/9½", "9/9.5"],
    ["10½ 110 mm", "10.5 110 mm"],
    ["10 1/2 110 mm", "10.5 110 mm"],
    ["1 000½ g", "1000.5 g"],
  )

  expect statuses(sized(pair), shop("")) == "blocked blocked"
}

test "the number beside a half size tells sizes apart, and a typed run of slashes is a label" {
  pair = each(
    ["15½/34", "15½/35"],
    ["9/9½", "9½/9"],
    ["1/2/3", "0.5/3"],
    ["15 1/2/34", "15.5/34"],
    ["10½ 110 mm", "10.511 mm"],
  )

  expect statuses(sized(pair), shop("")) == "ready ready"
}

test "options, conditions and rows read a fraction and a unit's point as twins do" {
  chart = `
    "charts": {"size": {
      "15.5/34": {"details": {"chest": "40 in"}}, "Large (16 oz)": {"details": {"chest": "44 in"}}
    }}
    `

  market = shop(`
    "size": {"format": {"options": ["15.5/34", "Large (16 oz)"]}},
    "chest": {"need": "required"},
    "warning": {"need": "required", "when": [{"attribute": "size", "is": ["Large (16 oz)"]}]}
    `)

  report = assess(jackets("", [`"size": "15½/34"`, `"size": "Large (16 oz.)"`], chart), [market])
  verdicts = report.judgments[0].verdicts
  expect verdicts.map(verdict => verdict.status()) == [:ready, :blocked]
  expect remarks(verdicts[1]).map(remark => remark.message) == ["warning is missing"]
  expect report.unused_rows.is_empty()
}

test "6/8 and 32/34 are labels, and a market may list two spellings of one size" {
  pair = each(["3/4", "6/8"], ["32/34", "16/17"], ["10½", "101/2"], ["0", "00"])
  expect statuses(sized(pair), shop("")) == "ready ready"
  market = shop(`"size": {"format": {"options": [["10.5", "10½"], "11"]}}`)
  expect statuses(sized(["10 1/2", "11"]), market) == "ready ready"
}

test "gauges 0G and 00G are two sizes, and not the same mass" {
  market = shop(each("", `"size": {"format": {"options": ["00G", "0G", "2G"]}}`))
  expect statuses(jackets("", [`"size": "0G"`, `"size": "00G"`]), market) == "ready ready"
}

test "an alias makes twins only in the market that has it" {
  family = jackets("", [`"size": "S"`, `"size": "Small"`])
  expect statuses(family, shop(`"size": {"format": {"options": [["S", "small"]]}}`))
    == "blocked blocked"
  expect statuses(family, shop("")) == "ready ready"
}

test "a family with no choices can have only one variant" {
  expect statuses(jackets("", [""], choices: ""), shop("")) == "ready"
  expect statuses(jackets("", ["", ""], choices: ""), shop("")) == "blocked blocked"
}

test "two choices with one translation are twins where it's shown" {
  german = `"translations": {"de": {"color": {"Navy": "Blau", "Royal": "blau", "Red": "Rot"}}}`
  family = jackets("", [`"color": "Navy"`, `"color": "Royal"`, `"color": "Red"`], german, `"color"`)
  requirements = `"color": {"translation": "required"}`
  expect statuses(family, shop(requirements)) == "blocked blocked ready"
  expect statuses(family, shop(requirements, "US", `"en"`)) == "ready ready ready"
}

test "an untranslated alias doesn't hide twins that a translation makes" {
  german = `"translations": {"de": {"color": {"Navy": "Blau", "Royal": "Blau"}}}`
  variants = [`"size": "Small", "color": "Navy"`, `"size": "S", "color": "Royal"`]
  market = shop(`
    "size": {"format": {"options": [["S", "small"]]}, "translation": "recommended"},
    "color": {"translation": "required"}
    `)

  expect statuses(jackets("", variants, german, `"size", "color"`), market) == "blocked blocked"
}

test "a translation that's any name of another variant's option makes twins" {
  german = `"translations": {"de": {"size": {"M": "` + each("S", "Small", "petite") + `"}}}`
  market = shop(`
    "size": {"format": {"options": [["S", "small", "petite"], "M"]}, "translation": "recommended"}
    `)

  expect statuses(jackets("", [`"size": "Small"`, `"size": "M"`], german), market)
    == "blocked blocked"
}

test "twins can match in one choice as aliases, and in another only once it's translated" {
  german = `
    "translations": {"de": {
      "size": {"S": "S", "Small": "Klein", "M": "Klein"},
      "color": {"Navy": "Blau", "Royal": "Blau", "Red": "Rot"}
    }}
    `

  market = shop(`
    "size": {"format": {"options": [["S", "small"], "M"]}, "translation": "required"},
    "color": {"translation": "required"}
    `)

  for (variants, expected) in [
    ([`"size": "S", "color": "Navy"`, `"size": "Small", "color": "Royal"`], "blocked blocked"),
    ([`"size": "S", "color": "Navy"`, `"size": "Small", "color": "Red"`], "ready ready"),
  ] {
    expect statuses(jackets("", variants, german, `"size", "color"`), market) == expected
  }

  // S is like Small, and Small reads like M, but a buyer can still tell S from M.
  chain = [
    `"size": "S", "color": "Navy"`,
    `"size": "Small", "color": "Red"`,
    `"size": "M", "color": "Navy"`,
  ]
  expect statuses(jackets("", chain, german, `"size", "color"`), market) == "ready ready ready"
}

test "another category or brand belongs in a separate listing, and blocks nothing in this one" {
  family = jackets(`"brand": "Acme"`, [
    `"size": "S", "category": "vests"`,
    `"size": "S"`,
    `"size": "M", "brand": "Bolt"`,
    `"size": "M", "brand": "ACME"`,
    `"size": "L", "brand": null`,
  ])

  market = shop(`"brand": {"consistency": "same"}`)
  expect statuses(family, market) == "blocked ready blocked ready ready"
  expect judge_in(family, market).verdicts[2].conflicts == [:outsider("brand", "Bolt", "Acme")]
}

fn branded(brands: [Str]) -> Family {
  variants = List.filled_by(brands.size, at => "\"size\": {at}, \"brand\": \"{brands[at]}\"")
  jackets("", variants.map(details => details[..]))
}

test "a brand that the market doesn't accept still can't share a listing with another" {
  market = shop(`"brand": {"consistency": "same", "format": {"options": ["Acme"]}}`)
  family = branded(["Acme", "Acme", "Bolt"])
  expect statuses(family, market) == "ready ready blocked"
  expect judge_in(family, market).verdicts[2].conflicts == [:outsider("brand", "Bolt", "Acme")]
  expect statuses(branded(["Acme", "Bolt", "BOLT"]), market) == "blocked limited limited"
}

test "an invalid value has no vote if it's required, and is never a repeated identifier" {
  (family, format) = (branded(["Acme", "Bolt", "BOLT"]), `"format": {"options": ["Acme"]}}`)
  expect statuses(family, shop(`"brand": {"need": "required", "consistency": "same", ` + format))
    == "ready blocked blocked"
  expect statuses(family, shop(`"brand": {"consistency": "distinct", ` + format))
    == "ready limited limited"
}

test "a choice that the category doesn't offer splits the family, and a tie goes to the first" {
  family = jackets("", [`"fill": "wool"`, `"fill": "down"`], choices: `"fill"`)
  expect statuses(family, shop("")) == "ready blocked"
}

test "a variant with an unknown category has no say in which items belong together" {
  family =
    jackets("", [`"size": 1, "brand": "Bolt", "category": "hats"`, `"size": 2, "brand": "Acme"`])
  expect statuses(family, shop(`"brand": {"consistency": "same"}`)) == "blocked ready"
}

test "an identifier can't be shared" {
  family =
    jackets("", [`"size": "S", "ean": 1`, `"size": "M", "ean": "1"`, `"size": "L"`, `"size": "XL"`])
  expect statuses(family, shop(`"ean": {"consistency": "distinct"}`))
    == "blocked blocked ready ready"
}

test "an identifier can't be shared even as a choice that the category doesn't offer" {
  family = jackets(`"ean": 1`, [`"size": "S"`, `"size": "M"`], choices: `"size", "ean"`)
  expect statuses(family, shop(`"ean": {"consistency": "distinct"}`)) == "blocked blocked"
}

const fills_and_hoods: List<Str> = [
  `"size": 1, "fill": "down"`,
  `"size": 2, "fill": "wool", "hood": "fixed"`,
  `"size": 3, "fill": "wool"`,
  `"size": 4, "fill": "down", "hood": "fixed"`,
]

test "a child's conditional need doesn't cancel its parent's" {
  market = shop(
    `"warning": {"need": "required", "when": [{"attribute": "fill", "is": ["down"]}]}`,
    for_jackets: `"warning": {"need": "required", "when": [{"attribute": "hood"}]}`,
  )

  expect statuses(jackets("", fills_and_hoods), market) == "blocked blocked ready blocked"
}

test "a child can ask less, but only of the variants that it speaks of" {
  (family, always) = (jackets("", fills_and_hoods), `"warning": {"need": "required"}`)
  if_hooded = `"warning": {"need": "recommended", "when": [{"attribute": "hood"}]}`
  expect statuses(family, shop(always, for_jackets: if_hooded)) == "blocked limited blocked limited"
  expect statuses(family, shop(always, for_jackets: `"warning": {"need": "optional"}`))
    == "ready ready ready ready"
}

test "a weight that could be a thousand times more isn't guessed at" {
  variants = [
    `"size": 1, "weight": "1.500 g"`,
    `"size": 2, "weight": "0.500 kg"`,
    `"size": 3, "weight": "1,5 g"`,
    `"size": 4, "weight": "1 000 g"`,
    `"size": 5, "weight": "1 001 g"`,
  ]

  market = shop(`"weight": {"need": "required", "format": {"measure": "mass", "max": "1 kg"}}`)
  german = jackets("", variants, language: "de")
  expect statuses(german, market) == "blocked ready ready ready blocked"
  expect findings(german, [market]) == [
    `DE/A invalid: weight "1.500 g" can be read in two ways`,
    `DE/E invalid: weight "1 001 g" isn't accepted`,
  ]

  expect statuses(jackets("", variants, language: "en-US"), market)
    == "ready ready ready ready blocked"
}

test "a size that could be a thousand times more is invalid" {
  family = jackets("", [`"size": "1,500 g"`, `"size": "1500 g"`])
  expect statuses(family, shop("")) == "blocked ready"
  expect findings(family, [shop("")]) == [`DE/A invalid: size "1,500 g" can be read in two ways`]
}

test "an amount is read just as it's meant, or else it's said to have two readings" {
  (whole, separator) = (each("", "0", "00", "012", "1", "12", "123", "1234"), each(".", ","))
  (decimals, unit) = (each("5", "25", "125", "500", "1250"), each("g", " KG"))
  language = each("en", "EN-gb", "de", "enm")
  is_unclear = whole is "1" | "12" | "123"
    and decimals.size == 3
    and (separator == "," or language is "de" | "enm")

  // With four more zeros, nobody could take the decimals for thousands.
  (written, meant) = ("{whole}{separator}{decimals}{unit}", "{whole}.{decimals}0000{unit}")
  family = jackets("", ["\"size\": \"{written}\"", "\"size\": \"{meant}\""], language: language)
  market = shop(each("", `"size": {"format": {"measure": "mass"}}`))
  expect statuses(family, market) == if is_unclear { "blocked ready" } else { "blocked blocked" }
  expect findings(family, [market])[0].ends_with("can be read in two ways") == is_unclear
}

test "an unclear amount that isn't a choice or a measure is accepted, and matches just its spelling" {
  (named, is_match) =
    each(("1.125 G", true), ("1125 mg", false), ("1125 g", false), ("1,125 g", false))
  family = jackets(`"net": "1.125g"`, [`"size": 1`], language: "de")
  options = `"net": {"format": {"options": ["` + named + `"]}}`
  condition =
    `"note": {"need": "required", "when": [{"attribute": "net", "is": ["` + named + `"]}]}`
  expect statuses(family, shop(`"net": {"need": "required"}`)) == "ready"
  expect statuses(family, shop(options)) == if is_match { "ready" } else { "limited" }
  expect statuses(family, shop(condition)) == if is_match { "blocked" } else { "ready" }
}

fn finding_names(verdict: Verdict) -> List<Text> {
  conflicts = verdict.conflicts.map(conflict => match conflict {
    :outsider(attribute, _, _) => "{attribute} outsider!"
    :twin(_, none) => "twin!"
    :twin(_, some(language)) => "twin in {language}!"
    :repeated(attribute, _) => "{attribute} repeated!"
  })

  (verdict.gaps.map(gap_name) + conflicts).sorted()
}

test "every finding agrees with a plain model that sees one country at a time" (seed: u64) {
  world = World.draw_each(seed)
  for index, judgment in judge(world.family(), world.markets()) {
    expected = plain_findings(world, world.countries[index])
    expect judgment.verdicts.map(verdict => verdict.sku) == world.skus
    expect judgment.verdicts.map(finding_names) == expected
    expect judgment.verdicts.map(verdict => "{verdict.status()}")
      == expected.map(names => plain_status(names))
  }
}

test "every verdict is the same if the charts are written out on each variant" {
  world = World.draw_charted(u64(each(0..1000)))
  markets = world.markets()
  expect judge(world.family(), markets) == judge(written_out(world).family(), markets)
}

test "the charted worlds often take a value from each place, or withdraw it there" {
  var seen = Map<(Origin, Bool), Int>()
  for seed in 0..200 {
    family = World.draw_charted(u64(seed)).family()
    for sku, _ in family.variants {
      for field in Field.all {
        origin = family.origin(sku, "DE", field.name) else continue
        seen.increment((origin, family.value(sku, "DE", field.name) is none))
      }
    }
  }

  expect seen.size == 2 * Origin.all.size and seen.all((_, count) => count >= 10)
}

test "the random worlds often have each status and each kind of finding" {
  var seen = List<Text>()
  for seed in 0..100 {
    world = World.draw(u64(seed))
    for verdict in judge(world.family(), world.markets()).flat_map(judgment => judgment.verdicts) {
      seen += ["{verdict.status()}"] + finding_names(verdict)
    }
  }

  kinds = [
    "ready", "limited", "blocked", "missing", "invalid", "lacks", "long!", "long in", "outsider",
    "twin!", "twin in", "repeated",
  ]
  expect kinds.filter(kind => seen.count(name => name.contains(kind)) < 15) == []
}
