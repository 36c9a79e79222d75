import ./family_json { read_family }
import ./market_json { read_markets }
import ./readiness { assess }
import ./samples { jackets, shop }

// Returns the lines under one of the printed report's headings.
fn section(report: Report, heading: Str) -> Text {
  text = render(report)
  (_, some(rest)) = text.cut_text("\n\n{heading}\n") else panic("the report has that heading")
  rest.cut_text("\n\n").0.trim_end()
}

test "a repeated identifier, a long translation and a missing one are each put into words" {
  family = jackets(
    "",
    [
      `"size": "S", "color": "Red", "ean": 1`,
      `"size": "M", "color": "Navy", "ean": 1`,
      `"size": "L", "color": "Teal", "ean": 2`,
    ],
    `"translations": {"de": {"color": {"Red": "Rot", "Navy": "Marineblau"}}}`,
    `"size", "color"`,
  )

  market = shop(`
    "color": {"max_length": 6, "translation": "recommended"}, "ean": {"consistency": "distinct"}
    `)

  expect section(assess(family, [market]), "Findings") == """
    - has the same ean as B
        blocks in DE: A
    - color is over 6 characters in de
        blocks in DE: B
    - has the same ean as A
        blocks in DE: B
    - color "Teal" has no de translation
        limits in DE: C
    """
}

test "a fix describes a least mass, any number, and a text of one character" {
  requirements = `
    "weight": {"need": "required", "format": {"measure": "mass", "min": "1 kg"}},
    "count": {"need": "recommended", "format": {"measure": "number"}},
    "grade": {"need": "recommended", "format": "text", "max_length": 1}
    `

  report = assess(jackets("", [`"size": "M"`]), [shop(requirements, "US", `"en"`)])
  expect section(report, "Fixes") == """
    1. Set the shared weight to a mass of at least 1000 g
        unblocks in US: every variant
    2. Set the shared count to a number
        helps in US: every variant
    3. Set the shared grade to any text, up to 1 character
        helps in US: every variant
    """
}

test "a fix that unblocks comes before those that only help, which go by how many they help" {
  family = jackets("", [
    `"size": "M"`,
    `"size": "M", "title": "Coat"`,
    `"size": "S", "title": "Coat", "care": "Wash"`,
  ])

  requirements = `
    "title": {"need": "required"},
    "care": {"need": "recommended"},
    "size": {"format": {"options": ["S", "M"]}}
    `

  expect section(assess(family, [shop(requirements, "US", `"en"`)]), "Fixes") == """
    1. Remove A
        unblocks in US: B
    2. Set care on A, B to any text
        helps in US: A, B
    3. Set title on A to any text
        helps in US: A
    """
}

const jacket_json: [u8] = embed "../examples/jacket.json"
const markets_json: [u8] = embed "../examples/markets.json"

test "markets that have the same finding on the same variants share a line" {
  lines = """
    - image is missing
        limits in US, CA: RED-XS, RED-S, RED-M, RED-L, RED-XL, RED-XXL
    - belongs in a separate listing: brand is "Fjell", not "Nordvik"
        blocks in US, DE: OLIVE-XS
    """

  report = assess(read_family(jacket_json), read_markets(markets_json))
  expect "\n{section(report, "Findings")}\n".contains("\n{lines}\n")
}
