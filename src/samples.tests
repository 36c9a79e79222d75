// Small families and markets for the tests.
import ./family { Family }
import ./family_json { read_family }
import ./finding { Gap }
import ./language { Language }
import ./market { Market }
import ./market_json { read_markets }
import ./measure { Notation }
import ./value { Value }

pub fn value(text: Str, notation: Notation = :decimal_point) -> Value {
  Value.read(text, notation) else panic("the test's value isn't blank")
}

pub fn tag(text: Str) -> Language { Language.read(text) else panic("the test gives a tag") }

// Returns a family of jackets that vary by size. Each of `variants` is the inside of a variant's
// JSON details, which may be followed by those for single markets, as in
// `"size": "M"; DE: "size": 48`. Their SKUs are A, B, C and so on. `more` is further JSON fields.
pub fn jackets(
  shared: Str,
  variants: [Str],
  more: Str = "",
  choices: Str = `"size"`,
  language: Str = "en",
) -> Family {
  listed = List.filled_by(variants.size, at => variant_json("{Char(u8(65 + at))}", variants[at]))
  read_family("""
    \{
      "name": "Jacket", "language": "{language}", "choices": [{choices}], {with_comma(more)}
      "details": \{{with_comma(shared)} "category": "jackets"\},
      "variants": [{listed.join(", ")}]
    \}
    """)
}

fn variant_json(sku: Str, variant: Str) -> Text {
  parts = variant.split(';').list()
  markets = parts[1..].map(part => {
    (code, some(details)) = part.cut(':') else panic("a colon follows the market's code")
    "\"{code.trim()}\": \{{details}\}"
  })

  "\{\"sku\": \"{sku}\", \"details\": \{{parts[0]}\}, \"markets\": \{{markets.join(", ")}\}\}"
}

fn with_comma(fields: Str) -> Text {
  if fields.is_empty() { "" } else { "{fields}," }
}

// Returns a market whose categories, jackets and vests, both inherit these JSON requirements.
// `for_jackets` are those that jackets state for themselves.
pub fn shop(
  requirements: Str,
  code: Str = "DE",
  languages: Str = `"de"`,
  for_jackets: Str = "",
) -> Market {
  markets = read_markets("""
    \{"{code}": \{
      "languages": [{languages}],
      "categories": [\{
        "id": "clothing", "varies_by": ["size", "color"], "requirements": \{{requirements}\},
        "children": [\{"id": "jackets", "requirements": \{{for_jackets}\}\}, \{"id": "vests"\}]
      \}]
    \}\}
    """)

  markets[0]
}

// Names a gap briefly, with a "!" after it if it blocks.
pub fn gap_name(gap: Gap) -> Text {
  flaw: Text = match gap.flaw {
    :missing => "missing"
    :invalid(_, _) => "invalid"
    :untranslated(_, language) => "lacks {language}"
    :too_long(_, some(language)) => "long in {language}"
    :too_long(_, none) => "long"
  }

  "{gap.attribute} {flaw}{if gap.blocks { "!" } else { "" }}"
}

// Returns US, DE or JP, with its own sizes. `more` is a comma and then further JSON requirements.
pub fn sized_shop(code: Str, more: Str = "") -> Market {
  options = match code {
    "US" => `"S", ["M", "medium"], "L"`
    "DE" => "46, 48, 50"
    else => `"S", "M", "L", "LL"`
  }

  shop(`"size": {"format": {"options": [` + options + `]}}` + more, code)
}

pub fn three_shops() -> List<Market> { ["US", "DE", "JP"].map(code => sized_shop(code)) }

pub const full_chart = `
  "size": {
    "S": {"markets": {"DE": {"size": "46"}, "JP": {"size": "M"}}},
    "M": {"markets": {"DE": {"size": "48"}, "JP": {"size": "L"}}},
    "L": {"markets": {"DE": {"size": "50"}, "JP": {"size": "LL"}}}
  }
  `

pub fn chart_without_japans_l() -> Text { full_chart.replace(`, "JP": {"size": "LL"}`, "") }

// Each variant is a size, and then a slash and a color unless it's Red. Details for single markets
// may follow, as they do for `jackets`.
pub fn charted(charts: Str, variants: [Str], shared: Str = "") -> Family {
  details = variants.map(variant => {
    end = variant.find_or_end(';')
    (size, color) = variant[..end].cut('/')
    "\"size\": \"{size}\", \"color\": \"{color else "Red"}\"{variant[end..]}"
  })

  jackets(shared, details.map(text => text[..]), "\"charts\": \{{charts}\}", `"size", "color"`)
}
