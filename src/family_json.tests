import ./excerpt { Excerpt }
import ./samples { shop }

fn family_with(fields: Str) -> Family {
  read_family(`{"name": "Jacket", "language": "en", "choices": ["size"], ` + fields + `}`)
}

test "the most specific detail wins, and a null or a blank withdraws one" {
  family = family_with(`
    "details": {"a": "family", "b": "family", "c": "family", "d": "family", "e": 1.50, "f": true},
    "markets": {"DE": {"b": "family in DE", "c": "family in DE", "d": "family in DE", "e": null}},
    "variants": [{
      "sku": "A",
      "details": {"c": "variant", "d": "variant"},
      "markets": {"DE": {"d": "variant in DE", "f": " "}}
    }]
    `)

  attributes = ["a", "b", "c", "d", "e", "f", "g"]
  expect attributes.map(name => family.value("A", "DE", name)?.text else "-")
    == ["family", "family in DE", "variant", "variant in DE", "-", "-", "-"]
  expect attributes.map(name => family.value("A", "US", name)?.text else "-")
    == ["family", "family", "variant", "variant", "1.50", "true", "-"]
}

fn translated(family: Family, attribute: Str, text: Str, tag: Str) -> Text? {
  market = shop("", languages: "\"{tag}\"")
  Excerpt.of(family, "A", market)
    .translate(attribute, try Value.read(text, :decimal_point), try Language.read(tag))?.text
}

test "a translation is found by attribute, normalized text and the closest language" {
  family = family_with(`
    "variants": [{"sku": "A"}],
    "translations": {
      "fr": {"color": {"Navy": "Marine", "Red": "Rouge", "Teal": ""}},
      "fr-CA": {"color": {"Navy": "Bleu marin"}}
    }
    `)

  expect translated(family, "color", " NAVY", "fr-CA") == "Bleu marin"
  expect translated(family, "color", "Navy", "fr") == "Marine"
  expect translated(family, "color", "Red", "fr-CA") == "Rouge"
  expect translated(family, "color", "Red", "en-GB") == "Red"
  expect translated(family, "color", "Teal", "fr") is none
  expect translated(family, "title", "Red", "fr") is none
}

test "a repeated name is refused even if it isn't a row's" {
  fields = each(`"details": {"a": 1, "a": 2}`, `"charts": {"size": {"M": {}}, "size": {"L": {}}}`)
  expect family_with(`"variants": [{"sku": "A"}], ` + fields) fails json.Error {
    cause: :duplicate_name,
    ..,
  }
}

test "a malformed family is refused, with the place of the mistake" {
  for (fields, expected) in [
    (`"variants": []`, "variants"),
    (`"variants": [{"sku": "A"}, {"sku": "A"}]`, "variants[1].sku"),
    (`"variants": [{"sku": " "}]`, "variants[0].sku"),
    (`"variants": [{"sku": "A", "detail": {}}]`, "variants[0].detail"),
    (`"variants": [{"sku": "A"}], "details": {"size": ["S"]}`, "details.size"),
    (
      `"variants": [{"sku": "A"}], "translations": {"de": {"c": {"X": "1", "x": "2"}}}`,
      "translations.de.c.x",
    ),
  ] {
    var path = ""
    _ = family_with(fields) catch e { path = e.path }
    expect path == expected
  }
}
