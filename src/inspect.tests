import ./market { Market }
import ./market_json { read_markets }
import ./samples { gap_name, jackets, shop }

// Returns the gaps of a size M jacket with these details, with a "!" after each one that blocks.
fn gaps_of(details: Str, market: Market, more: Str = "") -> Text {
  family = jackets(`"size": "M"`, [details], more)
  find_gaps(Excerpt.of(family, "A", market)).map(gap_name).join(", ")
}

test "only what's required blocks, but any invalid value is reported" {
  market = shop(`
    "a": {"need": "required", "format": {"options": ["x"]}},
    "b": {"need": "recommended", "format": {"options": ["x"]}},
    "c": {"format": {"options": ["x"]}}
    `)

  expect gaps_of("", market) == "a missing!, b missing"
  expect gaps_of(`"a": "y", "b": "y", "c": "y"`, market) == "a invalid!, b invalid, c invalid"
  expect gaps_of(`"a": "X", "b": "x ", "unasked": "y"`, market) == ""
}

test "a variant needs its choices, and a category that's a leaf" {
  expect gaps_of(`"size": null`, shop("")) == "size missing!"
  expect gaps_of(`"category": ""`, shop("")) == "category missing!"
  expect gaps_of(`"category": "clothing"`, shop("")) == "category invalid!"
  expect gaps_of(`"category": "VESTS"`, shop("")) == ""
}

test "a measure is held to its range in any unit" {
  market = shop(`"weight": {"need": "required", "format": {"measure": "mass", "max": "1 lb"}}`)
  expect gaps_of(`"weight": ` + each(`"16 oz"`, `"0,45 kg"`), market) == ""
  expect gaps_of(`"weight": ` + each(`"453.6 g"`, `400`, `"4 cm"`), market) == "weight invalid!"
}

test "a conditional attribute is needed only when all of its conditions hold" {
  market = shop(`
    "fill": {"format": {"options": [["down", "feathers"], "wool"]}},
    "source": {"need": "required", "when": [{"attribute": "fill", "is": ["down"]}, {"attribute": "hood"}]}
    `)

  expect gaps_of(`"fill": "Feathers", "hood": "fixed"`, market) == "source missing!"
  expect gaps_of(each(`"fill": "down"`, `"fill": "wool", "hood": "fixed"`, `"hood": 1`), market)
    == ""
}

test "each of a market's languages needs the variant's own text translated" {
  market = shop(
    `"title": {"need": "required", "translation": "required"}, "care": {"translation": "required"}`,
    languages: `"en", "de", "fr"`,
  )

  german = `"translations": {"de": {"title": {"Jacket": "Jacke"}}}`
  expect gaps_of(`"title": "Jacket"`, market, german) == "title lacks fr!"
  expect gaps_of(`"title": "Parka"`, market, german) == "title lacks de!, title lacks fr!"
  expect gaps_of(`"care": "Wash"`, market) == "title missing!, care lacks de, care lacks fr"
}

test "a family's own text isn't replaced by a translation into a broader language" {
  french = `"translations": {"fr": {"title": {"Tuque": "Bonnet en laine"}}}`
  family = jackets(`"title": "Tuque"`, [`"size": "M"`], french, language: "fr-CA")
  title = `"title": {"need": "required", "translation": "required", "max_length": 10}`
  expect find_gaps(Excerpt.of(family, "A", shop(title, "CA", `"fr-CA"`))) == []
  expect find_gaps(Excerpt.of(family, "A", shop(title, "FR", `"fr-FR"`))).map(gap_name)
    == ["title long in fr-fr!"]
}

test "a length limit applies to the text that's shown" {
  market = shop(`"title": {"need": "required", "max_length": 5, "translation": "recommended"}`)
  german = `"translations": {"de": {"title": {"Jacket": "Jäcke", "Coat": "Mantel"}}}`
  expect gaps_of(`"title": "Jacket"`, market, german) == ""
  expect gaps_of(`"title": "Coat"`, market, german) == "title long in de!"
  expect gaps_of(`"title": "Anorak"`, market, german) == "title lacks de, title long!"
}

test "a variant is asked for what the lowest category that speaks of it asks" {
  var tree = "", expected: Need? = none
  details = each("a", "b", "a b", "c").words().list()
  for id in ["jackets", "outerwear", "clothing"] {
    (need, when) = (each(none, Need.optional, :recommended, :required), each("", "a", "b"))
    var stated = ""
    if need is some(own) {
      conditions: Text = if when == "" { "null" } else { `[{"attribute": "` + when + `"}]` }
      stated = "\"need\": \"{own}\", \"when\": {conditions}"
      if expected is none and (when == "" or details.has(when)) { expected = own }
    }

    tree = """
      \{"id": "{id}", "requirements": \{"warning": \{{stated}\}\}, "children": [{tree}]\}
      """
  }

  market = read_markets(`{"DE": {"languages": ["de"], "categories": [` + tree + `]}}`)[0]
  expect gaps_of(details.map(name => "\"{name}\": 1").join(", "), market)
    == match expected else :optional {
      :optional => ""
      :recommended => "warning missing"
      :required => "warning missing!"
    }
}
