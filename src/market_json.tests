fn market_with(categories: Str) -> Market {
  read_markets(`{"DE": {"languages": ["de"], "categories": [` + categories + `]}}`)[0]
}

fn unconditional(need: Need) -> List<Clause> { [Clause { need }] }

const clothing = `
  {
    "id": "clothing",
    "varies_by": ["size"],
    "requirements": {
      "title": {"need": "required", "max_length": 80, "translation": "required"},
      "care": {"need": "required", "when": [{"attribute": "material", "is": ["wool"]}]}
    },
    "children": [
      {
        "id": "outerwear",
        "requirements": {"title": {"max_length": 60}},
        "children": [
          {"id": "Jackets", "varies_by": ["color"], "requirements": {"care": {"need": "recommended"}}}
        ]
      },
      {"id": "socks", "requirements": {"care": {"max_length": 9}}}
    ]
  }
  `

test "a category inherits each part that it doesn't state, and nothing from its siblings" {
  categories = market_with(clothing).categories
  expect categories.keys() == ["jackets", "socks"]
  (jackets, socks) = (categories["jackets"].requirements, categories["socks"].requirements)
  expect jackets["title"] == requirement.Requirement {
    clauses: unconditional(:required),
    max_length: 60,
    translation: :required,
  }

  expect jackets["care"] == requirement.Requirement { clauses: unconditional(:recommended) }
  expect socks["title"].max_length == 80
  expect socks["care"].clauses is [care] and care.need == :required and care.conditions.size == 1
}

test "a choice is always required, and can't vary unless the category allows it" {
  categories = market_with(clothing).categories
  expect categories["jackets"].requirement("color", ["color"])
    == requirement.Requirement { clauses: unconditional(:required), format: :choice_text }
  expect categories["socks"].demands(:same, "color", ["color"])
  expect not categories["jackets"].demands(:same, "color", ["color"])
  expect categories["socks"].requirement("care", ["care"]).clauses == unconditional(:required)
}

test "two leaves can't share an id" {
  expect market_with(`{"id": "hats"}, {"id": "HATS"}`) fails market.DuplicateCategory { .. }
}

test "a requirement that's misspelled or can't be met is refused" {
  requirement = each(
    `{"ned": "required"}`,
    `{"need": "always"}`,
    `{"when": [{"attribute": "b"}]}`,
    `{"need": "required", "when": [{"attribute": "b", "is": []}]}`,
    `{"max_length": 0}`,
    `{"format": "date"}`,
    `{"format": {"options": []}}`,
    `{"format": {"options": [[]]}}`,
    `{"format": {"options": [["S", "small"], ["XS", "Small"]]}}`,
    `{"format": {"measure": "mass", "min": "1 cm"}}`,
    `{"format": {"measure": "mass", "min": "1 lb", "max": "453 g"}}`,
  )

  expect market_with(
    `{"id": "hats", "requirements": {"a": ` + requirement + `}}`
  ) fails json.Error { .. }
}

expect read_markets(`{}`) fails json.Error { .. }

test "two markets can't share a code" {
  market = `"US": {"languages": ["en"], "categories": [{"id": "hats"}]}`
  expect read_markets("\{{market}, {market}\}") fails json.Error { .. }
}
