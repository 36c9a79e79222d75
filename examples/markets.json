{
  "US": {
    "languages": ["en-US"],
    "categories": [{
      "id": "clothing",
      "varies_by": ["size", "color"],
      "requirements": {
        "title": {"need": "required", "max_length": 80},
        "brand": {"need": "required", "consistency": "same"},
        "barcode": {"need": "required", "consistency": "distinct"},
        "image": {"need": "recommended"},
        "size": {"format": {"options": ["XS", ["S", "small"], ["M", "medium"], ["L", "large"], "XL", "XXL"]}}
      },
      "children": [{"id": "jackets"}, {"id": "vests"}]
    }]
  },
  "DE": {
    "languages": ["de"],
    "categories": [{
      "id": "bekleidung",
      "varies_by": ["size", "color"],
      "requirements": {
        "title": {"need": "required", "max_length": 80, "translation": "required"},
        "brand": {"need": "required", "consistency": "same"},
        "color": {"translation": "required"},
        "weight": {"need": "required", "format": {"measure": "mass", "min": "1 g", "max": "30 kg"}}
      },
      "children": [{
        "id": "jacken",
        "requirements": {
          "title": {"max_length": 60},
          "fill": {"need": "required", "format": {"options": [["Daunen", "down"], ["Wolle", "wool"]]}},
          "down_source": {"need": "required", "when": [{"attribute": "fill", "is": ["Daunen"]}]}
        }
      }]
    }]
  },
  "CA": {
    "languages": ["en-CA", "fr-CA"],
    "categories": [{
      "id": "apparel",
      "requirements": {
        "title": {"need": "required", "translation": "required"},
        "color": {"translation": "recommended"},
        "image": {"need": "recommended"}
      },
      "children": [{
        "id": "coats",
        "requirements": {"chest": {"need": "required", "format": {"measure": "length", "max": "2 m"}}}
      }]
    }]
  }
}
