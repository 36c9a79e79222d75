{
  "US": {
    "languages": ["en-US"],
    "categories": [{
      "id": "jackets",
      "requirements": {
        "size": {"format": {"options": ["XS", "S", "M", "L", "XL", "XXL"]}},
        "chest": {"need": "recommended", "format": {"measure": "length"}},
        "image": {"need": "recommended"}
      }
    }]
  },
  "DE": {
    "languages": ["de"],
    "categories": [{
      "id": "jackets",
      "requirements": {
        "size": {"format": {"options": ["44", "46", "48", "50", "52", "54"]}},
        "chest": {"need": "required", "format": {"measure": "length"}},
        "image": {"need": "required"}
      }
    }]
  },
  "JP": {
    "languages": ["ja"],
    "categories": [{
      "id": "jackets",
      "requirements": {
        "size": {"format": {"options": ["S", "M", "L", "LL", "3L", "4L"]}},
        "chest": {"need": "required", "format": {"measure": "length"}},
        "image": {"need": "recommended"}
      }
    }]
  }
}
