{
  "US": {
    "languages": ["en"],
    "categories": [{"id": "hats", "requirements": {"image": {"need": "recommended"}}}]
  },
  "DE": {
    "languages": ["de"],
    "categories": [{"id": "hats", "requirements": {"material": {"need": "required"}}}]
  }
}
