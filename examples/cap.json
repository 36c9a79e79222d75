{
  "name": "Wool cap",
  "language": "en",
  "choices": ["size"],
  "details": {"category": "hats"},
  "variants": [
    {"sku": "CAP-S", "details": {"size": "S", "image": "cap.jpg"}},
    {"sku": "CAP-M", "details": {"size": "M", "image": "cap.jpg"}},
    {"sku": "CAP-L", "details": {"size": "L"}}
  ]
}
