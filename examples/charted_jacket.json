{
  "name": "Alpine jacket",
  "language": "en",
  "choices": ["size", "color"],
  "details": {"category": "jackets"},
  "charts": {
    "size": {
      "XS": {"details": {"chest": "34 in"}, "markets": {"DE": {"size": "44"}, "JP": {"size": "S"}}},
      "S": {"details": {"chest": "36 in"}, "markets": {"DE": {"size": "46"}, "JP": {"size": "M"}}},
      "M": {"details": {"chest": "38 in"}, "markets": {"DE": {"size": "48"}, "JP": {"size": "L"}}},
      "L": {"details": {"chest": "40 in"}, "markets": {"DE": {"size": "50"}, "JP": {"size": "LL"}}},
      "XL": {"details": {"chest": "42 in"}, "markets": {"DE": {"size": "52"}, "JP": {"size": "3L"}}},
      "XXL": {"details": {"chest": "44 in"}, "markets": {"DE": {"size": "54"}}}
    },
    "color": {
      "Black": {"details": {"image": "black.jpg"}},
      "Navy": {"details": {"image": "navy.jpg"}},
      "Royal": {"details": {"image": "royal.jpg"}},
      "Red": {"details": {"image": "red.jpg"}}
    }
  },
  "variants": [
    {"sku": "BLACK-XS", "details": {"color": "Black", "size": "XS"}},
    {"sku": "BLACK-S", "details": {"color": "Black", "size": "S"}},
    {"sku": "BLACK-M", "details": {"color": "Black", "size": "M"}},
    {"sku": "BLACK-L", "details": {"color": "Black", "size": "L"}},
    {"sku": "BLACK-XL", "details": {"color": "Black", "size": "XL"}},
    {"sku": "BLACK-XXL", "details": {"color": "Black", "size": "XXL"}},
    {"sku": "NAVY-XS", "details": {"color": "Navy", "size": "XS"}},
    {"sku": "NAVY-S", "details": {"color": "Navy", "size": "S"}},
    {"sku": "NAVY-M", "details": {"color": "Navy", "size": "M"}},
    {"sku": "NAVY-L", "details": {"color": "Navy", "size": "L"}},
    {"sku": "NAVY-XL", "details": {"color": "Navy", "size": "XL"}},
    {"sku": "NAVY-XXL", "details": {"color": "Navy", "size": "XXL"}},
    {"sku": "ROYAL-XS", "details": {"color": "Royal", "size": "XS"}},
    {"sku": "ROYAL-S", "details": {"color": "Royal", "size": "S"}},
    {"sku": "ROYAL-M", "details": {"color": "Royal", "size": "M"}},
    {"sku": "ROYAL-L", "details": {"color": "Royal", "size": "L"}},
    {"sku": "ROYAL-XL", "details": {"color": "Royal", "size": "XL"}},
    {"sku": "ROYAL-XXL", "details": {"color": "Royal", "size": "XXL"}},
    {"sku": "RED-XS", "details": {"color": "Red", "size": "XS"}},
    {"sku": "RED-S", "details": {"color": "Red", "size": "S"}},
    {"sku": "RED-M", "details": {"color": "Red", "size": "M"}},
    {"sku": "RED-L", "details": {"color": "Red", "size": "L"}},
    {"sku": "RED-XL", "details": {"color": "Red", "size": "XL"}},
    {"sku": "RED-XXL", "details": {"color": "Red", "size": "XXL"}},
    {"sku": "OLIVE-XS", "details": {"color": "Olive", "size": "XS"}},
    {"sku": "OLIVE-S", "details": {"color": "Olive", "size": "S"}},
    {"sku": "OLIVE-M", "details": {"color": "Olive", "size": "M"}},
    {"sku": "OLIVE-L", "details": {"color": "Olive", "size": "L"}},
    {"sku": "OLIVE-XL", "details": {"color": "Olive", "size": "XL"}},
    {"sku": "OLIVE-XXL", "details": {"color": "Olive", "size": "XXL"}}
  ]
}
