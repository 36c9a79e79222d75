{
  "name": "Alpine jacket",
  "language": "en",
  "choices": ["size", "color"],
  "details": {"title": "Alpine jacket", "brand": "Nordvik", "weight": "1.6 lb", "fill": "down"},
  "markets": {
    "US": {"category": "jackets"},
    "DE": {"category": "jacken"},
    "CA": {"category": "coats"}
  },
  "translations": {
    "de": {
      "title": {"Alpine jacket": "Alpinjacke"},
      "color": {"Black": "Schwarz", "Navy": "Blau", "Royal": "Blau", "Red": "Rot", "Olive": "Oliv"}
    },
    "fr": {
      "title": {"Alpine jacket": "Manteau alpin"},
      "color": {"Black": "Noir", "Navy": "Marine", "Royal": "Bleu roi", "Red": "Rouge"}
    }
  },
  "variants": [
    {"sku": "BLACK-XS", "details": {"color": "Black", "size": "XS", "chest": "34 in", "image": "black.jpg", "barcode": "4006300"}},
    {"sku": "BLACK-S", "details": {"color": "Black", "size": "S", "chest": "91 cm", "image": "black.jpg", "barcode": "4006301"}},
    {"sku": "BLACK-M", "details": {"color": "Black", "size": "M", "chest": "38 in", "image": "black.jpg", "barcode": "4006302"}},
    {"sku": "BLACK-L", "details": {"color": "Black", "size": "medium", "chest": "1.02 m", "image": "black.jpg", "barcode": "4006303"}},
    {"sku": "BLACK-XL", "details": {"color": "Black", "size": "XL", "chest": "107 cm", "image": "black.jpg", "barcode": "4006304"}},
    {"sku": "BLACK-XXL", "details": {"color": "Black", "size": "XXL", "image": "black.jpg", "barcode": "4006305"}},
    {"sku": "NAVY-XS", "details": {"color": "Navy", "size": "XS", "chest": "34 in", "image": "navy.jpg", "barcode": "4006310"}},
    {"sku": "NAVY-S", "details": {"color": "Navy", "size": "S", "chest": "91 cm", "image": "navy.jpg", "barcode": "4006311"}},
    {"sku": "NAVY-M", "details": {"color": "Navy", "size": "M", "chest": "38 in", "image": "navy.jpg", "barcode": "4006312"}},
    {"sku": "NAVY-L", "details": {"color": "Navy", "size": "L", "chest": "1.02 m", "image": "navy.jpg", "barcode": "4006313"}},
    {"sku": "NAVY-XL", "details": {"color": "Navy", "size": "XL", "chest": "107 cm", "image": "navy.jpg", "barcode": "4006314"}},
    {"sku": "NAVY-XXL", "details": {"color": "Navy", "size": "XXL", "image": "navy.jpg", "barcode": "4006315"}},
    {"sku": "ROYAL-XS", "details": {"color": "Royal", "size": "XS", "chest": "34 in", "image": "royal.jpg", "barcode": "4006320"}},
    {"sku": "ROYAL-S", "details": {"color": "Royal", "size": "S", "chest": "91 cm", "image": "royal.jpg", "barcode": "4006321"}},
    {"sku": "ROYAL-M", "details": {"color": "Royal", "size": "M", "chest": "38 in", "image": "royal.jpg", "barcode": "4006322"}},
    {"sku": "ROYAL-L", "details": {"color": "Royal", "size": "L", "chest": "1.02 m", "image": "royal.jpg", "barcode": "4006323"}},
    {"sku": "ROYAL-XL", "details": {"color": "Royal", "size": "XL", "chest": "107 cm", "image": "royal.jpg", "barcode": "4006324"}},
    {"sku": "ROYAL-XXL", "details": {"color": "Royal", "size": "XXL", "image": "royal.jpg", "barcode": "4006325"}},
    {"sku": "RED-XS", "details": {"color": "Red", "size": "XS", "chest": "34 in", "barcode": "4006330"}},
    {"sku": "RED-S", "details": {"color": "Red", "size": "S", "chest": "91 cm", "barcode": "4006331"}},
    {"sku": "RED-M", "details": {"color": "Red", "size": "M", "chest": "38 in", "barcode": "4006332"}},
    {"sku": "RED-L", "details": {"color": "Red", "size": "L", "chest": "1.02 m", "barcode": "4006333"}},
    {"sku": "RED-XL", "details": {"color": "Red", "size": "XL", "chest": "107 cm", "barcode": "4006334"}},
    {"sku": "RED-XXL", "details": {"color": "Red", "size": "XXL", "barcode": "4006335"}},
    {"sku": "OLIVE-XS", "details": {"color": "Olive", "size": "XS", "chest": "34 in", "image": "olive.jpg", "barcode": "4006340", "brand": "Fjell"}},
    {"sku": "OLIVE-S", "details": {"color": "Olive", "size": "S", "chest": "91 cm", "image": "olive.jpg", "barcode": "4006341"}},
    {"sku": "OLIVE-M", "details": {"color": "Olive", "size": "M", "chest": "38 in", "image": "olive.jpg", "barcode": "4006342"}},
    {"sku": "OLIVE-L", "details": {"color": "Olive", "size": "L", "chest": "1.02 m", "image": "olive.jpg", "barcode": "4006343"}},
    {"sku": "OLIVE-XL", "details": {"color": "Olive", "size": "XL", "chest": "107 cm", "image": "olive.jpg", "barcode": "4006344"}},
    {"sku": "OLIVE-XXL", "details": {"color": "Olive", "size": "XXL", "image": "olive.jpg", "barcode": "4006345"}}
  ]
}
