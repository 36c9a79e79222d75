# Reviews
Each review says what was seen at its commit. Since then, bugs 1, 2, 5, 6 and 8 have been mended, and
bug 12 has become a rule. The owner has left the points that were theirs to decide as they are.

## 2027-01-08, at 92d4616
I ran the built command on:
- Over 50 pairs of spellings, control characters, damaged and swapped files, and odd uses of `--market`.
- 3,000 random families with charts, conditions and translations. I made about 63,000 of their
  proposed edits in the JSON and ran each again. Each cleared and unblocked just what it named, and
  lowered nothing. Each market's `--market` report had the full report's verdicts, and the right
  exit code.
- 6,000 random families, searching for one edit that mends a variant that has no fix.
- Families of up to 600 variants with common mistakes, up to 20 markets, and 20,000 categories.

I also called the library as README.md shows. I found five bugs, and changed no code.

### 1. Twins are both ready if a half size is followed by another number
These are shirts, by collar and sleeve.

    {"name": "Shirt", "language": "en", "choices": ["size"], "details": {"category": "shirts"},
     "variants": [{"sku": "A", "details": {"size": "15½/34"}}, {"sku": "B", "details": {"size": "15.5/34"}}]}

    {"US": {"languages": ["en"], "categories": [{"id": "shirts"}]}}

**Right:** both are blocked as twins. README.md says that a half is its decimal wherever values are
compared, and NOTES.md that this holds inside longer text too. The slash here isn't the half's own.

**Seen:** "2 ready", no finding, and exit code 0. So too for "9½/10½" and "9.5/10.5", for "9/9½" and
"9/9.5", and, with no slash, for "10½ 110 mm" and "10.5 110 mm". A market's option "15.5/34" also
rejects "15½/34", and a row of that name isn't taken.

### 2. Missing attributes that have short lists of options take minutes
The family has 300 valid variants (6 sizes in 50 colors). Each of 10 markets has one category, which
also recommends 80 attributes that the family hasn't given yet. Each of those is
`{"need": "recommended", "format": {"options": ["o0", …, "o49"]}}`. A seller's first run on a new
product is like this.

**Right:** a report in seconds. It has just 80 fixes, each of which sets a shared value. With those
values given, the same family takes 0.2 s.

**Seen:** 233 s. With 40 such attributes it took 64 s. The spec's thirty variants took 6 s with 40
attributes in 10 markets, and 44 s with 80 in 20, where README.md says a hundredth of a second.
README.md does say that each value is tried, but its only example is a family of 1,000.

### 3. No fix for a translation that's too long, if it's spelled like the original
    {"name": "Dress", "language": "en", "choices": ["color"], "details": {"category": "dresses"},
     "translations": {"de": {"color": {"Red": "Rot", "Champagne": "Champagne"}}},
     "variants": [{"sku": "A", "details": {"color": "Red"}}, {"sku": "B", "details": {"color": "Champagne"}}]}

    {"DE": {"languages": ["de"], "categories": [{"id": "dresses", "requirements": {"color":
      {"translation": "required", "max_length": 8, "format": {"options": ["Red", "Champagne"]}}}}]}}

**Right:** a fix that translates "Champagne" into de in up to 8 characters, and clears B. That's
what is offered if the translation is "Champagner", and "Sekt" does make B ready. It's none of the
cases in which NOTES.md lets a finding go without a fix.

**Seen:** B is blocked, "color is over 8 characters", and there are no fixes. Without the `format`,
the only fix is to change B's color, which leaves it blocked. A title goes the same way.

### 4. No fix for an item that belongs elsewhere, if it can't move with the others of its brand
    {"name": "Jacket", "language": "en", "choices": ["size"],
     "details": {"category": "jackets", "brand": "Nordvik"},
     "variants": [
      {"sku": "A", "details": {"size": "S"}}, {"sku": "B", "details": {"size": "M"}}, {"sku": "C", "details": {"size": "L"}},
      {"sku": "D", "details": {"size": "S", "brand": "Fjell"}, "markets": {"DE": {"category": "vests"}}},
      {"sku": "E", "details": {"size": "M", "brand": "Fjell"}, "markets": {"DE": {"size": "48"}}}]}

    {"US": {"languages": ["en"], "categories": [{"id": "jackets", "requirements": {"brand": {"consistency": "same"}}}]},
     "DE": {"languages": ["de"], "categories": [{"id": "jackets"}, {"id": "vests"}]}}

**Right:** a fix that moves E to a separate listing. That one edit clears E in US and lowers no
variant, so by NOTES.md its finding has a fix.

**Seen:** D and E are blocked in US. The only fix moves D, and none names E.

### 5. One fix is listed twice
Take the files of bug 4, without E. A vest with its own category in each of two markets does it too.

**Right:** one fix, since NOTES.md says that a fix is one edit for all markets.

**Seen:** fixes 1 and 2 are both "Move D to a separate listing", "clears in US, DE: D". It's the
same with `--market US`.

### For the owner to decide
I tried each of these. They follow README.md or NOTES.md, but could hurt a seller.
- **Twins that are both ready, since normalizing stops short:** the shoe sizes "42⅔" and "42 2/3",
  "X-Large" with a plain and with a non-breaking hyphen, `12" x 18"` and `12" × 18"`, "30x40cm" and
  "30x40 cm", "10,5 W" and "10.5 W", "8" and "8.0" as free text, and "KIRMIZI" and "kırmızı". So are
  Navy and Royal, both "Blau", where the category doesn't ask for a translation.
- **A label can be read as an amount.** The children's sizes "1M" and "100 cm" are blocked as twins.
- **A conditional requirement can be missed with no warning.** A variant is ready without it if it
  writes "Fill" for `fill`, or the unclear "1,500 g" where the condition names "1500 g".
- **A German family's "1.500", with no unit,** is one and a half, and passes a maximum of 1000.
- **Overrides under "us", where the market is US,** are reported as not judged. But the variant is
  ready on its shared values, and the exit code is 0.
- **Two variants can be listed with one barcode,** as limited, if it's optional and invalid.
- **Two variants that can't be listed can outvote one that could,** so that nothing is listed.
- **Another project can't use the library.** `stet add` refuses it, so a caller has to be written
  inside this project.

## 2027-01-08, at fb86468
The code is the same as in the review above, so I looked where that one didn't. I tried:
- About 50 more pairs of spellings, mostly inside longer text, and files that come through a link or
  a pipe, or have a byte order mark.
- 3,500 random families, searching for one edit that mends a single *finding* that no fix mends.
- 1,500 random families with about 100 options or categories, on both sides of the limit for a long
  list. I made about 15,000 of their proposed edits. Each cleared and unblocked just what it named,
  and lowered nothing, and no long list gave more than 20 values.
- Large glossaries, conditions and inherited trees, 10 languages, and variants that are given twice.
- The library's `apply`, `preview` and `assess`, with empty families, no markets and odd edits.

I found seven more bugs, numbered on from those above. I saw no panic, and changed no code.

### 6. Twins are both ready if a unit's point is followed by a bracket, comma or slash
    {"name": "Candle", "language": "en", "choices": ["size"], "details": {"category": "candles"},
     "variants": [{"sku": "A", "details": {"size": "Small (8 oz.)"}}, {"sku": "B", "details": {"size": "Small (8 oz)"}}]}

    {"US": {"languages": ["en"], "categories": [{"id": "candles"}]}}

**Right:** both are blocked as twins, as "8 oz. jar" and "8 oz jar" are. README.md says that a unit
may end in a point wherever values are compared, and NOTES.md that this holds inside longer text.

**Seen:** "2 ready", no finding, and exit code 0. So too for "8 oz., Mint" and "8 oz./227 g", each
beside its spelling without the point. A variant in "Large (16 oz.)" is also ready without an
attribute that's required when the size is "Large (16 oz)". An option or a row isn't matched either.

### 7. No fix for a `same` value that's too long, if it's given in two places
    {"name": "Jacket", "language": "en", "choices": ["size"],
     "details": {"category": "jackets", "brand": "Nordvik Outdoor Company"},
     "variants": [{"sku": "A", "details": {"size": "S"}}, {"sku": "B", "details": {"size": "M"}},
      {"sku": "C", "details": {"size": "L", "brand": "Nordvik Outdoor Company"}}]}

    {"US": {"languages": ["en"], "categories": [{"id": "jackets", "requirements":
      {"brand": {"need": "required", "max_length": 20, "consistency": "same"}}}]}}

**Right:** a fix that sets brand on A, B and C to a text of up to 20 characters. With "Nordvik", that
one edit makes all three ready. It's the kind of fix that's offered if the brand is optional and
invalid, and it's none of the cases in which NOTES.md lets a finding go without one.

**Seen:** all three are blocked, and there are no fixes. It's the same if each of a chart's rows gives
the brand. Without C's copy of it, there's a fix.

### 8. If the first twin is the stray one, removing it is never offered
    {"name": "Jacket", "language": "en", "choices": ["size"], "details": {"category": "jackets"},
     "variants": [{"sku": "A", "details": {"size": "M"}},
      {"sku": "B", "details": {"size": "Medium", "title": "Jacket"}}, {"sku": "C", "details": {"size": "S", "title": "Jacket"}}]}

    {"US": {"languages": ["en"], "categories": [{"id": "jackets", "requirements":
      {"title": {"need": "required"}, "size": {"format": {"options": ["S", ["M", "Medium"]]}}}}]},
     "DE": {"languages": ["de"], "categories": [{"id": "jackets", "requirements": {"title": {"need": "required"}}}]}}

**Right:** "Remove A", which clears B in US. A is blocked in both markets, so that lowers nothing,
and by NOTES.md the finding has a fix. Without A, everything is ready.

**Seen:** the only fix gives A a title, and none names B. With US alone, there's also "Remove B",
which deletes the complete variant, keeps the incomplete one, and clears nothing.

### 9. A missing text takes minutes if a condition names many values for it
The family is thirty variants with no brand. In each of three markets, `brand` is required, as free
text. `authorization` is required `when` the brand `is` one of "Brand0" to "Brand9999".

**Right:** a report in seconds, since it has just one fix. README.md gives 6 to 11 seconds for a
condition that names 10,000 brands. It takes 0.5 s if the brands are also the `options`, and 0.1 s
once the brand is given.

**Seen:** 282 s and 294 s, in two runs. With 2,000 brands it took 9 s, and 77 s for 300 variants.

### 10. Twins take minutes if the glossary is large
The family has 6 sizes in 25 colors, and each variant is there twice, under two SKUs. Its glossary is
the seller's whole range: 500 colors, in 10 languages. Each of 10 markets has one of those languages,
and requires the color's translation. No attribute has `options`.

**Right:** a report in seconds. It takes 1.1 s if the glossary has just the 25 colors, and 0.02 s
with the whole glossary and no twins. README.md gives 17 s for 1,000 identical variants.

**Seen:** 180 s and 188 s, in two runs, and a report of 4 MB that lists the unused colors for each
twin. The spec's thirty variants, given twice, took 42 s with a glossary of 2,000.

### 11. Variants that lack an attribute don't share a fix if the others use an alias
    {"name": "Jacket", "language": "en", "choices": ["size"], "details": {"category": "jackets"},
     "variants": [{"sku": "A", "details": {"size": "S", "origin": "USA"}}, {"sku": "B", "details": {"size": "M", "origin": "United States"}},
      {"sku": "C", "details": {"size": "L"}}, {"sku": "D", "details": {"size": "XL"}}]}

    {"US": {"languages": ["en"], "categories": [{"id": "jackets", "requirements":
      {"origin": {"need": "required", "format": {"options": [["United States", "USA"], "Canada"]}}}}]}}

**Right:** one fix for C and D. NOTES.md says that they share one if the rest of the family has one
value, and the market makes these two names one value.

**Seen:** a fix for each variant. So too if the others give 2 and 2.0, and the format is a number.

### 12. A missing category gets a fix for each market, where one edit would do
    {"name": "Jacket", "language": "en", "choices": ["size"], "variants": [{"sku": "A", "details": {"size": "S"}}]}

    {"US": {"languages": ["en"], "categories": [{"id": "jackets"}]}, "DE": {"languages": ["de"], "categories": [{"id": "jackets"}]}}

**Right:** one fix, which sets the shared category to "jackets", as it is for a misspelled category.
NOTES.md says that a fix is one edit for all markets, and none of its exceptions applies. The code
seems to mean this, so it may be NOTES.md that needs the change.

**Seen:** "Set the shared category for US", and a second fix for DE.

### For the owner to decide
I tried each of these too. They may be intended, or are rare, but could hurt a seller.
- **The first alternative can be a wrong category.** For the typo "jakets", it's "socks", since socks
  need nothing more. "jackets" comes second. README.md's sample caller prints only the first.
- **A fix for one market can get around another's requirement.** US rejects the fill "down", and DE
  has no rule for the fill itself, but requires a source for down. The first fix changes the shared
  fill to "feather" or "wool", and says that it clears DE too.
- **A condition on a parent category never holds,** with no warning. A jacket under "outerwear" is
  ready without what's required when `category` is "outerwear".
- **More twins that are both ready:** "1,000 Count" and "1000 Count", "8 fl oz." and "8 fl oz", and
  `6'` and "6 ft". The barcodes "012345678905" and "0012345678905" count as distinct.
- **Signed numbers are invalid** if they're written "+1.50", as for reading glasses, or with a true
  minus sign. So is the JSON number 1e-05.
- **A German title, given as the override for DE,** is blocked until it's translated into German.
- **A whole file is refused** if a glossary translates "12 in" and "1 ft" differently, or if a market
  has "jackets" under both "men" and "women".
- **A measure with a tight `max_length` can get no fix.** A missing number from 0.25 to 0.75, in up
  to 3 characters, gets none, though 0.5 fits.
