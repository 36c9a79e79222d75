# Reviews

## 2027-01-08, at 92d4616
I ran the built command on:
- Over 50 pairs of spellings, control characters, damaged and swapped files, and odd uses of `--market`.
- 3,000 random families with charts, conditions and translations. I made about 63,000 of their
  proposed edits in the JSON and ran each again. Each cleared and unblocked just what it named, and
  lowered nothing. Each market's `--market` report had the full report's verdicts, and the right
  exit code.
- 6,000 random families, searching for one edit that mends a variant that has no fix.
- Families of up to 600 variants with common mistakes, up to 20 markets, and 20,000 categories.

I also called the library as README.md shows. I found five bugs, and changed no code.

### 1. Twins are both ready if a half size is followed by another number
These are shirts, by collar and sleeve.

    {"name": "Shirt", "language": "en", "choices": ["size"], "details": {"category": "shirts"},
     "variants": [{"sku": "A", "details": {"size": "15½/34"}}, {"sku": "B", "details": {"size": "15.5/34"}}]}

    {"US": {"languages": ["en"], "categories": [{"id": "shirts"}]}}

**Right:** both are blocked as twins. README.md says that a half is its decimal wherever values are
compared, and NOTES.md that this holds inside longer text too. The slash here isn't the half's own.

**Seen:** "2 ready", no finding, and exit code 0. So too for "9½/10½" and "9.5/10.5", for "9/9½" and
"9/9.5", and, with no slash, for "10½ 110 mm" and "10.5 110 mm". A market's option "15.5/34" also
rejects "15½/34", and a row of that name isn't taken.

### 2. Missing attributes that have short lists of options take minutes
The family has 300 valid variants (6 sizes in 50 colors). Each of 10 markets has one category, which
also recommends 80 attributes that the family hasn't given yet. Each of those is
`{"need": "recommended", "format": {"options": ["o0", …, "o49"]}}`. A seller's first run on a new
product is like this.

**Right:** a report in seconds. It has just 80 fixes, each of which sets a shared value. With those
values given, the same family takes 0.2 s.

**Seen:** 233 s. With 40 such attributes it took 64 s. The spec's thirty variants took 6 s with 40
attributes in 10 markets, and 44 s with 80 in 20, where README.md says a hundredth of a second.
README.md does say that each value is tried, but its only example is a family of 1,000.

### 3. No fix for a translation that's too long, if it's spelled like the original
    {"name": "Dress", "language": "en", "choices": ["color"], "details": {"category": "dresses"},
     "translations": {"de": {"color": {"Red": "Rot", "Champagne": "Champagne"}}},
     "variants": [{"sku": "A", "details": {"color": "Red"}}, {"sku": "B", "details": {"color": "Champagne"}}]}

    {"DE": {"languages": ["de"], "categories": [{"id": "dresses", "requirements": {"color":
      {"translation": "required", "max_length": 8, "format": {"options": ["Red", "Champagne"]}}}}]}}

**Right:** a fix that translates "Champagne" into de in up to 8 characters, and clears B. That's
what is offered if the translation is "Champagner", and "Sekt" does make B ready. It's none of the
cases in which NOTES.md lets a finding go without a fix.

**Seen:** B is blocked, "color is over 8 characters", and there are no fixes. Without the `format`,
the only fix is to change B's color, which leaves it blocked. A title goes the same way.

### 4. No fix for an item that belongs elsewhere, if it can't move with the others of its brand
    {"name": "Jacket", "language": "en", "choices": ["size"],
     "details": {"category": "jackets", "brand": "Nordvik"},
     "variants": [
      {"sku": "A", "details": {"size": "S"}}, {"sku": "B", "details": {"size": "M"}}, {"sku": "C", "details": {"size": "L"}},
      {"sku": "D", "details": {"size": "S", "brand": "Fjell"}, "markets": {"DE": {"category": "vests"}}},
      {"sku": "E", "details": {"size": "M", "brand": "Fjell"}, "markets": {"DE": {"size": "48"}}}]}

    {"US": {"languages": ["en"], "categories": [{"id": "jackets", "requirements": {"brand": {"consistency": "same"}}}]},
     "DE": {"languages": ["de"], "categories": [{"id": "jackets"}, {"id": "vests"}]}}

**Right:** a fix that moves E to a separate listing. That one edit clears E in US and lowers no
variant, so by NOTES.md its finding has a fix.

**Seen:** D and E are blocked in US. The only fix moves D, and none names E.

### 5. One fix is listed twice
Take the files of bug 4, without E. A vest with its own category in each of two markets does it too.

**Right:** one fix, since NOTES.md says that a fix is one edit for all markets.

**Seen:** fixes 1 and 2 are both "Move D to a separate listing", "clears in US, DE: D". It's the
same with `--market US`.

### For the owner to decide
I tried each of these. They follow README.md or NOTES.md, but could hurt a seller.
- **Twins that are both ready, since normalizing stops short:** the shoe sizes "42⅔" and "42 2/3",
  "X-Large" with a plain and with a non-breaking hyphen, `12" x 18"` and `12" × 18"`, "30x40cm" and
  "30x40 cm", "10,5 W" and "10.5 W", "8" and "8.0" as free text, and "KIRMIZI" and "kırmızı". So are
  Navy and Royal, both "Blau", where the category doesn't ask for a translation.
- **A label can be read as an amount.** The children's sizes "1M" and "100 cm" are blocked as twins.
- **A conditional requirement can be missed with no warning.** A variant is ready without it if it
  writes "Fill" for `fill`, or the unclear "1,500 g" where the condition names "1500 g".
- **A German family's "1.500", with no unit,** is one and a half, and passes a maximum of 1000.
- **Overrides under "us", where the market is US,** are reported as not judged. But the variant is
  ready on its shared values, and the exit code is 0.
- **Two variants can be listed with one barcode,** as limited, if it's optional and invalid.
- **Two variants that can't be listed can outvote one that could,** so that nothing is listed.
- **Another project can't use the library.** `stet add` refuses it, so a caller has to be written
  inside this project.
