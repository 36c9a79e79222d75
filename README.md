# Marketplace listing readiness

This program tells a marketplace seller whether a product can be listed in each country, and what to
change if it can't. You give it a *family*, which is one product with all of its variants, and each
market's categories with their requirements. It finds details that are missing or invalid, *twins*
that a buyer couldn't tell apart, and items that belong in a separate listing.

In each market a variant is **ready**, **limited** or **blocked**. A limited variant can be listed,
but has a lesser fault, such as lacking something that's recommended. The report proposes fixes,
which are grouped so that one edit clears many variants.

It's a library, with a small command that drives it. Its main promises are [proved](#whats-proved),
and the rest are [tested](#whats-only-tested). It has a few [known limits](#known-limits).

## A first report
[examples/cap.json](examples/cap.json) is a cap in three sizes:

    {
      "name": "Wool cap",
      "language": "en",
      "choices": ["size"],
      "details": {"category": "hats"},
      "variants": [
        {"sku": "CAP-S", "details": {"size": "S", "image": "cap.jpg"}},
        {"sku": "CAP-M", "details": {"size": "M", "image": "cap.jpg"}},
        {"sku": "CAP-L", "details": {"size": "L"}}
      ]
    }

In [examples/cap_markets.json](examples/cap_markets.json), US recommends a picture, and DE requires
the material:

    {
      "US": {
        "languages": ["en"],
        "categories": [{"id": "hats", "requirements": {"image": {"need": "recommended"}}}]
      },
      "DE": {
        "languages": ["de"],
        "categories": [{"id": "hats", "requirements": {"material": {"need": "required"}}}]
      }
    }

Build the command, and give it the family and the markets:

    stet build
    tmp/main examples/cap.json examples/cap_markets.json

It prints this report:

    Wool cap
    US: 2 ready, 1 limited, 0 blocked
    DE: 0 ready, 0 limited, 3 blocked

    SKU    US       DE
    CAP-S  ready    blocked
    CAP-M  ready    blocked
    CAP-L  limited  blocked

    Findings
    - image is missing
        limits in US: CAP-L
    - material is missing
        blocks in DE: every variant

    Fixes
    1. Set the shared material to any text
        clears in DE: every variant
    2. Set image on CAP-L to any text
        clears in US: CAP-L

Add `--json` for the same report as JSON. The exit code is 0 if nothing is blocked, 1 if something
is, 2 for bad input and 3 if output was lost.

For a larger example, run it on [examples/jacket.json](examples/jacket.json) and
[examples/markets.json](examples/markets.json), which have thirty variants and three countries.

## Reading the fixes
An edit *clears* a variant that becomes ready, *unblocks* one that becomes limited, and *helps* one
that loses a finding but keeps its status. That's the outcome of the one edit alone, so run the
command again after making one. A line that begins with "or" is another way to mend the same fault.
A fix is left out if another offers every edit that it does.

Where a market offers more than 100 categories, or options for an attribute, each alternative lists
at most 20, and says how many the market has. In the JSON report, that's the change's `offered`.

    1. Set the shared category to "jackets" or "baskets" or … (from a list of 20,000 in US, DE)

The program tries the values that the family already uses, and those nearest in spelling to a
rejected value, and lists the nearest first. It promises nothing for those that it doesn't list.

## Just some markets

    tmp/main examples/jacket.json examples/markets.json --market US --market CA

With `--market CODE`, which may be repeated, the totals, the table and the findings cover just the
named markets, in the order of the markets' file. The exit code is then 1 only if a variant is
blocked in one of them. Codes are compared exactly. Any that aren't in the markets' file are bad
input, and the refusal names each. The family's unknown markets and unused rows are still reported.

Each alternative of a fix then does some good in a named market, and what clears most there comes
first. It still lowers no variant in the other markets, and says what it does there too. So every
market is still judged, and the report takes as long as the full one.

## A family
A family's file has these fields, as [examples/jacket.json](examples/jacket.json) shows.

| Field | Meaning |
|-|-|
| `name`, `language` | The product, and the language that its details are written in |
| `choices` | The attributes by which a buyer picks a variant. Each is always required |
| `details` | Shared values, by attribute. `category` is one, and names a leaf of a market's tree |
| `markets` | Shared values for just one market, by its code |
| `charts` | Details and conversions that go by a choice. See [Charts](#charts) |
| `translations` | Language, then attribute, then each text and its translation |
| `variants` | Each has a `sku`, and may have its own `details` and `markets` |

A variant's value for a market overrides its own value, which overrides the family's value for that
market, which overrides the family's. A chart's rows come between the variant and the family. A null
or a blank withdraws an inherited value.

## Spelling and units
Values are compared without regard to case, extra spaces, invisible characters, Unicode form or
unit. A measure is one decimal number, with a point or a comma, and one unit. The units are mm, cm,
m, in (or an inch mark), ft, yd, mg, g, kg, oz, lb, ml, cl and l, which convert exactly.

Wherever values are compared or measured:
- A half, quarter, eighth or sixteenth, below one and in lowest terms, is its decimal, so "10½",
  "10 1/2" and "10.5" are one size. Other slashes, as in 6/8 and 32/34, are labels.
- That holds beside other numbers too, so "15½/34" is "15.5/34". But a fraction that's typed with a
  plain slash is a label if another slash, a point or a comma joins it to more digits, as in "1/2/3"
  or "15 1/2/34". So that last one and "15.5/34" can both be listed.
- A space may separate thousands, as in "1 000 g", also inside longer text, but never after a
  fraction.
- A unit may end in a point, also before a bracket, a symbol or any punctuation, as in
  "Small (8 oz.)". The point counts if a letter or a digit comes right after it, as any other word's
  point always does.
- Curly apostrophes and quotes are straight ones, and en and em dashes are hyphens.
- Between digits, x and × are alike, with or without spaces.

Normalizing stops there. Any other two spellings are different values, and can both be listed, such
as "KIRMIZI" in Turkish capitals and "kırmızı". A market can make them aliases in its `options`.

An amount with a unit is **unclear** if it has one to three digits, not beginning with 0, then a
point or a comma, and then exactly three digits, since "1,500 g" may be 1.5 g or 1500 g. But a point
is always decimal in the markets' file, and in a family that's written in English (en, en-US and so
on). An unclear amount is invalid under a measure's format and as a free-text choice, so write
"1,5 g" or "1500 g". A fix never proposes one, and its "any text" doesn't cover one.

## Charts
A chart says once what goes by a choice: that an M is 48 in Germany, or that all red jackets have
one picture. It has a row for each value, which may have `details` and `markets`, like a variant.

    "charts": {
      "size": {"M": {"details": {"chest": "38 in"}, "markets": {"DE": {"size": "48"}}}},
      "color": {"Red": {"details": {"image": "red.jpg"}}}
    }

[examples/charted_jacket.json](examples/charted_jacket.json) has thirty variants that give only
their size and color. Its charts lack a picture and a Japanese size, so each is fixed in its row:

    tmp/main examples/charted_jacket.json examples/sized_markets.json

    1. Set image in the color row "Olive" to any text
        clears in US, DE: OLIVE-XS, OLIVE-S, OLIVE-M, OLIVE-L, OLIVE-XL, OLIVE-XXL
        clears in JP: OLIVE-XS, OLIVE-S, OLIVE-M, OLIVE-L, OLIVE-XL
        helps in JP: OLIVE-XXL
    2. Set size in the size row "XXL" for JP to "4L"
        clears in JP: BLACK-XXL, NAVY-XXL, ROYAL-XXL, RED-XXL
        unblocks in JP: OLIVE-XXL

**Which row.** A variant takes the row for the value in its own `details`, or else the family's, so
it takes the same rows in every market. Aliases and translations don't pick a row. It may have none.

**Which value.** From most specific to least, the order is the variant's value for the market, the
variant's, the row's for the market, the row's, the family's for the market, and the family's.

**Converting.** A row that gives its own choice for a market *converts* it. That overrides all but
the variant's value for that market. The converted value is the one that's judged, and it never
picks another row. Once any row mentions its choice for a market, even as null, the chart converts
for that market. A variant with neither a conversion nor its own value for that market is then
missing that choice there.

**Fixes.** A faulty value that came from a row is fixed in that row. So is a missing one, if the
chart already mentions the attribute or, for its own choice, converts for that market. The edit adds
the row if need be. In JSON it's a `set` with a `row`, holding `choice` and `value`, in place of
`skus`. A `distinct` attribute is fixed on the variant, as is a value that the variant gave or
withdrew, or one for which it lacks the choice. Changing a variant's choice moves it to another row,
so such a fix offers the rows' values, and its outcome includes all that follows. A split leaves
both families with all the charts.

Both reports name the rows that no variant takes. In JSON that's `unused_rows`, which is left out if
there are none. These are refused as bad input:
- a chart for something that isn't a choice, a blank row name, or two rows for one value;
- a row that mentions another choice, or its own outside `markets`;
- one attribute that's mentioned in two charts.

## Markets
The markets' file gives the `languages` and `categories` under each market's code, as
[examples/markets.json](examples/markets.json) shows. A category has an `id`, and may have
`children`, `varies_by` (the choices that a listing may offer) and `requirements`, by attribute. A
requirement has the parts below, and a category inherits each part that it doesn't state.

| Part | Meaning |
|-|-|
| `need` | `required`, `recommended` or `optional`, which is the default |
| `when` | Conditions that all have to hold for `need` to apply, such as `[{"attribute": "fill", "is": ["down"]}]`. Without `is`, any value counts. Where they don't hold, the inherited `need` applies, with its own conditions, and so on up the tree. A `need` without `when` replaces all that's above it |
| `format` | `"text"`, `{"options": ["XS", ["S", "small"]]}` where "small" is an alias, or `{"measure": "mass", "min": "1 g", "max": "30 kg"}`. The other measures are `length`, `volume` and `number` |
| `max_length` | The most characters that may be shown, in each language |
| `translation` | `required` or `recommended`, for each of the market's languages |
| `consistency` | `same` throughout a listing, like a brand, `distinct`, like a barcode, or `free` |

## The library
The library is all of src/ but main.stet, and does no input or output. Another project can't import
it, so a caller has to be written inside this project. Save this one as caller.stet in the project's
top folder, and run it with `stet run caller.stet`.

```stet
import io
import /src/family_json { read_family }
import /src/market_json { read_markets }
import /src/readiness { assess }
import /src/wording { instruction }

fn main() {
  family = read_family(io.read("examples/jacket.json"))
  markets = read_markets(io.read("examples/markets.json"))
  for fix in assess(family, markets).fixes {
    best = fix.alternatives[0]
    cleared = best.outcome.count(impact => impact.effect == :cleared)
    Console.print("{instruction(best.action)}: clears {cleared}")
  }
}
```

`readiness.assess_in(family, markets, ["US", "CA"])` reports on just those markets, or on all if the
list is empty. It fails with `UnknownCodes`, which holds any `codes` that no market has.

`judge.judge` gives the verdicts without the fixes, `change.apply` makes an edit, and
`outcome.preview` says what an edit of your own would do. Read its value with
`Value.read(text, family.language.notation())`. To edit a row, set a `change.Cell`. That fails with
`RefusedCell` if it would make a chart that's refused.

## How long it takes
The thirty-variant jacket takes about a hundredth of a second. The time to find fixes grows with the
square of the family: 1,000 variants in three markets took 2 seconds, and 17 when they were all
identical. It grows faster if most values of every choice have aliases that are translated
differently, where 1,000 variants in one market took 6 seconds. The [known limits](#known-limits)
give two cases that are much slower.

Values that the markets treat alike are tried just once. So thirty variants that lacked 80
attributes, of 50 options each, took under half a second in ten markets, and 300 took 4 seconds. But
each value is tried if it's for a choice or the category, or if it has to be `same`, `distinct` or
translated. With all 80 attributes `same`, the thirty took 15 seconds, and 1,000 variants in 166
colors took about a minute when half of them lacked their color.

Of a market's long lists, only a few values are tried. With 20,000 categories or 50,000 brands in
three markets, a typo on 300 variants takes under half a second, or about a second if a condition
names 10,000 of the brands. 300 different typos take 6 to 11 seconds.

With charts, 1,000 variants that lacked 166 rows took a quarter of a second. A fix that can move a
variant tries each row, so one pair of twins took a second with a chart of 5,000 rows.

## Known limits
Some findings get no fix, or more fixes than they need. The statuses are right in each case.
- If a translation is too long and is spelled just like its original, as "Champagne" is in German,
  no fix asks for a shorter one. You may be told to change the original instead, or get no fix.
- If several variants belong in a separate listing, as another brand's do, and moving them together
  would block one of them in some market, one that could be moved alone may get no fix.
- If a value that has to be `same`, such as a brand, is too long, and you gave it in more than one
  place, such as the shared details and one variant or several rows, there's no fix to shorten it.
- If some variants lack an attribute, and the others spell its one value in two ways, such as the
  aliases "USA" and "United States" or the numbers 2 and 2.0, each variant gets a fix of its own,
  though one would do.

Two kinds of family are slow.
- If you leave out a free-text attribute, such as the brand, and a condition names thousands of
  values for it, the report takes seconds: about 10 for thirty variants, three markets and 10,000
  brands.
- If you have many twins and your translations cover far more values than the family uses, the
  report takes minutes: about five for 150 pairs of twins, with 500 colors translated for ten
  markets. Leaving the unused translations out avoids that.

## What's proved
These hold of every report that `assess` returns. That it does return is only tested. The claims are
in [src/readiness.stet](src/readiness.stet), and most of their terms in
[src/rules.stet](src/rules.stet).

The proofs take some answers as given, which are only tested: whether two spellings are one value,
whether a value is valid, what a category inherits, whether a condition holds, and which translation
is shown. So if the program takes two spellings of one size for two sizes, it can list both.

- **Nothing incomplete is listed.** A variant that can be listed has a category. Each choice, and
  all else that's required, is valid, short enough, and translated where that's required. It's ready
  if it has no lesser fault either, and otherwise limited.
- **No twins are listed.** Any two variants that can be listed in a market differ in a choice, after
  normalizing. They still differ once translated into each of the market's languages, if the
  category asks for that translation.
- **A listing is one product.** Its variants have one category. Those that give an attribute that's
  marked `same` agree on it, even if the market doesn't accept the value. They agree on each choice
  that's outside `varies_by`, and don't share a valid value of a `distinct` attribute.
- **Nothing is blocked without cause.** A complete variant is blocked only if listing it with some
  other variant would break one of the two rules just above. That other variant may be blocked too.
  Which of them stays, if either does, is only tested.
- **Nothing unconverted is listed.** Where a chart converts a choice for a market, a variant that
  can be listed there has a value that was given for that market, on the variant or in its row.
- **Markets are independent.** A market's verdicts are the same whichever other markets there are,
  and whatever they require.
- **A fix is exact.** If you make its edit with `change.apply` and judge the family again, just the
  variants that it names are cleared, unblocked or helped, and none is lowered in any market. That's
  proved for each split, each removal and each value that a fix lists, with or without charts, even
  a value that wasn't tried itself. It takes as given that judging the edited family returns.
  Where a fix only describes the value, as in "any text" or "a length of at most 2000 mm", it's only
  tested that the value you choose has that outcome and lowers no variant. So is whether a finding
  gets a fix at all.
- **No fix is listed twice.** No fix has all of another's alternatives, also in a report on named
  markets, and leaving out such a fix loses no edit. Which of two equal fixes stays is only tested.
- **The most specific value** of an attribute is the one that's judged, in the order that
  [Charts](#charts) gives. That no two charts compete for an attribute is only tested.

These hold of a report on named markets, from `assess_in`.
- **It's refused just when a code is unknown.**
- **Naming every market, or none, gives the full report.**
- **It agrees with the full report.** It has that report's verdicts for just the named markets, in
  the same order, and its unknown markets and unused rows.
- **Its fixes are for the named markets.** It offers just those of the full report's edits that do
  some good in one of them, and they're still exact in every market.
- **What clears most in the named markets comes first,** both within a fix and among the fixes.
  That's proved when some market is left out. The full report's order is only tested.

## What's only tested
- The proofs build on normalizing text and units, which values are valid, counting characters,
  inheritance, whether a condition holds, and finding a text's translation. Those are only tested,
  as are the vote on which variants stay in a listing, and the kind of each finding. Every finding
  is compared with an independent model's on random families. Those have up to 16 variants and four
  choices, markets with up to three languages, regional glossaries, and conditions on any attribute.
- On 1,000 random families, every verdict is compared with what you'd get by writing the charts'
  values out on each variant. Which charts are refused and which rows are reported as unused are
  tested on examples, as is whether a fix goes in a row or on the variant.
- It's only tested that *every* value which fits a fix's description has its outcome. Tests follow
  each fix for the random families with each name that the family or a market knows, and with values
  at the edges of the description, and judge the results afresh.
- Whether a finding gets a fix at all is only tested, and so is how fixes are grouped and ordered.
  The [known limits](#known-limits) give cases that fall short. On random families, tests search for
  an edit that the fixes missed, and check that no fix gives several variants one identifier, or
  needlessly replaces another market's translation. They also check that each group of twins is
  offered the removal that does most good.
- For named markets, tests cover the rest of the fixes' order and grouping, and which codes a
  refusal names.
- For a long list, tests check which values are tried, their order, that at most 20 are listed, and
  the count that's given.
- Tests check that a fix writes no unclear amount, so that what it prints is the value that was
  tried.
- Tests check that `change.apply` accepts each fix and enters the value. They also cover what counts
  as helping a variant, and `outcome.preview`.
- Reading JSON, printing the reports, and the command with its exit code are only tested. Both
  reports are read back for random families.

`stet prove --thorough` checks the proofs, and `stet test --thorough --scripts` runs the tests.
