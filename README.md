# Marketplace listing readiness

A library, with a small command, that judges a family of product variants against each country's
category requirements. In each market a variant is **ready**, **limited** (it can be listed, but
lacks something recommended) or **blocked**. Fixes are grouped so that one edit clears many variants.

    stet build
    tmp/main examples/jacket.json examples/markets.json
    tmp/main examples/jacket.json examples/markets.json --json

The example is one jacket, in thirty variants and three countries. The report has a table of
statuses, the findings, and fixes such as these:

    3. Translate color "Olive" into fr as any text, not already in use
        clears in CA: OLIVE-XS, OLIVE-S, OLIVE-M, OLIVE-L, OLIVE-XL
        helps in CA: OLIVE-XXL
    4. Set chest on BLACK-XXL, NAVY-XXL, ROYAL-XXL, RED-XXL, OLIVE-XXL to a length of at most 2000 mm
        clears in CA: BLACK-XXL, NAVY-XXL, ROYAL-XXL
        unblocks in CA: RED-XXL, OLIVE-XXL

An edit *clears* a variant that becomes ready, *unblocks* one that becomes limited, and *helps* one
that loses a finding but keeps its status. That's the outcome of the one edit alone, so run it again
after making one. The exit code is 0 if nothing is blocked, 1 if something is, 2 for bad input and 3
if output was lost.

## A family
See [examples/jacket.json](examples/jacket.json).

| Field | Meaning |
|-|-|
| `name`, `language` | The product, and the language that its details are written in |
| `choices` | The attributes by which a buyer picks a variant |
| `details` | Shared values, by attribute. `category` is one, and names a leaf of a market's tree |
| `markets` | Shared values for just one market, by its code |
| `translations` | Language, then attribute, then each text and its translation |
| `variants` | Each has a `sku`, and may have its own `details` and `markets` |

A variant's value for a market overrides its own value, which overrides the family's value for that
market, which overrides the family's. A null or a blank withdraws an inherited value.

Values are compared without regard to case, extra spaces, Unicode form or unit. The units are mm,
cm, m, in, ft, yd, mg, g, kg, oz, lb, ml, cl and l, which convert exactly.

## Markets
See [examples/markets.json](examples/markets.json). Under each code are the market's `languages` and
`categories`. A category has an `id`, and may have `children`, `varies_by` (the choices that a
listing may offer) and `requirements`, by attribute. It inherits each part that it doesn't state.

| Part | Meaning |
|-|-|
| `need` | `required`, `recommended` or `optional`, which is the default |
| `when` | Conditions that all have to hold for `need` to apply, such as `[{"attribute": "fill", "is": ["down"]}]`. Without `is`, any value counts. They're stated and inherited along with `need` |
| `format` | `"text"`, `{"options": ["XS", ["S", "small"]]}` where "small" is an alias, or `{"measure": "mass", "min": "1 g", "max": "30 kg"}`. The other measures are `length`, `volume` and `number` |
| `max_length` | The most characters that may be shown, in each language |
| `translation` | `required` or `recommended`, for each of the market's languages |
| `consistency` | `same` throughout a listing, like a brand, `distinct`, like a barcode, or `free` |

## The library
It's all of src/ but main.stet, and does no input or output.

```stet
import io
import /src/family_json { read_family }
import /src/market_json { read_markets }
import /src/readiness { assess }
import /src/wording { instruction }

fn main() {
  family = read_family(io.read("examples/jacket.json"))
  markets = read_markets(io.read("examples/markets.json"))
  for fix in assess(family, markets).fixes {
    best = fix.alternatives[0]
    cleared = best.outcome.count(impact => impact.effect == :cleared)
    Console.print("{instruction(best.action)}: clears {cleared}")
  }
}
```

`judge.judge` gives the verdicts without the fixes, `change.apply` makes an edit, and
`outcome.preview` says what an edit of your own would do.

Thirty variants take a few hundredths of a second. The time to find fixes grows with the square of
the family: 1,000 variants in three markets took 2 seconds, and 25 when they were all identical.

## What's proved
These hold for every call that returns.
- Any two variants that can be listed in a market differ in a normalized choice. They also have the
  same category, and don't disagree on any attribute that's marked `same`.
- A variant that can be listed has a category, and a valid value for each choice and for all that the
  category requires of it.
- A market's verdicts are the same whichever other markets there are, and whatever they require.
- An attribute resolves to its most specific value.

## What's only tested
- What those proofs build on: normalizing text and units, which values are valid, inheritance, and
  whether a condition holds.
- Translations, lengths, `distinct` attributes, `varies_by`, and that a good variant isn't held back.
  Every status is compared with an independent model's on random families.
- That a fix clears exactly the variants that it names, and lowers none. Each is tried at run time
  before it's proposed, with a sample where the value is the seller's to choose. Tests then follow
  the fixes for random families with other values, and judge the results afresh.
- Reading JSON, the reports and the command.
