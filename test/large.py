#!/usr/bin/env python3
# Runs the built program on 600 variants that each lack a barcode, which is 600 separate fixes.
from program import example, first_alternatives, report_on, statuses_in

family, markets = example("jacket.json"), example("markets.json")
family["details"]["image"] = "jacket.jpg"
family["variants"] = [
    {"sku": f"{color}-{size}", "details": {"color": f"shade {color}", "size": size}}
    for color in range(100)
    for size in ["XS", "S", "M", "L", "XL", "XXL"]
]


def barcode_outcomes(report):
    firsts = first_alternatives(report)
    return [each["outcome"] for each in firsts if each["change"]["attribute"] == "barcode"]


report = report_on(family, markets)
assert "blocked" in statuses_in(report)
outcomes = barcode_outcomes(report)
assert outcomes == [
    [{"market": "US", "sku": variant["sku"], "effect": "cleared"}] for variant in family["variants"]
]

# Only US asks for barcodes, so its report keeps all of those fixes, and DE's keeps none.
for code, expected in [("US", outcomes), ("DE", [])]:
    report = report_on(family, markets, "--market", code)
    assert [market["market"] for market in report["markets"]] == [code]
    assert barcode_outcomes(report) == expected
