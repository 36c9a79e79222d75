#!/usr/bin/env python3
# Runs the built program on 300 variants, in three markets that have very long lists.
from program import first_alternatives, report_on, statuses_in

codes = ["US", "DE", "CA"]
skus = [f"V{size}" for size in range(300)]


def best_edits(details, categories):
    variants = [{"sku": sku, "details": {"size": sku}} for sku in skus]
    family = {"name": "Jacket", "language": "en", "choices": ["size"], "variants": variants}
    markets = {code: {"languages": ["en"], "categories": categories} for code in codes}
    report = report_on({**family, "details": details}, markets, seconds=10)
    assert "blocked" in statuses_in(report)
    return first_alternatives(report)


def check(alternative, markets, count):
    assert 1 <= len(alternative["change"]["one_of"]) <= 20
    offered = [{"market": code, "count": count} for code in markets]
    assert alternative["change"]["offered"] == offered
    assert f"{count:,}" in alternative["message"]
    assert alternative["outcome"] == [
        {"market": code, "sku": sku, "effect": "cleared"} for code in markets for sku in skus
    ]


categories = [{"id": f"cat {n // 1000} {n % 1000:03}"} for n in range(19_999)]
categories.insert(10_000, {"id": "jackets"})

best = best_edits({"category": "jakets"}, categories)[0]
check(best, codes, 20_000)
assert best["change"]["one_of"][0] == "jackets"

for code, best in zip(codes, best_edits({}, categories), strict=True):
    check(best, [code], 20_000)

brands = [f"brand {n}" for n in range(49_999)] + ["Nordvik"]
requirements = {"brand": {"need": "required", "format": {"options": brands}}}
details = {"category": "jackets", "brand": "Nordvick"}
best = best_edits(details, [{"id": "jackets", "requirements": requirements}])[0]
check(best, codes, 50_000)
assert best["change"]["one_of"][0] == "Nordvik"
