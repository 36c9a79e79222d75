#!/usr/bin/env python3
# Runs the built program on 1,200 charted variants, whose 200 colors each lack a row.
from program import example, first_alternatives, report_on, statuses_in

family = example("charted_jacket.json")
colors = [f"shade {number}" for number in range(200)]
family["variants"] = [
    {"sku": f"{color} {size}", "details": {"color": color, "size": size}}
    for color in colors
    for size in family["charts"]["size"]
]

report = report_on(family, example("sized_markets.json"), seconds=10)
assert "blocked" in statuses_in(report)

rows = [alternative["change"]["row"] for alternative in first_alternatives(report)]
assert rows[:-1] == [{"choice": "color", "value": color} for color in colors]
assert rows[-1] == {"choice": "size", "value": "XXL"}  # It only unblocks, so it comes last.
