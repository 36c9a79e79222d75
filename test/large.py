#!/usr/bin/env python3
# Runs the built program on 600 variants that each lack a barcode, which is 600 separate fixes.
import json
import os
import pathlib
import subprocess

examples = pathlib.Path(__file__).resolve().parent.parent / "examples"
family = json.loads((examples / "jacket.json").read_text())
family["details"]["image"] = "jacket.jpg"
family["variants"] = [
    {"sku": f"{color}-{size}", "details": {"color": f"shade {color}", "size": size}}
    for color in range(100)
    for size in ["XS", "S", "M", "L", "XL", "XXL"]
]
pathlib.Path("family.json").write_text(json.dumps(family))

command = [os.environ["PROGRAM"], "family.json", examples / "markets.json", "--json"]
run = subprocess.run(command, capture_output=True)
assert run.returncode == 1, run.stderr

proposals = [fix["alternatives"][0] for fix in json.loads(run.stdout)["fixes"]]
outcomes = [each["outcome"] for each in proposals if each["change"]["attribute"] == "barcode"]
assert outcomes == [
    [{"market": "US", "sku": variant["sku"], "effect": "cleared"}] for variant in family["variants"]
]

# Only US asks for barcodes, so its report keeps all of those fixes, and DE's keeps none.
for code, expected in [("US", outcomes), ("DE", [])]:
    report = json.loads(subprocess.run(command + ["--market", code], capture_output=True).stdout)
    assert [market["market"] for market in report["markets"]] == [code]
    firsts = [fix["alternatives"][0] for fix in report["fixes"]]
    assert [each["outcome"] for each in firsts if each["change"]["attribute"] == "barcode"] == expected
