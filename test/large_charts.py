#!/usr/bin/env python3
# Runs the built program on 1,200 charted variants, whose 200 colors each lack a row.
import json
import os
import pathlib
import subprocess

examples = pathlib.Path(__file__).resolve().parent.parent / "examples"
family = json.loads((examples / "charted_jacket.json").read_text())
colors = [f"shade {number}" for number in range(200)]
family["variants"] = [
    {"sku": f"{color} {size}", "details": {"color": color, "size": size}}
    for color in colors
    for size in family["charts"]["size"]
]
pathlib.Path("family.json").write_text(json.dumps(family))

command = [os.environ["PROGRAM"], "family.json", examples / "sized_markets.json", "--json"]
run = subprocess.run(command, capture_output=True, timeout=10)
assert run.returncode == 1, run.stderr

rows = [fix["alternatives"][0]["change"]["row"] for fix in json.loads(run.stdout)["fixes"]]
assert rows[:-1] == [{"choice": "color", "value": color} for color in colors]
assert rows[-1] == {"choice": "size", "value": "XXL"}  # It only unblocks, so it comes last.
