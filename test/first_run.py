#!/usr/bin/env python3
# Runs the built program on a new product, for which ten markets each ask 80 things that it lacks.
import json
import os
import pathlib
import subprocess

codes = [f"M{number}" for number in range(10)]
attributes = [f"a{number}" for number in range(80)]
options = [f"o{number}" for number in range(50)]


def family_in(colors):
    variants = [
        {"sku": f"{color}-{size}", "details": {"color": f"shade {color}", "size": size}}
        for color in range(colors)
        for size in ["XS", "S", "M", "L", "XL", "XXL"]
    ]
    family = {"name": "Jacket", "language": "en", "choices": ["size", "color"]}
    return {**family, "details": {"category": "jackets"}, "variants": variants}


def recommending(values):
    return {
        code: {name: {"need": "recommended", "format": {"options": values}} for name in attributes}
        for code in codes
    }


def report_on(family, requirements, seconds):
    markets = {
        code: {"languages": ["en"], "categories": [{"id": "jackets", "requirements": asked}]}
        for code, asked in requirements.items()
    }
    pathlib.Path("family.json").write_text(json.dumps(family))
    pathlib.Path("markets.json").write_text(json.dumps(markets))

    command = [os.environ["PROGRAM"], "family.json", "markets.json", "--json"]
    run = subprocess.run(command, capture_output=True, timeout=seconds)
    assert run.returncode == 0, run.stderr
    return json.loads(run.stdout)


def check(family, requirements, seconds, first_options):
    report = report_on(family, requirements, seconds)
    statuses = [variant["status"] for market in report["markets"] for variant in market["variants"]]
    assert statuses == ["limited"] * len(codes) * len(family["variants"])

    helps_all = [
        {"market": code, "sku": variant["sku"], "effect": "helped"}
        for code in codes
        for variant in family["variants"]
    ]
    for name, fix in zip(attributes, report["fixes"], strict=True):
        [alternative] = fix["alternatives"]
        listed = first_options if name == "a0" else options
        assert alternative["change"] == {"kind": "set", "attribute": name, "one_of": listed}
        assert alternative["outcome"] == helps_all


check(family_in(5), recommending(options), 3, options)
check(family_in(50), recommending(options), 30, options)

with_warning = recommending(options)
with_warning["M3"]["warning"] = {"need": "required", "when": [{"attribute": "a0", "is": ["o7"]}]}
check(family_in(5), with_warning, 3, [option for option in options if option != "o7"])
