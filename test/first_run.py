#!/usr/bin/env python3
# Runs the built program on a new product, for which ten markets each ask 80 things that it lacks.
import resource

from program import report_on, statuses_in

codes = [f"M{number}" for number in range(10)]
attributes = [f"a{number}" for number in range(80)]
options = [f"o{number}" for number in range(50)]


def family_in(colors):
    variants = [
        {"sku": f"{color}-{size}", "details": {"color": f"shade {color}", "size": size}}
        for color in range(colors)
        for size in ["XS", "S", "M", "L", "XL", "XXL"]
    ]
    family = {"name": "Jacket", "language": "en", "choices": ["size", "color"]}
    return {**family, "details": {"category": "jackets"}, "variants": variants}


def recommending(values):
    return {
        code: {name: {"need": "recommended", "format": {"options": values}} for name in attributes}
        for code in codes
    }


def markets_asking(requirements):
    return {
        code: {"languages": ["en"], "categories": [{"id": "jackets", "requirements": asked}]}
        for code, asked in requirements.items()
    }


def check(family, requirements, seconds, first_options):
    report = report_on(family, markets_asking(requirements), seconds=seconds)
    assert statuses_in(report) == ["limited"] * len(codes) * len(family["variants"])

    helps_all = [
        {"market": code, "sku": variant["sku"], "effect": "helped"}
        for code in codes
        for variant in family["variants"]
    ]
    for name, fix in zip(attributes, report["fixes"], strict=True):
        [alternative] = fix["alternatives"]
        listed = first_options if name == "a0" else options
        assert alternative["change"] == {"kind": "set", "attribute": name, "one_of": listed}
        assert alternative["outcome"] == helps_all


check(family_in(5), recommending(options), 3, options)
check(family_in(50), recommending(options), 30, options)

with_warning = recommending(options)
with_warning["M3"]["warning"] = {"need": "required", "when": [{"attribute": "a0", "is": ["o7"]}]}
check(family_in(5), with_warning, 3, [option for option in options if option != "o7"])


# Options that the markets treat alike have to cost little more than two do, whatever else is asked.
def required(family, requirements):
    for code in codes:
        for requirement in requirements[code].values():
            requirement.update(need="required", max_length=9)
    family["details"].update({name: "wrong" for name in attributes[::2]})


def with_aliases(family, requirements):
    for code in codes:
        for requirement in requirements[code].values():
            values = requirement["format"]["options"]
            requirement["format"] = {"options": [[value, f"{value} {code}"] for value in values]}


def with_conditions(family, requirements):
    for code in codes:
        for name in attributes[:20]:
            condition = {"attribute": name, "is": options[::2]}
            requirements[code][f"note on {name}"] = {"need": "recommended", "when": [condition]}


def with_other_options_in_one_market(family, requirements):
    for requirement in requirements["M0"].values():
        requirement["format"] = {"options": ["local"]}
    family["markets"] = {"M0": {name: "local" for name in attributes}}


def given_on_one_variant(family, requirements):
    family["variants"][0]["details"].update({name: "o0" for name in attributes})


def given_in_one_row(family, requirements):
    family["charts"] = {"color": {"shade 0": {"details": {name: "o0" for name in attributes}}}}


def processor_seconds(shape, values):
    family, requirements = family_in(3), recommending(values)
    shape(family, requirements)
    before = resource.getrusage(resource.RUSAGE_CHILDREN).ru_utime
    report = report_on(family, markets_asking(requirements), seconds=60)
    assert len(report["fixes"]) >= len(attributes)
    return resource.getrusage(resource.RUSAGE_CHILDREN).ru_utime - before


for shape in [
    required,
    with_aliases,
    with_conditions,
    with_other_options_in_one_market,
    given_on_one_variant,
    given_in_one_row,
]:
    few, many = processor_seconds(shape, options[:2]), processor_seconds(shape, options)
    assert many < 5 * few, f"{shape.__name__}: {many:.1f} s for 50 options, and {few:.1f} s for two"
