# Runs the built program for the other scripts. This has no #! line, so it isn't run as a test.
import json
import os
import pathlib
import subprocess


def example(name):
    examples = pathlib.Path(__file__).resolve().parent.parent / "examples"
    return json.loads((examples / name).read_text())


def statuses_in(report):
    return [variant["status"] for market in report["markets"] for variant in market["variants"]]


def first_alternatives(report):
    return [fix["alternatives"][0] for fix in report["fixes"]]


# Returns the JSON report, once it has checked that the exit code agrees with it.
def report_on(family, markets, *options, seconds=None):
    pathlib.Path("family.json").write_text(json.dumps(family))
    pathlib.Path("markets.json").write_text(json.dumps(markets))

    command = [os.environ["PROGRAM"], "family.json", "markets.json", "--json", *options]
    run = subprocess.run(command, capture_output=True, timeout=seconds)
    assert not run.stderr, run.stderr
    report = json.loads(run.stdout)
    assert run.returncode == ("blocked" in statuses_in(report))
    return report
