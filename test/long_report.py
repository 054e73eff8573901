#!/usr/bin/env python3
"""Appending to a long report has to be quick, and give the same text, in every kind of build."""
import os
import re
import subprocess
from decimal import Decimal

BUILDS = {
    "native": ["tmp/report"],
    "wasm": ["stet", "run", "bench/report.stet", "--wasm", "--"],
    "js": ["node", "tmp/report_js/report.js"],
}


def seconds_to_append(build, headings, repeats, figures):
    """Checks a report's text, and returns its time. `figures` says how each number prints."""
    command = [*BUILDS[build], str(headings), str(repeats), *figures]
    run = subprocess.run(command, capture_output=True, encoding="utf-8", timeout=60)
    assert run.returncode == 0, f"{build}: {run.stderr}"

    lines = "".join(f"{figure}\n" for figure in figures.values())
    assert run.stdout == "µg\n" * headings + lines * repeats + "\n", f"{build}: the text is wrong"
    return int(re.search(r"appended in (\d+) ms", run.stderr)[1]) / 1000


def expect_within(limit, build, headings, repeats, figures):
    seconds = seconds_to_append(build, headings, repeats, figures)
    outcome = f"{build}: {repeats * len(figures)} lines after {headings} took {seconds} s"
    assert seconds < limit, f"{outcome}, and the limit is {limit:g} s"
    print(outcome)


os.makedirs("tmp", exist_ok=True)
subprocess.run(["stet", "build", "bench/report.stet", "-o", "tmp/report"], check=True)
subprocess.run(["stet", "build", "bench/report.stet", "--js", "tmp/report_js"], check=True)

expect_within(1, "js", 0, 200_000, {"12.8450": "12.8450"})
expect_within(1, "js", 0, 200_000, {"-12.8450": "-12.8450"})
expect_within(10, "js", 0, 2_000_000, {"12.8450": "12.8450"})

MIXED = {
    "0": "0",
    "-.5": "-0.5",
    "999999999999": "999999999999",
    "1234567890.123": "1234567890.123",
    "1.2e3": "1.2e3",
    "-1.50e-20": "-0.0000000000000000000150",
}
for build in BUILDS:
    expect_within(5, build, 1, 50_000, MIXED)

# A number's sign, length and exponent decide which code prints it, so this tries every mix of them.
# If just one mix copied the report, that would be 300 copies of 40 MB.
shapes = {}
for coefficient in [0] + [sign * int("9" * length) for sign in (1, -1) for length in range(1, 19)]:
    for exponent in [-100, *range(-20, 3), 100]:
        text = f"{coefficient}e{exponent}"
        shapes[text] = format(Decimal(text), "e" if exponent > 0 else "f").replace("+", "")

for build in BUILDS:
    from_empty = seconds_to_append(build, 0, 300, shapes)
    expect_within(2 * from_empty + 1, build, 10_000_000, 300, shapes)
