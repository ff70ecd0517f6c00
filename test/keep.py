#!/usr/bin/env python3
"""Keeps rhythms from a published table, and checks the results against the owner's own figures."""
import os
import re
import subprocess
import sys
from pathlib import Path
from xml.etree import ElementTree

sys.dont_write_bytecode = True
from keep_records import month, three_hourly, three_weeks, twice_daily, week

longest_first = """Mm,661.3111655 Q1,26.868350 O1,25.81933871 P1,24.06588766 K1,23.93447213
N2,12.65834751 M2,12.4206012 S2,12 K2,11.96723606 M4,6.210300601 M6,4.140200401"""
inputs = "readings.csv periods.csv"
report = "--turbine turbine.csv --year 2027 --report"
saved = Path("chart.svg")
Path("turbine.csv").write_text("speed,kw\n0.7,4\n1,12\n1.5,42\n2,100\n4,100\n")


def run(readings, args, periods=longest_first):
    """Returns the exit code, the report and any message."""
    saved.unlink(missing_ok=True)
    Path("readings.csv").write_text(readings)
    Path("periods.csv").write_text("\n".join(["name,hours", *periods.split()]))
    done = subprocess.run([os.environ["PROGRAM"], *args.split()], capture_output=True, text=True)
    return done.returncode, done.stdout, done.stderr


def expect_report(result, figures, months):
    rows = [f"2027-{i:02}: {mwh} MWh\n" for i, mwh in enumerate(months.split(), 1)]
    assert result == (0, figures + "".join(rows), ""), result


def expect_refusal(result, code, message):
    assert result == (code, "", f"tidal: {message}\n") and not saved.exists(), result


def read_chart():
    """Returns the cards' names, M2's fastest speed, and each dropped rhythm with its reason."""
    prose = " ".join(text.text for text in ElementTree.parse(saved).findall(".//{*}text"))
    cards = dict(re.findall(r"(\w+) \(\S+ h\) fastest (\S+) m/s", prose))
    return " ".join(cards), cards["M2"], re.findall(r"Dropped (\w+) \(\S+ h\): (.+?)(?:,| \()", prose)


def too_close(pairs):
    return [(name, f"too close to {rival}") for name, rival in re.findall(r"(\w+):(\w+)", pairs)]


too_slow = "the record is shorter than one cycle"

expect_report(
    run(three_weeks, f"{inputs} --keep M2 --keep K1 --keep O1 {report} -o chart.svg"),
    "heading: 160.8\nyield: 368.5 MWh\ncapacity factor: 42.1%\ngenerating: 75.7%\n"
    "longest lull: 170 minutes\nfit explains: 96.9%\ndropped: Mm, Q1, P1, N2, K2\n"
    "warning: the record is under 28 days, so this yield is rough\n",
    "31.0 28.9 31.1 30.2 30.4 30.0 30.9 31.4 30.6 31.7 30.4 31.9",
)
dropped = [("Mm", too_slow)] + too_close("Q1:O1 P1:K1 N2:M2 K2:S2")
assert read_chart() == ("O1 K1 M2 S2 M4 M6", "2.011", dropped), read_chart()

# Without --keep, N2 pushes out M2.
expect_refusal(
    run(three_weeks, f"{inputs} {report}"),
    1,
    "the fit explains 29.3% of the flow, and a yield needs 80%",
)

# Readings just 4 hours apart are enough.
expect_report(
    run(month, f"{inputs} --keep K1 --keep M2 --keep K1 {report}"),
    "heading: 161.6\nyield: 365.6 MWh\ncapacity factor: 41.7%\ngenerating: 75.4%\n"
    "longest lull: 230 minutes\nfit explains: 99.0%\ndropped: P1, K2, M4, M6\n",
    "29.9 28.7 30.7 30.2 31.1 30.5 31.5 31.5 30.0 30.5 29.5 31.5",
)

# A kept name isn't taken for an input, even if it comes before them.
for args in [f"{inputs} --keep M2", f"--keep M2 {inputs}"]:
    assert run(week, f"{args} -o chart.svg") == (0, "", "")
    dropped = [("Mm", too_slow)] + too_close("O1:Q1 P1:Q1 K1:Q1 N2:M2 S2:M2 K2:M2")
    assert read_chart() == ("Q1 M2 M4 M6", "1.835", dropped), read_chart()

expect_refusal(
    run(week, f"{inputs} --keep m2 -o chart.svg"),
    2,
    '--keep names "m2", which isn\'t listed in periods.csv',
)
expect_refusal(
    run(three_weeks, f"{inputs} --keep M2 --keep Mm -o chart.svg"),
    1,
    f"can't keep Mm: {too_slow}, so it looks like the steady flow",
)
expect_refusal(
    run(three_hourly, f"{inputs} --keep M6 --keep M2 {report}"),
    1,
    "can't keep M6: the readings are too far apart to follow it",
)

# Read every 12 hours, M2 looks like a fortnightly rhythm, which would explain the record well.
expect_refusal(
    run(twice_daily, f"{inputs} {report}", "M2,12.4206012 S2,12 Mf,327.8599387 Mm,661.3111655"),
    1,
    "the median time between readings is 12.00 hours, and a yield needs 4 hours or less",
)
