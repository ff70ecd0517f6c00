#!/usr/bin/env python3
"""Charts awkward records of the example's site, and checks the figures that are printed."""
import os
import subprocess
import sys
from pathlib import Path
from xml.etree import ElementTree

examples = Path(__file__).parent.parent / "examples"
hours = dict(row.split(",") for row in (examples / "periods.csv").read_text().splitlines()[1:])


def measure(days, seconds_apart):
    maker = [sys.executable, examples / "make_readings.py", str(days), str(seconds_apart)]
    return subprocess.check_output(maker, text=True).splitlines()[1:]


def chart(rows, names=hours):
    """Returns the chart's lines of text."""
    Path("readings.csv").write_text("\n".join(["time,speed,direction"] + rows))
    Path("periods.csv").write_text("\n".join(["name,hours"] + [f"{n},{hours[n]}" for n in names]))
    command = [os.environ["PROGRAM"], "readings.csv", "periods.csv", "--flood", "60"]
    svg = ElementTree.fromstring(subprocess.check_output(command))
    return [text.text for text in svg.findall(".//{*}text")]


def fastest(words):
    """Returns each fitted rhythm's greatest speed, by its name."""
    pairs = zip(words, words[1:])
    return {name.split()[0]: line.split()[1] for name, line in pairs if line.startswith("fastest")}


def reasons(words):
    """Returns why each dropped rhythm was dropped, by its name."""
    return {line.split()[1]: line.split(": ")[1] for line in words if line.startswith("Dropped")}


# The site has no K2, so a fortnight mustn't show S2's flow under that name.
near_m2 = "too close to M2 (12.42 h). Separating them takes a record of 14.8 days."
near_s2 = "too close to S2 (12.00 h). Separating them takes a record of 182.7 days."
words = chart(measure(14, 600))
assert "K2" not in fastest(words) and reasons(words)["K2"] == near_s2, fastest(words)

fortnight = measure(14, 7200)
words = chart(fortnight, ["M2", "S2", "K2"])
assert fastest(words) == {"M2": "1.821"}, words
assert reasons(words) == {"S2": near_m2, "K2": near_s2}, words

words = chart(fortnight, ["M2", "K2", "S2"])
assert fastest(words) == {"M2": "1.808", "K2": "0.633"}, words
assert reasons(words) == {"S2": near_m2}, words

patchy = "the readings are too few or too patchy to tell it from the rest of the fit."
words = chart(fortnight + ["2027-03-01T00:00:00Z,1.000,60.0"], ["M2", "S2", "K2"])
assert fastest(words) == {"M2": "1.821"}, words
assert reasons(words) == {"S2": patchy, "K2": patchy}, words

# A first day that's read every second mustn't outvote the rest of the month.
month = measure(30, 600)
words = chart(measure(1, 1) + month[145:])
assert fastest(words)["M2"] == "1.751" and "13.1° from opposite" in words, fastest(words)
assert list(fastest(words)) == list(fastest(chart(month))) == list(hours)[:8], fastest(words)

words = chart(measure(1, 120)[:361] + measure(6, 3600)[13:], ["M2", "K1", "M4"])
assert fastest(words) == {"M2": "2.367", "K1": "0.185", "M4": "0.175"}, words
assert "Flood toward 063.7°" in words and "Ebb toward 233.1°" in words, words

# Read every 8 hours, S2 is too fast to follow, and looks like a daily rhythm.
mistaken_for = "at the times of the readings, it can't be told from {}.".format
too_fast = "the readings are too far apart to follow it."
eight_hourly = measure(30, 8 * 3600)
words = chart(eight_hourly)
assert fastest(words) == {"O1": "0.062"}, fastest(words)
assert reasons(words) == {
    **dict.fromkeys(["M2", "S2", "N2", "M4", "MS4", "M6", "K2"], too_fast),
    "K1": mistaken_for("S2"),
    "P1": "too close to K1 (23.93 h). Separating them takes a record of 182.7 days.",
}, reasons(words)

# The site has no MSf or S4, so neither is drawn with the flow of M2 or S2.
hours.update(MSf="354.3670666", S4="6")
assert reasons(chart(measure(30, 12 * 3600)))["MSf"] == mistaken_for("M2")
mornings = [row for row in measure(40, 600) if "09" <= row[11:13] <= "12"]
assert reasons(chart(mornings))["S4"] == mistaken_for("S2")
