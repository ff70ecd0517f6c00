#!/usr/bin/env python3
"""Charts 60 days of readings 20 seconds apart, and checks the drawing against how they were made."""
import math
import os
import subprocess
import sys
from pathlib import Path
from xml.etree import ElementTree

examples = Path(__file__).parent.parent / "examples"
with open("readings.csv", "w") as readings:
    maker = [sys.executable, examples / "make_readings.py", "60", "20"]
    subprocess.run(maker, stdout=readings, check=True)
svg = subprocess.check_output([os.environ["PROGRAM"], "readings.csv", examples / "periods.csv"])
chart = ElementTree.fromstring(svg)
words = [text.text for text in chart.findall(".//{*}text")]

clouds = [chart.find(f"*[@class='cloud {stream}']") for stream in ("flood", "ebb", "slack")]
assert sum(int(dot.get("data-readings")) for cloud in clouds for dot in cloud) == 259_201
assert len(svg) < 6_000_000, len(svg)
assert [line.split()[1] for line in words if line.startswith("Dropped")] == ["K2", "P1"]

card = words[words.index("M2 (12.42 h)") + 1 :][:4]
assert card == [
    "fastest 1.750 m/s",
    "slowest 0.340 m/s",
    "toward 058.0° / 238.0°",
    "turns clockwise",
], card

# Read M2's outline off the compass as a user would, by the speed that's written at the rim.
rim = chart.find("{*}circle[@class='panel']")
rim_speed = float(chart.findall("*[@class='middle small muted halo']")[-1].text.split()[0])
per_pixel = rim_speed / float(rim.get("r"))
sine, cosine = math.sin(math.radians(58)), math.cos(math.radians(58))
for point in chart.find("*[@class='ellipse rhythm0']").get("points").split():
    x, y = map(float, point.split(","))
    east = (x - float(rim.get("cx"))) * per_pixel - 0.13
    north = (float(rim.get("cy")) - y) * per_pixel + 0.08
    ahead, right = east * sine + north * cosine, east * cosine - north * sine
    assert abs(math.hypot(ahead / 1.75, right / 0.34) - 1) < 0.005, point


def report(rows):
    Path("turbine.csv").write_text("speed,kw\n" + "".join(f"{v},{kw}\n" for v, kw in rows))
    command = [os.environ["PROGRAM"], "readings.csv", examples / "periods.csv", "--report"]
    return subprocess.check_output(command + ["--turbine", "turbine.csv", "--year", "2200"])


# The largest turbine yields the same whether its straight curve has two rows or 100,001.
plain = report([(0, 0), (50, 100_000)])
assert b"generating: 100.0%" in plain, plain
assert report((kw / 2000, kw) for kw in range(100_001)) == plain
