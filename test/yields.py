#!/usr/bin/env python3
"""Predicts years at the example's site, and checks the reports against the owner's own figures."""
import os
import subprocess
import sys
from pathlib import Path
from xml.etree import ElementTree

examples = Path(__file__).parent.parent / "examples"
hours = dict(row.split(",") for row in (examples / "periods.csv").read_text().splitlines()[1:])
sample_curve = (examples / "turbine.csv").read_text()
saved = Path("chart.svg")
rough = "the record is under 28 days, so this yield is rough"
usual = "--year 2027 --flood 60 -o chart.svg"


def measure(days, hours_apart):
    maker = [sys.executable, examples / "make_readings.py", str(days), str(round(3600 * hours_apart))]
    return [row.split(",") for row in subprocess.check_output(maker, text=True).splitlines()[1:]]


def run(rows, options=usual, names=hours, curve=sample_curve, more_periods=()):
    """Returns the exit code, the report and any message."""
    saved.unlink(missing_ok=True)
    Path("readings.csv").write_text("\n".join(["time,speed,direction", *map(",".join, rows)]))
    periods = ["name,hours", *(f"{n},{hours[n]}" for n in names), *more_periods]
    Path("periods.csv").write_text("\n".join(periods))
    Path("turbine.csv").write_text(curve)
    return run_on_files(options)


def run_on_files(options):
    args = f"readings.csv periods.csv --turbine turbine.csv --report {options}".split()
    done = subprocess.run([os.environ["PROGRAM"], *args], capture_output=True, text=True)
    return done.returncode, done.stdout, done.stderr


def expect_report(result, figures, dropped, months, year=2027, is_rough=False):
    form = "heading: {}\nyield: {} MWh\ncapacity factor: {}\ngenerating: {}\n"
    form += "longest lull: {} minutes\nfit explains: {}\ndropped: {}\n"
    text = form.format(*figures.split(), dropped) + (f"warning: {rough}\n" if is_rough else "")
    text += "".join(f"{year}-{i:02}: {mwh} MWh\n" for i, mwh in enumerate(months.split(), 1))
    assert result == (0, text, ""), result


def expect_refusal(result, message):
    assert result == (1, "", f"tidal: {message}\n") and not saved.exists(), result


def expect_chart(has, lacks):
    prose = " ".join(text.text for text in ElementTree.parse(saved).findall(".//{*}text"))
    assert all(words in prose for words in has), prose
    assert not any(words in prose for words in lacks), prose


month = measure(30, 2)
months = "25.8 23.1 24.9 23.7 24.3 23.8 25.6 26.4 25.1 26.3 24.7 24.9"
expect_report(run(month), "057.8 298.6 34.1% 73.1% 570 99.8%", "K2, P1", months)
expect_chart(["Turbine 057.8°", "298.6 MWh in 2027"], lacks=["059.1°", rough])
bars = ElementTree.parse(saved).findall("{*}polygon[@class='solid turbine']")
tops = [min(float(point.split(",")[1]) for point in bar.get("points").split()) for bar in bars]
assert len(tops) == 12 and tops[7] < min(tops[:7] + tops[8:]), "August's bar is the tallest"

# Three weeks that say where the water comes from, for a leap year.
rows = [(time, speed, f"{(float(to) + 180) % 360:.1f}") for time, speed, to in measure(21, 2)]
result = run(rows, "--year 2028 --flood 240 --directions from")
months = "23.8 23.2 23.5 23.3 23.8 23.6 24.5 25.0 23.8 25.1 23.9 25.3"
expect_report(result, "237.5 288.9 32.9% 73.0% 220 97.8%", "N2, K2, P1", months, 2028, True)
assert not saved.exists()

# A small turbine, which shuts down at spring tides.
small = "kW,note,Speed\n0,,0.5\n0,cut-in,0.8\n30,rated,1.2\n30,cut-out,2.2\n"
result = run(month, f"{usual} --slack 1.5", curve=small)
months = "11.3 10.0 11.5 11.2 11.6 11.1 11.4 11.4 11.0 11.7 11.5 12.0"
expect_report(result, "056.7 135.6 51.6% 61.8% 900 99.8%", "K2, P1", months)
expect_chart(["Turbine 056.7°", "135.6 MWh", "Slack, up to 1.5 m/s"], lacks=[rough])

# A tide a tenth as fast never starts the turbine. Its fastest ebb, 0.248 m/s, is slack.
rows = [(time, f"{float(speed) / 10:.3f}", to) for time, speed, to in measure(15, 3)]
result = run(rows, names=["M2", "S2"])
expect_report(result, "none 0.0 0.0% 0.0% 525600 96.4%", "none", "0.0 " * 12, is_rough=True)
has = ["would yield nothing", rough, "Flood toward", "No ebb was measured", "2 fitted"]
expect_chart(has, lacks=["Turbine", "never moves"])

expect_refusal(
    run(measure(14, 3) + [("2027-03-01T00:00:00Z", "1.0", "60.0")], names=["M2", "S2"]),
    "the record is 14.00 days long without the gaps to its stray readings, "
    "and a yield needs 15 days",
)

# N2 pushes out M2, which is most of the flow.
expect_refusal(
    run(measure(21, 3), names=["N2", "M2", "S2"]),
    "the fit explains 29.8% of the flow, and a yield needs 80%",
)

# Read every 4 hours, M4 looks like 2SM2.
site = measure(40, 1 / 6)
months = "25.8 23.0 24.8 23.6 24.2 23.8 25.6 26.3 25.0 26.2 24.6 24.9"
dropped = "M4, MS4, M6, K2, P1, 2SM2"
result = run(site[:4321:24], more_periods=["2SM2,11.60695157"])
expect_report(result, "058.3 297.7 34.0% 72.2% 590 99.0%", dropped, months)

# Three visits of 2½ days, all at spring tides, and then three readings twice a day.
visits = site[:361:6] + site[2124:2485:6] + site[4248:4609:6]
bursts = [row for i, row in enumerate(site) if 18 <= i % 72 < 21]
for rows, days in [(visits, "7.50"), (bursts, "0.00")]:
    expect_refusal(
        run(rows),
        f"the record has {days} days in unbroken stretches of at least 12 hours, "
        "and a yield needs 15 days",
    )

# The meter sticks for 6 hours on 10 March, and then for the last three days.
rows = [
    (time, "0", "0") if 108 <= i <= 111 or i >= 324 else (time, speed, to)
    for i, (time, speed, to) in enumerate(site[:4321:12])
]
expect_refusal(
    run(rows),
    "the meter read zero for 6 hours or more from 2026-03-10T00:00:00Z, so it may have stopped",
)

# Unused columns share a name in all three files. The stretches come to just 15 days, without one
# of 10 hours, and the zeros on either side of a gap aren't one spell.
read_at = [*range(0, 181, 2), *range(288, 301, 4), *range(408, 419, 2), *range(552, 721, 2)]
text = "time,speed,flag,direction,flag\n"
for hour in read_at:
    time, speed, to = site[6 * hour]
    text += f"{time},0,ok,0,ok\n" if 178 <= hour <= 292 else f"{time},{speed},ok,{to},ok\n"
Path("readings.csv").write_text(text)
for name in ["periods.csv", "turbine.csv"]:
    header, *lines = (examples / name).read_text().splitlines()
    Path(name).write_text(f"{header},note,Note\n" + "".join(f"{line},a,b\n" for line in lines))
result = run_on_files("--year 2027")
months = "24.4 21.7 23.1 21.9 22.5 22.3 24.2 25.1 23.7 24.7 23.0 23.2"
expect_report(result, "058.5 279.9 32.0% 70.7% 890 98.9%", "K2, P1", months, is_rough=True)
