"""What the scripts share: writing the inputs, running $PROGRAM, and reading what it makes.

A script starts in an empty folder, and all of these files are in that folder.
"""
import os
import subprocess
import sys
from collections import namedtuple
from datetime import timedelta
from pathlib import Path
from xml.etree import ElementTree

EXAMPLES = Path(__file__).parent.parent / "examples"
SECOND, MINUTE, HOUR = timedelta(seconds=1), timedelta(minutes=1), timedelta(hours=1)

INPUTS = "readings.csv periods.csv"
SAVED_CHART = Path("chart.svg")
ROUGH = "the record is under 28 days, so this yield is rough"

EXAMPLE_CURVE = (EXAMPLES / "turbine.csv").read_text()
EXAMPLE_HOURS = dict(row.split(",") for row in (EXAMPLES / "periods.csv").read_text().split()[1:])
EXAMPLE_RHYTHMS = " ".join(EXAMPLE_HOURS)
HOURS = {
    **EXAMPLE_HOURS,
    "Mm": "661.3111655",
    "MSf": "354.3670666",
    "Mf": "327.8599387",
    "Q1": "26.868350",
    "2SM2": "11.60695157",
    "S4": "6",
}

# Each field is the text of its cell.
Reading = namedtuple("Reading", "time speed direction")
Result = namedtuple("Result", "exit_code output message")


def measure(days, apart):
    """Returns readings of the example's site, from 1 March 2026."""
    maker = [sys.executable, EXAMPLES / "make_readings.py", str(days), str(apart // SECOND)]
    rows = subprocess.check_output(maker, text=True).splitlines()[1:]
    return [Reading(*row.split(",")) for row in rows]


def write_inputs(readings, rhythms=EXAMPLE_RHYTHMS, curve=EXAMPLE_CURVE):
    """Writes readings.csv, periods.csv and turbine.csv. `rhythms` is names, with spaces between."""
    periods = [f"{name},{HOURS[name]}" for name in rhythms.split()]
    Path("readings.csv").write_text("\n".join(["time,speed,direction", *map(",".join, readings)]))
    Path("periods.csv").write_text("\n".join(["name,hours", *periods]))
    Path("turbine.csv").write_text(curve)


def run(arguments):
    """Runs the program, after removing any chart that an earlier run saved."""
    SAVED_CHART.unlink(missing_ok=True)
    command = [os.environ["PROGRAM"], *arguments.split()]
    done = subprocess.run(command, capture_output=True, encoding="utf-8")
    return Result(done.returncode, done.stdout, done.stderr)


def output_of(result):
    """Returns what a run printed, which has to have succeeded."""
    assert (result.exit_code, result.message) == (0, ""), result
    return result.output


def expect_report(result, figures, dropped, months, year=2027, is_rough=False):
    """`figures` and `months` are the report's numbers, in order and with spaces between."""
    form = "heading: {}\nyield: {} MWh\ncapacity factor: {}\ngenerating: {}\n"
    form += "longest lull: {} minutes\nfit explains: {}\ndropped: {}\n"
    text = form.format(*figures.split(), dropped) + (f"warning: {ROUGH}\n" if is_rough else "")
    text += "".join(f"{year}-{i:02}: {mwh} MWh\n" for i, mwh in enumerate(months.split(), 1))
    assert output_of(result) == text, result


def expect_refusal(result, message, exit_code=1):
    assert result == (exit_code, "", f"tidal: {message}\n") and not SAVED_CHART.exists(), result


class Chart:
    """An SVG chart, read back."""

    def __init__(self, svg):
        self.root = ElementTree.fromstring(svg)
        self.lines = [text.text for text in self.root.findall(".//{*}text")]

    @classmethod
    def saved(cls):
        return cls(SAVED_CHART.read_bytes())

    def fastest(self):
        """Returns each fitted rhythm's greatest speed by its name, in the order of the cards."""
        return {
            title.split()[0]: line.split()[1]
            for title, line in zip(self.lines, self.lines[1:])
            if line.startswith("fastest")
        }

    def reasons(self):
        """Returns each dropped rhythm's name with why it was dropped, in the order shown."""
        notes = [line for line in self.lines if line.startswith("Dropped")]
        return [(note.split()[1], note.split(": ")[1]) for note in notes]

    def expect_words(self, has, lacks):
        prose = " ".join(self.lines)
        assert all(words in prose for words in has), prose
        assert not any(words in prose for words in lacks), prose


def points_of(shape):
    return [tuple(map(float, point.split(","))) for point in shape.get("points").split()]


def run_checks(script):
    """Takes a script's `globals()`, and calls each function whose name begins with `check_`."""
    checks = [function for name, function in script.items() if name.startswith("check_")]
    assert checks, "the script has no checks"
    for check in checks:
        check()
