#!/usr/bin/env -S python3 -B
"""Charts 60 days of readings 20 seconds apart, and checks the drawing against how they were made."""
import math

from harness import (
    INPUTS, SECOND, Chart, measure, output_of, points_of, run, run_checks, write_inputs,
)

READINGS = measure(60, 20 * SECOND)
write_inputs(READINGS)
SVG = output_of(run(INPUTS))
CHART = Chart(SVG)


def check_every_reading_is_in_a_dot_and_the_file_stays_small():
    clouds = [CHART.root.find(f"*[@class='cloud {name}']") for name in ("flood", "ebb", "slack")]
    assert sum(int(dot.get("data-readings")) for cloud in clouds for dot in cloud) == 259_201
    assert len(SVG.encode()) < 6_000_000, len(SVG.encode())


def check_only_the_rhythms_that_need_half_a_year_are_dropped():
    assert [name for name, _ in CHART.reasons()] == ["K2", "P1"], CHART.reasons()


def check_the_card_for_m2_has_the_figures_that_made_the_readings():
    card = CHART.lines[CHART.lines.index("M2 (12.42 h)") + 1 :][:4]
    assert card == [
        "fastest 1.750 m/s",
        "slowest 0.340 m/s",
        "toward 058.0° / 238.0°",
        "turns clockwise",
    ], card


def check_the_outline_of_m2_is_right_by_the_speed_written_at_the_rim():
    rim = CHART.root.find("{*}circle[@class='panel']")
    rim_label = CHART.root.findall("*[@class='middle small muted halo']")[-1]
    per_pixel = float(rim_label.text.split()[0]) / float(rim.get("r"))
    sine, cosine = math.sin(math.radians(58)), math.cos(math.radians(58))
    for x, y in points_of(CHART.root.find("*[@class='ellipse rhythm0']")):
        east = (x - float(rim.get("cx"))) * per_pixel - 0.13
        north = (float(rim.get("cy")) - y) * per_pixel + 0.08
        ahead, right = east * sine + north * cosine, east * cosine - north * sine
        assert abs(math.hypot(ahead / 1.75, right / 0.34) - 1) < 0.005, (x, y)


def report_for_curve(rows):
    write_inputs(READINGS, curve="speed,kw\n" + "".join(f"{speed},{kw}\n" for speed, kw in rows))
    return output_of(run(f"{INPUTS} --report --turbine turbine.csv --year 2200"))


def check_the_largest_turbine_yields_the_same_from_two_rows_or_100_001():
    plain = report_for_curve([(0, 0), (50, 100_000)])
    assert "generating: 100.0%" in plain, plain
    assert report_for_curve((kw / 2000, kw) for kw in range(100_001)) == plain


run_checks(globals())
