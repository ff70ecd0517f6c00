#!/usr/bin/env -S python3 -B
"""Charts awkward records of the example's site, and checks the figures that are printed."""
from harness import (
    EXAMPLE_RHYTHMS, HOUR, INPUTS, MINUTE, SECOND, Chart, Reading,
    measure, output_of, run, run_checks, write_inputs,
)

NEAR_M2 = "too close to M2 (12.42 h). Separating them takes a record of 14.8 days."
NEAR_S2 = "too close to S2 (12.00 h). Separating them takes a record of 182.7 days."
NEAR_K1 = "too close to K1 (23.93 h). Separating them takes a record of 182.7 days."
TOO_FAST = "the readings are too far apart to follow it."
TOO_PATCHY = "the readings are too few or too patchy to tell it from the rest of the fit."


def mistaken_for(name):
    return f"at the times of the readings, it can't be told from {name}."


def draw(readings, rhythms=EXAMPLE_RHYTHMS):
    write_inputs(readings, rhythms)
    return Chart(output_of(run(f"{INPUTS} --flood 60")))


def check_a_fortnight_does_not_show_s2_as_k2_which_the_site_lacks():
    chart = draw(measure(14, 10 * MINUTE))
    assert "K2" not in chart.fastest() and ("K2", NEAR_S2) in chart.reasons(), chart.lines


def check_a_dropped_rhythm_pushes_out_a_later_one():
    chart = draw(measure(14, 2 * HOUR), "M2 S2 K2")
    assert chart.fastest() == {"M2": "1.821"}, chart.lines
    assert chart.reasons() == [("S2", NEAR_M2), ("K2", NEAR_S2)], chart.lines


def check_a_dropped_rhythm_does_not_push_out_an_earlier_one():
    chart = draw(measure(14, 2 * HOUR), "M2 K2 S2")
    assert chart.fastest() == {"M2": "1.808", "K2": "0.633"}, chart.lines
    assert chart.reasons() == [("S2", NEAR_M2)], chart.lines


def check_a_stray_reading_a_year_later_separates_nothing():
    stray = Reading("2027-03-01T00:00:00Z", "1.000", "60.0")
    chart = draw(measure(14, 2 * HOUR) + [stray], "M2 S2 K2")
    assert chart.fastest() == {"M2": "1.821"}, chart.lines
    assert chart.reasons() == [("S2", TOO_PATCHY), ("K2", TOO_PATCHY)], chart.lines


def check_a_day_read_every_second_does_not_outvote_the_month():
    month = measure(30, 10 * MINUTE)
    chart = draw(measure(1, SECOND) + month[145:])
    assert chart.fastest()["M2"] == "1.751" and "13.1° from opposite" in chart.lines, chart.lines

    first_eight = EXAMPLE_RHYTHMS.split()[:8]
    assert list(chart.fastest()) == list(draw(month).fastest()) == first_eight, chart.lines


def check_half_a_day_read_every_two_minutes_does_not_outvote_six_days():
    chart = draw(measure(1, 2 * MINUTE)[:361] + measure(6, HOUR)[13:], "M2 K1 M4")
    assert chart.fastest() == {"M2": "2.367", "K1": "0.185", "M4": "0.175"}, chart.lines
    assert "Flood toward 063.7°" in chart.lines and "Ebb toward 233.1°" in chart.lines, chart.lines


def check_s2_read_every_8_hours_is_not_drawn_as_a_daily_rhythm():
    chart = draw(measure(30, 8 * HOUR))
    assert chart.fastest() == {"O1": "0.062"}, chart.lines
    assert dict(chart.reasons()) == {
        **dict.fromkeys(["M2", "S2", "N2", "M4", "MS4", "M6", "K2"], TOO_FAST),
        "K1": mistaken_for("S2"),
        "P1": NEAR_K1,
    }, chart.reasons()


def check_m2_read_every_12_hours_is_not_drawn_as_msf_which_the_site_lacks():
    chart = draw(measure(30, 12 * HOUR), f"{EXAMPLE_RHYTHMS} MSf S4")
    assert ("MSf", mistaken_for("M2")) in chart.reasons(), chart.reasons()


def check_s2_read_in_the_mornings_is_not_drawn_as_s4_which_the_site_lacks():
    mornings = [one for one in measure(40, 10 * MINUTE) if "09" <= one.time[11:13] <= "12"]
    chart = draw(mornings, f"{EXAMPLE_RHYTHMS} MSf S4")
    assert ("S4", mistaken_for("S2")) in chart.reasons(), chart.reasons()


run_checks(globals())
