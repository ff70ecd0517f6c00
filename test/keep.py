#!/usr/bin/env -S python3 -B
"""Keeps rhythms from a published table, and checks the results against the owner's own figures."""
from harness import (
    INPUTS, Chart, expect_refusal, expect_report, output_of, run, run_checks, write_inputs,
)
from owner_records import MONTH, THREE_HOURLY, THREE_WEEKS, TWICE_DAILY, WEEK

LONGEST_FIRST = "Mm Q1 O1 P1 K1 N2 M2 S2 K2 M4 M6"
REPORT = "--turbine turbine.csv --year 2027 --report"
TOO_SLOW = "the record is shorter than one cycle, so it looks like the steady flow"


def expect_saved_chart(cards, m2_fastest, too_close):
    """Mm is too slow, and `too_close` gives each other dropped rhythm's rival."""
    chart = Chart.saved()
    assert list(chart.fastest()) == cards.split(), chart.fastest()
    assert chart.fastest()["M2"] == m2_fastest, chart.fastest()

    rivals = [(name, f"too close to {rival}") for name, rival in too_close.items()]
    reasons = [(name, reason.split(" (")[0]) for name, reason in chart.reasons()]
    assert reasons == [("Mm", f"{TOO_SLOW}."), *rivals], reasons


def check_three_weeks_give_a_yield_if_the_main_tides_are_kept():
    write_inputs(THREE_WEEKS, LONGEST_FIRST)
    result = run(f"{INPUTS} --keep M2 --keep K1 --keep O1 {REPORT} -o chart.svg")
    figures = "160.8 368.5 42.1% 75.7% 170 96.9%"
    months = "31.0 28.9 31.1 30.2 30.4 30.0 30.9 31.4 30.6 31.7 30.4 31.9"
    expect_report(result, figures, "Mm, Q1, P1, N2, K2", months, is_rough=True)
    too_close = {"Q1": "O1", "P1": "K1", "N2": "M2", "K2": "S2"}
    expect_saved_chart("O1 K1 M2 S2 M4 M6", "2.011", too_close)


def check_n2_pushes_out_m2_if_nothing_is_kept():
    write_inputs(THREE_WEEKS, LONGEST_FIRST)
    message = "the fit explains 29.3% of the flow, and a yield needs 80%"
    expect_refusal(run(f"{INPUTS} {REPORT}"), message)


def check_readings_just_4_hours_apart_are_enough():
    write_inputs(MONTH, LONGEST_FIRST)
    result = run(f"{INPUTS} --keep K1 --keep M2 --keep K1 {REPORT}")
    months = "29.9 28.7 30.7 30.2 31.1 30.5 31.5 31.5 30.0 30.5 29.5 31.5"
    expect_report(result, "161.6 365.6 41.7% 75.4% 230 99.0%", "P1, K2, M4, M6", months)


def check_a_kept_name_is_not_taken_for_an_input_even_before_them():
    write_inputs(WEEK, LONGEST_FIRST)
    too_close = {"O1": "Q1", "P1": "Q1", "K1": "Q1", "N2": "M2", "S2": "M2", "K2": "M2"}
    for arguments in [f"{INPUTS} --keep M2", f"--keep M2 {INPUTS}"]:
        assert output_of(run(f"{arguments} -o chart.svg")) == ""
        expect_saved_chart("Q1 M2 M4 M6", "1.835", too_close)


def check_a_kept_name_in_the_wrong_case_is_not_listed():
    write_inputs(WEEK, LONGEST_FIRST)
    message = '--keep names "m2", which isn\'t listed in periods.csv'
    expect_refusal(run(f"{INPUTS} --keep m2 -o chart.svg"), message, exit_code=2)


def check_a_rhythm_that_is_too_slow_cannot_be_kept():
    write_inputs(THREE_WEEKS, LONGEST_FIRST)
    expect_refusal(run(f"{INPUTS} --keep M2 --keep Mm -o chart.svg"), f"can't keep Mm: {TOO_SLOW}")


def check_a_rhythm_that_is_too_fast_cannot_be_kept():
    write_inputs(THREE_HOURLY[: 21 * 8 + 1], LONGEST_FIRST)
    message = "can't keep M6: the readings are too far apart to follow it"
    expect_refusal(run(f"{INPUTS} --keep M6 --keep M2 {REPORT}"), message)


def check_a_week_cannot_keep_both_m2_and_s2_and_a_flood_across_the_tide_is_reported_first():
    write_inputs(THREE_WEEKS[: 7 * 12 + 1], "M2 S2 K1")
    message = "can't keep S2: too close to M2 (12.42 h). Separating them takes a record of 14.8 days"
    expect_refusal(run(f"{INPUTS} --keep S2 --keep M2"), message)

    message = "--flood points across the tide, which runs toward 165.9° and 345.9°"
    expect_refusal(run(f"{INPUTS} --keep S2 --keep M2 --flood 256"), message, exit_code=2)


def check_readings_12_hours_apart_give_no_yield():
    # M2 then looks like a fortnightly rhythm, which would explain the record well.
    write_inputs(TWICE_DAILY, "M2 S2 Mf Mm")
    message = "the median time between readings is 12.00 hours, and a yield needs 4 hours or less"
    expect_refusal(run(f"{INPUTS} {REPORT}"), message)


run_checks(globals())
