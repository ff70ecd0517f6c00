#!/usr/bin/env -S python3 -B
"""Predicts years, mostly at the example's site, and checks them against the owner's own figures."""
import random
from datetime import datetime
from pathlib import Path

from harness import (
    EXAMPLE_CURVE, EXAMPLE_RHYTHMS, EXAMPLES, HOUR, INPUTS, MINUTE, ROUGH, SAVED_CHART,
    Chart, Reading,
    expect_refusal, expect_report, measure, points_of, run, run_checks, write_inputs,
)
from owner_records import THREE_HOURLY

REPORT = f"{INPUTS} --turbine turbine.csv --report"
REPORT_AND_CHART = f"{REPORT} --year 2027 --flood 60 -o chart.svg"

# The checks of patchy records pick their readings from these, of which there are 144 a day.
FORTY_DAYS = measure(40, 10 * MINUTE)
FIRST_MONTH = FORTY_DAYS[: 30 * 144 + 1]

RIVER = [one._replace(speed="2.5", direction="61.3") for one in measure(28, 4 * HOUR)]


def too_little_watched(days):
    stretches = f"{days} days in unbroken stretches of at least 12 hours"
    return f"the record has {stretches}, and a yield needs 15 days"


def stopped(reading):
    return reading._replace(speed="0", direction="0")


def check_a_month_gives_a_report_and_a_chart_that_go_by_the_yield():
    write_inputs(measure(30, 2 * HOUR))
    months = "25.8 23.1 24.9 23.7 24.3 23.8 25.6 26.4 25.1 26.3 24.7 24.9"
    expect_report(run(REPORT_AND_CHART), "057.8 298.6 34.1% 73.1% 570 99.8%", "K2, P1", months)

    chart = Chart.saved()
    chart.expect_words(["Turbine 057.8°", "298.6 MWh in 2027"], lacks=["059.1°", ROUGH])
    bars = chart.root.findall("{*}polygon[@class='solid turbine']")
    tops = [min(y for _, y in points_of(bar)) for bar in bars]
    assert len(tops) == 12 and tops[7] < min(tops[:7] + tops[8:]), "August's bar is the tallest"


def check_three_weeks_that_say_where_water_comes_from_give_a_rough_leap_year():
    write_inputs(
        one._replace(direction=f"{(float(one.direction) + 180) % 360:.1f}")
        for one in measure(21, 2 * HOUR)
    )
    result = run(f"{REPORT} --year 2028 --flood 240 --directions from")
    figures = "237.5 288.9 32.9% 73.0% 220 97.8%"
    months = "23.8 23.2 23.5 23.3 23.8 23.6 24.5 25.0 23.8 25.1 23.9 25.3"
    expect_report(result, figures, "N2, K2, P1", months, year=2028, is_rough=True)
    assert not SAVED_CHART.exists()


def check_a_small_turbine_shuts_down_at_spring_tides():
    small = "kW,note,Speed\n0,,0.5\n0,cut-in,0.8\n30,rated,1.2\n30,cut-out,2.2\n"
    write_inputs(measure(30, 2 * HOUR), curve=small)
    result = run(f"{REPORT_AND_CHART} --slack 1.5")
    months = "11.3 10.0 11.5 11.2 11.6 11.1 11.4 11.4 11.0 11.7 11.5 12.0"
    expect_report(result, "056.7 135.6 51.6% 61.8% 900 99.8%", "K2, P1", months)
    has = ["Turbine 056.7°", "135.6 MWh", "Slack, up to 1.5 m/s"]
    Chart.saved().expect_words(has, lacks=[ROUGH])


def check_a_tide_a_tenth_as_fast_never_starts_the_turbine():
    # Its fastest ebb, 0.248 m/s, is slack.
    slow = [one._replace(speed=f"{float(one.speed) / 10:.3f}") for one in measure(15, 3 * HOUR)]
    write_inputs(slow, "M2 S2")
    result = run(REPORT_AND_CHART)
    expect_report(result, "none 0.0 0.0% 0.0% 525600 96.4%", "none", "0.0 " * 12, is_rough=True)
    has = ["would yield nothing", ROUGH, "Flood toward", "No ebb was measured", "2 fitted"]
    Chart.saved().expect_words(has, lacks=["Turbine", "never moves"])


def check_a_stray_reading_does_not_make_a_fortnight_long_enough():
    write_inputs(measure(14, 3 * HOUR) + [Reading("2027-03-01T00:00:00Z", "1.0", "60.0")], "M2 S2")
    expect_refusal(
        run(REPORT_AND_CHART),
        "the record is 14.00 days long without the gaps to its stray readings, "
        "and a yield needs 15 days",
    )


def check_there_is_no_yield_if_n2_pushes_out_m2():
    write_inputs(measure(21, 3 * HOUR), "N2 M2 S2")
    message = "the fit explains 29.8% of the flow, and a yield needs 80%"
    expect_refusal(run(REPORT_AND_CHART), message)


def check_m4_read_every_4_hours_is_not_fitted_as_2sm2():
    write_inputs(FIRST_MONTH[::24], f"{EXAMPLE_RHYTHMS} 2SM2")
    dropped = "M4, MS4, M6, K2, P1, 2SM2"
    months = "25.8 23.0 24.8 23.6 24.2 23.8 25.6 26.3 25.0 26.2 24.6 24.9"
    expect_report(run(REPORT_AND_CHART), "058.3 297.7 34.0% 72.2% 590 99.0%", dropped, months)


def check_three_short_visits_at_spring_tides_give_no_yield():
    write_inputs(FORTY_DAYS[:361:6] + FORTY_DAYS[2124:2485:6] + FORTY_DAYS[4248:4609:6])
    expect_refusal(run(REPORT_AND_CHART), too_little_watched("7.50"))


def check_three_readings_twice_a_day_give_no_yield():
    write_inputs(one for i, one in enumerate(FORTY_DAYS) if 18 <= i % 72 < 21)
    expect_refusal(run(REPORT_AND_CHART), too_little_watched("0.00"))


def check_a_meter_that_sticks_twice_gives_no_yield_and_the_first_time_is_named():
    # It sticks for 6 hours on 10 March, and then for the last three days.
    write_inputs(
        stopped(one) if 108 <= i <= 111 or i >= 324 else one
        for i, one in enumerate(FIRST_MONTH[::12])
    )
    expect_refusal(
        run(REPORT_AND_CHART),
        "the meter read zero for 6 hours or more from 2026-03-10T00:00:00Z, so it may have stopped",
    )


def check_just_15_days_of_stretches_give_a_yield_from_files_whose_unused_columns_share_a_name():
    # One more stretch lasts only 10 hours, and the zeros on either side of a gap aren't one spell.
    hours = [*range(0, 181, 2), *range(288, 301, 4), *range(408, 419, 2), *range(552, 721, 2)]
    text = "time,speed,flag,direction,flag\n"
    for hour in hours:
        one = stopped(FORTY_DAYS[6 * hour]) if 178 <= hour <= 292 else FORTY_DAYS[6 * hour]
        text += f"{one.time},{one.speed},ok,{one.direction},ok\n"
    Path("readings.csv").write_text(text)
    for name in ["periods.csv", "turbine.csv"]:
        header, *rows = (EXAMPLES / name).read_text().splitlines()
        Path(name).write_text(f"{header},note,Note\n" + "".join(f"{row},a,b\n" for row in rows))

    result = run(f"{REPORT} --year 2027")
    months = "24.4 21.7 23.1 21.9 22.5 22.3 24.2 25.1 23.7 24.7 23.0 23.2"
    expect_report(result, "058.5 279.9 32.0% 70.7% 890 98.9%", "K2, P1", months, is_rough=True)


def check_shuffled_rows_with_times_in_four_forms_give_a_yield_for_2100():
    forms = [(":00Z", 0), ("+01:00", 60), (":00-03:30", -210), ("", 0)]
    rows = []
    for i, one in enumerate(THREE_HOURLY):
        ending, offset = forms[i % 4]
        local = datetime.fromisoformat(one.time.rstrip("Z")) + offset * MINUTE
        rows.append(f"{one.direction},{local:%Y-%m-%dT%H:%M}{ending},{one.speed}")
    random.Random(1).shuffle(rows)
    write_inputs([], "M2 S2 N2 K1 O1 K2", curve="speed,kw\n0.6,0\n1.4,40\n2,90\n3.6,60\n")
    Path("readings.csv").write_text("\n".join(["Direction,Time,Speed", *rows]))

    result = run(f"{REPORT} --year 2100")
    months = "30.8 26.8 30.1 28.5 29.1 28.6 29.6 29.7 29.1 30.1 28.9 29.6"
    expect_report(result, "160.5 350.7 44.5% 79.2% 210 99.2%", "K2", months, year=2100)


def check_a_river_above_the_rated_speed_gets_the_first_heading_that_ties():
    write_inputs(RIVER, "M2")
    result = run(f"{REPORT} --year 2000 --flood 240")
    months = "74.4 69.6 74.4 72.0 74.4 72.0 74.4 74.4 72.0 74.4 72.0 74.4"
    expect_report(result, "204.5 878.4 100.0% 100.0% 0 100.0%", "none", months, year=2000)


def check_there_is_no_report_without_a_year_or_a_safe_place_for_the_chart():
    write_inputs(RIVER, "M2")
    for options, exit_code, words in [
        ("--year 2000 -o missing/chart.svg", 3, "couldn't write the chart"),
        ("--year 2000 -o turbine.csv", 2, "the chart would overwrite turbine.csv"),
        ("", 2, "--turbine and --year each need the other"),
    ]:
        result = run(f"{REPORT} {options}")
        assert (result.exit_code, result.output) == (exit_code, ""), result
        assert words in result.message, result
    assert Path("turbine.csv").read_text() == EXAMPLE_CURVE


run_checks(globals())
