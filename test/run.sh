#!/bin/sh
# Runs the built program, $PROGRAM, on the example. It starts in an empty folder.
set -eu

examples=$(dirname "$0")/../examples
python3 "$examples/make_readings.py" > readings.csv
"$PROGRAM" readings.csv "$examples/periods.csv" --flood 60 -o chart.svg
"$PROGRAM" readings.csv "$examples/periods.csv" --flood 60 | cmp - chart.svg
grep -qF '4,321 readings over 30.00 days' chart.svg
