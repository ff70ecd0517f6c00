#!/bin/sh
# Runs the built program, $PROGRAM, on the example. It starts in an empty folder.
set -eu

examples=$(dirname "$0")/../examples
python3 "$examples/make_readings.py" > readings.csv
"$PROGRAM" readings.csv "$examples/periods.csv" --flood 60 -o chart.svg
"$PROGRAM" readings.csv "$examples/periods.csv" --flood 60 | cmp - chart.svg
grep -qF '4,321 readings over 30.00 days' chart.svg

# README.md's example of --keep.
python3 "$examples/make_readings.py" 21 > three_weeks.csv
"$PROGRAM" three_weeks.csv "$examples/longest_first.csv" --keep M2 --keep K1 -o kept.svg
grep -qF 'Dropped N2 (12.66 h): too close to M2' kept.svg
grep -qF 'Dropped P1 (24.07 h): too close to K1' kept.svg

# A link to an input is still that input.
cp readings.csv original.csv
ln -s readings.csv symbolic.svg
ln readings.csv hard.svg
for link in symbolic.svg hard.svg; do
  status=0
  "$PROGRAM" readings.csv "$examples/periods.csv" -o "$link" 2> error || status=$?
  test "$status" = 2
  grep -qF 'the chart would overwrite readings.csv' error
  cmp readings.csv original.csv
done
