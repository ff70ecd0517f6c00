# Notes

## Open questions about the spec
None.

## Rules that must always hold
1. Two rhythms too close to separate in my record are never both fitted. No rhythm is fitted if my
   record can't separate it from one that I listed before it, even one that was dropped, whether for
   the record's length or for the times of its readings. Rhythms that `--keep` names count as listed
   before all the others.
2. Every rhythm that I list is either fitted or named on the chart as dropped, with a true reason.
   Every chart and report that I get has fitted all the rhythms that `--keep` names.
3. Each reading appears in exactly one of flood, ebb or slack.
4. Bearings always show where the water is going.
5. No heading gives my turbine a greater yield that year than the one recommended. Without
   `--turbine`, no heading captures more of the record's energy.
6. Each ellipse is the path that its rhythm traces in the least-squares fit of my readings. Every
   reading counts for the time that it stands for, so evenly spaced ones count exactly once each.
7. Every ten minutes of the year counts in exactly one month, at a power from zero to my curve's
   greatest.
8. I never get a yield if my record or its long stretches come to under 15 days, its readings are
   usually over 4 hours apart, the meter read zero for 6 hours within one stretch, or the fit explains
   under 80%. A stretch ends at a step of over 4 hours, and is long if it lasts at least 12.
9. An unused column never changes an answer.
10. The chart is never saved over an input, including the power curve.

## Other rules

### The files and the options
- Each row must have as many cells as the header, unused ones included, so that a decimal comma
  can't be misread.
- A row with a blank or impossible value stops the run. `--slack` may be from 0 to 50 m/s.
- Readings may come in any order. There must be at least two, and no two at the same time.
- A time without seconds is accepted just when it would be with `:00`, and means the same. A fraction
  of a minute, such as 14:30.5, is refused.
- Directions are rounded to a tenth of a degree as they're read, and 360 is north. Nothing corrects
  a magnetic bearing to a true one.
- There must be at least one rhythm, and no two with the same name.

### The record
- Of an even number of steps, the median is the shorter of the middle two. So it's over 4 hours just
  when more than half of the steps are.
- A gap is a step between readings that's longer than both an hour and the median step. In the time
  that readings cover, it counts as the longer of those two.
- For choosing rhythms and allowing a yield, a record runs from its first reading to its last, less
  each gap that's over five times as long as the time that the readings cover before it, or after it.

### Rhythms
- A steady flow is always fitted with the rhythms, and the ellipses are centred on it.
- Rhythms are chosen in the file's order, with those that `--keep` names first. The order of the
  `--keep` options plays no part.
- A rhythm is too patchy if, at the times of the readings and with their weights, fitting it would
  make any part of the fit more than ten times as sensitive to noise (in variance) as an even record
  would. So is one that's too slow or too close only without the gaps that don't count.
- If a rhythm is too close to several, the chart names the first that's fitted, or else the first
  that's dropped. If it could be mistaken for several, it names the first, whatever that was dropped for.
- If all the rhythms are dropped, and `--keep` names none, the rest is still drawn.

### Flood and ebb
- The tide's axis is the line along which the velocity varies most. If it varies by under a tenth of
  the steady flow (as a root mean square), the axis is the steady flow's line, so a river is one
  stream. Above that, a current that swings without reversing may be split into a flood and an ebb.
  Still water has no axis, and takes any `--flood`.
- Without `--flood`, it's the axis's eastward end that decides which stream is the flood, so of
  streams toward 355° and 190°, it's the first. The chart says that this was assumed.
- A stream's bearing is that of the weighted sum of its readings' velocities. An empty stream has
  none, and the chart says so. An ebb that's never faster than slack is empty.

### Energy and yield
- Without `--turbine`, the turbine works both ways along a fixed axis, and its power goes with the
  cube of the flow along that axis. It has no cut-in speed, rated power or losses.
- Energy comes from all the readings, including slack ones, and not from the fit. Seawater weighs
  1,025 kg/m³. If gaps are left out, the chart says how many of the record's days the energy is for.
- A predicted speed is rounded to nine decimal places before it meets the curve, so a steady flow at
  just a row's speed gets that row's power.
- A lull isn't broken by the end of a month, and those at the year's two ends aren't joined.

### Messages and output
- Only the first of these is reported: a mistake in a file, a `--keep` that isn't listed, a `--flood`
  across the tide, kept rhythms that can't be fitted, and a refused yield.
- If several kept rhythms can't be fitted, the message names each, with the reason in the chart's words.
- A yield is refused for the first that holds of a record under 15 days, a median over 4 hours,
  stretches under 15 days, 6 hours of zeros, and a fit under 80%.
- A refusal never rounds its figure to the one that's needed: 79.99% is given as 79.9%, and 4 hours
  and a second as 4.01 hours.
- With `--report` and `-o`, the chart is saved first, and there's no report if it can't be.
- In the report, control characters in a rhythm's name are replaced, so that it can't add a line.
