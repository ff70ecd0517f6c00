# Tidal current ellipses

This command helps you to place a tidal turbine. You give it some weeks of readings from a current
meter and a list of tidal periods, and it draws an SVG chart of the site with the best heading for a
fixed turbine. If you also give it a real turbine's power curve, it predicts a year's yield.

A tidal current is a steady flow plus several *rhythms*, each of which repeats with a known period.
They have standard names. M2 is the moon's twice-daily tide, which repeats every 12.42 hours and is
usually the strongest, and S2 is the sun's, which repeats every 12. The program fits the rhythms to
your readings by least squares. Over one cycle, each rhythm's velocity traces an ellipse.

The *flood* is the stream that runs as the tide comes in, and the *ebb* is the one that runs as it
goes out. Water that's hardly moving is *slack*. A bearing is in degrees clockwise from north, and on
the chart it always shows where the water is going.

## Running it

Run these commands in the project's folder. They build the program as tmp/main, make up a month of
readings, and chart that month:

    stet build
    python3 examples/make_readings.py > tmp/readings.csv
    tmp/main tmp/readings.csv examples/periods.csv --flood 60 -o tmp/chart.svg

Open tmp/chart.svg in a browser. It shows each rhythm's ellipse over a cloud of the readings, and a
card gives that rhythm's figures. It marks the flood and the ebb, how far they are from opposite, and
the heading at which a fixed, two-way turbine captures the most energy. It also names each rhythm that
had to be dropped, and says why. Here a month is too short to tell K2 from S2, or P1 from K1.

### The options

| Option | Meaning |
|-|-|
| `-o FILE` | Saves the chart instead of printing it. |
| `--flood DEGREES` | Says roughly where the flood goes. Otherwise it's assumed to be the eastward stream. |
| `--slack SPEED` | Counts water as slack up to this speed, which is 0.25 m/s by default. |
| `--directions from` | Says that the file gives where the water comes from. The chart and `--flood` still go by where it's going. |
| `--keep NAME` | Fits this rhythm wherever it stands in the list. It may be given several times. |
| `--turbine FILE`, `--year YEAR` | Predicts this power curve's yield in a year from 1900 to 2200. Each needs the other. |
| `--report` | Prints the year's figures instead of the chart, which `-o` still saves. It needs `--turbine`. |

The program exits with 1 for a mistake in a file, a rhythm that can't be kept or a yield that's
refused. It exits with 2 for a wrong argument or a file that can't be read, and with 3 if the chart or
the report can't be written.

### The files

Every input is CSV, and must be UTF-8. Columns are found by name, in any order or case. Unused ones
are ignored, whatever their names, but a needed one that appears twice is refused.

The first file has the readings. Speeds are in m/s, and directions are in degrees clockwise from
north. A reading above 9 m/s is impossible, and stops the run with its line. A time may lack its
seconds, and one with no offset is UTC:

    time,speed,direction
    2026-03-01T00:00:00Z,1.82,61.5
    2026-03-01 00:10,1.95,63
    2026-03-01T01:20+01:00,2.04,64

The second file lists the rhythms. Put the most important first, because of two that the record can't
tell apart, it's the later that's dropped:

    name,hours
    M2,12.4206012
    S2,12

## Keeping a rhythm

Three weeks can't separate M2 from the weaker N2, so a table that runs longest first fits N2 and loses
the main tide. With `--keep`, this fits M2 and K1, and drops N2 and P1 in their place:

    python3 examples/make_readings.py 21 > tmp/three_weeks.csv
    tmp/main tmp/three_weeks.csv examples/longest_first.csv --keep M2 --keep K1 -o tmp/chart.svg

In deciding what's dropped and why, kept rhythms count as listed before all the others. The cards
and the dropped rhythms still come in the file's order. A name must match a listed one exactly, case
included. If a kept rhythm is too slow, too fast or too patchy for the record, or can't be told
from another that's kept, there's no chart or report, and the message says why.

## A year's yield

A power curve is CSV too. It needs at least two rows, speeds that strictly rise within 0 to 50 m/s,
and powers from 0 to 100,000 kW that aren't all zero. This is examples/turbine.csv:

    speed,kw
    0.7,4
    1,12
    1.5,42
    2,100
    4,100

This command predicts 2027 from the made-up month above:

    tmp/main tmp/readings.csv examples/periods.csv --flood 60 \
      --turbine examples/turbine.csv --year 2027 --report -o tmp/chart.svg

It prints these lines, and then the other eleven months:

    heading: 057.9
    yield: 298.0 MWh
    capacity factor: 34.0%
    generating: 73.1%
    longest lull: 580 minutes
    fit explains: 99.7%
    dropped: K2, P1
    2027-01: 25.8 MWh

**The yield leaves out losses, weather, dropped rhythms and the moon's 18.6-year cycle.**

The current is predicted from the steady flow and the fitted rhythms every ten minutes of that UTC
year, and each prediction stands for the next ten minutes. The turbine works both ways. Its power is
the curve's at the speed along its axis, with straight lines between rows, and zero below the first.
It shuts down while the water's whole speed is above the last row's. `--slack` plays no part.

The heading is the one with the greatest yield, or `none` if none yields anything. The capacity factor
is the mean power over the curve's greatest. Generating is the share of the year with any power, and
a lull is an unbroken time with none. On the chart, the turbine's line and the heading's panel go by
the yield, and a panel at the foot has the report's figures and a bar for each month.

Of headings that tie, the first clockwise from north wins. So in a flow that's so fast that many
headings always give full power, the one that's given may be well off the flow.

The share that the fit explains is 1 less the sum of its squared errors over the sum of the readings'
squared speeds, both weighted as below.

### When a yield is refused

The readings are split into stretches wherever two neighbours are over 4 hours apart. A stretch lasts
from its first reading to its last, and is long if that's at least 12 hours. A yield is refused if:

- The record is under 15 days long. The gap to a few stray readings, such as some that were taken
  before the meter's clock was set, doesn't count toward that length.
- The median time between readings is over 4 hours.
- The long stretches add up to under 15 days.
- Consecutive readings within any one stretch all have a speed of exactly 0, and span at least
  6 hours. The message gives the UTC time at which the earliest such spell began.
- The fit explains under 80%.

If the record or its long stretches come to under 28 days, the yield has a warning that it's rough.

## Why a rhythm is dropped

There are five reasons, and the chart gives the first that holds:

1. It's too slow, which means that the record is shorter than one of its cycles.
2. It's too fast, which means that its period is at most twice the median time between readings.
3. It's too close to a rhythm that's listed before it, even one that was itself dropped. Two rhythms
   are too close if they drift less than a whole cycle apart over the record.
4. The record is too patchy for it. Its gaps confuse the rhythm with the rest of the fit, or only a
   few stray readings make it long enough.
5. It could be mistaken for an earlier rhythm that was dropped, as K1 could for S2 with readings every
   8 hours. That's when a flow to and fro at the earlier one's period, peaking at 1 m/s, could at some
   phase give it a fastest speed over 0.5 m/s. For this it's fitted with only the steady flow, at the
   readings' times and weights.

## How readings are weighted

The fit is weighted by time, so a stretch that's read more often doesn't outvote the rest. A reading's
weight is half of the time to each neighbour, where a gap counts as just an hour (or the median step,
if that's longer). The first's and the last's are doubled, so evenly spaced readings count equally.

A reading counts as if it were repeated in proportion to its weight in the fit, its steady flow and
its limit on noise, in the tide's axis and whether there's a tide, and in each stream's bearing. The
counts and percentages of readings, the dots, the peaks, the median step and the record's length
aren't weighted. The energy goes by the same times, without the doubling.

## Limits

The program gives no warning of these:

- Many visits at the same point of the fortnight can still give a poor yield. Their stretches may add
  up to enough days, and yet hold only spring tides, or only neaps.
- A rhythm can take on the flow of a dropped one that's listed later, since it's only checked against
  earlier ones. A kept rhythm counts as listed first.
- Smaller spikes, of 9 m/s or less, must be removed by hand. Energy goes with the cube of the speed,
  so a few of them can turn the heading.
- A strong steady flow helps a poor fit reach 80%, since it counts as explained.
- Rounding may decide between headings that would tie exactly.

## What's proved

The rules below are proved of the figures that the chart and the report are made from, and
`stet prove` checks the proofs. Reading the files and the options is only tested, and so is drawing
and printing. The proofs don't rule out a panic, which stops the program.

### Rhythms

Here, kept rhythms count as listed before all the others. With `--keep`, it's only tested that the
list otherwise stays in the file's order.

- Any two fitted rhythms drift at least a whole cycle apart over the record (the Rayleigh criterion).
  A fitted rhythm also drifts that far from every one that's listed before it, fitted or not.
- A fitted rhythm completes a cycle in the record, and its period is more than twice the median time
  between readings.
- No rhythm is fitted without being checked against each earlier one that was dropped. The check
  itself, of whether it could take over 0.5 m/s of that one's flow, is only tested.
- Every listed rhythm is either fitted or dropped. One that's dropped as too slow or too fast really
  is. One that's dropped as too close really is too close to the one named, which is listed earlier.
- Every rhythm that `--keep` names is fitted, or else the run is refused. `--keep` causes a refusal
  only if a name isn't listed, or its rhythm is dropped even with the kept ones first.

The other two reasons, that the readings are too few or too patchy or that they confuse a rhythm with
a dropped one, are only tested. So it isn't proved that a rhythm is fitted whenever it could be, even
a kept one.

### The record

- Any two or more readings at different times make a record, which has all of them in order of time.
- A few stray readings can't make a record long enough to fit a rhythm or to give a yield. A gap adds
  nothing to that length if just one reading lies beyond it. Each further reading lets it be at most
  five hours longer (or five times the median time between readings, if that's more). Which of the
  remaining gaps count is only tested.

### Flood and ebb

- Each reading is in exactly one of flood, ebb or slack. It's slack just when it's slow enough, and
  otherwise it's within 90° of its stream's end of the tide's axis. Taking the other end as the flood
  swaps the two streams.
- The flood's end of the axis is within 80° of `--flood`, which is refused only if neither end is.
  Without that option, it's eastward or due north.
- The angle from opposite is exactly what the flood's and the ebb's bearings make it.

Finding the tide's axis and those two bearings is only tested.

### The heading and the yield

- No heading, to a tenth of a degree, has more energy than the one that's chosen, or with `--turbine`,
  a greater yield. One is chosen unless there's nothing to capture. It's given by its end on the
  flood's side, and a tie in the figures as they're worked out goes to the first axis clockwise from
  north.
- The yield that's given is the chosen heading's.
- Each of the year's ten-minute steps counts in exactly one month, which has 144 for each of its
  days, at a power from zero to the curve's greatest.
- A yield is given just when the record and its long stretches each come to at least 15 days, the
  median time between readings is 4 hours or less, no stretch has 6 hours of zeros, and the fit
  explains at least 80%, unless `--keep` or `--flood` has stopped the run. It's marked as rough just
  when the record or its long stretches come to under 28 days. The record's length leaves out the
  gaps to stray readings.

Working out the figures in these rules is only tested: each heading's energy, each step's time,
current and power, the yield that they add up to, and the share that the fit explains.

### Files

The chart is saved only after the system has said that its file isn't one of the inputs. That doesn't
cover an input that's moved there in between.

## What's checked as it runs

Every reading's speed is from 0 to 9 m/s, any other speed that's read is from 0 to 50, every period is
positive, and no heading's energy or yield is negative or NaN. A year has one power for each of its
steps, and none is NaN. The limits in package.stet let the program write no file but the one that
`-o` names.

## What's only tested

`stet test --scripts` tries these on examples and on generated inputs:

- Bearings show where the water is going, from the file to the drawing.
- The fit recovers known ellipses, and on noise it leaves the least weighted squared error.
- The weights are as described above, and evenly spaced readings each count exactly once.
- A rhythm is dropped as too patchy just beyond the limit on noise, and fitted just within it. An even
  record isn't too patchy for any rhythm that it samples three times a cycle.
- The speed that a rhythm could take from a dropped one matches fits of real flows at twelve phases.
- If there are several, a dropped rhythm is given the right reason, and names the right rhythm.
- Using `--keep` is like moving its rhythms to the top of the file, but for the order that's shown.
- The refusals come in the right order, and in the right words.
- An outage, bursts or readings only by day don't make a record too short to fit a rhythm, if the
  readings on each side of a gap cover at least a fifth of its length.
- The energy at each heading and the tide's axis match plain sums over the readings. The energy on
  the chart is right for the days that it's said to be for, and a steady flow is one stream.
- Each stream's bearing matches worked examples and a plain weighted sum.
- The year's and each month's yield match a plain model. The report's other figures and the share
  that the fit explains match worked examples.
- The files are read correctly. Every row becomes one reading, and unused columns change nothing.
- The drawing is right when the SVG is read back by its own scales. That covers each reading's dot,
  each ellipse and the way that it turns, the arrows, the shaded angle, the turbine's axis, the curve
  of energy or yield, the months' bars and the printed figures. Every rhythm is named, and labels are
  anchored on the page. No test renders it, so how wide the text is in a viewer's font isn't checked.

## Working on it

src/main.stet reads the options and the files. src/survey.stet works out all that's shown, and its
claims are the place to start reading the proofs. src/chart/ draws the chart, and src/report.stet
writes the report. Each module's tests are beside it, those of the whole command are in src/command/,
and the scripts in test/ run the built program. NOTES.md has the rules that this page leaves out.

A change has to pass `stet prove --thorough`, and then `stet test --thorough --scripts`. Spec functions
and the tests' plain models look like the code that they check. Keep them separate from it, so that
one slip can't change both.
