# Tidal current ellipses

Separates a current meter's readings into tidal rhythms by least squares, and draws each rhythm's
ellipse over the cloud of readings. The SVG marks the flood and the ebb, how far they are from
opposite, and the heading at which a fixed turbine captures the most energy. It names each rhythm
that it had to drop, and says why.

## Running it

    stet build
    python3 examples/make_readings.py > tmp/readings.csv
    tmp/main tmp/readings.csv examples/periods.csv --flood 60 -o tmp/chart.svg

That charts a made-up month, which is too short to tell K2 from S2, or P1 from K1.

Both inputs are CSV, and must be UTF-8. In the readings, speeds are in m/s, and directions are in
degrees clockwise from north. A time may lack its seconds, and one with no offset is UTC:

    time,speed,direction
    2026-03-01T00:00:00Z,1.82,61.5
    2026-03-01 00:10,1.95,63
    2026-03-01T01:20+01:00,2.04,64

List the most important periods first. A rhythm is dropped if it's too close to any that's listed
before it, even one that was itself dropped:

    name,hours
    M2,12.4206012
    S2,12

| Option | Meaning |
|-|-|
| `-o FILE` | Saves the chart instead of printing it. |
| `--flood DEGREES` | Roughly where the flood goes. Otherwise it's assumed to be the eastward stream. |
| `--slack SPEED` | Water is slack up to this speed, which is 0.25 m/s by default. |
| `--directions from` | The file says where the water comes from. The chart and `--flood` still go by where it's going. |

It exits with 1 for a mistake in a file, 2 for a wrong argument or a file that can't be read, and 3
if the chart can't be written.

## How readings are weighted

The fit is weighted by time, so a stretch that's read more often doesn't outvote the rest. A reading's
weight is half of the time to each neighbour, where a gap counts as just an hour (or the median step,
if that's longer). The first's and the last's are doubled, so evenly spaced readings count equally.

A reading counts as if it were repeated in proportion to its weight in the fit, its steady flow and
its limit on noise, in the tide's axis and whether there's a tide, and in each stream's bearing. The
counts and percentages of readings, the dots, the peaks, the median step and the record's length
aren't weighted. The energy goes by the same times, without the doubling.

## What's proved

These hold of the figures that the chart is drawn from. The proofs begin once the files' rows have
been parsed, and stop before anything is drawn. They don't rule out a panic.

- Any two fitted rhythms drift at least a whole cycle apart over the record (the Rayleigh criterion),
  and each completes a cycle in it. That's so even without the gaps that have too few readings
  beyond them: a lone reading bridges no gap, and each further one at most five hours (or five median
  steps, if that's longer). Just which other gaps count is only tested.
- A fitted rhythm drifts that far from every rhythm that's listed before it, fitted or not.
- A fitted rhythm's period is more than twice the median time between readings.
- Every listed rhythm is either fitted or dropped. One that's dropped as too slow or too fast really
  is, and one that's dropped as too close really is too close to the one named, which is listed
  earlier. The fourth reason, that the readings are too few or too patchy, is only tested. So it
  isn't proved that a rhythm is fitted whenever it could be.
- Any two or more readings at different times make a record, which has all of them in order of time.
- Each reading is in exactly one of flood, ebb or slack. It's slack just when it's slow enough, and
  otherwise it's within 90° of its stream's end of the tide's axis. Taking the other end as the flood
  swaps the two streams. Finding that axis is only tested.
- The flood's end of the axis is within 80° of `--flood`, which is refused only if neither end is.
  Without that option, it's eastward or due north.
- The angle from opposite is exactly what the flood's and the ebb's bearings make it. Finding those
  bearings is only tested.
- No heading, to a tenth of a degree, has a higher computed energy than the one that's chosen, and
  one is chosen unless there's no energy. It's given by its end on the flood's side, and a tie goes
  to the first axis clockwise from north. Computing the energies is only tested.

It's also proved that a file is saved only after the system has said that it's neither input. That
doesn't cover an input that's moved there in between.

## What's checked as it runs

Every speed is from 0 to 50 m/s, every period is positive, and no heading's energy is negative or NaN.
The limits in package.stet let the program write no file but the one that `-o` names.

## What's only tested

- That bearings show where the water is going, from the file to the drawing.
- The fit. It recovers known ellipses, and on noise it leaves the least weighted squared error.
- The weights, and that evenly spaced readings each count exactly once.
- Dropping a rhythm that gaps in the record hide, just either side of the limit on noise, and that an
  even record hides none that it samples three times a cycle.
- Which reason a dropped rhythm is given, and which rhythm it names, if there are several.
- That an outage, bursts or readings only by day don't make a record too short.
- The energy at each heading, and the tide's axis, against plain sums over the readings. The energy
  on the chart is right for the days that it's said to be for, and a steady flow is one stream.
- Each stream's bearing, on worked examples and against a plain weighted sum.
- Reading the files, including that every row becomes one reading.
- The drawing. Tests read the SVG back by its own scales: each reading's dot, each ellipse and the way
  that it turns, the arrows, the shaded angle, the turbine's axis, the energy curve and the printed
  figures. Every rhythm is named, and labels are anchored on the page. No test renders it, so how
  wide the text comes out in a viewer's font isn't checked.
