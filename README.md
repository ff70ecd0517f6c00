# Tidal current ellipses

Separates a current meter's readings into tidal rhythms by least squares, and draws each rhythm's
ellipse over the cloud of readings. The SVG marks the flood and the ebb, how far they are from
opposite, and the heading at which a fixed turbine captures the most energy. It names each rhythm
that it had to drop, and says why.

## Running it

    stet build
    python3 examples/make_readings.py > tmp/readings.csv
    tmp/main tmp/readings.csv examples/periods.csv --flood 60 -o tmp/chart.svg

That charts a made-up month, which is too short to tell K2 from S2, or P1 from K1.

Both inputs are CSV. In the readings, speeds are in m/s, directions are in degrees clockwise from
north, and a time with no offset is UTC:

    time,speed,direction
    2026-03-01T00:00:00Z,1.82,61.5
    2026-03-01 00:10,1.95,63

List the most important periods first, since the earlier of two close rhythms is the one kept:

    name,hours
    M2,12.4206012
    S2,12

| Option | Meaning |
|-|-|
| `-o FILE` | Saves the chart instead of printing it. |
| `--flood DEGREES` | Roughly where the flood goes. Otherwise it's assumed to be the eastward stream. |
| `--slack SPEED` | Water is slack up to this speed, which is 0.25 m/s by default. |
| `--directions from` | The file says where the water comes from. The chart and `--flood` still go by where it's going. |

It exits with 1 for a mistake in a file, 2 for a wrong argument or a file that can't be read, and 3
if the chart can't be written.

## What's proved

- Any two fitted rhythms drift at least a whole cycle apart over the record (the Rayleigh criterion).
- Every listed rhythm is either fitted or dropped. One that's dropped as too close really is too
  close to one that was kept.
- Each reading is in exactly one of flood, ebb or slack. It's slack just when it's slow enough, and
  otherwise it's within 90° of its stream's end of the tide's axis.
- The angle from opposite is exactly what the flood's and the ebb's bearings make it.
- No heading, to a tenth of a degree, has a higher computed energy than the one that's chosen.

## What's only tested

- The fit. It recovers known ellipses, and on noise it leaves the least squared error.
- Dropping a rhythm that gaps in the record hide, and keeping the ones that they don't.
- The energy at each heading, against a plain sum over the readings.
- Finding the tide's axis and each stream's bearing, and that bearings show where the water goes.
- Reading the files, and drawing the chart, including that it shows every reading and names every
  rhythm.
