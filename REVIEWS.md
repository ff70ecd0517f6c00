# Reviews

## 2027-01-08, of 0b6d153
One small bug, and three cases for the owner to decide. Below, `site.csv` is from
`make_readings.py 40`, and the periods and the curve are those in examples/. With
`--turbine turbine.csv --year 2027 --report`, it yields 297.6 MWh, and M2's fastest is 1.750 m/s.

### Bug: two unused columns with the same name stop the run
- **Input:** readings with a quality flag after each value, and any periods.

      time,speed,flag,direction,flag
      2026-03-01 00:00,1,ok,60,ok
      2026-03-01 01:00,2,ok,240,ok

- **Right answer:** the same chart as without the flags. NOTES.md says "other columns are ignored",
  and there's no doubt here which are the time, the speed and the direction.
- **What it did:** it exits with 1 and no chart, saying "two columns have the same name, on line 1",
  but not which. So it does for `t` beside `T`, and in the periods and the power curve. Refusing a
  second `speed` is right.

### For the owner to decide
Each follows the written rules, and the report names what was dropped. But each could mislead a buyer.

1. **Short visits a fortnight apart get a yield that's far off, with no warning.** Three visits of
   2½ days, all at spring tides (`awk 'NR==1 || (NR-2)%2124<=360' site.csv`), give **466.2 MWh**. At
   neaps (`NR==1 || (NR>=1010 && (NR-1010)%2124<=360)`), they give **102.0 MWh**. The gaps count, so
   7½ days of readings make a record of 32 days. S2 is dropped as too patchy and its flow goes to M2
   (2.295 or 1.219 m/s), so the fit still explains 99.3% or 97.6%. `--keep S2` drops M2 instead, and
   gives 444.3 MWh at springs. Should the 15 and 28 days count only the time that readings cover?
2. **Bursts pass the 4-hour rule,** as NOTES.md asks about. One reading every 12 hours is refused.
   Three, ten minutes apart, every 12 hours (`NR==1 || (NR-2)%72>=18 && (NR-2)%72<21`), give
   323.3 MWh at 061.4° instead of 057.9°, with no warning, and "fit explains: 99.8%". S2 is dropped,
   and passes for steady flow. One spell of frequent readings in a 12-hourly record passes too.
3. **A strong steady flow lets a fit pass the 80% without the main tide.** Take 27 days of a steady
   1.2 m/s with an M2 of 0.7 m/s along it, and a table that runs longest first. N2 displaces M2, the
   fit explains 85.6%, and the report gives 211.7 MWh and no lull, warning only that it's under
   28 days. With `--keep M2`, it's 293.9 MWh, with lulls of 190 minutes.

### What else was tried, and was right
- 120 random sites, with outages, uneven times, shuffled tables, `--keep` and years from 1900 to 2200.
  In the 113 that got a yield, it and each ellipse's fastest speed matched a separate model. No
  neighbouring heading did better, each kept rhythm was fitted, and none was fitted too close to another.
- Either side of 15 days, 28 days and 4 hours. Kept rhythms that are unlisted, too slow or too close.
- Byte-order marks, line ends, quotes, a short last row, a file joined to itself, odd times and
  numbers, and names with markup or control characters.
- Pipes as inputs, an input as the output, a full disk and a missing folder. One chart in Chromium.
- 2.6 million readings take 1.3 s with 10 rhythms, and 15 s with 148. 400 days with 402 take 9 s.

## 2027-01-08, of 102dff9
A second review, of what the first left: sparse and part-day records, the chart without `--turbine`,
and links. Two more bugs, and three cases for the owner. The bug above is still there. `site.csv` is
as above, and `month.csv` is from `make_readings.py 30`.

### Bug 1: a dropped rhythm's flow is drawn as a later rhythm's ellipse
- **Input:** the example periods, with readings:
  - (a) every 8 hours (`make_readings.py 30 28800`).
  - (b) every 12 hours (`make_readings.py 30 43200`), and `MSf,354.3670666` added to the periods.
  - (c) for four hours a day (`grep -E '^time|T(09|1[0-2])' site.csv`), and `S4,6` added.
- **Right answer:** K1 in (a), and MSf in (b), are dropped and named. Rule 1 of NOTES.md says that no
  rhythm is fitted if the record can't separate it from an earlier one, "even one that was dropped".
  Read every 8 hours, S2 is exactly a 24-hour rhythm, which takes a year to separate from K1. Read
  every 12 hours, M2 is MSf, however long the record. In (c), S4 shouldn't be drawn with S2's flow
  either, though the rule is less plain there, since the two are only partly confused.
- **What it did:** it exits with 0, and names S2 or M2 as dropped, but casts no doubt on these cards:
  - (a) **K1 is 0.582 m/s** toward 058.9°. The site's is 0.16 toward 095°, and with S2 taken out of
    the site, the card says 0.172. `--keep K1` isn't refused. With two readings ten minutes apart
    every 8 hours, K1 is rightly dropped.
  - (b) **MSf is 1.768 m/s,** at a site that has none. Daily readings give 1.784.
  - (c) **S4 is 0.448 m/s,** at a site that has none, or 0.038 with S2 taken out. This one gets a
    yield too: 267.4 MWh, with "fit explains: 99.4%", against 230.4 MWh and 92.5% without S4.

### Bug 2: an exact tie in energy doesn't always go to the first axis (slight)
- **Input:** these readings, and any periods.

      time,speed,direction
      2026-03-01 00:00,1,15
      2026-03-01 06:00,1,275

- **Right answer:** the axis 017.7° / 197.7°. By symmetry it ties exactly with 092.3°, and NOTES.md
  gives an exact tie to the first clockwise from north. With 95 for 275, the same line, it does win.
- **What it did:** it recommends 092.3° / 272.3°. No energy is lost, and real readings will hardly tie.

### For the owner to decide
Each follows the written rules.

1. **One bad reading can turn the turbine by 53°.** The limit of 50 m/s lets through codes such as
   9.99 and 32.767. With one of month.csv's 4,321 rows changed (`sed '1001s/,.*/,32.767,0/'`), the
   heading goes from 059.3° to **006.6°**, and the energy from 1,191 to 3,264 kWh. Twenty rows of
   `9.99,0` give 014.7°. There's no warning, though the dial and the peak show the speed. With
   `--turbine`, the one bad row hardly matters. Should the limit be lower, or such a reading be named?
2. **A few hours' readings each day get a yield that's well off, with no warning.** From site.csv,
   09:00 to 12:00 (`grep -E '^time|T(09|1[01])'`) gives **215.5 MWh**, and 12:00 to 16:00 gives
   **332.1**, for 297.6. S2 is dropped, and the fit explains over 95%. Eight hours a day gives 300.1.
   This is the first review's cases 1 and 2 again: should a rhythm that's too patchy bring a warning?
3. **A meter that stops turning lowers the yield, with no warning.** With month.csv's last three days
   at a speed of 0, it's **217.1 MWh** for 298.0, and the fit still explains 86.6%. With five days,
   it's 195.8 MWh and 84.0%. Should days of still water at a tidal site be named?

### What else was tried, and was right
- 200 random sites without `--turbine`, with uneven and shuffled times in mixed offsets, `--flood`,
  `--slack` and `--directions from`. Each stream's bearing, count and peak, the number of readings in
  the dots, the heading and its energy, and 773 cards' speeds, axes and turns matched a separate model.
- An input as the output by a symbolic link, a hard link, /dev/stdin and /dev/stdout. Each is refused,
  and the input is unharmed. Saving through a link keeps the link and the file's permissions.
- Decimal commas, stray or unclosed quotes and rows of blanks are refused, with their line. Unnamed
  columns at the end, and the years 1 and 9999, are read. Odd and repeated options behave.
- Four charts in Chromium: a rough yield with long names, a tide due north and south, a current that
  never reverses, and one across its tide. Nothing is cut off, though an ellipse may cross a label.
