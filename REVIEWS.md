# Reviews

## 2027-01-08, of 0b6d153
One small bug, and three cases for the owner to decide. Below, `site.csv` is from
`make_readings.py 40`, and the periods and the curve are those in examples/. With
`--turbine turbine.csv --year 2027 --report`, it yields 297.6 MWh, and M2's fastest is 1.750 m/s.

### Bug: two unused columns with the same name stop the run
- **Input:** readings with a quality flag after each value, and any periods.

      time,speed,flag,direction,flag
      2026-03-01 00:00,1,ok,60,ok
      2026-03-01 01:00,2,ok,240,ok

- **Right answer:** the same chart as without the flags. NOTES.md says "other columns are ignored",
  and there's no doubt here which are the time, the speed and the direction.
- **What it did:** it exits with 1 and no chart, saying "two columns have the same name, on line 1",
  but not which. So it does for `t` beside `T`, and in the periods and the power curve. Refusing a
  second `speed` is right.

### For the owner to decide
Each follows the written rules, and the report names what was dropped. But each could mislead a buyer.

1. **Short visits a fortnight apart get a yield that's far off, with no warning.** Three visits of
   2½ days, all at spring tides (`awk 'NR==1 || (NR-2)%2124<=360' site.csv`), give **466.2 MWh**. At
   neaps (`NR==1 || (NR>=1010 && (NR-1010)%2124<=360)`), they give **102.0 MWh**. The gaps count, so
   7½ days of readings make a record of 32 days. S2 is dropped as too patchy and its flow goes to M2
   (2.295 or 1.219 m/s), so the fit still explains 99.3% or 97.6%. `--keep S2` drops M2 instead, and
   gives 444.3 MWh at springs. Should the 15 and 28 days count only the time that readings cover?
2. **Bursts pass the 4-hour rule,** as NOTES.md asks about. One reading every 12 hours is refused.
   Three, ten minutes apart, every 12 hours (`NR==1 || (NR-2)%72>=18 && (NR-2)%72<21`), give
   323.3 MWh at 061.4° instead of 057.9°, with no warning, and "fit explains: 99.8%". S2 is dropped,
   and passes for steady flow. One spell of frequent readings in a 12-hourly record passes too.
3. **A strong steady flow lets a fit pass the 80% without the main tide.** Take 27 days of a steady
   1.2 m/s with an M2 of 0.7 m/s along it, and a table that runs longest first. N2 displaces M2, the
   fit explains 85.6%, and the report gives 211.7 MWh and no lull, warning only that it's under
   28 days. With `--keep M2`, it's 293.9 MWh, with lulls of 190 minutes.

### What else was tried, and was right
- 120 random sites, with outages, uneven times, shuffled tables, `--keep` and years from 1900 to 2200.
  In the 113 that got a yield, it and each ellipse's fastest speed matched a separate model. No
  neighbouring heading did better, each kept rhythm was fitted, and none was fitted too close to another.
- Either side of 15 days, 28 days and 4 hours. Kept rhythms that are unlisted, too slow or too close.
- Byte-order marks, line ends, quotes, a short last row, a file joined to itself, odd times and
  numbers, and names with markup or control characters.
- Pipes as inputs, an input as the output, a full disk and a missing folder. One chart in Chromium.
- 2.6 million readings take 1.3 s with 10 rhythms, and 15 s with 148. 400 days with 402 take 9 s.
