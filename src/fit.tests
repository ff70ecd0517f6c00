import math { tau }
import random
import vectors { vec2 }
import ./samples { half_hours, m2, measure, s2 }

// M2 runs east and west and turns anticlockwise. S2 runs north and south and turns clockwise.
fn tide(hours: F64) -> Vector {
  moon = tau * hours / 12.42 - 1.0
  sun = tau * hours / 12.0 + 2.0
  vec2(0.2 + 2.0 * moon.cos() + 0.1 * sun.sin(), -0.1 + 0.5 * moon.sin() + 0.7 * sun.cos())
}

test "known ellipses are recovered, with or without a gap" {
  minutes = half_hours(0, 10) + half_hours(each(10, 14), 30)
  found = Fit(measure(minutes, tide), [m2, s2])
  expect (found.steady - vec2(0.2, -0.1)).length() < 1e-3

  moon = found.fitted[0].ellipse
  expect (moon.major().to_fixed(3), moon.minor().to_fixed(3)) == ("2.000", "0.500")
  expect moon.axis().tenths % 1800 == 900 and not moon.is_clockwise()

  sun = found.fitted[1].ellipse
  expect (sun.major().to_fixed(3), sun.minor().to_fixed(3)) == ("0.700", "0.100")
  expect sun.axis().tenths % 1800 == 0 and sun.is_clockwise()
}

test "a week is too short for both M2 and S2" {
  found = Fit(measure(half_hours(0, 7), tide), [m2, s2])
  expect found.dropped == [Dropped { rhythm: s2, reason: :too_close(m2) }]
}

test "a kept rhythm is fitted in place of a close one that's listed before it" {
  found = Fit(measure(half_hours(0, 7), tide), [s2, m2], ["M2"])
  expect found.fitted.map(one => one.rhythm) == [m2]
  expect found.dropped == [Dropped { rhythm: s2, reason: :too_close(m2) }]
}

test "a kept rhythm is fitted in place of one that the gaps confuse it with" {
  measured = measure(half_hours(0, 2) + half_hours(15, 17), tide)
  expect Fit(measured, [m2, s2], ["S2"]).dropped == [Dropped { rhythm: m2, reason: :too_patchy }]
}

test "of two kept rhythms that are too close, the later in the file is dropped" {
  keep: List<Text> = each(["M2", "S2"], ["S2", "M2", "S2"])
  found = Fit(measure(half_hours(0, 7), tide), [m2, s2], keep)
  expect found.dropped == [Dropped { rhythm: s2, reason: :too_close(m2) }]
}

type Hours = Int where 1 <= it <= 100

test "keeping rhythms is like moving them to the top of the file, but for the order shown" (
  drawn: List<(Hours, Bool)>,
  second_visit: u8,
) {
  listed = List.filled_by(drawn.size, i => Rhythm { name: "R{i}", period: 1h * drawn[i].0 })
  var keep = List<Text>(), moved = List<Rhythm>()
  for i, rhythm in listed {
    if drawn[i].1 {
      moved.insert(keep.size, rhythm)
      keep.insert(0, rhythm.name)
    } else {
      moved.push(rhythm)
    }
  }

  day = 2 + Int(second_visit) % 12
  measured = measure(half_hours(0, 2) + half_hours(day, day + 2), tide)
  plain = Fit(measured, moved)
  expect Fit(measured, listed, keep) == Fit {
    steady: plain.steady,
    fitted: listed.flat_map(rhythm => plain.fitted.filter(one => one.rhythm == rhythm)),
    dropped: listed.flat_map(rhythm => plain.dropped.filter(drop => drop.rhythm == rhythm)),
  }
}

test "a stray reading, or a second visit at the next spring tide, doesn't make a record long" {
  later = if each(true, false) { half_hours(15, 17) } else { [40 * 1440] }
  found = Fit(measure(half_hours(0, 2) + later, tide), [m2, s2])
  expect found.dropped == [Dropped { rhythm: s2, reason: :too_patchy }]
}

test "a stray reading at either end doesn't make a week long enough" {
  strays: List<Int> = each([-400 * 1440], [40 * 1440], [-400 * 1440, 40 * 1440])
  fortnightly = Rhythm { name: "Mf", period: 328h }
  found = Fit(measure(half_hours(0, 7) + strays, tide), [m2, s2, fortnightly])
  expect found.dropped == [s2, fortnightly].map(rhythm => Dropped { rhythm, reason: :too_patchy })
}

test "two readings from before the clock was set don't make a week long enough" {
  found = Fit(measure(half_hours(0, 7) + [-400 * 1440, -400 * 1440 + 30], tide), [m2, s2])
  expect found.dropped == [Dropped { rhythm: s2, reason: :too_patchy }]
}

type StrayCount = Int where 0 <= it <= 12

// However far off they are, and whether they're together or scattered.
test "a few readings a week or more away never make a week long enough" (
  early: StrayCount,
  late: StrayCount,
  minutes_away: u16,
  is_scattered: Bool,
) {
  away = 7 * 1440 + Int(minutes_away)
  apart = if is_scattered { away } else { 30 }
  var minutes = half_hours(0, 7)
  for i in 0..early { minutes.push(-away - i * apart) }
  for i in 0..late { minutes.push(7 * 1440 + away + i * apart) }

  expect Fit(measure(minutes, tide), [m2, s2]).dropped.map(drop => drop.rhythm) == [s2]
}

test "16 days separate M2 and S2 despite an outage, bursts, or readings only by day" {
  whole = half_hours(0, 16)
  minutes = each(
    half_hours(0, 3) + half_hours(7, 16),
    List.filled_by(16 * 8 * 3, i => i / 3 * 180 + i % 3),
    whole.filter(minute => minute % 1440 < 720),
  )
  expect Fit(measure(minutes, tide), [m2, s2]).dropped.is_empty()
}

// M2 and S2 take 354.86 hours to separate.
test "a stray reading changes nothing at the edge of a long enough record" {
  strays: List<Int> = each([], [-61], [355 * 60 + 61], [-400 * 1440, 40 * 1440])
  minutes = List.filled_by(711, i => i * 30)
  expect Fit(measure(minutes + strays, tide), [m2, s2]).fitted.size == 2
  expect Fit(measure((copy minutes[..710]) + strays, tide), [m2, s2]).fitted.size == 1
}

test "readings at the same two times each day confuse S2 with the steady flow" {
  minutes = List.filled_by(120, i => i / 2 * 1440 + i % 2 * 30)
  expect Fit(measure(minutes, tide), [s2, m2]).dropped
    == [Dropped { rhythm: s2, reason: :too_patchy }]
}

// Rounding leaves such equations with a tiny pivot, which may have either sign.
test "two points of a cycle never give an ellipse, however often they're measured" {
  days = each(2..20)
  apart = each(10, 70, 200)
  minutes = List.filled_by(2 * days, i => i / 2 * 1440 + i % 2 * apart)
  expect Fit(measure(minutes, tide), [s2]).dropped == [Dropped { rhythm: s2, reason: :too_patchy }]
}

// The variances in these three tests were worked out apart from the program.
test "a rhythm is fitted up to ten times the variance that an even record would give it" {
  // Two visits, a spring tide apart, give 10.06 times with 126 readings each, and 9.91 with 127.
  (count, fitted) = each((126, 1), (127, 2))
  visit = List.filled_by(count, i => i * 30)
  minutes = visit + visit.map(minute => minute + 21_292)
  expect Fit(measure(minutes, tide), [m2, s2]).fitted.size == fitted
}

test "a rhythm is dropped if it would give the steady flow over ten times the variance" {
  // 28 readings each morning give the steady flow 11.17 times, and S2 just 5.47. 29 give it 9.60.
  (count, fitted) = each((28, 0), (29, 1))
  minutes = List.filled_by(5 * count, i => i / count * 1440 + i % count * 10)
  expect Fit(measure(minutes, tide), [s2]).fitted.size == fitted
}

test "a rhythm is dropped if it would give an earlier one over ten times the variance" {
  // In two visits of eight days, N2 has 7.36 times, but gives M2 10.20. With nine, M2 has 6.96.
  (days, fitted) = each((8, 2), (9, 3))
  n2 = Rhythm { name: "N2", period: 45_576s }  // 12.66 hours
  minutes = half_hours(0, days) + half_hours(28, 28 + days)
  expect Fit(measure(minutes, tide), [m2, s2, n2]).fitted.size == fitted
}

type PeriodMinutes = Int where 90 <= it <= 20_000

// The claims would allow a program that called every rhythm too patchy.
test "an even record is too patchy for no rhythm that it samples three times a cycle" (
  periods: List<PeriodMinutes>,
) {
  listed = List.filled_by(periods.size, i => Rhythm { name: "R{i}", period: 1m * periods[i] })
  found = Fit(measure(half_hours(0, 7), tide), listed)
  expect found.dropped.all(drop => drop.reason is :too_slow | :too_close(_))
}

// Measures a flow to and fro at one period, at every 15° of phase, and fits the other rhythm to it.
// Returns that rhythm's greatest speed, which is within 1% of the greatest at any phase.
fn speed_mistaken(minutes: [Int], real: Rhythm, other: Rhythm) -> F64 {
  var fastest = 0.0
  for turn in 0..12 {
    measured = measure(minutes, hours => {
      vec2((tau * (3600.0 * hours / real.period.float_seconds() + F64(turn) / 24.0)).cos(), 0.0)
    })

    fastest = max(fastest, Fit(measured, [other]).fitted[0].ellipse.major())
  }

  fastest
}

// Sparse or part-day readings make many of these look alike.
const tidal_minutes = [745, 720, 1436, 1549, 373, 360, 480, 248, 696, 21_262, 525_960]

type HoursApart = Int where 1 <= it <= 12
type HoursUnread = Int where 0 <= it <= 21

test "no fitted rhythm could take over half of an earlier dropped one's flow, and the first is named" (
  apart: HoursApart,
  unread: HoursUnread,
  extra: u8,
  seed: u8,
) {
  // Part of each day has no readings, and a spell of frequent ones makes the weights differ.
  daily = List
    .filled_by(16 * 24 / apart, i => 60 * apart * i)
    .filter(minute => minute % 1440 < 60 * (24 - unread))
  minutes = samples.with_stretches(daily, [(extra % 16, extra)])

  var rng = random.new(seed)
  var listed = tidal_minutes.map(period => Rhythm { name: "R{period}", period: 1m * period })
  rng.shuffle(edit listed)
  keep = listed.filter(_ => rng.below(4) == 0).map(rhythm => rhythm.name)
  found = Fit(measure(minutes, tide), listed, keep)

  var dropped = List<Rhythm>()
  for rhythm in rhythms.ranked(listed, keep) {
    if found.fitted.any(one => one.rhythm == rhythm) {
      for earlier in dropped { expect speed_mistaken(minutes, earlier, rhythm) < 0.500_001 }
    } else {
      if found.dropped.first_where(drop => drop.rhythm == rhythm)?.reason
          is some(:mistaken_for(named)) {
        at = dropped.find(named) else panic("the one that's named is earlier, and dropped")
        expect speed_mistaken(minutes, named, rhythm) > 0.495
        for earlier in dropped[..at] { expect speed_mistaken(minutes, earlier, rhythm) < 0.500_001 }
      }

      dropped.push(rhythm)
    }
  }
}

test "a rhythm that's mistaken for a dropped one is fitted if it's kept, or listed first" {
  k1 = Rhythm { name: "K1", period: 86_164s }
  measured = measure(List.filled_by(91, i => 480 * i), tide)
  too_fast = Dropped { rhythm: s2, reason: :too_fast }
  expect Fit(measured, [s2, k1]).dropped
    == [too_fast, Dropped { rhythm: k1, reason: :mistaken_for(s2) }]
  expect Fit(measured, [s2, k1], ["K1"]).dropped == [too_fast]
  expect Fit(measured, [k1, s2]).dropped == [too_fast]
}

test "a rhythm that would take exactly half of a dropped one's flow is fitted" {
  // Every third hour has no reading, which makes a 48-minute rhythm look half like S2.
  minutes = List.filled_by(16 * each(2..20), i => 60 * (i + i / 2))
  fast = Rhythm { name: "fast", period: 48m }
  expect speed_mistaken(minutes, fast, s2).is_near(0.5, 1e-9)
  expect Fit(measure(minutes, tide), [fast, s2]).fitted.map(one => one.rhythm) == [s2]
}

test "two readings fit only a steady flow" {
  found = Fit(measure([0, 100_000], _ => vec2(1.0, 0.0)), [m2, s2])
  expect found.fitted.is_empty() and found.steady.x == 1.0
}

// The sum of squares is least exactly when no term has anything in common with what's left over.
test "a fit to noise at uneven times and any rates leaves the least squared error over time" (
  seed: u8,
  stretches: List<(u8, u8)>,
) {
  var rng = random.new(seed)
  minutes = samples.with_stretches(List.filled_by(200, i => i * 180 + rng.below(180)), stretches)
  noise = measure(minutes, _ => vec2(rng.float() - 0.3, rng.float() - 0.6))
  found = Fit(noise, [m2, Rhythm { name: "too close", period: m2.period - 1us }, s2])
  expect found.fitted.map(one => one.rhythm) == [m2, s2]

  shares = samples.shares_of_time(noise.readings)
  var in_common = [vec2(0.0, 0.0); 5]
  for at, reading in noise.readings {
    hours = (reading.time - noise.start()).float_seconds() / 3600.0
    (moon, sun) = (tau * hours / 12.42, tau * hours / 12.0)
    predicted = found.steady + found.fitted[0].ellipse.at(moon) + found.fitted[1].ellipse.at(sun)
    for i, term in [1.0, moon.cos(), moon.sin(), sun.cos(), sun.sin()] {
      in_common[i] += (reading.velocity() - predicted).scale(term * shares[at])
    }
  }

  expect in_common.all(sum => sum.length() < 5e-12)
}

test "the fit predicts the tide long before and after the record" {
  found = Fit(measure(half_hours(3, 33), tide), [m2, s2])
  hours = each(-1_100_003, -7, 0, 500, 1_500_001)
  expect (found.at(1h * hours) - tide(F64(72 + hours))).length() < 1e-3
}

test "the share explained is of the squared speeds, with the steady flow's included" {
  // The steady flow's mean square is 1, and the tide's is 2.
  measured = measure(half_hours(0, 10), hours => vec2(1.0 + 2.0 * (tau * hours / 12.0).cos(), 0.0))
  expect Fit(measured, []).share_explained(measured).is_near(1.0 / 3.0, 1e-12)
  expect Fit(measured, [s2]).share_explained(measured).is_near(1.0, 1e-12)
}

test "the share explained is weighted by time" {
  // These stand for 10, 10, 35 and 60 minutes, and the water moves only in the last.
  measured = measure([0, 10, 20, 200], hours => vec2(if hours > 1.0 { 2.0 } else { 0.0 }, 0.0))
  expect Fit(measured, []).share_explained(measured).is_near(60.0 / 115.0, 1e-12)
}

test "all of still water is explained" {
  measured = measure(half_hours(0, 2), _ => vec2(0.0, 0.0))
  expect Fit(measured, [m2]).share_explained(measured) == 1.0
}
