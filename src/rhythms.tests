import ./periods_file { parse }

fn even(length: Duration, step: Duration) -> Sampling {
  Sampling { length, length_without_strays: length, step }
}

fn names_fitted(rows: Str, length: Duration) -> Text {
  choice = choose(parse("name,hours\n{rows}"), even(length, 10m), _ => true, (_, _) => false)
  choice.fitted.map(rhythm => rhythm.name).join(" ")
}

test "M2 and S2 take 14.8 days to separate, and until then the first listed is fitted" {
  expect names_fitted("M2,12.4206\nS2,12", 24h * 15) == "M2 S2"
  expect names_fitted("M2,12.4206\nS2,12", 24h * 14) == "M2"
  expect names_fitted("S2,12\nM2,12.4206", 24h * 14) == "S2"
}

test "gaining exactly one cycle is enough" {
  expect names_fitted("A,12\nB,13", 156h) == "A B"
  expect names_fitted("A,12\nB,13", 156h - 1us) == "A"
}

test "no record separates two names for one period" {
  expect names_fitted("A,12\nB,12", 24h * 1_000_000) == "A"
}

test "a dropped rhythm still pushes out a later one that's too close to it" {
  expect names_fitted("A,12\nB,12.5\nC,13", 156h) == "A"
  expect names_fitted("A,12\nC,13\nB,12.5", 156h) == "A C"

  listed = parse("name,hours\nA,12\nB,12.5")
  choice = choose(listed, even(156h, 10m), trial => not trial.has(listed[0]), (_, _) => false)
  expect choice.dropped.map(drop => drop.reason) == [:too_patchy, :too_close(listed[0])]
}

test "a rhythm needs a whole cycle, and more than two readings in each" {
  listed = parse("name,hours\nslowest fitted,100\nslow,100.1\nfast,2\nfastest fitted,2.1")
  choice = choose(listed, even(100h, 1h), _ => true, (_, _) => false)
  expect choice.fitted == [listed[0], listed[3]]
  expect choice.dropped.map(drop => drop.reason) == [:too_slow, :too_fast]
}

type Hours = Int where 1 <= it <= 30

type Look = Int where 0 <= it <= 2

// Each rhythm comes with whether the limit on noise refuses it, and with its look. It could be
// mistaken for any rhythm whose look is no greater.
test "each rhythm is dropped for the first reason that holds, and is otherwise fitted" (
  drawn: List<(Hours, Bool, Look)>,
  counted: Hours,
  stray: Hours?,
) {
  listed = List.filled_by(drawn.size, i => Rhythm { name: "R{i}", period: 1h * drawn[i].0 })
  whole = counted + (stray else 0)
  var fitted = List<Int>(), noisy = List<Rhythm>(), dropped = List<Dropped>()
  for at, (hours, is_noisy, look) in drawn {
    var close = List<Int>(), is_patchy = is_noisy or hours > counted
    for i, (other, _, _) in drawn[..at] {
      if whole * (hours - other).abs() < hours * other { close.push(i) }
      if counted * (hours - other).abs() < hours * other { is_patchy = true }
    }

    var reasons = List<Reason>()
    if hours > whole { reasons.push(:too_slow) }
    if hours <= 4 { reasons.push(:too_fast) }
    for i in close.filter(one => fitted.has(one)) + close { reasons.push(:too_close(listed[i])) }
    if is_patchy { reasons.push(:too_patchy) }
    for i in 0..at {
      if not fitted.has(i) and drawn[i].2 <= look { reasons.push(:mistaken_for(listed[i])) }
    }

    if is_noisy { noisy.push(listed[at]) }

    match reasons.first() {
      some(reason) => dropped.push(Dropped { rhythm: listed[at], reason })
      none => fitted.push(at)
    }
  }

  sampling = Sampling { length: 1h * whole, length_without_strays: 1h * counted, step: 2h }
  looks = Map.of_pairs(List.filled_by(drawn.size, i => (listed[i].name, drawn[i].2)))
  choice = choose(
    listed,
    sampling,
    trial => not trial.any(one => noisy.has(one)),
    (rhythm, other) => looks[other.name] <= looks[rhythm.name],
  )
  expect choice == Choice { fitted: fitted.map(i => listed[i]), dropped }
}
