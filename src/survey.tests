import ./samples { reading }

test "slack readings count toward the energy and the heading" {
  measured = Record([reading(0, 2.0, 70.0), reading(60, 2.0, 250.0)])
  site = Survey(measured, [], Settings { rough_flood: none, slack_speed: 3.0 })
  expect site.streams.slack.size == 2
  expect site.energy.available.is_near(4.1, 1e-9)
  expect site.heading == Bearing.from_degrees(70.0)
}

test "at any times, each stream's bearing is where its water is carried on the whole" (
  flows: List<(u8, u16, u8)>,
) {
  var readings: List<record.Reading> = [reading(0, 1.0, 20.0), reading(1, 0.5, 230.0)]
  var minute = 1
  for (speed, angle, wait) in flows {
    minute += 1 + Int(wait)
    readings.push(reading(minute, F64(speed) / 50.0, F64(angle)))
  }

  sorted = Survey(Record(readings), [], Settings { rough_flood: none, slack_speed: 0.25 }).streams
  shares = samples.shares_of_time(readings)
  for stream in [streams.Stream.flood, :ebb] {
    if sorted.readings(stream).is_empty() { continue }

    toward = sorted.direction(stream) else panic("a stream with readings has a bearing")
    var ahead = 0.0, aside = 0.0
    for i, one in readings {
      if not sorted.readings(stream).has(one) { continue }
      radians = (F64(one.toward.tenths - toward.tenths) / 10.0).to_radians()
      ahead += shares[i] * one.speed * radians.cos()
      aside += shares[i] * one.speed * radians.sin()
    }

    expect aside.abs() < ahead * 0.000_873  // That's 0.05°.
  }
}
