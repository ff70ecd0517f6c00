import ./samples { reading, usual_settings }

test "slack readings count toward the energy and the heading" {
  measured = Record([reading(0, 2.0, 70.0), reading(60, 2.0, 250.0)])
  site = Survey(measured, [], Settings { ..usual_settings, slack_speed: 3.0 })
  expect site.streams.slack.size == 2
  expect site.energy.available.is_near(4.1, 1e-9)
  expect site.heading == Bearing.from_degrees(70.0)
}

test "at any times, each stream's bearing is where its water is carried on the whole" (
  flows: List<(u8, u16, u8)>,
) {
  readings = samples.drawn_readings(flows)
  sorted = Survey(Record(readings), [], usual_settings).streams
  shares = samples.shares_of_time(readings)
  for stream in [streams.Stream.flood, :ebb] {
    if sorted.readings(stream).is_empty() { continue }

    toward = sorted.direction(stream) else panic("a stream with readings has a bearing")
    var ahead = 0.0, aside = 0.0
    for i, one in readings {
      if not sorted.readings(stream).has(one) { continue }
      radians = (F64(one.toward.tenths - toward.tenths) / 10.0).to_radians()
      ahead += shares[i] * one.speed * radians.cos()
      aside += shares[i] * one.speed * radians.sin()
    }

    expect aside.abs() < ahead * 0.000_873  // That's 0.05°.
  }
}
