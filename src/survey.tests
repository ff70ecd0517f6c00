import ./samples { reading }

test "slack readings count toward the energy and the heading" {
  measured = Record([reading(0, 2.0, 70.0), reading(60, 2.0, 250.0)])
  site = Survey(measured, [], Settings { rough_flood: none, slack_speed: 3.0 })
  expect site.streams.slack.size == 2
  expect site.energy.available.is_near(4.1, 1e-9)
  expect site.heading == Bearing.from_degrees(70.0)
}
