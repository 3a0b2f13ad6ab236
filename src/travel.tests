import ./names { named }

test "a route serves both directions until the way back is given" {
  var travel = Travel.new()
  expect travel.minutes(named("Studio"), named("studio")) == 0
  expect travel.minutes(named("Studio"), named("Quarry")) is none

  expect travel.add(named("Studio"), named("Quarry"), 45)
  expect travel.minutes(named("Quarry"), named("Studio")) == 45

  expect travel.add(named("Quarry"), named("Studio"), 60)
  expect not travel.add(named("QUARRY"), named("Studio"), 5)
  expect not travel.add(named("Studio"), named("Studio"), 5)
  expect travel.minutes(named("Studio"), named("Quarry")) == 45
  expect travel.minutes(named("Quarry"), named("Studio")) == 60
}
