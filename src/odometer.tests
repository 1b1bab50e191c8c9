import ./odometer { Odometer }

type Period = Int where 1 <= it <= 700
type Age = Int where 0 <= it <= 2000

test "it gives the travel in up to 2 s, however the speed has changed" (period: Period, age: Age) {
  seconds = F64(period) / 1000.0
  steps = 5000 / period
  var odometer = Odometer.new(20.0)
  for step in 1..=steps {
    odometer.advance(seconds, 20.0 + 2.0 * (F64(step) * seconds).sin())
  }

  // Speeds that are far apart hide some of the bend between them.
  now = F64(steps) * seconds
  then = now - F64(age) / 1000.0
  travel = 20.0 * (now - then) + 2.0 * (then.cos() - now.cos())
  expect odometer.distance_in_last(now - then).is_near(travel, 0.001 + seconds * seconds / 3.0)
}

test "before its first step, the follower is taken to have held its speed" {
  var odometer = Odometer.new(10.0)
  expect odometer.distance_in_last(2.0) == 20.0
  odometer.advance(1.0, 6.0)
  expect odometer.distance_in_last(0.0) == 0.0 and odometer.distance_in_last(0.5) == 3.5
  expect odometer.distance_in_last(2.0) == 18.0
}
