// Gaps that arrive late, but are still fresh, and come with their true age.
import following { Settings }
import ../demo/line { Line }
import ./helpers { as_stated, run, vehicle_of }

// Every follower has to stay within `most` of its steady leader's speed, and never brake hard.
fn expect_calm(edit line: Line, duration: Duration, most: F64) {
  for _ in 0..duration / line.period {
    line.advance(0.0)
    for car in line.cars {
      expect car.vehicle.speed.is_near(line.head.speed, most)
      expect car.command?.mode != :braking_hard
    }
  }
}

test "ten cars whose gaps are a second old make no wave behind a steady leader" {
  var line = as_stated(Settings { stale_after: 1500ms }, 20.0, 52.0, each(0..10), count: 10)
  line.sensors.age = 1s
  _ = run(edit line, 5m)
  expect_calm(edit line, 5m, 1.0)
}

test "a cart whose gaps are 0.4 s old holds its steady leader's speed" {
  var line = as_stated(Settings { ..Settings.cart(), stale_after: 500ms }, 0.7, 1.0, each(0..100))
  line.sensors.age = 400ms
  _ = run(edit line, 1m)
  expect_calm(edit line, 1m, 0.05)
}

test "a car whose gaps are 2 s old stops for a parked vehicle that it saw from 300 m" {
  settings = Settings { cruise_speed: 20.0, max_time_gap: 8s, stale_after: 2500ms }
  var line = as_stated(settings, 20.0, each(260.0, 700.0), each(0..100))
  line.head.speed = 0.0
  line.sensors.age = 2s
  line.sensors.range = 300.0
  expect run(edit line, 3m).closest >= 0.5
  expect vehicle_of(line).speed == 0.0 and line.gap(0) < 5.0
}
