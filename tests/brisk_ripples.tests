// A lasting ripple that's brisker than the followers' comfort limits.
import following { Settings }
import ../demo/line { Line }
import ./helpers { as_stated, laden_truck, run }

// Adds size × sin(rate × time) to the head's speed. The last follower has to stay within the head's
// range, and none behind the third may brake hard.
fn expect_no_wave(edit line: Line, duration: Duration, speed: F64, size: F64, rate: F64) {
  for _ in 0..duration / line.period {
    ripple(edit line, line.period, speed, size, rate)
    expect line.cars[line.cars.size - 1].vehicle.speed.is_near(speed, size)
    expect line.cars[3..].all(car => car.command?.mode != :braking_hard)
  }
}

fn ripple(edit line: Line, duration: Duration, speed: F64, size: F64, rate: F64) {
  for _ in 0..duration / line.period {
    next = speed + size * (rate * (line.time + line.period).float_seconds()).sin()
    line.advance((next - line.head.speed) / line.period.float_seconds())
  }
}

test "twelve trucks stay calm while their leader ripples briskly, and close up afterwards" {
  set_time_limit(120s)
  var line = as_stated(laden_truck, 22.0, 50.0, each(0..10), count: 12)
  ripple(edit line, 10m, 22.0, 2.0, 0.9)
  expect_no_wave(edit line, 20m, 22.0, 2.0, 0.9)

  line.head.speed = 22.0
  _ = run(edit line, 15m)
  expect line.cars.all(car => car.command is some(it) and it.time_gap < 2600ms)
}
