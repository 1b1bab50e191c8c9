// A lasting ripple that's brisker than the followers' comfort limits.
import following { Settings }
import ../demo/line { Line }
import ./helpers { as_stated, laden_truck, run }

// Adds size × sin(rate × time) to the head's speed. The last follower has to stay within the head's
// range, and none behind the third may brake hard.
fn expect_no_wave(edit line: Line, duration: Duration, speed: F64, size: F64, rate: F64) {
  for _ in 0..duration / line.period {
    ripple(edit line, line.period, speed, size, rate)
    expect line.cars[line.cars.size - 1].vehicle.speed.is_near(speed, size)
    expect line.cars[3..].all(car => car.command?.mode != :braking_hard)
  }
}

fn ripple(edit line: Line, duration: Duration, speed: F64, size: F64, rate: F64) {
  for _ in 0..duration / line.period {
    next = speed + size * (rate * (line.time + line.period).float_seconds()).sin()
    line.advance((next - line.head.speed) / line.period.float_seconds())
  }
}

test "twelve trucks stay calm while their leader ripples briskly, and close up afterwards" {
  set_time_limit(120s)
  var line = as_stated(laden_truck, 22.0, 50.0, each(0..10), count: 12)
  ripple(edit line, 10m, 22.0, 2.0, 0.9)
  expect_no_wave(edit line, 20m, 22.0, 2.0, 0.9)

  line.head.speed = 22.0
  _ = run(edit line, 15m)
  expect line.cars.all(car => car.command is some(it) and it.time_gap < 2600ms)
}

// The leader's speed is a percentage of the cruise speed, and its peak braking of the hardest.
type Pace = Int where 40 <= it <= 85
type Effort = Int where 30 <= it <= 90
type Tenths = Int where 3 <= it <= 12

test "no lasting ripple becomes a wave, however brisk" (
  pace: Pace,
  effort: Effort,
  tenths: Tenths,
  seed: u16,
) {
  set_time_limit(120s)
  settings = each(laden_truck, Settings { ..laden_truck, lag: 1s }, Settings {})
  speed = settings.cruise_speed * F64(pace) / 100.0
  rate = F64(tenths) / 10.0
  size = min(settings.leader_braking * F64(effort) / 100.0 / rate, speed / 2.0)
  var line = as_stated(settings, speed, 2.0 + 2.5 * speed, seed, count: 5)
  ripple(edit line, 5m, speed, size, rate)
  expect_no_wave(edit line, 5m, speed, size, rate)
}

test "a follower that can't keep up with a ripple, and so is never at its gap, still widens it" {
  var line = as_stated(Settings { lag: 100ms, min_time_gap: 500ms }, 22.5, 50.0, each(0..5))
  ripple(edit line, 10m, 22.5, 5.0, 0.7)
  for _ in 0..3000 {
    ripple(edit line, 100ms, 22.5, 5.0, 0.7)
    expect line.cars[0].command?.mode != :braking_hard
  }
}
