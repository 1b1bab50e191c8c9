import following { Settings }
import ../demo/line { Line }
import ../demo/vehicle { Vehicle }
import ./helpers { command_of, ordinary_sensors, pair, run }

fn line_of_ten(settings: Settings, lag: F64) -> Line {
  var line = Line.new(settings, Vehicle { speed: 20.0, lag }, 10, 36.0)
  line.sensors = ordinary_sensors
  line
}

// Swings the head's speed by `size` either way, and returns how far the last car's speed swings.
fn ripple(edit line: Line, duration: Duration, size: F64, rate: F64) -> F64 {
  var speeds = List<F64>()
  for _ in 0..duration / line.period {
    line.advance(size * rate * (rate * line.time.float_seconds()).cos())
    speeds.push(line.cars[line.cars.size - 1].vehicle.speed)
  }

  speeds.sort()
  (speeds[speeds.size - 1] - speeds[0]) / 2.0
}

test "ripples shrink along a line, so the time gap doesn't grow" {
  var line = line_of_ten(Settings {}, 0.4)
  line.sensors.has_radio = each(false, true)
  (size, rate) = each((3.0, 0.15), (2.0, 0.4), (1.5, 0.8))
  _ = ripple(edit line, 200s, size, rate)
  expect ripple(edit line, 100s, size, rate) < 0.9 * size
  expect line.cars[0].follower.leader_estimate()?.ripple_gain is some(gain) and gain < 1.0
  expect command_of(line).time_gap < 1850ms
}

// Such a low limit on jerk delays the response to a large ripple, which amplifies it.
const gentle = Settings { min_time_gap: 1s, comfort_jerk: 0.5 }

test "followers that amplify a ripple widen their gaps until the wave dies" {
  var fixed = line_of_ten(Settings { ..gentle, max_time_gap: 1s }, 0.2)
  _ = ripple(edit fixed, 400s, 1.5, 0.8)
  expect ripple(edit fixed, 100s, 1.5, 0.8) > 6.0

  var line = line_of_ten(gentle, 0.2)
  _ = ripple(edit line, 400s, 1.5, 0.8)
  expect ripple(edit line, 100s, 1.5, 0.8) < 1.5 and command_of(line).time_gap > 1500ms
}

test "a new leader clears the ripple's measurement, and the time gap shrinks back" {
  var line = pair(20.0, 30.0, gentle, 0.2)
  _ = ripple(edit line, 60s, 1.5, 0.8)
  expect line.cars[0].follower.leader_estimate()?.ripple_gain is not none
  expect command_of(line).time_gap > 1800ms

  line.head_id = 99
  line.advance(0.0)
  expect line.cars[0].follower.leader_estimate() is some(it) and it.ripple_gain is none
  _ = run(edit line, 120s)
  expect command_of(line).time_gap < 1400ms
}

test "an emergency stop at the head of a line causes no crash behind it" {
  var line = line_of_ten(Settings {}, 0.4)
  line.sensors.has_radio = each(false, true)
  _ = run(edit line, 60s)
  expect run(edit line, 60s, -8.0).closest > 0.5
}
