import following { Limit, Settings }
import math { tau }
import random
import ../demo/line { Line }
import ../demo/vehicle { Vehicle }
import ./helpers { ahead_by, choose, command_of, in_traffic, ordinary_sensors, run }

fn line_of(
  count: Size,
  settings: Settings,
  vehicle: Vehicle = Vehicle { speed: 20.0, lag: 0.4 },
) -> Line {
  var line = Line.new(settings, vehicle, count, 36.0)
  line.sensors = ordinary_sensors
  line
}

// Swings the head's speed by `size` either way, and returns how far the last car's speed swings.
fn ripple(edit line: Line, duration: Duration, size: F64, rate: F64) -> F64 {
  var speeds = List<F64>()
  for _ in 0..duration / line.period {
    line.advance(size * rate * (rate * line.time.float_seconds()).cos())
    speeds.push(line.cars[line.cars.size - 1].vehicle.speed)
  }

  speeds.sort()
  (speeds[speeds.size - 1] - speeds[0]) / 2.0
}

test "ripples shrink along a line, so the time gap doesn't grow" {
  var line = line_of(10, Settings {})
  line.sensors.has_radio = each(false, true)
  (size, rate) = each((3.0, 0.15), (2.0, 0.4), (1.5, 0.8))
  _ = ripple(edit line, 200s, size, rate)
  expect ripple(edit line, 100s, size, rate) < 0.9 * size
  expect line.cars[0].follower.leader_estimate()?.ripple_gain is some(gain) and gain < 1.0
  expect command_of(line).time_gap < 1850ms
}

// With exact estimates, this ripple would shrink to 1.1 m/s. With the lag ignored, it's 1.9 m/s.
test "a sluggish follower cancels enough of its lag to damp a ripple" {
  settings = Settings { min_time_gap: 2500ms, max_time_gap: 2500ms }
  var line = line_of(1, settings, Vehicle { speed: 20.0, lag: 1.2 })
  _ = ripple(edit line, 200s, 2.0, 0.6)
  expect ripple(edit line, 100s, 2.0, 0.6) < 1.6
}

// This vehicle answers a command late and twice over, which its follower can't model.
const overeager = Vehicle { speed: 20.0, lag: 1.0, strength: 2.0 }

test "followers that amplify a ripple widen their gaps until the wave dies" {
  var fixed = line_of(20, Settings { max_time_gap: 1500ms }, overeager)
  _ = ripple(edit fixed, 400s, 2.0, 0.4)
  expect ripple(edit fixed, 100s, 2.0, 0.4) > 10.0

  var line = line_of(20, Settings {}, overeager)
  _ = ripple(edit line, 400s, 2.0, 0.4)
  expect ripple(edit line, 100s, 2.0, 0.4) < 3.0
}

test "a low limit on jerk doesn't make waves" {
  set_time_limit(120s)
  var line = line_of(10, Settings { min_time_gap: 1s, comfort_jerk: each(0.5, 1.0) })
  line.rng = random.new(each(1, 2, 3, 4))
  size = each(0.0, 1.5)
  _ = ripple(edit line, 200s, size, 0.8)
  expect ripple(edit line, 600s, size, 0.8) < max(size, 1.0)
}

// The tail of such a line once slowed from 20 m/s to 2 m/s, each time that its margins had decayed.
test "nor does a middling limit on jerk, in a long line with a short minimum time gap" {
  set_time_limit(120s)
  (comfort_jerk, lag) = each((1.25, 0.4), (2.0, 0.1))
  var line =
    line_of(30, Settings { min_time_gap: 100ms, comfort_jerk }, Vehicle { speed: 20.0, lag })
  _ = ripple(edit line, 300s, 3.0, 0.4)
  expect ripple(edit line, 1200s, 3.0, 0.4) < 3.0
}

test "a new leader clears the ripple's measurement, and the time gap shrinks back" {
  var line = line_of(1, Settings {}, overeager)
  _ = ripple(edit line, 100s, 1.0, 1.2)
  expect line.cars[0].follower.leader_estimate()?.ripple_gain is not none
  widened = command_of(line).time_gap
  expect widened > 1800ms

  line.head_id = 99
  line.advance(0.0)
  expect line.cars[0].follower.leader_estimate() is some(it) and it.ripple_gain is none
  _ = run(edit line, 120s)
  expect command_of(line).time_gap < widened - 300ms
}

fn ripple_gain(line: Line) -> F64? { line.cars[0].follower.leader_estimate()?.ripple_gain }

test "no ripple is measured while the readings are stale, or once the leader has got away" {
  var line = line_of(1, Settings { cruise_speed: 25.0 })
  _ = ripple(edit line, 100s, 2.0, 0.4)
  expect ripple_gain(line) is not none

  if each(false, true) {
    line.sensors.loss = 1.0
    _ = run(edit line, 1s)
  } else {
    _ = run(edit line, 15s, 1.0)
    expect command_of(line).mode == :cruising and ripple_gain(line) is not none
    _ = run(edit line, 20s)
  }

  expect ripple_gain(line) is none
}

test "slowing for a limit or a stop isn't amplifying a ripple, and nor is catching up after it" {
  var line = in_traffic(each(0..5))
  (speed, start, end) = each((5.0, 150.0, 200.0), (12.0, -1.0, 100.0), (13.5, 100.0, 400.0))
  if each(false, true) {
    line.route.stop = ahead_by(line, end)
  } else {
    line.route.limits = [Limit { speed, start: ahead_by(line, start), end: ahead_by(line, end) }]
  }

  for tick in 0..900 {
    if tick == 200 { line.route.stop = none }
    _ = ripple(edit line, 100ms, 1.0, tau / 10.0)
    expect (ripple_gain(line) else 0.0) < 1.0 and command_of(line).time_gap < 1700ms
  }
}

test "a wave that's capped by a limit is still measured, and damped" {
  var line = line_of(20, Settings {}, overeager)
  line.route.limits = [Limit { speed: each(21.0, 23.0), start: -1e4, end: 1e5 }]
  _ = ripple(edit line, 400s, 2.0, 0.4)
  expect ripple(edit line, 100s, 2.0, 0.4) < 3.0
}

test "moving to a chosen gap isn't amplifying a ripple, and doesn't clear the gain" {
  (before, after) = each((2s, 3s), (3s, 2s), (1500ms, 3500ms), (4s, 1800ms), (2s, 2200ms))
  rate = each(0.15, 0.6)
  var line = line_of(1, Settings {})
  choose(edit line, before)
  _ = ripple(edit line, 150s + each(0..8) * 5s, 1.0, rate)
  choose(edit line, after)
  for tick in 0..900 {
    _ = ripple(edit line, 100ms, 1.0, rate)
    expect command_of(line).time_gap < after + 30ms

    // The gain may fade during a long move, as nothing is measured then.
    if ripple_gain(line) is some(gain) { expect 0.35 < gain < 1.0 } else { expect 200 < tick < 600 }
  }
}

test "a ripple widens the time gap from the choice, and a visit to the maximum doesn't clear that" {
  var line = line_of(1, Settings { min_time_gap: 1s }, overeager)
  choose(edit line, 1500ms)
  _ = ripple(edit line, 100s, 1.0, 1.2)
  widened = command_of(line).time_gap
  expect widened > 1800ms

  choose(edit line, 4s)
  _ = ripple(edit line, 2s, 1.0, 1.2)
  choose(edit line, 1500ms)
  _ = ripple(edit line, 100ms, 1.0, 1.2)
  expect (command_of(line).time_gap - widened).abs() < 50ms
}

test "in a wave, a steady choice acts just as that minimum would" {
  var chooser = line_of(5, Settings { max_time_gap: 2s }, overeager)
  choose(edit chooser, 1800ms)
  var other = line_of(5, Settings { min_time_gap: 1800ms, max_time_gap: 2s }, overeager)
  for size in [2.0, 0.0] {
    expect ripple(edit chooser, 300s, size, 0.8) == ripple(edit other, 300s, size, 0.8)
    expect chooser.cars.map(car => car.command) == other.cars.map(car => car.command)
  }
}

test "drivers who keep changing their choice don't hide a wave" {
  set_time_limit(120s)
  (other, wait) = each((1501ms, 100ms), (1501ms, 30s), (2s, 60s))
  var line = line_of(20, Settings {}, overeager)
  for turn in 0..720s / wait {
    choose(edit line, if turn % 2 == 0 { other } else { none })
    _ = ripple(edit line, wait, 2.0, 0.4)
  }

  expect ripple(edit line, 50s, 2.0, 0.4) < 3.0
}

test "the ripple's gain is measured rightly from steps that are later than the settings say" {
  gains = [100ms, 300ms].map(period => {
    var line = line_of(1, Settings { period, min_time_gap: 2500ms, max_time_gap: 2500ms })
    line.period = 300ms
    _ = ripple(edit line, 200s, 2.0, 0.4)
    ripple_gain(line) else panic("it's rippling")
  })

  expect gains[0].is_near(gains[1], 0.01)
}

test "an emergency stop at the head of a line causes no crash behind it" {
  var line = line_of(10, Settings {})
  line.sensors.has_radio = each(false, true)
  _ = run(edit line, 60s)
  expect run(edit line, 60s, -8.0).closest > 0.5
}

test "a wave that brings a line to a stop on a hill is still measured, and damped" {
  var line = Line.new(Settings {}, Vehicle { speed: 1.0, lag: 0.4, slope: -0.9 }, 12, 3.8)
  line.sensors = ordinary_sensors
  _ = ripple(edit line, 400s, 1.0, 0.3)
  expect ripple(edit line, 100s, 1.0, 0.3) < 0.95
}
