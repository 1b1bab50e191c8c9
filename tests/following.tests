import following { Settings }
import random
import ../demo/line { Sensors }
import ./helpers { command_of, pair, run }

test "it catches up with a slower leader, and settles at the time gap" {
  var line = pair(20.0, 250.0, lag: each(0.0, 0.4))
  seen = run(edit line, 120s)
  expect seen.modes == [:cruising, :following] and seen.closest > 31.0
  expect line.gap(0).is_near(2.0 + 1.5 * 20.0, 0.5)
}

test "it stops comfortably behind a parked vehicle, waits, and moves off with it" {
  var line = pair(30.0, 400.0)
  line.head.speed = 0.0
  seen = run(edit line, 300s)
  expect seen.modes == [:cruising, :following] and seen.closest > 1.7
  expect line.gap(0) < 2.5 and line.cars[0].vehicle.speed == 0.0

  _ = run(edit line, 10s, 1.0)
  expect line.cars[0].vehicle.speed > 8.0
}

test "it reopens the gap after a vehicle cuts in" {
  var line = pair(20.0, 32.0)
  _ = run(edit line, 30s)
  line.head_id = 99
  line.head.position -= 8.0
  expect run(edit line, 30s).modes == [:reopening, :following]
  expect line.gap(0).is_near(32.0, 0.5)
}

test "it lets a faster leader go" {
  var line = pair(25.0, 40.0)
  _ = run(edit line, 10s, 1.0)
  expect run(edit line, 30s).modes.last() == :cruising
  expect line.cars[0].vehicle.speed.is_near(30.0, 0.1)
}

test "a short dropout doesn't make it brake for a leader that's holding its speed" {
  var line = pair(20.0, 42.0, Settings { min_time_gap: 2s, max_time_gap: 2s })
  line.sensors = Sensors {}
  _ = run(edit line, 30s)
  line.sensors.loss = 1.0
  _ = run(edit line, 500ms)
  expect command_of(line).acceleration.abs() < 0.01
}

test "a waiting follower keeps its brakes on until the gap has opened by a tenth" {
  var line = pair(0.0, 10.0, Settings { standstill_gap: 10.0 })
  line.sensors = Sensors { has_radio: each(false, true) }
  _ = run(edit line, 5s)
  while line.gap(0) < 10.9 {
    line.advance(1.0)
    expect command_of(line).acceleration < 0.0
  }

  _ = run(edit line, 2s, 1.0)
  expect line.cars[0].vehicle.speed > 0.5
}

test "noise doesn't make the mode flicker as the gap reopens" (seed: u16) {
  var line = pair(20.0, 42.0, Settings { min_time_gap: 2s })
  line.rng = random.new(seed)
  _ = run(edit line, 10s)
  line.head_id = 99
  line.head.position -= 10.0

  // Rule 12 acts on the second gap, whose noise sets off brief hard braking once in 200 of these.
  _ = run(edit line, 500ms)
  expect run(edit line, 20s).modes == [:reopening, :following]
}
