import ./helpers { pair, run }

test "it catches up with a slower leader, and settles at the time gap" {
  var line = pair(20.0, 250.0, lag: each(0.0, 0.4))
  seen = run(edit line, 120s)
  expect seen.modes == [:cruising, :following] and seen.closest > 31.0
  expect line.gap(0).is_near(2.0 + 1.5 * 20.0, 0.5)
}

test "it stops comfortably behind a parked vehicle, waits, and moves off with it" {
  var line = pair(30.0, 400.0)
  line.head.speed = 0.0
  seen = run(edit line, 300s)
  expect seen.modes == [:cruising, :following] and seen.closest > 1.7
  expect line.gap(0) < 2.5 and line.cars[0].vehicle.speed == 0.0

  _ = run(edit line, 10s, 1.0)
  expect line.cars[0].vehicle.speed > 8.0
}

test "it reopens the gap after a vehicle cuts in" {
  var line = pair(20.0, 32.0)
  _ = run(edit line, 30s)
  line.head_id = 99
  line.head.position -= 8.0
  expect run(edit line, 30s).modes == [:reopening, :following]
  expect line.gap(0).is_near(32.0, 0.5)
}

test "it lets a faster leader go" {
  var line = pair(25.0, 40.0)
  _ = run(edit line, 10s, 1.0)
  expect run(edit line, 30s).modes.last() == :cruising
  expect line.cars[0].vehicle.speed.is_near(30.0, 0.1)
}
