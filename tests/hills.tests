// Following down a steady hill, with no setting to warn of it.
import following { Settings }
import ./helpers { as_stated, command_of, laden_truck, run, settle, swing }

test "a truck just follows a steady leader down a hill" (seed: u16) {
  var line = as_stated(laden_truck, 26.0, 80.0, seed, slope: 0.7)
  _ = run(edit line, 30s)
  expect not run(edit line, 170s).has_braked_hard
}

test "ten trucks make no wave down a hill" (seed: u16) {
  set_time_limit(120s)
  var line = as_stated(laden_truck, 26.0, 80.0, seed, slope: 0.5, count: 10)
  _ = swing(edit line, 100s, 1.0, 0.3)
  seen = swing(edit line, 200s, 1.0, 0.3)
  expect not seen.has_braked_hard and seen.slowest > 24.5
}

test "a car keeps a short time gap on the level" (seed: u16) {
  var line = as_stated(Settings {}, 25.0, 47.0, seed)
  _ = settle(edit line)
  _ = run(edit line, 30s)
  expect command_of(line).time_gap < 1600ms
}
