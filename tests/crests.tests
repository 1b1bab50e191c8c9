// Following on a road that may tip down as far as `steepest_descent`.
import following { Settings }
import ./helpers { as_stated, laden_truck, run, settle }

test "a truck stops short of a leader that brakes as the road tips down" (seed: u16) {
  var line = as_stated(Settings { ..laden_truck, steepest_descent: 1.0 }, 22.0, 90.0, seed)
  expect not settle(edit line).has_braked_hard
  line.cars[0].vehicle.slope = 1.0
  expect run(edit line, 30s, -4.0).closest >= 0.5
}

test "a car does so at the top of a rise" (seed: u16) {
  var line = as_stated(Settings { steepest_descent: 1.5 }, 28.0, 80.0, seed, slope: -0.9)
  expect not settle(edit line).has_braked_hard
  line.cars[0].vehicle.slope = 1.5
  expect run(edit line, 30s, -8.0).closest >= 0.5
}

test "a car that allows for a crest still moves off, and stops at its standstill gap" (seed: u16) {
  var line = as_stated(Settings { steepest_descent: 1.5 }, 0.0, 2.0, seed)
  expect not run(edit line, 5s).has_braked_hard
  start = line.cars[0].vehicle.position
  expect not run(edit line, 6s, 0.5).has_braked_hard
  expect line.cars[0].vehicle.position - start >= 0.2
  expect not run(edit line, 54s, 0.5, 10.0).has_braked_hard
  expect not run(edit line, 60s, -1.0).has_braked_hard
  expect line.cars[0].vehicle.speed == 0.0 and 1.5 <= line.gap(0) <= 2.5
}
