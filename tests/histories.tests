// Stopping in time, whatever the follower went through before.
import following { Settings }
import ../demo/line { Line }
import ./helpers { ahead_by, as_stated, command_of, cruising, laden_truck, run, vehicle_of, watch }

// Runs one period in which the speed reads wrong by this much.
fn misread(edit line: Line, error: F64) {
  line.sensors.speed_error = error
  line.advance(0.0)
  line.sensors.speed_error = 0.0
}

// The first car learns of a stop or a parked vehicle this far ahead, and has to stay short of it.
fn expect_to_stop_within(edit line: Line, distance: F64, is_vehicle: Bool) {
  place = ahead_by(line, distance)
  if is_vehicle {
    line.has_head = true
    line.head.position = place
    line.head.speed = 0.0
  } else {
    line.route.stop = place
  }

  expect run(edit line, 40s).slowest == 0.0 and vehicle_of(line).position <= place
}

test "a truck that has set off down a hill stops in time" {
  var line = as_stated(laden_truck, 0.0, 0.0, each(0..100), slope: 1.0)
  line.has_head = false
  _ = run(edit line, 10s)
  expect_to_stop_within(edit line, 100.0, each(false, true))
}

test "a car stops in time, two minutes after one wrong speed" {
  var line = cruising(Settings {}, 25.0, each(0..100))
  misread(edit line, -5.0)
  _ = run(edit line, 2m)
  expect_to_stop_within(edit line, 55.0, each(false, true))
}

test "a truck whose motor is quicker than its brakes stops in time" {
  var line =
    as_stated(Settings { ..laden_truck, cruise_speed: 25.0, lag: 1s }, 0.0, 0.0, each(0..100))
  line.cars[0].vehicle.motor_lag = 0.2
  line.has_head = false
  _ = run(edit line, 60s)
  expect_to_stop_within(edit line, 108.0, each(false, true))
}

// A car with this true lag, whose leader has swung for a minute and then been steady for one.
fn after_swings(lag: F64, seed: Int) -> Line {
  var line = as_stated(Settings {}, 25.0, 45.0, seed)
  line.cars[0].vehicle.lag = lag
  _ = watch(edit line, 2m, (time, _) => if time < 1m { time.float_seconds().cos() } else { 0.0 })
  line
}

test "a car still learns a lag that's longer than its setting, and allows for it" {
  var line = after_swings(0.9, each(0..100))
  expect 0.7 <= line.cars[0].follower.lag() <= 1.1
  expect run(edit line, 20s, -8.0).closest > 0.5
}

test "a car whose lag is as set still gets a short time gap" {
  expect command_of(after_swings(0.4, each(0..100))).time_gap <= 1600ms
}
