// Stopping in time, whatever the follower went through before.
import following { Limit, Settings }
import ../demo/line { Line }
import ./helpers {
  Pace, Percent, ahead_by, as_stated, command_of, cruising, fleet, laden_truck, run, slope_at,
  vehicle_of, watch,
}

// Runs one period in which the speed reads wrong by this much.
fn misread(edit line: Line, error: F64) {
  line.sensors.speed_error = error
  line.advance(0.0)
  line.sensors.speed_error = 0.0
}

// The first car learns of a stop or a parked vehicle this far ahead, and has to stay short of it.
fn expect_to_stop_within(edit line: Line, distance: F64, is_vehicle: Bool) {
  place = ahead_by(line, distance)
  if is_vehicle {
    line.has_head = true
    line.head.position = place
    line.head.speed = 0.0
  } else {
    line.route.stop = place
  }

  expect run(edit line, 90s).slowest == 0.0 and vehicle_of(line).position <= place
}

test "a truck that has set off down a hill stops in time" {
  var line = as_stated(laden_truck, 0.0, 0.0, each(0..100), slope: 1.0)
  line.has_head = false
  _ = run(edit line, 10s)
  expect_to_stop_within(edit line, 100.0, each(false, true))
}

test "a car stops in time, two minutes after one wrong speed" {
  var line = cruising(Settings {}, 25.0, each(0..100))
  misread(edit line, -5.0)
  _ = run(edit line, 2m)
  expect_to_stop_within(edit line, 55.0, each(false, true))
}

test "a truck whose motor is quicker than its brakes stops in time" {
  var line =
    as_stated(Settings { ..laden_truck, cruise_speed: 25.0, lag: 1s }, 0.0, 0.0, each(0..100))
  line.cars[0].vehicle.motor_lag = 0.2
  line.has_head = false
  _ = run(edit line, 60s)
  expect_to_stop_within(edit line, 108.0, each(false, true))
}

// Each percentage is of the range that `go_through` gives it.
type Event = tip(Percent) | limit(Pace) | wrong_speed(Percent) | blackout
type History = List<(Event, Percent)> where it.size <= 6

// How the vehicle differs from its settings, and how it's going when its follower is made.
data Start { brakes: Percent, motor: Percent, speed: Percent, drive: Percent }

fn share(percent: Percent) -> F64 { F64(percent) / 100.0 }

fn set_off(settings: Settings, start: Start, seed: Int) -> Line {
  var line = as_stated(settings, settings.cruise_speed * share(start.speed), 0.0, seed)
  line.has_head = false
  edit vehicle = line.cars[0].vehicle
  vehicle.motor_lag = vehicle.lag * share(start.motor)
  vehicle.lag *= 1.0 - share(start.brakes)
  vehicle.drive = settings.comfort_acceleration * share(start.drive)
  line
}

fn go_through(edit line: Line, event: Event, duration: Duration) {
  settings = line.cars[0].follower.settings
  match event {
    :tip(tilt) => line.cars[0].vehicle.slope = slope_at(settings, tilt)
    :limit(pace) => line.route.limits = [
      Limit { speed: settings.cruise_speed * share(pace), start: -1e4, end: 1e5 },
    ]
    :wrong_speed(size) => misread(edit line, settings.cruise_speed * (2.0 * share(size) - 1.0))
    :blackout => line.sensors.loss = 1.0
  }

  _ = run(edit line, duration)
  line.sensors.loss = 0.0
}

// How far the first car would go, if it carried on for a while and then braked hard.
fn distance_needed(line: Line, wait: Duration) -> F64 {
  settings = line.cars[0].follower.settings
  var vehicle = copy line.cars[0].vehicle
  vehicle.advance(settings.comfort_acceleration, wait)
  while vehicle.speed > 0.0 or vehicle.acceleration() > 0.0 {
    vehicle.advance(-settings.hard_braking, line.period)
  }

  vehicle.position - vehicle_of(line).position
}

test "with brakes that are no slower than its setting, it stops in time after any history" (
  start: Start,
  history: History,
  tilt: Percent,
  last: (Event, Percent),
  spare: Percent,
  seed: u16,
) {
  set_time_limit(120s)
  settings = each(fleet)
  var line = set_off(settings, start, seed)
  for (event, time) in history { go_through(edit line, event, time * 200ms) }

  // Only `steepest_descent` covers a slope that it has had no time to find.
  go_through(edit line, :tip(tilt), 10s)
  if last.0 is not :tip(_) { go_through(edit line, last.0, last.1 * 50ms) }

  // It takes a second gap to show that a vehicle is parked.
  is_vehicle = each(false, true)
  needed = distance_needed(line, if is_vehicle { max(line.period, 100ms) } else { 0s })
  margin = if is_vehicle { settings.standstill_gap / 4.0 } else { 0.001 }
  distance = needed + margin + vehicle_of(line).speed * share(spare) / 2.0
  expect_to_stop_within(edit line, distance, is_vehicle)
}

// Each event is followed by so many fifths of a second, as above.
const hidden_hills: List<(Percent, History)> = [
  (77, [(:blackout, 34), (:wrong_speed(0), 0), (:tip(87), 50)]),
  (0, [(:tip(0), 0), (:wrong_speed(0), 0), (:blackout, 2), (:tip(92), 50)]),
  (0, [(:blackout, 2), (:tip(0), 24), (:blackout, 94), (:tip(0), 3), (:tip(97), 50)]),
  (12, [(:tip(24), 9), (:tip(15), 74), (:tip(0), 26), (:limit(15), 10), (:tip(90), 50)]),
]

// The slope takes much of these brakes. Noise, a motor that eases off sooner than expected, or
// brakes that let go later, can make it seem a little gentler than it is.
test "a car with weak brakes stops in time down a hill" {
  (speed, history) = each(hidden_hills)
  start = Start { brakes: 0, motor: 0, speed, drive: 0 }
  var line = set_off(Settings { hard_braking: 3.0 }, start, each(0..20))
  for (event, time) in history { go_through(edit line, event, time * 200ms) }
  expect_to_stop_within(edit line, distance_needed(line, 0s) + 0.001, false)
}

// A car with this true lag, whose leader has swung for a minute and then been steady for one.
fn after_swings(lag: F64, seed: Int) -> Line {
  var line = as_stated(Settings {}, 25.0, 45.0, seed)
  line.cars[0].vehicle.lag = lag
  _ = watch(edit line, 2m, (time, _) => if time < 1m { time.float_seconds().cos() } else { 0.0 })
  line
}

test "a car still learns a lag that's longer than its setting, and allows for it" {
  var line = after_swings(0.9, each(0..100))
  expect 0.7 <= line.cars[0].follower.lag() <= 1.1
  expect run(edit line, 20s, -8.0).closest > 0.5
}

test "a car whose lag is as set still gets a short time gap" {
  expect command_of(after_swings(0.4, each(0..100))).time_gap <= 1600ms
}
