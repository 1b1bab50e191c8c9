// Compares the stopping distance that a follower reports with how far its vehicle would really go.
import following { Command, Settings }
import random
import ../demo/line { Line, Sensors }
import ../demo/vehicle { Vehicle }
import ./helpers { command_of, laden_truck, ordinary_sensors, run }

// How far the vehicle goes if it obeys a command until the next step, and then brakes hard.
fn true_stopping_distance(
  start: Vehicle,
  settings: Settings,
  command: Command,
  wait: Duration,
) -> F64 {
  var vehicle = Vehicle { ..start, position: 0.0 }
  vehicle.advance(command.acceleration, wait)
  while vehicle.speed > 0.0 or vehicle.acceleration() > 0.0 {
    vehicle.advance(-settings.hard_braking, 100ms)
  }

  vehicle.position
}

// Runs one period, and returns how far the reported stopping distance exceeds the true one.
fn spare_distance(edit line: Line, head_acceleration: F64) -> F64 {
  vehicle = line.cars[0].vehicle
  line.advance(head_acceleration)
  command = command_of(line)
  settings = line.cars[0].follower.settings
  command.stopping_distance - true_stopping_distance(vehicle, settings, command, line.period)
}

type Speed = Int where 1 <= it <= 29
type Percent = Int where 0 <= it <= 100

const truck = Settings { hard_braking: 5.0, leader_braking: 9.0 }

// This one has no lag, and so no spare distance from allowing for it.
const nimble = Settings { min_time_gap: 100ms, lag: 0s }

// A follower whose lag is as its settings say, which has followed its leader down a slope for 40 s.
fn downhill(settings: Settings, speed: Speed, slope: F64, sensors: Sensors, seed: Int) -> Line {
  vehicle = Vehicle { speed: F64(speed), lag: settings.lag.float_seconds(), slope }
  var line = Line.new(settings, vehicle, 1, 2.0 + 3.0 * F64(speed))
  line.sensors = sensors
  line.rng = random.new(seed)
  _ = run(edit line, 40s)
  line
}

test "the stopping distance allows for a downhill slope, all the way to the stop" {
  speed: Speed = each(5, 15, 29)
  var line = downhill(each(Settings {}, truck, nimble), speed, each(0.5, 1.5), Sensors {}, 1)

  // A lag that hasn't been learned is taken to be about twice the guess.
  expect 0.0 <= spare_distance(edit line, 0.0) < 0.6 * F64(speed)
}

test "it stops behind a leader that slams on its brakes, going downhill" (
  speed: Speed,
  steepness: Percent,
  seed: u16,
) {
  settings = each(Settings {}, truck, nimble)
  slope = settings.comfort_acceleration * F64(steepness) / 100.0
  var line = downhill(settings, speed, slope, ordinary_sensors, seed)
  expect run(edit line, 30s, -settings.leader_braking).closest > 0.5
}

test "a moving follower's stopping distance covers the road tipping down at any moment" (
  steepness: Percent,
  rise: Percent,
) {
  usual = each(Settings {}, truck, nimble, Settings { period: 500ms })
  settings = Settings { ..usual, steepest_descent: usual.hard_braking * F64(steepness + 1) / 202.0 }
  var line = downhill(settings, each(1, 29), -0.009 * F64(rise), Sensors {}, 1)
  for acceleration in [0.5, -1.0, 1.0, -2.0] {
    expect_to_cover_a_crest(edit line, 6s, acceleration)
  }
}

fn expect_to_cover_a_crest(edit line: Line, duration: Duration, head_acceleration: F64) {
  settings = line.cars[0].follower.settings
  for _ in 0..duration / line.period {
    tipped = Vehicle { ..line.cars[0].vehicle, slope: settings.steepest_descent }
    line.advance(head_acceleration)
    command = command_of(line)
    if tipped.speed > 0.2 {
      distance = true_stopping_distance(tipped, settings, command, line.period)
      expect command.stopping_distance >= distance
    }
  }
}

// A tip can pass for a short lag, and can make a slow vehicle seem to have stopped.
test "it still does once the road has tipped, and the leader brakes" (rise: Percent) {
  usual = each(Settings {}, laden_truck, Settings { period: 500ms })
  settings = Settings { ..usual, steepest_descent: usual.hard_braking / 2.0 }
  var line = downhill(settings, each(1, 25), -0.006 * F64(rise), Sensors {}, 1)
  line.cars[0].vehicle.slope = settings.steepest_descent
  expect_to_cover_a_crest(edit line, each(0s, 1s, 8s), 0.0)
  expect_to_cover_a_crest(edit line, 10s, -settings.leader_braking)
}

test "an estimated slope that's steeper than `steepest_descent` still counts" {
  var line = downhill(Settings { steepest_descent: 0.5 }, each(5, 29), 1.5, Sensors {}, 1)
  expect spare_distance(edit line, 0.0) >= 0.0
}

test "after a late step, the stopping distance allows for the next being as late" {
  settings = each(Settings {}, nimble)
  var line = downhill(settings, each(5, 29), 0.0, Sensors {}, 1)
  line.period = each(300ms, 1s, 3s)
  line.advance(0.0)  // This step is on time, and the next is the first that's late.
  expect spare_distance(edit line, 0.0) >= 0.0
}

test "the stopping distance allows for a drive that's still pushing once the power is cut" {
  // Some changes of speed reveal the lag, so that caution about it doesn't hide the push.
  settings = Settings { cruise_speed: 60.0, comfort_acceleration: 4.0, lag: 200ms }
  var line = downhill(settings, 15, 0.0, Sensors {}, 1)
  for acceleration in [3.0, -3.0, 3.0, -3.0] { _ = run(edit line, 4s, acceleration) }
  line.head.position += 1000.0
  _ = run(edit line, 3s)

  line.sensors.loss = 1.0
  for _ in 0..10 { expect spare_distance(edit line, 0.0) >= 0.0 }
  expect command_of(line).is_stale
}

test "the stopping distance doesn't count on drag that has just let go" {
  settings = each(Settings {}, nimble, Settings.cart())
  vehicle = Vehicle { lag: settings.lag.float_seconds(), slope: -1e6 }
  var line = Line.new(settings, vehicle, 1, 100.0 * settings.standstill_gap)
  _ = run(edit line, each(5s, 1m))
  line.cars[0].vehicle.slope = 0.0
  for _ in 0..3s / line.period { expect spare_distance(edit line, 0.0) >= 0.0 }
}
