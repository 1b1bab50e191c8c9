// Stopping at a line only if that can be done comfortably, as at an amber light.
import following { Follower, Reading, Settings }
import ../demo/line { Line }
import ./helpers {
  Pace, Percent, ahead_by, command_of, cruising, fleet, laden_truck, rests_before, run, slope_at,
  vehicle_of,
}

// A car at 14 m/s, with an amber light this far ahead and a red one at 300 m. Returns their places.
fn approaching(edit line: Line, distance: F64) -> (F64, F64) {
  (amber, red) = (ahead_by(line, distance), ahead_by(line, 300.0))
  line.route.optional_stop = amber
  line.route.stop = red
  (amber, red)
}

fn has_taken(line: Line) -> Bool { command_of(line).has_taken_optional_stop }

test "a car drives through an amber light that's too near, as if it weren't there" (seed: u16) {
  var line = cruising(Settings {}, 14.0, seed)
  (amber, red) = approaching(edit line, 25.0)
  var untold = copy line
  untold.route.optional_stop = none
  for _ in 0..600 {
    is_short = vehicle_of(line).position <= amber
    line.advance(0.0)
    untold.advance(0.0)
    expect not has_taken(line) and command_of(line) == command_of(untold)
    if is_short { expect vehicle_of(line).speed > 13.5 }
  }

  expect rests_before(line, red, 2.0)
}

test "it takes one that's far enough off at once, and stops there" (seed: u16) {
  var line = cruising(Settings {}, 14.0, seed)
  (amber, _) = approaching(edit line, 55.0)
  line.advance(0.0)
  expect has_taken(line)
  expect run(edit line, 30s).modes == [:following] and rests_before(line, amber, 2.0)
}

type Decimetres = Int where -100 <= it <= 1000

test "at any distance, it never brakes hard or passes one that it has taken" (
  distance: Decimetres,
  seed: u16,
) {
  var line = cruising(Settings {}, 14.0, seed)
  (amber, _) = approaching(edit line, F64(distance) / 10.0)
  expect not run(edit line, 1m).has_braked_hard
  expect has_taken(line) == (vehicle_of(line).position <= amber)
}

// Gives the nearest optional stop that the first car would take at its next step.
fn give_nearest(edit line: Line) -> F64 {
  var near = 0.0, far = 1e5
  for _ in 0..30 {
    var trial = copy line
    middle = (near + far) / 2.0
    trial.route.optional_stop = ahead_by(line, middle)
    trial.advance(0.0)
    if has_taken(trial) { far = middle } else { near = middle }
  }

  line.route.optional_stop = ahead_by(line, far)
  ahead_by(line, far)
}

test "any vehicle can stop comfortably at the nearest one that it takes" (
  pace: Pace,
  tilt: Percent,
  seed: u16,
) {
  settings = each(fleet)
  var line =
    cruising(settings, settings.cruise_speed * F64(pace) / 100.0, seed, slope_at(settings, tilt))
  place = give_nearest(edit line)
  expect not run(edit line, 2m).has_braked_hard and has_taken(line)
  expect rests_before(line, place, settings.standstill_gap)
}

// Its comfortable braking is all that it has, so hard braking is never far off.
test "so can a car with weak brakes, down a hill" {
  settings = Settings { hard_braking: 3.0 }
  var line = cruising(settings, 15.3, each(8191, 1, 2), slope_at(settings, 99))
  place = give_nearest(edit line)
  expect not run(edit line, 2m).has_braked_hard and rests_before(line, place, 2.0)
}

test "so can one that's still speeding up" (moment: Percent, seed: u16) {
  settings = each(fleet)
  var line = cruising(settings, settings.cruise_speed, seed)
  line.route.stop = ahead_by(line, 15.0 * settings.cruise_speed)
  _ = run(edit line, 1m)
  line.route.stop = none
  while vehicle_of(line).speed <= settings.cruise_speed * F64(moment + 2) / 120.0 {
    line.advance(0.0)
  }

  place = give_nearest(edit line)
  expect not run(edit line, 2m).has_braked_hard
    and rests_before(line, place, settings.standstill_gap)
}

// Takes the nearest optional stop, just as the road tips down. Returns whether it brakes hard.
fn take_at_a_crest(usual: Settings, pace: Pace, seed: Int) -> Bool {
  settings = Settings { ..usual, steepest_descent: usual.comfort_braking / 2.0 }
  var line = cruising(settings, settings.cruise_speed * F64(pace) / 100.0, seed)
  place = give_nearest(edit line)
  line.cars[0].vehicle.slope = settings.steepest_descent
  seen = run(edit line, 2m)
  expect rests_before(line, place, F64.infinity())  // A crest can need more than a standstill gap.
  seen.has_braked_hard
}

test "any vehicle stops at one that it has taken, even if the road then tips" (
  pace: Pace,
  seed: u16,
) {
  _ = take_at_a_crest(each(fleet), pace, seed)
}

// A crest passes for a long lag for some seconds, which matters when the stop is only that far off.
test "a car or a truck that's at speed does so comfortably" {
  expect not take_at_a_crest(each(Settings {}, laden_truck), each(30, 60, 100), each(0..20))
}

test "it's taken at the first step that allows, and holds until a reading gives none" {
  var follower = Follower.new(), was_taken = List<Bool>()
  for tick, distance in [20.0, 200.0, 20.0, -5.0] {
    reading = Reading {
      time: tick * 100ms,
      speed: 14.0,
      ahead: each(:clear, :unknown),
      optional_stop: distance,
    }

    command = follower.step(reading)
    was_taken.push(command.has_taken_optional_stop)
    expect (command.room <= distance) == command.has_taken_optional_stop
  }

  expect was_taken == [false, true, true, true]

  // A reading with none lifts it, and the next one has to be taken afresh.
  lifted = Reading { time: 400ms, speed: 14.0, ahead: :clear }
  expect not follower.step(lifted).has_taken_optional_stop
  expect not follower.step(Reading {
    ..lifted,
    time: 500ms,
    optional_stop: 20.0,
  }).has_taken_optional_stop
}

test "a car that's waiting at a red light stays there if it turns amber" (seed: u16) {
  var line = cruising(Settings { steepest_descent: each(0.0, 1.5) }, 14.0, seed)
  place = ahead_by(line, 150.0)
  line.route.stop = place
  _ = run(edit line, 40s)
  line.route.stop = none
  line.route.optional_stop = place
  expect run(edit line, 10s).modes == [:following] and rests_before(line, place, 2.0)
}

test "none is taken on a slope that's too steep for comfortable braking" {
  var line = cruising(Settings {}, 14.0, 1, slope: 3.5)
  line.route.optional_stop = ahead_by(line, 1e5)
  _ = run(edit line, 1s)
  expect not has_taken(line)
}
