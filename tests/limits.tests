// Keeping to speed limits.
import following { Limit, Settings }
import ../demo/line { Line }
import ./helpers {
  Pace, Percent, ahead_by, as_stated, command_of, cruising, fleet, laden_truck, rests_before, run,
  slope_at, vehicle_of,
}

// Adds a limit between these distances ahead of the first car, and returns it.
fn give_limit(edit line: Line, speed: F64, start: F64, end: F64 = 1e5) -> Limit {
  limit = Limit { speed, start: ahead_by(line, start), end: ahead_by(line, end) }
  line.route.limits.push(limit)
  limit
}

// Runs one period. The first car has to be cruising, and within six times its noise of each limit
// that applies.
fn keep_to_limits(edit line: Line) {
  line.advance(0.0)
  car = vehicle_of(line)
  settings = line.cars[0].follower.settings
  noise = 6.0 * settings.speed_noise
  expect command_of(line).mode == :cruising
  for limit in line.route.limits {
    // A speed that noise can't tell from standing is kept by stops and starts, as a cruise speed
    // is.
    excess = if limit.speed < noise { 2.0 * noise } else { noise }
    if limit.start <= car.position < limit.end { expect car.speed <= limit.speed + excess }
  }
}

fn drive_to(edit line: Line, place: F64) {
  deadline = line.time + 20m
  while vehicle_of(line).position < place {
    keep_to_limits(edit line)
    expect line.time < deadline
  }
}

test "a car keeps to the lowest of several limits, and speeds up after each" (seed: u16) {
  var line = cruising(Settings {}, 25.0, seed)
  origin = ahead_by(line, 0.0)
  _ = give_limit(edit line, 14.0, 400.0, 700.0)
  _ = give_limit(edit line, 5.0, 420.0, 460.0)
  _ = give_limit(edit line, 40.0, 0.0, 2000.0)
  if each(false, true) { line.route.limits.reverse() }

  for (distance, least) in [(100.0, 24.0), (690.0, 13.0), (700.0, 13.0)] {
    while vehicle_of(line).position < origin + distance {
      keep_to_limits(edit line)
      expect vehicle_of(line).speed <= 25.3
    }

    expect vehicle_of(line).speed > least
  }

  for tick in 1..=600 {
    keep_to_limits(edit line)
    expect vehicle_of(line).speed <= 25.3
    if tick >= 200 { expect vehicle_of(line).speed > 24.0 }
  }
}

test "a car meets a limit that has already begun, without braking hard" (seed: u16) {
  var line = cruising(Settings {}, 25.0, seed)
  limit = give_limit(edit line, 14.0, -10.0, 1000.0)
  expect run(edit line, 10s).modes == [:cruising] and vehicle_of(line).speed < 14.3
  drive_to(edit line, limit.end)
}

test "a truck keeps to a limit down a hill, and then stops" (seed: u16) {
  var line = cruising(Settings { ..laden_truck, steepest_descent: 1.0 }, 22.0, seed, slope: 0.5)
  limit = give_limit(edit line, 10.0, 600.0, 800.0)
  place = ahead_by(line, 1000.0)
  line.route.stop = place
  for _ in 0..1500 {
    expect not run(edit line, 100ms).has_braked_hard
    if limit.start <= vehicle_of(line).position <= limit.end {
      expect 9.0 < vehicle_of(line).speed <= 10.3
    }
  }

  expect rests_before(line, place, 2.0)
}

// How long and how far the first car would take to slow to a speed, if it braked as firmly as
// comfort allows.
fn soonest(line: Line, speed: F64) -> (Duration, F64) {
  settings = line.cars[0].follower.settings
  var car = copy line.cars[0].vehicle, command = command_of(line).acceleration, time = 0s
  while car.speed > speed {
    command =
      max(command - settings.comfort_jerk * line.period.float_seconds(), -settings.comfort_braking)
    car.advance(command, line.period)
    time += line.period
  }

  (time, car.position - vehicle_of(line).position)
}

test "any vehicle keeps to a limit that comfortable braking could meet, on any slope" (
  pace: Pace,
  share: Pace,
  tilt: Percent,
  spare: Percent,
  seed: u16,
) {
  settings = each(fleet)
  speed = settings.cruise_speed * F64(pace) / 100.0
  var line = cruising(settings, speed, seed, slope_at(settings, tilt))
  lower = speed * F64(share) / 100.0
  (_, distance) = soonest(line, lower)

  // That leaves the brakes fully on. Comfortable braking also has to ease off, or it ends far
  // below.
  easing = 0.5 + settings.comfort_braking / settings.comfort_jerk / 4.0
  limit = give_limit(edit line, lower, distance + speed * (easing + F64(spare * spare) / 500.0))
  drive_to(edit line, limit.start)
  for _ in 0..20s / line.period { keep_to_limits(edit line) }
  expect vehicle_of(line).speed.is_near(lower, 6.0 * settings.speed_noise)
}

test "given one too late, it meets it about as soon as comfort allows" (
  share: Pace,
  tilt: Percent,
  seed: u16,
) {
  (settings, allowance) = each((Settings {}, 700ms), (laden_truck, 700ms), (Settings.cart(), 100ms))
  var line = cruising(settings, settings.cruise_speed, seed, slope_at(settings, tilt))
  lower = settings.cruise_speed * F64(share) / 100.0
  most = lower + 6.0 * settings.speed_noise
  (time, distance) = soonest(line, most)
  _ = give_limit(edit line, lower, each(-1.0, distance / 2.0))
  expect run(edit line, time + allowance).modes == [:cruising]
  expect vehicle_of(line).speed <= most
}

test "it doesn't speed up into a limit, from rest or between two" (
  share: Pace,
  distance: Percent,
  seed: u16,
) {
  settings = each(fleet)
  var line = as_stated(settings, 0.0, 0.0, seed)
  line.has_head = false
  lower = settings.cruise_speed * F64(share) / 150.0
  length = settings.cruise_speed * F64(distance) / 10.0
  _ = give_limit(edit line, lower, length / 2.0, length)
  last = give_limit(edit line, lower, 2.0 * length)
  drive_to(edit line, last.start + 10.0 * lower)
}

test "it keeps to a limit if the road tips down, on the way there or within it" (
  share: Pace,
  moment: Percent,
  seed: u16,
) {
  (settings, rise) = each(
    (Settings { steepest_descent: 1.5 }, -0.9),
    (Settings { ..laden_truck, steepest_descent: 1.0 }, 0.0),
  )
  var line = cruising(settings, 22.0, seed, rise)
  limit = give_limit(edit line, 7.0 + F64(share) / 10.0, 700.0)
  drive_to(edit line, limit.start + 8.0 * F64(20 - moment))
  line.cars[0].vehicle.slope = settings.steepest_descent
  drive_to(edit line, limit.start + 400.0)
  expect vehicle_of(line).speed > limit.speed - 0.5
}

test "allowing for a crest, it still moves off against drag under a low limit" {
  var line = as_stated(Settings { steepest_descent: each(0.0, 1.5, 4.0) }, 0.0, 1e4, 1, slope: -0.9)
  _ = give_limit(edit line, 1.0, 0.0)
  expect run(edit line, 30s).modes == [:cruising] and 0.4 < vehicle_of(line).speed < 1.1
}

test "a limit that's empty, behind it or above its cruise speed has no effect" {
  var line = cruising(Settings {}, 25.0, 1)
  var untold = copy line
  (speed, start, end) =
    each((5.0, 50.0, 50.0), (5.0, -50.0, -10.0), (5.0, -50.0, 0.0), (40.0, 0.0, 2000.0))
  _ = give_limit(edit line, speed, start, end)
  for _ in 0..100 {
    line.advance(0.0)
    untold.advance(0.0)
    expect command_of(line) == command_of(untold)
  }
}

test "it follows a leader that's below a limit, and cruises behind one that's above it" (
  seed: u16,
) {
  var line = as_stated(Settings {}, 14.0, 26.0, seed)
  _ = give_limit(edit line, 16.0, 0.0)
  _ = run(edit line, 10s)
  expect run(edit line, 20s).modes == [:following] and vehicle_of(line).speed.is_near(14.0, 0.5)

  _ = run(edit line, 20s, 1.0, 20.0)
  for _ in 0..100 { keep_to_limits(edit line) }
  expect run(edit line, 20s, -8.0).closest > 0.5
}
