// README.md's advice on how far ahead to give a limit or a stop, and how long an amber must last.
import following { Limit, Settings }
import ./helpers {
  Pace, Percent, ahead_by, command_of, cruising, fleet, laden_truck, rests_before, run, vehicle_of,
}

// The distance to slow from `speed` to `lower`, with `slope` pushing the vehicle forward.
fn notice(settings: Settings, speed: F64, lower: F64, slope: F64) -> F64 {
  time = (settings.period + 5 * settings.lag).float_seconds()
    + settings.comfort_braking / settings.comfort_jerk
  tip = if settings.steepest_descent > 0.0 { settings.steepest_descent - slope } else { 0.0 }
  top = speed + tip * time / 2.0
  braking = settings.comfort_braking - max(slope, settings.steepest_descent)
  (top * top - lower * lower) / (2.0 * braking) + top * time + settings.standstill_gap
}

const crest_fleet = [
  Settings { steepest_descent: 1.5 },
  Settings { ..laden_truck, steepest_descent: 1.0 },
]

// From a gentle rise to a third of the comfortable braking.
fn slope_for(settings: Settings, tilt: Percent) -> F64 {
  settings.comfort_braking * F64(tilt - 33) / 200.0
}

test "a limit and a stop are met comfortably, with the notice that's advised" (
  pace: Pace,
  share: Pace,
  tilt: Percent,
  seed: u16,
) {
  settings = each(fleet[..] + crest_fleet)
  speed = settings.cruise_speed * F64(pace + 10) / 110.0
  slope = slope_for(settings, tilt)
  var line = cruising(settings, speed, seed, slope)

  var limited = copy line
  lower = speed * F64(share) / 100.0
  start = ahead_by(line, notice(settings, speed, lower, slope))
  limited.route.limits = [Limit { speed: lower, start, end: 1e5 }]
  while vehicle_of(limited).position < start { limited.advance(0.0) }
  expect vehicle_of(limited).speed <= lower + 6.0 * settings.speed_noise

  place = ahead_by(line, notice(settings, speed, 0.0, slope))
  line.route.stop = place
  expect not run(edit line, 2m).has_braked_hard and rests_before(line, place, F64.infinity())
}

test "with the amber that's advised, it never runs a red light or brakes hard" (
  pace: Pace,
  tilt: Percent,
  moment: Percent,
  seed: u16,
) {
  settings = each(fleet[..] + crest_fleet)
  speed = settings.cruise_speed * F64(pace + 10) / 110.0
  slope = slope_for(settings, tilt)
  var line = cruising(settings, speed, seed, slope)
  distance = notice(settings, speed, 0.0, slope)
  place = ahead_by(line, distance * F64(moment) / 100.0)

  line.route.optional_stop = place
  red_at = line.time + (Duration.from_float_seconds(distance / speed) else panic("it's seconds"))
  while line.time < red_at { expect not run(edit line, line.period).has_braked_hard }
  if vehicle_of(line).position > place {
    expect not command_of(line).has_taken_optional_stop
    return
  }

  line.route.optional_stop = none
  line.route.stop = place
  expect not run(edit line, 2m).has_braked_hard and rests_before(line, place, F64.infinity())
}
