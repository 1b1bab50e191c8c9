// Holding a low speed down a slope that the follower has yet to find.
import following { Settings }
import ./helpers { Pace, Percent, as_stated, fleet, run, vehicle_of }

test "a crawling cart holds its speed down a gentle slope" {
  settings = Settings { ..Settings.cart(), cruise_speed: 0.05 }
  var line = as_stated(settings, 0.05, 0.0, each(0..100), slope: 0.4)
  line.has_head = false
  while line.time < 40s {
    line.advance(0.0)
    expect vehicle_of(line).speed <= 0.4
  }

  expect 1.0 <= vehicle_of(line).position <= 5.0
}

type Start = at_speed | at_rest | before_a_crest

test "any vehicle soon finds a slope and holds its speed, and doesn't take the slope for lag" (
  start: Start,
  pace: Pace,
  steepness: Percent,
  seed: u16,
) {
  usual = each(fleet)

  // Most of these are a crawl, down to three times the noise.
  cruise_speed = 3.0 * usual.speed_noise + usual.cruise_speed * (F64(pace) / 100.0).powi(3)
  settings = Settings { ..usual, cruise_speed }
  var line = as_stated(settings, if start is :at_rest { 0.0 } else { cruise_speed }, 0.0, seed)
  line.has_head = false
  if start is :before_a_crest { _ = run(edit line, 10s) }

  // The slope has the time that it takes to find it and to brake against it.
  slope = 0.6 * settings.comfort_braking * F64(steepness) / 100.0
  line.cars[0].vehicle.slope = slope
  time = 1.0 + (settings.period + settings.lag).float_seconds() + slope / settings.comfort_jerk

  // As for a limit, a speed that noise can't tell from standing is kept by stops and starts.
  noise = settings.speed_noise * if cruise_speed < 6.0 * settings.speed_noise { 12.0 } else { 6.0 }
  for tick in 0..60s / line.period {
    line.advance(0.0)
    excess = vehicle_of(line).speed - cruise_speed
    expect excess <= noise + if tick * line.period < 30s { slope * time } else { 0.0 }
    expect line.cars[0].follower.lag() < settings.lag.float_seconds() + 0.6
  }
}
