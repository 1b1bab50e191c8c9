import following { Command, Mode, Settings }
import math { tau }
import random
import ../demo/line { Line, Sensors }
import ../demo/vehicle { Vehicle }

pub const ordinary_sensors = Sensors { gap_noise: 0.1, speed_noise: 0.05 }

// One car with ordinary sensors, behind a head that has the same speed.
pub fn pair(speed: F64, gap: F64, settings: Settings = Settings {}, lag: F64 = 0.4) -> Line {
  var line = Line.new(settings, Vehicle { speed, lag }, 1, gap)
  line.sensors = ordinary_sensors
  line
}

pub const laden_truck = Settings {
  cruise_speed: 28.0,
  comfort_acceleration: 1.0,
  comfort_braking: 1.5,
  comfort_jerk: 2.0,
  hard_braking: 4.0,
  leader_braking: 4.0,
  lag: 600ms,
}

// A line on a slope, whose vehicles' lag and sensors' noise are just as the settings say.
pub fn as_stated(
  settings: Settings,
  speed: F64,
  gap: F64,
  seed: Int,
  slope: F64 = 0.0,
  count: Size = 1,
) -> Line {
  vehicle = Vehicle { speed, lag: settings.lag.float_seconds(), slope }
  var line = Line.new(settings, vehicle, count, gap)
  line.sensors = Sensors { gap_noise: settings.gap_noise, speed_noise: settings.speed_noise }
  line.rng = random.new(seed)
  line
}

// One follower that has held this cruise speed on a clear road for 20 s.
pub fn cruising(settings: Settings, cruise_speed: F64, seed: Int, slope: F64 = 0.0) -> Line {
  var line = as_stated(Settings { ..settings, cruise_speed }, cruise_speed, 0.0, seed, slope)
  line.has_head = false
  _ = run(edit line, 20s)
  line
}

// Vehicles that differ in each of the ways that matter for slowing down in time.
pub const fleet = [
  Settings {},
  laden_truck,
  Settings { ..Settings.cart(), period: 50ms },
  Settings { lag: 0s },
  Settings { period: 500ms },
  Settings { comfort_jerk: 0.5 },
  Settings { hard_braking: 3.0 },
]

// A percentage of the cruise speed.
pub type Pace = Int where 5 <= it <= 100
pub type Percent = Int where 0 <= it <= 100

// From the steepest rise that a follower is sure to climb, to half of its comfortable braking.
pub fn slope_at(settings: Settings, tilt: Percent) -> F64 {
  rise = -0.6 * settings.comfort_acceleration
  rise + (0.5 * settings.comfort_braking - rise) * F64(tilt) / 100.0
}

// The first car's vehicle.
pub fn vehicle_of(line: Line) -> Vehicle { line.cars[0].vehicle }

// The place that's this far ahead of the first car.
pub fn ahead_by(line: Line, distance: F64) -> F64 { vehicle_of(line).position + distance }

// Whether the first car is at rest, and no more than `most` short of a place.
pub fn rests_before(line: Line, place: F64, most: F64) -> Bool {
  vehicle_of(line).speed == 0.0 and 0.0 <= place - vehicle_of(line).position <= most
}

// Every driver gives this choice of time gap from now on.
pub fn choose(edit line: Line, time_gap: Duration?) {
  for edit car in line.cars { car.chosen_time_gap = time_gap }
}

// The first car's last command.
pub fn command_of(line: Line) -> Command { line.cars[0].command else panic("the line has run") }

// What happened to a line during a run.
pub data Run {
  // The least and greatest gaps of any car, and the longest lag that any estimated.
  closest: F64 = F64.infinity(),
  farthest: F64 = 0.0,
  longest_lag: F64 = 0.0,
  // The least speed of any car, and whether any braked hard.
  slowest: F64 = F64.infinity(),
  has_braked_hard: Bool = false,
  // The first car's modes, without repeats.
  modes: List<Mode> = [],
}

// The head stops speeding up once it has reached `top_speed`.
pub fn run(
  edit line: Line,
  duration: Duration,
  head_acceleration: F64 = 0.0,
  top_speed: F64 = F64.infinity(),
) -> Run {
  seconds = line.period.float_seconds()
  watch(edit line, duration, (_, speed) => min(head_acceleration, (top_speed - speed) / seconds))
}

// Adds size × sin(rate × time) to the head's speed.
pub fn swing(edit line: Line, duration: Duration, size: F64, rate: F64) -> Run {
  watch(edit line, duration, (time, _) => size * rate * (rate * time.float_seconds()).cos())
}

// A car that has followed a swinging leader for a minute.
pub fn in_traffic(seed: Int) -> Line {
  var line = as_stated(Settings {}, 14.0, 26.0, seed)
  _ = swing(edit line, 60s, 1.0, tau / 10.0)
  line
}

// Half a minute of swings reveals the lag, and a steady minute lets the time gap come to rest.
pub fn settle(edit line: Line) -> Run {
  rate = tau / 10.0
  watch(edit line, 90s, (time, _) => {
    if time < 30s { rate * (rate * time.float_seconds()).cos() } else { 0.0 }
  })
}

// The head's acceleration is a function of the line's time and the head's speed.
pub fn watch(
  edit line: Line,
  duration: Duration,
  head_acceleration: fn(Duration, F64) -> F64,
) -> Run {
  var seen = Run {}
  for _ in 0..duration / line.period {
    line.advance(head_acceleration(line.time, line.head.speed))
    for i, car in line.cars {
      seen.closest = min(seen.closest, line.gap(i))
      seen.farthest = max(seen.farthest, line.gap(i))
      seen.longest_lag = max(seen.longest_lag, car.follower.lag())
      seen.slowest = min(seen.slowest, car.vehicle.speed)
      if car.command?.mode == :braking_hard { seen.has_braked_hard = true }
    }

    seen.modes.push(command_of(line).mode)
  }

  seen.modes.dedup()
  seen
}
