import following { Command, Mode, Settings }
import ../demo/line { Line, Sensors }
import ../demo/vehicle { Vehicle }

pub const ordinary_sensors = Sensors { gap_noise: 0.1, speed_noise: 0.05 }

// One car with ordinary sensors, behind a head that has the same speed.
pub fn pair(speed: F64, gap: F64, settings: Settings = Settings {}, lag: F64 = 0.4) -> Line {
  var line = Line.new(settings, Vehicle { speed, lag }, 1, gap)
  line.sensors = ordinary_sensors
  line
}

// The first car's last command.
pub fn command_of(line: Line) -> Command { line.cars[0].command else panic("the line has run") }

// What happened to a line during a run.
pub data Run {
  // The least and greatest gaps of any car, and the longest lag that any estimated.
  closest: F64 = F64.infinity(),
  farthest: F64 = 0.0,
  longest_lag: F64 = 0.0,
  // The first car's modes, without repeats.
  modes: List<Mode> = [],
}

// The head stops speeding up once it has reached `top_speed`.
pub fn run(
  edit line: Line,
  duration: Duration,
  head_acceleration: F64 = 0.0,
  top_speed: F64 = F64.infinity(),
) -> Run {
  var seen = Run {}
  for _ in 0..duration / line.period {
    line.advance(
      min(head_acceleration, (top_speed - line.head.speed) / line.period.float_seconds())
    )
    for i, car in line.cars {
      seen.closest = min(seen.closest, line.gap(i))
      seen.farthest = max(seen.farthest, line.gap(i))
      seen.longest_lag = max(seen.longest_lag, car.follower.lag())
    }

    seen.modes.push(command_of(line).mode)
  }

  seen.modes.dedup()
  seen
}
