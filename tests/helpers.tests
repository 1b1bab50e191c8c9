import following { Command, Mode, Settings }
import ../demo/line { Line, Sensors }
import ../demo/vehicle { Vehicle }

pub const ordinary_sensors = Sensors { gap_noise: 0.1, speed_noise: 0.05 }

// One car with ordinary sensors, behind a head that has the same speed.
pub fn pair(speed: F64, gap: F64, settings: Settings = Settings {}, lag: F64 = 0.4) -> Line {
  var line = Line.new(settings, Vehicle { speed, lag }, 1, gap)
  line.sensors = ordinary_sensors
  line
}

// The first car's last command.
pub fn command_of(line: Line) -> Command { line.cars[0].command else panic("the line has run") }

// What happened to a line during a run.
pub data Run {
  // The least gap of any car.
  closest: F64 = F64.infinity(),
  // The first car's modes, without repeats.
  modes: List<Mode> = [],
}

pub fn run(edit line: Line, duration: Duration, head_acceleration: F64 = 0.0) -> Run {
  var seen = Run {}
  for _ in 0..duration / line.period {
    line.advance(head_acceleration)
    for car in 0..line.cars.size { seen.closest = min(seen.closest, line.gap(car)) }
    seen.modes.push(command_of(line).mode)
  }

  seen.modes.dedup()
  seen
}
