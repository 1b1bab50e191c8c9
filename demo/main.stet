// Drives a line of eight simulated cars through a series of upsets, and reports on each.
import following { Mode, Settings }
import ./line { Line, Sensors }
import ./vehicle { Vehicle }

const good_sensors = Sensors { gap_noise: 0.1, speed_noise: 0.05 }

// Runs the line while the head accelerates as a function of the time, and prints one row.
fn scene(edit line: Line, title: Str, duration: Duration, head_acceleration: fn(F64) -> F64) {
  var modes = List<Mode>(), closest = F64.infinity()
  var head_speeds = List<F64>(), tail_speeds = List<F64>()
  for tick in 0..duration / line.period {
    line.advance(head_acceleration((tick * line.period).float_seconds()))
    if line.cars[0].command is some(command) { _ = modes.push_unique(command.mode) }
    closest = min(closest, line.gap(0))
    head_speeds.push(line.head.speed)
    tail_speeds.push(line.cars[line.cars.size - 1].vehicle.speed)
  }

  command = line.cars[0].command else panic("the line has run")
  print_row([
    title,
    range_of(head_speeds),
    range_of(tail_speeds),
    "{closest.to_fixed(1)} m",
    "{command.time_gap.float_seconds().to_fixed(2)} s",
    modes.map(mode => mode.name).join(", "),
  ])
}

fn range_of(speeds: [F64]) -> Text {
  sorted = speeds.sorted()
  "{sorted[0].to_fixed(1)} to {sorted[sorted.size - 1].to_fixed(1)}"
}

fn print_row(cells: [Text; 6]) {
  var row = ""
  for i, width in [24, 14, 14, 9, 10, 0] { row.add(cells[i].pad_end(width)) }
  Console.print(row)
}

fn main() {
  var line = Line.new(Settings {}, Vehicle { speed: 20.0, lag: 0.3 }, 8, 35.0)
  line.sensors = good_sensors
  line.head.position += 100.0

  Console.print("Speeds are in m/s. The last three columns are for the first follower.\n")
  print_row(["", "Head's speed", "Tail's speed", "Closest", "Time gap", "Modes"])
  scene(edit line, "Catching up", 2m, _ => 0.0)
  scene(edit line, "The head ripples", 1m, seconds => 1.25 * (0.628 * seconds).cos())

  line.head_id = 99
  line.head.position -= 10.0
  scene(edit line, "A car cuts in", 1m, _ => 0.0)

  line.sensors = Sensors { ..good_sensors, gap_noise: 0.5, loss: 0.2 }
  scene(edit line, "Fog", 1m, _ => 0.0)

  line.sensors = good_sensors
  scene(edit line, "The fog lifts", 3m, _ => 0.0)
  scene(edit line, "An emergency stop", 40s, _ => -8.0)

  Console.print(
    "\nThe cars' lag is 0.30 s, and the first estimates {line.cars[0].follower.lag().to_fixed(2)} s."
  )
}
