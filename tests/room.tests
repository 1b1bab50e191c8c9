// Compares the room that a follower reports with the room that there really is.
import following { Ahead, Gap, Reading, Settings }
import random
import ../demo/line { Line, Sensors }
import ./helpers { command_of, ordinary_sensors, pair, run }

// Rule 11 in NOTES.md, worked out from where the vehicles really are.
fn true_room(line: Line) -> F64 {
  settings = line.cars[0].follower.settings
  line.gap(0)
    + line.head.speed * line.head.speed / (2.0 * settings.leader_braking)
    - settings.standstill_gap / 2.0
}

// A follower with exact sensors, which has had time to settle behind a steady leader.
fn settled(settings: Settings, speed: F64) -> Line {
  var line = pair(speed, settings.standstill_gap + 3.0 * speed, settings, 0.1)
  line.sensors = Sensors {}
  _ = run(edit line, 10s)
  line
}

// Brakes the head to a stop, and returns the most by which the room was overstated. A gap is lost
// at each step whose bit is set in `lost`, and the others are `late` by so many steps.
fn excess_while_braking(edit line: Line, braking: F64, lost: u32, late: Size = 0) -> F64 {
  var excess = -F64.infinity(), gaps = List<F64>()
  for tick in 0..6s / line.period {
    gaps.push(line.gap(0))
    is_lost = tick < late or ((lost >> (tick % 32)) & 1) == 1
    ahead: Ahead = if is_lost {
      :unknown
    } else {
      :gap(Gap { leader: line.head_id, distance: gaps[tick - late], age: late * line.period })
    }

    edit car = line.cars[0]
    command = car.follower.step(Reading { time: line.time, speed: car.vehicle.speed, ahead })
    excess = max(excess, command.room - true_room(line))
    line.cars[0].vehicle.advance(command.acceleration, line.period)
    line.head.advance(-braking, line.period)
    line.time += line.period
  }

  excess
}

type Percent = Int where 10 <= it <= 95
type Steps = Int where 0 <= it <= 3

const all_settings = [
  Settings {},
  Settings { hard_braking: 5.0, leader_braking: 9.0 },
  Settings { stale_after: 1m },
  Settings.cart(),
]

test "the room isn't overstated while the leader brakes, whichever gaps are lost or late" (
  pace: Percent,
  lost: u32,
  late: Steps,
) {
  settings = each(all_settings)
  var line = settled(settings, settings.cruise_speed * F64(pace) / 100.0)
  braking = settings.leader_braking * each(0.4, 0.7, 1.0)
  expect excess_while_braking(edit line, braking, lost, late) <= 0.1 * settings.standstill_gap
}

// The next two gaps are then far nearer than expected, as they would be after a jump.
test "braking that begins during a dropout isn't taken for a jump in the gap" {
  var line = settled(Settings {}, 28.0)
  expect excess_while_braking(edit line, 8.0, (u32(1) << each(0..12)) - 1) <= 0.01
}

// In each of these, it once ran into the leader.
test "a close follower stops in time when gaps are lost as the leader brakes" {
  settings = Settings { min_time_gap: 100ms, lag: 0s }
  (seed, speed) = each((76, 27.9), (185, 19.9), (187, 28.5))
  var line = pair(speed, 2.0 + 3.0 * speed, settings, 0.0)
  line.rng = random.new(seed)
  line.sensors = Sensors { ..ordinary_sensors, loss: 0.3 }
  _ = run(edit line, 40s)
  expect run(edit line, 15s, -8.0).closest > 0.5
}

test "a long `stale_after` doesn't prolong a new leader's benefit of the doubt" {
  usual = settled(Settings {}, 20.0)
  patient = settled(Settings { stale_after: 1m }, 20.0)
  expect command_of(patient).room == command_of(usual).room
}
