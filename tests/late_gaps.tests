// Gaps that arrive late, but are still fresh, and come with their true age.
import following { Ahead, Follower, Gap, Reading, Settings }
import ../demo/line { Line }
import ../demo/vehicle { Vehicle }
import ./helpers { as_stated, laden_truck, run, swing }

// Every follower has to stay within `most` of its steady leader's speed, and never brake hard.
fn expect_calm(edit line: Line, duration: Duration, most: F64) {
  for _ in 0..duration / line.period {
    line.advance(0.0)
    for car in line.cars {
      expect car.vehicle.speed.is_near(line.head.speed, most)
      expect car.command?.mode != :braking_hard
    }
  }
}

test "ten cars whose gaps are a second old make no wave behind a steady leader" {
  var line = as_stated(Settings { stale_after: 1500ms }, 20.0, 52.0, each(0..10), count: 10)
  line.sensors.age = 1s
  _ = run(edit line, 5m)
  expect_calm(edit line, 5m, 1.0)
}

test "a cart whose gaps are 0.4 s old holds its steady leader's speed" {
  var line = as_stated(Settings { ..Settings.cart(), stale_after: 500ms }, 0.7, 1.0, each(0..100))
  line.sensors.age = 400ms
  _ = run(edit line, 1m)
  expect_calm(edit line, 1m, 0.05)
}

test "a car whose gaps are 2 s old stops for a parked vehicle that it saw from 300 m" {
  settings = Settings { cruise_speed: 20.0, max_time_gap: 8s, stale_after: 2500ms }
  var line = as_stated(settings, 20.0, each(260.0, 700.0), each(0..100))
  line.head.speed = 0.0
  line.sensors.age = 2s
  line.sensors.range = 300.0
  expect run(edit line, 3m).closest >= 0.5
  expect line.gap(0) < 5.0
}

// An age of up to 2 s in tenths of a second, and a speed as a percentage of the cruise speed.
type Tenths = Int where 1 <= it <= 20
type Pace = Int where 30 <= it <= 85

const vehicles = [
  Settings {},
  laden_truck,
  Settings { ..Settings.cart(), period: 50ms },
  Settings { lag: 0s },
]

// Its gaps stay fresh, and its maximum time gap is enough.
fn late_line(vehicle: Settings, age: Duration, pace: Pace, seed: Int, count: Size = 1) -> Line {
  settings = Settings { ..vehicle, stale_after: vehicle.stale_after + age, max_time_gap: 8s }
  speed = settings.cruise_speed * F64(pace) / 100.0
  gap = settings.standstill_gap + speed * (age + 2s).float_seconds()
  var line = as_stated(settings, speed, gap, seed, count: count)
  line.sensors.age = age
  line
}

test "gaps of any age up to 2 s make no wave behind a steady leader" (
  tenths: Tenths,
  pace: Pace,
  seed: u16,
) {
  set_time_limit(120s)
  vehicle = each(vehicles)
  var line = late_line(vehicle, tenths * 100ms, pace, seed, count: 5)
  line.sensors.has_radio = seed % 4 == 0
  _ = run(edit line, 100s)
  expect_calm(edit line, 30s, 0.04 * vehicle.cruise_speed)
}

test "a ripple shrinks along a line whose gaps are late" (tenths: Tenths, seed: u16) {
  set_time_limit(120s)
  var line = late_line(each(Settings {}, laden_truck), tenths * 100ms, 70, seed, count: 5)
  speed = line.head.speed
  rate = 0.3 + F64(seed % 8) / 10.0
  _ = swing(edit line, 2m, 2.0, rate)
  for _ in 0..400 {
    expect not swing(edit line, line.period, 2.0, rate).has_braked_hard
    expect line.cars[4].vehicle.speed.is_near(speed, 2.0)
  }
}

test "with gaps of any age up to 2 s, it draws up calmly behind a parked vehicle" (
  tenths: Tenths,
  pace: Pace,
  seed: u16,
) {
  vehicle = each(vehicles)
  var line = late_line(vehicle, tenths * 100ms, pace, seed)
  line.head = Vehicle { position: 25.0 * vehicle.cruise_speed }
  line.sensors.range = 20.0 * vehicle.cruise_speed
  seen = run(edit line, 90s)
  expect seen.closest >= vehicle.standstill_gap / 2.0 and not seen.has_braked_hard
  expect line.gap(0) <= 1.5 * vehicle.standstill_gap
}

test "with gaps of any age up to 2 s, it stops short of a leader that brakes its hardest" (
  tenths: Tenths,
  pace: Pace,
  seed: u16,
) {
  vehicle = each(vehicles)
  var line = late_line(vehicle, tenths * 100ms, pace, seed)
  _ = swing(edit line, 30s + seed % 100 * 100ms, 0.05 * vehicle.cruise_speed, 0.6)
  expect run(edit line, 30s, -vehicle.leader_braking).closest >= vehicle.standstill_gap / 4.0
}

type Effort = Int where -3 <= it <= 2

// The follower's acceleration changes at every second, whatever it commands.
test "however it has moved since a late gap, a parked vehicle is placed where it is" (
  tenths: Tenths,
  efforts: [Effort; 6],
) {
  var follower = Follower.new(Settings { stale_after: 3s })
  var own = Vehicle { speed: 20.0 }, gaps = List<F64>()
  for tick in 0..60 {
    gaps.push(300.0 - own.position)
    ahead: Ahead = if tick < tenths {
      :clear
    } else {
      :gap(Gap { leader: 1, distance: gaps[tick - tenths], age: tenths * 100ms })
    }

    room = follower.step(Reading { time: tick * 100ms, speed: own.speed, ahead }).room
    if tick >= tenths + 5 {
      expect room <= gaps[tick] - 1.0
      expect follower.leader_estimate() is some(leader) and leader.gap.is_near(gaps[tick], 0.1)
    }

    own.advance(F64(efforts[tick / 10]), 100ms)
  }
}
