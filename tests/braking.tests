import following { Follower, Gap, Reading, Settings }
import random
import ../demo/line { Sensors }
import ./helpers { command_of, ordinary_sensors, pair, run }

const all_settings = [
  Settings {},
  Settings { min_time_gap: 100ms },
  Settings { hard_braking: 5.0, leader_braking: 9.0 },
  Settings { period: 1s },
]

const all_sensors = [Sensors {}, ordinary_sensors, Sensors { gap_noise: 0.5, speed_noise: 0.2 }]

type Speed = Int where 1 <= it <= 29
type Tenths = Int where 0 <= it <= 9

// The leader drives steadily for a minute, and then brakes as hard as it can. The true lag is up to
// 0.9 s, and the follower's guess is 0.4 s.
fn closest_in_emergency(
  settings: Settings,
  sensors: Sensors,
  speed: Speed,
  lag: Tenths,
  seed: Int,
) -> F64 {
  var line = pair(F64(speed), 2.0 + 2.0 * F64(speed), settings, F64(lag) / 10.0)
  line.rng = random.new(seed)
  line.sensors = sensors
  _ = run(edit line, 60s)
  run(edit line, 30s, -settings.leader_braking).closest
}

test "it stops behind a leader that slams on its brakes" {
  sensors = Sensors { ..each(all_sensors), has_radio: each(false, true) }
  expect closest_in_emergency(each(all_settings), sensors, each(3, 15, 29), each(0, 4, 9), 1) > 0.5
}

test "it does so whatever the noise" (speed: Speed, lag: Tenths, has_radio: Bool, seed: u16) {
  set_time_limit(120s)
  sensors = Sensors { ..each(all_sensors), has_radio }
  expect closest_in_emergency(each(all_settings), sensors, speed, lag, seed) > 0.5
}

test "it allows for a leader with its own brakes, even if `leader_braking` says less" {
  var line = pair(28.0, 52.0, Settings { leader_braking: 0.5 })
  _ = run(edit line, 60s)
  expect run(edit line, 20s, -8.0).closest > 0.5
}

test "hard braking doesn't stutter" {
  var line = pair(29.0, 46.0)
  _ = run(edit line, 60s)
  expect 1 <= run(edit line, 20s, -8.0).modes.count(mode => mode is :braking_hard) <= 3
}

test "it stops in time even if the sensor fails as the leader brakes" {
  var line = pair(each(3.0, 15.0, 29.0), 40.0)
  _ = run(edit line, 60s)
  line.sensors.loss = 1.0
  expect run(edit line, 20s, -8.0).closest > 0.5 and line.cars[0].vehicle.speed == 0.0
}

test "it stops in time even if fog comes down as the leader brakes" {
  var line = pair(28.0, 52.4)
  (seed, warning) = each((445, 500ms), (1120, 0s), (1398, 800ms))
  line.rng = random.new(seed)
  for acceleration in [0.0, -1.0, 0.5, 0.5, 0.0, 0.0] { _ = run(edit line, 10s, acceleration) }
  line.sensors.gap_noise = 0.5
  _ = run(edit line, warning)
  expect run(edit line, 20s, -8.0).closest > 0.5
}

test "it stops for a parked vehicle that its sensor can't tell from the last leader" {
  (speed, gap) = each((25.0, 60.0), (30.0, 85.0))
  var line = pair(speed, 2.0 + 1.8 * speed)
  _ = run(edit line, 60s)
  line.head.speed = 0.0
  line.head.position = line.cars[0].vehicle.position + gap
  expect run(edit line, 20s).closest > 0.5
}

test "it stops for a parked vehicle that's suddenly revealed" {
  var line = pair(25.0, 300.0, Settings { cruise_speed: 25.0 })
  _ = run(edit line, 10s)
  line.head_id = 99
  line.head.speed = 0.0
  line.head.position = line.cars[0].vehicle.position + 60.0
  seen = run(edit line, 20s)
  expect seen.modes.has(:braking_hard) and seen.closest > 0.5
}

test "a sudden short gap gets full braking at once, from the same leader or a new one" {
  var follower = Follower.new()
  for tick in 0..50 {
    gap = Gap { leader: 1, distance: 40.0 }
    _ = follower.step(Reading { time: tick * 100ms, speed: 20.0, ahead: :gap(gap) })
  }

  gap = Gap { leader: each(1, 2), distance: each(5.0, -1.0) }
  command = follower.step(Reading { time: 5s, speed: 20.0, ahead: :gap(gap) })
  expect command.mode == :braking_hard and command.acceleration == -8.0
}

fn drive_calmly(settings: Settings, gap: F64, lag: F64, seed: Int) -> Bool {
  var line = pair(20.0, gap, settings, lag)
  line.rng = random.new(seed)
  for acceleration in [0.0, 0.0, 0.8, -2.0, 0.0, -1.5, 0.0, 1.2, 1.0, 0.0] {
    if run(edit line, 10s, acceleration).modes.has(:braking_hard) { return false }
  }

  command_of(line).mode == :following
}

test "ordinary driving never sets off hard braking" (seed: u16) {
  // Each starts no closer than its time gap, which is much wider for a truck behind a car.
  truck = Settings { hard_braking: 5.0, leader_braking: 9.0 }
  (settings, gap) = each((Settings {}, 50.0), (truck, 80.0))
  expect drive_calmly(settings, gap, each(0.1, 0.4, 0.6), seed)
}

// In these, the lag's estimate swings up two seconds in.
expect drive_calmly(Settings {}, 50.0, 0.6, 2446)
expect drive_calmly(Settings {}, 50.0, 0.6, 571)

test "it allows for a lag that it hasn't had a chance to learn" {
  (seed, speed, sensors) = each(
    (126, 29.0, ordinary_sensors),
    (153, 29.0, ordinary_sensors),
    (118, 15.0, Sensors { gap_noise: 0.5, speed_noise: 0.2 }),
  )

  var line = pair(speed, 2.0 + 2.0 * speed, lag: 0.9)
  line.rng = random.new(seed)
  line.sensors = sensors
  line.sensors.has_radio = each(false, true)
  _ = run(edit line, 60s)
  expect run(edit line, 30s, -8.0).closest > 0.5
}

test "it still allows for a long lag that it learned an hour ago" {
  var line = pair(25.0, 47.0, lag: 1.5)
  line.sensors = Sensors {}
  for acceleration in [0.0, 0.5, -1.0, 1.0, -1.0, 0.7] { _ = run(edit line, 8s, acceleration) }
  _ = run(edit line, 1h)
  expect run(edit line, 20s, -8.0).closest > 0.5
}

// This once crept up on the stopped leader, because it took the noise for the leader's motion.
test "it keeps clear with one noisy reading a second" {
  var line = pair(3.0, 8.0, Settings { period: 1s }, each(0.0, 0.4))
  line.rng = random.new(156)
  line.sensors = Sensors { gap_noise: 0.5, speed_noise: 0.2 }
  _ = run(edit line, 60s)
  expect run(edit line, 30s, -8.0).closest > 0.5
}

test "noise in the first gaps doesn't make a waiting follower brake hard" {
  settings = each(Settings {}, Settings.cart())
  var follower = Follower.new(settings)
  for tick in 0..5 {
    distance = settings.standstill_gap + settings.gap_noise * each(-4.0, 0.0, 4.0)
    reading = Reading {
      time: tick * settings.period,
      speed: 0.0,
      ahead: :gap(Gap { leader: 1, distance }),
    }

    expect follower.step(reading).mode != :braking_hard
  }
}
