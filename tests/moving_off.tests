import following { Ahead, Command, Reading, Settings }
import random
import ../demo/line { Line, Sensors }
import ../demo/vehicle { Vehicle }
import ./helpers { command_of, ordinary_sensors, run, vehicle_of }

// A kind of vehicle, with its true lag.
data Kind { settings: Settings, lag: F64 }

const cart = Kind { settings: Settings.cart(), lag: 0.1 }
const car = Kind { settings: Settings {}, lag: 0.4 }

// A new follower at rest behind a parked leader. Without a seed its sensors are exact, and with one
// they're as noisy as the settings say.
fn standing(kind: Kind, drag: F64, gap: F64, seed: u16?) -> Line {
  var line = Line.new(kind.settings, Vehicle { lag: kind.lag, slope: -drag }, 1, gap)
  if seed is some(number) {
    line.rng = random.new(number)
    line.sensors = Sensors {
      gap_noise: kind.settings.gap_noise,
      speed_noise: kind.settings.speed_noise,
    }
  }

  line
}

// A new follower at rest, to be stepped by `step_alone`. Its position starts at zero.
fn alone(kind: Kind, cruise_speed: F64, drag: F64, seed: u16?) -> Line {
  standing(Kind { ..kind, settings: Settings { ..kind.settings, cruise_speed } }, drag, 0.0, seed)
}

// Runs one period in which the gap sensor doesn't see the head.
fn step_alone(edit line: Line, ahead: Ahead) -> Command {
  speed = vehicle_of(line).speed + line.sensors.speed_noise * line.rng.normal()
  command = line.cars[0].follower.step(Reading { time: line.time, speed, ahead })
  line.cars[0].vehicle.advance(command.acceleration, line.period)
  line.time += line.period
  command
}

// No drive can move a vehicle against this slope.
const held_fast = -1e6

test "a cart on a rise moves off, and cruises" (seed: u16) {
  var line = alone(cart, 0.3, 0.2, each(none, some(seed)))
  while line.time < 60s {
    _ = step_alone(edit line, :clear)
    if line.time >= 5s { expect vehicle_of(line).position >= 0.015 }
    if line.time >= 20s { expect vehicle_of(line).speed.is_near(0.3, 0.03) }
  }
}

fn expect_cart_to_wait_and_follow(drag: F64, wait: Duration, seed: u16?) {
  var line = standing(cart, drag, 0.15, seed)
  waiting = run(edit line, wait)
  expect waiting.closest > 0.145

  start = vehicle_of(line).position
  leaving = run(edit line, 5s, 0.3, 0.1)
  expect vehicle_of(line).position - start >= 0.015

  following = run(edit line, 55s, 0.3, 0.1)
  expect 0.2 <= line.gap(0) <= 0.3
  for seen in [waiting, leaving, following] {
    expect seen.farthest <= 0.75 and seen.longest_lag < 0.5 and not seen.modes.has(:braking_hard)
  }
}

test "a cart on a rise follows a leader that leaves slowly" (seed: u16) {
  expect_cart_to_wait_and_follow(each(0.2, 0.3), 5s, each(none, some(seed)))
}

test "a cart on a rise waits for ten minutes, and then follows" {
  expect_cart_to_wait_and_follow(0.3, 10m, each(none, some(u16(each(0..10)))))
}

fn expect_car_to_keep_up(seed: u16?) {
  var line = standing(car, 0.8, 2.0, seed)
  for (duration, acceleration) in [(5s, 0.0), (60s, 0.5)] {
    seen = run(edit line, duration, acceleration, 10.0)
    expect seen.farthest <= 28.0 and seen.longest_lag < 1.0 and not seen.modes.has(:braking_hard)
  }

  expect 16.0 <= line.gap(0) <= 22.0
}

test "a car on a hill keeps up with a leader that leaves" (seed: u16) {
  expect_car_to_keep_up(each(none, some(seed)))
}

test "it does so even if its first two gaps are 0.7 m apart" { expect_car_to_keep_up(5258) }

test "a follower that was held fast comes to rest behind its leader" (seed: u16) {
  (kind, gap, least) = each((cart, 0.5, 0.075), (car, 6.0, 1.0))
  var line = standing(kind, 0.0, gap, each(none, some(seed)))
  line.cars[0].vehicle.slope = held_fast
  _ = run(edit line, 30s)
  line.cars[0].vehicle.slope = 0.0

  // Noise can still nudge a follower that has stopped, so this looks for a stop at any second.
  var has_stopped = false
  for _ in 0..60 {
    expect run(edit line, 1s).closest >= least
    if vehicle_of(line).speed == 0.0 and line.gap(0) < 1.2 * kind.settings.standstill_gap {
      has_stopped = true
    }
  }

  expect has_stopped
}

test "a cart on a rise stays where it is if its gap sensor never reports" (seed: u16) {
  var line = alone(cart, 1.0, 0.2, each(none, some(seed)))
  while line.time < 60s { expect step_alone(edit line, :unknown).acceleration <= 0.0 }
  expect vehicle_of(line).position == 0.0
}

test "a follower that has arrived on a rise holds its brakes, and doesn't lean on the slope" {
  var line = standing(car, 0.9, 50.0, none)
  _ = run(edit line, 60s)
  expect vehicle_of(line).speed == 0.0 and command_of(line).acceleration < 0.0
}

// The tests below draw the drag, as a percentage of the comfortable acceleration.
type Percent = Int where 0 <= it <= 60
type Multiple = Int where 1 <= it <= 10
type Seconds = Int where 0 <= it <= 40
type Tenths = Int where 10 <= it <= 40

// These two need more room to stop in, so a push sets off hard braking sooner.
const sluggish_car = Kind { settings: Settings { lag: 1s }, lag: 1.0 }
const slowly_stepped_car = Kind { settings: Settings { period: 500ms }, lag: 0.4 }

fn drag_of(kind: Kind, percent: Percent) -> F64 {
  kind.settings.comfort_acceleration * F64(percent) / 100.0
}

test "on a clear track it moves off and cruises against any drag" (
  percent: Percent,
  pace: Multiple,
  blind_for: Seconds,
  seed: u16,
) {
  kind = each(cart, car)
  noise = kind.settings.speed_noise
  cruise_speed = noise * F64(4 + pace * pace)
  var line = alone(kind, cruise_speed, drag_of(kind, percent), each(none, some(seed)))
  start = blind_for * 1s
  while line.time < start { _ = step_alone(edit line, :unknown) }

  // A blind follower has its brakes on, and on the level too a car takes 2 s to ease them off.
  deadline = start + 6s + if blind_for > 0 { 2s } else { 0s }
  while line.time < start + 40s {
    _ = step_alone(edit line, :clear)
    expect line.cars[0].follower.lag() < kind.lag + 0.6
    if line.time >= deadline { expect vehicle_of(line).position >= 0.015 }
    if line.time >= start + 30s {
      expect vehicle_of(line).speed.is_near(cruise_speed, 3.0 * noise)
    }
  }
}

test "behind a leader it does against any drag what it does on the level" (
  percent: Percent,
  pace: Multiple,
  wait: Seconds,
  has_radio: Bool,
  seed: u16,
) {
  set_time_limit(120s)
  kind = each(cart, car)
  gap = kind.settings.standstill_gap
  acceleration = kind.settings.comfort_acceleration / 3.0
  speed = gap * F64(pace) / 2.0

  // Noise sways the estimated lag, and so the time gap, on the level too.
  (noise, tolerance) = each((none, 0.1), (some(seed), 0.3))
  var line = standing(kind, drag_of(kind, percent), gap, noise)
  var level = standing(kind, 0.0, gap, none)
  line.sensors.has_radio = has_radio
  level.sensors.has_radio = has_radio
  for (duration, head_acceleration) in [(wait * 1s, 0.0), (60s, acceleration)] {
    seen = run(edit line, duration, head_acceleration, speed)
    usual = run(edit level, duration, head_acceleration, speed)
    expect seen.farthest <= usual.farthest + 3.0 * speed + 0.1 * gap
    expect seen.longest_lag < kind.lag + 0.6 and not seen.modes.has(:braking_hard)
  }

  expect line.gap(0).is_near(level.gap(0), tolerance * level.gap(0))
  expect vehicle_of(line).speed.is_near(speed, tolerance * speed)
}

test "however long it's held, it stays calm, and doesn't run into its leader when freed" (
  percent: Percent,
  gap: Tenths,
  held_for: Seconds,
  seed: u16,
) {
  set_time_limit(120s)
  kind = each(cart, car, sluggish_car, slowly_stepped_car)
  standstill_gap = kind.settings.standstill_gap
  var line = standing(kind, 0.0, standstill_gap * F64(gap) / 10.0, each(none, some(seed)))
  line.cars[0].vehicle.slope = held_fast
  held = run(edit line, held_for * 1s)
  expect held.longest_lag < 1.5 * kind.lag and not held.modes.has(:braking_hard)

  line.cars[0].vehicle.slope = -drag_of(kind, percent)
  expect run(edit line, 20s).closest >= standstill_gap / 2.0
}

test "a queue on a hill moves off again after each stop" (percent: Percent, seed: u16) {
  set_time_limit(120s)
  var line = Line.new(Settings {}, Vehicle { lag: car.lag, slope: -drag_of(car, percent) }, 4, 2.0)
  line.sensors = ordinary_sensors
  line.rng = random.new(seed)
  for _ in 0..2 {
    going = run(edit line, 40s, 0.5, 3.0)
    expect going.farthest < 15.0 and line.cars.all(it => it.vehicle.speed.is_near(3.0, 0.5))
    expect run(edit line, 30s, -1.0).closest > 1.0
  }
}

test "a held follower's stopping distance covers what it would do if it were freed" (
  gap: Tenths,
  held_for: Seconds,
) {
  kind = each(cart, car)
  var line = standing(kind, 0.0, kind.settings.standstill_gap * F64(gap) / 10.0, none)
  line.cars[0].vehicle.slope = held_fast
  _ = run(edit line, 1s + held_for * 1s)

  var freed = Vehicle { ..vehicle_of(line), position: 0.0, slope: 0.0 }
  freed.advance(command_of(line).acceleration, line.period)
  for _ in 0..100 { freed.advance(-kind.settings.hard_braking, line.period) }
  expect freed.position <= command_of(line).stopping_distance
}

// The true lag is up to 0.9 s, and the follower's guess is 0.4 s.
test "it stops behind a leader that slams on its brakes just after a hill start" (
  percent: Percent,
  driving_for: Multiple,
  seed: u16,
) {
  kind = Kind { ..car, lag: each(0.1, 0.4, 0.9) }
  var line = standing(kind, drag_of(kind, percent), 2.0, seed)
  _ = run(edit line, driving_for * 2s, each(0.5, 1.5))
  expect run(edit line, 15s, -8.0).closest > 1.0
}
