// Compares the room that a follower reports with the room that there really is.
import following { Ahead, Command, Follower, Gap, Message, Reading, Settings }
import random
import ../demo/line { Line, Sensors }
import ./helpers { command_of, ordinary_sensors, pair, run }

// Rule 11 in NOTES.md, worked out from where the vehicles really are.
fn true_room(line: Line) -> F64 {
  settings = line.cars[0].follower.settings
  line.gap(0)
    + line.head.speed * line.head.speed / (2.0 * settings.leader_braking)
    - settings.standstill_gap / 2.0
}

// A follower with exact sensors, which has had time to settle behind a steady leader.
fn settled(settings: Settings, speed: F64) -> Line {
  var line = pair(speed, settings.standstill_gap + 3.0 * speed, settings, 0.1)
  line.sensors = Sensors {}
  _ = run(edit line, 10s)
  line
}

// Brakes the head to a stop, and returns the most by which the room was overstated. A gap is lost
// at each step whose bit is set in `lost`, and the others are `late` by so many steps.
fn excess_while_braking(edit line: Line, braking: F64, lost: u32, late: Size = 0) -> F64 {
  var excess = -F64.infinity(), gaps = List<F64>()
  for tick in 0..6s / line.period {
    gaps.push(line.gap(0))
    is_lost = tick < late or ((lost >> (tick % 32)) & 1) == 1
    ahead: Ahead = if is_lost {
      :unknown
    } else {
      :gap(Gap { leader: line.head_id, distance: gaps[tick - late], age: late * line.period })
    }

    edit car = line.cars[0]
    command = car.follower.step(Reading { time: line.time, speed: car.vehicle.speed, ahead })
    excess = max(excess, command.room - true_room(line))
    line.cars[0].vehicle.advance(command.acceleration, line.period)
    line.head.advance(-braking, line.period)
    line.time += line.period
  }

  excess
}

type Percent = Int where 10 <= it <= 95
type Steps = Int where 0 <= it <= 3
type Tenths = Int where 1 <= it <= 100
type Share = Int where 0 <= it <= 100

const all_settings = [
  Settings {},
  Settings { hard_braking: 5.0, leader_braking: 9.0 },
  Settings { stale_after: 1m },
  Settings.cart(),
]

test "the room isn't overstated while the leader brakes, whichever gaps are lost or late" (
  pace: Percent,
  lost: u32,
  late: Steps,
) {
  settings = each(all_settings)
  var line = settled(settings, settings.cruise_speed * F64(pace) / 100.0)
  braking = settings.leader_braking * each(0.4, 0.7, 1.0)
  expect excess_while_braking(edit line, braking, lost, late) <= 0.1 * settings.standstill_gap
}

// The next two gaps are then far nearer than expected, as they would be after a jump.
test "braking that begins during a dropout isn't taken for a jump in the gap" {
  var line = settled(Settings {}, 28.0)
  expect excess_while_braking(edit line, 8.0, (u32(1) << each(0..12)) - 1) <= 0.01
}

// In each of these, it once ran into the leader.
test "a close follower stops in time when gaps are lost as the leader brakes" {
  settings = Settings { min_time_gap: 100ms, lag: 0s }
  (seed, speed) = each((76, 27.9), (185, 19.9), (187, 28.5))
  var line = pair(speed, 2.0 + 3.0 * speed, settings, 0.0)
  line.rng = random.new(seed)
  line.sensors = Sensors { ..ordinary_sensors, loss: 0.3 }
  _ = run(edit line, 40s)
  expect run(edit line, 15s, -8.0).closest > 0.5
}

// Runs one period, in which the sensor may have nothing new. Returns how far the room is
// overstated.
fn excess_in_step(edit line: Line, has_gap: Bool, head_acceleration: F64) -> F64 {
  room = true_room(line)
  line.sensors.loss = if has_gap { 0.0 } else { 1.0 }
  line.advance(head_acceleration)
  command_of(line).room - room
}

test "it stops in time with a gap only every three seconds" {
  var line = settled(Settings { stale_after: 3400ms }, each(15.0, 28.0))
  brakes_at = 1200 + each(0..30)
  for tick in 0..1500 {
    _ = excess_in_step(edit line, tick % 30 == 0, if tick >= brakes_at { -8.0 } else { 0.0 })
    expect line.gap(0) > 0.5
  }
}

test "the room isn't overstated however far apart the gaps are, whatever the leader does between" (
  pace: Percent,
  interval: Tenths,
  brakes_after: Share,
) {
  settings = each(all_settings)
  var line = settled(settings, settings.cruise_speed * F64(pace) / 100.0)
  steps = interval * 100ms / line.period
  before = settings.comfort_acceleration * each(-1.0, 0.0, 1.0)
  recovers = each(false, true)
  for tick in 1..=3 * steps {
    acceleration = if tick <= steps * brakes_after / 50 { before } else { -settings.leader_braking }
    has_gap = tick % steps == 0 or (recovers and tick > 2 * steps)
    expect excess_in_step(edit line, has_gap, acceleration) <= 0.1 * settings.standstill_gap
  }
}

test "half a second after any vehicle takes the leader's place, the room isn't overstated" (
  pace: Percent,
  new_pace: Share,
  new_place: Share,
) {
  settings = each(all_settings[..] + [Settings { period: 20ms }])
  var line = settled(settings, settings.cruise_speed * F64(pace) / 100.0)

  // It may have the same identifier, and is from half as far ahead to twice as far.
  line.head_id = each(line.head_id, 99)
  line.head.speed = settings.cruise_speed * F64(new_pace) / 100.0
  line.head.position += line.gap(0) * (0.015 * F64(new_place) - 0.5)
  _ = run(edit line, 500ms)
  for _ in 0..2s / line.period {
    room = true_room(line)
    line.advance(0.0)
    expect command_of(line).room <= room + 0.1 * settings.standstill_gap
  }
}

// Its gaps pass through the expected one, so the first looks like an echo.
test "nor is it when a far faster vehicle pulls in a little nearer, under the same identifier" {
  var line = settled(Settings {}, each(3.0, 9.0, 10.5))
  line.head.speed = each(18.9, 29.1)
  line.head.position -= 0.25 * F64(each(1..20))
  _ = run(edit line, 500ms)
  for _ in 0..20 { expect excess_in_step(edit line, true, 0.0) <= 0.2 }
}

test "a long `stale_after` doesn't prolong a new leader's benefit of the doubt" {
  usual = settled(Settings {}, 20.0)
  patient = settled(Settings { stale_after: 1m }, 20.0)
  expect command_of(patient).room == command_of(usual).room
}

test "the room isn't needlessly understated behind a steady leader" (pace: Percent) {
  settings = each(all_settings)
  speed = settings.cruise_speed * F64(pace) / 100.0
  var line = settled(settings, speed)
  room = true_room(line)
  line.advance(0.0)
  expect command_of(line).room > room - 0.4 * speed
}

test "noise overstates the room by less than the standstill gap" (pace: Percent, seed: u16) {
  var line = pair(0.3 * F64(pace), 2.0 + F64(pace))
  line.rng = random.new(seed)
  line.sensors = Sensors { ..ordinary_sensors, loss: each(0.0, 0.3), has_radio: each(false, true) }
  _ = run(edit line, 10s)
  for _ in 0..60 {
    room = true_room(line)
    line.advance(-8.0)
    expect command_of(line).room < room + 2.0
  }
}

// The tests below give a car its readings by hand, ten a second.
fn show(
  edit follower: Follower,
  tick: Int,
  speed: F64,
  distance: F64?,
  said: F64? = none,
) -> Command {
  ahead: Ahead = if distance is some(it) { :gap(Gap { leader: 1, distance: it }) } else { :unknown }
  message = said.map(it => Message { sender: 1, speed: it, acceleration: 0.0 })
  follower.step(Reading { time: tick * 100ms, speed, ahead, message })
}

// A car that has seen its leader hold a gap of 40 m at 20 m/s, for so many ticks.
fn following_for(ticks: Int) -> Follower {
  var follower = Follower.new()
  for tick in 0..ticks { _ = show(edit follower, tick, 20.0, 40.0) }
  follower
}

test "a leader that's seen once matches the follower's speed, less what noise could hide" {
  // Braking at 8 m/s², it loses this much speed before it has fallen back by twice the noise.
  hidden = (2.0 * 8.0 * 0.2).sqrt()
  speed = each(1.0, 10.0, 30.0)
  slowest = max(speed - hidden, 0.0)
  var follower = Follower.new()
  room = show(edit follower, 0, speed, 50.0).room
  expect room.is_near(50.0 + slowest * slowest / 16.0 - 1.0, 1e-9)
}

test "a parked vehicle with no radio gets hard braking at its second gap" {
  var follower = Follower.new(Settings { cruise_speed: each(30.0, 1.0) })
  expect show(edit follower, 0, 20.0, 36.0).mode != :braking_hard
  expect show(edit follower, 1, 20.0, 34.0).mode == :braking_hard
}

test "a parked vehicle takes the room away at its second gap, whatever the steepest descent" {
  var follower = Follower.new(Settings { steepest_descent: each(0.0, 1.5, 4.0) })
  speed = each(2.0, 10.0, 30.0)
  _ = show(edit follower, 0, speed, 200.0)
  expect show(edit follower, 1, speed, 200.0 - speed / 10.0).room < 200.0 - speed / 10.0 - 0.9
}

test "a message that the leader is slower takes room away, whether or not the leader is new" {
  tick = each(0, 3, 6, 600)
  var follower = following_for(tick)
  command = show(edit follower, tick, 20.0, 40.0, said: 4.0)
  expect command.room.is_near(40.0 + 1.0 - 1.0, 0.2)
}

test "a leader that reverses takes room away, even while it's new" {
  var follower = Follower.new()
  for tick in 0..50 {
    distance = 100.0 - 1.2 * F64(tick)
    taken = distance - 1.0 - show(edit follower, tick, 0.0, distance).room

    // It takes 9 m to stop from 12 m/s. The first gaps leave its speed in more doubt.
    if tick >= 3 {
      expect (if tick <= 5 { 3.0 } else { 7.0 }) < taken < 9.5
    }
  }
}

test "the room shrinks as the follower moves, until a gap is trusted again" {
  var follower = following_for(50)
  var room = show(edit follower, 50, 20.0, 40.0).room

  // The 90 m is a false echo, which also makes the gaps seem a little noisier.
  for tick, distance in [none, some(90.0), none, none] {
    room -= 2.0
    expect room - 0.5 < show(edit follower, 51 + tick, 20.0, distance).room < room + 1e-9
  }
}

test "hard braking holds back a quarter of a second's travel" {
  var follower = Follower.new()
  first = show(edit follower, 0, 20.0, 10.0)
  expect first.mode == :braking_hard
  expect show(edit follower, 1, 20.0, none).room.is_near(first.room - 2.0 - 5.0, 1e-9)
}

// Noise can make a speed negative as the follower moves off.
test "a late gap isn't lengthened by supposing that the follower has reversed since" {
  var follower = Follower.new()
  for tick in 0..10 {
    _ = follower.step(Reading { time: tick * 100ms, speed: 0.0, ahead: :clear })
  }

  gap = Gap { leader: 1, distance: 3.0, age: 400ms }
  expect follower.step(Reading { time: 1s, speed: -0.1, ahead: :gap(gap) }).room <= 3.0 - 1.0
}

test "a first gap that's late allows for how far the follower has come since" {
  var prompt = Follower.new(), late = Follower.new()
  gap = Gap { leader: 1, distance: 50.0, age: 300ms }
  room = late.step(Reading { time: 0s, speed: 20.0, ahead: :gap(gap) }).room
  expect room.is_near(show(edit prompt, 0, 20.0, 50.0).room - 6.0, 1e-9)
}

test "a leader that goes stale after one gap is no longer taken to match the follower's speed" {
  var follower = Follower.new()
  first = show(edit follower, 0, 20.0, 100.0).room
  expect show(edit follower, 5, 20.0, none).room.is_near(first - 10.0, 1e-9)
  expect show(edit follower, 6, 20.0, none).room.is_near(100.0 - 12.0 - 1.0, 1e-9)
}

test "false echoes add no room, unless two in a row agree" {
  var follower = following_for(50)
  usual = show(edit follower, 50, 20.0, 40.0).room
  for tick, distance in each([90.0, 40.0, 90.0, 40.0], [39.0, 90.0, 40.0, 40.0]) {
    expect show(edit follower, 51 + tick, 20.0, distance).room < usual + 0.01
    expect follower.leader_estimate() is some(it) and it.gap.is_near(40.0, 0.01)
  }
}

// How far the room falls short of the true one on average, with gaps that are noisy by 0.5 m.
fn caution_in_fog(settings: Settings) -> F64 {
  var line = pair(25.0, 80.0, settings), total = 0.0
  line.sensors.gap_noise = 0.5
  _ = run(edit line, 50s)
  for _ in 0..500 {
    total += true_room(line)
    line.advance(0.0)
    total -= command_of(line).room
  }

  total / 500.0
}

test "the room is as cautious about noise that's been learned as about noise that was stated" {
  expect caution_in_fog(Settings {}).is_near(caution_in_fog(Settings { gap_noise: 0.5 }), 1.0)
}
