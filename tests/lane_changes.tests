// Another vehicle takes the leader's place, and the gap sensor reports more than ten times a
// second.
import following { Command, Follower, Gap, Message, Reading, Settings }
import random
import ../demo/line { Line }
import ./helpers { as_stated, run, settle }

fn settled_car(settings: Settings, seed: Int) -> Line {
  var line = as_stated(settings, 25.0, 47.0, seed)
  _ = settle(edit line)
  line
}

fn pull_in(edit line: Line, gap: F64, speed: F64) {
  line.head_id += 1
  line.head.position = line.cars[0].vehicle.position + gap
  line.head.speed = speed
}

// In how many of a hundred runs a car brakes hard, when a vehicle at its own speed pulls in.
fn hard_brakings(start: Line, gap: F64) -> Int {
  var count = 0
  for seed in 0..100 {
    var line = copy start
    line.rng = random.new(seed + 100_000)
    pull_in(edit line, gap, 25.0)
    if run(edit line, 3s).has_braked_hard { count += 1 }
  }

  count
}

test "a quick sensor seldom brakes hard at a harmless lane change" {
  line = settled_car(Settings { period: each(10ms, 20ms) }, each(0..5))
  expect hard_brakings(line, 32.0) <= 5
}

test "with a quick sensor, it stops for a parked vehicle that's suddenly revealed" (seed: u16) {
  set_time_limit(120s)
  var line = settled_car(Settings { period: each(10ms, 20ms) }, seed)
  pull_in(edit line, 60.0, 0.0)
  expect run(edit line, 15s).closest > 0.5
}

const quick_periods = [5ms, 10ms, 20ms, 30ms, 45ms, 60ms, 80ms]

test "that holds at any quicker rate, however soon its gaps go stale" {
  period = each(quick_periods)
  line = settled_car(Settings { period, stale_after: each(500ms, 2 * period) }, 1)
  expect hard_brakings(line, 32.0) <= 5
}

test "at a closer one, no quicker sensor brakes hard more often than ten gaps a second do" {
  quick = settled_car(Settings { period: each(quick_periods) }, 1)
  expect hard_brakings(quick, 28.0) <= hard_brakings(settled_car(Settings {}, 1), 28.0)
}

type Milliseconds = Int where 1 <= it <= 100
type Speed = Int where 5 <= it <= 30

// Steps a car by hand. Its leader may say how fast it's going.
fn show(
  edit follower: Follower,
  time: Duration,
  speed: F64,
  gap: Gap,
  said: F64? = none,
) -> Command {
  message = said.map(it => Message { sender: gap.leader, speed: it, acceleration: 0.0 })
  follower.step(Reading { time, speed, ahead: :gap(gap), message })
}

// How far the room is overstated so many steps after a parked vehicle is first seen.
fn excess_for_parked(period: Duration, steps: Int, speed: F64, age: Duration) -> F64 {
  var follower = Follower.new(Settings { period }), excess = 0.0
  for tick in 0..=steps {
    distance = 200.0 - speed * (tick * period).float_seconds()
    gap = Gap { leader: 1, distance: distance + speed * age.float_seconds(), age }
    excess = show(edit follower, tick * period, speed, gap).room - (distance - 1.0)
  }

  excess
}

test "at any quicker rate, a parked vehicle takes the room away within a tenth of a second" (
  period: Milliseconds,
  speed: Speed,
) {
  age = each(0s, 200ms)
  expect excess_for_parked(period * 1ms, Int(100).ceil_div(period), F64(speed), age) < 0.01

  // If no gap falls just then, the one before has already done most of it.
  expect excess_for_parked(period * 1ms, 100 / period, F64(speed), age) < 2.0
}

test "a first gap that's too near, or a message that it's slower, counts at once and lasts" (
  period: Milliseconds,
  seed: u16,
) {
  (gap, said) = each((15.0, none), (32.0, some(15.0)))
  var follower = Follower.new(Settings { period: period * 1ms }), rng = random.new(seed)
  for tick in 0..=99 / period {
    distance = gap + 0.1 * rng.normal()
    command = show(edit follower, tick * period * 1ms, 25.0, Gap { leader: 1, distance }, said)
    expect command.mode == :braking_hard
  }
}
