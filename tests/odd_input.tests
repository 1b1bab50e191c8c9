import following { Ahead, Command, Follower, Gap, Limit, Message, Reading, Settings }
import ./helpers { command_of, pair, run }

// The numbers and times lean toward the ordinary, but reach the ends of what's accepted.
table Number | value: F64 {
  lowest     | -1e6
  below_zero | -0.1
  zero       | 0.0
  tiny       | 1e-300
  low        | 3.0
  middling   | 20.0
  high       | 40.0
  highest    | 1e6
}

table Wait | time: Duration {
  instant  | 1us
  short    | 10ms
  usual    | 100ms
  late     | 600ms
  minute   | 1m
  year     | 8760h
}

type Sight = gap(Bool, Number, Wait?) | clear | unknown
data Step { wait: Wait, speed: Number, sight: Sight, message: (Number, F64)? }

fn reading_of(step: Step, time: Duration) -> Reading {
  ahead: Ahead = match step.sight {
    :gap(is_other, distance, age) => :gap(Gap {
      leader: if is_other { 2 } else { 1 },
      distance: distance.value,
      age: age?.time else 0s,
    })
    :clear => :clear
    :unknown => :unknown
  }

  message = step.message.map(((speed, acceleration)) => Message {
    sender: 1,
    speed: speed.value,
    acceleration,
  })

  Reading { time, speed: step.speed.value, ahead, message }
}

const extreme_settings = [
  Settings {},
  Settings { gap_noise: 1e-6, speed_noise: 1e-6, cruise_speed: 1e6, leader_braking: 1e6, lag: 0s },
  Settings { gap_noise: 1e6, speed_noise: 1e6, comfort_braking: 1e-6, hard_braking: 1e-6, lag: 5s },
  Settings { steepest_descent: 5e5, hard_braking: 1e6, lag: 0s },
  Settings { steepest_descent: 5e-7, comfort_braking: 1e-6, hard_braking: 1e-6, lag: 5s },
]

test "no readings make an estimate NaN or infinite, or jerk it outside an emergency" (
  steps: List<Step>,
) {
  settings = each(extreme_settings)
  var follower = Follower.new(settings), time = 0s, last: F64? = none
  for step in steps {
    time += step.wait.time
    command = follower.step(reading_of(step, time))
    expect command.stopping_distance.is_finite() and follower.lag().is_finite()
    if follower.leader_estimate() is some(it) {
      expect [command.room, it.gap, it.speed, it.acceleration].all(x => x.is_finite())
      expect it.ripple_gain?.is_finite() != false
    }

    is_calm = command.mode != :braking_hard
    if is_calm and last is some(before) {
      // Going stale cuts the power at once, but the brakes still come on gradually.
      start = if command.is_stale { min(before, 0.0) } else { before }
      expect (command.acceleration - start).abs() <= 4.0 * step.wait.time.float_seconds() + 1e-9
    }

    last = if is_calm { command.acceleration } else { none }
  }
}

test "any `leader_braking` below `hard_braking` acts just as `hard_braking` would" (
  steps: List<Step>,
) {
  var low = Follower.new(Settings { leader_braking: each(1e-6, 0.5, 7.9) })
  var usual = Follower.new(), time = 0s
  for step in steps {
    time += step.wait.time
    expect low.step(reading_of(step, time)) == usual.step(reading_of(step, time))
    expect low.leader_estimate() == usual.leader_estimate()
  }
}

test "a stranger's messages never change anything" (steps: List<Step>) {
  var told = Follower.new(), untold = Follower.new(), time = 0s
  for step in steps {
    time += step.wait.time
    reading = reading_of(step, time)
    command = told.step(reading)

    // Every message here is from vehicle 1, which is a stranger unless it's the leader.
    is_stranger = told.leader_estimate()?.id != 1
    message = if is_stranger { none } else { reading.message }
    expect untold.step(Reading { ..reading, message }) == command
    expect untold.leader_estimate() == told.leader_estimate()
  }
}

test "no series of messages adds room, or makes stale readings fresh" (steps: List<Step>) {
  var told = Follower.new(), untold = Follower.new(), time = 0s, has_reserve = false
  for step in steps {
    // A late gap's place depends on the follower's acceleration, which messages do change.
    if step.sight is :gap(_, _, some(_)) { continue }
    time += step.wait.time
    reading = reading_of(step, time)
    command = told.step(reading)
    usual = untold.step(Reading { ..reading, message: none })
    expect command.is_stale == usual.is_stale
    if not has_reserve { expect command.room <= usual.room }
    has_reserve = usual.mode is :braking_hard
  }
}

// A step that also has limits and stops. Each limit is a speed and its two ends, in either order.
data RouteStep {
  step: Step,
  limits: List<(Number, Number, Number)>,
  stop: Number?,
  optional_stop: Number?,
}

fn route_reading_of(step: RouteStep, time: Duration) -> Reading {
  limits = step.limits.map(((speed, a, b)) => Limit {
    speed: max(speed.value, 1e-6),
    start: min(a.value, b.value),
    end: max(a.value, b.value),
  })

  Reading {
    ..reading_of(step.step, time),
    limits,
    stop: step.stop?.value,
    optional_stop: step.optional_stop?.value,
  }
}

// What a follower would have done, if it had been given this reading instead.
fn instead(follower: Follower, reading: Reading) -> Command {
  var twin = copy follower
  twin.step(reading)
}

test "no limits or stops add room or acceleration, freshen a reading or change the leader" (
  steps: List<RouteStep>,
) {
  var follower = Follower.new(each(extreme_settings)), time = 0s
  for step in steps {
    time += step.step.wait.time
    var untold = copy follower
    usual = untold.step(reading_of(step.step, time))
    command = follower.step(route_reading_of(step, time))
    expect command.room <= usual.room and command.is_stale == usual.is_stale
    expect command.stopping_distance.is_finite()

    // A gentler command can leave room enough, where the usual one would have needed hard braking.
    expect command.acceleration <= usual.acceleration or usual.mode is :braking_hard
    expect follower.leader_estimate().map(it => (it.id, it.gap, it.speed, it.acceleration))
      == untold.leader_estimate().map(it => (it.id, it.gap, it.speed, it.acceleration))
  }
}

test "limits count in any order and never cause hard braking, and an untaken stop does nothing" (
  steps: List<RouteStep>,
) {
  var follower = Follower.new(each(extreme_settings)), time = 0s
  for step in steps {
    time += step.step.wait.time
    reading = route_reading_of(step, time)
    command = instead(follower, reading)
    expect command == instead(follower, Reading { ..reading, limits: reading.limits.reversed() })
    if command.mode is :braking_hard {
      expect instead(follower, Reading { ..reading, limits: [] }).mode == :braking_hard
    }

    if not command.has_taken_optional_stop {
      expect command == instead(follower, Reading { ..reading, optional_stop: none })
    }

    _ = follower.step(reading)
  }
}

// A step that may also choose a time gap, in half seconds.
type Halves = Int where 3 <= it <= 8
data ChoiceStep { step: Step, choice: Halves? }

fn choice_reading_of(step: ChoiceStep, time: Duration) -> Reading {
  Reading { ..reading_of(step.step, time), chosen_time_gap: step.choice.map(n => n * 500ms) }
}

test "no choice changes an estimate or the room, or makes a number NaN or infinite" (
  steps: List<ChoiceStep>,
) {
  var follower = Follower.new(each(extreme_settings)), time = 0s
  for step in steps {
    time += step.step.wait.time
    var untold = copy follower
    usual = untold.step(reading_of(step.step, time))
    command = follower.step(choice_reading_of(step, time))
    expect follower.leader_estimate() == untold.leader_estimate() and follower.lag() == untold.lag()
    expect command.room == usual.room and command.is_stale == usual.is_stale
    expect command.stopping_distance.is_finite()
    expect follower.leader_estimate()?.ripple_gain?.is_finite() != false
  }
}

test "a steady choice acts just as that minimum would" (steps: List<Step>, choice: Halves) {
  settings = each(extreme_settings)
  var chooser = Follower.new(settings), time = 0s
  var other = Follower.new(Settings { ..settings, min_time_gap: choice * 500ms })
  for step in steps {
    time += step.wait.time
    command = chooser.step(choice_reading_of(ChoiceStep { step, choice }, time))
    expect command == other.step(reading_of(step, time))
    expect chooser.leader_estimate() == other.leader_estimate()
  }
}

test "it picks up the same leader again after a blackout" {
  var line = pair(20.0, 35.0)
  _ = run(edit line, 30s)
  line.sensors.loss = 1.0
  expect run(edit line, each(1s, 5s, 2m), -1.0).closest > 1.0
  line.sensors.loss = 0.0
  expect run(edit line, 5s, 1.0).closest > 1.0 and run(edit line, 200s).closest > 1.0
  expect command_of(line).mode == :following and command_of(line).time_gap < 2s
  expect line.cars[0].vehicle.speed.is_near(line.head.speed, 0.4)
}

test "it moves off after a long pause between steps" {
  var line = pair(0.0, 2.0)
  _ = run(edit line, 10s)
  line.time += each(1m, 24h)
  expect run(edit line, 15s, 1.0).closest > 1.7 and run(edit line, 200s).closest > 15.0
  expect command_of(line).mode == :following and line.cars[0].vehicle.speed.is_near(15.0, 0.4)
}
