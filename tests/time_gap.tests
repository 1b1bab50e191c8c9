import following { Ahead, Follower, Gap, Reading, Settings }
import ../demo/line { Sensors }
import ./helpers { command_of, ordinary_sensors, pair, run }

test "the gap widens while measurements are poor, and then returns to its minimum" {
  least = each(1500ms, 2500ms)
  usual_gap = 2.0 + 20.0 * least.float_seconds()
  var line = pair(20.0, usual_gap, Settings { min_time_gap: least })
  _ = run(edit line, 30s)
  expect command_of(line).time_gap == least

  line.sensors = each(
    Sensors { ..ordinary_sensors, gap_noise: 1.0 },
    Sensors { ..ordinary_sensors, speed_noise: 1.0 },
    Sensors { ..ordinary_sensors, loss: 0.4 },
  )

  _ = run(edit line, 60s)
  expect command_of(line).time_gap > least + 250ms and line.gap(0) > usual_gap + 4.0

  line.sensors = ordinary_sensors
  _ = run(edit line, 180s)
  expect command_of(line).time_gap < least + 10ms and line.gap(0).is_near(usual_gap, 0.7)
}

test "the gap at rest grows with the gap's noise, once that's over a twelfth of it" {
  (gap_noise, at_rest) = each((0.1, 2.0), (0.16, 2.0), (0.5, 4.0), (1.0, 7.0))
  var line = pair(10.0, 100.0, Settings { gap_noise })
  line.head.speed = 0.0
  line.sensors = Sensors {}
  expect run(edit line, 120s).closest > at_rest and line.gap(0) < 1.15 * at_rest
}

test "it does so for noise that's been learned, too" {
  var line = pair(10.0, 40.0)
  line.sensors.gap_noise = 1.0
  _ = run(edit line, 60s)
  expect run(edit line, 30s, -0.5).closest > 5.0
}

test "a vehicle that proves sluggish gets a wider time gap" {
  var line = pair(10.0, 30.0, lag: 1.2)
  for acceleration in [1.0, -1.0, 1.0, -1.0, 0.0] { _ = run(edit line, 8s, acceleration) }
  expect line.cars[0].follower.lag().is_near(1.2, 0.15) and command_of(line).time_gap > 1800ms
}

test "a silent or frozen sensor goes stale, and the follower slows down" {
  var follower = Follower.new()
  is_frozen = each(false, true)
  first: Ahead = if is_frozen { :gap(Gap { leader: 1, distance: 500.0 }) } else { :clear }
  var last = follower.step(Reading { time: 0s, speed: 10.0, ahead: first })
  for tick in 1..30 {
    time = tick * 100ms
    ahead: Ahead = if is_frozen {
      :gap(Gap { leader: 1, distance: 500.0, age: time })
    } else {
      :unknown
    }

    command = follower.step(Reading { time, speed: 10.0, ahead })
    expect command.is_stale == (tick > 5)
    if command.is_stale {
      expect command.acceleration < 0.0 and command.mode == :reopening
      expect command.acceleration.is_near(max(-0.4 * F64(tick - 5), -3.0), 1e-9)
      expect command.time_gap >= last.time_gap
    }

    last = command
  }

  expect last.acceleration == -3.0
}

test "it doesn't move off before the sensor has reported" {
  var follower = Follower.new()
  command = follower.step(Reading { time: 0s, speed: 0.0, ahead: :unknown })
  expect command.is_stale and command.acceleration < 0.0
}
