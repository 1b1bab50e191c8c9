import following { BadSetting, Follower, Reading, Settings }
import ../demo/vehicle { Vehicle }

test "on a clear road it settles at the cruise speed, within the comfort limits" {
  var car = Vehicle { speed: each(0.0, 40.0), lag: each(0.2, 0.8), slope: each(0.0, -0.5) }
  var follower = Follower.new(), last = 0.0
  for tick in 0..600 {
    command = follower.step(Reading { time: tick * 100ms, speed: car.speed, ahead: :clear })
    expect command.mode == :cruising and -3.0 <= command.acceleration <= 1.5
    expect (command.acceleration - last).abs() <= 0.4 + 1e-9
    last = command.acceleration
    car.advance(command.acceleration, 100ms)
  }

  expect car.speed.is_near(30.0, 0.01) and follower.lag().is_near(car.lag, 0.15)
}

test "a very sluggish vehicle doesn't overshoot the cruise speed" {
  var car = Vehicle { lag: 3.0 }, follower = Follower.new(Settings { lag: 3s })
  for tick in 0..1200 {
    command = follower.step(Reading { time: tick * 100ms, speed: car.speed, ahead: :clear })
    car.advance(command.acceleration, 100ms)
    expect car.speed < 30.1
  }

  expect car.speed > 29.5
}

test "a bad setting is refused by name" {
  bad = each(0.0, -1.0, F64.nan(), F64.infinity())
  for (settings, name) in [
    (Settings { cruise_speed: bad }, "cruise_speed"),
    (Settings { standstill_gap: bad }, "standstill_gap"),
    (Settings { min_time_gap: 0s }, "min_time_gap"),
    (Settings { max_time_gap: 1499ms }, "max_time_gap"),
    (Settings { comfort_acceleration: bad }, "comfort_acceleration"),
    (Settings { comfort_braking: bad }, "comfort_braking"),
    (Settings { comfort_jerk: bad }, "comfort_jerk"),
    (Settings { hard_braking: bad }, "hard_braking"),
    (Settings { hard_braking: 2.9 }, "hard_braking"),
    (Settings { leader_braking: bad }, "leader_braking"),
    (Settings { period: 0s }, "period"),
    (Settings { stale_after: -1ms }, "stale_after"),
    (Settings { lag: 6s }, "lag"),
    (Settings { gap_noise: bad }, "gap_noise"),
    (Settings { speed_noise: bad }, "speed_noise"),
  ] {
    refusal = {
      _ = Follower.new(settings)
      ""
    } catch e {
      "{e}"
    }

    expect refusal == "the setting {name} is out of range"
  }
}

test "`steepest_descent` is accepted from 0 to half of `hard_braking`" {
  expect Follower.new(Settings { steepest_descent: each(0.0, 4.0) }) succeeds
  expect Follower.new(
    each(
      Settings { steepest_descent: -0.1 },
      Settings { steepest_descent: 4.1 },
      Settings { steepest_descent: F64.nan() },
      Settings { steepest_descent: 2.1, hard_braking: 4.0 },
    )
  ) fails BadSetting { name: "steepest_descent" }
}

test "a bad time or speed is refused, and the step can be tried again" {
  var follower = Follower.new()
  _ = follower.step(Reading { time: 1s, speed: 5.0, ahead: :clear })
  expect follower.step(Reading { time: each(1s, 0s), speed: 5.0, ahead: :clear }) fails :time
  expect follower.step(Reading {
    time: 2s,
    speed: each(F64.nan(), 2e6, -2e6),
    ahead: :clear,
  }) fails :speed

  expect follower.step(Reading { time: 2s, speed: -0.01, ahead: :clear }).acceleration == 1.5
}
