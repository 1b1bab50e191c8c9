import random
import ../demo/vehicle { Vehicle }

// Applies each command for three seconds, and returns what was learned.
fn learn(
  start: Vehicle,
  commands: [F64],
  noise: F64,
  settings: Settings = Settings {},
) -> Response {
  var car = copy start, response = Response.new(settings, car.speed), rng = random.new(1)
  for command in commands {
    for _ in 0..30 {
      car.advance(command, 100ms)
      response.update(settings, command, 0.1, car.speed + noise * rng.normal())
    }
  }

  response
}

const pulses = List.filled_by(20, i => if i % 2 == 0 { 1.0 } else { -1.0 })

test "it learns the lag and the slope from noisy speeds" {
  car = Vehicle { speed: 40.0, lag: each(0.1, 0.4, 0.8, 1.5), slope: each(-0.4, 0.0, 0.3) }
  response = learn(car, pulses, each(0.0, 0.05, 0.2))
  expect response.lag().is_near(car.lag, 0.05 + 0.1 * car.lag)
  expect response.drag().is_near(car.slope, 0.15)
}

test "a descent is found to within its noise, and is never seen on the level or uphill" {
  slope = each(-0.5, 0.0, 0.5, 1.5)
  response = learn(Vehicle { speed: 40.0, lag: 0.4, slope }, pulses, each(0.0, 0.05))
  expect max(slope - 0.15, 0.0) <= response.descent() <= max(slope, 0.0)
}

test "a steady speed teaches it nothing about the lag" {
  response = learn(Vehicle { speed: 20.0, lag: 1.0 }, List.filled(100, 0.0), 0.05)
  expect response.lag().is_near(0.4, 0.05) and response.cautious_lag > 0.55
}

test "what it has learned about the lag fades during a long steady spell" {
  response = learn(Vehicle { speed: 20.0, lag: 0.1 }, pulses + List.filled(1000, 0.0), 0.05)
  expect response.lag().is_near(0.4, 0.05)
}

test "however long the steady spell, it plans for no less than a lag that it has learned" {
  settings = Settings { lag: each(0s, 100ms, 400ms, 2s) }
  car = Vehicle { speed: 40.0, lag: each(0.1, 0.4, 0.8, 1.5, 2.5) }
  steady = List.filled(each(0, 300, 1200), 0.0)
  expect learn(car, pulses + steady, each(0.0, 0.05), settings).cautious_lag >= car.lag
}

test "holding the brakes at rest isn't mistaken for a lag or a slope" {
  response = learn(Vehicle { lag: 0.4 }, List.filled(100, -2.0), 0.05)
  expect response.lag().is_near(0.4, 0.05) and response.drag().abs() < 0.05
}

test "it follows a lag that changes" {
  var car = Vehicle { speed: 40.0 }, response = Response.new(Settings {}, 40.0), rng = random.new(1)
  for lag in [0.05, 0.9, 0.3] {
    car.lag = lag
    for tick in 0..300 {
      command = pulses[tick / 30]
      car.advance(command, 100ms)
      response.update(Settings {}, command, 0.1, car.speed + 0.05 * rng.normal())
    }

    expect response.lag().is_near(lag, 0.05 + 0.1 * lag)
  }
}

// There's little evidence here, so one run can mislead by chance, but the runs mustn't lean one
// way.
test "chasing the speed sensor's noise doesn't make the lag look short" {
  noise = each(0.05, 0.2)
  lags = List.filled_by(21, seed => {
    var car = Vehicle { speed: 20.0, lag: 0.9 }, response = Response.new(Settings {}, 20.0)
    var rng = random.new(seed)
    for _ in 0..600 {
      command = 20.0 - response.motion().speed - response.drag()
      car.advance(command, 100ms)
      response.update(Settings {}, command, 0.1, car.speed + noise * rng.normal())
    }

    response.cautious_lag
  })

  // It starts at 0.84.
  expect lags.sorted()[10] > 0.8 and lags.all(lag => lag > 0.4)
}

test "the greatest push covers the slope, a new command, and the drive left by an old one" {
  slope = each(-0.5, 0.0, 1.0)
  response = learn(Vehicle { speed: 20.0, lag: 0.4, slope }, [1.5, 1.5], 0.0)
  (command, drive) = each((-3.0, 1.5), (2.5, 2.5))
  expect response.greatest_push(command).is_near(drive + slope, 0.1)
}

test "drag that held the vehicle is counted on only after some seconds of moving" {
  var car = Vehicle { lag: 0.4, slope: -0.8 }, response = Response.new(Settings {}, 0.0)
  var moving_for = 0s
  for tick in 0..200 {
    command = if tick < 100 { 0.8 } else { 1.5 }
    car.advance(command, 100ms)
    response.update(Settings {}, command, 0.1, car.speed)
    if car.speed > 0.1 { moving_for += 100ms }

    counted_on = command - response.greatest_push(command)
    if moving_for == 0s { expect counted_on <= 1e-9 }
    if moving_for <= 500ms { expect counted_on < 0.4 }
    if moving_for >= 5s { expect counted_on.is_near(0.8, 0.1) }
  }
}
