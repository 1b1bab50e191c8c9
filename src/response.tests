import random
import ../demo/vehicle { Vehicle }

// Applies each command for three seconds, and returns what was learned.
fn learn(start: Vehicle, commands: [F64], noise: F64) -> Response {
  var car = copy start, response = Response.new(Settings {}, car.speed), rng = random.new(1)
  for command in commands {
    for _ in 0..30 {
      car.advance(command, 100ms)
      response.update(Settings {}, command, 0.1, car.speed + noise * rng.normal())
    }
  }

  response
}

const pulses = List.filled_by(20, i => if i % 2 == 0 { 1.0 } else { -1.0 })

test "it learns the lag and the slope from noisy speeds" {
  car = Vehicle { speed: 40.0, lag: each(0.1, 0.4, 0.8, 1.5), slope: each(-0.4, 0.0, 0.3) }
  response = learn(car, pulses, each(0.0, 0.05, 0.2))
  expect response.lag().is_near(car.lag, 0.05 + 0.1 * car.lag)
  expect response.drag().is_near(car.slope, 0.15)
}

test "a steady speed teaches it nothing about the lag" {
  response = learn(Vehicle { speed: 20.0, lag: 1.0 }, List.filled(100, 0.0), 0.05)
  expect response.lag().is_near(0.4, 0.05) and response.cautious_lag > 0.55
}

test "holding the brakes at rest isn't mistaken for a lag or a slope" {
  response = learn(Vehicle { lag: 0.4 }, List.filled(100, -2.0), 0.05)
  expect response.lag().is_near(0.4, 0.05) and response.drag().abs() < 0.05
}

test "it follows a lag that changes" {
  var car = Vehicle { speed: 40.0 }, response = Response.new(Settings {}, 40.0), rng = random.new(1)
  for lag in [0.05, 0.9, 0.3] {
    car.lag = lag
    for tick in 0..300 {
      command = pulses[tick / 30]
      car.advance(command, 100ms)
      response.update(Settings {}, command, 0.1, car.speed + 0.05 * rng.normal())
    }

    expect response.lag().is_near(lag, 0.05 + 0.1 * lag)
  }
}

// There's little evidence here, so one run can mislead by chance, but the runs mustn't lean one
// way.
test "chasing the speed sensor's noise doesn't make the lag look short" {
  noise = each(0.05, 0.2)
  lags = List.filled_by(21, seed => {
    var car = Vehicle { speed: 20.0, lag: 0.9 }, response = Response.new(Settings {}, 20.0)
    var rng = random.new(seed)
    for _ in 0..600 {
      command = 20.0 - response.motion().speed - response.drag()
      car.advance(command, 100ms)
      response.update(Settings {}, command, 0.1, car.speed + noise * rng.normal())
    }

    response.cautious_lag
  })

  // It starts at 0.84.
  expect lags.sorted()[10] > 0.8 and lags.all(lag => lag > 0.4)
}
