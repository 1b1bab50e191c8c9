import random
import ../demo/vehicle { Vehicle }

// Applies each command for three seconds, and returns what was learned.
fn learn(start: Vehicle, commands: [F64], noise: F64) -> Response {
  var car = copy start, response = Response.new(Settings {}, car.speed), rng = random.new(1)
  for command in commands {
    for _ in 0..30 {
      car.advance(command, 100ms)
      response.update(Settings {}, command, 0.1, car.speed + noise * rng.normal())
    }
  }

  response
}

const pulses = List.filled_by(20, i => if i % 2 == 0 { 1.0 } else { -1.0 })

test "it learns the lag and the slope from noisy speeds" {
  car = Vehicle { speed: 40.0, lag: each(0.1, 0.4, 0.8, 1.5), slope: each(-0.4, 0.0, 0.3) }
  response = learn(car, pulses, each(0.0, 0.05, 0.2))
  expect response.lag().is_near(car.lag, 0.05 + 0.1 * car.lag)
  expect response.drag().is_near(car.slope, 0.15)
}

test "a steady speed teaches it nothing about the lag" {
  response = learn(Vehicle { speed: 20.0, lag: 1.0 }, List.filled(100, 0.0), 0.05)
  expect response.lag().is_near(0.4, 0.05) and response.cautious_lag > 0.55
}

test "holding the brakes at rest isn't mistaken for a lag or a slope" {
  response = learn(Vehicle { lag: 0.4 }, List.filled(100, -2.0), 0.05)
  expect response.lag().is_near(0.4, 0.05) and response.drag().abs() < 0.05
}
