import following { Settings }
import random
import ../demo/line { Line, Sensors }
import ../demo/vehicle { Vehicle }
import ./helpers { run }

fn waiting_carts(lag: F64, seed: Int) -> Line {
  var line = Line.new(Settings.cart(), Vehicle { lag }, 3, 0.15)
  line.sensors = Sensors { gap_noise: 0.005, speed_noise: 0.01, loss: 0.05 }
  line.rng = random.new(seed)
  line
}

test "a waiting cart isn't moved by rough first estimates of the leader's speed or the drag" {
  var line = waiting_carts(0.05, each(11, 196, 383))
  seen = run(edit line, 2s)
  expect seen.closest > 0.14 and not seen.modes.has(:braking_hard)
}

test "carts move off, follow, and survive a sudden stop" (seed: u16) {
  var line = waiting_carts(each(0.05, 0.15), seed)
  for (duration, acceleration) in [(2s, 0.0), (2s, 0.4), (15s, 0.0)] {
    seen = run(edit line, duration, acceleration)
    expect seen.closest > 0.13 and not seen.modes.has(:braking_hard)
  }

  expect line.cars.all(car => car.vehicle.speed.is_near(0.8, 0.06))
  expect 0.75 < line.gap(0) < 1.0
  expect run(edit line, 10s, -2.0).closest > 0.075
}
