import ../demo/vehicle { Vehicle }
import ./braking

test "what a crawl saves never leaves the stopping distance short of the true one" {
  settings = Settings { steepest_descent: each(0.5, 2.0, 4.0) }
  slope = settings.steepest_descent
  (lag, wait) = each((1.0, 10ms), (1.0, 300ms), (0.5, 100ms), (0.4, 500ms), (0.1, 1s))
  speed = each(0.01, 0.3, 1.0, 3.0)
  drive = each(-2.0, 0.0, 1.0, 3.0)

  var vehicle = Vehicle { speed, lag, drive, slope }
  vehicle.advance(drive, wait)
  vehicle.advance(-8.0, 10ms)
  while vehicle.speed > 0.0 { vehicle.advance(-8.0, 10ms) }

  reaction = lag + wait.float_seconds()
  planned = push(settings, drive, slope, speed, reaction, lag)
  expect braking.stopping_distance(speed, planned, reaction, 8.0 - slope) >= vehicle.position
}
