// Another vehicle takes the leader's place, and the gap sensor reports more than ten times a
// second.
import following { Settings }
import random
import ../demo/line { Line }
import ./helpers { as_stated, run, settle }

fn settled_car(settings: Settings, seed: Int) -> Line {
  var line = as_stated(settings, 25.0, 47.0, seed)
  _ = settle(edit line)
  line
}

fn pull_in(edit line: Line, gap: F64, speed: F64) {
  line.head_id += 1
  line.head.position = line.cars[0].vehicle.position + gap
  line.head.speed = speed
}

// In how many of a hundred runs a car brakes hard, when a vehicle at its own speed pulls in.
fn hard_brakings(start: Line, gap: F64) -> Int {
  var count = 0
  for seed in 0..100 {
    var line = copy start
    line.rng = random.new(seed + 100_000)
    pull_in(edit line, gap, 25.0)
    if run(edit line, 3s).has_braked_hard { count += 1 }
  }

  count
}

test "a quick sensor seldom brakes hard at a harmless lane change" {
  line = settled_car(Settings { period: each(10ms, 20ms) }, each(0..5))
  expect hard_brakings(line, 32.0) <= 5
}

test "with a quick sensor, it stops for a parked vehicle that's suddenly revealed" (seed: u16) {
  set_time_limit(120s)
  var line = settled_car(Settings { period: each(10ms, 20ms) }, seed)
  pull_in(edit line, 60.0, 0.0)
  expect run(edit line, 15s).closest > 0.5
}
