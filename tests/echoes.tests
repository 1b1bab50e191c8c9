// False echoes, each of which comes between two true gaps.
import following { Follower, Gap, Reading, Settings }
import ../demo/line { Echo, Echoes, Line }
import ./helpers { Pace, Percent, as_stated, command_of, laden_truck, run, vehicle_of }

test "it stops short of a braking leader, though every second or third gap reads 200 m" {
  settings = each(laden_truck, Settings {})
  var line = as_stated(settings, 20.0, 50.0, each(0..100))
  _ = run(edit line, 60s)
  line.sensors.echoes = Echoes { interval: each(2, 3), echo: :reads(200.0) }
  expect run(edit line, 7s).closest >= 0.5
  expect run(edit line, 30s, -settings.leader_braking).closest >= 0.5
}

test "a car comes to rest just behind its leader, though every twentieth gap is wild" {
  var line = as_stated(Settings {}, 25.0, 45.0, each(0..100))
  _ = run(edit line, 10s)
  line.sensors.echoes = Echoes { interval: 20, echo: each(Echo.off_by(100.0), Echo.reads(5.0)) }
  _ = run(edit line, 110s)
  _ = run(edit line, 180s, -2.0)
  expect vehicle_of(line).speed == 0.0 and 1.0 <= line.gap(0) <= 5.0
}

const all_settings = [Settings {}, laden_truck, Settings { period: 20ms }, Settings.cart()]

type Interval = Int where 2 <= it <= 20

// In halves of the standstill gap, which are metres for a car.
type Extent = Int where 1 <= it <= 200

// A follower that has been following for 20 s, and whose sensor now begins to echo.
fn echoing(settings: Settings, pace: Pace, interval: Interval, echo: Echo, seed: Int) -> Line {
  speed = settings.cruise_speed * F64(pace) / 110.0
  var line = as_stated(settings, speed, settings.standstill_gap + 2.5 * speed, seed)
  _ = run(edit line, 20s)
  line.sensors.echoes = Echoes { interval, echo }
  line
}

test "no echoes make it run into its leader, however near or far they are, and however frequent" (
  pace: Pace,
  interval: Interval,
  size: Extent,
  efforts: [Percent; 3],
  seed: u16,
) {
  set_time_limit(120s)
  settings = each(all_settings)
  error = settings.standstill_gap / 2.0 * F64(size) * each(1.0, 0.1, -0.1)
  var line = echoing(settings, pace, interval, :off_by(error), seed)
  least = settings.standstill_gap / 4.0
  for effort in efforts {
    acceleration = settings.comfort_acceleration * F64(effort - 50) / 50.0
    expect run(edit line, 3s, acceleration, settings.cruise_speed).closest >= least
  }

  expect run(edit line, 20s, -settings.leader_braking).closest >= least
}

test "no wild gaps widen the gap at rest, unless they're near enough for hard braking" (
  pace: Pace,
  interval: Interval,
  size: Extent,
  seed: u16,
) {
  settings = each(all_settings)
  error = settings.standstill_gap / 2.0 * F64(size + 2)
  var line = echoing(settings, pace, interval, :off_by(error), seed)
  _ = run(edit line, 20s)
  _ = run(edit line, 60s, -settings.comfort_braking / 2.0)
  expect line.gap(0) <= 1.25 * settings.standstill_gap
}

test "a wild gap leaves no more room than a lost one, then or later" (pace: Pace, size: Extent) {
  (period, least) = each((100ms, 2.0), (1s, 20.0))
  var echoed = Follower.new(Settings { period, stale_after: 3s })
  var lost = copy echoed
  speed = 0.3 * F64(pace)
  wild = Gap { leader: 1, distance: 300.0 + (least + F64(size)) * each(1.0, -1.0) }
  for tick in 0..40 {
    reading = Reading { time: tick * period, speed, ahead: :gap(Gap { ..wild, distance: 300.0 }) }
    is_wild = tick >= 20 and tick % 3 == 0
    room =
      echoed.step(if is_wild { Reading { ..reading, ahead: :gap(wild) } } else { reading }).room
    expect room
      <= lost.step(if is_wild { Reading { ..reading, ahead: :unknown } } else { reading }).room
        + 0.1
  }
}

test "a sensor that's really noisier still widens the time gap, even if its gaps all seem wild" {
  var line = as_stated(Settings {}, 20.0, 40.0, each(0..10))
  _ = run(edit line, 20s)
  line.sensors.gap_noise = each(1.0, 5.0, 20.0)
  _ = run(edit line, 20s)
  expect command_of(line).time_gap > 2s
}

// Once the true gap has passed through the echo, neither fits better than the other.
test "it stops for a leader that has drawn away past a fixed echo at every second gap" {
  var line = as_stated(Settings {}, 15.0, 26.0, each(0..20))
  _ = run(edit line, 30s)
  line.sensors.echoes = Echoes { interval: 2, echo: :reads(each(26.0, 28.0, 30.0)) }
  _ = run(edit line, 8s, each(0.5, 1.5))
  expect run(edit line, 30s, -8.0).closest >= 0.5
}
