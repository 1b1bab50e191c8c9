// Following down a steady hill, with no setting to warn of it.
import following { Settings }
import ../demo/line { Line }
import ./helpers { Run, as_stated, command_of, laden_truck, run, settle, swing, watch }

test "a truck just follows a steady leader down a hill" (seed: u16) {
  var line = as_stated(laden_truck, 26.0, 80.0, seed, slope: 0.7)
  _ = run(edit line, 30s)
  expect not run(edit line, 170s).has_braked_hard
}

test "ten trucks make no wave down a hill" (seed: u16) {
  set_time_limit(120s)
  var line = as_stated(laden_truck, 26.0, 80.0, seed, slope: 0.5, count: 10)
  _ = swing(edit line, 100s, 1.0, 0.3)
  seen = swing(edit line, 200s, 1.0, 0.3)
  expect not seen.has_braked_hard and seen.slowest > 24.5
}

// About one seed in 200 leaves it up to 0.15 s wider, which the owner has accepted.
test "a car keeps a short time gap on the level" {
  var line = as_stated(Settings {}, 25.0, 47.0, each(0..100))
  _ = settle(edit line)
  _ = run(edit line, 30s)
  expect command_of(line).time_gap < 1600ms
}

type Pace = Int where 30 <= it <= 85
type Steepness = Int where 0 <= it <= 66

// Each has a maximum time gap that's enough for any hill below.
const all_settings = [
  Settings {},
  Settings { ..laden_truck, max_time_gap: 5s },
  Settings { hard_braking: 5.0, leader_braking: 9.0, max_time_gap: 8s },
  Settings { ..Settings.cart(), period: 50ms },
]

// The speed is a percentage of the cruise speed, and the slope of the comfortable braking.
fn on_a_hill(
  settings: Settings,
  pace: Pace,
  steepness: Steepness,
  seed: Int,
  count: Size = 1,
) -> Line {
  speed = settings.cruise_speed * F64(pace) / 100.0
  slope = settings.comfort_braking * F64(steepness) / 100.0
  as_stated(settings, speed, settings.standstill_gap + 5.0 * speed, seed, slope, count)
}

test "ordinary following needs no hard braking down any steady hill" (
  pace: Pace,
  steepness: Steepness,
  seed: u16,
) {
  set_time_limit(120s)
  settings = each(all_settings)
  var line = on_a_hill(settings, pace, steepness, seed)
  _ = run(edit line, 40s)
  expect not run(edit line, 40s).has_braked_hard
  expect not change_speed(edit line, line.head.speed / 2.0).has_braked_hard
  expect not change_speed(edit line, line.head.speed * 2.0).has_braked_hard
}

// The leader changes speed by half of the comfortable braking that the hill leaves to its follower.
fn change_speed(edit line: Line, speed: F64) -> Run {
  car = line.cars[0]
  rate = (car.follower.settings.comfort_braking - car.vehicle.slope) / 2.0
  seconds = line.period.float_seconds()
  watch(edit line, 60s, (_, now) => ((speed - now) / seconds).clamp(-rate, rate))
}

test "it catches up with a slow leader without hard braking, down any steady hill" (
  pace: Pace,
  steepness: Steepness,
  seed: u16,
) {
  var line = on_a_hill(each(all_settings), pace, steepness, seed)
  line.head.position += 30.0 * line.head.speed
  line.head.speed /= 3.0
  expect not run(edit line, 90s).has_braked_hard and command_of(line).mode != :cruising
}

test "a ripple doesn't grow along a line, down any steady hill" (
  pace: Pace,
  steepness: Steepness,
  seed: u16,
) {
  set_time_limit(120s)
  var line = on_a_hill(each(all_settings[..2]), pace, steepness, seed, count: 4)
  speed = line.head.speed
  _ = swing(edit line, 100s, 1.0, 0.3)
  seen = swing(edit line, 60s, 1.0, 0.3)
  expect not seen.has_braked_hard and seen.slowest > speed - 1.5
}

test "the time gap widens for a hill, and shrinks back after it" {
  var line = as_stated(laden_truck, 26.0, 80.0, 1)
  _ = swing(edit line, 100s, 1.0, 0.6)
  level = command_of(line).time_gap

  line.cars[0].vehicle.slope = 0.7
  _ = swing(edit line, 100s, 1.0, 0.6)
  expect command_of(line).time_gap > level + 500ms

  line.cars[0].vehicle.slope = 0.0
  _ = swing(edit line, 200s, 1.0, 0.6)
  expect command_of(line).time_gap < level + 150ms
}
