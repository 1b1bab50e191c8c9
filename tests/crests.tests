// Following on a road that may tip down as far as `steepest_descent`.
import following { Settings }
import ../demo/line { Line }
import ./helpers { as_stated, laden_truck, run, settle }

test "a truck stops short of a leader that brakes as the road tips down" (seed: u16) {
  var line = as_stated(Settings { ..laden_truck, steepest_descent: 1.0 }, 22.0, 90.0, seed)
  _ = settle(edit line)
  line.cars[0].vehicle.slope = 1.0
  expect run(edit line, 30s, -4.0).closest >= 0.5
}

// Seed 16 and the last three have a very noisy second gap. About one seed in 5,000, such as 5258,
// does brake hard for one step, which the owner has accepted.
test "that truck settles without braking hard" {
  seed = each(List.filled_by(200, i => i) + [2981, 2992, 5743])
  var line = as_stated(Settings { ..laden_truck, steepest_descent: 1.0 }, 22.0, 90.0, seed)
  expect not settle(edit line).has_braked_hard
}

test "a car stops short of one that brakes at the top of a rise" (seed: u16) {
  var line = as_stated(Settings { steepest_descent: 1.5 }, 28.0, 80.0, seed, slope: -0.9)
  expect not settle(edit line).has_braked_hard
  line.cars[0].vehicle.slope = 1.5
  expect run(edit line, 30s, -8.0).closest >= 0.5
}

test "a car that allows for a crest still moves off, and stops at its standstill gap" (seed: u16) {
  var line = as_stated(Settings { steepest_descent: 1.5 }, 0.0, 2.0, seed)
  expect not run(edit line, 5s).has_braked_hard
  start = line.cars[0].vehicle.position
  expect not run(edit line, 6s, 0.5).has_braked_hard
  expect line.cars[0].vehicle.position - start >= 0.2
  expect not run(edit line, 54s, 0.5, 10.0).has_braked_hard
  expect not run(edit line, 40s, -1.0).has_braked_hard

  // Noise can still nudge a follower that has stopped, so this looks for a stop at any step.
  waiting = run(edit line, 30s)
  expect waiting.slowest == 0.0 and not waiting.has_braked_hard
  expect waiting.closest >= 1.5 and waiting.farthest <= 2.5
}

type Percent = Int where 0 <= it <= 100
type Tenths = Int where 0 <= it <= 80

const all_settings = [
  Settings {},
  laden_truck,
  Settings { period: 500ms },
  Settings { min_time_gap: 100ms, lag: 0s },
  Settings { ..Settings.cart(), period: 50ms },
]

fn allowing_for(settings: Settings, steepness: Percent) -> Settings {
  Settings { ..settings, steepest_descent: settings.hard_braking * F64(steepness) / 200.0 }
}

// From 0, which is the steepest rise that a follower is sure to climb, to its steepest descent.
fn slope_at(settings: Settings, tilt: Percent) -> F64 {
  rise = -0.6 * settings.comfort_acceleration
  rise + (settings.steepest_descent - rise) * F64(tilt) / 100.0
}

// A follower that has had 40 s to take up its place on a rise, or on the level.
fn under_way(settings: Settings, pace: Percent, rise: Percent, seed: Int) -> Line {
  speed = settings.cruise_speed * F64(pace) / 110.0
  slope = slope_at(settings, 0) * F64(rise) / 100.0
  var line = as_stated(settings, speed, 5.0 * (settings.standstill_gap + speed), seed, slope)
  _ = run(edit line, 40s)
  line
}

// A stretch of road, and how hard the leader drives along it, from easing off to speeding up.
data Stretch { tilt: Percent, effort: Percent, length: Tenths }
type Road = List<Stretch> where it.size <= 8

test "it doesn't run into a leader that slams on its brakes, however the road tips" (
  steepness: Percent,
  pace: Percent,
  rise: Percent,
  road: Road,
  head_start: Tenths,
  seed: u16,
) {
  set_time_limit(120s)
  settings = allowing_for(each(all_settings), steepness)
  least = settings.standstill_gap / 4.0
  var line = under_way(settings, pace, rise, seed)
  for stretch in road {
    line.cars[0].vehicle.slope = slope_at(settings, stretch.tilt)
    acceleration = settings.comfort_acceleration * F64(stretch.effort - 50) / 50.0
    seen = run(edit line, stretch.length * 100ms, acceleration, settings.cruise_speed)
    expect seen.closest >= least
  }

  expect run(edit line, head_start * 50ms, -settings.leader_braking).closest >= least
  line.cars[0].vehicle.slope = settings.steepest_descent
  expect run(edit line, 40s, -settings.leader_braking).closest >= least
}

test "allowing for a crest, it holds its leader's speed, and follows it without hard braking" (
  steepness: Percent,
  pace: Percent,
  rise: Percent,
  seed: u16,
) {
  set_time_limit(120s)
  settings = Settings { ..allowing_for(each(all_settings), steepness), max_time_gap: 15s }
  var line = under_way(settings, 30 + pace / 2, rise, seed)
  speed = line.head.speed
  _ = run(edit line, 100s)
  expect not run(edit line, 20s).has_braked_hard
  expect line.cars[0].vehicle.speed.is_near(speed, 0.15 * speed)

  braking = 0.6 * settings.comfort_braking
  slowing = Duration.from_float_seconds(speed / 2.0 / braking) else panic("it's seconds")
  expect not run(edit line, slowing, -braking).has_braked_hard
  expect not run(edit line, 30s, settings.comfort_acceleration / 3.0, speed).has_braked_hard
}

test "allowing for a crest, it holds its cruise speed on a clear road" {
  var line = as_stated(Settings { steepest_descent: 4.0 }, 0.0, 1e5, 1, slope: each(-0.5, 0.0, 1.0))
  _ = run(edit line, 60s)
  expect line.cars[0].vehicle.speed.is_near(30.0, 0.1)
}

test "a waiting follower holds its brakes against a slope that it hasn't found" {
  var line = as_stated(Settings { steepest_descent: 1.5 }, 0.0, 2.0, each(0..10))
  _ = run(edit line, 5s)
  line.cars[0].vehicle.slope = 1.5
  expect run(edit line, 60s).closest > 1.8
}

test "it stops calmly for the steepest crests too, and further back only if one could roll it far" {
  (usual, least, most) = each((Settings {}, 2.0, 2.8), (Settings { period: 500ms }, 5.0, 10.0))
  var line = as_stated(Settings { ..usual, steepest_descent: 4.0 }, 0.0, 2.0, each(0..10))
  for (duration, acceleration) in [(5s, 0.0), (60s, 0.5), (60s, -1.0)] {
    expect not run(edit line, duration, acceleration, 8.0).has_braked_hard
  }

  expect least < line.gap(0) < most
}

test "a follower that was held fast stops in time, even if it's freed onto its steepest descent" {
  settings = Settings { ..laden_truck, steepest_descent: 2.0 }
  var line = as_stated(settings, 0.0, each(4.0, 6.0, 8.0, 10.0), each(0..5))
  line.cars[0].vehicle.slope = -1e6
  _ = run(edit line, 20s)
  line.cars[0].vehicle.slope = settings.steepest_descent
  expect run(edit line, 20s).closest >= 0.5
}
