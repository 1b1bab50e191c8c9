// The driver chooses the time gap.
import following { Settings }
import ../demo/line { Line }
import ./helpers { Percent, as_stated, choose, command_of, fleet, laden_truck, run, slope_at }

// A vehicle that has followed a leader at 25 m/s for a minute, with this choice.
fn following_at(time_gap: Duration, seed: Int, settings: Settings = Settings {}) -> Line {
  var line = as_stated(settings, 25.0, 2.0 + 25.0 * time_gap.float_seconds(), seed)
  choose(edit line, time_gap)
  expect not run(edit line, 60s).has_braked_hard
  line
}

// Makes a choice, and returns the time gap at that step.
fn press(edit line: Line, time_gap: Duration?) -> Duration {
  choose(edit line, time_gap)
  expect not run(edit line, line.period).has_braked_hard
  command_of(line).time_gap
}

// These figures are promised for 99 runs of 100. Noise takes about one run in 10,000 outside them.
const seeds = List.filled_by(200, i => i)

test "a car starts from its choice, and drops back at once for a longer one" {
  var line = as_stated(Settings {}, 25.0, 52.0, each(seeds))
  expect press(edit line, 2s) == 2s
  before = run(edit line, 60s)
  expect 51.0 <= line.gap(0) <= 56.0

  expect 3s <= press(edit line, 3s) <= 3300ms
  expect command_of(line).mode == :reopening
  after = run(edit line, 60s)
  expect [before, after].all(seen => not seen.has_braked_hard and seen.slowest >= 20.0)
  expect 76.0 <= line.gap(0) <= 81.0
}

test "it closes in at once for a shorter one" {
  var line = following_at(3s, each(seeds))
  expect 2s <= press(edit line, 2s) <= 2300ms
  seen = run(edit line, 60s)
  expect not seen.has_braked_hard and seen.closest >= 48.0 and 51.0 <= line.gap(0) <= 56.0
}

test "giving no choice goes back to the minimum, or what the lag needs" {
  var line = following_at(3s, each(seeds))
  expect 1500ms <= press(edit line, none) <= 2200ms
}

test "a truck keeps more than it chose, as its lag needs that" {
  var line = following_at(4s, each(seeds), laden_truck)
  for _ in 0..=1200 { expect 1700ms <= press(edit line, 1500ms) <= 3200ms }
}

test "noisy gaps widen the time gap from the choice, and gradually" {
  var line = following_at(3s, each(seeds))
  line.sensors.gap_noise *= 5.0
  for _ in 0..600 {
    last = command_of(line).time_gap
    _ = run(edit line, 100ms)
    expect command_of(line).time_gap <= last + 10ms
  }

  expect 3200ms <= command_of(line).time_gap <= 4s
}

test "it stops for a leader that brakes hard at any moment while it closes in" (seed: u16) {
  set_time_limit(120s)
  var line = following_at(3s, seed)
  choose(edit line, 1500ms)
  for _ in 0..=20 {
    var braking = copy line
    seen = run(edit braking, 30s, -8.0)
    expect seen.closest >= 0.5 and seen.slowest == 0.0
    _ = run(edit line, 1s)
  }
}

test "choosing the minimum is never choosing" (seed: u16) {
  var chooser = as_stated(Settings {}, 25.0, 52.0, seed)
  var other = copy chooser
  for _ in 0..600 {
    _ = press(edit chooser, 1500ms)
    _ = press(edit other, none)
    expect command_of(chooser) == command_of(other)
  }
}

// A car that has chosen 3 s, and whose readings have just gone stale.
fn blinded() -> Line {
  var line = following_at(3s, 1)
  line.sensors.loss = 1.0
  _ = run(edit line, 600ms)
  expect command_of(line).is_stale
  line
}

test "while readings are stale, a longer choice still counts at once" {
  var line = blinded()
  expect press(edit line, 4s) == 4s
}

test "a shorter one waits for the first fresh step, and counts at once just that one time" {
  var line = blinded()
  held = command_of(line).time_gap
  for _ in 0..each(1, 3) { expect press(edit line, 2s) == held }

  // The silence still widens it, and is forgotten gradually.
  line.sensors.loss = 0.0
  fresh = press(edit line, 2s)
  expect 2500ms < fresh < 2950ms
  line.head_id += 1
  expect press(edit line, 2s) == fresh - 2ms
}

test "a long silence widens the time gap while a shorter choice waits" {
  var line = blinded()
  held = press(edit line, 2s)
  _ = run(edit line, 1500ms)
  expect command_of(line).time_gap > held + 50ms
}

test "a longer choice doesn't shorten the time gap even then, and nor is the shorter one lost" {
  var line = blinded()
  held = press(edit line, 1500ms)
  line.sensors.loss = 0.0
  expect press(edit line, 2s) == held
  expect press(edit line, 2s) < 2800ms
}

type Pace = Int where 10 <= it <= 95

// A choice, as a percentage of the way from the minimum to the maximum, and how long it's kept.
data Press { length: Percent, tenths: Percent }

fn time_gap_of(choice: Press, line: Line) -> Duration {
  Settings { min_time_gap, max_time_gap, .. } = line.cars[0].follower.settings
  min_time_gap + (max_time_gap - min_time_gap) * choice.length / 100
}

// A vehicle that has just chosen its maximum of 10 s, and is that far behind a steady leader.
fn far_behind(settings: Settings, pace: Pace, tilt: Percent, seed: Int) -> Line {
  speed = settings.cruise_speed * F64(pace) / 100.0
  gap = settings.standstill_gap + 10.0 * speed
  slope = slope_at(settings, tilt)
  var line = as_stated(Settings { ..settings, max_time_gap: 10s }, speed, gap, seed, slope)
  _ = press(edit line, 10s)
  line
}

test "behind a steady leader, no series of choices sets off hard braking" (
  presses: [Press; 4],
  pace: Pace,
  tilt: Percent,
  seed: u16,
) {
  set_time_limit(120s)
  var line = far_behind(each(fleet), pace, tilt, seed)
  _ = run(edit line, 20s)
  for choice in presses {
    _ = press(edit line, time_gap_of(choice, line))
    expect not run(edit line, choice.tenths * 100ms + 500ms).has_braked_hard
  }

  _ = press(edit line, none)
  expect not run(edit line, 60s).has_braked_hard
}

// Closing in as fast as it does on a new leader, this truck ran out of room.
test "nor does closing in at a high speed, with a truck's brakes" {
  settings = Settings { ..laden_truck, cruise_speed: 50.0, max_time_gap: 10s }
  var line = as_stated(settings, 38.0, 382.0, each(0..20))
  _ = press(edit line, 10s)
  _ = run(edit line, 30s)
  _ = press(edit line, none)
  expect not run(edit line, 90s).has_braked_hard
  expect line.gap(0).is_near(2.0 + 38.0 * command_of(line).time_gap.float_seconds(), 3.0)
}

test "nor does a far longer choice, at any moment while it draws up to a slow or parked leader" {
  var line = as_stated(Settings { max_time_gap: 20s }, 25.0, 300.0, each(0..3))
  line.head.speed = each(0.0, 2.0)
  for _ in 0..25 {
    _ = run(edit line, 1s)
    var pressed = copy line
    _ = press(edit pressed, 20s)
    expect not run(edit pressed, 60s).has_braked_hard
  }
}

test "behind a steady leader, no series of choices counts as amplifying a ripple" (
  presses: [Press; 4],
  pace: Pace,
  tilt: Percent,
  seed: u16,
) {
  set_time_limit(120s)
  expect_no_amplifying(far_behind(each(fleet), pace, tilt, seed), presses)
}

test "nor does a crawling cart's noisy speed, or its fourth choice in a few seconds" {
  (seed, choices) =
    each((3, [(0, 2), (1, 0), (8, 46), (0, 0)]), (0, [(0, 0), (24, 16), (98, 83), (4, 0)]))
  presses = choices.map(((length, tenths)) => Press { length, tenths })
  line = far_behind(Settings { ..Settings.cart(), period: 50ms }, 10, 0, seed)
  expect_no_amplifying(line, presses)
}

fn expect_no_amplifying(take line: Line, presses: [Press]) {
  // Starting on an unknown slope is a swing of its own, which has to fade first.
  _ = run(edit line, 80s)
  for i, choice in presses {
    choose(edit line, time_gap_of(choice, line))
    duration = if i == presses.size - 1 { 60s } else { choice.tenths * 100ms + 500ms }
    for _ in 0..duration / line.period {
      line.advance(0.0)
      expect (line.cars[0].follower.leader_estimate()?.ripple_gain else 0.0) < 1.0
    }
  }
}
