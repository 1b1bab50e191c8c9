// Chooses the time gap. By itself it widens promptly and shrinks slowly, but it answers the
// driver's choice at once.
import ./braking
import ./settings { Settings }

// The time gap that the driver has chosen, and how that changes the follower's at this step.
pub data Choice {
  time_gap: Duration,
  change: Change = :same,
  // Whether a shorter choice came while the readings were stale, and has yet to take effect.
  is_waiting: Bool = false,
  // Whether the follower has yet to reach its gap, since the choice last changed.
  is_adjusting: Bool = false,
}

pub type Change = same | longer | shorter

pub fn Choice.next(self, time_gap: Duration, is_stale: Bool) -> Choice {
  if time_gap > @time_gap {
    return Choice { ..self, time_gap, change: :longer, is_adjusting: true }
  }

  if time_gap < @time_gap or (@is_waiting and not is_stale) {
    return Choice { time_gap, change: :shorter, is_waiting: is_stale, is_adjusting: true }
  }

  Choice { ..self, change: :same }
}

// What the time gap has to allow for. Times are in seconds.
pub data Conditions {
  chosen: F64,
  speed: F64,
  reaction: F64,
  // The push of a downhill slope, in m/s².
  descent: F64,
  // How much a crest could add to the follower's acceleration, in m/s².
  tip: F64,
  gap_noise: F64,
  speed_noise: F64,
  // The greatest age that the leader's gap has had lately.
  silence: F64,
  ripple_margin: F64,
}

// Noise is poor once it's this many times what the settings expect. Its estimate wavers by less.
const poor_noise = 1.5

// A change in the time gap is a change in speed: widening by 1/10 of the time that passes means
// driving a tenth slower than the leader.
const widening_divisor = 10
const shrinking_divisor = 50

// The time gap that suits the conditions, in seconds.
pub fn wanted(settings: Settings, conditions: Conditions) -> F64 {
  // Any closer than this, and ordinary driving would set off hard braking. Behind a leader that's
  // slowing down, the follower is the faster of the two, which uses up a share of the time gap.
  usual_notice = braking.time_to_notice(settings, poor_noise * settings.gap_noise)
  deceleration = braking.deceleration(settings, conditions.descent)
  handicap = braking.handicap(settings, conditions.speed, deceleration)

  // What a crest adds to the speed during the reaction time takes time to lose again.
  delay = conditions.reaction * (1.0 + conditions.tip / deceleration)
  needed = delay + 1.5 * usual_notice + handicap
  least = needed / (1.0 - 0.7 * settings.comfort_braking / settings.hard_braking)

  // A low limit on jerk delays every response beyond the reaction time, and a follower that's
  // closer than that makes waves. Without the extra quarter, long lines of quick cars still did.
  ramp = conditions.reaction + 1.25 * settings.comfort_acceleration / settings.comfort_jerk

  late_notice = max(0.0, braking.time_to_notice(settings, conditions.gap_noise) - usual_notice)
  speed_doubt = 3.0 * max(0.0, conditions.speed_noise - poor_noise * settings.speed_noise)
  poorness = 2.0 * late_notice + speed_doubt / settings.hard_braking + conditions.silence
  max(conditions.chosen, max(least, ramp)) + poorness + conditions.ripple_margin
}

// The gap to leave. At rest no time gap can make up for noise, or for how far a crest could `roll`
// a crawling follower. If the standstill gap isn't enough for those, it grows instead.
pub fn distance(
  settings: Settings,
  time_gap: Duration,
  speed: F64,
  gap_noise: F64,
  roll: F64,
) -> F64 {
  for_noise = settings.standstill_gap / 2.0 + 6.0 * gap_noise
  for_crest = settings.standstill_gap / 4.0 + 2.0 * roll
  at_rest = max(settings.standstill_gap, max(for_noise, for_crest))
  at_rest + time_gap.float_seconds() * max(speed, 0.0)
}

// The nearest time gap that the settings and the driver's choice allow.
pub fn allowed(settings: Settings, chosen: Duration, seconds: F64) -> Duration {
  require chosen <= settings.max_time_gap

  // If that's too long for a Duration, or NaN, the widest time gap is the safe one.
  time_gap = Duration.from_float_seconds(seconds) else settings.max_time_gap
  time_gap.clamp(chosen, settings.max_time_gap)
}

// Moves the time gap toward its target. A new choice takes it all the way, but only in the
// direction that the driver asked for.
pub fn adapt(
  current: Duration,
  target: Duration,
  elapsed: Duration,
  is_stale: Bool,
  change: Change,
) -> Duration {
  if is_stale and target < current { return current }
  match change {
    :longer => max(current, target)
    :shorter => min(current, target)
    :same if target >= current => min(target, current + elapsed / widening_divisor)
    :same => max(target, current - elapsed / shrinking_divisor)
  }
}

test adapt {
  1s, 2s, 1s, false, :same    => 1100ms
  1s, 2s, 1s, true, :same     => 1100ms
  1s, 2s, 99s, false, :same   => 2s
  2s, 1s, 1s, false, :same    => 1980ms
  2s, 1s, 1s, true, :same     => 2s
  2s, 1s, 99s, false, :same   => 1s
  1s, 2s, 1s, false, :longer  => 2s
  1s, 2s, 1s, true, :longer   => 2s
  2s, 1s, 1s, false, :longer  => 2s
  2s, 1s, 1s, false, :shorter => 1s
  2s, 1s, 1s, true, :shorter  => 2s
  1s, 2s, 1s, false, :shorter => 1s
}

expect allowed(Settings {}, 2s, F64.nan()) == 4s and allowed(Settings {}, 2s, 1e30) == 4s
expect allowed(Settings {}, 2s, 1.9) == 2s
