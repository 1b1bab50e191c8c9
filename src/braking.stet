// The times and distances that decide hard braking.
import ./rounding
import ./settings { Settings, first_bad, shortest_lag }

// The seconds until a decision takes effect. After a late step, the next may be as late.
pub fn reaction_time(settings: Settings, elapsed: Duration, lag: F64) -> F64 {
  claim if elapsed > 0s { not (result < 0.0) }

  max(settings.period, elapsed).float_seconds() + max(lag, shortest_lag.float_seconds())
}

// How fast hard braking slows the follower down. A downhill slope takes its share of the brakes,
// whether it's been estimated or may lie ahead, but drag isn't counted on to help. The floor keeps
// distances finite when the estimate is wild.
pub fn deceleration(settings: Settings, drag: F64) -> F64 {
  claim if first_bad(settings) is none {
    result.is_nan()
      or 1e-8
        <= result
        <= settings.hard_braking - settings.steepest_descent
        <= settings.hard_braking
  }

  max(settings.hard_braking - max(drag, settings.steepest_descent), settings.hard_braking / 10.0)
}

// How far the follower goes if it keeps accelerating for its reaction time, and then slows down
// at the rate `braking`. A first-order lag never takes it further than this plain delay does.
pub fn stopping_distance(speed: F64, acceleration: F64, reaction: F64, braking: F64) -> F64 {
  claim if acceleration.is_nan() or braking.is_nan() { result.is_nan() }
  claim if speed >= 0.0 and not (reaction < 0.0) and braking > 0.0 {
    result.is_nan() or result >= speed * speed / (2.0 * braking)
  }

  claim if speed > 0.0 and reaction > 0.0 and braking > 0.0 {
    result.is_nan() or result >= speed * speed / (2.0 * braking) + speed * reaction
  }

  claim if not (reaction < 0.0) and braking > 0.0 { not (result < 0.0) }
  claim is_textbook_stop(result, speed, acceleration, reaction, braking)

  start = max(speed, 0.0)
  gained = max(acceleration, 0.0) * reaction

  // Gaining that speed takes the reaction time, and losing it again takes a little more.
  delay = reaction + gained / braking
  spec slowing = start * start / (2.0 * braking)
  spec mean_speed = start + gained / 2.0
  prove if speed > 0.0 and reaction > 0.0 and braking > 0.0 and not delay.is_nan() {
    delay >= reaction
      and mean_speed >= speed
      and identical(speed * speed / (2.0 * braking), slowing)
  }

  proof rounding.larger_product(speed, mean_speed, reaction, delay)
  proof rounding.larger_sum(
    speed * speed / (2.0 * braking),
    slowing,
    speed * reaction,
    mean_speed * delay,
  )
  start * start / (2.0 * braking) + (start + gained / 2.0) * delay
}

// Whether `distance` is within a millimetre of what the laws of motion give. Outside these ranges,
// rounding could exceed that.
pub spec fn is_textbook_stop(
  distance: F64,
  speed: F64,
  push: F64,
  time: F64,
  braking: F64,
) -> Bool {
  acceleration = max(push, 0.0)
  top_speed = speed + acceleration * time
  textbook =
    speed * time + acceleration * time * time / 2.0 + top_speed * top_speed / (2.0 * braking)
  if 0.0 <= speed <= 1000.0 and push <= 100.0 and 0.0 <= time <= 100.0 and 0.01 <= braking <= 1e6 {
    distance.is_near(textbook, 0.001)
  }
}

// The acceleration whose stopping distance is `distance`, or zero if even that takes it further.
pub fn acceleration_within(speed: F64, distance: F64, reaction: F64, braking: F64) -> F64 {
  spare = max(distance - stopping_distance(speed, 0.0, reaction, braking), 0.0)

  // Gaining some speed adds ((base + gained)² - base²) / (2 × braking) to the distance.
  base = max(speed, 0.0) + braking * reaction / 2.0
  ((base * base + 2.0 * braking * spare).sqrt() - base) / reaction
}

// How far the follower can go, if a leader at this position and speed brakes as hard as it can.
// Half of the standstill gap is kept in reserve.
pub fn room(settings: Settings, position: F64, leader_speed: F64) -> F64 {
  leader_distance = leader_speed * leader_speed.abs() / (2.0 * leader_braking(settings))
  position + leader_distance - settings.standstill_gap / 2.0
}

// The room that's held back once hard braking has begun, so that it doesn't stutter on and off.
pub fn release_reserve(speed: F64) -> F64 { 0.25 * max(speed, 0.0) }

// How far the follower can go before a line that's this far off. A moving one keeps a little in
// reserve for noise. So does one that has braked hard, so that it holds on if it ends up close to
// the line. Otherwise a slope that's too steep for comfortable braking would inch it over.
pub fn room_before(settings: Settings, distance: F64, speed: F64, is_braking_hard: Bool) -> F64 {
  most = settings.standstill_gap / 4.0
  distance - if is_braking_hard { most } else { min(most, release_reserve(speed)) }
}

// How long a leader's hard braking stays hidden in the gap's noise, in seconds. It shows once the
// leader has fallen back by two standard deviations.
pub fn time_to_notice(settings: Settings, gap_noise: F64) -> F64 {
  (4.0 * gap_noise / leader_braking(settings)).sqrt()
}

// How much more time gap it takes to follow a leader that can stop sooner, in seconds. The follower
// slows down at the rate `braking`.
pub fn handicap(settings: Settings, speed: F64, braking: F64) -> F64 {
  max(speed, 0.0) / 2.0 * (1.0 / braking - 1.0 / leader_braking(settings))
}

// If the follower had the better brakes, the two could touch on the way to stops that are apart.
pub fn leader_braking(settings: Settings) -> F64 {
  max(settings.leader_braking, settings.hard_braking)
}

// Weaker brakes need no less distance.
pub proof fn weaker_goes_further(speed: F64, weaker: F64, stronger: F64) {
  claim if 1e-8 <= weaker <= stronger <= 1e6 and speed >= 0.0 {
    speed * speed / (2.0 * stronger) <= speed * speed / (2.0 * weaker)
  }
}

// A leader that's nearer or slower leaves no more room, and nor does holding some back.
pub proof fn less_room(
  settings: Settings,
  position: F64,
  farthest: F64,
  speed: F64,
  fastest: F64,
  reserve: F64,
) {
  require first_bad(settings) is none,
    farthest.is_finite(),
    not (position > farthest),
    not (speed > fastest),
    not (fastest < 0.0),
    reserve >= 0.0

  spec twice = 2.0 * leader_braking(settings)
  spec most = farthest + fastest * fastest / twice - settings.standstill_gap / 2.0
  claim not (room(settings, position, speed) > most)
  claim not (room(settings, position, speed) - reserve > most)

  rounding.larger_product(speed, fastest, speed.abs(), fastest)
  prove not (speed * speed.abs() / twice > fastest * fastest / twice)
  prove not (position + speed * speed.abs() / twice > farthest + speed * speed.abs() / twice)
  prove not (position + speed * speed.abs() / twice > farthest + fastest * fastest / twice)
}

expect deceleration(Settings {}, 1.5) == 6.5
expect deceleration(Settings {}, -1.5) == 8.0
expect deceleration(Settings { steepest_descent: 2.0 }, 1.5) == 6.0
expect deceleration(Settings { steepest_descent: 2.0 }, 3.0) == 5.0
expect deceleration(Settings {}, 99.0) == 0.8
expect stopping_distance(20.0, 0.0, 0.5, 8.0) == 10.0 + 25.0
expect stopping_distance(20.0, -3.0, 0.5, 8.0) == 10.0 + 25.0
expect stopping_distance(18.0, 2.0, 1.0, 8.0) == 19.0 + 25.0
expect acceleration_within(18.0, 19.0 + 25.0, 1.0, 8.0) == 2.0
expect acceleration_within(18.0, 19.0, 1.0, 8.0) == 0.0
expect room(Settings {}, 30.0, 20.0) == 30.0 + 25.0 - 1.0
expect room(Settings {}, 30.0, -4.0) == 30.0 - 1.0 - 1.0
expect room(Settings { leader_braking: 2.0 }, 30.0, 20.0) == 30.0 + 25.0 - 1.0
