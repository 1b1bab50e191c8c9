// Chooses the acceleration for what the route asks of the follower, whatever its leader does.
import ./braking
import ./comfort { Plan }
import ./crest
import ./motion { Motion }
import ./reading { Limit }
import ./settings { Settings }

// What the follower knows about its own vehicle. Times are in seconds.
pub data Own {
  motion: Motion,
  is_at_rest: Bool,
  speed_noise: F64,
  lag: F64,
  cautious_lag: F64,
  reaction: F64,
  drag: F64,
  drag_spread: F64,
  descent: F64,
  // The drag that the stopping distance allows for.
  drag_to_brake_against: F64,
  time_to_find_slope: F64,
  // How far a crest could take it if it were barely moving.
  roll: F64,
  // What its last command reported.
  stopping_distance: F64,
}

// What one reading's limits and stops ask for.
pub data Demand {
  has_taken_optional_stop: Bool = false,
  // The distance to the nearest stop that counts.
  stop: F64? = none,
  // The lowest limit that applies now.
  speed_limit: F64 = F64.infinity(),
  // The most acceleration that the limits allow, and that the stop does.
  for_limits: F64 = F64.infinity(),
  for_stop: F64 = F64.infinity(),
}

// Whether the route calls for braking, beyond what noise does while it holds a limit's speed.
pub fn Demand.is_slowing(self, settings: Settings) -> Bool {
  min(@for_limits, @for_stop) < -0.05 * settings.comfort_braking
}

// Slows a plan down for the stop, if that's the more restrictive. As behind a leader, `following`
// is easier to stay in than to enter.
pub fn Demand.before_stop(self, settings: Settings, plan: Plan, was_cruising: Bool) -> Plan {
  slack = if was_cruising { 0.0 } else { settings.comfort_acceleration / 2.0 }
  is_held = @for_stop < min(plan.acceleration + slack, settings.comfort_acceleration)
  mode = if is_held and plan.mode is :cruising { :following } else { plan.mode }
  Plan { acceleration: min(plan.acceleration, @for_stop), mode }
}

pub fn lowest_limit(limits: [Limit]) -> F64 {
  var lowest = F64.infinity()
  for limit in limits {
    if limit.start <= 0.0 < limit.end { lowest = min(lowest, limit.speed) }
  }

  lowest
}

// The most acceleration that keeps to every limit that applies or lies ahead.
pub fn to_keep(settings: Settings, own: Own, limits: [Limit]) -> F64 {
  margin = crest_gain(settings, own)
  var most = F64.infinity()
  for limit in limits {
    if limit.end <= max(limit.start, 0.0) { continue }

    // However much a crest could add, it still moves.
    speed = max(limit.speed - margin, limit.speed / 2.0)
    var allowed = to_hold(settings, own, speed)
    if limit.start > 0.0 {
      allowed = max(allowed, to_slow(settings, own, speed, limit.start))
    }

    most = min(most, allowed)
  }

  most
}

// The speed that a crest could add before the follower has found the slope and braked against it.
// No limit may cause hard braking, so this leaves out what comfortable braking couldn't hold.
fn crest_gain(settings: Settings, own: Own) -> F64 {
  // The margin is given up only as a descent lasts, or it would speed up just as the road tipped.
  slope = min(own.drag, own.descent + 2.0 * own.drag_spread)
  tip = min(crest.tip(settings, slope), settings.comfort_braking)
  tip * (own.time_to_find_slope + (own.lag + tip / settings.comfort_jerk) / 2.0)
}

// The acceleration that settles at a speed as cruising does. From further above it than noise
// explains, it brakes as firmly as the limit on jerk can undo in time. Allowing for only part of
// the lag gets it there up to a second sooner, and takes it only a little below.
fn to_hold(settings: Settings, own: Own, speed: F64) -> F64 {
  coming = own.motion.speed + own.motion.acceleration * own.lag / 2.0
  error = speed + 2.0 * own.speed_noise - coming
  knee = settings.comfort_jerk * (own.reaction - 0.75 * own.cautious_lag)
  firm = ((2.0 * settings.comfort_jerk * error.abs() + knee * knee).sqrt() - knee).copysign(error)
  min(comfort.to_settle(speed, own.motion.speed, own.reaction), firm)
}

// The acceleration that brings the follower to rest a little short of a line, and keeps it there.
pub fn to_stop(settings: Settings, own: Own, distance: F64) -> F64 {
  short = shortfall(settings, own)
  near = 1.25 * short

  // No slope can be found at rest, and nothing has to be followed, so the brakes stay fully on.
  // They also come fully on before hard braking is needed, as it soon can be after a crest.
  is_waiting = own.is_at_rest and distance <= max(near, settings.standstill_gap)
  if is_waiting or own.stopping_distance > 0.7 * distance {
    return -settings.comfort_braking + min(own.drag, 0.0)
  }

  acceleration = to_slow(settings, own, 0.0, distance - short)
  if distance <= near { min(acceleration, -0.1 * settings.comfort_braking) } else { acceleration }
}

// How far the follower needs in order to stop within the comfort limits, and never set off hard
// braking on the way. Its last command was `command`, and it could be accelerating by `push` until
// that changes.
pub fn comfortable_distance(settings: Settings, own: Own, command: F64, push: F64) -> F64 {
  // Like hard braking, this counts on no help from drag. A steepest descent that would take all of
  // the comfortable braking is left a tenth, but a slope that it's really on isn't.
  for_crest =
    max(settings.comfort_braking - settings.steepest_descent, settings.comfort_braking / 10.0)
  for_noise = min(own.descent, 2.0 * own.drag_spread)
  slope = own.drag + for_noise
  comfortable = min(settings.comfort_braking - slope, for_crest)
  if comfortable <= 0.0 { return F64.infinity() }

  ramp = max(command + settings.comfort_braking, 0.0) / settings.comfort_jerk
  delay = own.cautious_lag + ramp / 2.0
  now = Motion {
    speed: max(own.motion.speed, 0.0) + 2.0 * own.speed_noise,
    acceleration: max(push, -comfortable),
  }

  speed = now.after(delay).speed

  // Hard braking has a reaction time of its own, and comes nearest to being needed at this speed.
  hard = braking.deceleration(settings, own.drag_to_brake_against + for_noise)
  tightest = min(speed, own.reaction / max(1.0 / comfortable - 1.0 / hard, 0.0))
  slowing = (speed * speed - tightest * tightest) / (2.0 * comfortable)
  last = braking.stopping_distance(tightest, 0.0, own.reaction, hard)
  now.distance_in_next(delay) + slowing + last
}

// How far short of a line to aim, so that coming to rest doesn't set off hard braking. That takes
// more on a rise, as the stopping distance counts on no drag at rest.
fn shortfall(settings: Settings, own: Own) -> F64 {
  for_rise = -own.drag * own.reaction * own.reaction
  usual = for_rise.clamp(0.5 * settings.standstill_gap, 0.75 * settings.standstill_gap)
  for_noise = 5.0 * own.speed_noise * own.reaction
  max(usual, max(for_noise, 2.0 * own.roll))
}

// The acceleration that keeps to a curve of gentle braking, which is down to `speed` a little
// before `distance`. Far below that curve, it's more than the follower would ever ask for.
fn to_slow(settings: Settings, own: Own, speed: F64, distance: F64) -> F64 {
  rate = gentle_braking(settings, own)

  // Where it will be once the brakes could have come on that far.
  ramp = max(own.motion.acceleration + rate, 0.0) / settings.comfort_jerk
  delay = own.lag + ramp / 2.0
  coming = own.motion.after(delay).speed
  left = distance - own.motion.distance_in_next(delay)

  // The curve leaves some seconds of travel in hand, which keeps it clear of hard braking.
  tip = crest.tip(settings, own.drag)
  knee = rate * own.reaction * (1.5 + 2.0 * tip / settings.hard_braking)
  allowed = max(knee * knee + speed * speed + 2.0 * rate * left, 0.0).sqrt() - knee
  (allowed - coming) / max(1.0, own.reaction) - rate * coming / (max(allowed, 0.0) + knee)
}

// The braking to plan on. It's half of what the slope leaves of the comfortable braking, as behind
// a leader, and well within what the steepest descent would leave.
fn gentle_braking(settings: Settings, own: Own) -> F64 {
  for_slope = 0.5 * (settings.comfort_braking - own.descent)
  for_crest = 0.75 * (settings.comfort_braking - settings.steepest_descent)
  max(min(for_slope, for_crest), settings.comfort_braking / 10.0)
}
