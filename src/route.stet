// Chooses the acceleration for what the route asks of the follower, whatever its leader does.
import ./comfort { Plan }
import ./crest
import ./motion { Motion }
import ./settings { Settings }

// What the follower knows about its own vehicle. Times are in seconds.
pub data Own {
  motion: Motion,
  is_at_rest: Bool,
  speed_noise: F64,
  lag: F64,
  reaction: F64,
  drag: F64,
  descent: F64,
  // How far a crest could take it if it were barely moving.
  roll: F64,
}

// What one reading's stops ask for.
pub data Demand {
  // The distance to the stop.
  stop: F64? = none,
  // The most acceleration that it allows.
  for_stop: F64 = F64.infinity(),
}

// Slows a plan down for the stop, if that's the more restrictive. As behind a leader, `following`
// is easier to stay in than to enter.
pub fn Demand.before_stop(self, settings: Settings, plan: Plan, was_cruising: Bool) -> Plan {
  slack = if was_cruising { 0.0 } else { settings.comfort_acceleration / 2.0 }
  is_held = @for_stop < min(plan.acceleration + slack, settings.comfort_acceleration)
  mode = if is_held and plan.mode is :cruising { :following } else { plan.mode }
  Plan { acceleration: min(plan.acceleration, @for_stop), mode }
}

// The acceleration that brings the follower to rest a little short of a line, and keeps it there.
pub fn to_stop(settings: Settings, own: Own, distance: F64) -> F64 {
  short = shortfall(settings, own)
  near = 1.25 * short

  // No slope can be found at rest, and nothing has to be followed, so the brakes stay fully on.
  if own.is_at_rest and distance <= max(near, settings.standstill_gap) {
    return -settings.comfort_braking + min(own.drag, 0.0)
  }

  acceleration = to_slow(settings, own, 0.0, distance - short)
  if distance <= near { min(acceleration, -0.1 * settings.comfort_braking) } else { acceleration }
}

// How far short of a line to aim, so that coming to rest doesn't set off hard braking. That takes
// more on a rise, as the stopping distance counts on no drag at rest.
fn shortfall(settings: Settings, own: Own) -> F64 {
  for_rise = -own.drag * own.reaction * own.reaction
  usual = for_rise.clamp(0.5 * settings.standstill_gap, 0.75 * settings.standstill_gap)
  for_noise = 5.0 * own.speed_noise * own.reaction
  max(usual, max(for_noise, 2.0 * own.roll))
}

// The acceleration that keeps to a curve of gentle braking, which is down to `speed` a little
// before `distance`. Far below that curve, it's more than the follower would ever ask for.
fn to_slow(settings: Settings, own: Own, speed: F64, distance: F64) -> F64 {
  braking = gentle_braking(settings, own)

  // Where it will be once the brakes could have come on that far.
  ramp = max(own.motion.acceleration + braking, 0.0) / settings.comfort_jerk
  delay = own.lag + ramp / 2.0
  coming = own.motion.after(delay).speed
  left = distance - own.motion.distance_in_next(delay)

  // The curve leaves some seconds of travel in hand, which keeps it clear of hard braking.
  tip = crest.tip(settings, own.drag)
  knee = braking * own.reaction * (1.5 + 2.0 * tip / settings.hard_braking)
  allowed = max(knee * knee + speed * speed + 2.0 * braking * left, 0.0).sqrt() - knee
  (allowed - coming) / max(1.0, own.reaction) - braking * coming / (max(allowed, 0.0) + knee)
}

// The braking to plan on. It's half of what the slope leaves of the comfortable braking, as behind
// a leader, and well within what the steepest descent would leave.
fn gentle_braking(settings: Settings, own: Own) -> F64 {
  for_slope = 0.5 * (settings.comfort_braking - own.descent)
  for_crest = 0.75 * (settings.comfort_braking - settings.steepest_descent)
  max(min(for_slope, for_crest), settings.comfort_braking / 10.0)
}
