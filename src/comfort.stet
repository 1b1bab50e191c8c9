// Chooses the acceleration for ordinary driving.
import ./braking { deceleration }
import ./crest
import ./motion { Motion }
import ./settings { Settings, first_bad }

pub type Mode =
  // Nothing but a speed limit holds the follower back from its cruise speed.
  | cruising
  // It's keeping the time gap or closing in on it, or it's held back by a stop.
  | following
  // It's dropping back within the comfort limits, as the gap is short or the readings are stale.
  | reopening
  // Its stopping distance exceeds the room, so the comfort limits don't apply.
  | braking_hard

pub data Plan { acceleration: F64, mode: Mode }

// A waiting follower moves off once the gap has opened by this share.
pub const waiting_share = 0.1

// What the follower knows as it decides how to follow. Times are in seconds.
pub data Scene {
  own: Motion,
  is_at_rest: Bool,
  leader: Motion,
  is_leader_parked: Bool,
  gap: F64,
  wanted_gap: F64,
  // The share by which the gap has to exceed the wanted one, for a waiting follower to move off.
  waiting_share: F64 = waiting_share,
  time_gap: F64,
  lag: F64,
  drag: F64,
  descent: F64,
  reaction: F64,
  // The most acceleration that the speed limits allow.
  for_limits: F64 = F64.infinity(),
  // Whether it's closing in or dropping back for a new choice of time gap.
  is_adjusting: Bool = false,
}

// Follows the leader, unless that would mean going faster than cruising does. Each mode is easier
// to stay in than to enter, so that noise doesn't make it flicker.
pub fn behind_leader(settings: Settings, scene: Scene, last_mode: Mode) -> Plan {
  cruise = min(to_cruise(settings, scene.own.speed, scene.reaction), scene.for_limits)
  follow = to_follow(settings, scene)
  short = scene.wanted_gap * if last_mode is :reopening | :braking_hard { 0.95 } else { 0.85 }
  slack = if last_mode is :cruising { 0.0 } else { settings.comfort_acceleration / 2.0 }
  mode: Mode = if scene.gap < short {
    :reopening
  } else if follow > cruise + slack {
    :cruising
  } else {
    :following
  }

  Plan { acceleration: min(cruise, follow), mode }
}

// The acceleration that settles at the cruise speed without overshooting it.
pub fn to_cruise(settings: Settings, speed: F64, reaction: F64) -> F64 {
  to_settle(settings.cruise_speed, speed, reaction)
}

pub fn to_settle(wanted: F64, speed: F64, reaction: F64) -> F64 {
  (wanted - speed) / max(2.0, 4.0 * reaction)
}

// The acceleration that brings the gap to the wanted one.
//
// With exact estimates, the term in `lag` cancels the vehicle's lag. The follower's speed is then
// the leader's, smoothed over one time gap, which can't amplify a ripple.
fn to_follow(settings: Settings, scene: Scene) -> F64 {
  leader = if scene.is_leader_parked {
    Motion { speed: 0.0, acceleration: 0.0 }
  } else {
    scene.leader
  }

  speed_error = leader.speed - scene.own.speed + closing_speed(settings, scene)
  lead = scene.lag * (leader.acceleration - scene.own.acceleration)
  var acceleration = (speed_error + lead) / max(scene.time_gap, scene.reaction)
  if scene.is_adjusting {
    acceleration = min(acceleration, to_adjust(settings, scene, leader.speed, lead))
  }

  // Without the brakes on, noise would ratchet a waiting follower forward. So it moves off only
  // once the gap has opened, and not on an estimate of the leader's speed.
  is_near = scene.gap < (1.0 + scene.waiting_share) * scene.wanted_gap
  has_arrived = (scene.is_leader_parked or scene.is_at_rest) and is_near
  if not has_arrived { return acceleration }

  // The drag can't be checked at rest, so the brakes don't count on any help from it.
  hold = -0.1 * settings.comfort_braking + min(scene.drag, 0.0)

  // Nor can a new slope be found at rest, so they hold against any that it may have stopped on.
  unseen = if scene.is_at_rest { crest.tip(settings, max(scene.drag, 0.0)) } else { 0.0 }
  min(acceleration, hold - unseen)
}

// The most acceleration that stays clear of hard braking, on the way to a newly chosen gap.
fn to_adjust(settings: Settings, scene: Scene, leader_speed: F64, lead: F64) -> F64 {
  error = scene.gap - scene.wanted_gap
  falling_back = leader_speed - scene.own.speed
  if error > 0.0 {
    // Closing in may add no more to the stopping distance than the gap has to spare. That matters
    // at a high speed, or with weak brakes.
    hard = deceleration(settings, scene.descent)
    base = max(leader_speed, 0.0) + hard * scene.reaction
    closing = (base * base + 2.0 * hard * error).sqrt() - base
    return (falling_back + closing + lead) / max(scene.time_gap, scene.reaction)
  }

  // A long time gap answers gently. So one that's still gaining on its leader brakes at least
  // enough to keep the time gap that it has.
  if falling_back >= 0.0 or scene.own.speed <= 0.0 { return F64.infinity() }
  (falling_back + lead) / max(scene.time_gap + error / scene.own.speed, scene.reaction)
}

// How fast to close a gap that's too long, or (if negative) to reopen one that's too short. It's
// proportional to a small error. For a large one, it's a speed that gentle braking can undo in
// time. Downhill, the slope takes its share of the brakes.
fn closing_speed(settings: Settings, scene: Scene) -> F64 {
  error = scene.gap - scene.wanted_gap
  usable = max(settings.comfort_braking - scene.descent, settings.comfort_braking / 10.0)
  braking = if error > 0.0 { 0.5 * usable } else { 0.15 * settings.comfort_braking }
  knee = braking * max(2.5, 3.0 * scene.reaction)
  ((2.0 * braking * error.abs() + knee * knee).sqrt() - knee).copysign(error)
}

// Moves from the previous acceleration toward the wanted one, as far as comfort allows.
pub fn limit(settings: Settings, previous: F64, wanted: F64, elapsed: Duration) -> F64 {
  claim if first_bad(settings) is none and not result.is_nan() {
    -settings.comfort_braking <= result <= settings.comfort_acceleration
  }

  claim if first_bad(settings) is none and previous <= 0.0 and wanted <= 0.0 and elapsed >= 0s {
    result <= 0.0
  }

  spec step = settings.comfort_jerk * elapsed.float_seconds()
  claim if first_bad(settings) is none
      and elapsed >= 0s
      and not wanted.is_nan()
      and -settings.comfort_braking <= previous <= settings.comfort_acceleration {
    previous - step <= result <= previous + step
  }

  low = -settings.comfort_braking
  high = settings.comfort_acceleration
  change = settings.comfort_jerk * elapsed.float_seconds()
  wanted.clamp(previous - change, previous + change).clamp(low, high)
}
