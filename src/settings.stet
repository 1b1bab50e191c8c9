// What a follower is told about its vehicle.

// The defaults suit a car. Distances are in metres, speeds in m/s and accelerations in m/s².
// Braking rates are positive.
pub data Settings {
  // The speed to hold when nothing is in the way.
  cruise_speed: F64 = 30.0,
  // The gap to leave at rest. The time gap adds to it.
  standstill_gap: F64 = 2.0,
  min_time_gap: Duration = 1500ms,
  max_time_gap: Duration = 4s,
  comfort_acceleration: F64 = 1.5,
  comfort_braking: F64 = 3.0,
  // How fast the acceleration may change, in m/s³.
  comfort_jerk: F64 = 4.0,
  // The braking that this vehicle can always deliver on the level.
  hard_braking: F64 = 8.0,
  // The hardest that any leader can brake. It's taken to be at least hard_braking.
  leader_braking: F64 = 8.0,
  // The most that a slope ever pushes this vehicle forward, up to half of hard_braking. A 10% hill
  // gives about 1. With 0, the follower allows only for the slope that it has estimated.
  steepest_descent: F64 = 0.0,
  // The time between steps.
  period: Duration = 100ms,
  // Readings that are older than this are stale.
  stale_after: Duration = 500ms,
  // How long the vehicle takes to respond to a command. Its brakes should be no slower than this,
  // as the follower may have had no chance to learn that they are.
  lag: Duration = 400ms,
  // The standard deviations of the two sensors' errors, when they're working well.
  gap_noise: F64 = 0.1,
  speed_noise: F64 = 0.05,
}

// A starting point for a small cart on a track, with a range sensor that's good to 5 mm.
pub fn Settings.cart() -> Settings {
  Settings {
    cruise_speed: 1.0,
    standstill_gap: 0.15,
    min_time_gap: 800ms,
    comfort_acceleration: 0.5,
    comfort_braking: 0.7,
    comfort_jerk: 3.0,
    hard_braking: 2.0,
    leader_braking: 2.0,
    period: 20ms,
    stale_after: 200ms,
    lag: 100ms,
    gap_noise: 0.005,
    speed_noise: 0.01,
  }
}

// No vehicle comes near these, and they keep products and quotients from overflowing.
pub const largest = 1e6
const smallest = 1e-6

// The lags that can be estimated.
pub const shortest_lag = 10ms
pub const longest_lag = 5s

// Names a setting that's out of range, or that contradicts another.
pub data BadSetting { name: Text }

pub BadSetting is Shown {
  fn text(self) -> Text { "the setting {@name} is out of range" }
}

// Returns the name of the first setting that's out of range.
pub fn first_bad(settings: Settings) -> Str? {
  if not is_positive(settings.cruise_speed) { return "cruise_speed" }
  if not is_positive(settings.standstill_gap) { return "standstill_gap" }
  if settings.min_time_gap <= 0s { return "min_time_gap" }
  if settings.max_time_gap < settings.min_time_gap { return "max_time_gap" }
  if not is_positive(settings.comfort_acceleration) { return "comfort_acceleration" }
  if not is_positive(settings.comfort_braking) { return "comfort_braking" }
  if not is_positive(settings.comfort_jerk) { return "comfort_jerk" }
  if not (settings.comfort_braking <= settings.hard_braking <= largest) { return "hard_braking" }
  if not is_positive(settings.leader_braking) { return "leader_braking" }
  if not (0.0 <= settings.steepest_descent <= settings.hard_braking / 2.0) {
    return "steepest_descent"
  }

  if settings.period <= 0s { return "period" }
  if settings.stale_after < 0s { return "stale_after" }
  if not (0s <= settings.lag <= longest_lag) { return "lag" }
  if not is_positive(settings.gap_noise) { return "gap_noise" }
  if not is_positive(settings.speed_noise) { return "speed_noise" }
  none
}

pub fn is_positive(number: F64) -> Bool { smallest <= number <= largest }
