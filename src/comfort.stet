// Chooses the acceleration for ordinary driving.
import ./settings { Settings }

// The acceleration that settles at the cruise speed without overshooting it.
pub fn to_cruise(settings: Settings, speed: F64, reaction: F64) -> F64 {
  (settings.cruise_speed - speed) / max(2.0, 4.0 * reaction)
}

// Moves from the previous acceleration toward the wanted one, as far as comfort allows.
pub fn limit(settings: Settings, previous: F64, wanted: F64, elapsed: Duration) -> F64 {
  low = -settings.comfort_braking
  high = settings.comfort_acceleration
  change = settings.comfort_jerk * elapsed.float_seconds()
  wanted.clamp(previous - change, previous + change).clamp(low, high)
}
