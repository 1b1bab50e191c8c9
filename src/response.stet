// Estimates how the follower's own vehicle responds to commands.
//
// The model is that the drive follows the command with a first-order lag, and that slopes and drag
// add a slowly changing acceleration. An extended Kalman filter fits that to the measured speeds,
// so it learns about the lag only when the command changes.
import ./kalman { Filter }
import ./motion { Motion }
import ./settings { Settings, longest_lag, shortest_lag }

// The states are the speed, the drive, the drag and the logarithm of the lag.
pub type Response {
  filter: Filter<4>,
  last_surprise: F64 = 0.0,
  // The lag to plan for, in seconds. It's longer than the estimate while that's unsure.
  pub readonly cautious_lag: F64,
}

// The standard deviation of the lag's logarithm at first, and how far that drifts in a second.
const first_lag_spread = 0.5
const lag_drift = 0.02

// The estimate swings while a first manoeuvre is under way, as lag and drag then look alike. The
// lag that's planned for follows it with this time constant, in seconds.
const lag_smoothing = 1.5

// How far the drag drifts in a second, as a share of the comfortable acceleration. The drive has no
// drift of its own, or the filter would fit a lag to the speed sensor's noise.
const drag_drift = 0.04

pub fn Response.new(settings: Settings, speed: F64) -> Response {
  lag = max(settings.lag, shortest_lag).float_seconds()
  mean = [speed, 0.0, 0.0, lag.ln()]
  spreads = [settings.speed_noise, 0.0, 0.3 * settings.comfort_acceleration, first_lag_spread]
  filter = Filter<4>.new(mean, spreads, settings.speed_noise)
  Response { filter, cautious_lag: lag * (1.0 + 2.0 * first_lag_spread) }
}

pub fn Response.motion(self) -> Motion {
  speed = @filter.mean[0]
  push = @filter.mean[1] + @drag()
  is_held = speed <= 2.0 * @filter.noise and push < 0.0
  Motion { speed, acceleration: if is_held { 0.0 } else { push } }
}

// The acceleration that nobody commanded. It's negative uphill.
pub fn Response.drag(self) -> F64 { @filter.mean[2] }

// The standard deviation of the speed sensor's error.
pub fn Response.noise(self) -> F64 { @filter.noise }

// In seconds.
pub fn Response.lag(self) -> F64 { @filter.mean[3].exp() }

// Takes in the speed that resulted from applying a command for some seconds.
pub fn Response.update(edit self, settings: Settings, command: F64, seconds: F64, speed: F64) {
  @apply(command, seconds)

  force = drag_drift * settings.comfort_acceleration * seconds.sqrt()
  @filter.disturb([force * seconds / 2.0, 0.0, force, 0.0])

  // However long the road is steady, we never know less about the lag than we did at first.
  headroom = max(0.0, first_lag_spread - @filter.spread(3))
  @filter.disturb([0.0, 0.0, 0.0, min(lag_drift * seconds.sqrt(), headroom)])

  // A fault in the model gives a run of similar surprises, so only their changes count as noise.
  surprise = @filter.surprise(speed)
  @filter.learn_noise(@noise() * (surprise - @last_surprise) / (2.0).sqrt())
  @last_surprise = surprise

  @filter.observe(speed)
  @filter.mean[3] =
    @filter.mean[3].clamp(shortest_lag.float_seconds().ln(), longest_lag.float_seconds().ln())

  cautious = @lag() * (1.0 + 2.0 * @filter.spread(3))
  @cautious_lag = cautious + (@cautious_lag - cautious) * (-seconds / lag_smoothing).exp()
}

fn Response.apply(edit self, command: F64, seconds: F64) {
  [speed, drive, drag, log_lag] = @filter.mean
  lag = @lag()
  shortfall = drive - command
  remaining = (-seconds / lag).exp()
  lingering = lag * (1.0 - remaining)
  new_speed = speed + (command + drag) * seconds + shortfall * lingering

  // Brakes hold a vehicle at rest, where its speed says nothing about the other states.
  speed_slopes = if new_speed > 0.0 {
    [1.0, lingering, seconds, shortfall * (lingering - seconds * remaining)]
  } else {
    [0.0; 4]
  }

  @filter.predict(
    [max(new_speed, 0.0), command + shortfall * remaining, drag, log_lag],
    [
      speed_slopes,
      [0.0, remaining, 0.0, shortfall * remaining * seconds / lag],
      [0.0, 0.0, 1.0, 0.0],
      [0.0, 0.0, 0.0, 1.0],
    ],
  )
}
