// The precaution against the road tipping down as far as `steepest_descent`, which no reading can
// foretell. A setting of 0 turns it off.
import ./settings { Settings }

pub fn is_expected(settings: Settings) -> Bool { settings.steepest_descent > 0.0 }

// How much the acceleration would rise, if the road tipped down from this slope.
pub fn tip(settings: Settings, slope: F64) -> F64 {
  if is_expected(settings) { max(settings.steepest_descent - slope, 0.0) } else { 0.0 }
}

// The acceleration to allow for during the reaction time, if the road may add `tip` to `push`.
pub fn push(settings: Settings, push: F64, tip: F64, speed: F64, reaction: F64, lag: F64) -> F64 {
  if speed >= settings.steepest_descent * lag { return push + tip }

  // Brakes begin to bite at once, and catch a crawling vehicle before it has gained half of what a
  // plain delay would give it. Without this, it couldn't come up to its standstill gap. Speed makes
  // the saving smaller, and that includes what's gained while waiting for the next step.
  wait = reaction - lag
  gain = min(push + tip, settings.steepest_descent) * max(lag - wait / 2.0, 0.0)
  saved = max(gain - max(speed, 0.0), 0.0) / 2.0
  push + max(tip - saved / reaction, 0.0)
}

expect tip(Settings {}, -1.0) == 0.0
expect tip(Settings { steepest_descent: 1.5 }, -1.0) == 2.5
expect tip(Settings { steepest_descent: 1.5 }, 2.0) == 0.0
