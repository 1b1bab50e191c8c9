// Runs for a while behind a leader whose speed is a sine, which the follower repeats a second
// later.
fn ripple_for(edit ripple: Ripple, seconds: Int, size: F64, gain: F64, rate: F64 = 0.5) {
  for tick in 0..seconds * 10 {
    leader = rate * F64(tick) / 10.0
    own = leader - rate
    gap = 30.0 + size * (gain * own.cos() - leader.cos()) / rate
    speed = 20.0 + size * gain * own.sin()
    ripple.update(Sample { speed, gap, wanted_gap: 30.0, time_gap: 1.5, gap_noise: 0.1 }, 0.1, 2.0)
  }
}

test "it measures the gain, and keeps a margin only if that's above one" {
  var ripple = Ripple.new()
  gain = each(0.5, 0.9, 1.1, 1.5)
  ripple_for(edit ripple, 200, 1.0, gain, each(0.2, 0.5, 1.0))
  expect ripple.gain is some(measured) and measured.is_near(gain, 0.05 * gain)
  expect ripple.margin == if gain > 1.0 { 2.0 } else { 0.0 }
}

test "a ripple that's lost in the noise has no gain" {
  var ripple = Ripple.new()
  ripple_for(edit ripple, 100, 0.1, 2.0)
  expect ripple.gain is none and ripple.margin == 0.0
}

test "the margin decays once the ripples stop" {
  var ripple = Ripple.new()
  ripple_for(edit ripple, 60, 1.0, 1.5)
  expect ripple.margin > 1.0
  ripple_for(edit ripple, 600, 0.0, 1.0)
  expect ripple.gain is none and ripple.margin == 0.0
}
