// A Kalman filter whose sensor measures its first state, and which learns how noisy that sensor is.

pub type Filter<n> {
  pub mean: [F64; n],
  // The columns of a lower-triangular square root of the covariance. In this form, rounding can't
  // make a variance negative, however precise the sensor or long the wait.
  root: [[F64; n]; n],
  // The standard deviation of the sensor's error.
  pub readonly noise: F64,
  least_noise: F64,
}

// Each measurement has this much say in the variance of the noise.
const noise_weight = 0.03

// One wild measurement counts for no more than this many ordinary ones.
const largest_noise_sample = 12.0

// Starts with independent errors, whose standard deviations are `spreads`.
pub fn Filter.new(mean: [F64; n], spreads: [F64; n], least_noise: F64) -> Filter<n> {
  var root = [[0.0; n]; n]
  for i in 0..n { root[i][i] = spreads[i] }
  Filter { mean, root, noise: least_noise, least_noise }
}

// The standard deviation of one state's error.
pub fn Filter.spread(self, state: Int) -> F64 {
  require 0 <= state < n

  @root.sum(column => column[state] * column[state]).sqrt()
}

// Moves on in time. `slopes[i][j]` is how much the new state i depends on the old state j.
pub fn Filter.predict(edit self, mean: [F64; n], slopes: [[F64; n]; n]) {
  @mean = mean
  for column in replace(edit @root, [[0.0; n]; n]) {
    var moved = [0.0; n]
    for i in 0..n {
      for j in 0..n { moved[i] += slopes[i][j] * column[j] }
    }

    @disturb(moved)
  }
}

// Allows for an unknown disturbance, one standard deviation of which moves the states by `effect`.
pub fn Filter.disturb(edit self, effect: [F64; n]) {
  // Each Givens rotation folds one more entry of the effect into the triangle.
  var rest = effect
  for i in 0..n {
    length = (@root[i][i] * @root[i][i] + rest[i] * rest[i]).sqrt()
    if length == 0.0 { continue }
    cosine = @root[i][i] / length
    sine = rest[i] / length
    for j in i..n {
      kept = @root[i][j]
      @root[i][j] = cosine * kept + sine * rest[j]
      rest[j] = cosine * rest[j] - sine * kept
    }
  }
}

// How many standard deviations a measurement is above what was expected.
pub fn Filter.surprise(self, measured: F64) -> F64 { (measured - @mean[0]) / @expected_miss() }

// How far the next measurement will move each state, for each unit that it's above the expected.
pub fn Filter.gains(self) -> [F64; n] {
  scale = @root[0][0] / (@expected_miss() * @expected_miss())
  var gains = @root[0]
  for edit gain in gains { gain *= scale }
  gains
}

// Corrects the states by a measurement of the first.
pub fn Filter.observe(edit self, measured: F64) {
  miss = measured - @mean[0]
  shrinkage = @noise / @expected_miss()
  for i, gain in @gains() {
    @mean[i] += gain * miss
    @root[0][i] *= shrinkage
  }
}

// Adapts the noise to a sample of the sensor's error.
pub fn Filter.learn_noise(edit self, error: F64) {
  sample = min(error * error / (@noise * @noise), largest_noise_sample)
  @noise = max(@least_noise, @noise * (1.0 + noise_weight * (sample - 1.0)).sqrt())
}

// The standard deviation of the next measurement's miss.
pub fn Filter.expected_miss(self) -> F64 { (@root[0][0] * @root[0][0] + @noise * @noise).sqrt() }
