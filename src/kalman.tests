import random

// The textbook filter, which keeps the covariance itself.
data Textbook { mean: [F64; 3], covariance: [[F64; 3]; 3] }

fn Textbook.predict(edit self, slopes: [[F64; 3]; 3], effect: [F64; 3]) {
  var next = Textbook { mean: [0.0; 3], covariance: [[0.0; 3]; 3] }
  for i in 0..3 {
    for j in 0..3 {
      next.mean[i] += slopes[i][j] * @mean[j]
      next.covariance[i][j] = effect[i] * effect[j]
      for k in 0..3 {
        for l in 0..3 {
          next.covariance[i][j] += slopes[i][k] * @covariance[k][l] * slopes[j][l]
        }
      }
    }
  }

  self = next
}

fn Textbook.observe(edit self, measured: F64, noise: F64) {
  row = @covariance[0]
  miss = measured - @mean[0]
  for i in 0..3 {
    gain = row[i] / (row[0] + noise * noise)
    @mean[i] += gain * miss
    for j in 0..3 { @covariance[i][j] -= gain * row[j] }
  }
}

test "it agrees with the textbook filter" (steps: List<(u8, i8)>) {
  var filter = Filter<3>.new([1.0, 2.0, 3.0], [1.0, 2.0, 3.0], 0.5)
  var model = Textbook {
    mean: [1.0, 2.0, 3.0],
    covariance: [[1.0, 0.0, 0.0], [0.0, 4.0, 0.0], [0.0, 0.0, 9.0]],
  }

  for (hundredths, measured) in steps {
    t = F64(hundredths) / 100.0
    slopes = [[1.0, t, t * t / 2.0], [0.0, 1.0, t], [0.0, 0.0, 1.0]]
    model.predict(slopes, [t, -t, 1.0])
    filter.predict(model.mean, slopes)
    filter.disturb([t, -t, 1.0])
    model.observe(F64(measured), 0.5)
    filter.observe(F64(measured))
    for i in 0..3 {
      expect filter.mean[i].is_near(model.mean[i], 1e-7)
      expect filter.spread(i).is_near(model.covariance[i][i].sqrt(), 1e-7)
    }
  }
}

test "it learns the noise as it rises and falls" {
  var filter = Filter<1>.new([0.0], [1.0], 0.1), rng = random.new(each(1, 2, 3))
  for noise in [0.1, 2.0, 0.5, 0.0] {
    for _ in 0..300 {
      measured = noise * rng.normal()
      filter.disturb([0.01])
      filter.learn_noise(measured)
      filter.observe(measured)
    }

    expect 0.7 <= filter.noise / max(noise, 0.1) <= 1.4
  }
}
