// Measures a sensor's noise by how far its last four readings are from any constant acceleration.
// A filter's surprises won't do for this when readings are far apart, since it then expects to miss
// by much more than the noise.

data Point { time: Duration, value: F64 }

// The newest point is last, and `count` of them are real.
pub type Scatter { points: [Point; 4], count: Int }

pub fn Scatter.new(time: Duration, value: F64) -> Scatter {
  Scatter { points: [Point { time, value }; 4], count: 1 }
}

// Adds a later reading. From the fourth on, it returns a number whose standard deviation is the
// sensor's: the third divided difference, scaled by the length of its weights.
pub fn Scatter.add(edit self, time: Duration, value: F64) -> F64? {
  @points = [@points[1], @points[2], @points[3], Point { time, value }]
  if @count < 4 { @count += 1 }
  if @count < 4 { return none }

  var sum = 0.0, squares = 0.0
  for i, point in @points {
    var weight = 1.0
    for j, other in @points {
      if j != i { weight /= (point.time - other.time).float_seconds() }
    }

    sum += weight * (point.value - value)
    squares += weight * weight
  }

  sum / squares.sqrt()
}

test "a steady acceleration has no scatter, and a stray reading does" {
  var scatter = Scatter.new(0s, 0.0)
  expect scatter.add(1s, 1.0) is none and scatter.add(3s, 9.0) is none
  for time in 4..7 {
    expect scatter.add(time * 1s, F64(time * time)) is some(error) and error.abs() < 1e-9
  }

  expect scatter.add(7s, 49.0 + (20.0).sqrt()) is some(error) and error.is_near(1.0, 1e-9)
}
