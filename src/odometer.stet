// Remembers how far the follower has come lately, so that a late gap can be brought up to date.
//
// It adds up the measured speeds. Working back from the present motion would mistake the travel
// whenever the acceleration had changed, and the follower would then answer its own mistake.

pub type Odometer {
  // The last measured speed.
  pub readonly speed: F64,
  // The newest comes first, and is still growing.
  stretches: [Stretch; stretch_count],
}

// A part of the journey, and the speed at its start.
data Stretch { seconds: F64 = 0.0, distance: F64 = 0.0, speed: F64 }

// However short the steps are, these cover more than 2 s.
const stretch_count = 32
const shortest_stretch = 0.07

pub fn Odometer.new(speed: F64) -> Odometer {
  Odometer { speed, stretches: [Stretch { speed }; stretch_count] }
}

pub fn Odometer.advance(edit self, seconds: F64, speed: F64) {
  claim identical(@speed, speed)

  if @stretches[0].seconds >= shortest_stretch {
    var newer = Stretch { speed: @speed }
    for edit stretch in @stretches { newer = replace(edit stretch, newer) }
  }

  @stretches[0].seconds += seconds
  @stretches[0].distance += (@speed + speed) / 2.0 * seconds
  @speed = speed
}

// Before the oldest stretch, the follower is taken to have held its speed.
pub fn Odometer.distance_in_last(self, seconds: F64) -> F64 {
  var distance = 0.0, left = seconds, speed = @speed
  for stretch in @stretches {
    if left < stretch.seconds { return distance + stretch.distance_in_last(left, speed) }
    distance += stretch.distance
    left -= stretch.seconds
    speed = stretch.speed
  }

  distance + speed * left
}

// The acceleration is taken to be steady within a stretch.
fn Stretch.distance_in_last(self, seconds: F64, final_speed: F64) -> F64 {
  share = seconds / @seconds
  share * (@distance + (final_speed - @speed) * (@seconds - seconds) / 2.0)
}
