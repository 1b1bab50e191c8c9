// A vehicle's speed and acceleration at one instant.

pub data Motion { speed: F64, acceleration: F64 }

// The motion a little later. Braking ends when the vehicle stops.
pub fn Motion.after(self, seconds: F64) -> Motion {
  if @stops_within(seconds) { return Motion { speed: 0.0, acceleration: 0.0 } }
  Motion { speed: @speed + @acceleration * seconds, acceleration: @acceleration }
}

pub fn Motion.distance_in_next(self, seconds: F64) -> F64 {
  moving = if @stops_within(seconds) { @speed / -@acceleration } else { seconds }
  (@speed + @acceleration * moving / 2.0) * moving
}

fn Motion.stops_within(self, seconds: F64) -> Bool {
  @speed >= 0.0 and @speed + @acceleration * seconds < 0.0
}

expect Motion { speed: 4.0, acceleration: -2.0 }.distance_in_next(1.0) == 3.0
expect Motion { speed: 4.0, acceleration: -2.0 }.distance_in_next(9.0) == 4.0
expect Motion { speed: 4.0, acceleration: -2.0 }.after(9.0).speed == 0.0
