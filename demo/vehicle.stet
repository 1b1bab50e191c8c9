// A simulated vehicle, for the demo and the tests.

pub data Vehicle {
  position: F64 = 0.0,
  speed: F64 = 0.0,
  // The time constant with which the drive follows a command, in seconds.
  lag: F64 = 0.0,
  // The lag while the command is positive, if that's different.
  motor_lag: F64? = none,
  // The acceleration that the motor or the brakes are delivering.
  drive: F64 = 0.0,
  // How much of a command the drive delivers. A load that's lighter than expected makes it more.
  strength: F64 = 1.0,
  // The acceleration that a slope or drag adds.
  slope: F64 = 0.0,
}

// Applies a command for a while. Brakes hold the vehicle at rest, and don't reverse it.
pub fn Vehicle.advance(edit self, command: F64, elapsed: Duration) {
  target = command * @strength
  slices = 10
  seconds = elapsed.float_seconds() / F64(slices)
  lag = if command > 0.0 { @motor_lag else @lag } else { @lag }
  remaining = if lag > 0.0 { (-seconds / lag).exp() } else { 0.0 }
  for _ in 0..slices {
    @drive = target + (@drive - target) * remaining
    speed = max(0.0, @speed + (@drive + @slope) * seconds)
    @position += (@speed + speed) / 2.0 * seconds
    @speed = speed
  }
}

pub fn Vehicle.acceleration(self) -> F64 {
  if @speed > 0.0 { @drive + @slope } else { max(0.0, @drive + @slope) }
}
