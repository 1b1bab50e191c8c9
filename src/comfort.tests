import ../demo/vehicle { Vehicle }

// Follows a leader whose speed swings by 1 m/s, with exact estimates and a time gap of 1.5 s.
// Returns how far the follower's speed swings.
fn swing_behind(lag: F64, rate: F64) -> F64 {
  var car = Vehicle { position: -32.0, speed: 20.0, lag }, swing = 0.0
  for tick in 0..12_000 {
    time = F64(tick) / 100.0
    angle = rate * time
    scene = Scene {
      own: Motion { speed: car.speed, acceleration: car.acceleration() },
      is_at_rest: false,
      leader: Motion { speed: 20.0 + angle.sin(), acceleration: rate * angle.cos() },
      is_leader_parked: false,
      gap: 20.0 * time + (1.0 - angle.cos()) / rate - car.position,
      wanted_gap: 2.0 + 1.5 * car.speed,
      time_gap: 1.5,
      lag,
      drag: 0.0,
      descent: 0.0,
      reaction: lag + 0.01,
    }

    car.advance(behind_leader(Settings {}, scene, :following).acceleration, 10ms)
    if time > 60.0 { swing = max(swing, (car.speed - 20.0).abs()) }
  }

  swing
}

test "whatever its lag, a follower's speed is its leader's, smoothed over one time gap" {
  rate = each(0.2, 0.5, 1.0, 2.0)
  smoothed = 1.0 / (1.0 + (1.5 * rate).powi(2)).sqrt()
  expect swing_behind(each(0.1, 0.5, 1.2), rate).is_near(smoothed, 0.01)
}

// The mode at 20 m/s behind a leader at that speed, when the wanted gap is 40 m.
fn mode_at(gap: F64, last_mode: Mode) -> Mode {
  steady = Motion { speed: 20.0, acceleration: 0.0 }
  scene = Scene {
    own: steady,
    is_at_rest: false,
    leader: steady,
    is_leader_parked: false,
    gap,
    wanted_gap: 40.0,
    time_gap: 1.9,
    lag: 0.4,
    drag: 0.0,
    descent: 0.0,
    reaction: 0.5,
  }

  behind_leader(Settings {}, scene, last_mode).mode
}

test mode_at {
  33.0, :following    => :reopening
  36.0, :following    => :following
  36.0, :reopening    => :reopening
  36.0, :braking_hard => :reopening
  39.0, :reopening    => :following
  200.0, :following   => :cruising
}
