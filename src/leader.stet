// All that's estimated about one leader. A new leader gets a new Leader, so nothing carries over.
import ./braking
import ./kalman { Filter }
import ./motion { Motion }
import ./reading { Gap }
import ./scatter { Scatter }
import ./settings { Settings }

pub type Leader {
  pub readonly id: Int,
  // The leader's position, speed and acceleration at `measured_at`. Positions are counted from
  // where the follower was when it first saw this leader.
  filter: Filter<3>,
  pub readonly measured_at: Duration,
  first_seen_at: Duration,
  // The follower's own position.
  travelled: F64 = 0.0,
  scatter: Scatter,
  sighting: Sighting,
  // The last gap's surprise if it was set aside as an outlier, and otherwise zero.
  outlier: F64 = 0.0,
  // The greatest age that the gap has had lately, in seconds.
  pub readonly silence: F64,
}

// What the last trusted gap showed. It isn't extrapolated, as the leader may have been braking
// since.
data Sighting { position: F64, speed: F64, speed_spread: F64 }

// How far a leader's acceleration drifts in a second, as a share of its hardest braking.
const acceleration_drift = 0.125

// A gap that's this many standard deviations from what was expected may be a false echo.
const outlier_surprise = 4.0

// A silence is forgotten with this time constant, in seconds.
const silence_memory = 30.0

// One gap says nothing about speed, so the leader is taken to match ours until the second.
pub fn Leader.new(settings: Settings, gap: Gap, time: Duration, own: Motion) -> Leader {
  mean = [position_of(gap, own), own.speed, 0.0]
  speed_spread = max(settings.cruise_speed, own.speed) / 3.0
  spreads = [settings.gap_noise, speed_spread, settings.leader_braking / 4.0]
  filter = Filter<3>.new(mean, spreads, settings.gap_noise)
  Leader {
    id: gap.leader,
    filter,
    measured_at: time - gap.age,
    first_seen_at: time,
    scatter: Scatter.new(time - gap.age, mean[0]),
    sighting: Sighting { position: mean[0], speed: own.speed, speed_spread },
    silence: gap.age.float_seconds(),
  }
}

pub fn Leader.gap(self, time: Duration) -> F64 {
  since = @measured_motion().distance_in_next((time - @measured_at).float_seconds())
  @filter.mean[0] + since - @travelled
}

pub fn Leader.motion(self, time: Duration) -> Motion {
  @measured_motion().after((time - @measured_at).float_seconds())
}

// How far the follower can go, if the leader has braked as hard as it can since it was last seen.
pub fn Leader.room(self, settings: Settings, time: Duration) -> F64 {
  // Braking that has only just begun doesn't show in the estimate yet.
  hidden = braking.leader_braking(settings) * braking.time_to_notice(settings, @noise())

  // A new leader's speed gets the benefit of the doubt, or each lane change would mean hard
  // braking.
  is_new = time - @first_seen_at <= settings.stale_after
  doubt = if is_new { hidden } else { hidden + 2.0 * @sighting.speed_spread }
  speed = @sighting.speed - doubt.clamp(0.0, max(@sighting.speed, 0.0))
  braking.room(settings, @sighting.position - @travelled, speed)
}

// The standard deviation of the gap sensor's error.
pub fn Leader.noise(self) -> F64 { @filter.noise }

// Whether the leader's speed is too small to tell from noise.
pub fn Leader.seems_parked(self, time: Duration) -> Bool {
  @motion(time).speed.abs() <= 2.0 * @filter.spread(1)
}

// Accounts for the distance that the follower has moved.
pub fn Leader.approach(edit self, distance: F64) { @travelled += distance }

pub fn Leader.measure(edit self, settings: Settings, gap: Gap, time: Duration, own: Motion) {
  // A gap that's repeated or out of order is no news.
  interval = time - gap.age - @measured_at
  if interval <= 0s { return }
  @measured_at += interval
  @predict(settings, interval.float_seconds())

  position = @travelled + position_of(gap, own)
  surprise = @filter.surprise(position)
  if @scatter.add(@measured_at, position) is some(error) { @filter.learn_noise(error) }
  if surprise.abs() > outlier_surprise {
    // One outlier is set aside. A second on the same side means that the estimate is wrong.
    if surprise * @outlier <= 0.0 {
      @outlier = surprise
      @sighting.position = min(@sighting.position, position)  // A near one may be real.
      return
    }

    @filter.disturb([3.0 * (position - @filter.mean[0]), 0.0, 0.0])
    @filter.disturb([0.0, settings.leader_braking * interval.float_seconds(), 0.0])
    @filter.disturb([0.0, 0.0, settings.leader_braking / 2.0])
  }

  @outlier = 0.0
  @filter.observe(position)

  // Braking ends at rest. Otherwise the estimate would overshoot, and have the leader reversing.
  if @filter.mean[1] < 0.0 { @filter.mean[2] = max(@filter.mean[2], 0.0) }
  @sighting = Sighting {
    position: min(@filter.mean[0] - 2.0 * @filter.spread(0), position),
    speed: @filter.mean[1],
    speed_spread: @filter.spread(1),
  }
}

// Call this at the end of each step, whether or not it brought a gap.
pub fn Leader.note_silence(edit self, settings: Settings, time: Duration, elapsed: Duration) {
  // No time gap could allow for a longer silence, so remembering one would only delay recovery.
  age = min(time - @measured_at, settings.max_time_gap).float_seconds()
  @silence = max(age, @silence * (-elapsed.float_seconds() / silence_memory).exp())
}

fn Leader.predict(edit self, settings: Settings, seconds: F64) {
  before = @measured_motion()
  after = before.after(seconds)
  @filter.predict(
    [@filter.mean[0] + before.distance_in_next(seconds), after.speed, after.acceleration],
    [[1.0, seconds, seconds * seconds / 2.0], [0.0, 1.0, seconds], [0.0, 0.0, 1.0]],
  )

  drift = acceleration_drift * settings.leader_braking * seconds.sqrt()
  @filter.disturb([drift * seconds * seconds / 6.0, drift * seconds / 2.0, drift])
}

fn Leader.measured_motion(self) -> Motion {
  Motion { speed: @filter.mean[1], acceleration: @filter.mean[2] }
}

// Where the leader was when the gap was measured, from where the follower is now.
fn position_of(gap: Gap, own: Motion) -> F64 {
  gap.distance - own.distance_in_last(gap.age.float_seconds())
}
