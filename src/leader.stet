// All that's estimated about one leader. A new leader gets a new Leader, so nothing carries over.
import ./braking
import ./echo { Miss, Screen }
import ./kalman { Filter }
import ./motion { Motion }
import ./odometer { Odometer }
import ./reading { Gap, Message }
import ./ripple { Ripple }
import ./scatter { Scatter }
import ./settings { Settings }

pub type Leader {
  pub readonly id: Int,
  // The leader's position, speed and acceleration at `measured_at`. Positions are counted from
  // where the follower was when it first saw this leader.
  filter: Filter<3>,
  pub readonly measured_at: Duration,
  // How old that gap was when it arrived.
  pub readonly lateness: Duration,
  first_seen_at: Duration,
  first_measured_at: Duration,
  // Whether its speed is still the guess that it matches the follower's.
  is_seen_once: Bool = true,
  // The follower's own position.
  travelled: F64 = 0.0,
  scatter: Scatter,
  pub readonly sighting: Sighting,
  // Where the sighting put the leader, before any nearer gap that was set aside.
  trusted_position: F64,
  pub readonly heard: Heard? = none,
  pub readonly screen: Screen = Screen.new(),
  rival: Rival? = none,
  last_jump: Jump? = none,
  // The greatest age that the gap has had lately, in seconds.
  pub readonly silence: F64,
  pub ripple: Ripple = Ripple.new(),
}
  claim not (@sighting.speed_spread < 0.0)

// What the last trusted gap showed. It isn't extrapolated, as the leader may have been braking
// since. The distance is from where the follower is now.
pub data Sighting { time: Duration, distance: F64, speed: F64, speed_spread: F64 }

// The last wild gap that was set aside. It has a speed if there was another two gaps before it, and
// a vehicle could have moved from one to the other.
data Rival { time: Duration, position: F64, speed: F64?, gaps_since: Int = 0 }

// A rival is kept for this many gaps, so that the estimate can catch up if the rival was true.
const rival_gaps = 6

// An outlier that was believed, and how far it was beyond what was expected.
data Jump { time: Duration, miss: F64 }

pub data Heard { sent_at: Duration, motion: Motion }

// How far a leader's acceleration drifts in a second, as a share of its hardest braking.
const acceleration_drift = 0.125

// A gap that's this many standard deviations from what was expected may be a false echo.
const outlier_surprise = 4.0

// A leader is no longer new once its gaps span more than this, however long they stay fresh.
const settling_time = 500ms

// A new leader's speed is taken wholly from its gaps once they span this long. Until then, noise
// sways it the more, the quicker the sensor is.
const telling_span = 100ms

// A silence is forgotten with this time constant, in seconds.
const silence_memory = 30.0

// One gap says nothing about speed, so the leader is taken to match ours until the second.
pub fn Leader.new(
  settings: Settings,
  gap: Gap,
  message: Message?,
  time: Duration,
  own: Odometer,
) -> Leader {
  require settings.cruise_speed > 0.0

  claim result.id == gap.leader and result.measured_at == time - gap.age
  claim not (result.sighting.distance > gap.distance)
    and identical(result.sighting.speed, own.speed)

  position = position_of(gap, own)
  speed_spread = max(settings.cruise_speed, own.speed) / 3.0
  spreads = [settings.gap_noise, speed_spread, braking.leader_braking(settings) / 4.0]
  var leader = Leader {
    id: gap.leader,
    filter: Filter<3>.new([position, own.speed, 0.0], spreads, settings.gap_noise),
    measured_at: time - gap.age,
    lateness: gap.age,
    first_seen_at: time,
    first_measured_at: time - gap.age,
    scatter: Scatter.new(time - gap.age, position),
    sighting: Sighting { time: time - gap.age, distance: position, speed: own.speed, speed_spread },
    trusted_position: position,
    silence: gap.age.float_seconds(),
  }

  leader.hear(message, time)
  leader
}

// How far it is from where the follower is now to where the leader was, or is, at a time.
pub fn Leader.gap(self, time: Duration) -> F64 {
  since = @measured_motion().distance_in_next((time - @measured_at).float_seconds())
  @filter.mean[0] + since - @travelled
}

// Without a message, this is the motion that the gaps show for `delay` ago.
pub fn Leader.motion(self, settings: Settings, time: Duration, delay: Duration = 0s) -> Motion {
  @announced_motion(settings, time) else @observed_motion(time - delay)
}

// The motion that the leader's last message gives, if that's fresh and believable. Messages stay
// out of the filter, so that the gaps are an independent check on them. It's safe to believe a
// leader that claims to be slower than it looks, and that's how its braking is noticed early.
pub fn Leader.announced_motion(self, settings: Settings, time: Duration) -> Motion? {
  heard = try @heard
  if time - heard.sent_at > settings.stale_after { return none }
  announced = heard.motion.after((time - heard.sent_at).float_seconds())
  observed = @observed_motion(time)
  leeway = if @is_seen_once { 0.0 } else { 3.0 * @filter.spread(1) }
  if announced.speed > observed.speed + leeway { return none }
  if announced.acceleration > observed.acceleration + 3.0 * @filter.spread(2) { return none }
  announced
}

// How far the follower can go, if the leader has braked as hard as it can since it was last seen.
pub fn Leader.room(self, settings: Settings, time: Duration) -> F64 {
  braking.room(settings, @sighting.distance, @sure_speed(settings, time))
}

// The speed that the room counts on the leader having had. A message can lower it, but never raise
// it.
pub fn Leader.sure_speed(self, settings: Settings, time: Duration) -> F64 {
  claim result.is_nan() or is_cautious(self, settings, time, result)
  claim if settings.hard_braking > 0.0 { not (result > max(@sighting.speed, 0.0)) }

  // A new leader's speed gets the benefit of the doubt, or each lane change would mean hard
  // braking. A quick sensor needs that for as long as a slower one, though its gaps go stale
  // sooner.
  is_new = time - @first_seen_at <= max(settings.stale_after, 2 * telling_span)
    and @sighting.time - @first_measured_at <= settling_time
  doubt = @hidden_speed(settings) + if is_new { 0.0 } else { 2.0 * @sighting.speed_spread }
  var speed = if @sighting.speed >= 0.0 {
    max(@sighting.speed - doubt, 0.0)
  } else {
    // Noise often makes a parked leader seem to reverse, and does so fastest in its first gaps.
    min(@sighting.speed + (if is_new { 5.0 } else { 2.0 }) * @sighting.speed_spread, 0.0)
  }

  if @announced_motion(settings, time) is some(announced) { speed = min(speed, announced.speed) }
  speed
}

// The standard deviation of the gap sensor's error.
pub fn Leader.noise(self) -> F64 { @filter.noise }

// Whether the leader's speed is too small to tell from noise.
pub fn Leader.seems_parked(self, settings: Settings, time: Duration, delay: Duration) -> Bool {
  if @announced_motion(settings, time) is some(announced) {
    return announced.speed.abs() <= 2.0 * settings.speed_noise
  }

  // A new leader's spread is wide, which is no reason to think that it's parked.
  speed = @observed_motion(time - delay).speed
  speed.abs() <= min(2.0 * @filter.spread(1), @hidden_speed(settings))
}

// Keeps a message if it's this leader's latest.
pub fn Leader.hear(edit self, received: Message?, time: Duration) {
  message = received else return
  if message.sender != @id or message.is_garbled() { return }
  sent_at = time - message.age
  if @heard is some(last) and sent_at < last.sent_at { return }
  @heard = Heard {
    sent_at,
    motion: Motion { speed: message.speed, acceleration: message.acceleration },
  }
}

// Accounts for the distance that the follower has moved.
pub fn Leader.approach(edit self, distance: F64) {
  @travelled += distance
  @sighting.distance -= distance
}

pub fn Leader.measure(edit self, settings: Settings, gap: Gap, time: Duration, own: Odometer) {
  claim @id == old @id and @measured_at == max(old @measured_at, time - gap.age)
  claim identical(@heard, old @heard)
  claim if time - gap.age <= old @measured_at {
    identical(@sighting, old @sighting)
  } else {
    not (@sighting.distance > gap.distance)
  }

  // A gap that's repeated or out of order is no news.
  if time - gap.age <= @measured_at { return }
  interval = time - gap.age - @measured_at
  @measured_at = time - gap.age
  @lateness = gap.age
  @predict(settings, interval.float_seconds())

  distance = position_of(gap, own)
  position = @travelled + distance
  miss = @miss(settings, position)
  verdict = @screen.judge(miss, outlier_surprise * @noise(), @measured_at)
  @rival = @next_rival(settings, position)
  :believed(fallen_back) = verdict else {
    if verdict is :noise { @learn_noise(position) }
    @sighting.distance = min(@sighting.distance, distance)  // A near one may be real.
    @allow_for_rival(settings)
    return
  }

  is_outlier = miss.fit is not :close
  @learn_noise(position)
  if is_outlier { @allow_for_jump(settings, miss.size, fallen_back, interval) }
  @is_seen_once = false
  @filter.observe(position)
  if not is_outlier { @allow_for_unseen_braking(settings, position) }

  // Braking ends at rest. Otherwise the estimate would overshoot, and have the leader reversing.
  if @filter.mean[1] < 0.0 { @filter.mean[2] = max(@filter.mean[2], 0.0) }
  @sighting = Sighting {
    time: @measured_at,
    distance: min(@filter.mean[0] - 2.0 * @filter.spread(0) - @travelled, distance),
    speed: @shown_speed(settings),
    speed_spread: @filter.spread(1),
  }

  @trusted_position = @travelled + @sighting.distance
  @allow_for_rival(settings)
}

fn Leader.next_rival(self, settings: Settings, position: F64) -> Rival? {
  if not @screen.has_set_aside_wild() {
    last = try @rival
    if last.gaps_since >= rival_gaps { return none }
    return Rival { ..last, gaps_since: last.gaps_since + 1 }
  }

  var rival = Rival { time: @measured_at, position, speed: none }
  if @rival is some(last) and last.gaps_since == 1 {
    speed = (position - last.position) / (@measured_at - last.time).float_seconds()
    if speed > -@hidden_speed(settings) { rival.speed = max(speed, 0.0) }
  }

  rival
}

// When every second gap is wild, it may be the others that are the echoes. So the sighting leaves
// no more room than either would.
fn Leader.allow_for_rival(edit self, settings: Settings) {
  rival = @rival else return
  speed = rival.speed else return
  distance = rival.position - @travelled
  beyond = max(distance - @sighting.distance, 0.0)
  to_stop_there = (speed * speed + 2.0 * braking.leader_braking(settings) * beyond).sqrt()
  @sighting.distance = min(@sighting.distance, distance)
  @sighting.speed = min(@sighting.speed, to_stop_there)
}

fn Leader.miss(self, settings: Settings, position: F64) -> Miss {
  size = position - @filter.mean[0]
  beyond_noise = size.abs() - outlier_surprise * @filter.expected_miss()
  if beyond_noise <= 0.0 { return Miss { size, fit: :close } }

  // Its speed and acceleration may both have been misjudged since the last trusted gap.
  unseen = (@measured_at - @sighting.time).float_seconds()
  hardest = braking.leader_braking(settings) + @filter.mean[2].abs()
  reach = (2.0 * @hidden_speed(settings) + hardest * unseen / 2.0) * unseen
  Miss { size, fit: if beyond_noise > reach { :wild } else { :stray } }
}

fn Leader.learn_noise(edit self, position: F64) {
  if @scatter.add(@measured_at, position) is some(error) { @filter.learn_noise(error) }
}

// Call this at the end of each step, whether or not it brought a gap.
pub fn Leader.note_silence(edit self, settings: Settings, time: Duration, elapsed: Duration) {
  // A wild gap is no better than silence.
  seen_at = if @screen.has_set_aside_wild() { @sighting.time } else { @measured_at }

  // No time gap could allow for a longer silence, so remembering one would only delay recovery.
  age = min(time - seen_at, settings.max_time_gap).float_seconds()
  @silence = max(age, @silence * (-elapsed.float_seconds() / silence_memory).exp())
}

// The speed that the gaps have shown. A new leader's first guess stands for as long as noise could
// explain them, by an allowance that fades to nothing as they become telling.
fn Leader.shown_speed(self, settings: Settings) -> F64 {
  // Allowing for a crest uses up the spare room that would have absorbed a second gap's noise.
  span = telling_span.float_seconds() * (1.0 + settings.steepest_descent / settings.hard_braking)
  progress = (@measured_at - @first_measured_at).float_seconds() / span
  if progress >= 1.0 { return @filter.mean[1] }
  allowance = outlier_surprise * @filter.spread(1) * (1.0 - progress)
  min(@sighting.speed, @filter.mean[1] + allowance)
}

// Two gaps show only the average speed between them, and the filter expects a gentle driver. So
// this doubts its speed enough to cover a leader that has braked hard since the last trusted gap.
fn Leader.allow_for_unseen_braking(edit self, settings: Settings, position: F64) {
  unseen = (@measured_at - @sighting.time).float_seconds()
  lost = braking.leader_braking(settings) * unseen / 2.0

  // The average between quick gaps is mostly noise, and the room already allows for their loss.
  if lost < 0.75 * @hidden_speed(settings) { return }

  // The last sighting was placed short by twice the noise, and the new gap may be as much too long.
  moved = position - @trusted_position - 4.0 * @noise()
  slowest = max(moved / unseen - lost, 0.0)
  wanted = (@filter.mean[1] - @hidden_speed(settings) - slowest) / 2.0
  spread = @filter.spread(1)
  if wanted > spread {
    @filter.disturb([0.0, (wanted * wanted - spread * spread).sqrt(), 0.0])
  }
}

// Doubts the estimate, once an outlier is believed.
fn Leader.allow_for_jump(
  edit self,
  settings: Settings,
  miss: F64,
  fallen_back: F64,
  interval: Duration,
) {
  // The gap may have jumped, or the leader may have been braking ever since the last trusted one.
  // Quick gaps need some doubt about the speed too, or its error is taken for acceleration.
  hardest = braking.leader_braking(settings)
  unseen = (@measured_at - @sighting.time).float_seconds()
  @filter.disturb([3.0 * miss, 0.0, 0.0])
  @filter.disturb([0.0, max(hardest * unseen, @hidden_speed(settings) / 2.0), 0.0])
  @filter.disturb([0.0, 0.0, hardest / 2.0])

  // If the second outlier fell back from the first, it may be another vehicle that's far slower.
  beyond_noise = max(fallen_back - outlier_surprise * @noise(), 0.0)
  @filter.disturb([0.0, beyond_noise / interval.float_seconds(), 0.0])

  // Where noise hides that, a wrong speed still shows as one jump after another, the same way.
  if @last_jump is some(last) and miss * last.miss > 0.0 {
    @filter.disturb([0.0, miss / (@measured_at - last.time).float_seconds(), 0.0])
  }

  @last_jump = Jump { time: @measured_at, miss }
}

fn Leader.predict(edit self, settings: Settings, seconds: F64) {
  before = @measured_motion()
  after = before.after(seconds)
  @filter.predict(
    [@filter.mean[0] + before.distance_in_next(seconds), after.speed, after.acceleration],
    [[1.0, seconds, seconds * seconds / 2.0], [0.0, 1.0, seconds], [0.0, 0.0, 1.0]],
  )

  drift = acceleration_drift * braking.leader_braking(settings) * seconds.sqrt()
  @filter.disturb([drift * seconds * seconds / 6.0, drift * seconds / 2.0, drift])
}

// The speed that the leader can lose by braking before that shows in its gaps.
fn Leader.hidden_speed(self, settings: Settings) -> F64 {
  braking.leader_braking(settings) * braking.time_to_notice(settings, @noise())
}

fn Leader.observed_motion(self, time: Duration) -> Motion {
  @measured_motion().after((time - @measured_at).float_seconds())
}

fn Leader.measured_motion(self) -> Motion {
  Motion { speed: @filter.mean[1], acceleration: @filter.mean[2] }
}

// Where the leader was when the gap was measured, from where the follower is now. The follower
// can't have reversed since, whatever noise says.
fn position_of(gap: Gap, own: Odometer) -> F64 {
  gap.distance - max(own.distance_in_last(gap.age.float_seconds()), 0.0)
}

// Whether the room may count on this speed. It's no more than was estimated, less what the leader
// could have lost unnoticed, and no more than a believable message says. Reversing is ignored only
// as far as noise could explain it.
pub spec fn is_cautious(leader: Leader, settings: Settings, time: Duration, speed: F64) -> Bool {
  seen = leader.sighting
  hardest = max(settings.leader_braking, settings.hard_braking)
  unnoticed = hardest * (4.0 * leader.noise() / hardest).sqrt()
  is_settled = seen.time - leader.first_measured_at > 500ms
  highest = if seen.speed >= 0.0 {
    max(seen.speed - (unnoticed + if is_settled { 2.0 * seen.speed_spread } else { 0.0 }), 0.0)
  } else {
    min(seen.speed + (if is_settled { 2.0 } else { 5.0 }) * seen.speed_spread, 0.0)
  }

  not (speed > highest)
    and if leader.announced_motion(settings, time) is some(announced) { speed <= announced.speed }
}
