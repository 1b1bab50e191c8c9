// Measures whether the follower's speed ripples more than its leader's. It keeps a margin on the
// time gap that grows while it does, or while a ripple brings it close to hard braking.

pub type Ripple {
  // This is none unless the follower has settled behind the leader.
  swings: Swings? = none,
  // How many seconds the follower has been cruising for.
  cruised_for: F64 = 0.0,
  // How many seconds it has been trying to reach its gap for, with nothing being measured.
  waited_for: F64 = 0.0,
  // For how many more seconds the follower counts as moving off.
  moving_off_for: F64 = 0.0,
  // While a new choice pauses the measurement, the seconds since the follower reached its gap.
  settling_for: F64? = none,
  // How many times the choice has changed lately.
  recent_choices: F64 = 0.0,
  // The mean squares of the two vehicles' swings.
  own_power: F64 = 0.0,
  leader_power: F64 = 0.0,
  // A ripple takes a time gap to reach the follower, so the leader's power is compared that much
  // later. Otherwise every ripple would look amplified as it died away.
  arriving_power: F64 = 0.0,
  // How many times larger the follower's ripple is. It's none if the leader has none to speak of.
  pub readonly gain: F64? = none,
  // For how many more seconds the margin is kept, so long as the leader ripples.
  holding_for: F64 = 0.0,
  // In seconds.
  pub readonly margin: F64 = 0.0,
}

// One step of following. The time gap is in seconds.
pub data Sample {
  speed: F64,
  gap: F64,
  wanted_gap: F64,
  time_gap: F64,
  gap_noise: F64,
  // How far the room exceeded the stopping distance.
  spare_room: F64 = F64.infinity(),
  is_cruising: Bool = false,
  is_stale: Bool = false,
  // Whether a limit or a stop is slowing the follower, which is no answer to its leader.
  is_slowing_for_route: Bool = false,
  speed_limit: F64 = F64.infinity(),
  is_under_way: Bool = true,
  // Whether the time gap has just answered a new choice.
  is_new_choice: Bool = false,
  // The follower's speed with its noise filtered out.
  estimated_speed: F64 = 0.0,
}

data Swings { own: Swing, leader: Swing, last: Sample }

// A band-pass filter, which leaves out both noise and the average speed.
data Swing { quick: F64, slow: F64 }

// These time constants are in seconds. They pass ripples with periods of about 5 to 50 s.
const quick_time = 0.8
const slow_time = 8.0
const power_time = 15.0

// A large wave takes the follower up to its cruise speed for a while. After this many seconds,
// though, the leader has got away.
const longest_cruise = 20.0

// The follower is at its gap once that's within this share of the wanted one. Behind a ripple
// that's too brisk to keep up with, it may never be, so it waits only this many seconds.
const gap_tolerance = 0.05
const longest_wait = 120.0

// Only so many choices pause the measurement, and each is forgotten with this time constant, in
// seconds. Otherwise a driver who kept choosing would hide a wave.
const most_choices = 6.0
const choice_memory = 120.0

// The margin grows above one gain and decays below the other, by so many seconds each second.
const growing_gain = 1.01
const decaying_gain = 0.97
const growth = 0.03
const calm_decay = 0.004

// One bout of hard braking starts a wave, however low the gain was until then. So the margin also
// grows while a ripple leaves less room to spare than this share of the wanted gap, or these
// seconds of travel.
const spare_share = 0.2
const spare_time = 0.3
const tight_growth = 0.06

// While the leader still ripples, the margin may be all that's holding off a wave. So it decays
// slowly, and only once it hasn't been needed for this many times its own length.
const rippling_decay = 0.0005
const holding_ratio = 600.0

pub fn Ripple.new() -> Ripple { Ripple {} }

pub fn Ripple.update(edit self, sample: Sample, seconds: F64, largest_margin: F64) {
  @pause_for_choice(sample, seconds)
  (own, leader) = @measure_swings(sample, seconds)
  @own_power = smooth(@own_power, own * own, seconds / power_time)
  @leader_power = smooth(@leader_power, leader * leader, seconds / power_time)
  @arriving_power = smooth(@arriving_power, @leader_power, seconds / sample.time_gap)

  // A choice clears nothing, so the gain stands until the ripple that it measured has faded.
  is_known = @swings is not none or (@settling_for is not none and @gain is not none)
  is_clear = is_known and @arriving_power.sqrt() > 2.0 * sample.gap_noise
  @gain = if is_clear { (@own_power / @arriving_power).sqrt() } else { none }

  for_room = tight_growth * sample.tightness()
  is_needed = @gain is some(gain) and (gain > decaying_gain or for_room > 0.0)
  @holding_for = if is_needed { holding_ratio * @margin } else { max(@holding_for - seconds, 0.0) }

  // The gain outlasts the ripple that it measured, so the margin grows only during the swings.
  rate = match @gain {
    some(gain) if gain > growing_gain => max(for_room, growth * min(1.0, own * own / @own_power))
    some(_) if is_needed or @holding_for > 0.0 => for_room
    some(_) => -rippling_decay
    none => -calm_decay
  }

  // A longer choice leaves less for the margin to grow into, but doesn't take any of it away.
  @margin = (@margin + rate * seconds).clamp(0.0, max(largest_margin, @margin))
}

// From 0 with room enough to spare, to 1 with none. A follower that has stopped needs none.
fn Sample.tightness(self) -> F64 {
  enough = max(spare_share * @wanted_gap, spare_time * @speed)
  if @is_under_way { (1.0 - @spare_room / enough).clamp(0.0, 1.0) } else { 0.0 }
}

// Moving to a newly chosen gap isn't a ripple. Without a pause it's taken out like any other change
// in the time gap, but the gain then reads too low for a while.
fn Ripple.pause_for_choice(edit self, now: Sample, seconds: F64) {
  @recent_choices *= (-seconds / choice_memory).exp()
  if not now.is_new_choice { return }
  if @recent_choices + 1.0 < most_choices {
    @swings = none
    @settling_for = 0.0
    @waited_for = 0.0
  }

  @recent_choices = min(@recent_choices + 1.0, most_choices)
}

// Returns how far the follower's speed and the leader's are from their averages.
fn Ripple.measure_swings(edit self, now: Sample, seconds: F64) -> (F64, F64) {
  @cruised_for = if now.is_cruising { @cruised_for + seconds } else { 0.0 }
  @moving_off_for = if now.is_under_way { max(@moving_off_for - seconds, 0.0) } else { slow_time }

  // Catching up after a limit isn't a ripple, any more than slowing for it was.
  is_released = @swings is some(swings) and now.speed_limit > swings.last.speed_limit
  if now.is_stale or now.is_slowing_for_route or is_released or @cruised_for > longest_cruise {
    @swings = none
    @gain = none
    @waited_for = 0.0
    return (0.0, 0.0)
  }

  // Closing in on a leader, or dropping back from one, isn't a ripple. Nor is catching up after a
  // first start, which unknown drag can delay. Later stops and starts count, as they may be a wave.
  edit swings = @swings else {
    @waited_for += seconds
    is_at_gap = (now.gap - now.wanted_gap).abs() <= gap_tolerance * now.wanted_gap
      or @waited_for > longest_wait
    if @settling_for is some(so_far) and (is_at_gap or so_far > 0.0) {
      @settling_for = so_far + seconds

      // Its speed settles later than its gap does, and the later the longer its time gap is.
      if so_far < max(slow_time, 3.0 * now.time_gap) { return (0.0, 0.0) }
    }

    if is_at_gap and @moving_off_for == 0.0 {
      // What's left of a move to a chosen gap is taken out below, as if the leader had made it. Nor
      // may one noisy speed pass for a swing then, as it can at a crawl.
      (last, usual) = if @settling_for is none {
        (now, now.speed)
      } else {
        (Sample { ..now, gap: now.wanted_gap }, now.estimated_speed)
      }

      level = Swing { quick: usual, slow: usual }
      @swings = Swings { own: level, leader: level, last }
      @settling_for = none
    }

    return (0.0, 0.0)
  }

  // The leader's speed comes from the change in the gap, as its estimated speed overshoots a ripple
  // and would hide the gain. A change in the time gap is taken out, or widening would feed itself.
  speed = (swings.last.speed + now.speed) / 2.0
  opening = now.gap - swings.last.gap - speed * (now.time_gap - swings.last.time_gap)
  swings.last = now
  (swings.own.update(speed, seconds), swings.leader.update(speed + opening / seconds, seconds))
}

fn Swing.update(edit self, speed: F64, seconds: F64) -> F64 {
  @quick = smooth(@quick, speed, seconds / quick_time)
  @slow = smooth(@slow, @quick, seconds / slow_time)
  @quick - @slow
}

fn smooth(average: F64, value: F64, time_constants: F64) -> F64 {
  value + (average - value) * (-time_constants).exp()
}
