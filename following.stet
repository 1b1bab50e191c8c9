// Sets a follower's acceleration to keep a time gap behind a leader.
//
// Make one Follower for each vehicle, and call `step` with each new Reading.

pub module

must not panic

import ./src/braking
import ./src/comfort { Plan, Scene }
import ./src/crest
import ./src/leader { Leader, Sighting }
import ./src/motion { Motion }
import ./src/odometer { Odometer }
import ./src/reading as readings
import ./src/response { Response }
import ./src/ripple { Sample }
import ./src/rounding
import ./src/route { Demand, Own }
import ./src/settings as setup
import ./src/time_gap as time_gaps { Choice, Conditions }

pub type Settings = setup.Settings
pub type BadSetting = setup.BadSetting
pub type Reading = readings.Reading
pub type Ahead = readings.Ahead
pub type Gap = readings.Gap
pub type Message = readings.Message
pub type Limit = readings.Limit
pub type BadReading = readings.BadReading
pub type Mode = comfort.Mode

pub data Command {
  // Apply this until the next step. At rest, a negative one means to hold the brakes.
  acceleration: F64,
  mode: Mode,
  // The time gap that the follower is aiming for.
  time_gap: Duration,
  // Whether the gap sensor's last report is older than the setting `stale_after`.
  is_stale: Bool,
  // How far the follower would go before it could stop, and how far it's safe to go. The room is
  // infinite when there's no leader and no stop.
  stopping_distance: F64,
  room: F64,
  // Whether the reading's optional stop now counts as a stop.
  has_taken_optional_stop: Bool = false,
}

// What's estimated about the leader, as of the last step.
pub data LeaderEstimate {
  id: Int,
  gap: F64,
  speed: F64,
  acceleration: F64,
  // Whether the speed and acceleration come from a message, and not from the gaps.
  is_announced: Bool,
  // How many times more the follower's speed ripples than the leader's. Above 1, it's amplifying.
  // This is none unless it's following a leader whose ripple stands out from the noise.
  ripple_gain: F64?,
}

pub type Follower {
  pub readonly settings: Settings,
  // The last step's time and measured speed, and what it returned.
  time: Duration? = none,
  speed: F64 = 0.0,
  command: Command,
  choice: Choice,
  response: Response,
  odometer: Odometer = Odometer.new(0.0),
  leader: Leader? = none,
  // When the sensor last found the road clear. This matters only while there's no leader.
  clear_at: Duration? = none,
}
  claim setup.first_bad(@settings) is none
  claim @settings.min_time_gap <= @choice.time_gap <= @command.time_gap <= @settings.max_time_gap
  claim if @time is none { @command.time_gap == @settings.min_time_gap }
  claim -@settings.hard_braking <= @command.acceleration <= @settings.comfort_acceleration

pub fn Follower.new(settings: Settings = Settings {}) -> Follower fails BadSetting {
  claim fails == (setup.first_bad(settings) is not none)
  claim if succeeds {
    identical(result.settings, settings) and result.sensed_at() is none
  }

  if setup.first_bad(settings) is some(name) { fail BadSetting { name } }
  time_gap = settings.min_time_gap
  command = Command {
    acceleration: 0.0,
    mode: :cruising,
    time_gap,
    is_stale: true,
    stopping_distance: 0.0,
    room: F64.infinity(),
  }

  Follower { settings, command, choice: Choice { time_gap }, response: Response.new(settings, 0.0) }
}

// Returns what to do until the next step. A reading that's refused changes nothing.
pub fn Follower.step(edit self, reading: Reading) -> Command fails BadReading {
  claim never allocates
  claim fails == not is_acceptable(@settings, reading, old @time)
  claim if fails { identical(self, old self) } else { identical(result, @command) }
  claim identical(@settings, old @settings)
  claim if succeeds { @time == reading.time and identical(@speed, reading.speed) }

  claim if succeeds { obeys_limits(@settings, result) }
  claim if succeeds {
    result.mode == :braking_hard or can_stop(@settings, reading.speed, result.room)
  }

  spec interval = if (old @time) is some(last) { reading.time - last } else { old @settings.period }
  claim if succeeds { can_react(self, reading.speed, interval, result) }
  claim if succeeds { predicts_its_stop(self, reading.speed, interval, result) }

  claim if succeeds { follows_the_gaps(old self, self, reading, interval) }
  claim if succeeds { knows_its_room(self, old @command.mode, reading, result) }

  claim if succeeds { respects_the_gap(old self, self, reading, result.room) }

  claim if succeeds { not (result.room > room_behind_leader(self, reading.time)) }
  claim if succeeds and reading.stop is some(distance) {
    stays_before(self, reading.speed, interval, result, distance)
  }

  claim if succeeds and result.has_taken_optional_stop {
    reading.optional_stop is some(distance)
      and stays_before(self, reading.speed, interval, result, distance)
  }

  claim if succeeds and old @command.has_taken_optional_stop {
    result.has_taken_optional_stop == (reading.optional_stop is not none)
  }

  claim if succeeds { keeps_track_of_time(old self, self, reading) }
  claim if succeeds {
    result.is_stale == not (@sensed_at() is some(at) and reading.time - at <= @settings.stale_after)
  }

  claim if succeeds and result.is_stale {
    result.time_gap >= old @command.time_gap and result.acceleration <= 0.0
  }

  claim if succeeds { changes_gradually(old self, interval, result) }
  claim if succeeds {
    result.time_gap >= (reading.chosen_time_gap else @settings.min_time_gap)
  }

  claim if succeeds {
    remembers_the_choice(old self, @choice, reading, result.is_stale)
  }

  claim if succeeds {
    moves_its_time_gap(
      old self,
      @choice.time_gap,
      @wanted_time_gap(@choice.time_gap, @reaction(interval)),
      interval,
      result,
    )
  }

  claim if succeeds { keeps_leaders_apart(old self, self, reading) }
  claim if succeeds { hears_only_its_leader(old self, self, reading) }

  if reading.problem(@settings, @time) is some(problem) { fail problem }
  elapsed = if @time is some(last) { reading.time - last } else { @settings.period }
  @estimate_self(reading, elapsed)
  demand = @demand(reading, elapsed)
  @estimate_leader(reading, elapsed, demand)
  choice = @next_choice(reading, elapsed)

  proof gap_caps_the_room(self, reading, demand.stop)
  @command = @decide(reading, elapsed, demand, choice)
  @choice = choice
  @time = reading.time
  @speed = reading.speed
  @command
}

// The estimated time constant with which the vehicle follows a command, in seconds.
pub fn Follower.lag(self) -> F64 { @response.lag() }

// Returns none on a clear road.
pub fn Follower.leader_estimate(self) -> LeaderEstimate? {
  leader = try @leader
  time = try @time
  Motion { speed, acceleration } = leader.motion(@settings, time)
  is_announced = leader.announced_motion(@settings, time) is not none
  LeaderEstimate {
    id: leader.id,
    gap: leader.gap(time),
    speed,
    acceleration,
    is_announced,
    ripple_gain: leader.ripple.gain,
  }
}

fn Follower.estimate_self(edit self, reading: Reading, elapsed: Duration) {
  claim identical(self, Follower { ..old self, response: @response, odometer: @odometer })
  claim identical(@odometer.speed, reading.speed)

  if @time is none {
    @response = Response.new(@settings, reading.speed)
    @odometer = Odometer.new(reading.speed)
  } else {
    @response.update(@settings, @command.acceleration, elapsed.float_seconds(), reading.speed)
    @odometer.advance(elapsed.float_seconds(), reading.speed)
  }
}

fn Follower.estimate_leader(edit self, reading: Reading, elapsed: Duration, demand: Demand) {
  proved require identical(@odometer.speed, reading.speed)

  claim identical(self, Follower { ..old self, leader: @leader, clear_at: @clear_at })
  claim follows_the_gaps(old self, self, reading, elapsed)
  claim keeps_track_of_time(old self, self, reading)
  claim keeps_leaders_apart(old self, self, reading)
  claim hears_only_its_leader(old self, self, reading)

  match reading.ahead {
    :clear => {
      @leader = none
      @clear_at = reading.time
    }
    :gap(gap) if @leader?.id != gap.leader =>
      @leader = Leader.new(@settings, gap, reading.message, reading.time, @odometer)
    :gap(_) | :unknown => if edit @leader is some(leader) {
      leader.approach((@speed + reading.speed) / 2.0 * elapsed.float_seconds())
      if reading.ahead is :gap(gap) { leader.measure(@settings, gap, reading.time, @odometer) }
      leader.hear(reading.message, reading.time)
      leader.note_silence(@settings, reading.time, elapsed)
      @measure_ripple(reading, elapsed, demand)
    }
  }
}

fn Follower.measure_ripple(edit self, reading: Reading, elapsed: Duration, demand: Demand) {
  claim identical(self, Follower { ..old self, leader: @leader })
  claim @leader?.id == (old @leader)?.id and @sensed_at() == (old self).sensed_at()
  claim identical(@leader?.sighting, (old @leader)?.sighting)
  claim identical(@leader?.heard, (old @leader)?.heard)

  delay = @delay(@command.time_gap, @choice.time_gap, @reaction(elapsed))
  time_gap = @command.time_gap - delay
  wanted_gap = @wanted_gap(time_gap, reading.speed, @reaction(elapsed))
  edit leader = @leader else return
  sample = Sample {
    speed: reading.speed,
    gap: leader.gap(reading.time - delay),
    wanted_gap,
    time_gap: time_gap.float_seconds(),
    gap_noise: leader.noise(),
    spare_room: @command.room - @command.stopping_distance,
    is_cruising: @command.mode is :cruising,
    is_stale: @command.is_stale,
    is_slowing_for_route: demand.is_slowing(@settings),
    speed_limit: demand.speed_limit,
    is_under_way: @response.is_under_way(@settings),
    is_new_choice: @choice.change != :same,
    estimated_speed: @response.motion().speed,
  }

  largest_margin = (@settings.max_time_gap - @choice.time_gap).float_seconds()
  leader.ripple.update(sample, elapsed.float_seconds(), largest_margin)
}

fn Follower.next_choice(self, reading: Reading, elapsed: Duration) -> Choice {
  time_gap = reading.chosen_time_gap else @settings.min_time_gap
  if @time is none { return Choice { time_gap } }
  is_adjusting = @choice.is_adjusting and @is_off_its_gap(reading.time, elapsed)
  Choice { ..@choice, is_adjusting }.next(time_gap, @is_stale(reading.time))
}

fn Follower.is_off_its_gap(self, time: Duration, elapsed: Duration) -> Bool {
  leader = @leader else return false
  delay = @delay(@command.time_gap, @choice.time_gap, @reaction(elapsed))
  wanted = @wanted_gap(@command.time_gap - delay, @response.motion().speed, @reaction(elapsed))
  (leader.gap(time - delay) - wanted).abs() > 0.01 * wanted
}

// What the route asks for. It depends on the follower's own motion, and never on its leader.
fn Follower.demand(self, reading: Reading, elapsed: Duration) -> Demand {
  claim counts_its_stops(reading, result)
  claim if @command.has_taken_optional_stop {
    result.has_taken_optional_stop == (reading.optional_stop is not none)
  }

  var demand = Demand { stop: reading.stop }
  if not reading.limits.is_empty() {
    demand.speed_limit = route.lowest_limit(reading.limits)
    demand.for_limits = route.to_keep(@settings, @own(elapsed), reading.limits)
  }

  if reading.optional_stop is some(distance)
      and (@command.has_taken_optional_stop or @can_take(distance, reading.speed, elapsed)) {
    demand.has_taken_optional_stop = true
    demand.stop = min(reading.stop else distance, distance)
  }

  if demand.stop is some(distance) {
    demand.for_stop = route.to_stop(@settings, @own(elapsed), distance)
  }

  demand
}

// Whether it could stop at a line within the comfort limits, starting at this step.
fn Follower.can_take(self, distance: F64, speed: F64, elapsed: Duration) -> Bool {
  own = @own(elapsed)
  command = max(@command.acceleration, -@settings.comfort_braking)
  push = @greatest_push(command, speed, own.reaction)
  needed = max(
    route.comfortable_distance(@settings, own, command, push),
    braking.stopping_distance(speed, push, own.reaction, @deceleration()),
  )
  needed <= braking.room_before(@settings, distance, speed, @command.mode is :braking_hard)
}

fn Follower.own(self, elapsed: Duration) -> Own {
  reaction = @reaction(elapsed)
  Own {
    motion: @response.motion(),
    is_at_rest: @response.is_at_rest(),
    speed_noise: @response.noise(),
    lag: @response.lag(),
    cautious_lag: @planned_lag(),
    reaction,
    drag: @response.drag(),
    drag_spread: @response.drag_spread(),
    descent: @response.descent(),
    drag_to_brake_against: @response.drag_to_brake_against(),
    time_to_find_slope: @response.time_to_find_slope(@settings),
    roll: @roll(reaction),
    stopping_distance: @command.stopping_distance,
  }
}

fn Follower.decide(
  self,
  reading: Reading,
  elapsed: Duration,
  demand: Demand,
  choice: Choice,
) -> Command {
  require elapsed > 0s
  proved require counts_its_stops(reading, demand)
  proved require @settings.min_time_gap <= choice.time_gap <= @settings.max_time_gap

  claim obeys_limits(@settings, result)
  claim result.mode == :braking_hard or can_stop(@settings, reading.speed, result.room)
  claim can_react(self, reading.speed, elapsed, result)
  claim predicts_its_stop(self, reading.speed, elapsed, result)
  claim knows_its_room(self, @command.mode, reading, result)
  claim @settings.min_time_gap <= result.time_gap <= @settings.max_time_gap
  claim result.has_taken_optional_stop == demand.has_taken_optional_stop
  claim not (result.room > room_behind_leader(self, reading.time))
  claim identical(result.room, @room(reading, demand.stop))
  claim if demand.stop is some(distance) { not (result.room > distance) }
  claim result.mode == :braking_hard or result.room >= 0.0
  claim result.is_stale == @is_stale(reading.time)
  claim if result.is_stale and @time is not none { result.time_gap >= @command.time_gap }
  claim if result.is_stale { result.acceleration <= 0.0 }
  claim changes_gradually(self, elapsed, result)
  claim result.time_gap == @next_time_gap(choice, @reaction(elapsed), elapsed, result.is_stale)

  reaction = @reaction(elapsed)
  is_stale = @is_stale(reading.time)
  time_gap = @next_time_gap(choice, reaction, elapsed, is_stale)

  room = @room(reading, demand.stop)
  plan = if is_stale {
    Plan { acceleration: -@settings.comfort_braking, mode: :reopening }
  } else {
    @plan(reading.time, time_gap, reaction, room, demand, choice)
  }

  // A blind follower stops accelerating at once, however that jerks.
  previous = if is_stale { min(@command.acceleration, 0.0) } else { @command.acceleration }
  acceleration = comfort.limit(@settings, previous, plan.acceleration, elapsed)

  stopping_distance = @stopping_distance(acceleration, reading.speed, elapsed)
  command = Command {
    acceleration,
    mode: plan.mode,
    time_gap,
    is_stale,
    stopping_distance,
    room,
    has_taken_optional_stop: demand.has_taken_optional_stop,
  }

  if stopping_distance <= room { return command }
  Command { ..command, acceleration: -@settings.hard_braking, mode: :braking_hard }
}

fn Follower.stopping_distance(self, command: F64, speed: F64, elapsed: Duration) -> F64 {
  require elapsed > 0s

  claim if command.is_nan() { result.is_nan() }
  claim not (result < 0.0)
  claim result.is_nan() or can_stop(@settings, speed, result)
  claim result.is_nan() or is_enough_to_react(self, speed, elapsed, result)
  claim is_its_stop(self, command, speed, elapsed, result)

  reaction = @reaction(elapsed)
  push = @greatest_push(command, speed, reaction)
  spec downhill = @settings.hard_braking - @settings.steepest_descent
  proof braking.weaker_goes_further(speed, @deceleration(), @settings.hard_braking)
  proof braking.weaker_goes_further(speed, @deceleration(), downhill)
  spec travel = speed * reaction
  proof rounding.larger_sum(
    speed * speed / (2.0 * downhill),
    speed * speed / (2.0 * @deceleration()),
    travel,
    travel,
  )
  braking.stopping_distance(speed, push, reaction, @deceleration())
}

// A quick motor, a slope or a wrong speed can all pass for quick brakes, so those are never counted
// on. The extra tenth leaves room for noise, as it does in a lag that's been learned.
fn Follower.planned_lag(self) -> F64 {
  max(@response.cautious_lag, 1.1 * @settings.lag.float_seconds())
}

fn Follower.reaction(self, elapsed: Duration) -> F64 {
  braking.reaction_time(@settings, elapsed, @planned_lag())
}

fn Follower.deceleration(self) -> F64 {
  braking.deceleration(@settings, @response.drag_to_brake_against())
}

// The most that the vehicle could accelerate until a command has taken effect. Once it's moving,
// that includes a crest. Its measured speed counts too, as a crest can fool the estimate.
fn Follower.greatest_push(self, command: F64, speed: F64, reaction: F64) -> F64 {
  claim if command.is_nan() { result.is_nan() }

  push = @response.greatest_push(command)
  is_moving = speed > 4.0 * @settings.speed_noise or not @response.may_be_standing
  if not (is_moving and crest.is_expected(@settings)) { return push }
  tip = crest.tip(@settings, @response.sure_drag())
  crest.push(@settings, push, tip, speed, reaction, @planned_lag())
}

// How far a crest could take a follower that's barely moving.
fn Follower.roll(self, reaction: F64) -> F64 {
  tip = crest.tip(@settings, @response.drag())
  push = crest.push(@settings, 0.0, tip, 0.0, reaction, @planned_lag())
  braking.stopping_distance(0.0, push, reaction, @deceleration())
}

fn Follower.room(self, reading: Reading, stop: F64?) -> F64 {
  claim not (result > room_behind_leader(self, reading.time))
  claim result.is_nan() or not room_behind_leader(self, reading.time).is_nan()
  claim if stop is some(distance) { not (result > distance) }

  var room = if @leader is some(leader) {
    leader.room(@settings, reading.time)
  } else {
    F64.infinity()
  }

  is_braking_hard = @command.mode is :braking_hard
  if stop is some(distance) {
    room = min(room, braking.room_before(@settings, distance, reading.speed, is_braking_hard))
  }

  if is_braking_hard { room - braking.release_reserve(reading.speed) } else { room }
}

fn Follower.is_stale(self, time: Duration) -> Bool {
  sensed_at = @sensed_at() else return true
  time - sensed_at > @settings.stale_after
}

// When the gap sensor's latest report was true.
fn Follower.sensed_at(self) -> Duration? {
  if @leader is some(leader) { leader.measured_at } else { @clear_at }
}

fn Follower.next_time_gap(
  self,
  choice: Choice,
  reaction: F64,
  elapsed: Duration,
  is_stale: Bool,
) -> Duration {
  require choice.time_gap <= @settings.max_time_gap

  target = @wanted_time_gap(choice.time_gap, reaction)
  if @time is none {
    target
  } else {
    time_gaps.adapt(@command.time_gap, target, elapsed, is_stale, choice.change)
  }
}

fn Follower.wanted_time_gap(self, chosen: Duration, reaction: F64) -> Duration {
  require chosen <= @settings.max_time_gap

  time_gaps.allowed(@settings, chosen, time_gaps.wanted(@settings, @conditions(chosen, reaction)))
}

// Guessing what the leader has done since a late gap would amplify ripples and noise. So it follows
// the leader as it was this long ago, at a time gap that's as much shorter. That takes only what
// the time gap has to spare, which is all of the gap's age once it has widened for that.
fn Follower.delay(self, time_gap: Duration, chosen: Duration, reaction: F64) -> Duration {
  require chosen <= @settings.max_time_gap

  lateness = @leader?.lateness else 0s
  if lateness == 0s { return 0s }
  prompt = Conditions { ..@conditions(chosen, reaction), silence: 0.0, ripple_margin: 0.0 }
  needed = time_gaps.allowed(@settings, chosen, time_gaps.wanted(@settings, prompt))
  min(lateness, max(time_gap - needed, 0s))
}

fn Follower.conditions(self, chosen: Duration, reaction: F64) -> Conditions {
  Conditions {
    chosen: chosen.float_seconds(),
    speed: @response.motion().speed,
    reaction,
    descent: @response.descent(),
    tip: crest.tip(@settings, @response.drag()),
    gap_noise: @gap_noise(),
    speed_noise: @response.noise(),
    silence: @leader?.silence else 0.0,
    ripple_margin: if @leader is some(leader) { leader.ripple.margin } else { 0.0 },
  }
}

fn Follower.wanted_gap(self, time_gap: Duration, speed: F64, reaction: F64) -> F64 {
  time_gaps.distance(@settings, time_gap, speed, @gap_noise(), @roll(reaction))
}

fn Follower.gap_noise(self) -> F64 {
  if @leader is some(leader) { leader.noise() } else { @settings.gap_noise }
}

fn Follower.plan(
  self,
  time: Duration,
  time_gap: Duration,
  reaction: F64,
  room: F64,
  demand: Demand,
  choice: Choice,
) -> Plan {
  require choice.time_gap <= @settings.max_time_gap

  claim result.mode != :braking_hard

  own = @response.motion()
  var plan = Plan {
    acceleration: min(comfort.to_cruise(@settings, own.speed, reaction), demand.for_limits),
    mode: :cruising,
  }

  if @leader is some(leader) {
    delay = @delay(time_gap, choice.time_gap, reaction)
    scene = Scene {
      own,
      is_at_rest: @response.is_at_rest(),
      leader: leader.motion(@settings, time, delay),
      is_leader_parked: leader.seems_parked(@settings, time, delay),
      gap: leader.gap(time - delay),
      wanted_gap: @wanted_gap(time_gap - delay, own.speed, reaction),
      waiting_share: @waiting_share(leader, time),
      time_gap: (time_gap - delay).float_seconds(),
      lag: @response.lag(),
      drag: @response.drag(),
      descent: @response.descent(),
      reaction,
      for_limits: demand.for_limits,
      is_adjusting: choice.is_adjusting,
    }

    plan = comfort.behind_leader(@settings, scene, @command.mode)
  }

  plan = demand.before_stop(@settings, plan, @command.mode is :cruising)
  Plan { ..plan, acceleration: @against_drag(plan.acceleration, reaction, room) }
}

// How far beyond the wanted gap it holds its brakes behind a parked leader, as a share of that gap.
// Echoes can leave it just where noise would keep moving it off. So among them, it draws closer
// before it stops, and waits for more before it starts.
fn Follower.waiting_share(self, leader: Leader, time: Duration) -> F64 {
  if not leader.screen.is_wary(time) { return comfort.waiting_share }
  is_holding = @response.drive() + @response.drag() < -0.08 * @settings.comfort_braking
  if is_holding and @response.is_at_rest() { 3.0 * comfort.waiting_share } else { 0.0 }
}

// What to command in order to get the wanted acceleration.
fn Follower.against_drag(self, wanted: F64, reaction: F64, room: F64) -> F64 {
  // If the doubtful drag vanished, the whole push would take effect. That may use up half of the
  // room, so that neither the push itself nor noise sets off hard braking.
  doubt = @response.doubtful_drag()
  speed = @response.motion().speed
  safe = braking.acceleration_within(speed, room / 2.0, reaction, @deceleration()) - doubt
  acceleration = if @response.may_be_standing {
    // Drag is found at a rate that's proportional to the push. So a gentle start pushes harder once
    // it has met some, or it would take far longer than a brisk one.
    min(wanted + min(doubt, 6.0 * max(wanted, 0.0)), safe)
  } else {
    // Once it's moving, only the correction for doubtful drag gives way.
    safe.clamp(wanted - doubt, wanted)
  }

  acceleration - @response.drag()
}

// The claims above are written in these terms.

// It brakes hard unless it's sure to have room, and otherwise stays within the comfort limits.
spec fn obeys_limits(settings: Settings, command: Command) -> Bool {
  if command.stopping_distance <= command.room {
    command.mode != :braking_hard
      and -settings.comfort_braking <= command.acceleration <= settings.comfort_acceleration
  } else {
    command.mode == :braking_hard and command.acceleration == -settings.hard_braking
  }
}

// Plain physics, which no estimate of the follower's lag or acceleration can talk it out of.
spec fn can_stop(settings: Settings, speed: F64, room: F64) -> Bool {
  if speed >= 0.0 { speed * speed / (2.0 * settings.hard_braking) <= room }
}

// The seconds until it could brake: the wait for a next step that's as late as this one, and then
// the lag that it plans for.
spec fn time_to_react(follower: Follower, interval: Duration) -> F64 {
  max(follower.settings.period, interval).float_seconds() + max(lag_to_allow_for(follower), 0.01)
}

// Whatever it has learned, its brakes may be as slow as the settings say, and a tenth more.
spec fn lag_to_allow_for(follower: Follower) -> F64 {
  max(follower.response.cautious_lag, 1.1 * follower.settings.lag.float_seconds())
}

// Unless it brakes hard, it has room to go on at its speed until it could brake, and then to stop
// down its steepest descent.
spec fn can_react(follower: Follower, speed: F64, interval: Duration, command: Command) -> Bool {
  if command.mode != :braking_hard { is_enough_to_react(follower, speed, interval, command.room) }
}

spec fn is_enough_to_react(follower: Follower, speed: F64, interval: Duration, room: F64) -> Bool {
  settings = follower.settings
  slowing = speed * speed / (2.0 * (settings.hard_braking - settings.steepest_descent))
  if speed > 0.0 { slowing + speed * time_to_react(follower, interval) <= room }
}

spec fn predicts_its_stop(
  follower: Follower,
  speed: F64,
  interval: Duration,
  command: Command,
) -> Bool {
  if command.mode != :braking_hard {
    is_its_stop(follower, command.acceleration, speed, interval, command.stopping_distance)
  }
}

// The stopping distance allows for the new command, a drive that's still pushing harder, a downhill
// slope, and the loss of any drag that moving hasn't tested. If a steepest descent is set, it
// allows for the road tipping that far too, and may be shorter than that only at a crawl.
spec fn is_its_stop(
  follower: Follower,
  command: F64,
  speed: F64,
  interval: Duration,
  distance: F64,
) -> Bool {
  opaque

  response = follower.response
  settings = follower.settings
  steepest = settings.steepest_descent
  slope = response.drag() + response.doubtful_drag()
  usual = max(response.drive(), max(command, response.stated_drive)) + slope
  push = if steepest > 0.0 { usual + max(steepest - slope, 0.0) } else { usual }
  time = time_to_react(follower, interval)
  brakes = settings.hard_braking
  hill = max(response.drag(), response.lasting_drag) + response.hidden_descent()
  deceleration = max(brakes - max(hill, steepest), brakes / 10.0)
  is_past_a_crawl =
    speed > 4.0 * settings.speed_noise and speed >= steepest * lag_to_allow_for(follower)
  if steepest == 0.0 or is_past_a_crawl {
    braking.is_textbook_stop(distance, speed, push, time, deceleration)
  }
}

// The leader is never placed beyond a gap that has just been measured. Without a new gap it stays
// where it was, and the follower closes in. At first sight, its speed is the follower's.
spec fn follows_the_gaps(
  before: Follower,
  after: Follower,
  reading: Reading,
  interval: Duration,
) -> Bool {
  leader = after.leader else return true
  seen = leader.sighting
  if before.leader is some(last) and last.id == leader.id {
    if reading.ahead is :gap(gap) and reading.time - gap.age > last.measured_at {
      return not (seen.distance > gap.distance)
    }

    moved = (before.speed + reading.speed) / 2.0 * interval.float_seconds()
    identical(seen, Sighting { ..last.sighting, distance: last.sighting.distance - moved })
  } else {
    reading.ahead is :gap(gap)
      and not (seen.distance > gap.distance)
      and identical(seen.speed, reading.speed)
  }
}

// The room ends where the leader would stop from that place, or at a stop if that's nearer, less
// the reserves.
spec fn knows_its_room(
  follower: Follower,
  last_mode: Mode,
  reading: Reading,
  command: Command,
) -> Bool {
  is_braking_hard = last_mode is :braking_hard
  quarter = follower.settings.standstill_gap / 4.0
  travel = 0.25 * max(reading.speed, 0.0)
  behind = room_behind_leader(follower, reading.time)
  usual = match nearest_stop(reading, command.has_taken_optional_stop) {
    some(stop) => min(behind, stop - if is_braking_hard { quarter } else { min(quarter, travel) })
    none => behind
  }

  identical(command.room, if is_braking_hard { usual - travel } else { usual })
}

// An optional stop counts only once it's been taken.
spec fn nearest_stop(reading: Reading, is_taken: Bool) -> F64? {
  if not is_taken { return reading.stop }
  taken = try reading.optional_stop
  min(reading.stop else taken, taken)
}

spec fn counts_its_stops(reading: Reading, demand: Demand) -> Bool {
  identical(demand.stop, nearest_stop(reading, demand.has_taken_optional_stop))
    and if demand.has_taken_optional_stop { reading.optional_stop is not none }
}

// Whatever else it sees, its room ends by the line. It brakes hard if it's past the line, or
// couldn't go on until it could brake, and still stop there down its steepest descent.
spec fn stays_before(
  follower: Follower,
  speed: F64,
  interval: Duration,
  command: Command,
  line: F64,
) -> Bool {
  not (command.room > line)
    and if command.mode != :braking_hard {
      line >= 0.0 and is_enough_to_react(follower, speed, interval, line)
    }
}

spec fn room_behind_leader(follower: Follower, time: Duration) -> F64 {
  leader = follower.leader else return F64.infinity()
  settings = follower.settings
  speed = leader.sure_speed(settings, time)
  slowing = speed * speed.abs() / (2.0 * max(settings.leader_braking, settings.hard_braking))
  leader.sighting.distance + slowing - settings.standstill_gap / 2.0
}

// However the doubts are worked out, a new gap caps the room: the leader can't stop any further off
// than that gap, plus its braking distance at its estimated speed.
spec fn respects_the_gap(before: Follower, after: Follower, reading: Reading, room: F64) -> Bool {
  :gap(gap) = reading.ahead else return true
  leader = after.leader else return false
  is_news = before.leader?.id != gap.leader or before.sensed_at() != after.sensed_at()
  if is_news { not (room > most_room(after.settings, gap, leader)) }
}

spec fn most_room(settings: Settings, gap: Gap, leader: Leader) -> F64 {
  speed = max(leader.sighting.speed, 0.0)
  slowing = speed * speed / (2.0 * max(settings.leader_braking, settings.hard_braking))
  gap.distance + slowing - settings.standstill_gap / 2.0
}

// Only the gap sensor's reports keep the readings fresh, and only as of when they were measured.
spec fn keeps_track_of_time(before: Follower, after: Follower, reading: Reading) -> Bool {
  match reading.ahead {
    :clear => after.sensed_at() == reading.time
    :unknown => after.sensed_at() == before.sensed_at()
    :gap(gap) => if before.leader is some(last) and last.id == gap.leader {
      after.sensed_at() == max(last.measured_at, reading.time - gap.age)
    } else {
      after.sensed_at() == reading.time - gap.age
    }
  }
}

// The acceleration keeps to the limit on jerk, except into or out of hard braking. Going stale cuts
// the power at once, and then puts the brakes on as fast as comfort allows.
spec fn changes_gradually(before: Follower, interval: Duration, command: Command) -> Bool {
  settings = before.settings
  last = before.command
  start = if command.is_stale { min(last.acceleration, 0.0) } else { last.acceleration }
  change = settings.comfort_jerk * interval.float_seconds()
  is_calm = command.mode != :braking_hard and last.acceleration >= -settings.comfort_braking
  (if is_calm { start - change <= command.acceleration <= start + change })
    and if command.is_stale {
      command.acceleration <= max(start - change, -settings.comfort_braking)
    }
}

// Giving no choice is choosing the minimum. A shorter choice waits only if it came while the
// readings were stale, and only until a fresh step that brings no longer one.
spec fn remembers_the_choice(
  before: Follower,
  after: Choice,
  reading: Reading,
  is_stale: Bool,
) -> Bool {
  last = before.choice
  chosen = reading.chosen_time_gap else before.settings.min_time_gap
  is_waiting = if chosen > last.time_gap {
    last.is_waiting
  } else {
    is_stale and (last.is_waiting or chosen < last.time_gap)
  }

  after.time_gap == chosen and after.is_waiting == (before.time is not none and is_waiting)
}

// A new choice takes the time gap straight to the `wanted` one, but only the way that the driver
// asked, and never down while the readings are stale. By itself, the time gap widens by at most a
// tenth of the time that passes, and shrinks by a fiftieth.
spec fn moves_its_time_gap(
  before: Follower,
  chosen: Duration,
  wanted: Duration,
  interval: Duration,
  command: Command,
) -> Bool {
  if before.time is none { return command.time_gap == wanted }
  last = before.command.time_gap
  if chosen > before.choice.time_gap {
    command.time_gap == max(last, wanted)
  } else if chosen < before.choice.time_gap {
    command.time_gap == if command.is_stale { last } else { min(last, wanted) }
  } else if before.choice.is_waiting and not command.is_stale {
    command.time_gap == min(last, wanted)
  } else {
    last - interval / 50 <= command.time_gap <= last + interval / 10
  }
}

// A new leader's estimates come from this reading and the follower's own motion alone.
spec fn keeps_leaders_apart(before: Follower, after: Follower, reading: Reading) -> Bool {
  match reading.ahead {
    :clear => after.leader is none
    :unknown => after.leader?.id == before.leader?.id
    :gap(gap) => after.leader is some(leader)
      and leader.id == gap.leader
      and if before.leader?.id != gap.leader {
        own = after.odometer
        identical(leader, Leader.new(after.settings, gap, reading.message, reading.time, own))
      }
  }
}

// The message that's kept is the latest sound one from this leader, and never anyone else's.
spec fn hears_only_its_leader(before: Follower, after: Follower, reading: Reading) -> Bool {
  leader = after.leader else return true
  kept = if before.leader is some(last) and last.id == leader.id { last.heard } else { none }
  message = reading.message else return identical(leader.heard, kept)
  sent_at = reading.time - message.age
  is_sound = message.speed.abs() <= 1e6 and message.acceleration.abs() <= 1e6 and message.age >= 0s
  if message.sender != leader.id
      or not is_sound
      or (kept is some(last) and sent_at < last.sent_at) {
    return identical(leader.heard, kept)
  }

  leader.heard is some(heard)
    and heard.sent_at == sent_at
    and heard.motion.speed == message.speed
    and heard.motion.acceleration == message.acceleration
}

spec fn is_acceptable(settings: Settings, reading: Reading, last_time: Duration?) -> Bool {
  (if last_time is some(last) { reading.time > last })
    and reading.speed.abs() <= 1e6
    and (if reading.ahead is :gap(gap) { gap.distance.abs() <= 1e6 and gap.age >= 0s })
    and (every limit in reading.limits {
      1e-6 <= limit.speed <= 1e6 and -1e6 <= limit.start <= limit.end <= 1e6
    })
    and (if reading.stop is some(distance) { distance.abs() <= 1e6 })
    and (if reading.optional_stop is some(distance) { distance.abs() <= 1e6 })
    and if reading.chosen_time_gap is some(chosen) {
      settings.min_time_gap <= chosen <= settings.max_time_gap
    }
}

// The step from a leader that's placed no further off than the gap, to `respects_the_gap`.
proof fn gap_caps_the_room(follower: Follower, reading: Reading, stop: F64?) {
  require is_acceptable(follower.settings, reading, none)

  claim if reading.ahead is :gap(gap)
      and follower.leader is some(leader)
      and not (leader.sighting.distance > gap.distance) {
    not (follower.room(reading, stop) > most_room(follower.settings, gap, leader))
  }

  :gap(gap) = reading.ahead else return
  leader = follower.leader else return
  seen = leader.sighting
  if seen.distance > gap.distance { return }
  speed = leader.sure_speed(follower.settings, reading.time)
  reserve = braking.release_reserve(reading.speed)
  braking.less_room(
    follower.settings,
    seen.distance,
    gap.distance,
    speed,
    max(seen.speed, 0.0),
    reserve,
  )
}
