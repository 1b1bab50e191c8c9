// Sets a follower's acceleration to keep a time gap behind a leader.
//
// Make one Follower for each vehicle, and call `step` with each new Reading.

pub module

import ./src/comfort { Plan, Scene }
import ./src/leader { Leader }
import ./src/motion { Motion }
import ./src/reading as readings
import ./src/response { Response }
import ./src/settings as setup

pub type Settings = setup.Settings
pub type BadSetting = setup.BadSetting
pub type Reading = readings.Reading
pub type Ahead = readings.Ahead
pub type Gap = readings.Gap
pub type BadReading = readings.BadReading
pub type Mode = comfort.Mode

pub data Command {
  // Apply this until the next step. At rest, a negative one means to hold the brakes.
  acceleration: F64,
  mode: Mode,
}

// What's estimated about the leader, as of the last step.
pub data LeaderEstimate { id: Int, gap: F64, speed: F64, acceleration: F64 }

pub type Follower {
  pub readonly settings: Settings,
  // The last step's time and measured speed, and what it returned.
  time: Duration? = none,
  speed: F64 = 0.0,
  command: Command = Command { acceleration: 0.0, mode: :cruising },
  response: Response,
  leader: Leader? = none,
}
  claim setup.first_bad(@settings) is none

pub fn Follower.new(settings: Settings = Settings {}) -> Follower fails BadSetting {
  if setup.first_bad(settings) is some(name) { fail BadSetting { name } }
  Follower { settings, response: Response.new(settings, 0.0) }
}

// Returns what to do until the next step. A reading that's refused changes nothing.
pub fn Follower.step(edit self, reading: Reading) -> Command fails BadReading {
  claim if fails { identical(self, old self) }

  // A new leader's estimates come from this reading and our own motion alone.
  claim if succeeds and reading.ahead is :gap(gap) and (old @leader)?.id != gap.leader {
    identical(@leader, some(Leader.new(@settings, gap, reading.time, @response.motion())))
  }

  if reading.problem(@time) is some(problem) { fail problem }
  elapsed = if @time is some(last) { reading.time - last } else { @settings.period }
  @estimate_self(reading, elapsed)
  @estimate_leader(reading, elapsed)

  // The time until a decision takes effect. After a late step, the next may be as late.
  reaction = max(@settings.period, elapsed).float_seconds() + @response.cautious_lag()
  plan = @plan(reading.time, reaction)
  wanted = plan.acceleration - @response.drag()
  acceleration = comfort.limit(@settings, @command.acceleration, wanted, elapsed)

  @time = reading.time
  @speed = reading.speed
  @command = Command { acceleration, mode: plan.mode }
  @command
}

// The estimated time constant with which the vehicle follows a command, in seconds.
pub fn Follower.lag(self) -> F64 { @response.lag() }

// Returns none on a clear road.
pub fn Follower.leader_estimate(self) -> LeaderEstimate? {
  leader = try @leader
  time = try @time
  Motion { speed, acceleration } = leader.motion(time)
  LeaderEstimate { id: leader.id, gap: leader.gap(time), speed, acceleration }
}

fn Follower.estimate_self(edit self, reading: Reading, elapsed: Duration) {
  if @time is none {
    @response = Response.new(@settings, reading.speed)
  } else {
    @response.update(@settings, @command.acceleration, elapsed.float_seconds(), reading.speed)
  }
}

fn Follower.estimate_leader(edit self, reading: Reading, elapsed: Duration) {
  own = @response.motion()
  if edit @leader is some(leader) {
    leader.approach((@speed + reading.speed) / 2.0 * elapsed.float_seconds())
  }

  match reading.ahead {
    :gap(gap) => if edit @leader is some(leader) and leader.id == gap.leader {
      leader.measure(@settings, gap, reading.time, own)
    } else {
      @leader = Leader.new(@settings, gap, reading.time, own)
    }
    :clear => @leader = none
    :unknown => {}
  }
}

fn Follower.plan(self, time: Duration, reaction: F64) -> Plan {
  own = @response.motion()
  leader = @leader else return Plan {
    acceleration: comfort.to_cruise(@settings, own.speed, reaction),
    mode: :cruising,
  }

  time_gap = @settings.min_time_gap.float_seconds()
  scene = Scene {
    own,
    leader: leader.motion(time),
    is_leader_parked: leader.seems_parked(time),
    gap: leader.gap(time),
    wanted_gap: @settings.standstill_gap + time_gap * max(own.speed, 0.0),
    time_gap,
    lag: @response.lag(),
    reaction,
  }

  comfort.behind_leader(@settings, scene, @command.mode)
}
