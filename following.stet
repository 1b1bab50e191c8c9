// Sets a follower's acceleration to keep a time gap behind a leader.
//
// Make one Follower for each vehicle, and call `step` with each new Reading.

pub module

import ./src/comfort
import ./src/reading as readings
import ./src/response { Response }
import ./src/settings as setup

pub type Settings = setup.Settings
pub type BadSetting = setup.BadSetting
pub type Reading = readings.Reading
pub type BadReading = readings.BadReading

pub type Mode = cruising | following | reopening | braking_hard

pub data Command {
  // Apply this until the next step. At rest, a negative one means to hold the brakes.
  acceleration: F64,
  mode: Mode,
}

pub type Follower {
  pub readonly settings: Settings,
  // The time of the last step, and what it returned.
  time: Duration? = none,
  command: Command = Command { acceleration: 0.0, mode: :cruising },
  response: Response,
}
  claim setup.first_bad(@settings) is none

pub fn Follower.new(settings: Settings = Settings {}) -> Follower fails BadSetting {
  if setup.first_bad(settings) is some(name) { fail BadSetting { name } }
  Follower { settings, response: Response.new(settings, 0.0) }
}

// Returns what to do until the next step. A reading that's refused changes nothing.
pub fn Follower.step(edit self, reading: Reading) -> Command fails BadReading {
  claim if fails { identical(self, old self) }

  if reading.problem(@time) is some(problem) { fail problem }
  elapsed = if @time is some(last) { reading.time - last } else { @settings.period }
  if @time is none {
    @response = Response.new(@settings, reading.speed)
  } else {
    @response.update(@settings, @command.acceleration, elapsed.float_seconds(), reading.speed)
  }

  // The time until a decision takes effect. After a late step, the next may be as late.
  reaction = max(@settings.period, elapsed).float_seconds() + @response.cautious_lag()
  wanted = comfort.to_cruise(@settings, @response.speed(), reaction) - @response.drag()
  acceleration = comfort.limit(@settings, @command.acceleration, wanted, elapsed)

  @time = reading.time
  @command = Command { acceleration, mode: :cruising }
  @command
}

// The estimated time constant with which the vehicle follows a command, in seconds.
pub fn Follower.lag(self) -> F64 { @response.lag() }
