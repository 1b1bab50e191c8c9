// What a follower is told at each step.
import ./settings { Settings, is_positive, largest }

pub data Reading {
  // The time since any fixed start. It has to advance at each step.
  time: Duration,
  // The follower's own speed.
  speed: F64,
  ahead: Ahead,
  message: Message? = none,
  // In any order. The lowest that applies wins.
  limits: List<Limit> = [],
  // The distance from the follower's front to a line that it mustn't pass, such as a red light.
  stop: F64? = none,
  // The distance to a line to stop at only if that can be done comfortably, such as an amber light.
  optional_stop: F64? = none,
  // The driver's choice, from `min_time_gap` to `max_time_gap`. With none, it's the minimum.
  chosen_time_gap: Duration? = none,
}

// What the gap sensor reports.
pub type Ahead =
  | gap(Gap)
  // The sensor works, and nothing is in its range.
  | clear
  // The sensor has nothing new, or has failed.
  | unknown

pub data Gap {
  // Identifies the vehicle that was measured.
  leader: Int,
  // From the follower's front to the leader's back.
  distance: F64,
  // How long before the reading's time it was measured. This should be no more than 2 s.
  age: Duration = 0s,
}

// A speed limit, which applies from its start up to its end. Those are distances from the
// follower's front, so a negative start means that it has begun.
pub data Limit { speed: F64, start: F64, end: F64 }

fn Limit.is_sound(self) -> Bool {
  is_positive(@speed) and is_in_range(@start) and is_in_range(@end) and @start <= @end
}

// What a vehicle says about itself.
pub data Message {
  // A message counts only if this is the leader's identifier.
  sender: Int,
  speed: F64,
  acceleration: F64,
  // How long before the reading's time it was sent.
  age: Duration = 0s,
}

// A garbled message is dropped, and not refused, so that no other vehicle can make a step fail.
pub fn Message.is_garbled(self) -> Bool {
  not (is_in_range(@speed) and is_in_range(@acceleration) and @age >= 0s)
}

// Says which part of a reading was refused.
pub type BadReading = time | speed | gap | limit | stop | optional_stop | chosen_time_gap

pub BadReading is Shown {
  fn text(self) -> Text {
    match self {
      :time => "the reading's time isn't later than the last one's"
      :speed => "the reading's speed is out of range"
      :gap => "the gap's distance or age is out of range"
      :limit => "a limit's speed, start or end is out of range"
      :stop => "the stop's distance is out of range"
      :optional_stop => "the optional stop's distance is out of range"
      :chosen_time_gap => "the chosen time gap is out of range"
    }
  }
}

pub fn Reading.problem(self, settings: Settings, last_time: Duration?) -> BadReading? {
  if last_time is some(last) and @time <= last { return :time }
  if not is_in_range(@speed) { return :speed }
  if @ahead is :gap(gap) and not (is_in_range(gap.distance) and gap.age >= 0s) { return :gap }
  if not @limits.all(limit => limit.is_sound()) { return :limit }
  if @stop is some(distance) and not is_in_range(distance) { return :stop }
  if @optional_stop is some(distance) and not is_in_range(distance) { return :optional_stop }
  if @chosen_time_gap is some(chosen)
      and not (settings.min_time_gap <= chosen <= settings.max_time_gap) {
    return :chosen_time_gap
  }

  none
}

// Negative numbers are allowed, since a noisy sensor gives them near zero. NaN isn't.
fn is_in_range(number: F64) -> Bool { -largest <= number <= largest }

expect "{BadReading.time}" == "the reading's time isn't later than the last one's"
expect "{BadReading.speed}" == "the reading's speed is out of range"
expect "{BadReading.gap}" == "the gap's distance or age is out of range"
expect "{BadReading.limit}" == "a limit's speed, start or end is out of range"
expect "{BadReading.stop}" == "the stop's distance is out of range"
expect "{BadReading.optional_stop}" == "the optional stop's distance is out of range"
expect "{BadReading.chosen_time_gap}" == "the chosen time gap is out of range"
