// What a follower is told at each step.
import ./settings { largest }

pub data Reading {
  // The time since any fixed start. It has to advance at each step.
  time: Duration,
  // The follower's own speed.
  speed: F64,
}

// Says which part of a reading was refused.
pub type BadReading = time | speed

pub BadReading is Shown {
  fn text(self) -> Text {
    match self {
      :time => "the reading's time isn't later than the last one's"
      :speed => "the reading's speed is out of range"
    }
  }
}

pub fn Reading.problem(self, last_time: Duration?) -> BadReading? {
  if last_time is some(last) and @time <= last { return :time }
  if not is_in_range(@speed) { return :speed }
  none
}

// Negative numbers are allowed, since a noisy sensor gives them near zero. NaN isn't.
fn is_in_range(number: F64) -> Bool { -largest <= number <= largest }
