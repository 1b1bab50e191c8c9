// Decides which gaps to believe, given that any one of them may be a false echo.

pub type Screen {
  // The last gap, if it was set aside.
  suspect: Suspect? = none,
  // When a gap last proved to be an echo.
  echo_at: Duration? = none,
}

// How far a gap is beyond what was expected.
pub data Miss { size: F64, fit: Fit }

// The gaps that aren't close are outliers.
pub type Fit =
  | close
  // Noise is unlikely to explain it, but the leader's braking or speeding up could.
  | stray
  // The leader can't have got there.
  | wild

// It's a second if the gap before it was set aside too, on the same side.
data Suspect { miss: Miss, is_second: Bool }

pub type Verdict =
  // This holds how far its miss fell back from that of a first gap that it bears out, or else zero.
  | believed(F64)
  | set_aside
  // It's set aside too, but counts as noise, as it isn't wild or isn't alone.
  | noise

// A sensor that has given one echo is expected to give more for this long.
const echo_memory = 60s

pub fn Screen.new() -> Screen { Screen {} }

pub fn Screen.is_wary(self, time: Duration) -> Bool {
  @echo_at is some(at) and time - at < echo_memory
}

pub fn Screen.has_set_aside_wild(self) -> Bool { @suspect?.miss.fit == :wild }

// Judges the next gap. The sensor's noise alone explains a miss of up to `tolerance`.
pub fn Screen.judge(edit self, miss: Miss, tolerance: F64, time: Duration) -> Verdict {
  was_wild = @has_set_aside_wild()
  last = @suspect.take()
  was_echo = last is some(it) and it.miss.is_shown_up_by(miss, tolerance)
  if was_echo { @echo_at = time }

  // Among echoes, a braking leader's gaps may never come two in a row, and the longer they're set
  // aside, the better an echo fits. So it's then quicker to believe a near gap than a far one.
  is_wary = @is_wary(time)
  is_doubted = if is_wary {
    miss.fit is :wild or miss.size > tolerance
  } else {
    miss.fit is not :close
  }

  if not is_doubted { return :believed(0.0) }

  // A second on the same side means that the estimate is wrong. But if it's worse than a first that
  // could be true, it may be an echo, and that takes a third.
  var is_second = false
  if last is some(first) and miss.size * first.miss.size > 0.0 {
    is_further =
      is_wary and not first.is_second and miss.size > max(first.miss.size, 0.0) + tolerance
    if was_wild or not (miss.fit is :wild or is_further) {
      return :believed(if was_echo { 0.0 } else { first.miss.size - miss.size })
    }

    is_second = true
  }

  @suspect = Suspect { miss, is_second }
  if miss.fit is :wild and not was_wild { :set_aside } else { :noise }
}

// Whether this was an echo, as the next gap has come most of the way back. Noise alone makes an
// outlier now and then, but never one that's twice the tolerance.
fn Miss.is_shown_up_by(self, next: Miss, tolerance: F64) -> Bool {
  @fit is not :close and @size.abs() > 2.0 * tolerance and next.size / @size < 0.5
}
