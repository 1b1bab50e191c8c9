// Readings whose limits, stops or chosen time gaps are out of range.
import following { BadReading, Follower, Limit, Reading }

const usual = Reading { time: 1s, speed: 14.0, ahead: :clear }

fn expect_refused(reading: Reading, part: BadReading) {
  var follower = Follower.new()
  _ = follower.step(Reading { ..usual, time: 900ms })
  var untold = copy follower
  refusal: BadReading? = {
    _ = follower.step(reading)
    none
  } catch e {
    e
  }

  expect refusal == part
  expect follower.step(usual) == untold.step(usual)
}

const bad_distances = [F64.nan(), 2e6, -1_000_000.001, F64.infinity()]

test "a stop that's out of range is refused, and changes nothing" {
  expect_refused(Reading { ..usual, stop: each(bad_distances) }, :stop)
}

test "so is an optional stop, and a good stop beside it has no effect either" {
  expect_refused(Reading { ..usual, stop: 5.0, optional_stop: each(bad_distances) }, :optional_stop)
}

test "so is a bad limit, wherever it is in the list" {
  good = Limit { speed: 5.0, start: 0.0, end: 100.0 }
  bad = each(
    [0.0, -1.0, 9e-7, 2e6, F64.nan()].map(speed => Limit { ..good, speed })
      + bad_distances.map(start => Limit { ..good, start })
      + bad_distances.map(end => Limit { ..good, end })
      + [Limit { ..good, start: 50.0, end: 40.0 }]
  )
  expect_refused(Reading { ..usual, limits: each([bad], [good, bad], [bad, good]) }, :limit)
}

test "the ends of the ranges are accepted" {
  var follower = Follower.new()
  distance = each(-1e6, 1e6)
  limits = [Limit { speed: each(1e-6, 1e6), start: -1e6, end: distance }]
  expect follower.step(Reading {
    ..usual,
    limits,
    stop: distance,
    optional_stop: distance,
  }) succeeds
}

test "a choice that's outside the minimum and the maximum is refused, and changes nothing" {
  chosen_time_gap = each(1499ms, 4001ms, -1s, 0s, 1500ms - 1us, 4s + 1us)
  expect_refused(Reading { ..usual, chosen_time_gap }, :chosen_time_gap)
}

test "the minimum and the maximum can be chosen" {
  var follower = Follower.new()
  expect follower.step(Reading { ..usual, chosen_time_gap: each(1500ms, 4s) }) succeeds
}
