import following { Ahead, Follower, Gap, LeaderEstimate, Reading }
import random
import ../demo/line { Sensors }
import ./helpers { pair, run }

// Steps a follower whose speed is 20 m/s, and returns what it makes of its leader.
fn show(edit follower: Follower, tick: Int, ahead: Ahead) -> LeaderEstimate {
  _ = follower.step(Reading { time: tick * 100ms, speed: 20.0, ahead })
  follower.leader_estimate() else panic("there's a leader")
}

// A follower that has seen leader 1 hold a gap of 40 m until tick 100.
fn settled() -> Follower {
  var follower = Follower.new()
  for tick in 0..100 {
    _ = show(edit follower, tick, :gap(Gap { leader: 1, distance: 40.0 }))
  }

  follower
}

test "it estimates the leader's motion from noisy, late and missing gaps" {
  var follower = Follower.new(), rng = random.new(1)
  age = each(0s, 200ms)
  interval = each(1, 3)
  for tick in 0..100 {
    now = F64(tick) / 10.0
    then = now - age.float_seconds()
    distance = 60.0 + 5.0 * then - then * then / 2.0 + 0.05 * rng.normal()
    ahead: Ahead = if tick % interval == 0 {
      :gap(Gap { leader: 1, distance, age })
    } else {
      :unknown
    }

    estimate = show(edit follower, tick, ahead)
    if tick >= 30 {
      expect estimate.gap.is_near(60.0 + 5.0 * now - now * now / 2.0, 0.4)
      expect estimate.speed.is_near(25.0 - now, 0.7) and estimate.acceleration.is_near(-1.0, 0.8)
    }
  }
}

test "a new identifier clears the estimates, even one that was used before" {
  var follower = Follower.new()
  for tick in 0..100 {
    leader = tick / 20 % 2
    distance = 80.0 - F64(tick * tick) / 200.0
    estimate = show(edit follower, tick, :gap(Gap { leader, distance }))
    if tick % 20 == 0 {
      expect estimate.id == leader and estimate.gap == distance and estimate.acceleration == 0.0
      expect estimate.speed.is_near(20.0, 0.2)
    }
  }
}

test "a clear road forgets the leader" {
  var follower = settled()
  _ = follower.step(Reading { time: 10s, speed: 20.0, ahead: :clear })
  expect follower.leader_estimate() is none
}

test "one false echo is set aside, and a lasting jump isn't taken for speed" {
  var follower = settled()
  distance = each(25.0, 55.0)
  expect show(edit follower, 100, :gap(Gap { leader: 1, distance })).gap.is_near(40.0, 0.01)
  for tick in 101..120 {
    estimate = show(edit follower, tick, :gap(Gap { leader: 1, distance }))
    expect estimate.gap.is_near(distance, 0.1) and estimate.speed.is_near(20.0, 0.2)
  }
}

test "a gap that's repeated or out of order is ignored" {
  var follower = settled()
  late = Gap { leader: 1, distance: 40.3, age: each(100ms, 300ms) }
  expect show(edit follower, 100, :gap(late)).gap.is_near(40.0, 0.01)
}

test "a bad gap is refused" {
  var follower = settled()
  gap = each(
    Gap { leader: 1, distance: F64.nan() },
    Gap { leader: 1, distance: F64.infinity() },
    Gap { leader: 1, distance: 40.0, age: -1ms },
  )

  expect follower.step(Reading { time: 10s, speed: 20.0, ahead: :gap(gap) }) fails :gap
}

test "a leader that brakes to a stop isn't thought to go on and reverse" {
  var line = pair(20.0, 60.0)
  line.sensors = Sensors {}
  _ = run(edit line, 10s)
  for _ in 0..100 {
    line.advance(-8.0)
    estimate = line.cars[0].follower.leader_estimate() else panic("there's a leader")
    if estimate.speed < 0.0 { expect estimate.acceleration >= 0.0 }
  }
}

test "it learns its lag from steps that are further apart than the settings say" {
  var line = pair(20.0, 60.0, lag: 0.8)
  line.period = 300ms
  for acceleration in [1.0, -1.0, 1.0, -1.0] { _ = run(edit line, 9s, acceleration) }
  expect line.cars[0].follower.lag().is_near(0.8, 0.15)
}
