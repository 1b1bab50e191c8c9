import following { Command, Follower, Gap, Message, Reading }
import ./helpers { pair, run }

// Steps a follower at 20 m/s, whose leader is 40 m ahead.
fn hear(edit follower: Follower, tick: Int, message: Message?, leader: Int = 1) -> Command {
  gap = Gap { leader, distance: 40.0 }
  follower.step(Reading { time: tick * 100ms, speed: 20.0, ahead: :gap(gap), message })
}

fn settled() -> Follower {
  var follower = Follower.new()
  for tick in 0..50 { _ = hear(edit follower, tick, none) }
  follower
}

const slowing = Message { sender: 1, speed: 19.0, acceleration: -2.0 }

test "a message gives warning of braking before the gap shows it" {
  var told = settled(), untold = settled()
  expect hear(edit told, 50, slowing).acceleration < hear(edit untold, 50, none).acceleration
  expect told.leader_estimate() is some(it) and it.speed == 19.0 and it.is_announced
}

test "a message is brought up to date, until it's stale" {
  var follower = settled()
  _ = hear(edit follower, 50, Message { ..slowing, age: 200ms })
  _ = hear(edit follower, 53, Message { ..slowing, speed: 3.0, age: 600ms })  // It's out of order.
  expect follower.leader_estimate()?.speed == 18.0
  _ = hear(edit follower, 54, none)
  expect follower.leader_estimate()?.is_announced == false
}

test "a stranger's, garbled, old or unbelievable message changes nothing" {
  message = each(
    Message { ..slowing, sender: 2 },
    Message { ..slowing, speed: F64.nan() },
    Message { ..slowing, acceleration: -F64.infinity() },
    Message { ..slowing, age: -1ms },
    Message { ..slowing, age: 501ms },
    Message { ..slowing, speed: 23.0 },
    Message { ..slowing, acceleration: 5.0 },
  )

  var told = settled(), untold = settled()
  expect hear(edit told, 50, message) == hear(edit untold, 50, none)
  expect told.leader_estimate() == untold.leader_estimate()
}

test "the last leader's message isn't applied to a new one" {
  var follower = settled()
  _ = hear(edit follower, 50, slowing)
  _ = hear(edit follower, 51, each(none, some(slowing)), leader: 2)
  expect follower.leader_estimate() is some(it) and it.speed == 20.0 and not it.is_announced
}

test "a new leader that says it's parked gets hard braking at first sight" {
  var follower = settled()
  gap = Gap { leader: 2, distance: 30.0 }
  message = Message { sender: 2, speed: 0.0, acceleration: 0.0 }
  command = follower.step(Reading { time: 5s, speed: 20.0, ahead: :gap(gap), message })
  expect command.mode == :braking_hard
}

test "a leader that's been seen only once is believed only if it says that it's slower" {
  var follower = settled()
  (said, believed) = each((15.0, 15.0), (25.0, 20.0))
  message = Message { sender: 2, speed: said, acceleration: 0.0 }
  _ = hear(edit follower, 50, message, leader: 2)
  expect follower.leader_estimate()?.speed == believed

  // A second gap that agrees with the message is enough.
  gap = Gap { leader: 2, distance: 40.0 + (said - 20.0) / 10.0 }
  _ = follower.step(Reading { time: 5100ms, speed: 20.0, ahead: :gap(gap), message })
  expect follower.leader_estimate()?.speed == said
}

test "a message never adds room" (speed: i8, acceleration: i8, is_new: Bool) {
  var told = settled(), untold = settled()
  sender = if is_new { 2 } else { 1 }
  message = Message { sender, speed: F64(speed), acceleration: F64(acceleration) }
  expect hear(edit told, 50, message, sender).room <= hear(edit untold, 50, none, sender).room
}

test "with a radio it follows through a stop and a start" {
  var line = pair(20.0, 35.0)
  line.sensors.has_radio = true
  for acceleration in [0.0, -2.0, 0.0, 0.0, 1.0, 0.0] {
    seen = run(edit line, 10s, acceleration)
    expect not seen.modes.has(:braking_hard) and seen.closest > 1.7
  }

  expect line.cars[0].vehicle.speed.is_near(10.0, 0.3)
}
