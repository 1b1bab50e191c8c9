// Stopping at a line that mustn't be passed.
import following { Follower, Gap, Reading, Settings }
import math { tau }
import ../demo/line { Line }
import ./helpers {
  Pace, Percent, ahead_by, as_stated, command_of, cruising, fleet, in_traffic, rests_before, run,
  slope_at, swing, vehicle_of,
}

// Puts a stop this far ahead of the first car, and returns its place.
fn give_stop(edit line: Line, distance: F64) -> F64 {
  place = ahead_by(line, distance)
  line.route.stop = place
  place
}

test "a car stops at a red light, waits for ten minutes, and moves off" (seed: u16) {
  var line = cruising(Settings {}, 14.0, seed)
  place = give_stop(edit line, 150.0)
  expect run(edit line, 35s).modes == [:cruising, :following] and rests_before(line, place, 2.0)
  expect run(edit line, 10m).modes == [:following] and rests_before(line, place, 2.0)

  line.route.stop = none
  moved = ahead_by(line, 1.0)
  expect run(edit line, 5s).modes == [:cruising] and vehicle_of(line).position >= moved
}

test "a cart stops at a station" (seed: u16) {
  var line = cruising(Settings.cart(), 1.0, seed)
  place = give_stop(edit line, 5.0)
  expect not run(edit line, 15s).has_braked_hard and rests_before(line, place, 0.15)
}

test "a car stops for a late stop, even if its gap sensor fails just then" (seed: u16) {
  var line = cruising(Settings {}, 14.0, seed)
  place = give_stop(edit line, 30.0)
  line.sensors.loss = each(0.0, 1.0)
  _ = run(edit line, 30s)
  expect rests_before(line, place, 30.0)
}

test "a stop that's too late gets hard braking at once, and holds a car that overruns it" (
  seed: u16,
) {
  var line = cruising(Settings {}, 14.0, seed)
  place = give_stop(edit line, 10.0)
  expect run(edit line, 5s).modes == [:braking_hard]
  rest = vehicle_of(line).position
  _ = run(edit line, 1m)
  expect rest > place and rests_before(line, rest, 0.0)
}

test "a car stops at a light that its leader has gone through, and keeps track of it" (seed: u16) {
  var line = in_traffic(seed)
  place = give_stop(edit line, 150.0)
  for _ in 0..400 {
    expect not swing(edit line, 100ms, 1.0, tau / 10.0).has_braked_hard
    expect line.cars[0].follower.leader_estimate() is some(it)
      and it.id == line.head_id
      and it.speed.is_near(line.head.speed, 1.5)
    expect command_of(line).time_gap < 2s
  }

  expect rests_before(line, place, 2.0)
}

test "a stop doesn't hide a leader that brakes" (seed: u16) {
  var line = in_traffic(seed)
  _ = give_stop(edit line, 150.0)
  _ = swing(edit line, 1s, 1.0, tau / 10.0)
  expect run(edit line, 30s, -8.0).closest >= 0.5
}

test "ten cars queue at a red light, and leave when it turns green" (seed: u16) {
  var line = as_stated(Settings { cruise_speed: 14.0 }, 14.0, 26.0, seed, count: 10)
  line.has_head = false
  place = give_stop(edit line, 200.0)
  expect not run(edit line, 90s).has_braked_hard and rests_before(line, place, 2.0)
  for car in 1..10 { expect 1.5 <= line.gap(car) <= 2.5 }

  line.route.stop = none
  expect not run(edit line, 25s).has_braked_hard and line.cars[9].vehicle.position > place
}

test "given a stop early, any vehicle stops comfortably and waits, on any slope" (
  pace: Pace,
  tilt: Percent,
  seed: u16,
) {
  settings = each(fleet)
  speed = settings.cruise_speed * F64(pace) / 100.0
  var line = cruising(settings, speed, seed, slope_at(settings, tilt))
  place = give_stop(edit line, 30.0 * speed + settings.standstill_gap)
  expect not run(edit line, 2m).has_braked_hard
  expect rests_before(line, place, settings.standstill_gap)
}

// A new follower at rest on a clear road.
fn standing(settings: Settings, tilt: Percent, seed: Int) -> Line {
  var line = as_stated(settings, 0.0, 0.0, seed, slope_at(settings, tilt))
  line.has_head = false
  line
}

// The seeds are fixed, as noise can make a first start on a rise pass for a long lag. See below.
test "from rest, it draws up to a stop without braking hard" {
  settings = each(fleet)
  var line = standing(settings, each(0, 20, 40), each(0..5))
  place = give_stop(edit line, settings.standstill_gap * each(0.6, 1.2, 3.0, 12.0))
  expect not run(edit line, 1m).has_braked_hard
  expect rests_before(line, place, settings.standstill_gap)
}

// About one start in 200,000 does this, and this noise does it behind a parked leader too.
test "a cart that takes a rise for a long lag waits further back, and still moves off" {
  var line = standing(Settings { ..Settings.cart(), period: 50ms }, 1, 10)
  place = give_stop(edit line, 0.73125)
  expect run(edit line, 1m).longest_lag > 1.0 and rests_before(line, place, 0.7)
  line.route.stop = none
  _ = run(edit line, 10s)
  expect vehicle_of(line).position > place
}

test "it never passes a stop that hard braking could reach, whatever its gap sensor says" (
  pace: Pace,
  tilt: Percent,
  spare: Percent,
  seed: u16,
) {
  settings = each(fleet)
  speed = settings.cruise_speed * F64(pace) / 100.0
  var line = cruising(settings, speed, seed, slope_at(settings, tilt))

  var braked = copy line.cars[0].vehicle
  while braked.speed > 0.0 { braked.advance(-settings.hard_braking, line.period) }
  place = braked.position + 0.001 + speed * F64(spare) / 50.0
  line.route.stop = place

  // The road stays clear, the sensor is patchy or dead, or it sees a leader that speeds away.
  (line.sensors.loss, line.has_head) = each((0.0, false), (0.7, false), (1.0, false), (0.0, true))
  line.head.position = ahead_by(line, 3.0 * speed)
  _ = run(edit line, 1m, settings.comfort_acceleration)
  expect vehicle_of(line).position <= place
}

test "it doesn't pass a stop if the road tips down on the way there, or as it waits" (
  pace: Pace,
  moment: Percent,
  seed: u16,
) {
  usual = each(fleet)
  settings = Settings { ..usual, steepest_descent: each(0.25, 0.5) * usual.hard_braking }
  speed = settings.cruise_speed * F64(pace) / 200.0
  var line = cruising(settings, speed, seed)
  place = give_stop(edit line, 15.0 * speed + settings.standstill_gap)
  _ = run(edit line, moment * 500ms)
  line.cars[0].vehicle.slope = settings.steepest_descent
  _ = run(edit line, 2m)
  expect vehicle_of(line).position <= place
}

// These slopes are too steep for comfortable braking, and the car has no lag to give it any spare.
test "a car that only hard braking can hold doesn't inch over the line" {
  (speed, distance, seed) = each((0.75, 13.25, 0), (13.95, 211.25, 9))
  var line = cruising(Settings { lag: 0s, steepest_descent: 4.0 }, speed, seed)
  place = give_stop(edit line, distance)
  line.cars[0].vehicle.slope = 4.0
  _ = run(edit line, 10m)
  expect rests_before(line, place, 2.0)
}

test "the room ends at the stop or behind the leader, whichever is nearer" {
  reading = Reading { time: 0s, speed: 0.0, ahead: :gap(Gap { leader: 1, distance: 50.0 }) }
  (stop, room) = each((20.0, 20.0), (80.0, 49.0), (-3.0, -3.0))
  var follower = Follower.new()
  expect follower.step(Reading { ..reading, stop }).room == room
}

test "a stop doesn't make readings fresh, and counts while they're stale" {
  var follower = Follower.new()
  command = follower.step(Reading { time: 0s, speed: 14.0, ahead: :unknown, stop: 20.0 })
  expect command.is_stale and command.mode == :braking_hard
}
