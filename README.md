# following

Sets a follower's acceleration to keep a time gap behind a leader, for carts on a track or vehicles
in a traffic simulation. It estimates the leader's motion and its own vehicle's lag and drag, and
widens the gap when measurements get poor or it finds itself amplifying ripples in speed, or nearly
braking hard for them. It also keeps to speed limits, stops at signals and stations, and lets the
driver choose the time gap.

Add it to a program with `stet add PATH/TO/THIS/FOLDER local/following`. Then make one `Follower`
for each vehicle, and call `step` once a period:

```stet
import local/following { Follower, Gap, Reading, Settings }

fn main() {
  // This simple vehicle obeys at once, so it has no lag.
  var follower = Follower.new(Settings { cruise_speed: 25.0, lag: 0s })
  var speed = 25.0, distance = 150.0
  leader_speed = 15.0

  for tick in 0..600 {
    gap = Gap { leader: 7, distance }
    command = follower.step(Reading { time: tick * 100ms, speed, ahead: :gap(gap) })
    if tick % 150 == 0 {
      Console.print("{command.mode} at {speed.to_fixed(1)} m/s, {distance.to_fixed(1)} m behind")
    }

    speed = max(0.0, speed + command.acceleration * 0.1)
    distance += (leader_speed - speed) * 0.1
  }
}
```
```
cruising at 25.0 m/s, 150.0 m behind
following at 17.7 m/s, 34.1 m behind
following at 15.0 m/s, 24.5 m behind
following at 15.0 m/s, 24.5 m behind
```

demo/main.stet takes eight cars through a ripple, a cut-in, fog and an emergency stop. Build it with
`stet build demo/main.stet -o tmp/demo`.

## What goes in
Units are metres and seconds. `Settings {}` suits a car and `Settings.cart()` a small cart, and
src/settings.stet explains each field. Set `period`, `hard_braking` and `leader_braking` truthfully,
since stopping in time depends on them. The two noises are starting points.

**Make `lag` no shorter than that of the brakes.** Readings can't always show how quick those are,
so the follower never plans for less, and a quicker vehicle keeps the gap that its setting needs. It
still estimates its lag, and allows for a longer one once a change of speed has revealed it. Until
then, it plans for only about twice `lag`.

A vehicle has to deliver about the acceleration that it's given. One that delivers three times as
much swings widely even behind a steady leader, and the time gap doesn't widen for that.

On a road with crests, set `steepest_descent`, as "Hills" explains below.

A `Reading` has the time, the follower's speed, and what's `ahead`:

| `ahead` | When |
|-|-|
| `:gap(Gap { leader, distance, age })` | The sensor measured a gap. A new `leader` clears what was estimated about the last one. If your sensor can't tell vehicles apart, use the sender of your leader's messages, or a constant. |
| `:clear` | The sensor works, and nothing is in range. |
| `:unknown` | The sensor has nothing new, or has failed. Never pass `:clear` for a dropout. |

Give each vehicle its own steady identifier if you can. With a constant, it can take a few more gaps
to notice that a new leader is slower. With one that changes at every gap, the leader's speed is
never learned, and the follower can hit a parked vehicle.

Until a new leader's gaps span 0.1 s, the room takes it to be slower than the follower only as far
as noise can't explain them, and never faster. So a quick sensor brakes hard at no more lane changes
than one that gives ten gaps a second, and notices a parked vehicle as early. A first gap that's too
near, or a message that it's slower, counts at once. The limit is that after 0.1 s (up to 0.15 s
with a `steepest_descent`), noise counts again. When a vehicle pulls in 32 m ahead of a car at 25
m/s, that sets off brief hard braking in about 1 run of 100 at ten gaps a second, and at 28 m in 14.
Quicker sensors do better.

**Late gaps.** If your sensor's gaps arrive late, give their `age`. **Late gaps with no age can
cause a crash,** as the follower can't detect the delay, and 0.3 s of it is enough to make waves in
a long line. With their true age, it follows about as calmly as it does on prompt ones. The limits
are:
- **The age can be up to 2 s.** Older gaps are accepted, but the follower may not remember how it
  has moved since, and can then make waves or crash.
- `stale_after` has to be longer than the age, by at least the time between gaps.
- The time gap widens by the age, so `max_time_gap` has to allow for that. A car whose gaps are 2 s
  old keeps 3.5 to 3.8 s.
- Ages that vary widely act like lost gaps. They keep the time gap changing, and so the speeds along
  a line wander.

**False echoes.** A gap is wild if the leader can't have got there. For a car with ten gaps a
second, that's about 1 m from what was expected. It's about 4 m with two a second, and more for a
new leader. Once the follower is following, a wild gap between two true ones adds no room, and
doesn't count as noise. The limits are:
- **Wild gaps in a row may be real,** so two on the same side are believed, even with lost gaps
  between them. A run of far echoes can make it hit its leader, so pass `:unknown` for any gap that
  you know to be false.
- A near echo counts at once toward hard braking. So frequent ones slow the follower down, and can
  hold it back from its leader.
- An echo that isn't wild counts as noise, which widens the time gap and the gap at rest. With two
  gaps a second or fewer, or the shortest time gaps, it can still cause a crash. So, rarely, can a
  fixed echo at every second gap, just as the true gap passes through it.

A reading may also have a `message: Message { sender, speed, acceleration, age }`, which gives early
warning of braking. One that's from another vehicle, garbled, stale or more optimistic than the gaps
allow is ignored. It may have `limits`, a `stop` and an `optional_stop` too, as "Limits and stops"
explains below, and a `chosen_time_gap`, as "Choosing the time gap" does.

`step` fails with `BadReading`, which names the part, and changes nothing, if the time hasn't
advanced, the gap's age is negative, or the speed or any distance is NaN or beyond ±1,000,000. So it
does if a limit's speed isn't from 0.000001 to 1,000,000, or its end is before its start, and if a
chosen time gap isn't from `min_time_gap` to `max_time_gap`. After a bad gap, call it again with
`:unknown`.

## What comes out
A `Command` has the `acceleration` to apply until the next step. At rest, a negative one means to
hold the brakes, and never to reverse. It also has the `mode`, and the reasons for it: `time_gap`,
`is_stale`, `stopping_distance`, `room` and `has_taken_optional_stop`.

| Mode | Meaning |
|-|-|
| `cruising` | Nothing but a speed limit holds it back from the cruise speed. |
| `following` | It's keeping the time gap or closing in on it, or it's held back by a stop. |
| `reopening` | It's dropping back within the comfort limits, as the gap is short or the readings are stale. |
| `braking_hard` | The stopping distance exceeds the room, so it commands `hard_braking`. |

`follower.leader_estimate()` gives the leader's gap, speed and acceleration, and `ripple_gain`,
which is above 1 while the follower amplifies ripples. `follower.lag()` gives its own estimated lag.

The time gap can stay above `min_time_gap` even with good sensors, as it has to cover the vehicle's
lag. With the defaults it's about 1.8 s until some change of speed has revealed that lag, and then
1.5 s. A step takes about 2 µs, and 10 ns more for each limit.

## Choosing the time gap
Give the driver's choice as `chosen_time_gap`, from `min_time_gap` to `max_time_gap`, **in every
reading for which it holds.** Giving none is choosing the minimum.

```stet
import local/following { Follower, Gap, Reading, Settings }

fn main() {
  var follower = Follower.new(Settings { lag: 0s })
  var speed = 25.0, distance = 52.0
  var chosen_time_gap = 2s

  for tick in 0..=600 {
    // The driver presses the button twice.
    if tick == 100 { chosen_time_gap = 3s }
    if tick == 400 { chosen_time_gap = 1500ms }

    gap = Gap { leader: 7, distance }
    command =
      follower.step(Reading { time: tick * 100ms, speed, ahead: :gap(gap), chosen_time_gap })
    if tick % 100 == 0 {
      Console.print("{command.time_gap}: {command.mode}, {distance.to_fixed(1)} m behind")
    }

    speed = max(0.0, speed + command.acceleration * 0.1)
    distance += (25.0 - speed) * 0.1
  }
}
```
```
2s: following, 52.0 m behind
3s: reopening, 52.0 m behind
3s: following, 69.5 m behind
3s: following, 76.4 m behind
1.5s: cruising, 77.0 m behind
1.5s: following, 46.3 m behind
1.5s: following, 39.8 m behind
```

The choice takes the minimum's place. The follower keeps more where its lag, a slope or
`steepest_descent` needs it, so a truck that chooses 1.5 s gets about 2 s. Poor measurements and
ripples widen it from there, up to the maximum.

At the step when the choice changes, the command's `time_gap` goes straight to what the follower now
wants, though a longer choice never shortens it and a shorter one never lengthens it. The vehicle
then drops back or closes in within the comfort limits, and keeps all of its estimates. The one
exception is that the time gap never shrinks while readings are stale, so a shorter choice then
takes effect once they're fresh again.

## Limits and stops
Give these as exact distances from the follower's front, in every reading for which they hold. They
count together with the leader, and the most restrictive wins.

| In a `Reading` | What the follower does |
|-|-|
| `limits: [Limit { speed, start, end }]` | It slows in time for each, keeps to the lowest that applies, and speeds up after its end. A negative `start` means that it has begun. One that comes too late is met as soon as comfort allows, and never by hard braking. |
| `stop` | It stops short of the line, braking hard if it has to, and waits until a reading has no stop. If it overruns, keep giving the negative distance, and it stays where it is. |
| `optional_stop` | It takes this at the first step when it can stop there within the comfort limits, and the command then says `has_taken_optional_stop`. From then on it's a stop, until a reading has none. Until then it has no effect. |

A signal gives nothing while it's green, an optional stop while it's amber, and a stop while it's
red:

```stet
import local/following { Follower, Limit, Reading, Settings }

fn main() {
  var follower = Follower.new(Settings { cruise_speed: 20.0, lag: 0s })
  var speed = 20.0, position = 0.0
  signal = 300.0

  for tick in 0..=400 {
    time = tick * 100ms
    light = if time < 13s or time >= 35s { "green" } else if time < 17s { "amber" } else { "red" }
    distance = signal - position
    command = follower.step(Reading {
      time,
      speed,
      ahead: :clear,
      limits: [Limit { speed: 14.0, start: 150.0 - position, end: 500.0 - position }],
      optional_stop: if light == "amber" { distance } else { none },
      stop: if light == "red" { distance } else { none },
    })

    if tick % 50 == 0 {
      taken = if command.has_taken_optional_stop { ", taken" } else { "" }
      Console.print(
        "{light}{taken}: {command.mode} at {speed.to_fixed(1)} m/s, {distance.to_fixed(1)} m to go"
      )
    }

    speed = max(0.0, speed + command.acceleration * 0.1)
    position += speed * 0.1
  }
}
```
```
green: cruising at 20.0 m/s, 300.0 m to go
green: cruising at 18.2 m/s, 201.5 m to go
green: cruising at 14.0 m/s, 125.0 m to go
amber, taken: following at 12.4 m/s, 56.3 m to go
red: following at 5.4 m/s, 11.9 m to go
red: following at 0.0 m/s, 1.0 m to go
red: following at 0.0 m/s, 1.0 m to go
green: cruising at 0.0 m/s, 1.0 m to go
green: cruising at 6.2 m/s, -12.0 m to go
```

The follower can't tell one optional stop from the next. So leave a reading with none between two
signals, or the second counts as taken too. Once it has driven through an amber light, stop giving
that signal, or its red will hold the follower as a stop that it has overrun.

**How far ahead to give them.** To slow comfortably from a steady speed v to a limit u, or to 0 for
a stop, the follower needs at most

    (v² − u²) / 2b + v × t + standstill_gap

Here t is `period` + 5 × `lag` + `comfort_braking` / `comfort_jerk`, and b is `comfort_braking` less
any downhill slope, or less `steepest_descent` if that's more. With a `steepest_descent`, first add
to v what the road's tipping that far would add in half of t. With only that much notice it may use
all of its comfortable braking. With twice as much it plans on half at most, and more does no harm.

**How long an amber must last.** At least the distance for a stop, divided by v. A follower that
holds its speed has then either taken it, or passed the line before the red. With a shorter one it
may have to brake hard at the red, or overrun it. These are for the level:

| | Speed | Limit of half that | Stop | Amber |
|-|-|-|-|-|
| Car | 14 m/s | 67 m | 75 m | 5.4 s |
| Car | 25 m/s | 152 m | 178 m | 7.1 s |
| Car with a `steepest_descent` of 1.5 | 14 m/s | 119 m | 135 m | 9.7 s |
| Truck, as in "Hills", with a `comfort_jerk` of 2 | 22 m/s | 208 m | 249 m | 12 s |
| That truck with a `steepest_descent` of 1 | 22 m/s | 546 m | 667 m | 31 s |
| Cart | 1 m/s | 1.5 m | 1.7 m | 1.7 s |

Given a stop early, it comes to rest a little over half of `standstill_gap` short. As behind a
leader, a crest or a noisy speed sensor can need more than the whole gap. On a rise, so can a lag or
period of a second or more, and such a vehicle may also brake hard as it comes to rest.

## Hills
Down a steady hill, the time gap widens by itself for the estimated slope, and shrinks back
afterwards. A truck at 26 m/s goes from about 2.2 s to 3 s on a 7% hill.

No reading can foretell a crest, so set `steepest_descent` to the most that a slope on your roads
ever pushes the vehicle forward. That's about 0.1 m/s² for each 1% of grade, and can be up to half
of `hard_braking`. A moving follower then keeps the room to stop if the road tips down that far at
any moment, even from a rise. **A steeper crest isn't covered,** and at the default of 0, none is:
a truck can hit a leader that brakes just as a 10% hill begins.

It costs a wider time gap everywhere. These are for the level, once the lag has been learned. The
truck has `hard_braking` and `leader_braking` of 4, `comfort_braking` of 1.5, and a lag of 0.6 s.

| `steepest_descent` | Car at 10 m/s | Car at 25 m/s | Truck at 10 m/s | Truck at 25 m/s |
|-|-|-|-|-|
| 0 | 1.5 s | 1.5 s | 1.9 s | 1.9 s |
| 1 | 1.6 s | 1.8 s | 2.9 s | 3.8 s |
| The most (4 for the car, 2 for the truck) | 3.1 s | 4.6 s | 5.1 s | 8.2 s |

- Raise `max_time_gap` to cover that, and any steady hill. If it's much too short, the follower
  keeps its room by braking hard, even behind a steady leader.
- The follower still stops at `standstill_gap`, unless a crest could roll it over 3/8 of that
  distance from a crawl. That takes a steep setting, and is worse on a rise, with a long period, or
  before the lag has been learned. A car stops about 2.2 m back with 1.5, and 2.2 to 2.8 m back
  with 4, or about 4 m on a rise or when it has only just started.
- It stays below a speed limit by what a crest could add before it has noticed, but by no more than
  half of the limit. On the level, that's 1.7 m/s for a car with 1.5, and 1.5 m/s for a truck with
  1. With no setting, or under a limit that's less than twice that margin, a crest can take it over
  for a few seconds.
- Limits and optional stops rely on comfortable braking, so keep `comfort_braking` well above
  `steepest_descent`. As the two meet, the follower slows for limits and stops at just a tenth of
  `comfort_braking`, and takes hardly any optional stop.
- **On a slope that's steeper than `comfort_braking`, a follower with nothing ahead keeps gathering
  speed,** even while its readings are stale. It can't keep to a limit or its cruise speed there, as
  only a leader or a stop sets off hard braking.
- A crest in the last seconds before a stop can set off hard braking.

## What's proved
These hold for any accepted settings and any series of readings.

**It isn't proved that the vehicle stops in time.** The rules below rest on the follower's estimates
of the slope, its leader and any lag beyond the setting, and those are only tested.

**Braking**
- It brakes hard, with all of `hard_braking`, exactly when the command's `stopping_distance` exceeds
  its `room`, or either is NaN, which no test has produced. That it doesn't brake needlessly, by
  reporting too long a distance or too little room, is only tested.
- Unless it's braking hard, the acceleration is within `comfort_braking` and `comfort_acceleration`.
- Unless it's braking hard, it has room to go on at the measured speed for its reaction time, and
  then stop at `hard_braking` less `steepest_descent`. The reaction time is the lag that it plans
  for, plus the period or the last step's length, whichever is longer. Whatever it has been through,
  that lag is at least a tenth more than the settings' `lag`.
- Unless it's braking hard, the stopping distance is within 1 mm of what the laws of motion give for
  its estimates. It allows for speeding up during the reaction time, for the slope, and for losing
  any drag that's in doubt. This is proved for speeds from 0 to 1,000 m/s, accelerations up to 100
  m/s², reaction times up to 100 s, and braking of at least 0.01 m/s² after the slope's share.
- With a `steepest_descent`, the stopping distance also allows for the road tipping that far at
  once. That's only tested at a crawl, which is up to four times `speed_noise`, or below the speed
  that the slope would add during the planned lag.

**Room**
- The room ends where the leader would stop from where it was last placed, less half of
  `standstill_gap`, or just short of a stop if that's nearer. It's 0.25 s of travel less if the last
  step braked hard. With no leader and no stop, it's infinite.
- A new gap never places the leader further off than was measured. Without one, the leader stays
  where it was, and the follower's own travel is taken off. Allowing for the travel during a late
  gap's `age` is only tested.
- The room counts on no more than the leader's estimated speed, less what braking could have hidden
  in the noise. A new leader is taken to have the follower's own speed. So for its first gaps, the
  room may count on more speed than `leader_estimate()` shows.
- A leader that reverses faster than noise explains takes room away, and so does a slower speed in a
  message that's believed. Which messages are believed is only tested.

**Limits and stops**
- The room is never more than the distance to a stop, or to an optional stop that it has taken,
  whatever the gap sensor reports. So it brakes hard if it's past that line, or if its stopping
  distance would take it past.
- Limits and stops never add room. Limits, and an optional stop that hasn't been taken, take none.
  All the other rules here hold with them too.
- An optional stop stays taken until a reading gives none, and none is taken then. When it's first
  taken is only tested, and so is keeping to a limit.

**The time gap**

These are about the command's `time_gap`, which it aims for. That the vehicle really keeps that gap
is only tested.
- It's always between the minimum and the maximum, and never shorter than the reading's choice.
- When the choice changes, it goes straight to what the follower wants, but a longer choice never
  shortens it, and a shorter one never lengthens it. What the follower wants is only tested, and so
  is whether a shorter choice makes that any less.
- A shorter choice that comes while readings are stale takes effect at the first fresh step. If
  that step brings a longer choice, it waits for the next.
- At every other step after the first, it widens by at most 0.1 s each second, and shrinks by at
  most 0.02 s.

**Smoothness and staleness**
- The acceleration keeps to `comfort_jerk`, except into or out of hard braking, and when going stale
  cuts the power.
- Readings are stale exactly when the gap sensor's latest report is older than `stale_after`, or
  there has been none. A gap with a new identifier counts as the latest, however old it is. While
  they're stale, the time gap doesn't shrink, the acceleration is never positive, and the brakes
  come on as fast as comfort allows.

**Leaders and readings**
- After a gap with a new identifier, what's estimated about the leader comes only from that reading,
  the settings and the follower's own motion.
- A message never changes who the leader is. The one that's kept is the leader's latest that isn't
  garbled. That the others have no effect at all is only tested.
- `step` fails only for the bad readings above, and then changes nothing. It never panics or
  allocates.

## What's only tested
The estimates of the leader's motion, the noise, the lag and the drag are tested in simulation, and
so are the choice among the other three modes and how wide a time gap it wants. So is all that
depends on them:
- While a leader brakes, the room is compared with the true one at each step, with gaps that are
  lost, late or up to 10 s apart. A car's is at most 0.2 m too long with exact sensors, and under 2
  m with ordinary noise. With exact sensors it's as close half a second after another vehicle has
  taken the leader's place, even under the same identifier.
- With gaps that are up to 2 s old, as their age says, a line makes no wave and a ripple shrinks
  along it. A follower draws up calmly behind a parked vehicle, and stops short of a leader that
  brakes its hardest.
- With ten gaps a second or more, it stops short of its leader though up to every second gap is an
  echo, from 20 m too near to 200 m too far for a car. Far wild gaps don't widen the gap at rest.
- The stopping distance covers the true one down a slope, after a late step, when the power is cut,
  and when drag lets go. That's with exact sensors, and a lag that's as the settings say.
- It stops short of a leader that brakes as hard as the settings allow, with gaps up to five times
  as noisy as stated, a lag of 0.9 s against a guess of 0.4 s, a sensor that fails just then, or a
  steady downhill slope as strong as `comfort_acceleration`.
- It also does so on a rolling road that tips as far as `steepest_descent`, with a lag that's as the
  settings say. With exact sensors, the stopping distance covers such a tip from 0.2 m/s up.
- Ordinary following needs no hard braking with any `steepest_descent`, or down a steady slope of up
  to two thirds of `comfort_braking`, so long as `max_time_gap` is enough. Ten trucks make no wave
  down a 5% hill.
- With periods from 5 to 80 ms, a harmless lane change sets off hard braking in at most 5 runs of
  100. From 1 to 100 ms, a parked vehicle takes the room away within a tenth of a second.
- Ripples shrink along a line of ten cars, and along one of thirty with a low limit on jerk. Twenty
  that overreact make a stop-and-go wave at a fixed time gap, and damp it within minutes when they
  may adapt. At a crawl, below about 0.5 m/s for a car, a line does stop and go.
- Five minutes into a lasting ripple that brakes at up to 90% of `leader_braking`, the fifth car or
  truck stays within its leader's speeds, and none behind the third brakes hard. The first few may.
  With two steps a second, a quick ripple can still set off a wave now and then.
- From rest, it moves off and keeps up against any steady drag up to 60% of `comfort_acceleration`,
  without braking hard or taking the drag for lag. The slower the cruise speed, the longer it takes
  to find the drag: up to 6 s after its brakes let go, for a car that's to cruise at 0.25 m/s.
- Down a slope of up to 60% of `comfort_braking`, it holds its cruise speed, even at a crawl.
  Starting there, or coming over the crest, it first gains what the slope adds in a second or two.
- After being held fast, it stops at least half of `standstill_gap` short of a parked leader.
- With brakes that are no slower than `lag`, it stops short of a stop or a parked vehicle that hard
  braking could reach, after any start, slopes, limits, blackouts and wrong speeds, and with a motor
  that's quicker than its brakes. That's once it has been on its present slope for 10 s.
- Nor does it pass such a stop with a gap sensor that's patchy or dead, or as the road tips to
  `steepest_descent`. Given one early, it stops without braking hard, and waits, on slopes up to
  half of `comfort_braking`. It stops as calmly at the nearest optional stop that it takes. The
  distances and ambers above are enough, from 15% of the cruise speed up.
- It keeps within six times `speed_noise` of a limit that it was given in time, or twelve times for
  a limit that's itself below six. A car or a truck meets a late one within 0.7 s of the soonest
  that comfort allows.
- Limits count in any order, and never set off hard braking. Limits and stops don't change the
  leader's estimated motion, and slowing for them doesn't count as amplifying a ripple.
- Behind a steady leader, a few changes of choice set off no hard braking and don't count as
  amplifying a ripple, with choices of up to 10 s, from a tenth of the cruise speed up, and on
  slopes up to half of `comfort_braking`. It still stops for a leader that brakes while it's closing
  in.
- A choice changes no estimate at its step, and keeps the widening for ripples. A choice that never
  changes gives exactly the answers of a follower that has it as its minimum.

Nothing has been tried on a real vehicle.
