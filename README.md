# following

Sets a follower's acceleration to keep a time gap behind a leader, for carts on a track or vehicles
in a traffic simulation. It estimates the leader's motion and its own vehicle's lag and drag, and
widens the gap when measurements get poor or it finds itself amplifying ripples in speed.

Add it to a program with `stet add PATH/TO/THIS/FOLDER local/following`. Then make one `Follower`
for each vehicle, and call `step` once a period:

```stet
import local/following { Follower, Gap, Reading, Settings }

fn main() {
  // This simple vehicle obeys at once, so it has no lag.
  var follower = Follower.new(Settings { cruise_speed: 25.0, lag: 0s })
  var speed = 25.0, distance = 150.0
  leader_speed = 15.0

  for tick in 0..600 {
    gap = Gap { leader: 7, distance }
    command = follower.step(Reading { time: tick * 100ms, speed, ahead: :gap(gap) })
    if tick % 150 == 0 {
      Console.print("{command.mode} at {speed.to_fixed(1)} m/s, {distance.to_fixed(1)} m behind")
    }

    speed = max(0.0, speed + command.acceleration * 0.1)
    distance += (leader_speed - speed) * 0.1
  }
}
```
```
cruising at 25.0 m/s, 150.0 m behind
following at 17.7 m/s, 34.1 m behind
following at 15.0 m/s, 24.5 m behind
following at 15.0 m/s, 24.5 m behind
```

demo/main.stet takes eight cars through a ripple, a cut-in, fog and an emergency stop. Build it with
`stet build demo/main.stet -o tmp/demo`.

## What goes in
Units are metres and seconds. `Settings {}` suits a car and `Settings.cart()` a small cart, and
src/settings.stet explains each field. Set `period`, `hard_braking` and `leader_braking` truthfully,
since stopping in time depends on them. `lag` and the two noises are starting points. Until a change
of speed has revealed the lag, the follower plans for only about twice `lag`, so guess long.

A vehicle has to deliver about the acceleration that it's given. One that delivers three times as
much swings widely even behind a steady leader, and the time gap doesn't widen for that.

On a road with crests, set `steepest_descent`, as "Hills" explains below.

A `Reading` has the time, the follower's speed, and what's `ahead`:

| `ahead` | When |
|-|-|
| `:gap(Gap { leader, distance, age })` | The sensor measured a gap. A new `leader` clears what was estimated about the last one. If your sensor can't tell vehicles apart, use the sender of your leader's messages, or a constant. |
| `:clear` | The sensor works, and nothing is in range. |
| `:unknown` | The sensor has nothing new, or has failed. Never pass `:clear` for a dropout. |

Give each vehicle its own steady identifier if you can. With a constant, it can take a few more gaps
to notice that a new leader is slower. With one that changes at every gap, the leader's speed is
never learned, and the follower can hit a parked vehicle.

Until a new leader's gaps span 0.1 s, the room takes it to be slower than the follower only as far
as noise can't explain them, and never faster. So a quick sensor brakes hard at no more lane changes
than one that gives ten gaps a second, and notices a parked vehicle as early. A first gap that's too
near, or a message that it's slower, counts at once. The limit is that after 0.1 s (up to 0.15 s
with a `steepest_descent`), noise counts again. When a vehicle pulls in 32 m ahead of a car at 25
m/s, that sets off brief hard braking in about 1 run of 100 at ten gaps a second, and at 28 m in 14.
Quicker sensors do better.

If your sensor's gaps arrive late, give their `age`. The follower can't detect that delay, and 0.3 s
of it is enough to make waves in a long line.

A reading may also have a `message: Message { sender, speed, acceleration, age }`, which gives early
warning of braking. One that's from another vehicle, garbled, stale or more optimistic than the gaps
allow is ignored.

`step` fails with `BadReading`, and changes nothing, if the time hasn't advanced, the gap's age is
negative, or the speed or distance is NaN or beyond ±1,000,000. After a bad gap, call it again with
`:unknown`.

## What comes out
A `Command` has the `acceleration` to apply until the next step. At rest, a negative one means to
hold the brakes, and never to reverse. It also has the `mode`, and the reasons for it: `time_gap`,
`is_stale`, `stopping_distance` and `room`.

| Mode | Meaning |
|-|-|
| `cruising` | Nothing ahead holds it back from the cruise speed. |
| `following` | It's keeping the time gap, or closing in on it. |
| `reopening` | It's dropping back within the comfort limits, as the gap is short or the readings are stale. |
| `braking_hard` | The stopping distance exceeds the room, so it commands `hard_braking`. |

`follower.leader_estimate()` gives the leader's gap, speed and acceleration, and `ripple_gain`, which
is above 1 while the follower amplifies ripples. `follower.lag()` gives its own estimated lag.

The time gap can stay above `min_time_gap` even with good sensors, as it has to cover the vehicle's
lag. With the defaults it's about 1.8 s until some change of speed has revealed that lag, and then
1.5 s. A step takes about 2 µs.

## Hills
Down a steady hill, the time gap widens by itself for the estimated slope, and shrinks back
afterwards. A truck at 26 m/s goes from about 2.2 s to 3 s on a 7% hill.

No reading can foretell a crest, so set `steepest_descent` to the most that a slope on your roads
ever pushes the vehicle forward. That's about 0.1 m/s² for each 1% of grade, and can be up to half
of `hard_braking`. A moving follower then keeps the room to stop if the road tips down that far at
any moment, even from a rise. **A steeper crest isn't covered,** and at the default of 0, none is:
a truck can hit a leader that brakes just as a 10% hill begins.

It costs a wider time gap everywhere. These are for the level, once the lag has been learned. The
truck has `hard_braking` and `leader_braking` of 4, `comfort_braking` of 1.5, and a lag of 0.6 s.

| `steepest_descent` | Car at 10 m/s | Car at 25 m/s | Truck at 10 m/s | Truck at 25 m/s |
|-|-|-|-|-|
| 0 | 1.5 s | 1.5 s | 1.9 s | 1.9 s |
| 1 | 1.6 s | 1.8 s | 2.9 s | 3.8 s |
| The most (4 for the car, 2 for the truck) | 3.1 s | 4.6 s | 5.1 s | 8.2 s |

- Raise `max_time_gap` to cover that, and any steady hill. If it's much too short, the follower
  keeps its room by braking hard, even behind a steady leader.
- Make `lag` no shorter than the truth. A tipping road can pass for a short lag, so with a
  `steepest_descent` the follower never plans for less than `lag`, but it may plan for just that.
- The follower still stops at `standstill_gap`, unless a crest could roll it over 3/8 of that
  distance from a crawl. That takes a steep setting, and is worse on a rise, with a long period, or
  before the lag has been learned. A car stops about 2.2 m back with 1.5, and 2.2 to 2.8 m back
  with 4, or about 4 m on a rise or when it has only just started.

## What's proved
These hold for any accepted settings and any series of readings. They're about the follower's
estimates, and whether those match the real world is only tested.

**Braking**
- It commands full braking whenever the stopping distance that it reports exceeds the room that it
  reports. The only other time is if either is NaN, which no test has produced. That it doesn't
  brake needlessly, by reporting too long a distance or too little room, is only tested.
- At all other times, the acceleration is within `comfort_braking` and `comfort_acceleration`, and
  there's room to go on at the measured speed for the reaction time, and then stop at
  `hard_braking` less `steepest_descent`. The reaction time is the period, or the last step's length
  if that was longer, plus the lag that it plans for.
- At those times, the stopping distance is within 1 mm of what the laws of motion give. That allows
  for the command or a drive that's still pushing harder, the estimated slope, and the loss of any
  drag that's in doubt. This is proved for speeds from 0 to 1,000 m/s, pushes up to 100 m/s²,
  reaction times up to 100 s, and braking of at least 0.01 m/s² after the slope's share.
- With a `steepest_descent`, that also allows for the road tipping so far at once, and for a drive
  that lags as the settings say. It's then proved only above a crawl: four times `speed_noise`, and
  the speed that the slope would add during the planned lag. The distance at a crawl is only tested.

**Room**
- The room ends where the leader would stop from where it was last placed, less half of
  `standstill_gap`, and less 0.25 s of travel if the last step braked hard. With no leader, it's
  infinite.
- A new gap never places the leader further off than was measured. Without one, the leader stays
  where it was, and the follower's own travel is taken off.
- The room counts on no more than the leader's estimated speed, less what braking could have hidden
  in the noise. At first sight, that estimate is the follower's own speed, and it can stay above
  the one in `leader_estimate()` until the gaps count in full. That later estimates agree with the
  gaps is only tested.
- A leader that reverses faster than noise explains takes room away, and so does a slower speed in a
  message that's believed. Which messages are believed is only tested.

**Smoothness and staleness**
- The time gap that it aims for is always between its minimum and its maximum. After the first step,
  it widens by at most 0.1 s each second, and shrinks by at most 0.02 s.
- The acceleration keeps to `comfort_jerk`, except into or out of hard braking, and when going stale
  cuts the power.
- Readings are stale exactly when the gap sensor's latest report is older than `stale_after`, or
  there has been none. A gap with a new identifier counts as the latest, however old it is. While
  they're stale, the time gap doesn't shrink, the acceleration is never positive, and the brakes
  come on as fast as comfort allows.

**Leaders and readings**
- After a gap with a new identifier, what's estimated about the leader comes only from that reading,
  the settings and the follower's own motion.
- A message never changes who the leader is. The one that's kept is the leader's latest that isn't
  garbled. That the others have no effect at all is only tested.
- `step` fails only for the bad readings above, and then changes nothing. It never panics or
  allocates.

## What's only tested
The estimates of the leader's motion, the noise, the lag and the drag are tested in simulation, and
so are the choice among the other three modes and how wide a time gap it wants. So is all that
depends on them:
- While a leader brakes, the room is compared with the true one at each step, with gaps that are
  lost, late or up to 10 s apart. A car's is at most 0.2 m too long with exact sensors, and under 2
  m with ordinary noise. With exact sensors it's as close half a second after another vehicle has
  taken the leader's place, even under the same identifier.
- The stopping distance covers the true one down a slope, after a late step, when the power is cut,
  and when drag lets go. That's with exact sensors, and a lag that's as the settings say.
- It stops short of a leader that brakes as hard as the settings allow, with gaps up to five times
  as noisy as stated, a lag of 0.9 s against a guess of 0.4 s, a sensor that fails just then, or a
  steady downhill slope as strong as `comfort_acceleration`.
- It also does so on a rolling road that tips as far as `steepest_descent`, with a lag that's as the
  settings say. With exact sensors, the stopping distance covers such a tip from 0.2 m/s up.
- Ordinary following needs no hard braking with any `steepest_descent`, or down a steady slope of up
  to two thirds of `comfort_braking`, so long as `max_time_gap` is enough. Ten trucks make no wave
  down a 5% hill.
- With periods from 5 to 80 ms, a harmless lane change sets off hard braking in at most 5 runs of
  100. From 1 to 100 ms, a parked vehicle takes the room away within a tenth of a second.
- Ripples shrink along a line of ten cars, and along one of thirty with a low limit on jerk. Twenty
  that overreact make a stop-and-go wave at a fixed time gap, and damp it within minutes when they
  may adapt. At a crawl, below about 0.5 m/s for a car, a line does stop and go.
- From rest, it moves off and keeps up against any steady drag up to 60% of `comfort_acceleration`,
  without braking hard or taking the drag for lag. The slower the cruise speed, the longer it takes
  to find the drag: up to 6 s after its brakes let go, for a car that's to cruise at 0.25 m/s.
- After being held fast, it stops at least half of `standstill_gap` short of a parked leader.

Nothing has been tried on a real vehicle.
