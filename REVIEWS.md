# Reviews

## 2027-01-09, at f9ac0e6
I drove the library from a simulator of my own, and saw each bug below again with demo/line.stet.

**Tried, and found sound:** about 9,000 changes of choice, with random settings and slopes, runs of
button presses, a choice while stale, whole lines choosing at once, half-hour waits at stops on
hills, 8 million odd readings (no NaN or panic), and 900,000 limits in one reading. Six of the
changes of choice braked hard, for up to three steps, at a crawl and with unusual settings.

**Also tried:** 15,000 stops, ambers and limits, 40,000 random drives that end with the leader
braking as hard as it may, wild speeds, and ripples along lines of up to 60. Besides the bugs below,
23 ambers ended in hard braking after being taken. Those I looked at were just after a downhill
start. Seven drives ran into the leader. Each began at rest on a downhill, with a quarter of the
usual jerk and a gap sensor that was dead or mostly silent. I didn't follow these up.

Below, a car has the default settings, and a truck is `laden_truck` in tests/helpers.tests. The true
lag is as the settings say, `steepest_descent` is 0, and the gap sensor reports `:clear` unless
there's a leader. Distances are with exact sensors. Counts are over seeds 1 to 100, with sensors as
noisy as the settings say.

### Bugs, worst first
1. **After starting on a downhill, it runs a stop or hits a parked vehicle.** A new truck starts at
   rest, with its brakes off, on a steady slope of 1 m/s² down. After 10 s, at 19.2 m/s, it's given
   a stop 100 m ahead.
   - Right: it stops short (NOTES.md rule 17), as hard braking from that step takes 80 m. The slope
     never changes, so README.md's warning about crests doesn't apply.
   - Seen: it passes the line by 3.1 m, and does so in 100 runs of 100. With a parked vehicle first
     seen there instead, it runs 3.4 m into it, also in all 100 (rule 6). `lag()` says 0.21 s, for a
     true 0.6 s. A car on a slope of 1.5 passes a stop that's given 35 m ahead after 5 s, in all
     100, though it needs 23 m.
2. **One wrong speed reading makes it run stops for minutes afterwards.** A car cruises at 25 m/s on
   the level. At 20 s, one reading says 20 m/s. Two minutes later it's given a stop 55 m ahead.
   - Right: it stops short (rule 17), as it does without that reading. It needs 48 m. NOTES.md says
     only that a wild speed can set off brief hard braking.
   - Seen: it passes the line by 3.8 m, in 100 runs of 100, and still in 80 after five minutes.
     `lag()` says 0.01 s, for a true 0.4 s. Half a minute after the reading, it runs 3.3 m into a
     parked vehicle that's first seen 58 m ahead, in all 100, and in none without that reading.
3. **It runs a stop long after the slope changed while it was speeding up.** A truck with a cruise
   speed of 22 m/s holds a limit of 10 m/s on the level for 60 s. The limit is lifted just as the
   road tips to 1 m/s² down. It's given a stop 100 m ahead 40 s later, on that steady slope.
   - Right: it stops short (rule 17), as it needs 93 m. It has had 40 s to estimate the slope.
   - Seen: it passes the line by 0.8 m, and in 84 runs of 100, by up to 4.3 m. `lag()` says 0.26 s.
     It needs no downhill: from a rise of 0.5 m/s² to the level, with a stop given 60 m ahead 8 s
     later, it passes in 42 runs, though it needs 52 m.
4. **A line of trucks turns a ripple into a lasting wave, and doesn't widen enough to end it.**
   Sixty trucks start 50 m apart on the level, with noisy sensors, behind a leader whose speed is
   22 + 2 sin(0.9 t) m/s. That's brisker than their comfort limits.
   - Right: the time gap widens until the ripple stops growing (SPEC.md, and rule 7). With a minimum
     of 3 s, which is under their maximum, none of those I looked at brakes hard, and the fifth
     stays within 0.3 m/s of 22.
   - Seen: from 15 to 30 minutes in, the tenth swings from 11 to 26 m/s and the last from 11 to 25,
     and all sixty brake hard. The seven whose time gaps I looked at stay under 2.4 s.
5. **A cart that starts at a crawl on a downhill can run away.** A cart with `Settings.cart()` and a
   cruise speed of 0.05 m/s starts at that speed, on a steady slope of 0.4 m/s² down.
   - Right: it holds about 0.05 m/s, as its `comfort_braking` is 0.7. Most runs peak near 0.14 m/s.
   - Seen: in 15 runs of 100 it goes over 0.5 m/s. With seed 11 it reaches 1.13 m/s, and after 40 s
     it has gone 35 m instead of 2, and is still at 0.57 m/s. `lag()` rises as far as 4 s.

The first cases in 1 and 2 stop short with a `steepest_descent` (1 for the truck, 0.01 for the car).

### For the owner to decide
README.md or NOTES.md gives each of these, and each can hurt.
- With the default `steepest_descent` of 0, a truck at 22 m/s runs 3 to 13 m into a leader that
  brakes as a 10% hill begins. Should the default be the unsafe one?
- With an identifier that changes at every gap, a car at 25 m/s runs 23 to 34 m into a parked
  vehicle that it saw from 150 m, and nothing in the command warns of it.
- A taken optional stop carries over to the next, if no reading between them has none. A truck at
  about 13 m/s that's then given one 25 m ahead brakes hard, and comes to rest 3 m past the line.

## 2027-01-09, second review, at 88d5891
I looked where the review above didn't: faulty and late gaps, timing, and vehicles that differ from
the demo's. I drove the library from a simulator of my own, and saw each bug below again with
demo/vehicle.stet. A car, a truck, distances and counts are as above, and the road is level.

**Tried, and found sound:** jittery steps and bursts of them, pauses of up to a day at rest, two
hours of steady driving, rounded readings, dead time, air drag, and a radio that's late, noisy or
too hopeful. So were up to four wild or frozen gaps in a row, a wild `age`, an identifier that
changes up to four times, and lines and rings of 30 cars, trucks or carts, or cars and trucks mixed.

**Also tried:** 4,000 random settings, from carts to trains, with stops, ambers and limits. None
passed a stop or hit a parked vehicle. I didn't follow up one limit that was exceeded by 3%, three
cases of needless hard braking, or three carts that swung at a crawl.

### Bugs, worst first
1. **False echoes that never come two in a row make it run into its leader.** A truck starts 50 m
   behind a leader, both at 20 m/s. From 60 s on, every third gap reads 200 m, and the rest are
   true. At 67 s, the leader brakes at 4 m/s² to a stop.
   - Right: it stops short (NOTES.md rule 6), as it does in all 100 runs if those gaps are
     `:unknown`. NOTES.md says that one wild gap is left out of the leader's speed, and a test is
     named "false echoes add no room, unless two in a row agree".
   - Seen: it speeds up as the leader brakes, and runs 6.8 m into it. It hits it in 99 runs of 100.
     At 72.6 s the leader is parked 35 m ahead, but its estimated speed is 25 m/s, the room is 94 m
     and the mode is `reopening`. A car whose leader brakes at 8 m/s² hits it in 49 runs. If a
     quarter of the gaps read 200 m at random, the truck does in 8.
2. **A vehicle whose motor is quicker than its brakes runs stops.** A truck has a cruise speed of
   25 m/s and a `lag` of 1 s, which is true of its brakes. While the command is positive, its true
   lag is 0.2 s. It starts at rest, and after 60 s is given a stop 108 m ahead.
   - Right: it stops short (rule 17), as it needs 101 m, and as it does if both lags are 1 s. `lag`
     is the longer one, as README.md advises, and nothing says that the two have to be alike.
   - Seen: it passes the line by 5.3 m, and does so in 100 runs of 100. With a parked vehicle first
     seen there instead, it runs 6.1 m into it, also in all 100. `lag()` says 0.32 s. With lags of
     0.6 s and 0.1 s, it passes a stop 97 m ahead in 96 runs, though it needs 92 m.
3. **Gaps that are a second late make waves out of nothing, though their `age` is given.** Ten cars
   with noisy sensors and a `stale_after` of 1.5 s start 52 m apart, behind a leader that holds
   their 20 m/s. A gap comes at every step, and is truly 1 s old, as its `age` says.
   - Right: they hold about 20 m/s (rule 7), as they do with an age of 0.5 s. README.md says to give
     the age in order to avoid waves, and sets no limit on it.
   - Seen: from 5 to 10 minutes in, with seed 1, the first swings from 18 to 22 m/s and the tenth
     from 8 to 29, with hard braking. The tenth swings by over 10 m/s in 98 runs of 100. With an age
     of 0.4 s and a `stale_after` of 0.5 s, a cart swings from 0.54 to 0.8 m/s behind a steady 0.7.
   - Later gaps make it crash. With an age of 2 s, a `stale_after` of 2.5 s and a `max_time_gap` of
     8 s, a car at 20 m/s hits a parked vehicle that it saw from 300 m, in 18 runs of 100.
4. **A follower that takes over an accelerating vehicle runs stops long afterwards.** A new follower
   with a cruise speed of 25 m/s is given a car at 10 m/s whose drive is delivering 1.5 m/s². After
   60 s, it's given a stop 55 m ahead.
   - Right: it stops short (rule 17), as it needs 48 m, and as it does in all 100 runs if the drive
     starts at 0. Nothing says that a vehicle has to be coasting when its follower is made.
   - Seen: it passes the line in 33 runs of 100, by up to 2 m. From 2 m/s², it does in 72, and hits
     a parked vehicle that's first seen there in 95. With exact sensors `lag()` says 0.18 s and
     0.13 s, for a true 0.4 s.
5. **Saying that exact sensors are exact makes it hit a parked vehicle.** The car in 4 starts with
   its drive at 0, and has exact sensors and both noises set to 0.000001, the least that's allowed.
   After 60 s, it first sees a parked vehicle 57 m ahead.
   - Right: it stops short (rule 6), as it does from 55 m with the default noises.
   - Seen: it runs 0.5 m into it. `lag()` says 0.2 s. It's sound with noises of 0.00001.

The first case in 2, and the one from 2 m/s² in 4, stop short with a `steepest_descent` of 0.01.

### For the owner to decide
README.md or NOTES.md gives each of these, and each can hurt.
- On a clear slope of 1.8 m/s² down, a truck with a `steepest_descent` of 2 goes from its cruise
  speed of 15 m/s to 35 m/s in a minute, in the mode `cruising`, and never brakes hard. It does the
  same with stale readings.
- If gaps are 0.5 s late and no `age` is given, a car at 25 m/s that has learned its lag hits a
  leader that brakes at 8 m/s², in 83 runs of 100. README.md warns only of waves.
- A car whose true lag is three times `lag`, and which has only cruised at 30 m/s, passes a
  reachable stop by up to 3.5 m.
- False echoes count as noise, which widens the gap at rest. If one gap in twenty is 100 m too long,
  a car stops about 116 m behind its leader.
