# Reviews

## 2027-01-09, at f9ac0e6
I drove the library from a simulator of my own, and saw each bug below again with demo/line.stet.

**Tried, and found sound:** about 9,000 changes of choice, with random settings and slopes, runs of
button presses, a choice while stale, whole lines choosing at once, half-hour waits at stops on
hills, 8 million odd readings (no NaN or panic), and 900,000 limits in one reading. Six of the
changes of choice braked hard, for up to three steps, at a crawl and with unusual settings.

**Also tried:** 15,000 stops, ambers and limits, 40,000 random drives that end with the leader
braking as hard as it may, wild speeds, and ripples along lines of up to 60. Besides the bugs below,
23 ambers ended in hard braking after being taken. Those I looked at were just after a downhill
start. Seven drives ran into the leader. Each began at rest on a downhill, with a quarter of the
usual jerk and a gap sensor that was dead or mostly silent. I didn't follow these up.

Below, a car has the default settings, and a truck is `laden_truck` in tests/helpers.tests. The true
lag is as the settings say, `steepest_descent` is 0, and the gap sensor reports `:clear` unless
there's a leader. Distances are with exact sensors. Counts are over seeds 1 to 100, with sensors as
noisy as the settings say.

### Bugs, worst first
1. **After starting on a downhill, it runs a stop or hits a parked vehicle.** A new truck starts at
   rest, with its brakes off, on a steady slope of 1 m/s² down. After 10 s, at 19.2 m/s, it's given
   a stop 100 m ahead.
   - Right: it stops short (NOTES.md rule 17), as hard braking from that step takes 80 m. The slope
     never changes, so README.md's warning about crests doesn't apply.
   - Seen: it passes the line by 3.1 m, and does so in 100 runs of 100. With a parked vehicle first
     seen there instead, it runs 3.4 m into it, also in all 100 (rule 6). `lag()` says 0.21 s, for a
     true 0.6 s. A car on a slope of 1.5 passes a stop that's given 35 m ahead after 5 s, in all
     100, though it needs 23 m.
2. **One wrong speed reading makes it run stops for minutes afterwards.** A car cruises at 25 m/s on
   the level. At 20 s, one reading says 20 m/s. Two minutes later it's given a stop 55 m ahead.
   - Right: it stops short (rule 17), as it does without that reading. It needs 48 m. NOTES.md says
     only that a wild speed can set off brief hard braking.
   - Seen: it passes the line by 3.8 m, in 100 runs of 100, and still in 80 after five minutes.
     `lag()` says 0.01 s, for a true 0.4 s. Half a minute after the reading, it runs 3.3 m into a
     parked vehicle that's first seen 58 m ahead, in all 100, and in none without that reading.
3. **It runs a stop long after the slope changed while it was speeding up.** A truck with a cruise
   speed of 22 m/s holds a limit of 10 m/s on the level for 60 s. The limit is lifted just as the
   road tips to 1 m/s² down. It's given a stop 100 m ahead 40 s later, on that steady slope.
   - Right: it stops short (rule 17), as it needs 93 m. It has had 40 s to estimate the slope.
   - Seen: it passes the line by 0.8 m, and in 84 runs of 100, by up to 4.3 m. `lag()` says 0.26 s.
     It needs no downhill: from a rise of 0.5 m/s² to the level, with a stop given 60 m ahead 8 s
     later, it passes in 42 runs, though it needs 52 m.
4. **A line of trucks turns a ripple into a lasting wave, and doesn't widen enough to end it.**
   Sixty trucks start 50 m apart on the level, with noisy sensors, behind a leader whose speed is
   22 + 2 sin(0.9 t) m/s. That's brisker than their comfort limits.
   - Right: the time gap widens until the ripple stops growing (SPEC.md, and rule 7). With a minimum
     of 3 s, which is under their maximum, none of those I looked at brakes hard, and the fifth
     stays within 0.3 m/s of 22.
   - Seen: from 15 to 30 minutes in, the tenth swings from 11 to 26 m/s and the last from 11 to 25,
     and all sixty brake hard. The seven whose time gaps I looked at stay under 2.4 s.
5. **A cart that starts at a crawl on a downhill can run away.** A cart with `Settings.cart()` and a
   cruise speed of 0.05 m/s starts at that speed, on a steady slope of 0.4 m/s² down.
   - Right: it holds about 0.05 m/s, as its `comfort_braking` is 0.7. Most runs peak near 0.14 m/s.
   - Seen: in 15 runs of 100 it goes over 0.5 m/s. With seed 11 it reaches 1.13 m/s, and after 40 s
     it has gone 35 m instead of 2, and is still at 0.57 m/s. `lag()` rises as far as 4 s.

The first cases in 1 and 2 stop short with a `steepest_descent` (1 for the truck, 0.01 for the car).

### For the owner to decide
README.md or NOTES.md gives each of these, and each can hurt.
- With the default `steepest_descent` of 0, a truck at 22 m/s runs 3 to 13 m into a leader that
  brakes as a 10% hill begins. Should the default be the unsafe one?
- With an identifier that changes at every gap, a car at 25 m/s runs 23 to 34 m into a parked
  vehicle that it saw from 150 m, and nothing in the command warns of it.
- A taken optional stop carries over to the next, if no reading between them has none. A truck at
  about 13 m/s that's then given one 25 m ahead brakes hard, and comes to rest 3 m past the line.
