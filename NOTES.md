# Notes

## Open questions about the spec
None.

## Rules that must always hold
1. Whenever my predicted stopping distance exceeds the room available, I brake hard, whatever the
   comfort limits say.
2. At any other time, I stay within the comfort limits on acceleration and braking.
3. My time gap is never below its minimum, or shorter than the one that I've chosen.
4. While my readings are stale, my time gap never shrinks, whatever I choose, and I never ask to
   speed up.
5. Nothing that I estimated about one leader is applied to the next. A new identifier always clears
   the estimates, even if it comes late or keeps changing.
6. I don't run into a leader that brakes as hard as the settings allow for, however the road tips,
   up to my steepest descent. With that at 0, I allow only for the slope that I've estimated.
7. Except at a crawl, a line of followers doesn't turn a lasting ripple into a wave, or make one
   from late gaps whose age is given.
8. The identifier that comes with the gap names my leader. A radio also hears other vehicles, so I
   ignore a message from anyone else, and it doesn't change my leader.
9. Only my gap sensor's readings can be stale. Messages are optional, so losing them isn't
   staleness, and hearing them doesn't end it.
10. The minimum and my choice apply to the time gap that I aim for. A vehicle that cuts in, or a
    longer choice, can leave the actual gap shorter, and I then reopen it.
11. My room is the distance to the nearest place where my leader could stop, if it had braked as
    hard as it can since I last measured it, less half of the standstill gap. It's never more than
    the distance to a stop. Once I'm braking hard, I hold back a further 0.25 s of travel, so that I
    don't stutter.
12. I take a leader that I've seen only once to match my speed, unless its message says that it's
    slower. So I don't brake hard at every lane change, but I brake for a parked vehicle with no
    radio one gap reading later. A sensor that gives more than ten gaps a second makes such needless
    braking no likelier, and notices a parked vehicle as early as ten a second would.
13. With room ahead and fresh readings, I move off and keep up, against any steady drag up to 60% of
    my comfortable acceleration.
14. I don't run into my leader, however long I was held back.
15. Down a steady hill, ordinary following needs no hard braking and makes no wave, so long as my
    maximum time gap is enough.
16. While I'm moving, I keep the room to stop if the road tips down to my steepest descent at any
    moment, and a time gap at which that needs no hard braking in ordinary following. I still hold
    my speed and move off.
17. I never pass a stop that I was given in time for hard braking, whatever my leader does or my gap
    sensor reports. I wait without creeping over, and one that I've overrun still holds me.
18. I take an optional stop at the first step when I can stop there within the comfort limits. It's
    then a stop, until a reading gives no optional stop. Until then, it has no effect.
19. Given a limit in time for comfortable braking, I keep to it, but for noise. Given it too late, I
    meet it as soon as comfort allows. It never makes me brake hard, or raises my cruise speed.
20. Limits and stops never add room, or weaken a rule about my leader. The most restrictive wins,
    and all allow for lag, slope and my steepest descent.
21. Limits and stops aren't leaders or gaps. They clear no estimates, and slowing for them isn't
    amplifying a ripple. They don't make readings fresh, and still count while readings are stale.
22. My choice takes the minimum's place as the time gap that I start from. I keep more where my lag,
    a slope or my steepest descent needs it, and widen from there, up to the maximum. Giving no
    choice is choosing the minimum, so if I never choose, the button changes no answer.
23. At the step when my choice changes, my time gap goes straight to what I want under the new one,
    but for rule 4. A longer choice never shortens it, and a shorter one never lengthens it.
24. Behind a steady leader, changing my choice doesn't set off hard braking. Dropping back or
    closing in for it isn't amplifying a ripple, and a choice clears no estimates.
25. If my brakes are no slower than my lag setting, nothing that I went through earlier makes me
    pass a stop, or hit a parked vehicle, that I learned of in time.
26. A false echo between two true gaps never makes me run into the leader that I'm following. A wild
    one neither adds room nor widens my gap at rest, but a near one counts toward hard braking.

## Other rules that a user would notice
- While readings are stale, the follower brakes comfortably to a stop, even if the road was clear.
  On a slope that's steeper than `comfort_braking`, that doesn't slow it.
- The limit on jerk gives way when hard braking starts or ends, and when going stale cuts the power.
- By itself, the time gap widens by at most 0.1 s each second, and shrinks by at most 0.02 s. When a
  whole line widens at once, as in fog, its tail slows markedly while the line stretches.
- After a change of choice, and until it's at its gap, the follower closes in no faster than its
  spare gap lets it stop from. So a truck, or a car at a high speed, does so more slowly than on a
  new leader.
- Ripples aren't measured from a change of choice until 8 s after the follower has reached its gap,
  or three time gaps if that's longer. The gain and the margin fade meanwhile, as if the leader were
  calm. Only about six changes in two minutes pause it so. More make the gain read low for a while,
  or now and then just over 1 at a crawl. So a line whose drivers all change their choice every few
  seconds can keep a wave going.
- The time gap also widens for a long period, a low limit on jerk, or a leader with better brakes.
- It widens for a downhill slope once that has lasted a few seconds and stands out from the noise,
  which takes about 0.1 m/s² for a car. So the top of a hill can still set off hard braking.
- The comfort limits apply to the command, so a downhill slope takes its share of `comfort_braking`.
  The follower closes in more slowly there, and on a slope that takes all of it, only hard braking
  holds it back.
- Waiting on a downhill with no `steepest_descent`, about one follower in a hundred creeps up to its
  leader, and is stopped by hard braking a little over half of the standstill gap from it.
- The room ends short of a stop by 0.25 s of travel, up to a quarter of the standstill gap, and by
  that whole quarter after hard braking. So a follower that has overrun a stop, or has braked hard
  to within that quarter, stays in the mode `braking_hard` until the stop is lifted.
- A follower that's at rest within a standstill gap of a stop doesn't draw closer. It holds its
  brakes at `comfort_braking`, and releases them at the limit on jerk.
- An optional stop is judged by the lag that's planned for, and with room to spare for noise and for
  staying clear of hard braking. A car at 14 m/s takes one from about 53 m, before it has learned
  its lag. One that's behind the follower is never taken.
- When a limit and a stop both call for slowing, the mode is that of the one that calls for more.
- Ripples aren't measured while a limit or a stop calls for braking, or after a limit ends, until
  the follower is back at its gap. Merely holding a limit's speed is like holding the cruise speed.
- The stopping distance takes an estimated downhill slope off `hard_braking`, down to a tenth of it,
  or `steepest_descent` if that's more. It allows for the slope being a little steeper than it
  seems, and for some seconds after it ends. The command is still `hard_braking`.
- With a `steepest_descent`, a waiting follower holds its brakes against that slope, as far as
  `comfort_braking` allows. It may brake hard briefly as it inches up to a parked leader.
- With a `steepest_descent`, a new leader's gaps take longer than 0.1 s to count in full, by that
  setting's share of `hard_braking`. A parked vehicle is still noticed at the same gap.
- A new leader's speed isn't doubted for how few its gaps are, until they span half a second or
  `stale_after` (or 0.2 s, if that's longer) has passed.
- A new leader clears the measured gap noise, dropouts and ripple margin too. The time gap then
  shrinks at its usual rate. What's known about the follower's own lag is kept.
- If the gap sensor is much noisier than `gap_noise` says, a new leader can set off brief hard
  braking until the noise has been learned.
- If the lag proved short, that fades while the speed stays steady for many minutes, so the time gap
  drifts back up to its first value. A lag that proved long is kept until new evidence replaces it.
- The ripple margin also grows while a ripple leaves less room to spare than a fifth of the gap, or
  0.3 s of travel. So one hard stop by the leader widens the time gap a little, for a few minutes.
- The ripple margin decays over minutes once the leader is calm. While it ripples, each 0.1 s of
  margin is kept for a minute after it was last needed, and it then decays far more slowly.
- Ripples are measured from when the follower reaches its gap, or has tried to for two minutes.
- The gap at rest grows beyond `standstill_gap` if the gap's noise is more than a twelfth of it.
- A waiting follower moves off only once the gap has opened by a tenth, or by three tenths for a
  minute after an echo.
- The acceleration includes a correction for the estimated slope and drag.
- The lag isn't learned for some seconds after a change of slope, or after starting on one.
- A follower that has room to go but stays standing pushes harder, up to `comfort_acceleration`, for
  as long as it stands. That isn't taken for lag, and doesn't set off hard braking.
- A standing follower pushes only as hard as it could stop from in half of its room, if all drag
  vanished. So on a hill, one with a long lag or period waits for a wider gap before it moves off.
- The stopping distance counts on no drag at rest, and on more of it over the first seconds of
  moving.
- A follower that comes free close behind its leader lurches, and may brake hard.
- Swinging behind a steady leader needn't widen the gap, as only a leader's ripple is measured.
- Ripples aren't measured until 8 s after a first start behind a leader. Later stops and starts
  count.
- The same leader's gap is ignored if it's repeated or out of order. One unexpected gap is left out
  of the leader's speed, but a near one counts at once toward hard braking. A second on the same
  side is believed, unless only the second is wild. The room then allows for the leader having
  braked since the last trusted gap, or being another vehicle that's as slow as the two gaps show.
- For a minute after an echo, a near gap that isn't wild is believed at once. A far one needs a
  second, or a third if the second is further still.
- While every second gap is wild, and those move as a vehicle could, the room allows for either run
  of gaps being the leader.
- With late gaps, the follower answers its leader that much later, and doesn't guess what it has
  done since. `leader_estimate()` does guess, so it's noisier. The follower is taken to have held
  its speed before its first step.
- A wild gap widens the time gap as a lost one does, but keeps the readings fresh.
- A wild reading of the follower's own speed is left out of its estimates, but counts toward hard
  braking at that step. A second in a row is believed, and still isn't taken for lag or slope.
- The room allows for the leader having braked between its last two gaps. So with gaps that are
  seconds apart, a `max_time_gap` that's too short means hard braking even behind a steady leader.
- A message that says the leader is slower than it looks is believed, so a false one can cause hard
  braking. If the radio then fails, it's believed until it's older than `stale_after`. A message
  never adds room.
- Vehicles only go forward. A slightly negative speed or gap is accepted, as noise. A leader that
  seems to reverse takes room away only beyond what noise explains, which is more for a new leader.
- `steepest_descent` has to be from 0 to half of `hard_braking`. Any other setting that's a plain
  number has to be from 0.000001 to 1,000,000, and `lag` at most 5 s.
