# Notes

## Open questions about the spec
- **Whose identifier names the leader?** The one that comes with the gap. A radio also hears other
  vehicles, so a message from anyone else is ignored, and doesn't change the leader.
- **Which readings can be stale?** The gap. Messages are optional, so losing them isn't staleness.
- **What is the room available?** The distance to the nearest place where the leader could stop, if
  it had braked as hard as it can since it was last measured, less half of the standstill gap.
  Once hard braking has begun, a further 0.25 s of travel is held back, so that it doesn't stutter.

## Rules that must always hold
1. Whenever my predicted stopping distance exceeds the room available, I brake hard, whatever the
   comfort limits say.
2. At any other time, I stay within the comfort limits.
3. My time gap is never below its minimum.
4. While my readings are stale, my time gap never shrinks, and I never speed up.
5. Nothing that I estimated about one leader is applied to the next.
6. I don't run into a leader that brakes as hard as the settings allow for.
7. A line of followers doesn't turn a ripple into a stop-and-go wave.
