# Notes

## Open questions
- **Should "ready" hold at every frequency in the error band?** SPEC.md only says "slightly wrong", and
  nine frequencies are tried. A lightly damped mode can ring many times the tolerance between them
  (README.md has figures). Closing that takes steps finer than the damping ratio, so it would make
  planning slower and ready times later, and no number of steps covers an undamped mode.
  On the example, 201 frequencies would delay a ready time by a tick at most. On the README's move
  that rings 11 times the tolerance, the image is really steady three minutes after it's called ready.
- **Should "ready" hold after the simulation ends, and between ticks?** SPEC.md only asks for "the
  remaining simulation", which is looked at once a tick. README.md has a case of each going over the
  tolerance. The alternative is to bound each mode by its amplitude, which would make some ready
  times later.
- **Should `max_settle_s` run from each shaper's own command?** It runs from the longest one's, so
  that all are judged alike, and a slow mode stretches it however faint that is. The example's first
  move, at 0.0001 arcsec and a wait of 0.5 s, is not ready. Add a 0.05 Hz mode with a coupling of
  1e-15, and it's ready, 13 s after its command ends.
- **Should the tolerance include the distance from the pointing to its count?** It doesn't. With
  65,536 counts a turn, a 9 arcsec dither can move nothing and be ready at once, at 0.1 arcsec. The
  alternative is to count that distance, or to refuse a tolerance that's finer than half a count.
- **Must the counts themselves keep to the acceleration limit?** They're rounded from a curve that
  does. On the example's azimuth the limit is 0.75 counts a tick squared, which no whole counts could
  move within, and they change speed by up to 2. A drive that checks each tick would need to allow that.
- **Is the tolerance measured on the sky or at the axes?** SPEC.md doesn't say. The error is
  `hypot(azimuth error, elevation error)`, with no `cos(elevation)` factor. That's the safer reading:
  with the factor, a telescope near the zenith would be "ready" while it still turned and spun the image.
- **Should a direction be chosen with later pointings in mind?** Each move takes the shortest way that
  the cables allow, even if that forces a long unwinding later. Within ±270°, going from 90° to 265°
  and then 275° turns 525° in all, where 195° would do.
- **May the two axes use different kinds of shaper?** SPEC.md asks for "the best shaper" of a move, so
  both use the same kind, each tuned to its own modes. Mixing them gained up to 0.17 s on 20 random
  moves of the example.
- **Is 5,000,000 ticks enough for a move?** At 20 kHz and 1° a second, the example's long way round
  passes that, and the whole plan is refused. The limit keeps the exact arithmetic within 128 bits.

## Rules that must always hold
1. The cables are never wound past their limit, at any tick, even when the other way is shorter.
2. A move takes the shortest way that the cables allow, and is refused only if there's none.
3. Every command ends exactly on the target's encoder count, by the time that's reported.
4. Shaper delays are whole controller ticks, and a shaper's copies add up to exactly one move.
5. No move asks an axis for more than its speed or acceleration limit, apart from rounding each
   position to a whole count. That adds less than 1 count a tick to the speed, and less than 2 counts
   a tick squared to the acceleration.
6. From the ready time on, the image stays within tolerance for the rest of the simulation, at every
   wrong frequency that's tried.
7. No shaper that was tried is ready sooner than the one that's reported.

## Other rules
- When both ways are exactly half a turn, the azimuth goes toward the middle of its travel, and
  upward if it's at the middle. The elevation never wraps.
- A pointing that's out of reach moves neither axis, and planning goes on from the same place.
- Every move starts at rest, even if the one before was never ready. Both axes start together.
- The error is measured from the target count, once a tick. So a mode at half the tick rate or
  above, with the frequency error added, is refused.
- Each mode's frequency is wrong independently of the others, and the worst mix counts.
- All of a move's shapers share one deadline: `max_settle_s` after the longest command ends. The
  simulation runs a period of the slowest mode past it.
- A move can be ready before its command ends, if what's left of it is within tolerance.
- Of shapers that are ready at the same tick, the one for fewer modes wins, and then the quicker kind.
  If none is ready, the one that's left ringing least is shown.
- A mode's strength is `|coupling| / frequency²`. EI is tuned to the file's frequency error.
- Angles and rates are rounded to nine decimals, and times and delays to the nearest tick. A ramp
  takes at least one tick. Times are shown rounded up to a millisecond.
- A field that the program doesn't know is refused, so that a misspelling can't pass for a default.
- If any move has too many ticks to simulate, `plan` names it and prints no table.
