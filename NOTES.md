# Notes

## Rules that must always hold
1. The cables are never wound past their limit, at any tick, even when the other way is shorter.
2. A move takes the shortest way that the cables allow, and is refused only if there's none.
3. Every command ends exactly on the target's encoder count, by the time that's reported.
4. Shaper delays are whole controller ticks, and a shaper's copies add up to exactly one move.
5. No move asks an axis for more than its speed or acceleration limit, apart from rounding each
   position to a whole count. That adds less than 1 count a tick to the speed, and less than 2 counts
   a tick squared to the acceleration.
6. From the ready time on, no frequencies in the band take the image more than 2% over the
   tolerance, at any tick of the simulation, which runs at least to the close of the exposure.
7. No ready time is later than the worst frequencies in the band need, and "not ready" is said only
   if no one ready time suits them all.
8. No shaper that was tried is ready sooner than the one that's reported.
9. While an exposure is open, no frequencies in the band take the image more than 2% over the
   tolerance, counting every earlier move of the night.
10. No exposure opens later than the worst frequencies need. One is missed if no one opening suits
    every mix of frequencies in the band, even if each mix has an opening of its own, and only then.
11. No shaper that was tried has a better night than the best one.
12. The shapers that `shapers` lists are exactly those that `plan`, `night` and `trace` run.
13. No weight is a whole step or more from what it is without `weight_steps`.
14. `weight_steps` changes no answer for a file that doesn't have it.
15. No exposure is given less time than it asks for, to nine decimals, or a whole tick more.
16. A pointing with no exposure is planned by its move alone, to the move's last tick.

## Other rules
- When both ways are exactly half a turn, the azimuth goes toward the middle of its travel, and
  upward if it's at the middle. The elevation never wraps.
- A direction is chosen without looking ahead. Within ±270°, going from 90° to 265° and then 275°
  turns 525° in all, where 195° would do.
- A pointing that's out of reach moves neither axis, and planning goes on from the same place.
- In `plan`, and in `trace` without `--night`, every move starts at rest, even if the one before was
  never ready. Both axes always start together.
- Both axes use the same kind of shaper, each tuned to its own modes.
- The error is measured at the axes, as `hypot(azimuth error, elevation error)`, with no
  `cos(elevation)` factor.
- It's measured from the target count, and not from the pointing. With 65,536 counts a turn, a
  9 arcsec dither can move nothing and be ready at once.
- It's measured once a tick, and only to the end of the simulation. So a mode at half the tick rate
  or above, with the frequency error added, is refused.
- Each mode's frequency may be anywhere in its band, edges included, independently of the others.
  `plan`, `--all`, "arcsec left" and `trace` all go by the same errors, those of the worst mix.
- With a frequency error above 0, every command refuses a `damping_ratio` under 0.001.
- All of a move's shapers share one deadline: `max_settle_s` after the longest command ends, which a
  slow mode stretches however faint it is. The move's last tick is a period of the slowest mode later.
- A shaper's simulation ends at the move's last tick or at the exposure's close, inclusive, whichever
  is later. The exposure opens at the ready tick, or at the deadline if the shaper isn't ready.
  "Arcsec left" is the largest error from the deadline to that end, and `trace` runs to it.
- The band is covered as far as the latest close, so within the 2%, an exposure can change a move's
  errors, and with them its ready time.
- A tick costs no more to simulate once the ringing has died away.
- A move can be ready before its command ends, if what's left of it is within tolerance.
- Of shapers that are ready at the same tick, the one for fewer modes wins, and then the quicker kind.
  If none is ready, the one that's left ringing least is shown.
- A mode's strength is `|coupling| / frequency²`. EI is tuned to the file's frequency error.
- Angles, rates and exposures are rounded to nine decimals, with a tie going to the even digit. An
  exposure then gets the fewest ticks that are at least that long, and the limits apply to those.
- Other times and delays are rounded to the nearest tick. A ramp takes at least one tick. Times are
  shown rounded up to a millisecond, but an exposure is watched from its tick, and not from that.
- An azimuth, turn or elevation that shows as zero is `0.0000`, with no sign.
- A field that the program doesn't know is refused, so that a misspelling can't pass for a default.
- A move's last tick is at most 5,000,000, and so is its deadline plus its exposure. If any is over,
  `plan` names the first such move before it simulates any, and prints no table. `trace` refuses only
  a move that's over.

## Other rules of `weight_steps`
- It's a whole number from 1 to 1,000,000, written as `tick_hz` is. So `64.0` is refused, as is `null`.
- The weights that are rounded are the six-decimal ones that `shapers` prints without it.
- They're as near as can be while still adding up to one move (rule 4), so one may miss its own
  nearest step. Each is rounded down, and the steps left over go to those that lost the most. Of
  copies that lost the same, the earlier comes first.
- A copy of 0 steps is dropped, and no command end or deadline waits for it. The others keep their
  delays, so if the first copy is dropped, the axis stands still until the next begins.
- Shapers that come out alike are all still listed and tried, under their own names.
- `shapers` prints each weight as a fraction that isn't reduced, even of 1,000,000 steps.

## Other rules of a night
- It has `plan`'s routes, commands and deadlines, and starts at rest. Ringing carries over from all
  earlier moves, and each mode keeps one real frequency all night.
- An exposure opens at its move's first tick from which, if no move followed, the image would stay
  within tolerance both to the move's last tick and to the close, inclusive. If that's not by the
  deadline, it's missed, even if it's 0 s long.
- The telescope is free at the close, or at the deadline after a miss, but never sooner than one tick
  after the command ends, even one that moves nothing. The next move starts then, and the night ends
  when it's last free.
- A pointing that's out of reach takes no time, and isn't counted as missed.
- The best shaper misses fewest, and then ends on the soonest tick. Nights that tie go to the simplest
  shaper, even if every exposure is missed: the one for fewer modes, and then the quicker kind.
- The time saved is the difference of the two printed ends, or a dash if either shaper missed any.
- `night` and `trace --night` go by the same errors. They cover the band for the whole night, so
  within the 2%, even the first move's can differ from `plan`'s, or change as pointings are added.
- Both refuse the whole file if a move is too long for `plan`, and name the first such move. The night
  itself has no limit, and only one move's ticks are held in memory for each shaper.
