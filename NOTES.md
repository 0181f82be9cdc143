# Notes

README.md explains the words that are used here.

## Rules that must always hold
1. The cables are never wound past their limit, at any tick, even when the other way is shorter.
2. A move takes the shortest way that the cables allow, and is out of reach only if there's none.
3. Every command ends exactly on the target's encoder count, by the time that's reported.
4. Shaper delays are whole controller ticks, and a shaper's copies add up to exactly one move. With
   `weight_steps`, no weight is a whole step or more from what it is without.
5. No move asks an axis for more than its speed or acceleration limit, apart from rounding each
   position to a whole count. That adds less than 1 count a tick to the speed, and less than 2 counts
   a tick squared to the acceleration.
6. No frequencies in the band take the image more than 2% over the tolerance, at any tick from a ready
   time to the exposure's close. In a plan, that holds to the move's last tick too, and in a night it
   counts every earlier move.
7. No ready time or opening is later than the worst frequencies in the band need. A shaper is not
   ready, or an exposure is missed, if no one tick by the deadline suits every mix of frequencies,
   even if each mix has one of its own, and only then.
8. No shaper that was tried beats the best one: none is ready sooner in a plan, and none has a better
   night.
9. The shapers that `shapers` lists are exactly those that `plan`, `night` and `trace` run.
10. No exposure is given less time than it asks for, to nine decimals, or a whole tick more.

## Other rules

### Routes
- When both ways are exactly half a turn, the azimuth goes toward the middle of its travel, and
  upward if it's at the middle. The elevation never wraps.
- A direction is chosen without looking ahead. Within ±270°, going from 90° to 265° and then 275°
  turns 525° in all, where 195° would do. On the example's telescope, that's 165 s more.
- A pointing that's out of reach moves neither axis, and the next move starts from the same place.
  In a night it takes no time, and isn't counted as missed.

### Shapers
- Both axes start together and use the same kind of shaper, each tuned to its own modes.
- A mode's strength is `|coupling| / frequency²`. EI is tuned to the file's frequency error.
- Of shapers that tie, the one for fewer modes wins, and then the quicker kind. That's so even in a
  night whose every exposure is missed. If none is ready in a plan, the one that's left ringing least
  is shown.

### Simulating
- The error is measured at the axes, as `hypot(azimuth error, elevation error)`, with no
  `cos(elevation)` factor.
- All of a move's shapers share one deadline, which a slow mode stretches however faint it is.
- `plan` and `trace` watch a shaper to the move's last tick or to the exposure's close, inclusive,
  whichever is later. If it isn't ready, the exposure is taken to open at the deadline. "Arcsec left"
  is the largest error from the deadline to that end.
- `plan` and `trace` cover the band as far as the latest close. `night` and `trace --night` cover it
  for the whole night, so within the 2%, a move's errors can change as pointings are added.
- A tick costs no more to simulate once the ringing has died away.

### Nights
- An exposure's opening is judged as if no move followed. One that can't open by the deadline is
  missed, even if it's 0 s long.
- A command that moves nothing still takes a tick. The night ends when the telescope is last free.
- The time saved is the difference of the two printed ends.
- Only one move's ticks are held in memory for each shaper.

### `weight_steps`
- The weights that are rounded are the six-decimal ones that `shapers` prints without it.
- They're as near as can be while still adding up to one move, so one may miss its own nearest step.
  Each is rounded down, and the steps left over go to those that lost the most. Of copies that lost
  the same, the earlier comes first.
- A copy of 0 steps is dropped, and no command end or deadline waits for it. The others keep their
  delays, so if the first copy is dropped, the axis stands still until the next begins.
- Shapers that come out alike are all still listed and tried, under their own names.
- `shapers` prints each weight as a fraction that isn't reduced, even of 1,000,000 steps.

### Rounding
- Angles and rates are rounded to nine decimals, as exposures are, with a tie going to the even digit.
- Other times and delays are rounded to the nearest tick. A ramp takes at least one tick.
- Times are shown rounded up to a millisecond, but an exposure is watched from its tick, and not from
  the time that's shown.
- An azimuth, turn or elevation that shows as zero is `0.0000`, with no sign.

### Refusals
- A field that the program doesn't know is refused, so that a misspelling can't pass for a default.
- `weight_steps` is written as `tick_hz` is, so `64.0` is refused, as is `null`.
- A mode at half the tick rate or above, with the frequency error added, is refused, since it could
  hide between ticks.
- If any move is too long, `plan`, `night` and `trace --night` name the first such move before they
  simulate any, and print nothing else. `trace` without `--night` refuses only its own move.
