# Reviews

## 2027-01-07, after `weight_steps` (b8f9578)

**No bug was found.**

### What was tried
- About 2,500 random telescopes, through all four commands, against a separate model of the route,
  the rounding to steps, the counts, the ready times and the night. They had 7 to 200 Hz ticks, bands
  up to ±60%, modes that cancel, half turns, pointings out of reach, and 1 to 1,000,000 steps or none.
  All agreed, two of them only once the model's own sweep was made finer. No error was understated by
  more than 0.8%, where 2% is allowed.
- Odd files: 17 bad values of `weight_steps`, a field given twice, a file cut short, doubled, nested
  or reached through a link, the program's own output, control characters in names, and no modes or
  pointings. Also a full disk, and extreme tolerances, damping, couplings and bands.
- Large files: 14,400° at 2^36 counts and 1 MHz, a 4,960 s exposure, 10,000 pointings, and 12 modes
  on each axis. None took over 8 s or 610 MB.

### For the owner to decide
README.md or NOTES.md names each of these gaps, so none counts as a bug, but each could hurt a user.
They use examples/night.json, with the changes given.

1. **`plan`'s times aren't safe for moves that follow each other.** Nod between 180.01° and 180° at
   60° elevation, with 0.5 s exposures. `plan` says that each is ready at 0.909 s, but on those times
   the fourth exposure reaches 0.135 arcsec, against a tolerance of 0.1. `night` counts the earlier
   moves. Should `plan` say so in its output?
2. **"Ready" can stop holding after the simulation ends.** With README's two close modes and a 5 s
   wait, `plan` says 0.790 s, and the image is at 0.155 arcsec at 18.9 s. It says so even if the
   pointing has an `exposure_s` of 30. Should `plan` watch to the exposure's close, as `night` does?
3. **A slow controller hides ringing between ticks.** At 20 Hz, the move to 181.78°, 61.27° is ready
   at 3.700 s, and then reaches 0.118 arcsec between ticks. That's 18% over, where README's sample
   found about 10%. Should the error be measured between ticks too?
4. **The counts that are sent pass the acceleration limit.** The azimuth changes speed by 2 counts in
   a tick where the limit is 0.75, and at 10 kHz by 1 where it's 0.0075. Would the drive fault on that?
5. **A coarse encoder is "ready" far from the pointing.** With 65,536 counts a turn, the move to
   180.0025° moves nothing and is ready at 0.000 s, 9 arcsec away. Should that get a warning?
6. **The direction is chosen without looking ahead.** From 90°, going to 265° and then 275° turns
   525°, where 195° would do. That's 165 s more of turning.
7. **A lightly damped night is slow to work out.** With 0.1% damping and 60 s exposures, `night` took
   11 s for 5 pointings, 30 s for 10 and 68 s for 20, on four cores. At that rate, 200 would take over
   ten minutes, with nothing printed meanwhile.

### What's called proved
Two slips, made together in a scratch copy, left all 117 claims proved: letting all ringing die away
before each move of a night, and counting pointings out of reach in place of misses. The committed
code does both jobs rightly, but README.md should call them only tested.

## 2027-01-07, a second look (3bc1ac1)

**One bug was found. It wastes time, and gives no wrong answer.**

### Bug: `plan` works for minutes before it refuses a move that's too long
- **Input:** examples/night.json, with `tick_hz` 10000 and the azimuth's `max_speed_deg_s` 0.5. The
  pointings are its first three, repeated 33 times, and then Vega. That last move unwinds 322°, which
  takes 645 s, and 5,000,000 ticks are 500 s.
- **Right answer:** `slew: move 100 needs more than 5,000,000 ticks to simulate`, within seconds.
  NOTES.md says that `plan` prints no table then, so the wait buys nothing. `night` and `trace FILE 100`
  refuse the same move with the same words in under 0.1 s.
- **What it did:** `plan` printed nothing for 230 s on four cores, and then only that line, with exit
  code 2. With 10 repeats it took 85 s. A list with several such moves costs a wait for each.

### What was tried
- 410 random telescopes of kinds that the last review didn't list, against a separate sweep of the
  band: 2 kHz to 1 MHz ticks, 5 to 9 modes an axis, damping up to 0.999999, bands from ±1e-9% to ±95%,
  modes just under half the tick rate, and 60 nods of a lightly damped mode. About half had
  `weight_steps`. The sweep ran on the traces' own counts, with a night's traces joined into one
  command. No error was understated by more than 0.3%, and the start and ready times fitted the
  traces. Five errors seemed overstated, until the sweep was made finer.
- About 9,600 shapers as `shapers` prints them, against the textbook's formulas, with tied strengths,
  shared delays, zero couplings and heavy damping. Every weight was within a millionth.
- The command line: odd move numbers and shaper names, misplaced options, standard input and a folder.
- Text: a byte order mark, CRLF, UTF-16, Latin-1, wide, empty and right-to-left names, a number of
  5,000 digits, and a million open brackets.
- Pointings a hair either side of a 0° to 360° travel's ends, and repeated pointings with no wait.
  The only blemish was a tiny turn that's shown as `-0.0000`.

### For the owner to decide
The seven gaps above still stand. These two also use examples/night.json.

8. **Many modes or a fast controller make `plan` slow, and README's timings mention neither.** The five
   moves take 0.7 s as given, and 11 s at 10 kHz. Add 18 faint modes to each axis (10 to 44 Hz, 2 Hz
   apart, with 1% damping and a coupling of 0.001), and at 1 kHz they take 66 s, for the same shaper
   and ready times within 1 ms. At that rate, 300 pointings would take about an hour. Should a file be
   able to limit how many modes the shapers cancel?
9. **An exposure can be given less time than it asks for,** since it's rounded to the nearest tick. At
   20 Hz, `night` closes a 0.12 s exposure after 0.100 s and starts the next move, and gives a 0.02 s
   one no time at all. A camera that keeps its own time would still be open. Should exposures round up?

## Settled since

The owner's ticket "Keep every exposure steady to its close, and four smaller faults" mended the slow
refusal, the signed zero, and gaps 2 and 9. For gap 3, the error is still measured at ticks, and
README.md gives the move. Gaps 1 and 4 to 8 stay as they are.
