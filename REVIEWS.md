# Reviews

## 2027-01-07, after `weight_steps` (b8f9578)

**No bug was found.**

### What was tried
- About 2,500 random telescopes, through all four commands, against a separate model of the route,
  the rounding to steps, the counts, the ready times and the night. They had 7 to 200 Hz ticks, bands
  up to ±60%, modes that cancel, half turns, pointings out of reach, and 1 to 1,000,000 steps or none.
  All agreed, two of them only once the model's own sweep was made finer. No error was understated by
  more than 0.8%, where 2% is allowed.
- Odd files: 17 bad values of `weight_steps`, a field given twice, a file cut short, doubled, nested
  or reached through a link, the program's own output, control characters in names, and no modes or
  pointings. Also a full disk, and extreme tolerances, damping, couplings and bands.
- Large files: 14,400° at 2^36 counts and 1 MHz, a 4,960 s exposure, 10,000 pointings, and 12 modes
  on each axis. None took over 8 s or 610 MB.

### For the owner to decide
README.md or NOTES.md names each of these gaps, so none counts as a bug, but each could hurt a user.
They use examples/night.json, with the changes given.

1. **`plan`'s times aren't safe for moves that follow each other.** Nod between 180.01° and 180° at
   60° elevation, with 0.5 s exposures. `plan` says that each is ready at 0.909 s, but on those times
   the fourth exposure reaches 0.135 arcsec, against a tolerance of 0.1. `night` counts the earlier
   moves. Should `plan` say so in its output?
2. **"Ready" can stop holding after the simulation ends.** With README's two close modes and a 5 s
   wait, `plan` says 0.790 s, and the image is at 0.155 arcsec at 18.9 s. It says so even if the
   pointing has an `exposure_s` of 30. Should `plan` watch to the exposure's close, as `night` does?
3. **A slow controller hides ringing between ticks.** At 20 Hz, the move to 181.78°, 61.27° is ready
   at 3.700 s, and then reaches 0.118 arcsec between ticks. That's 18% over, where README's sample
   found about 10%. Should the error be measured between ticks too?
4. **The counts that are sent pass the acceleration limit.** The azimuth changes speed by 2 counts in
   a tick where the limit is 0.75, and at 10 kHz by 1 where it's 0.0075. Would the drive fault on that?
5. **A coarse encoder is "ready" far from the pointing.** With 65,536 counts a turn, the move to
   180.0025° moves nothing and is ready at 0.000 s, 9 arcsec away. Should that get a warning?
6. **The direction is chosen without looking ahead.** From 90°, going to 265° and then 275° turns
   525°, where 195° would do. That's 165 s more of turning.
7. **A lightly damped night is slow to work out.** With 0.1% damping and 60 s exposures, `night` took
   11 s for 5 pointings, 30 s for 10 and 68 s for 20, on four cores. At that rate, 200 would take over
   ten minutes, with nothing printed meanwhile.

### What's called proved
Two slips, made together in a scratch copy, left all 117 claims proved: letting all ringing die away
before each move of a night, and counting pointings out of reach in place of misses. The committed
code does both jobs rightly, but README.md should call them only tested.
