# Telescope Slew Shaper

A big telescope keeps quivering after it turns, which wastes observing time. This program takes your
telescope's limits, its measured vibrations and a list of pointings. It plans each move so that the
ringing cancels itself, and simulates it to find when the image is steady enough to expose.

It does that with a **shaper**, which splits a move into a few smaller copies and delays each one,
so that the ringing of one cancels that of another. That makes the move a little longer, and can
make the wait after it far shorter. The program tries several shapers and reports the best.

- A **tick** is one step of the controller's clock.
- A **count** is one step of an axis's encoder. A move's **command** is the count to send at each
  tick.
- A **mode** is one way in which an axis vibrates, with its own frequency and damping.
- A mode's **band** is the range that its real frequency may be in, such as 5% either side of the
  measured one. A **mix** is one real frequency for each mode, anywhere in its band, edges included.

## Planning moves

`stet build` writes the program to `tmp/main`. Then run this from the project's folder:

    $ tmp/main plan examples/night.json
    move  pointing        azimuth       turn  elevation  shaper  command s  ready s
       1  Altair         204.6000   +24.6000    58.1000  EI-1       14.974   14.897
       2  Altair dither  204.6100    +0.0100    58.1000  EI-1        0.875    0.909
       3  Rasalhague     251.3000   +46.6900    39.7000  EI-1       26.019   25.942
       4  Vega           -71.1000  -322.4000    61.4000  EI-1      163.875  163.798  long way, for the cables
       5  Deneb          -18.8000   +52.3000    78.0000  EI-1       28.825   28.748

Angles are in degrees, and times run from the start of each move. The shapers are ZV, ZVD, EI and
ZVDD, from the quickest to the most forgiving of a wrong frequency. `-2` means that it cancels each
axis's two strongest modes, and `none` is the unshaped move.

A move is **ready** once the image would stay within tolerance, both to the close of an exposure
that opens then and to the move's last tick. That can be just before its command ends. It has to be
ready by the **deadline**, which is `max_settle_s` after the longest shaper's command ends. The
**last tick** is one period of the slowest mode later.

    tmp/main plan examples/night.json --all             # the losers too: unshaped, move 2 takes 20.5 s
    tmp/main shapers examples/night.json                # each copy's delay in ticks, and its weight
    tmp/main trace examples/night.json 2                # move 2's counts and error at each tick, as CSV
    tmp/main trace examples/night.json 2 --shaper none  # the same under another shaper

The exit code is 1 if `plan` finds a move that's out of reach or never ready, and 2 for bad input.

## When to go by `night`

**If moves follow each other, go by `night`.** `plan` starts every move at rest, but a real one
starts with the ringing that the last one left. If the example nods by 0.01° between exposures of
0.5 s, on `plan`'s times, the fourth exposure reaches 0.135 arcsec against a tolerance of 0.1.

`night` starts at rest, and runs the pointings in turn under one shaper, with each move's ringing
carried into the next.

    $ tmp/main night examples/night.json
    move  pointing       start s   open s  close s
       1  Altair           0.000   14.897   44.897
       2  Altair dither   44.897   45.806   75.806
       3  Rasalhague      75.806  101.748  161.748
       4  Vega           161.748  325.546  335.546
       5  Deneb          335.546  364.294  384.294

    shaper  missed  night s  saved s
    EI-1         0  384.294   89.828
    none         0  474.122    0.000
    ZV-1         0  426.827   47.295
    ZVD-1        0  385.173   88.949
    ZVDD-1       0  385.243   88.879
    ZV-2         0  422.949   51.173
    ZVD-2        0  384.909   89.213
    EI-2         0  384.881   89.241
    ZVDD-2       0  386.250   87.872

Times run from the night's start. The first table is for the best shaper, which misses the fewest
exposures and then ends soonest. In the second, the time saved is against `none`, or is a dash if
either missed any.

An exposure opens by `plan`'s rule for being ready, and is missed if that's not by the deadline. The
telescope is free for the next move at the close, or at the deadline after a miss, but at least a
tick after the command ends.

    tmp/main night examples/night.json --shaper ZVD-2  # that shaper's times, in place of the best's
    tmp/main trace examples/night.json 2 --night       # move 2 as it runs in the night, until it's free

The exit code is 1 if the first table has a miss or a pointing that's out of reach.

## Weights in your controller's steps

A copy's **weight** is its share of the move. If your controller takes that as a whole number of
steps, give the steps in a whole move as `weight_steps`, so that the shapers that you load are the
ones that were simulated. [examples/steps.json](examples/steps.json) has the first two pointings, in
64 steps.

    $ tmp/main shapers examples/steps.json | head -n 7
    shaper  axis       delay ticks  weight
    none    azimuth              0   64/64
    none    elevation            0   64/64
    ZV-1    azimuth              0   33/64
    ZV-1    azimuth            238   31/64
    ZV-1    elevation            0   33/64
    ZV-1    elevation          152   31/64

`plan`, `night` and `trace` all go by those weights, so the best shaper may change. Here EI-1 needs
1.984 s for the dither, and loses.

    $ tmp/main plan examples/steps.json
    move  pointing        azimuth      turn  elevation  shaper  command s  ready s
       1  Altair         204.6000  +24.6000    58.1000  ZVD-2      15.153   15.052
       2  Altair dither  204.6100   +0.0100    58.1000  ZVD-2       1.054    0.977

## The file

It's JSON, as in [examples/night.json](examples/night.json). Fields with no default are required.

| Field | Meaning | Default |
|-|-|-|
| `tick_hz` | controller ticks per second, up to 1,000,000 | |
| `weight_steps` | how many of the controller's steps of weight make a whole move, a whole number from 1 to 1,000,000 | weights to six decimals |
| `tolerance_arcsec` | how far the image may be from its target, which is the pointing's nearest count | |
| `frequency_error_percent` | how wrong a measured frequency may be | 5 |
| `max_settle_s` | how long to wait for the image, from the end of the longest shaper's command | 30 |
| `pointings` | a list, each with `name`, `azimuth_deg` and `elevation_deg` | |
| `exposure_s` | in a pointing, how long its exposure is. It's taken to nine decimals and rounded up to whole ticks, of which there can be 5,000,000 | 0 |
| `azimuth`, `elevation` | the two axes, each with the fields below | |
| `counts_per_turn` | encoder counts in 360°, up to 2^36. Count 0 is at 0° | |
| `min_deg`, `max_deg`, `start_deg` | the cable limits and the first position, within ±7200 | |
| `max_speed_deg_s`, `max_acceleration_deg_s2` | the drive's limits | |
| `ramp_s` | how long the acceleration takes to build up | 0.2 |
| `modes` | a list, each with the fields below | |
| `frequency_hz`, `damping_ratio` | the natural frequency, and damping (2% is 0.02). With a frequency error, the damping must be at least 0.001 | |
| `coupling` | how much of the mode's deflection shows in the image | 1 |

One move's simulation can have up to 5,000,000 ticks, which is 83 minutes at 1 kHz. Its deadline and
its exposure together have that limit too. A night has no limit.

## How far to trust a ready time

The program makes two promises about the band. They hold for a plan, and for a night in which each
mode keeps one frequency throughout. **They're tested, and not proved.** They rest on an argument in
src/band.stet that the prover hasn't checked, and that leaves out the rounding of floats.

- Under every mix, the image is at most 2% over the tolerance from the ready time to the exposure's
  close. In a plan, that also holds to the move's last tick.
- A ready time is never later than the worst mix needs to stay within the tolerance itself. A move
  is not ready, or an exposure is missed, only if no one time suits every mix.

Each error that's shown is one that some mix really gives, and the worst mix adds at most 2% of it,
or of the tolerance if that's larger. `trace` shows the errors that `plan` goes by, and
`trace --night` those of `night`. Within the 2%, the two can differ even on the first move, and a
longer exposure can move a ready time a little.

The promises leave these things out:

- **The error is measured only at ticks,** since the file doesn't say how a drive moves between
  them. In a separate simulation, the example went over the tolerance between ticks on 24 of 100
  random moves at 20 Hz, and on none at 100 Hz. At 20 Hz, the move from 180°, 60° to 181.78°, 61.27°
  is ready at 3.700 s, and then goes 18% over. That's the most that has been seen, and is no bound.
- **Nothing is known after the simulation ends,** so give each pointing its exposure. Two close
  modes can cancel at first, and add up later. Give the example's azimuth modes at 2.1 and 2.12 Hz,
  with 0.2% damping and couplings of 0.5 and -0.5. At 200 Hz, with no frequency error and a wait of
  5 s, a 0.007° move with no `exposure_s` is ready at 0.79 s, and later rings at 1.5 times the
  tolerance. With a 30 s exposure, or the default wait of 30 s, another shaper is chosen.
- **The error is measured from the target count,** and not from the pointing. With 65,536 counts a
  turn, a 9 arcsec dither can move nothing and be ready at once.
- **Rounding to whole counts can pass the drive's limits,** which matters with a fast controller.
  The example's azimuth changes speed by 2 counts in a tick, where its limit is 0.75. At 10 kHz it
  changes by 1, where the limit is 0.0075. Check that your drive won't fault on that.

## How long planning takes

These times are for the example's telescope on four cores with AVX-512. Expect twice as long with
only AVX2.

- `plan` takes 1.1 s on the example. On 300 pointings it takes about 45 s, or 80 s with 60 s
  exposures.
- **A fast controller or many modes make `plan` slow.** The example takes 14 s at 10 kHz, and 76 s
  with 18 more faint modes on each axis. Even a faint mode is simulated, and can add shapers to try.
- `night` takes about 70 s on 200 pointings with 60 s exposures. `trace --night` runs the whole
  night first, unless you name a shaper.
- **Light damping or a wide band is slow, above all for `night`.** With 0.1% damping and ±10%, the
  example takes `plan` 6 s and `night` 22 s. With that damping and 60 s exposures, `night` took 11 s
  for 5 pointings and 68 s for 20, so 200 would take over ten minutes, with nothing printed
  meanwhile.

## What's proved

The proofs begin with the file's values once they're read, and end with the numbers that are about
to be printed. They say nothing of a run that crashes. They also take the simulated error as given,
so what they say about being ready is proved of the simulation, and not of the telescope.

- The azimuth goes the shortest way that the cables allow, and a pointing is called out of reach
  only if it is. Under any shaper, no count is past the cable limits.
- Each move starts where the last one ended, and never steps away from its target. From the reported
  command end, both axes are exactly on the nearest counts to the pointing that the limits allow.
- If the counts pass the speed limit, it's by less than 1 count a tick, and if they pass the
  acceleration limit, it's by less than 2 counts a tick squared.
- A shaper's delays are whole ticks, and its weights add up to exactly one move. `weight_steps`
  changes each weight by less than a step. `plan`, `night` and `trace` all run the same shapers.
- A move is ready, or an exposure opens, at the first tick from which the error stays within
  tolerance, both to the close and to the move's last tick. It's not ready, or is missed, only if
  there's no such tick by the deadline.
- Every kind of shaper is tried for every number of modes. None is ready sooner than a plan's best,
  and none has a better night than a night's best.
- A night has `plan`'s commands, and each move starts as soon as the telescope is free.
- `trace` gives the move that was planned. The best shaper's trace is within tolerance from the
  ready time to the close, and so is a night's while the exposure is open.
- An exposure gets no less time than it asks for, and not a whole tick more.
- No file is accepted with both a frequency error and damping under 0.001. Once the file is read, a
  plan or a night is refused only for a move that's too long, or for an unknown shaper's name.

## What's only tested

- The tests compare the simulated error with a plain model, on generated telescopes. That covers the
  two promises about the band, and the ringing that carries over in a night.
- They check that the shapers cancel ringing, which modes they choose, and that `shapers` lists the
  ones that are run.
- They check the slowest mode's period, the "arcsec left", counting the misses, the time saved, and
  that a tie goes to the simplest shaper, the earlier copy or the middle of the travel.
- They check that a long move reaches the drive's limits, and that a command ends with its last
  copy.
- They cover reading the file, including each exposure, printing the results, the exit codes and
  speed.

That a shaper's delays and weights are in range is checked on every call, and so is that both axes
have the file's tick rate. The program stops if either check fails.

`stet prove --thorough` runs the proofs, and `stet test --thorough --scripts` runs the tests, but
for the long lists in slow/band.sh. [NOTES.md](NOTES.md) has the finer rules.
