# Telescope Slew Shaper

Plans telescope moves whose timing cancels the structure's own ringing. For each pointing it builds
a smooth move, simulates it under several input shapers with the frequencies slightly wrong, and
reports the shaper that lets you expose soonest. It can also run the whole night under one shaper,
and say which to load.

## Running it

`stet build` writes the program to `tmp/main`.

    $ tmp/main plan examples/night.json
    move  pointing        azimuth       turn  elevation  shaper  command s  ready s
       1  Altair         204.6000   +24.6000    58.1000  EI-1       14.974   14.897
       2  Altair dither  204.6100    +0.0100    58.1000  EI-1        0.875    0.909
       3  Rasalhague     251.3000   +46.6900    39.7000  EI-1       26.019   25.942
       4  Vega           -71.1000  -322.4000    61.4000  EI-1      163.875  163.798  long way, for the cables
       5  Deneb          -18.8000   +52.3000    78.0000  EI-1       28.825   28.748

Times run from the start of each move. The shapers are ZV, ZVD, EI and ZVDD, from the quickest to
the most forgiving, and `-2` means that it cancels each axis's two strongest modes.

A shaper is ready once the image would stay within tolerance, both to the move's last tick and to the
close of an exposure that opens then. It has to be ready by the deadline, which is `max_settle_s`
after the longest shaper's command ends. The move's last tick is a period of the slowest mode later.

    tmp/main plan examples/night.json --all             # the losers too: unshaped, move 2 takes 20.5 s
    tmp/main shapers examples/night.json                # each shaper's delays in ticks, and its weights
    tmp/main trace examples/night.json 2                # move 2's counts and error at each tick, as CSV
    tmp/main trace examples/night.json 2 --shaper none  # the same under another shaper

The exit code is 1 if `plan` finds a move that's out of reach or never ready, and 2 for bad input.

## A whole night

`plan` starts every move at rest, and picks a shaper for each. `night` runs the pointings and their
exposures in turn under one shaper, with each move's ringing carried into the next.

    $ tmp/main night examples/night.json
    move  pointing       start s   open s  close s
       1  Altair           0.000   14.897   44.897
       2  Altair dither   44.897   45.806   75.806
       3  Rasalhague      75.806  101.748  161.748
       4  Vega           161.748  325.546  335.546
       5  Deneb          335.546  364.294  384.294

    shaper  missed  night s  saved s
    EI-1         0  384.294   89.828
    none         0  474.122    0.000
    ZV-1         0  426.827   47.295
    ZVD-1        0  385.173   88.949
    ZVDD-1       0  385.243   88.879
    ZV-2         0  422.949   51.173
    ZVD-2        0  384.909   89.213
    EI-2         0  384.881   89.241
    ZVDD-2       0  386.250   87.872

Times run from the night's start. The first table is the best shaper's, which misses the fewest
exposures and then ends soonest. It heads the second table, where the time saved is against `none`,
or a dash if either missed anything.

An exposure opens by `plan`'s rule for being ready, but counting the earlier moves' ringing. If that's
not by the deadline, it's missed. The next move starts at the close, or at the deadline after a miss,
and at least a tick after the command ends.

    tmp/main night examples/night.json --shaper ZVD-2  # that shaper's times, in place of the best's
    tmp/main trace examples/night.json 2 --night       # move 2 as it runs in the night, until it's free

The exit code is 1 if the first table has a miss or a pointing that's out of reach.

## Weights in your controller's steps

If your controller takes a weight as a whole number of steps, give the steps in a whole move as
`weight_steps`. Then the shapers that you load are the ones that were simulated.
[examples/steps.json](examples/steps.json) is the example's first two pointings, with
`"weight_steps": 64`.

    $ tmp/main shapers examples/steps.json | head -n 7
    shaper  axis       delay ticks  weight
    none    azimuth              0   64/64
    none    elevation            0   64/64
    ZV-1    azimuth              0   33/64
    ZV-1    azimuth            238   31/64
    ZV-1    elevation            0   33/64
    ZV-1    elevation          152   31/64

`plan`, `night` and `trace` all go by those weights, so the best shaper may change. In 64ths, EI-1
needs 1.984 s for the dither, and not 0.909 s.

    $ tmp/main plan examples/steps.json
    move  pointing        azimuth      turn  elevation  shaper  command s  ready s
       1  Altair         204.6000  +24.6000    58.1000  ZVD-2      15.153   15.052
       2  Altair dither  204.6100   +0.0100    58.1000  ZVD-2       1.054    0.977

The weights are as near as can be to those without `weight_steps`, while still adding up to one move.
Each is rounded down, and the steps left over go to those that lost the most, or in a tie to the
earlier. A copy of 0 steps is dropped, and nothing waits for it. The others keep their delays, so a
shaper's first delay may not be 0. Shapers that come out alike are all still tried.

## The file

It's JSON, as in [examples/night.json](examples/night.json). Fields with no default are required.

| Field | Meaning | Default |
|-|-|-|
| `tick_hz` | controller ticks per second, up to 1,000,000 | |
| `weight_steps` | how many of the controller's steps of weight make a whole move, a whole number from 1 to 1,000,000 | weights to six decimals |
| `tolerance_arcsec` | how far the image may be from its target, which is the pointing's nearest count | |
| `frequency_error_percent` | how wrong a measured frequency may be | 5 |
| `max_settle_s` | how long to wait for the image, from the end of the longest shaper's command | 30 |
| `pointings` | a list, each with `name`, `azimuth_deg` and `elevation_deg` | |
| `exposure_s` | in a pointing, how long its exposure is. It's taken to nine decimals and rounded up to whole ticks, of which there can be 5,000,000 | 0 |
| `azimuth`, `elevation` | the two axes, each with the fields below | |
| `counts_per_turn` | encoder counts in 360°, up to 2^36. Count 0 is at 0° | |
| `min_deg`, `max_deg`, `start_deg` | the cable limits and the first position, within ±7200 | |
| `max_speed_deg_s`, `max_acceleration_deg_s2` | the drive's limits | |
| `ramp_s` | how long the acceleration takes to build up | 0.2 |
| `modes` | a list, each with the fields below | |
| `frequency_hz`, `damping_ratio` | the natural frequency, and damping (2% is 0.02). With a frequency error, the damping must be at least 0.001 | |
| `coupling` | how much of the mode's deflection shows in the image | 1 |

One move's simulation can have up to 5,000,000 ticks, which is 83 minutes at 1 kHz. Its deadline and
its exposure together have that limit too. A night has no limit.

## How far to trust a ready time

Each mode's real frequency may be anywhere in its error band, edges included, independently of the
others. For every such mix:

- From a shaper's ready time to the exposure's close, or to the move's last tick if that's later, the
  image is at most 2% over the tolerance. That's from rest, so for moves that follow each other, go
  by `night`.
- A ready time is never later than the worst mix needs to stay within the tolerance itself, and "not
  ready" is said only if no one ready time suits every mix.

`plan`, `--all`, "arcsec left" and `trace` all go by the same errors. Each is one that some mix
really gives, and the worst mix adds at most 2% of it, or of the tolerance if that's larger. A longer
exposure may call for other frequencies, so it can move a ready time a little, within those rules.

The same goes for a night, in which each mode keeps one frequency throughout. Counting every earlier
move, an open exposure is at most 2% over the tolerance, and none opens later than the worst mix
needs. One is missed only if no opening suits every mix. `night` and `trace --night` go by the same
errors, which can differ from `plan`'s within the 2%, even on the first move.

**This is tested, and not proved.** Each mode is simulated at as many frequencies as its commands
call for, which is some hundreds on the example. src/band.stet works that number out, by an
argument that the prover hasn't checked, and that leaves out the rounding of floats.

"Ready" says nothing of the time between ticks, or after the simulation ends. These were measured
once, by a separate simulation:

- With a 20 Hz controller, the example goes over the tolerance between ticks on 24 of 100 random
  moves. At 100 Hz, it didn't. At 20 Hz, the move from 180°, 60° to 181.78°, 61.27° is ready at
  3.700 s, and then goes 18% over. **That 18% is the most that has been seen, and is no bound.** The
  file doesn't say how a drive moves between ticks, so the error is measured only at ticks.
- Two close modes can cancel each other at first, and add up later. Give the example's azimuth modes
  at 2.1 and 2.12 Hz, with 0.2% damping and couplings of 0.5 and -0.5. At 200 Hz, with no frequency
  error and a wait of 5 s, a 0.007° move with no `exposure_s` is called ready at 0.79 s, and later
  rings at 1.5 times the tolerance. With a 30 s exposure, or the default wait of 30 s, another shaper
  is chosen. So give each pointing its exposure.

## How long planning takes

`plan` on 300 pointings of the example telescope takes about 45 s on four 2.1 GHz cores with
AVX-512, which is over 2 minutes of CPU. Exposures are simulated too, so with 60 s for each it takes
about 80 s, or 4 minutes of CPU. Expect twice that with only AVX2. Less damping or a wider band takes
longer: with 0.1% damping and ±10%, the example's five moves take 6 s in place of 1 s.

`night` on 200 pointings with 60 s exposures, which is six hours of observing, takes about 70 s there,
or 3½ minutes of CPU, in about 60 MB. `trace --night` runs it all first, unless you name a shaper.
Light damping costs `night` more than `plan`, since more of the earlier moves are still ringing: with
0.1% and ±10%, the example takes 22 s in place of 1 s, and each move of a longer night costs more.

slow/band.sh runs all three lists. `stet test --thorough --scripts` doesn't, and takes about a minute.
Without `--thorough`, the scripts get an unoptimized build, and take several minutes.

## What's proved

The proofs begin with the file's values once they're read, and end with the numbers that are about to
be printed. They say nothing of a run that crashes.

They also take the simulated error as given. That it's the right error for the command, across the
band and with the ringing of a night's earlier moves, is only tested. So every rule below about being
ready or opening an exposure is proved of the simulation, and not of the telescope.

**Moves**

- The azimuth goes the shortest way that the cables allow. A pointing is called out of reach only if
  it can't be reached within the limits, and each move starts where the last one ended.
- Under any shaper, the count at every tick is within the cable limits, and never steps away from
  the target.
- A command begins on its start count. From the reported command end, both axes are exactly on their
  target counts, which are the nearest to the pointing that are within the limits.
- Each count is within half a count of a curve that keeps to the speed and acceleration limits. So
  the counts that are sent can pass the speed limit, but by less than 1 count a tick, and the
  acceleration limit, but by less than 2 counts a tick squared. That's a lot for a fast controller:
  the example's azimuth changes speed by 2 counts in a tick, where its limit is 0.75.

**Shapers**

- A shaper's delays are whole ticks, and its weights add up to exactly 1. A command is the weighted
  sum of those delayed copies of one move, rounded to counts.
- With `weight_steps`, the weights are whole steps, and each is less than a step from what it is
  without. Moving a step from one copy to another would bring them no nearer.
- Rounding to steps drops the copies of 0 steps, and no others. The rest keep their delays, and the
  shaper ends with the last of them.
- `plan`, `night` and `trace` all run the same shapers, rounded to steps if the file has
  `weight_steps` and not otherwise. That `shapers` prints those same ones is only tested.

**Plans**

- `plan` has a move for each pointing, in order. Every move in reach is tried unshaped, and under each
  kind of shaper for every number of modes, tuned to each axis's own. None of those is ready sooner
  than the best one.
- A move's deadline is `max_settle_s` after its longest command ends, and it's simulated at least
  that far.
- A move is ready at the first tick from which the error stays within tolerance, both to the move's
  last tick and to the close of its pointing's exposure. A shaper is called not ready only if there's
  no such tick by the deadline. With no exposure, nothing past the move's last tick is simulated.
- `trace` gives the same move as `plan`, under the shaper that's named or else the best one. It ends at
  the later of those two ticks, and if the shaper isn't ready, the exposure opens at the deadline.
- The best shaper's trace keeps to the plan's command end, and is within tolerance at every tick from
  the plan's ready time to the close.
- An exposure gets no less time than it asks for, and not a whole tick more. That's so in a night too.
  Reading each pointing's `exposure_s` from the file, to nine decimals, is only tested.

**Nights**

- A night has `plan`'s routes, commands and deadlines, so its counts are within the cable limits too.
- An exposure opens at the first tick from which the error stays within tolerance, both to the close
  and to the move's last tick. It's missed only if there's no such tick by the deadline.
- The next move starts as soon as the telescope is free. That's at the close, or at the deadline
  after a miss, but at least a tick after the command ends.
- Every shaper's night is run. None misses fewer than the best, or as few and ends sooner. Counting
  the misses is only tested.
- `trace --night` has the night's shaper and errors, until the telescope is free. While the exposure
  is open, those errors are within tolerance.

In a plan or a night, a tie goes to the shaper that's tried first, and `none` is the first of all.
That the rest are tried from the simplest up is only tested.

**Refusals**

- No file is accepted that has both a frequency error and a damping ratio under 0.001.
- A move is too long by itself only if it needs about 5,000,000 ticks or more. That includes the
  wait, and then one period of the slowest mode. Working out that period is only tested.
- It's too long with its exposure if that and its deadline come to over 5,000,000 ticks.
- Once the file is read, `plan` is refused only for a move that's too long in either way, and names
  the first. It does so before it has tried the shapers on any move.
- A night is refused for just two things: such a move, or an unknown shaper's name.

## What's only tested

- That the simulated error is right. It's compared with a plain integration of masses on springs,
  and on generated telescopes whose axes differ, with a plain model of the whole plan.
- Both promises about the band. The errors are compared with a plain sweep of it, on those telescopes
  and on generated sudden jumps, with bands up to ±99.9% and modes that cancel each other.
- That an exposure is steady when two close modes cancel at first. On generated telescopes, each tick
  of it is compared with a plain simulation at frequencies drawn from the band.
- That ringing carries over from move to move in a night, and the promises about a night's band. Its
  errors are compared with a plain sweep of the whole night as one long command, on generated
  telescopes and on 100 nods of a lightly damped mode.
- The period of the slowest mode, which is how far the move's last tick is past the deadline.
- That the shapers cancel ringing, and which modes they choose.
- That `shapers` lists what's run. On generated telescopes, with and without `weight_steps`, each
  trace is compared with a plain sum of the copies that it prints.
- Which copy gets a step in a tie.
- That a long move reaches the speed and acceleration limits, and that a command ends when its last
  copy does, and no later.
- Which way half a turn goes, the "arcsec left", and which shaper is shown if none is ready.
- Reading the file, printing the results, the time saved, and the exit code.
- That `plan` and `trace` stay quick when many modes give a shaper thousands of copies, and that a
  tick costs no more once the ringing has died away.

## What's checked at run time

That tuning a shaper and rounding it to steps give delays and weights in range is checked on every
call, and so is that both axes have the file's tick rate. The program stops if either fails.
