// The proofs that tie a trace to the cable limits, to its pointing, and to what `plan` and `night`
// say of the same move.
part of trace

// No trace winds a cable past the file's limits.
pub proof fn keeps_to_cables(setup: Setup, number: Int, shaper_name: Text?, tick: Size) {
  claim if Trace(setup, number, shaper_name) returns traced {
    (azimuth, elevation) = traced.counts_at(tick)
    setup.azimuth.drive.travel.allows_count(azimuth)
      and setup.elevation.drive.travel.allows_count(elevation)
  }
}

// A trace starts where its leg does, and goes on until both axes are on their pointing's counts.
pub proof fn reaches_its_pointing(setup: Setup, number: Int, shaper_name: Text?) {
  claim if Trace(setup, number, shaper_name) returns traced {
    (leg, pointing) = (legs(setup)[number - 1], setup.pointings[number - 1])
    (azimuth, elevation) = (setup.azimuth.drive.travel, setup.elevation.drive.travel)
    (first, last) = (traced.counts_at(0), traced.counts_at(traced.errors.size - 1))
    first == (azimuth.count_at(leg.from.azimuth), elevation.count_at(leg.from.elevation))
      and last == (azimuth.count_at(leg.to.azimuth), elevation.count_at(pointing.elevation))
      and (leg.to.azimuth.units - pointing.azimuth.units) % turn == 0
  }
}

// What the plan says of a move holds in its trace.
pub proof fn keeps_to_plan(setup: Setup, number: Int, tick: Size) {
  claim if moves(setup) returns planned and Trace(setup, number, none) returns traced {
    last_tick = traced.errors.size - 1
    planned[number - 1].outcome is :planned(comparison)
      and comparison.best.design == traced.candidate.design
      and comparison.best.command_end + setup.settle_ticks <= last_tick
      and (tick < comparison.best.command_end
        or traced.counts_at(tick) == traced.counts_at(last_tick))
      and if comparison.best.ready is some(ready) {
        ready <= last_tick and stays_within(traced.errors, setup.tolerance_arcsec, ready)
      }
  }
}

// From the plan's ready time to the close of the pointing's exposure, the image is simulated at
// every tick, and is within tolerance.
pub proof fn steady_to_the_close(setup: Setup, number: Int, tick: Int) {
  claim if moves(setup) returns planned
      and Trace(setup, number, none) returns traced
      and planned[number - 1].outcome is :planned(comparison)
      and comparison.best.ready is some(ready)
      and ready <= tick <= ready + setup.pointings[number - 1].exposure_ticks {
    tick < traced.errors.size and traced.errors[tick] <= setup.tolerance_arcsec
  }
}

// No trace of the night winds a cable past the file's limits.
pub proof fn night_keeps_to_cables(setup: Setup, number: Int, shaper_name: Text?, tick: Size) {
  claim if Trace.in_night(setup, number, shaper_name) returns traced
      and traced.counts_at(tick) returns (azimuth, elevation) {
    setup.azimuth.drive.travel.allows_count(azimuth)
      and setup.elevation.drive.travel.allows_count(elevation)
  }
}

// While the night has an exposure open, its trace is within tolerance.
pub proof fn keeps_to_night(setup: Setup, number: Int, shaper_name: Text?, tick: Int) {
  claim if Survey(setup, shaper_name) returns survey
      and Trace.in_night(setup, number, shaper_name) returns traced {
    shown = survey.nights[survey.shown_at]
    shown.design == traced.candidate.design
      and if shown.slots[number - 1] is :exposed(start, open, close) and open <= tick <= close {
        0 <= tick - start < traced.errors.size
          and traced.errors[tick - start] <= setup.tolerance_arcsec
      }
  }
}
