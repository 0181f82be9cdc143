// Simulates a move of both axes under one shaper, and finds when the image is steady.
import ./candidate { Candidate }
import ./motion { Motion, TooLong, max_ticks }
import ./route { Leg, is_allowed }
import ./setup { Axis, Setup }
import ./shaper { Shaper }

// The image has to be steady by `deadline`. It's watched at least to `last_tick`, a whole period
// later, so that ringing can't pass for steady because it happens to end near a zero crossing.
pub type Slew {
  pub readonly azimuth: Motion,
  pub readonly elevation: Motion,
  pub readonly deadline: Size,
  pub readonly last_tick: Size,
}
  claim @deadline <= @last_tick

// Every candidate gets the same deadline, which runs from the end of the longest command.
pub fn Slew.new(setup: Setup, leg: Leg, tried: [Candidate]) -> Slew {
  require is_allowed(setup, leg.from), is_allowed(setup, leg.to)

  claim if succeeds {
    result.azimuth.follows(setup.azimuth.drive, leg.from.azimuth, leg.to.azimuth)
      and result.elevation.follows(setup.elevation.drive, leg.from.elevation, leg.to.elevation)
  }

  // Every command ends in time for the whole wait, and the longest has no more than that.
  claim if succeeds {
    every candidate in tried {
      result.command_end(candidate) + setup.settle_ticks <= result.deadline
    }
  }

  claim if succeeds and not tried.is_empty() {
    any candidate in tried {
      result.command_end(candidate) + setup.settle_ticks == result.deadline
    }
  }

  // It's only refused if one of its parts is, or if they add up to too many ticks.
  claim if Motion(setup.azimuth.drive, leg.from.azimuth, leg.to.azimuth) returns across
      and Motion(setup.elevation.drive, leg.from.elevation, leg.to.elevation) returns up
      and slowest_period(setup) returns period
      and not tried.is_empty() {
    fails == any candidate in tried {
      both_end(across, up, candidate) + setup.settle_ticks + period > max_ticks
    }
  }

  claim if succeeds { result.last_tick == result.deadline + slowest_period(setup) }

  azimuth = Motion(setup.azimuth.drive, leg.from.azimuth, leg.to.azimuth)
  elevation = Motion(setup.elevation.drive, leg.from.elevation, leg.to.elevation)

  var longest = 0
  for at, candidate in tried {
    invariant every done in 0..at { both_end(azimuth, elevation, tried[done]) <= longest }
    invariant if at == 0 {
      longest == 0
    } else {
      any done in 0..at { both_end(azimuth, elevation, tried[done]) == longest }
    }

    longest = max(longest, both_end(azimuth, elevation, candidate))
  }

  deadline = longest + setup.settle_ticks
  last_tick = deadline + slowest_period(setup)
  if last_tick > max_ticks { fail TooLong {} }
  Slew { azimuth, elevation, deadline, last_tick }
}

// The tick at which both axes' commands have ended.
pub fn Slew.command_end(self, candidate: Candidate) -> Int {
  claim result >= 0
  claim every tick: Size {
    if tick >= result {
      @azimuth.command(candidate.azimuth).count_at(tick) == @azimuth.target
        and @elevation.command(candidate.elevation).count_at(tick) == @elevation.target
    }
  }

  both_end(@azimuth, @elevation, candidate)
}

fn both_end(azimuth: Motion, elevation: Motion, candidate: Candidate) -> Int {
  max(azimuth.duration(candidate.azimuth), elevation.duration(candidate.elevation))
}

// In ticks, at the lowest frequency that's simulated.
fn slowest_period(setup: Setup) -> Size {
  slowest =
    (setup.azimuth.modes + setup.elevation.modes).min_by(mode => mode.frequency_hz) else return 0
  ticks = F64(setup.tick_hz) / (slowest.frequency_hz * (1.0 - setup.frequency_error))
  ticks.ceil().to_int(0, max_ticks) else fail TooLong {}
}

// How far the image may be from its target at each tick up to `end`, in arcseconds, if the move
// starts at rest.
pub fn Slew.errors(self, setup: Setup, candidate: Candidate, end: Size) -> List<F64> {
  claim result.size == end + 1

  azimuth = axis_errors(setup, setup.azimuth, @azimuth, candidate.azimuth, end)
  elevation = axis_errors(setup, setup.elevation, @elevation, candidate.elevation, end)
  image_errors(setup, azimuth, elevation)
}

fn axis_errors(
  setup: Setup,
  axis: Axis,
  motion: Motion,
  shaper: Shaper,
  last_tick: Size,
) -> List<F64> {
  setup.structure(axis).errors(offsets(motion, shaper, last_tick), setup.tolerance_counts(axis))
}

// How many counts the command is from its target at each tick.
pub fn offsets(motion: Motion, shaper: Shaper, last_tick: Size) -> List<F64> {
  command = motion.command(shaper)
  List.filled_by(last_tick + 1, tick => F64(command.count_at(tick) - motion.target))
}

// Turns each axis's errors, in its own counts, into the image's, in arcseconds.
pub fn image_errors(setup: Setup, azimuth: [F64], elevation: [F64]) -> List<F64> {
  across = setup.azimuth.drive.travel.arcseconds_per_count()
  up = setup.elevation.drive.travel.arcseconds_per_count()
  List.filled_by(azimuth.size, tick => {
    ((azimuth[tick] * across).powi(2) + (elevation[tick] * up).powi(2)).sqrt()
  })
}

// Whether every error from this tick to the end is within the tolerance.
pub spec fn stays_within(errors: [F64], tolerance: F64, from: Int) -> Bool {
  every tick in from..errors.size { errors[tick] <= tolerance }
}

// The first tick from which the image stays within tolerance, or the list's size if it never does.
pub fn steady_from(errors: [F64], tolerance: F64) -> Size {
  claim result <= errors.size and stays_within(errors, tolerance, result)
  claim result == 0 or not errors[result - 1] <= tolerance

  var from: Size = errors.size
  while from > 0 and errors[from - 1] <= tolerance { from -= 1 }
  from
}
