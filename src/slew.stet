// A move of both axes, and the times that all of its shapers are judged by.
import ./candidate { Candidate }
import ./motion { Motion, TooLong, max_ticks }
import ./route { Leg, is_allowed }
import ./setup { Setup }

// The image has to be steady by `deadline`. It's watched at least to `last_tick`, a whole period
// later, so that ringing can't pass for steady because it happens to end near a zero crossing.
pub type Slew {
  pub readonly azimuth: Motion,
  pub readonly elevation: Motion,
  pub readonly deadline: Size,
  pub readonly last_tick: Size,
}
  claim @deadline <= @last_tick

// Every candidate gets the same deadline, which runs from the end of the longest command.
pub fn Slew.new(setup: Setup, leg: Leg, tried: [Candidate]) -> Slew {
  require is_allowed(setup, leg.from), is_allowed(setup, leg.to)

  claim if succeeds {
    result.azimuth.follows(setup.azimuth.drive, leg.from.azimuth, leg.to.azimuth)
      and result.elevation.follows(setup.elevation.drive, leg.from.elevation, leg.to.elevation)
  }

  // Every command ends in time for the whole wait, and the longest has no more than that.
  claim if succeeds {
    every candidate in tried {
      result.command_end(candidate) + setup.settle_ticks <= result.deadline
    }
  }

  claim if succeeds and not tried.is_empty() {
    any candidate in tried {
      result.command_end(candidate) + setup.settle_ticks == result.deadline
    }
  }

  // It's only refused if one of its parts is, or if they add up to too many ticks.
  claim if Motion(setup.azimuth.drive, leg.from.azimuth, leg.to.azimuth) returns across
      and Motion(setup.elevation.drive, leg.from.elevation, leg.to.elevation) returns up
      and slowest_period(setup) returns period
      and not tried.is_empty() {
    fails == any candidate in tried {
      both_end(across, up, candidate) + setup.settle_ticks + period > max_ticks
    }
  }

  claim if succeeds { result.last_tick == result.deadline + slowest_period(setup) }

  azimuth = Motion(setup.azimuth.drive, leg.from.azimuth, leg.to.azimuth)
  elevation = Motion(setup.elevation.drive, leg.from.elevation, leg.to.elevation)

  var longest = 0
  for at, candidate in tried {
    invariant every done in 0..at { both_end(azimuth, elevation, tried[done]) <= longest }
    invariant if at == 0 {
      longest == 0
    } else {
      any done in 0..at { both_end(azimuth, elevation, tried[done]) == longest }
    }

    longest = max(longest, both_end(azimuth, elevation, candidate))
  }

  deadline = longest + setup.settle_ticks
  last_tick = deadline + slowest_period(setup)
  if last_tick > max_ticks { fail TooLong {} }
  Slew { azimuth, elevation, deadline, last_tick }
}

// The tick at which both axes' commands have ended.
pub fn Slew.command_end(self, candidate: Candidate) -> Int {
  claim result >= 0
  claim every tick: Size {
    if tick >= result {
      @azimuth.command(candidate.azimuth).count_at(tick) == @azimuth.target
        and @elevation.command(candidate.elevation).count_at(tick) == @elevation.target
    }
  }

  both_end(@azimuth, @elevation, candidate)
}

fn both_end(azimuth: Motion, elevation: Motion, candidate: Candidate) -> Int {
  max(azimuth.duration(candidate.azimuth), elevation.duration(candidate.elevation))
}

// In ticks, at the lowest frequency that's simulated.
fn slowest_period(setup: Setup) -> Size {
  slowest =
    (setup.azimuth.modes + setup.elevation.modes).min_by(mode => mode.frequency_hz) else return 0
  ticks = F64(setup.tick_hz) / (slowest.frequency_hz * (1.0 - setup.frequency_error))
  ticks.ceil().to_int(0, max_ticks) else fail TooLong {}
}
