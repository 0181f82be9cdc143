// One move and its exposure. `plan` tries it from rest, and a night runs it on a telescope that may
// still be ringing from earlier ones.
import ./candidate { Candidate }
import ./motion { Motion, TooLong, max_ticks }
import ./setup { Setup }
import ./shaper { Design, Shaper }
import ./slew { Slew, image_errors, offsets, steady_from }
import ./structure { Ringing }

// A move, and how many ticks its exposure lasts.
pub type Visit { pub readonly slew: Slew, pub readonly exposure: Size }

pub fn Visit.new(take slew: Slew, exposure: Size) -> Visit {
  claim fails == (old slew.deadline + exposure > 5_000_000)
  claim if succeeds { result.slew == old slew and result.exposure == exposure }

  if slew.deadline + exposure > max_ticks { fail TooLong {} }
  Visit { slew, exposure }
}

// The last tick that a night simulates. Even with no exposure, the telescope may only be free a
// tick after the deadline.
pub fn Visit.horizon(self) -> Size { max(@slew.last_tick, @slew.deadline + max(@exposure, 1)) }

// Whether the image stays within tolerance from `open`, both to the slew's last tick and to the
// close.
pub spec fn Visit.may_open(self, errors: [F64], tolerance: F64, open: Int) -> Bool {
  every tick in open..=max(@slew.last_tick, open + @exposure) {
    0 <= tick < errors.size and errors[tick] <= tolerance
  }
}

// The tick at which the exposure opens, or none if it's missed.
fn Visit.opening(self, errors: [F64], tolerance: F64) -> Size? {
  claim if result is some(open) {
    open <= @slew.deadline and @may_open(errors, tolerance, open)
  }

  claim every tick in 0..=@slew.deadline {
    if @may_open(errors, tolerance, tick) { result is some(open) and open <= tick }
  }

  open = steady_from(errors[..=@slew.last_tick], tolerance)
  if open > @slew.deadline { return none }

  // If the image strays after the last tick, opening later would only take in more of that.
  if errors[open..=open + @exposure].all(error => error <= tolerance) { open } else { none }
}

// The errors from rest, far enough for an exposure that opens at the deadline. The frequencies that
// cover the band depend on how far that is, so they can't be chosen for the move alone and run on.
fn Visit.errors_from_rest(self, setup: Setup, candidate: Candidate) -> List<F64> {
  @slew.errors(setup, candidate, @watched_to(@slew.deadline))
}

fn Visit.watched_to(self, open: Size) -> Size { max(@slew.last_tick, open + @exposure) }

// A candidate's simulation from rest, as far as it's watched.
pub data Rehearsal { errors: List<F64>, ready: Size? }

pub fn Visit.rehearse(self, setup: Setup, candidate: Candidate) -> Rehearsal {
  spec simulated = @errors_from_rest(setup, candidate)

  // It's ready at the first tick that the exposure may open, if there's one by the deadline.
  claim if result.ready is some(tick) {
    tick <= @slew.deadline and @may_open(simulated, setup.tolerance_arcsec, tick)
  }

  claim every tick in 0..=@slew.deadline {
    if @may_open(simulated, setup.tolerance_arcsec, tick) {
      result.ready is some(ready) and ready <= tick
    }
  }

  // If it's never ready, the close is that of an exposure that opens at the deadline.
  claim {
    end = max(@slew.last_tick, (result.ready else @slew.deadline) + @exposure)
    result.errors.size == end + 1 and identical(result.errors[..], simulated[..=end])
  }

  // With no exposure, it's the move's own simulation, at the move's own frequencies.
  claim if @exposure == 0 {
    identical(result.errors, @slew.errors(setup, candidate, @slew.last_tick))
  }

  var errors = @errors_from_rest(setup, candidate)
  ready = @opening(errors, setup.tolerance_arcsec)
  errors.truncate(@watched_to(ready else @slew.deadline) + 1)
  Rehearsal { errors, ready }
}

// How one candidate did. `leftover_arcsec` is the largest error from the deadline on.
pub data Trial { design: Design, command_end: Int, ready: Size?, leftover_arcsec: F64 }

pub fn Visit.trial(self, setup: Setup, candidate: Candidate) -> Trial {
  claim result.design == candidate.design
  claim result.command_end == @slew.command_end(candidate)
  claim result.ready == @rehearse(setup, candidate).ready

  rehearsal = @rehearse(setup, candidate)
  Trial {
    design: candidate.design,
    command_end: @slew.command_end(candidate),
    ready: rehearsal.ready,
    leftover_arcsec: rehearsal.errors[@slew.deadline..].max()
      else panic("the deadline is simulated"),
  }
}

// How both axes are ringing as a move starts.
pub data Mount { azimuth: Ringing, elevation: Ringing }

// How a visit goes, in ticks from its start. `errors` are in arcseconds, as if no move followed,
// and `after` is the mount at the tick when it's `free`.
pub data Run { errors: List<F64>, open: Size?, free: Size, after: Mount }

pub fn Visit.run(self, setup: Setup, candidate: Candidate, take mount: Mount) -> Run {
  // It opens at the first tick that it may, and is missed only if there's none by the deadline.
  claim if result.open is some(open) {
    open <= @slew.deadline and @may_open(result.errors, setup.tolerance_arcsec, open)
  }

  claim every tick in 0..=@slew.deadline {
    if @may_open(result.errors, setup.tolerance_arcsec, tick) {
      result.open is some(open) and open <= tick
    }
  }

  claim result.free == max(
    @slew.command_end(candidate) + 1,
    if result.open is some(open) { open + @exposure } else { @slew.deadline },
  )

  (command_end, horizon) = (@slew.command_end(candidate), @horizon())
  errors = image_errors(
    setup,
    follow(edit mount.azimuth, @slew.azimuth, candidate.azimuth, command_end, horizon),
    follow(edit mount.elevation, @slew.elevation, candidate.elevation, command_end, horizon),
  )

  open = @opening(errors, setup.tolerance_arcsec)
  done = if open is some(tick) { tick + @exposure } else { @slew.deadline }
  free = max(done, command_end + 1)

  mount.azimuth.coast(free - (command_end + 1))
  mount.elevation.coast(free - (command_end + 1))
  Run { errors, open, free, after: mount }
}

// Returns one axis's errors up to the horizon. It isn't known yet when the next move starts, so the
// ringing is left as it is at the soonest tick, which is the one after the command ends.
fn follow(
  edit ringing: Ringing,
  motion: Motion,
  shaper: Shaper,
  command_end: Size,
  horizon: Size,
) -> List<F64> {
  moving = ringing.follow(offsets(motion, shaper, command_end))
  var left_alone = copy ringing
  moving + left_alone.follow(List.filled(horizon - command_end, 0.0))
}
