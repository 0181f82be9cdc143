// One move and its exposure: when the image is steady enough to open, and when the telescope is
// free again. It takes the errors as given, and ./simulation works them out.
import ./candidate { Candidate }
import ./motion { TooLong, max_ticks }
import ./slew { Slew }

// A move, and how many ticks its exposure lasts.
pub type Visit { pub readonly slew: Slew, pub readonly exposure: Size }

pub fn Visit.new(take slew: Slew, exposure: Size) -> Visit {
  claim fails == (old slew.deadline + exposure > 5_000_000)
  claim if succeeds { result.slew == old slew and result.exposure == exposure }

  if slew.deadline + exposure > max_ticks { fail TooLong {} }
  Visit { slew, exposure }
}

// The last tick at which the image has to be steady, if the exposure opens at `open`. One that
// never opens is watched as if it opened at the deadline.
pub fn Visit.watched_to(self, open: Size?) -> Size {
  max(@slew.last_tick, (open else @slew.deadline) + @exposure)
}

// Whether the image stays within tolerance from `open`, both to the slew's last tick and to the
// close.
pub spec fn Visit.may_open(self, errors: [F64], tolerance: F64, open: Int) -> Bool {
  every tick in open..=max(@slew.last_tick, open + @exposure) {
    0 <= tick < errors.size and errors[tick] <= tolerance
  }
}

// The tick at which the exposure opens, or none if it's missed.
pub fn Visit.opening(self, errors: [F64], tolerance: F64) -> Size? {
  claim if result is some(open) {
    open <= @slew.deadline and @may_open(errors, tolerance, open)
  }

  claim every tick in 0..=@slew.deadline {
    if @may_open(errors, tolerance, tick) { result is some(open) and open <= tick }
  }

  open = steady_from(errors[..=@slew.last_tick], tolerance)
  if open > @slew.deadline { return none }

  // If the image strays after the last tick, opening later would only take in more of that.
  if errors[open..=open + @exposure].all(error => error <= tolerance) { open } else { none }
}

// Whether every error from this tick to the end is within the tolerance.
pub spec fn stays_within(errors: [F64], tolerance: F64, from: Int) -> Bool {
  every tick in from..errors.size { errors[tick] <= tolerance }
}

// The first tick from which the image stays within tolerance, or the list's size if it never does.
fn steady_from(errors: [F64], tolerance: F64) -> Size {
  claim result <= errors.size and stays_within(errors, tolerance, result)
  claim result == 0 or not errors[result - 1] <= tolerance

  var from: Size = errors.size
  while from > 0 and errors[from - 1] <= tolerance { from -= 1 }
  from
}

// The first tick at which a night's next move may start, if the exposure opens at `open`.
pub fn Visit.free_at(self, candidate: Candidate, open: Size?) -> Size {
  claim result == max(
    @slew.command_end(candidate) + 1,
    if open is some(tick) { tick + @exposure } else { @slew.deadline },
  )

  done = if open is some(tick) { tick + @exposure } else { @slew.deadline }
  max(done, @slew.command_end(candidate) + 1)
}
