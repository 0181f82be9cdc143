// Simulates a move of both axes under one shaper, either from rest or in a night.
//
// The two cover the band differently, on purpose. From rest, the frequencies are chosen for that
// one move, so that no other pointing can change its plan. In a night, a mode keeps its frequency
// from one move to the next, so they're chosen once, for all the moves together.
import ./candidate { Candidate }
import ./motion { Motion }
import ./setup { Setup }
import ./shaper { Shaper }
import ./slew { Slew }
import ./stop { Stop }
import ./structure { Ringing, total_kick }
import ./visit { Visit }

// How a visit goes, in ticks from its start. `errors` are in arcseconds, as if no move followed,
// and run far enough for an exposure that opens at the deadline. `open` is what `plan` calls the
// ready time.
pub data Simulation { errors: List<F64>, open: Size? }

pub fn Simulation.from_rest(setup: Setup, visit: Visit, candidate: Candidate) -> Simulation {
  // It's ready at the first tick that the exposure may open, if there's one by the deadline.
  claim if result.open is some(open) {
    open <= visit.slew.deadline and visit.may_open(result.errors, setup.tolerance_arcsec, open)
  }

  claim every tick in 0..=visit.slew.deadline {
    if visit.may_open(result.errors, setup.tolerance_arcsec, tick) {
      result.open is some(open) and open <= tick
    }
  }

  claim {
    end = max(visit.slew.last_tick, visit.slew.deadline + visit.exposure)
    result.errors.size == end + 1
      and identical(result.errors, errors_from_rest(setup, visit.slew, candidate, end))
  }

  // With no exposure, it's the move's own simulation, at the move's own frequencies.
  claim if visit.exposure == 0 {
    identical(result.errors, errors_from_rest(setup, visit.slew, candidate, visit.slew.last_tick))
  }

  // The frequencies that cover the band depend on how far it's simulated, so they can't be chosen
  // for the move alone and then run on to the close.
  errors = errors_from_rest(setup, visit.slew, candidate, visit.watched_to(visit.slew.deadline))
  Simulation { open: visit.opening(errors, setup.tolerance_arcsec), errors }
}

// How far the image may be from its target at each tick up to `end`, in arcseconds.
fn errors_from_rest(setup: Setup, slew: Slew, candidate: Candidate, end: Size) -> List<F64> {
  claim result.size == end + 1

  across = setup.structure(setup.azimuth)
    .errors(offsets(slew.azimuth, candidate.azimuth, end), setup.tolerance_counts(setup.azimuth))
  up = setup.structure(setup.elevation).errors(
    offsets(slew.elevation, candidate.elevation, end),
    setup.tolerance_counts(setup.elevation),
  )
  image_errors(setup, across, up)
}

// How both axes are ringing as one of a night's moves starts.
pub type Mount { azimuth: Ringing, elevation: Ringing }

// The mount as the night begins, with frequencies that are close enough for all of these stops.
pub fn Mount.before_night(setup: Setup, stops: [Stop], candidate: Candidate) -> Mount {
  var ticks = 0, across = 0.0, up = 0.0
  for stop in stops {
    :in_reach(visit) = stop else continue
    command_end = visit.slew.command_end(candidate)
    ticks += last_tick_in_night(visit) + 1
    across += total_kick(offsets(visit.slew.azimuth, candidate.azimuth, command_end))
    up += total_kick(offsets(visit.slew.elevation, candidate.elevation, command_end))
  }

  (azimuth, elevation) = (setup.azimuth, setup.elevation)
  Mount {
    azimuth: setup.structure(azimuth).at_rest(ticks, across, setup.tolerance_counts(azimuth)),
    elevation: setup.structure(elevation).at_rest(ticks, up, setup.tolerance_counts(elevation)),
  }
}

// A night simulates a move as far as it may be watched, and also until the telescope is free. Even
// with no exposure, that may be a tick after the deadline.
fn last_tick_in_night(visit: Visit) -> Size {
  max(visit.watched_to(visit.slew.deadline), visit.slew.deadline + 1)
}

// Takes up the ringing that the earlier moves left. It also returns the mount as it is when the
// telescope is free, for the next move.
pub fn Simulation.in_night(
  setup: Setup,
  visit: Visit,
  candidate: Candidate,
  take mount: Mount,
) -> (Simulation, Mount) {
  // It opens at the first tick that it may, and is missed only if there's none by the deadline.
  claim if result.0.open is some(open) {
    open <= visit.slew.deadline and visit.may_open(result.0.errors, setup.tolerance_arcsec, open)
  }

  claim every tick in 0..=visit.slew.deadline {
    if visit.may_open(result.0.errors, setup.tolerance_arcsec, tick) {
      result.0.open is some(open) and open <= tick
    }
  }

  (command_end, end) = (visit.slew.command_end(candidate), last_tick_in_night(visit))
  errors = image_errors(
    setup,
    follow(edit mount.azimuth, visit.slew.azimuth, candidate.azimuth, command_end, end),
    follow(edit mount.elevation, visit.slew.elevation, candidate.elevation, command_end, end),
  )

  open = visit.opening(errors, setup.tolerance_arcsec)
  still_ticks = visit.free_at(candidate, open) - (command_end + 1)
  mount.azimuth.coast(still_ticks)
  mount.elevation.coast(still_ticks)
  (Simulation { errors, open }, mount)
}

// Returns one axis's errors up to `end`. It isn't known yet when the next move starts, so the
// ringing is left as it is at the soonest tick, which is the one after the command ends.
fn follow(
  edit ringing: Ringing,
  motion: Motion,
  shaper: Shaper,
  command_end: Size,
  end: Size,
) -> List<F64> {
  moving = ringing.follow(offsets(motion, shaper, command_end))
  var left_alone = copy ringing
  moving + left_alone.follow(List.filled(end - command_end, 0.0))
}

// How many counts the command is from its target at each tick.
fn offsets(motion: Motion, shaper: Shaper, end: Size) -> List<F64> {
  command = motion.command(shaper)
  List.filled_by(end + 1, tick => F64(command.count_at(tick) - motion.target))
}

// Turns each axis's errors, in its own counts, into the image's, in arcseconds.
fn image_errors(setup: Setup, azimuth: [F64], elevation: [F64]) -> List<F64> {
  across = setup.azimuth.drive.travel.arcseconds_per_count()
  up = setup.elevation.drive.travel.arcseconds_per_count()
  List.filled_by(azimuth.size, tick => {
    ((azimuth[tick] * across).powi(2) + (elevation[tick] * up).powi(2)).sqrt()
  })
}
