// One move, tick by tick: the command to send, and the error that's simulated.
// proofs/trace.stet proves that it keeps to the cable limits, and agrees with the plan and the
// night.
import io
import ./candidate { Candidate, candidates, named }
import ./motion { Command }
import ./night { Survey, mount_after, mount_before }
import ./plan { compare, moves }
import ./route { Leg, legs }
import ./setup { Setup }
import ./simulation { Simulation }
import ./slew { Slew }
import ./stop { stops, visit_of }
import ./travel { turn }
import ./visit { Visit, stays_within }

part proofs/trace

// What was asked for doesn't exist.
pub data NoTrace { reason: Text }

pub type Trace {
  slew: Slew,
  candidate: Candidate,
  azimuth: Command,
  elevation: Command,
  errors: List<F64>,
}

// The leg of move `number`, which is refused unless it exists and is in reach.
fn reachable_leg(setup: Setup, number: Int) -> Leg {
  if not 1 <= number <= setup.pointings.size {
    fail NoTrace {
      reason: "there's no move {number}: the file has {setup.pointings.size.with_noun("pointing")}",
    }
  }

  leg = legs(setup)[number - 1]
  if leg.blocked_by is some(axis) {
    fail NoTrace { reason: "move {number} is past the {axis.name} limits" }
  }

  leg
}

// Simulates move `number` under the shaper with this name, or else under its best one.
pub fn Trace.new(setup: Setup, number: Int, shaper_name: Text?) -> Trace {
  claim if succeeds { 1 <= number <= setup.pointings.size }
  claim if succeeds {
    (leg, tried) = (legs(setup)[number - 1], candidates(setup))
    visit = Visit(Slew(setup, leg, tried), setup.pointings[number - 1].exposure_ticks)
    leg.blocked_by is none
      and result.slew == Slew(setup, leg, tried)
      and tried.has(result.candidate)
      and result.azimuth == result.slew.azimuth.command(result.candidate.azimuth)
      and result.elevation == result.slew.elevation.command(result.candidate.elevation)
      and match shaper_name {
        some(name) => result.candidate == named(tried, name)
        none => result.candidate == tried[compare(setup, visit, tried).best_at]
      }
  }

  // It ends at the slew's last tick or at the close. If it's never ready, the close is that of an
  // exposure that opens at the deadline.
  claim if succeeds {
    visit = Visit(result.slew, setup.pointings[number - 1].exposure_ticks)
    simulation = Simulation.from_rest(setup, visit, result.candidate)
    end = max(visit.slew.last_tick, (simulation.open else visit.slew.deadline) + visit.exposure)
    result.errors.size == end + 1 and identical(result.errors[..], simulation.errors[..=end])
  }

  // Any move in reach is traced, under any shaper that was tried, unless it's too long by itself or
  // with its exposure.
  claim if 1 <= number <= setup.pointings.size {
    (leg, tried) = (legs(setup)[number - 1], candidates(setup))
    is_tried = shaper_name is not some(name) or named(tried, name) succeeds
    succeeds
      == (leg.blocked_by is none
        and Slew(setup, leg, tried) returns slew
        and slew.deadline + setup.pointings[number - 1].exposure_ticks <= 5_000_000
        and is_tried)
  }

  leg = reachable_leg(setup, number)
  tried = candidates(setup)
  visit = visit_of(setup, number, leg, tried)
  candidate = if shaper_name is some(name) {
    named(tried, name)
  } else {
    tried[compare(setup, visit, tried).best_at]
  }

  simulation = Simulation.from_rest(setup, visit, candidate)
  Trace.of(visit.slew, candidate, simulation.errors, visit.watched_to(simulation.open))
}

// Simulates move `number` as it runs in the night, until the telescope is free. It's under the
// shaper with this name, or else under the night's best one.
pub fn Trace.in_night(setup: Setup, number: Int, shaper_name: Text?) -> Trace {
  claim if succeeds { 1 <= number <= setup.pointings.size }
  claim if succeeds {
    (leg, tried) = (legs(setup)[number - 1], candidates(setup))
    leg.blocked_by is none
      and result.slew == Slew(setup, leg, tried)
      and result.azimuth == result.slew.azimuth.command(result.candidate.azimuth)
      and result.elevation == result.slew.elevation.command(result.candidate.elevation)
      and match shaper_name {
        some(name) => result.candidate == named(tried, name)
        none => result.candidate == tried[Survey(setup, none).shown_at]
      }
  }

  claim if succeeds {
    all_stops = stops(setup, candidates(setup))
    mount = mount_after(setup, all_stops, result.candidate, number - 1)
    all_stops[number - 1] is :in_reach(visit) and {
      (simulation, _) = Simulation.in_night(setup, visit, result.candidate, mount)
      free = visit.free_at(result.candidate, simulation.open)
      result.errors.size == free + 1 and identical(result.errors[..], simulation.errors[..=free])
    }
  }

  claim if succeeds {
    result.azimuth.drive == setup.azimuth.drive and result.elevation.drive == setup.elevation.drive
  }

  // Any move in reach is traced, under any shaper that was tried, unless the night is refused.
  claim if 1 <= number <= setup.pointings.size {
    tried = candidates(setup)
    is_tried = shaper_name is not some(name) or named(tried, name) succeeds
    succeeds
      == (legs(setup)[number - 1].blocked_by is none and stops(setup, tried) succeeds and is_tried)
  }

  leg = reachable_leg(setup, number)
  tried = candidates(setup)

  // The stops come before the visit, so that the move that's named as too long is the night's
  // first.
  all_stops = stops(setup, tried)
  visit = visit_of(setup, number, leg, tried)
  candidate = if shaper_name is some(name) {
    named(tried, name)
  } else {
    tried[Survey(setup, none).shown_at]
  }

  mount = mount_before(setup, all_stops, candidate, number - 1)
  (simulation, _) = Simulation.in_night(setup, visit, candidate, mount)
  Trace.of(visit.slew, candidate, simulation.errors, visit.free_at(candidate, simulation.open))
}

// Keeps the ticks up to and including `end`.
fn Trace.of(
  take slew: Slew,
  take candidate: Candidate,
  take errors: List<F64>,
  end: Size,
) -> Trace {
  require end < errors.size

  errors.truncate(end + 1)
  azimuth = slew.azimuth.command(candidate.azimuth)
  elevation = slew.elevation.command(candidate.elevation)
  Trace { slew, candidate, azimuth, elevation, errors }
}

// The counts that are sent to the azimuth and the elevation at this tick.
fn Trace.counts_at(self, tick: Size) -> (Int, Int) {
  (@azimuth.count_at(tick), @elevation.count_at(tick))
}

pub fn Trace.write_csv(self, add: fn([u8]) fails io.Error) {
  add("tick,azimuth_count,elevation_count,error_arcsec\n")
  for tick, error in @errors {
    (azimuth, elevation) = @counts_at(tick)
    add("{tick},{azimuth},{elevation},{error.to_fixed(6)}\n")
  }
}
