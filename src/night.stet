// Runs all the pointings in order under each shaper, and picks the best.
import parallel
import ./motion { TooLong }
import ./plan { MoveTooLong }
import ./route { AxisName, legs }
import ./setup { Setup }
import ./shaper { Design }
import ./slew { Candidate, Slew, candidates, named, offsets }
import ./structure { total_kick }
import ./visit { Mount, Visit }

// What a pointing calls for, whichever shaper is used.
pub type Stop = out_of_reach(AxisName) | in_reach(Visit)

// Returns a stop for each pointing.
pub fn stops(setup: Setup, tried: [Candidate]) -> List<Stop> {
  var found = List<Stop>()
  for at, leg in legs(setup) {
    if leg.blocked_by is some(axis) {
      found.push(:out_of_reach(axis))
      continue
    }

    visit = Visit(Slew(setup, leg, tried), setup.pointings[at].exposure_ticks) catch TooLong(_) {
      fail MoveTooLong { number: at + 1 }
    }

    found.push(:in_reach(visit))
  }

  found
}

// The mount as the night begins. A mode keeps its frequency all night, so those that are simulated
// have to be close enough for all of its moves together.
fn at_rest(setup: Setup, stops: [Stop], candidate: Candidate) -> Mount {
  var ticks = 0, across = 0.0, up = 0.0
  for stop in stops {
    :in_reach(visit) = stop else continue
    command_end = visit.slew.command_end(candidate)
    ticks += visit.horizon() + 1
    across += total_kick(offsets(visit.slew.azimuth, candidate.azimuth, command_end))
    up += total_kick(offsets(visit.slew.elevation, candidate.elevation, command_end))
  }

  (azimuth, elevation) = (setup.azimuth, setup.elevation)
  Mount {
    azimuth: setup.structure(azimuth).at_rest(ticks, across, setup.tolerance_counts(azimuth)),
    elevation: setup.structure(elevation).at_rest(ticks, up, setup.tolerance_counts(elevation)),
  }
}

// The mount as the move to the stop at this place starts.
pub fn mount_before(setup: Setup, stops: [Stop], candidate: Candidate, place: Size) -> Mount {
  var mount = at_rest(setup, stops, candidate)
  for stop in stops[..place] {
    if stop is :in_reach(visit) { mount = visit.run(setup, candidate, mount).after }
  }

  mount
}

// What came of a pointing, in ticks from the night's start.
pub type Slot =
  | out_of_reach(AxisName)
  | missed(start: Int)
  | exposed(start: Int, open: Int, close: Int)

// One shaper's night, which has a slot for each pointing, and ends when the telescope is last free.
pub data Night { design: Design, slots: List<Slot>, end: Int }

pub fn Night.new(setup: Setup, stops: [Stop], candidate: Candidate) -> Night {
  var mount = at_rest(setup, stops, candidate), slots = List<Slot>(), now = 0
  for stop in stops {
    match stop {
      :out_of_reach(axis) => slots.push(:out_of_reach(axis))
      :in_reach(visit) => {
        run = visit.run(setup, candidate, mount)
        slots.push(match run.open {
          some(open) => :exposed(now, now + open, now + open + visit.exposure)
          none => :missed(now)
        })

        now += run.free
        mount = run.after
      }
    }
  }

  Night { design: candidate.design, slots, end: now }
}

pub fn Night.misses(self) -> Int { @slots.count(slot => slot is :missed(_)) }

pub fn Night.is_complete(self) -> Bool { @slots.all(slot => slot is :exposed(_, _, _)) }

// The place of the night that misses fewest, and then ends soonest. A tie goes to the first, which
// is the simplest.
fn best_of(nights: [Night]) -> Size {
  nights.find_min_by(night => (night.misses(), night.end)) else panic("`none` is always tried")
}

// Every shaper's night, in the order that they were tried, and the place of the one to show.
pub data Survey { nights: List<Night>, shown_at: Size }

// Shows the shaper with this name, or else the best one.
pub fn Survey.new(setup: Setup, shaper_name: Text?) -> Survey {
  tried = candidates(setup)
  all_stops = stops(setup, tried)

  // A wrong name is refused before the long work begins.
  var named_at: Size? = none
  if shaper_name is some(name) { named_at = tried.find(named(tried, name)) }

  nights = parallel.map(tried, candidate => Night(setup, all_stops, candidate))
  Survey { shown_at: named_at else best_of(nights), nights }
}
