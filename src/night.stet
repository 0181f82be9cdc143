// Runs all the pointings in order under each shaper, and picks the best.
import parallel
import ./candidate { Candidate, candidates, named }
import ./route { AxisName }
import ./setup { Setup }
import ./shaper { Design }
import ./simulation { Mount, Simulation }
import ./stop { Stop, stops }

// The mount that the first `done` stops leave, each taking up the ringing of the one before.
pub spec fn mount_after(setup: Setup, stops: [Stop], candidate: Candidate, done: Int) -> Mount {
  if not 1 <= done <= stops.size { return Mount.before_night(setup, stops, candidate) }

  before = mount_after(setup, stops, candidate, done - 1)
  :in_reach(visit) = stops[done - 1] else return before
  (_, after) = Simulation.in_night(setup, visit, candidate, before)
  after
}

// The mount as the move to the stop at this place starts.
pub fn mount_before(setup: Setup, stops: [Stop], candidate: Candidate, place: Size) -> Mount {
  claim identical(result, mount_after(setup, stops, candidate, place))

  var mount = Mount.before_night(setup, stops, candidate)
  for stop in stops[..place] {
    :in_reach(visit) = stop else continue
    (_, after) = Simulation.in_night(setup, visit, candidate, mount)
    mount = after
  }

  mount
}

// What came of a pointing, in ticks from the night's start.
pub type Slot =
  | out_of_reach(AxisName)
  | missed(start: Int)
  | exposed(start: Int, open: Int, close: Int)

// One shaper's night, which has a slot for each pointing, and ends when the telescope is last free.
pub data Night { design: Design, slots: List<Slot>, end: Int }

// The tick at which the telescope is free of the first `done` stops.
pub spec fn free_after(setup: Setup, stops: [Stop], candidate: Candidate, done: Int) -> Int {
  if not 1 <= done <= stops.size { return 0 }

  start = free_after(setup, stops, candidate, done - 1)
  :in_reach(visit) = stops[done - 1] else return start
  mount = mount_after(setup, stops, candidate, done - 1)
  (simulation, _) = Simulation.in_night(setup, visit, candidate, mount)
  start + visit.free_at(candidate, simulation.open)
}

// Whether this is what comes of the stop at this place, if it starts once the telescope is free.
pub spec fn Slot.is_of(
  self,
  setup: Setup,
  stops: [Stop],
  candidate: Candidate,
  place: Int,
) -> Bool {
  now = free_after(setup, stops, candidate, place)
  stop = stops.get(place) else return false
  match stop {
    :out_of_reach(axis) => self is :out_of_reach(blocked) and blocked == axis
    :in_reach(visit) => {
      mount = mount_after(setup, stops, candidate, place)
      (simulation, _) = Simulation.in_night(setup, visit, candidate, mount)
      match simulation.open {
        some(tick) => self is :exposed(start, open, close)
          and start == now
          and open == now + tick
          and close == open + visit.exposure
        none => self is :missed(start) and start == now
      }
    }
  }
}

pub fn Night.new(setup: Setup, stops: [Stop], candidate: Candidate) -> Night {
  claim result.design == candidate.design and result.slots.size == stops.size
  claim every at, slot in result.slots { slot.is_of(setup, stops, candidate, at) }
  claim result.end == free_after(setup, stops, candidate, stops.size)

  var mount = Mount.before_night(setup, stops, candidate), slots = List<Slot>(), now = 0
  for at, stop in stops {
    invariant identical(mount, mount_after(setup, stops, candidate, at))
    invariant now == free_after(setup, stops, candidate, at) and slots.size == at

    match stop {
      :out_of_reach(axis) => slots.push(:out_of_reach(axis))
      :in_reach(visit) => {
        (simulation, after) = Simulation.in_night(setup, visit, candidate, mount)
        slots.push(match simulation.open {
          some(open) => :exposed(now, now + open, now + open + visit.exposure)
          none => :missed(now)
        })

        now += visit.free_at(candidate, simulation.open)
        mount = after
      }
    }
  }

  Night { design: candidate.design, slots, end: now }
}

pub fn Night.misses(self) -> Int { @slots.count(slot => slot is :missed(_)) }

pub fn Night.is_complete(self) -> Bool { @slots.all(slot => slot is :exposed(_, _, _)) }

// The place of the night that misses fewest, and then ends soonest. A tie goes to the first, which
// is the simplest.
fn best_of(nights: [Night]) -> Size {
  nights.find_min_by(night => (night.misses(), night.end)) else panic("`none` is always tried")
}

// Every shaper's night, in the order that they were tried, and the place of the one to show.
pub data Survey { nights: List<Night>, shown_at: Size }

// Shows the shaper with this name, or else the best one.
pub fn Survey.new(setup: Setup, shaper_name: Text?) -> Survey {
  spec shapers = candidates(setup)
  claim fails
    == (stops(setup, shapers) fails _
      or (shaper_name is some(name) and named(shapers, name) fails _))
  claim if succeeds {
    result.shown_at < result.nights.size
      and result.nights.size == shapers.size
      and every at, night in result.nights {
        night == Night(setup, stops(setup, shapers), shapers[at])
      }
  }

  claim if succeeds and shaper_name is some(name) {
    shapers[result.shown_at] == named(shapers, name)
  }

  // No shaper misses fewer than the best, or as few and ends sooner. Of equals, it's the first.
  claim if succeeds and shaper_name is none {
    best = result.nights[result.shown_at]
    every at, night in result.nights {
      best.misses() <= night.misses()
        and (best.misses() < night.misses() or best.end <= night.end)
        and (best.misses() < night.misses() or best.end < night.end or result.shown_at <= at)
    }
  }

  tried = candidates(setup)
  all_stops = stops(setup, tried)

  // A wrong name is refused before the long work begins.
  var named_at: Size? = none
  if shaper_name is some(name) { named_at = tried.find(named(tried, name)) }

  nights = parallel.map(tried, candidate => Night(setup, all_stops, candidate))
  Survey { shown_at: named_at else best_of(nights), nights }
}

pub fn Survey.shown(self) -> read Night { @nights[@shown_at] }

// The night that the others' time saved is measured against.
pub fn Survey.unshaped(self) -> read Night {
  @nights.first_where(night => night.design == :unshaped) else panic("`none` is always tried")
}
