// What each pointing calls for, before anything is simulated. A plan and a night both start here.
import ./candidate { Candidate }
import ./motion { TooLong }
import ./route { AxisName, Leg, is_allowed, legs }
import ./setup { Setup }
import ./slew { Slew }
import ./visit { Visit }

// Moves are numbered from 1, in the order of the pointings.
pub data MoveTooLong { number: Int }

// What a pointing calls for, whichever shaper is used.
pub type Stop = out_of_reach(AxisName) | in_reach(Visit)

// The visit of move `number`, whose leg is in reach.
pub fn visit_of(setup: Setup, number: Int, leg: Leg, tried: [Candidate]) -> Visit {
  require is_allowed(setup, leg.from), is_allowed(setup, leg.to)

  exposure = setup.pointings[number - 1].exposure_ticks
  Visit(Slew(setup, leg, tried), exposure) catch TooLong(_) { fail MoveTooLong { number } }
}

pub fn stop_of(setup: Setup, number: Int, leg: Leg, tried: [Candidate]) -> Stop {
  require 1 <= number <= setup.pointings.size
  require is_allowed(setup, leg.from), is_allowed(setup, leg.to)

  spec exposure = setup.pointings[number - 1].exposure_ticks
  claim if leg.blocked_by is some(axis) {
    succeeds and result is :out_of_reach(blocked) and blocked == axis
  } else if Slew(setup, leg, tried) returns slew and slew.deadline + exposure <= 5_000_000 {
    succeeds and result is :in_reach(visit) and visit.slew == slew and visit.exposure == exposure
  } else {
    fails
  }

  if leg.blocked_by is some(axis) { return :out_of_reach(axis) }
  :in_reach(visit_of(setup, number, leg, tried))
}

// Returns a stop for each pointing. It simulates nothing, so a move that's too long is found at
// once.
pub fn stops(setup: Setup, tried: [Candidate]) -> List<Stop> {
  claim if succeeds {
    result.size == setup.pointings.size and every at, stop in result {
      stop_of(setup, at + 1, legs(setup)[at], tried) returns own and identical(stop, own)
    }
  }

  // It only gives up on a move that's too long to simulate, and names the first.
  claim if fails MoveTooLong { number } {
    1 <= number <= setup.pointings.size and every at in 0..number {
      (stop_of(setup, at + 1, legs(setup)[at], tried) fails _) == (at + 1 == number)
    }
  }

  var found = List<Stop>()
  for at, leg in legs(setup) { found.push(stop_of(setup, at + 1, leg, tried)) }
  found
}
