// Tries every shaper on every move, and picks the best.
import parallel
import ./candidate { Candidate, candidates }
import ./motion { TooLong }
import ./route { AxisName, Leg, is_allowed, legs }
import ./setup { Setup }
import ./slew { Slew }
import ./visit { Trial, Visit }

pub data MoveTooLong { number: Int }

// What a pointing calls for, whichever shaper is used.
pub type Stop = out_of_reach(AxisName) | in_reach(Visit)

fn stop_of(setup: Setup, leg: Leg, exposure: Size, tried: [Candidate]) -> Stop {
  require is_allowed(setup, leg.from), is_allowed(setup, leg.to)

  claim if leg.blocked_by is some(axis) {
    succeeds and result is :out_of_reach(blocked) and blocked == axis
  } else if Slew(setup, leg, tried) returns slew and slew.deadline + exposure <= 5_000_000 {
    succeeds and result is :in_reach(visit) and visit.slew == slew and visit.exposure == exposure
  } else {
    fails
  }

  if leg.blocked_by is some(axis) { return :out_of_reach(axis) }
  :in_reach(Visit(Slew(setup, leg, tried), exposure))
}

// Returns a stop for each pointing. It simulates nothing, so a move that's too long is found at
// once.
pub fn stops(setup: Setup, tried: [Candidate]) -> List<Stop> {
  claim if succeeds {
    result.size == setup.pointings.size and every at, stop in result {
      stop_of(setup, legs(setup)[at], setup.pointings[at].exposure_ticks, tried) returns own
        and identical(stop, own)
    }
  }

  // It only gives up on a move that's too long to simulate, and names the first.
  claim if fails MoveTooLong { number } {
    1 <= number <= setup.pointings.size and every at in 0..number {
      (stop_of(setup, legs(setup)[at], setup.pointings[at].exposure_ticks, tried) fails TooLong {})
        == (at + 1 == number)
    }
  }

  var found = List<Stop>()
  for at, leg in legs(setup) {
    stop = stop_of(setup, leg, setup.pointings[at].exposure_ticks, tried) catch TooLong(_) {
      fail MoveTooLong { number: at + 1 }
    }

    found.push(stop)
  }

  found
}

// Every shaper's result on one move, and the winner with its place among them.
pub type Comparison {
  pub readonly trials: List<Trial>,
  pub readonly best: Trial,
  pub readonly best_at: Size,
}
  claim @best_at < @trials.size and identical(@trials[@best_at], @best)

  // If any shaper is ready then the best is, and no later.
  claim every trial in @trials {
    if trial.ready is some(tick) { @best.ready is some(best_tick) and best_tick <= tick }
  }

  // Of those that are ready at the same tick, the best is the first.
  claim every at, trial in @trials {
    if trial.ready is not none and trial.ready == @best.ready { @best_at <= at }
  }

// If neither is ready, the better one is the one that's left ringing less.
fn beats(trial: Trial, rival: Trial) -> Bool {
  match (trial.ready, rival.ready) {
    (some(tick), some(rival_tick)) => tick < rival_tick
    (some(_), none) => true
    (none, some(_)) => false
    (none, none) => trial.leftover_arcsec < rival.leftover_arcsec
  }
}

// A tie goes to the first, which is the simplest.
fn Comparison.of(take trials: List<Trial>) -> Comparison {
  require not trials.is_empty()

  claim identical(result.trials, old trials)

  var best = 0
  for at, trial in trials {
    if beats(trial, trials[best]) { best = at }
  }

  Comparison { best: trials[best], best_at: best, trials }
}

pub fn compare(setup: Setup, visit: Visit, tried: [Candidate]) -> Comparison {
  require not tried.is_empty()

  claim identical(result.trials, tried.map(candidate => visit.trial(setup, candidate)))

  Comparison.of(parallel.map(tried, candidate => visit.trial(setup, candidate)))
}

pub type Outcome = out_of_reach(AxisName) | planned(Comparison)

// Moves are numbered from 1, in the order of the pointings.
pub data Move { number: Int, name: Text, leg: Leg, outcome: Outcome }

pub fn Move.is_ready(self) -> Bool {
  @outcome is :planned(comparison) and comparison.best.ready is not none
}

fn outcome_of(setup: Setup, stop: Stop, tried: [Candidate]) -> Outcome {
  require not tried.is_empty()

  claim match stop {
    :out_of_reach(axis) => result is :out_of_reach(named) and named == axis
    :in_reach(visit) =>
      result is :planned(comparison) and identical(comparison, compare(setup, visit, tried))
  }

  match stop {
    :out_of_reach(axis) => :out_of_reach(axis)
    :in_reach(visit) => :planned(compare(setup, visit, tried))
  }
}

pub fn moves(setup: Setup) -> List<Move> {
  spec shapers = candidates(setup)
  claim if succeeds {
    result.size == setup.pointings.size and every at, move in result {
      move.number == at + 1
        and move.name == setup.pointings[at].name
        and move.leg == legs(setup)[at]
        and stop_of(setup, move.leg, setup.pointings[at].exposure_ticks, shapers) returns stop
        and identical(move.outcome, outcome_of(setup, stop, shapers))
    }
  }

  claim fails == (stops(setup, shapers) fails _)
  claim if fails MoveTooLong { number } {
    stops(setup, shapers) fails MoveTooLong { number: first } and first == number
  }

  tried = candidates(setup)
  all_stops = stops(setup, tried)
  var planned = List<Move>()
  for at, leg in legs(setup) {
    outcome = outcome_of(setup, all_stops[at], tried)
    planned.push(Move { number: at + 1, name: setup.pointings[at].name, leg, outcome })
  }

  planned
}
