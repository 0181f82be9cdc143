// Tries every shaper on every move, and picks the best.
import parallel
import ./candidate { Candidate, candidates }
import ./route { AxisName, Leg, legs }
import ./setup { Setup }
import ./shaper { Design }
import ./simulation { Simulation }
import ./stop { MoveTooLong, Stop, stop_of, stops }
import ./visit { Visit }

// How one candidate did on a move from rest, which is all that's kept of its simulation.
// `leftover_arcsec` is the largest error from the deadline on, as far as it's watched.
pub data Trial { design: Design, command_end: Int, ready: Size?, leftover_arcsec: F64 }

pub fn Trial.new(setup: Setup, visit: Visit, candidate: Candidate) -> Trial {
  claim result.design == candidate.design
  claim result.command_end == visit.slew.command_end(candidate)
  claim result.ready == Simulation.from_rest(setup, visit, candidate).open

  simulation = Simulation.from_rest(setup, visit, candidate)
  leftover = simulation.errors[visit.slew.deadline..=visit.watched_to(simulation.open)]
  Trial {
    design: candidate.design,
    command_end: visit.slew.command_end(candidate),
    ready: simulation.open,
    leftover_arcsec: leftover.max() else panic("the deadline is simulated"),
  }
}

// Every shaper's result on one move, and the winner with its place among them.
pub type Comparison {
  pub readonly trials: List<Trial>,
  pub readonly best: Trial,
  pub readonly best_at: Size,
}
  claim @best_at < @trials.size and identical(@trials[@best_at], @best)

  // If any shaper is ready then the best is, and no later.
  claim every trial in @trials {
    if trial.ready is some(tick) { @best.ready is some(best_tick) and best_tick <= tick }
  }

  // Of those that are ready at the same tick, the best is the first.
  claim every at, trial in @trials {
    if trial.ready is not none and trial.ready == @best.ready { @best_at <= at }
  }

// If neither is ready, the better one is the one that's left ringing less.
fn beats(trial: Trial, rival: Trial) -> Bool {
  match (trial.ready, rival.ready) {
    (some(tick), some(rival_tick)) => tick < rival_tick
    (some(_), none) => true
    (none, some(_)) => false
    (none, none) => trial.leftover_arcsec < rival.leftover_arcsec
  }
}

// A tie goes to the first, which is the simplest.
fn Comparison.of(take trials: List<Trial>) -> Comparison {
  require not trials.is_empty()

  claim identical(result.trials, old trials)

  var best = 0
  for at, trial in trials {
    if beats(trial, trials[best]) { best = at }
  }

  Comparison { best: trials[best], best_at: best, trials }
}

pub fn compare(setup: Setup, visit: Visit, tried: [Candidate]) -> Comparison {
  require not tried.is_empty()

  claim identical(result.trials, tried.map(candidate => Trial(setup, visit, candidate)))

  Comparison.of(parallel.map(tried, candidate => Trial(setup, visit, candidate)))
}

pub type Outcome = out_of_reach(AxisName) | planned(Comparison)

// Moves are numbered from 1, in the order of the pointings.
pub data Move { number: Int, name: Text, leg: Leg, outcome: Outcome }

pub fn Move.is_ready(self) -> Bool {
  @outcome is :planned(comparison) and comparison.best.ready is not none
}

fn outcome_of(setup: Setup, stop: Stop, tried: [Candidate]) -> Outcome {
  require not tried.is_empty()

  claim match stop {
    :out_of_reach(axis) => result is :out_of_reach(named) and named == axis
    :in_reach(visit) =>
      result is :planned(comparison) and identical(comparison, compare(setup, visit, tried))
  }

  match stop {
    :out_of_reach(axis) => :out_of_reach(axis)
    :in_reach(visit) => :planned(compare(setup, visit, tried))
  }
}

pub fn moves(setup: Setup) -> List<Move> {
  spec shapers = candidates(setup)
  claim if succeeds {
    result.size == setup.pointings.size and every at, move in result {
      move.number == at + 1
        and move.name == setup.pointings[at].name
        and move.leg == legs(setup)[at]
        and stop_of(setup, at + 1, move.leg, shapers) returns stop
        and identical(move.outcome, outcome_of(setup, stop, shapers))
    }
  }

  claim fails == (stops(setup, shapers) fails _)
  claim if fails MoveTooLong { number } {
    stops(setup, shapers) fails MoveTooLong { number: first } and first == number
  }

  tried = candidates(setup)
  all_stops = stops(setup, tried)
  var planned = List<Move>()
  for at, leg in legs(setup) {
    outcome = outcome_of(setup, all_stops[at], tried)
    planned.push(Move { number: at + 1, name: setup.pointings[at].name, leg, outcome })
  }

  planned
}
