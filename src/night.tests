import ./candidate { candidates }
import ./plan { moves }
import ./samples { exposing, telescope }
import ./setup { parse }

const unshaped = 0
const zvd = 2

fn night_of(pointings: [(Str, F64, F64, F64)], shaper_at: Int) -> Night {
  setup = parse(exposing(telescope([]), pointings))
  tried = candidates(setup)
  Night(setup, stops(setup, tried), tried[shaper_at])
}

// `plan` has this move ready under ZVD-1 at tick 255, with a command of 266 and a deadline of 1289.
test "the telescope is free at the close, but not until a tick after the command ends" {
  (seconds, close, end) = each((3.0, 555, 555), (0.12, 267, 267), (0.11, 266, 267), (0.0, 255, 267))
  night = night_of([("near", 250.0, 48.0, seconds)], zvd)
  expect night.slots == [:exposed(0, 255, close)] and night.end == end
}

test "after a miss, the telescope is free at the deadline" {
  night = night_of([("near", 250.0, 48.0, each(0.0, 60.0))], unshaped)
  expect night.slots == [:missed(0)] and night.misses() == 1 and night.end == 1289
}

test "a move that goes nowhere takes a tick, and one that's out of reach takes none" {
  here = ("here", 260.0, 45.0, 0.0)
  night = night_of([here, ("low", 260.0, 5.0, 9.0), here], zvd)
  expect night.slots == [:exposed(0, 0, 0), :out_of_reach(:elevation), :exposed(1, 1, 1)]
  expect night.misses() == 0 and night.end == 2
}

test "a move that goes nowhere still waits for the last one's ringing" {
  near = ("near", 250.0, 48.0, 0.0)
  patient = parse(exposing(telescope([]), [near]).replace(`settle_s": 10`, `settle_s": 30`))
  :planned(comparison) = moves(patient)[0].outcome else panic("it's in reach")
  steady = comparison.trials[unshaped].ready else panic("30 s is long enough")
  expect night_of([near, near], unshaped).slots == [:missed(0), :exposed(1289, steady, steady)]
}
