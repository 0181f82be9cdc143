import ./candidate { candidates }
import ./plan { moves }
import ./samples { Star, Telescope, here, near, small }

const unshaped = 0
const zvd = 2

fn night_of(pointings: [Star], shaper_at: Int) -> Night {
  setup = Telescope { ..small, pointings }.setup()
  tried = candidates(setup)
  Night(setup, stops(setup, tried), tried[shaper_at])
}

// `plan` has this move ready under ZVD-1 at tick 255, with a command of 266 and a deadline of 1289.
test "the telescope is free at the close, but not until a tick after the command ends" {
  (seconds, close, end) = each((3.0, 555, 555), (0.12, 267, 267), (0.11, 266, 267), (0.0, 255, 267))
  night = night_of([Star { ..near, exposure_s: seconds }], zvd)
  expect night.slots == [:exposed(0, 255, close)] and night.end == end
}

test "after a miss, the telescope is free at the deadline" {
  night = night_of([Star { ..near, exposure_s: each(0.0, 60.0) }], unshaped)
  expect night.slots == [:missed(0)] and night.misses() == 1 and night.end == 1289
}

test "a move that goes nowhere takes a tick, and one that's out of reach takes none" {
  low = Star { ..here, name: "low", elevation_deg: 5.0, exposure_s: 9.0 }
  night = night_of([here, low, here], zvd)
  expect night.slots == [:exposed(0, 0, 0), :out_of_reach(:elevation), :exposed(1, 1, 1)]
  expect night.misses() == 0 and night.end == 2
}

test "a move that goes nowhere still waits for the last one's ringing" {
  patient = Telescope { ..small, max_settle_s: 30.0, pointings: [near] }.setup()
  :planned(comparison) = moves(patient)[0].outcome else panic("it's in reach")
  steady = comparison.trials[unshaped].ready else panic("30 s is long enough")
  expect night_of([near, near], unshaped).slots == [:missed(0), :exposed(1289, steady, steady)]
}
