import ./candidate { candidates }
import ./route { legs }
import ./samples { Telescope, here, small }

// A move that goes nowhere. Its deadline is tick 1000, and it's watched at least to tick 1051.
fn staying(exposure: Size) -> Visit {
  setup = Telescope { ..small, pointings: [here] }.setup()
  Visit(Slew(setup, legs(setup)[0], candidates(setup)), exposure)
}

// When it opens, if the image is right at the tolerance except at these ticks.
fn opening(exposure: Size, strays: [Int]) -> Size? {
  visit = staying(exposure)
  ticks = visit.watched_to(visit.slew.deadline) + 1
  errors = List.filled_by(ticks, tick => if strays.has(tick) { 1.1 } else { 1.0 })
  visit.opening(errors, 1.0)
}

test "an image that passes through the tolerance isn't steady until it stays there" {
  expect steady_from([9.0, 0.5, 0.0, 3.0, 1.0, 0.2], 1.0) == 4
  expect steady_from([0.0, 0.0], 1.0) == 0
  expect steady_from([0.0, 2.0], 1.0) == 2
  expect steady_from([0.0, F64.nan(), 0.0], 1.0) == 2
}

test "even a short exposure waits until the image is steady to the slew's last tick" {
  exposure = each(0, 5)
  expect opening(exposure, []) == 0
  expect opening(exposure, [3, 700]) == 701
  expect opening(exposure, [999]) == 1000
  expect opening(exposure, [each(1000, 1051)]) is none
}

test "a long exposure is missed if the image strays by its close, and not if it does later" {
  expect opening(2000, [9, each(1052, 2010)]) is none
  expect opening(2000, [9, 2011]) == 10
}

test "the deadline and the exposure may come to 5,000,000 ticks, and no more" {
  expect staying(4_999_000) succeeds
  expect staying(4_999_001) fails TooLong {}
}
