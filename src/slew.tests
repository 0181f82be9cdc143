import ./candidate { candidates }
import ./plan { Trial }
import ./route { legs }
import ./samples { lopsided, telescope }
import ./setup { Axis, parse }
import ./visit { Visit }

// Tries every shaper on the file's first move.
fn trials(file: Str) -> List<Trial> {
  setup = parse(file) catch _ { panic("the sample is valid") }
  tried = candidates(setup)
  visit = Visit(Slew(setup, legs(setup)[0], tried), 0)
  tried.map(candidate => Trial(setup, visit, candidate))
}

fn one_move() -> Text { telescope([("star", 250.0, 48.0)]) }

test "a shaper makes the command longer and the wait shorter" {
  [plain, _, zvd, ..] = trials(one_move()) else panic("there are five shapers")
  expect plain.command_end == 218 and zvd.command_end == 218 + 48
  expect plain.ready is none and plain.leftover_arcsec > 2.0
  expect zvd.ready is some(tick) and 255 <= tick <= 266
}

// The swing is about 58 arcseconds, so the image is within tolerance for most of each period.
test "undamped ringing is never ready, wherever in its swing the deadline falls" {
  file = one_move()
    .replace("0.02", "0")
    .replace(`percent": 5, "max_settle_s": 10`, `percent": 0, "max_settle_s": {}`)
    .replace(`_arcsec": 2`, `_arcsec": 55`)
    .replace(`{}`, "{F64(each(100..150)) / 100.0}")
  plain = trials(file)[0]
  expect plain.ready is none and plain.leftover_arcsec.is_near(58.0, 1.5)
}

test "the simulation covers the longest command, the wait, and the slowest period" {
  setup = parse(one_move())
  slew = Slew(setup, legs(setup)[0], candidates(setup))
  expect slew.deadline == 218 + 71 + 1000 and slew.last_tick == slew.deadline + 51
}

// ZV adds half a period: 24 ticks on the azimuth, and 40 and then 15 on the elevation.
test "each axis's command is lengthened by its own shaper" {
  (azimuth, elevation, added) = each((250.0, 45.0, (24, 24)), (260.0, 50.0, (40, 55)))
  ends = trials(lopsided([("star", azimuth, elevation)])).map(trial => trial.command_end)
  expect (ends[1] - ends[0], ends[5] - ends[0]) == added
}

// 5% below 1.25 Hz, a period is 84.2 ticks.
test "the slowest period may be on either axis" {
  setup = parse(lopsided([]))
  swapped = Setup { ..setup, azimuth: setup.elevation, elevation: setup.azimuth }
  expect slowest_period(each(setup, swapped)) == 85
}

test "with no modes, the simulation stops at the deadline" {
  setup = parse(one_move())
  expect slowest_period(Setup {
    ..setup,
    azimuth: Axis { ..setup.azimuth, modes: [] },
    elevation: Axis { ..setup.elevation, modes: [] },
  }) == 0
}

test "a telescope that's already there is ready at once" {
  expect trials(telescope([("here", -100.0, 45.0)]))
    .all(trial => trial.ready == 0 and trial.command_end == 0)
}

test "a simulation of too many ticks is refused" {
  expect trials(one_move().replace(`settle_s": 10`, `settle_s": 50000`)) fails TooLong {}
  expect trials(one_move().replace(`percent": 5`, `percent": 99.9999999`)) fails TooLong {}
}
