import ./candidate { candidates }
import ./plan { Trial }
import ./route { legs }
import ./samples { Star, Telescope, lopsided, near, small }
import ./visit { Visit }

// Tries every shaper on the telescope's first move.
fn trials(telescope: Telescope) -> List<Trial> {
  setup = telescope.setup()
  tried = candidates(setup)
  visit = Visit(Slew(setup, legs(setup)[0], tried), 0)
  tried.map(candidate => Trial(setup, visit, candidate))
}

const one_move = Telescope { ..small, pointings: [near] }

test "a shaper makes the command longer and the wait shorter" {
  [plain, _, zvd, ..] = trials(one_move) else panic("there are five shapers")
  expect plain.command_end == 218 and zvd.command_end == 218 + 48
  expect plain.ready is none and plain.leftover_arcsec > 2.0
  expect zvd.ready is some(tick) and 255 <= tick <= 266
}

// The swing is about 58 arcseconds, so the image is within tolerance for most of each period.
test "undamped ringing is never ready, wherever in its swing the deadline falls" {
  var telescope = Telescope {
    ..one_move,
    tolerance_arcsec: 55.0,
    frequency_error_percent: 0.0,
    max_settle_s: F64(each(100..150)) / 100.0,
  }

  telescope.azimuth.modes[0].damping_ratio = 0.0
  plain = trials(telescope)[0]
  expect plain.ready is none and plain.leftover_arcsec.is_near(58.0, 1.5)
}

test "the simulation covers the longest command, the wait, and the slowest period" {
  setup = one_move.setup()
  slew = Slew(setup, legs(setup)[0], candidates(setup))
  expect slew.deadline == 218 + 71 + 1000 and slew.last_tick == slew.deadline + 51
}

// ZV adds half a period: 24 ticks on the azimuth, and 40 and then 15 on the elevation.
test "each axis's command is lengthened by its own shaper" {
  (azimuth_deg, elevation_deg, added) = each((250.0, 45.0, (24, 24)), (260.0, 50.0, (40, 55)))
  telescope = Telescope { ..lopsided, pointings: [Star { azimuth_deg, elevation_deg }] }
  ends = trials(telescope).map(trial => trial.command_end)
  expect (ends[1] - ends[0], ends[5] - ends[0]) == added
}

// 5% below 1.25 Hz, a period is 84.2 ticks.
test "the slowest period may be on either axis" {
  setup = lopsided.setup()
  swapped = Setup { ..setup, azimuth: setup.elevation, elevation: setup.azimuth }
  expect slowest_period(each(setup, swapped)) == 85
}

test "with no modes, the simulation stops at the deadline" {
  var telescope = copy one_move
  telescope.azimuth.modes = []
  telescope.elevation.modes = []
  expect slowest_period(telescope.setup()) == 0
}

test "a telescope that's already there is ready at once" {
  start = Star { name: "here", azimuth_deg: -100.0, elevation_deg: 45.0 }
  expect trials(Telescope { ..small, pointings: [start] })
    .all(trial => trial.ready == 0 and trial.command_end == 0)
}

test "a simulation of too many ticks is refused" {
  expect trials(Telescope { ..one_move, max_settle_s: 50_000.0 }) fails TooLong {}
  expect trials(Telescope { ..one_move, frequency_error_percent: 99.9999999 }) fails TooLong {}
}
