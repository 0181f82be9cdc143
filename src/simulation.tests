import ./candidate { candidates }
import ./route { legs }
import ./samples { lopsided, telescope }
import ./setup { parse }

test "the two axes' errors add as a distance" {
  setup = parse(telescope([("star", 263.0, 49.0)]))
  slew = Slew(setup, legs(setup)[0], candidates(setup))
  expect errors_from_rest(setup, slew, candidates(setup)[0], slew.last_tick)[0] == 5.0 * 3600.0
}

test "each axis's counts are turned into arcseconds by its own encoder" {
  (azimuth, elevation, degrees) = each((263.0, 45.0, 3.0), (260.0, 49.0, 4.0), (263.0, 49.0, 5.0))
  setup = parse(lopsided([("star", azimuth, elevation)]))
  slew = Slew(setup, legs(setup)[0], candidates(setup))
  expect errors_from_rest(setup, slew, candidates(setup)[0], slew.last_tick)[0] == degrees * 3600.0
}
