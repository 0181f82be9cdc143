import ./candidate { candidates }
import ./route { legs }
import ./samples { Star, Telescope, lopsided, small }

// The unshaped move's error before it has begun.
fn first_error(telescope: Telescope, star: Star) -> F64 {
  setup = Telescope { ..telescope, pointings: [star] }.setup()
  slew = Slew(setup, legs(setup)[0], candidates(setup))
  errors_from_rest(setup, slew, candidates(setup)[0], slew.last_tick)[0]
}

test "the two axes' errors add as a distance" {
  expect first_error(small, Star { azimuth_deg: 263.0, elevation_deg: 49.0 }) == 5.0 * 3600.0
}

test "each axis's counts are turned into arcseconds by its own encoder" {
  (azimuth_deg, elevation_deg, degrees) =
    each((263.0, 45.0, 3.0), (260.0, 49.0, 4.0), (263.0, 49.0, 5.0))
  expect first_error(lopsided, Star { azimuth_deg, elevation_deg }) == degrees * 3600.0
}
