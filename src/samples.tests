// The telescopes that tests start from. A test copies one, and names the fields that it changes:
//
//     Telescope { ..small, tolerance_arcsec: 0.001, pointings: [near] }
import json { Json }
import ./setup { Setup, parse }

// A file's fields, under the names that README.md gives. One that's none is left out. These aren't
// the program's own types, so that they can hold what it refuses, and a slip in those would show.
pub data Telescope is Json {
  tick_hz: Int,
  weight_steps: Int? = none,
  tolerance_arcsec: F64,
  frequency_error_percent: F64?,
  max_settle_s: F64?,
  azimuth: SampleAxis,
  elevation: SampleAxis,
  pointings: List<Star> = [],
}

pub data SampleAxis {
  counts_per_turn: Int,
  min_deg: F64,
  max_deg: F64,
  start_deg: F64,
  max_speed_deg_s: F64,
  max_acceleration_deg_s2: F64,
  ramp_s: F64? = none,
  modes: List<SampleMode>,
}

pub data SampleMode { frequency_hz: F64, damping_ratio: F64, coupling: F64? = none }
pub data Star { name: Text = "star", azimuth_deg: F64, elevation_deg: F64, exposure_s: F64? = none }

// The file, with each field on a line of its own.
pub fn Telescope.text(self) -> Text { json.pretty(json.encode(self)) }

pub fn Telescope.setup(self) -> Setup {
  parse(@text()) catch e { panic("the sample is refused: {e.path}: {e.reason}") }
}

// A telescope that's quick to simulate. A count is one arcsecond, and a tick is a hundredth of a
// second.
pub const small = Telescope {
  tick_hz: 100,
  tolerance_arcsec: 2.0,
  frequency_error_percent: 5.0,
  max_settle_s: 10.0,
  azimuth: SampleAxis {
    counts_per_turn: 1_296_000,
    min_deg: -270.0,
    max_deg: 270.0,
    start_deg: 260.0,
    max_speed_deg_s: 20.0,
    max_acceleration_deg_s2: 10.0,
    modes: [SampleMode { frequency_hz: 2.1, damping_ratio: 0.02 }],
  },
  elevation: SampleAxis {
    counts_per_turn: 1_296_000,
    min_deg: 15.0,
    max_deg: 90.0,
    start_deg: 45.0,
    max_speed_deg_s: 10.0,
    max_acceleration_deg_s2: 5.0,
    ramp_s: 0.1,
    modes: [SampleMode { frequency_hz: 3.4, damping_ratio: 0.03, coupling: 0.5 }],
  },
}

// Pointings for `small`: where it starts, a short move, a long one, and one that's out of reach.
pub const here = Star { name: "here", azimuth_deg: 260.0, elevation_deg: 45.0 }
pub const near = Star { name: "near", azimuth_deg: 250.0, elevation_deg: 48.0 }
pub const far = Star { name: "far", azimuth_deg: 100.0, elevation_deg: 45.0 }
pub const low = Star { name: "low", azimuth_deg: 0.0, elevation_deg: 5.0 }

// `small`, with an azimuth so slow that the move to `far` is too long to simulate.
pub const crawling = Telescope {
  ..small,
  azimuth: SampleAxis { ..small.azimuth, max_speed_deg_s: 0.001 },
}

// `small` with two pointings, of which the second is exposed for this many seconds.
pub fn second_exposed_for(seconds: F64) -> Telescope {
  Telescope { ..small, pointings: [near, Star { ..here, name: "back", exposure_s: seconds }] }
}

// `small`, but the elevation counts quarters of an arcsecond, and has more modes and the slowest.
// So what comes out right for `small` by looking at the azimuth alone comes out wrong here.
pub const lopsided = Telescope {
  ..small,
  elevation: SampleAxis {
    ..small.elevation,
    counts_per_turn: 5_184_000,
    modes: small.elevation.modes + [SampleMode { frequency_hz: 1.25, damping_ratio: 0.01 }],
  },
}

// The telescope of examples/night.json, without its pointings.
pub const example = Telescope {
  tick_hz: 1000,
  tolerance_arcsec: 0.1,
  frequency_error_percent: 5.0,
  max_settle_s: 30.0,
  azimuth: SampleAxis {
    counts_per_turn: 1 << 28,
    min_deg: -270.0,
    max_deg: 270.0,
    start_deg: 180.0,
    max_speed_deg_s: 2.0,
    max_acceleration_deg_s2: 1.0,
    modes: [
      SampleMode { frequency_hz: 2.1, damping_ratio: 0.02, coupling: 0.7 },
      SampleMode { frequency_hz: 5.6, damping_ratio: 0.015, coupling: 0.2 },
    ],
  },
  elevation: SampleAxis {
    counts_per_turn: 1 << 28,
    min_deg: 15.0,
    max_deg: 89.5,
    start_deg: 60.0,
    max_speed_deg_s: 1.0,
    max_acceleration_deg_s2: 0.5,
    modes: [
      SampleMode { frequency_hz: 3.3, damping_ratio: 0.02, coupling: 0.6 },
      SampleMode { frequency_hz: 7.9, damping_ratio: 0.01, coupling: 0.25 },
    ],
  },
}

// The example, but its azimuth's two modes cancel each other until after the wait, and then add up.
pub const close_modes = Telescope {
  ..example,
  tick_hz: 200,
  frequency_error_percent: 0.0,
  max_settle_s: 5.0,
  azimuth: SampleAxis {
    ..example.azimuth,
    modes: [
      SampleMode { frequency_hz: 2.1, damping_ratio: 0.002, coupling: 0.5 },
      SampleMode { frequency_hz: 2.12, damping_ratio: 0.002, coupling: -0.5 },
    ],
  },
}

// Pointings that nod the example's azimuth by a hundredth of a degree and back, between exposures
// of these lengths. They're named a, b, c and so on.
pub fn nods(exposures: [F64]) -> List<Star> {
  List.filled_by(exposures.size, at => Star {
    name: "{Char(u8('a' + at % 26))}",
    azimuth_deg: if at % 2 == 0 { 180.01 } else { 180.0 },
    elevation_deg: 60.0,
    exposure_s: exposures[at],
  })
}

// One move of the elevation, whose only mode has this damping.
pub fn lightly_damped(error_percent: F64, damping: F64) -> Telescope {
  Telescope {
    ..example,
    tick_hz: 100,
    tolerance_arcsec: 0.05,
    frequency_error_percent: error_percent,
    azimuth: SampleAxis {
      ..example.azimuth,
      counts_per_turn: 1 << 26,
      modes: [SampleMode { frequency_hz: 1.9, damping_ratio: 0.01, coupling: 0.7 }],
    },
    elevation: SampleAxis {
      ..example.elevation,
      modes: [SampleMode { frequency_hz: 2.8, damping_ratio: damping, coupling: 0.6 }],
    },
    pointings: [Star { azimuth_deg: 180.0, elevation_deg: 50.8 }],
  }
}
