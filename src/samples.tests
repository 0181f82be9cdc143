// A small telescope for tests. A count is one arcsecond, and a tick is a hundredth of a second.

pub fn telescope(pointings: [(Str, F64, F64)]) -> Text {
  listed = pointings.map(((name, azimuth, elevation)) => {
    "\{\"name\": \"{name}\", \"azimuth_deg\": {azimuth}, \"elevation_deg\": {elevation}}"
  })

  file = `
    {
      "tick_hz": 100, "tolerance_arcsec": 2, "frequency_error_percent": 5, "max_settle_s": 10,
      "azimuth": {
        "counts_per_turn": 1296000, "min_deg": -270, "max_deg": 270, "start_deg": 260,
        "max_speed_deg_s": 20, "max_acceleration_deg_s2": 10,
        "modes": [{"frequency_hz": 2.1, "damping_ratio": 0.02}]
      },
      "elevation": {
        "counts_per_turn": 1296000, "min_deg": 15, "max_deg": 90, "start_deg": 45,
        "max_speed_deg_s": 10, "max_acceleration_deg_s2": 5, "ramp_s": 0.1,
        "modes": [{"frequency_hz": 3.4, "damping_ratio": 0.03, "coupling": 0.5}]
      },
      "pointings": [POINTINGS]
    }
    `

  file.replace("POINTINGS", listed.join(", "))
}

// The same, but the elevation counts quarters of an arcsecond, and has more modes and the slowest.
// So what comes out right for `telescope` by looking at the azimuth alone comes out wrong here.
pub fn lopsided(pointings: [(Str, F64, F64)]) -> Text {
  telescope(pointings)
    .replace(`1296000, "min_deg": 15`, `5184000, "min_deg": 15`)
    .replace(`0.5}]`, `0.5}, {"frequency_hz": 1.25, "damping_ratio": 0.01}]`)
}

pub data Settings { tick_hz: Int, tolerance: F64, error_percent: Int = 10, settle_s: Int = 30 }

// A telescope with the example's drives, and one move from 180, 60. Each axis is its counts in a
// turn, and its modes' frequency, damping and coupling.
pub fn one_star(
  settings: Settings,
  azimuth: (Int, List<(F64, F64, F64)>),
  elevation: (Int, List<(F64, F64, F64)>),
  star: (F64, F64),
) -> Text {
  """
    \{
      "tick_hz": {settings.tick_hz}, "tolerance_arcsec": {settings.tolerance},
      "frequency_error_percent": {settings.error_percent}, "max_settle_s": {settings.settle_s},
      "azimuth": \{
        "counts_per_turn": {azimuth.0}, "min_deg": -270, "max_deg": 270, "start_deg": 180,
        "max_speed_deg_s": 2, "max_acceleration_deg_s2": 1, "modes": [{modes_json(azimuth.1)}]
      },
      "elevation": \{
        "counts_per_turn": {elevation.0}, "min_deg": 15, "max_deg": 89.5, "start_deg": 60,
        "max_speed_deg_s": 1, "max_acceleration_deg_s2": 0.5, "modes": [{modes_json(elevation.1)}]
      },
      "pointings": [\{"name": "star", "azimuth_deg": {star.0}, "elevation_deg": {star.1}}]
    }
    """
}

// The modes of the example's axes.
pub const example_azimuth: List<(F64, F64, F64)> = [(2.1, 0.02, 0.7), (5.6, 0.015, 0.2)]
pub const example_elevation: List<(F64, F64, F64)> = [(3.3, 0.02, 0.6), (7.9, 0.01, 0.25)]

// A telescope with the example's drives and encoders, and these modes and pointings.
pub fn one_night(
  settings: Settings,
  take azimuth: List<(F64, F64, F64)>,
  take elevation: List<(F64, F64, F64)>,
  pointings: [(Str, F64, F64, F64)],
) -> Text {
  exposing(one_star(settings, (1 << 28, azimuth), (1 << 28, elevation), (180.0, 60.0)), pointings)
}

// Its azimuth's two modes cancel each other until after the wait, and then add up.
pub fn close_modes(pointings: [(Str, F64, F64, F64)]) -> Text {
  settings = Settings { tick_hz: 200, tolerance: 0.1, error_percent: 0, settle_s: 5 }
  one_night(settings, [(2.1, 0.002, 0.5), (2.12, 0.002, -0.5)], example_elevation, pointings)
}

// Replaces a file's pointings. Each is a name, an azimuth, an elevation and an exposure.
pub fn exposing(file: Str, pointings: [(Str, F64, F64, F64)]) -> Text {
  listed = pointings.map(((name, azimuth, elevation, seconds)) => {
    "\{\"name\": \"{name}\", \"azimuth_deg\": {azimuth}, \"elevation_deg\": {elevation}, \"exposure_s\": {seconds}}"
  })

  "{file.cut_text(`"pointings"`).0}\"pointings\": [{listed.join(", ")}]}"
}

// Adds `weight_steps` to a file, with this as its value.
pub fn in_steps(steps: Str, file: Str) -> Text {
  file.replace(`"tick_hz"`, "\"weight_steps\": {steps}, \"tick_hz\"")
}

fn modes_json(modes: [(F64, F64, F64)]) -> Text {
  listed = modes.map(((hz, damping, coupling)) => {
    "\{\"frequency_hz\": {hz}, \"damping_ratio\": {damping}, \"coupling\": {coupling}}"
  })

  listed.join(", ")
}
