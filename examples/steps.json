{
  "tick_hz": 1000,
  "weight_steps": 64,
  "tolerance_arcsec": 0.1,
  "frequency_error_percent": 5,
  "max_settle_s": 30,
  "azimuth": {
    "counts_per_turn": 268435456,
    "min_deg": -270,
    "max_deg": 270,
    "start_deg": 180,
    "max_speed_deg_s": 2,
    "max_acceleration_deg_s2": 1,
    "ramp_s": 0.2,
    "modes": [
      {"frequency_hz": 2.1, "damping_ratio": 0.02, "coupling": 0.7},
      {"frequency_hz": 5.6, "damping_ratio": 0.015, "coupling": 0.2}
    ]
  },
  "elevation": {
    "counts_per_turn": 268435456,
    "min_deg": 15,
    "max_deg": 89.5,
    "start_deg": 60,
    "max_speed_deg_s": 1,
    "max_acceleration_deg_s2": 0.5,
    "ramp_s": 0.2,
    "modes": [
      {"frequency_hz": 3.3, "damping_ratio": 0.02, "coupling": 0.6},
      {"frequency_hz": 7.9, "damping_ratio": 0.01, "coupling": 0.25}
    ]
  },
  "pointings": [
    {"name": "Altair", "azimuth_deg": 204.6, "elevation_deg": 58.1, "exposure_s": 30},
    {"name": "Altair dither", "azimuth_deg": 204.61, "elevation_deg": 58.1, "exposure_s": 30}
  ]
}
