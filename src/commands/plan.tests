// What `plan` prints, and its exit code.
import server/scenarios { CommandResult, run_command }
import /src/main { expect_printed, run_trace, with_file, with_no_file }
import /src/samples {
  SampleAxis, SampleMode, Star, Telescope, close_modes, example, here, lightly_damped, near, small,
}

// The table.

test "plan prints a row for each move, from a file or from standard input" with scenarios {
  telescope = Telescope {
    ..small,
    pointings: [near, Star { name: "across", azimuth_deg: 280.0, elevation_deg: 48.0 }],
  }

  table_text = """
    move  pointing   azimuth       turn  elevation  shaper  command s  ready s
       1  near      250.0000   -10.0000    48.0000  ZVD-1       2.660    2.550
       2  across    -80.0000  -330.0000    48.0000  EI-1       19.160   19.060  long way, for the cables
    """

  with_file(telescope, () => {
    expect run_command("plan in.json") == CommandResult { stdout: table_text + "\n" }
    expect run_command("plan -", input: telescope.text())
      == CommandResult { stdout: table_text + "\n" }
  })
}

test "--all lists the shapers that lost" with scenarios {
  table_text = """
    move  pointing   azimuth      turn  elevation  shaper  command s  ready s
       1  near      250.0000  -10.0000    48.0000  ZVD-1       2.660    2.550
                                                   none        2.180        -  not ready: 7.454 arcsec left
                                                   ZV-1        2.420    9.140
                                                   EI-1        2.660    2.560
                                                   ZVDD-1      2.890    3.980
    """

  expect_printed("plan in.json --all", Telescope { ..small, pointings: [near] }, table_text)
}

test "--all lists the shapers that tied too" with scenarios {
  with_file(Telescope { ..small, pointings: [here] }, () => {
    expect run_command("plan in.json --all").stdout.count(" 0.000    0.000\n") == 5
  })
}

test "if no shaper is ready, the quietest is shown, and the next move still starts at rest"
    with scenarios {
  telescope = Telescope {
    ..example,
    tick_hz: 50,
    tolerance_arcsec: 0.001,
    frequency_error_percent: 0.0,
    max_settle_s: 0.0,
    pointings: [
      Star { name: "shaky", azimuth_deg: 180.5, elevation_deg: 60.2, exposure_s: 3.0 },
      Star { name: "stay", azimuth_deg: 180.5, elevation_deg: 60.2, exposure_s: 3.0 },
    ],
  }

  table_text = """
    move  pointing   azimuth     turn  elevation  shaper  command s  ready s
       1  shaky     180.5000  +0.5000    60.2000  ZVDD-2      2.560        -  not ready: 0.013 arcsec left
                                                  none        1.580        -  not ready: 25.708 arcsec left
                                                  ZV-1        1.820        -  not ready: 0.341 arcsec left
                                                  ZVD-1       2.060        -  not ready: 0.033 arcsec left
                                                  EI-1        2.060        -  not ready: 0.033 arcsec left
                                                  ZVDD-1      2.300        -  not ready: 0.029 arcsec left
                                                  ZV-2        1.900        -  not ready: 0.290 arcsec left
                                                  ZVD-2       2.240        -  not ready: 0.016 arcsec left
                                                  EI-2        2.240        -  not ready: 0.016 arcsec left
       2  stay      180.5000   0.0000    60.2000  none        0.000    0.000
                                                  ZV-1        0.000    0.000
                                                  ZVD-1       0.000    0.000
                                                  EI-1        0.000    0.000
                                                  ZVDD-1      0.000    0.000
                                                  ZV-2        0.000    0.000
                                                  ZVD-2       0.000    0.000
                                                  EI-2        0.000    0.000
                                                  ZVDD-2      0.000    0.000
    """

  expect_printed("plan in.json --all", telescope, table_text, exit_code: 1)
}

test "an angle that shows as zero has no sign" with scenarios {
  telescope = Telescope {
    ..example,
    tick_hz: 100,
    frequency_error_percent: 0.0,
    azimuth: SampleAxis { ..example.azimuth, start_deg: 0.0 },
    elevation: SampleAxis { ..example.elevation, min_deg: -5.0, start_deg: 0.0 },
    pointings: [
      Star { name: "a", azimuth_deg: -0.00001, elevation_deg: -0.00001 },
      Star { name: "b", azimuth_deg: 0.0, elevation_deg: 0.0 },
      Star { name: "c", azimuth_deg: -0.00006, elevation_deg: -0.00006 },
      Star { name: "d", azimuth_deg: 359.99996, elevation_deg: 0.0 },
      Star { name: "e", azimuth_deg: 0.00004, elevation_deg: 0.0 },
    ],
  }

  table_text = """
    move  pointing  azimuth     turn  elevation  shaper  command s  ready s
       1  a          0.0000   0.0000     0.0000  none        0.200    0.000
       2  b          0.0000   0.0000     0.0000  none        0.200    0.000
       3  c         -0.0001  -0.0001    -0.0001  ZV-1        0.440    0.240
       4  d          0.0000   0.0000     0.0000  none        0.210    0.140
       5  e          0.0000  +0.0001     0.0000  ZV-1        0.440    0.260
    """

  expect_printed("plan in.json", telescope, table_text)
}

test "the example's dither and its long way round are planned at 100 Hz" with scenarios {
  set_time_limit(120s)
  telescope = Telescope {
    ..example,
    tick_hz: 100,
    azimuth: SampleAxis { ..example.azimuth, start_deg: 251.29 },
    elevation: SampleAxis { ..example.elevation, start_deg: 39.7 },
    pointings: [
      Star { name: "dither", azimuth_deg: 251.3, elevation_deg: 39.7 },
      Star { name: "Vega", azimuth_deg: 288.9, elevation_deg: 61.4 },
    ],
  }

  table_text = """
    move  pointing   azimuth       turn  elevation  shaper  command s  ready s
       1  dither    251.3000    +0.0100    39.7000  EI-1        0.860    0.920
       2  Vega      -71.1000  -322.4000    61.4000  EI-1      163.870  163.820  long way, for the cables
    """

  expect_printed("plan in.json", telescope, table_text)
}

// The route.

test "half a turn goes toward the middle, and a hair past a limit goes the long way"
    with scenarios {
  telescope = Telescope {
    ..example,
    tick_hz: 50,
    frequency_error_percent: 0.0,
    pointings: [
      Star { name: "half", azimuth_deg: 0.0, elevation_deg: 60.0 },
      Star { name: "half again", azimuth_deg: 180.0, elevation_deg: 60.0 },
      Star { name: "limit", azimuth_deg: 270.0, elevation_deg: 89.5 },
      Star { name: "hair past", azimuth_deg: 270.000000001, elevation_deg: 89.5 },
    ],
  }

  table_text = """
    move  pointing     azimuth       turn  elevation  shaper  command s  ready s
       1  half          0.0000  -180.0000    60.0000  ZV-2       92.480   92.540
       2  half again  180.0000  +180.0000    60.0000  ZV-2       92.480   92.540
       3  limit       270.0000   +90.0000    89.5000  ZV-2       47.480   47.540
       4  hair past   -90.0000  -360.0000    89.5000  ZV-2      182.480  182.540  long way, for the cables
    """

  expect_printed("plan in.json", telescope, table_text)
}

test "a pointing that neither axis can reach is blamed on the elevation" with scenarios {
  telescope = Telescope {
    ..example,
    tick_hz: 100,
    frequency_error_percent: 0.0,
    azimuth: SampleAxis { ..example.azimuth, min_deg: 0.0, max_deg: 300.0 },
    pointings: [
      Star { name: "low", azimuth_deg: 190.0, elevation_deg: 14.9 },
      Star { name: "gap", azimuth_deg: 330.0, elevation_deg: 61.0 },
      Star { name: "both", azimuth_deg: 330.0, elevation_deg: 5.0 },
      Star { name: "M31", azimuth_deg: 183.0, elevation_deg: 61.0, exposure_s: 10.0 },
    ],
  }

  table_text = """
    move  pointing   azimuth     turn  elevation  shaper  command s  ready s
       1  low              -        -          -  -               -        -  past the elevation limits
       2  gap              -        -          -  -               -        -  past the azimuth limits
       3  both             -        -          -  -               -        -  past the elevation limits
       4  M31       183.0000  +3.0000    61.0000  ZVD-1       4.130    4.050
    """

  expect_printed("plan in.json", telescope, table_text, exit_code: 1)
}

// The exit code.

test "a move that's out of reach or never ready makes the exit code 1" with scenarios {
  with_no_file(() => {
    too_low = Telescope { ..small, pointings: [Star { ..near, name: "low", elevation_deg: 5.0 }] }
    blocked = run_command("plan -", input: too_low.text())
    expect blocked.exit_code == 1 and blocked.stdout.contains("past the elevation limits")

    strict = Telescope { ..small, tolerance_arcsec: 0.001, pointings: [near] }
    shaky = run_command("plan -", input: strict.text())
    expect shaky.exit_code == 1 and shaky.stdout.contains("not ready: ")
  })
}

test "one such move is enough, and the others are still shown" with scenarios {
  telescope = Telescope {
    ..small,
    tolerance_arcsec: 0.001,
    azimuth: SampleAxis { ..small.azimuth, min_deg: 0.0 },
    pointings: [
      Star { name: "behind", azimuth_deg: 300.0, elevation_deg: 45.0 },
      here,
      Star { name: "long", azimuth_deg: 10.0, elevation_deg: 45.0 },
    ],
  }

  table_text = """
    move  pointing   azimuth       turn  elevation  shaper  command s  ready s
       1  behind           -          -          -  -               -        -  past the azimuth limits
       2  here      260.0000     0.0000    45.0000  none        0.000    0.000
       3  long       10.0000  -250.0000    45.0000  EI-1       15.160        -  long way, for the cables; not ready
    """

  with_file(telescope, () => {
    listed = run_command("plan in.json")
    expect listed.exit_code == 1 and listed.stdout.starts_with(table_text)
  })
}

test "a move is ready if its best shaper is, though the others aren't" with scenarios {
  with_file(Telescope { ..small, max_settle_s: 0.0, pointings: [near] }, () => {
    listed = run_command("plan in.json --all")
    expect listed.exit_code == 0 and listed.stdout.count("not ready") == 3
  })
}

// The band, and the ticks at which the image is judged.

test "with no frequency error, an undamped mode is planned" with scenarios {
  telescope = lightly_damped(error_percent: 0.0, damping: 0.0)
  table_text = """
    move  pointing   azimuth    turn  elevation  shaper  command s  ready s
       1  star      180.0000  0.0000    50.8000  ZVD-1      11.750   11.700
    """

  expect_printed("plan in.json", telescope, table_text)
}

// On each of the next telescopes, a quicker shaper is steady at most frequencies in the band, but
// not at all of them.
const slow_azimuth_mode = Telescope {
  ..example,
  tick_hz: 50,
  tolerance_arcsec: 0.2,
  frequency_error_percent: 10.0,
  max_settle_s: 20.0,
  azimuth: SampleAxis {
    ..example.azimuth,
    modes: [
      SampleMode { frequency_hz: 1.4, damping_ratio: 0.005, coupling: 0.7 },
      SampleMode { frequency_hz: 4.5, damping_ratio: 0.005, coupling: 0.2 },
    ],
  },
  elevation: SampleAxis {
    ..example.elevation,
    counts_per_turn: 1 << 26,
    modes: [
      SampleMode { frequency_hz: 3.8, damping_ratio: 0.001, coupling: 0.6 },
      SampleMode { frequency_hz: 6.2, damping_ratio: 0.005, coupling: 0.25 },
    ],
  },
  pointings: [Star { azimuth_deg: 180.0, elevation_deg: 51.9 }],
}

const ringing_second_modes = Telescope {
  ..example,
  tick_hz: 100,
  tolerance_arcsec: 0.2,
  frequency_error_percent: 10.0,
  azimuth: SampleAxis {
    ..example.azimuth,
    modes: [
      SampleMode { frequency_hz: 2.4, damping_ratio: 0.005, coupling: 0.7 },
      SampleMode { frequency_hz: 4.9, damping_ratio: 0.001, coupling: 0.2 },
    ],
  },
  elevation: SampleAxis {
    ..example.elevation,
    counts_per_turn: 1 << 24,
    modes: [
      SampleMode { frequency_hz: 3.3, damping_ratio: 0.01, coupling: 0.6 },
      SampleMode { frequency_hz: 5.6, damping_ratio: 0.002, coupling: 0.25 },
    ],
  },
  pointings: [Star { azimuth_deg: 196.4, elevation_deg: 50.9 }],
}

const coarse_elevation = Telescope {
  ..example,
  tick_hz: 50,
  frequency_error_percent: 10.0,
  azimuth: SampleAxis {
    ..example.azimuth,
    modes: [
      SampleMode { frequency_hz: 2.3, damping_ratio: 0.002, coupling: 0.7 },
      SampleMode { frequency_hz: 7.0, damping_ratio: 0.005, coupling: 0.2 },
    ],
  },
  elevation: SampleAxis {
    ..example.elevation,
    counts_per_turn: 1 << 24,
    modes: [
      SampleMode { frequency_hz: 4.2, damping_ratio: 0.01, coupling: 0.6 },
      SampleMode { frequency_hz: 7.0, damping_ratio: 0.002, coupling: 0.25 },
    ],
  },
  pointings: [Star { azimuth_deg: 180.0, elevation_deg: 57.8 }],
}

test "the best shaper is the one that's soonest ready across the whole band" with scenarios {
  (telescope, table_text) = each(
    (
      slow_azimuth_mode,
      """
        move  pointing   azimuth    turn  elevation  shaper  command s  ready s
           1  star      180.0000  0.0000    51.9000  ZV-2       10.500   10.440
        """,
    ),
    (
      lightly_damped(error_percent: 10.0, damping: 0.002),
      """
        move  pointing   azimuth    turn  elevation  shaper  command s  ready s
           1  star      180.0000  0.0000    50.8000  ZVDD-1     11.930   11.860
        """,
    ),
    (
      ringing_second_modes,
      """
        move  pointing   azimuth      turn  elevation  shaper  command s  ready s
           1  star      196.4000  +16.4000    50.9000  EI-2       11.770   11.680
        """,
    ),
    (
      coarse_elevation,
      """
        move  pointing   azimuth    turn  elevation  shaper  command s  ready s
           1  star      180.0000  0.0000    57.8000  ZVD-2       4.760    7.000
        """,
    ),
  )

  expect_printed("plan in.json", telescope, table_text)
}

// README.md gives this move, which goes 18% over the tolerance between ticks.
test "a slow controller's move is judged only at its ticks" with scenarios {
  telescope = Telescope {
    ..example,
    tick_hz: 20,
    pointings: [Star { azimuth_deg: 181.78, elevation_deg: 61.27 }],
  }

  table_text = """
    move  pointing   azimuth     turn  elevation  shaper  command s  ready s
       1  star      181.7800  +1.7800    61.2700  EI-1        3.600    3.700
    """

  expect_printed("plan in.json", telescope, table_text)
}

// Watching an exposure to its close.

test "plan names no shaper whose ringing comes back during the exposure" with scenarios {
  telescope = Telescope {
    ..close_modes,
    pointings: [
      Star { name: "dither", azimuth_deg: 180.007, elevation_deg: 60.0, exposure_s: 30.0 },
    ],
  }

  table_text = """
    move  pointing   azimuth     turn  elevation  shaper  command s  ready s
       1  dither    180.0070  +0.0070    60.0000  ZV-2        0.835    0.790
                                                  none        0.360        -  not ready: 9.310 arcsec left
                                                  ZV-1        0.600        -  not ready: 0.189 arcsec left
                                                  ZVD-1       0.835        -  not ready: 0.155 arcsec left
                                                  EI-1        0.835        -  not ready: 0.155 arcsec left
                                                  ZVDD-1      1.075        -  not ready: 0.155 arcsec left
                                                  ZVD-2       1.305    1.230
                                                  EI-2        1.305    1.230
                                                  ZVDD-2      1.785    1.655
    """

  expect_printed("plan in.json --all", telescope, table_text)
}

// Under ZVD-1, the image first strays 6.965 s after it's ready.
test "plan watches each pointing's own exposure, up to and including its close" with scenarios {
  telescope = Telescope {
    ..close_modes,
    pointings: [
      Star { name: "none", azimuth_deg: 180.007, elevation_deg: 60.0, exposure_s: 0.0 },
      Star { name: "short", azimuth_deg: 180.0, elevation_deg: 60.0, exposure_s: 6.96 },
      Star { name: "long", azimuth_deg: 180.007, elevation_deg: 60.0, exposure_s: 6.965 },
      Star { name: "up", azimuth_deg: 180.0, elevation_deg: 60.0, exposure_s: 6.961 },
    ],
  }

  table_text = """
    move  pointing   azimuth     turn  elevation  shaper  command s  ready s
       1  none      180.0070  +0.0070    60.0000  ZVD-1       0.835    0.790
       2  short     180.0000  -0.0070    60.0000  ZVD-1       0.835    0.790
       3  long      180.0070  +0.0070    60.0000  ZV-2        0.835    0.790
       4  up        180.0000  -0.0070    60.0000  ZV-2        0.835    0.790
    """

  expect_printed("plan in.json", telescope, table_text)
}

// Weights in the controller's steps.

test "plan chooses the best shaper by its steps" with scenarios {
  telescope = Telescope {
    ..example,
    tick_hz: 200,
    weight_steps: 32,
    frequency_error_percent: 0.0,
    azimuth: SampleAxis {
      ..example.azimuth,
      modes: [SampleMode { frequency_hz: 2.1, damping_ratio: 0.025, coupling: 0.7 }],
    },
    elevation: SampleAxis {
      ..example.elevation,
      modes: [SampleMode { frequency_hz: 3.3, damping_ratio: 0.015, coupling: 0.6 }],
    },
    pointings: [
      Star { name: "Altair", azimuth_deg: 204.6, elevation_deg: 58.1 },
      Star { name: "nod", azimuth_deg: 204.61, elevation_deg: 58.1 },
    ],
  }

  table_text = """
    move  pointing   azimuth      turn  elevation  shaper  command s  ready s
       1  Altair    204.6000  +24.6000    58.1000  ZVD-1      14.965   16.215
                                                   none       14.490   28.275
                                                   ZV-1       14.730   17.290
                                                   EI-1       14.965   16.215
                                                   ZVDD-1     15.205   16.245
       2  nod       204.6100   +0.0100    58.1000  ZVD-1       0.870    3.185
                                                   none        0.395   15.460
                                                   ZV-1        0.635    4.475
                                                   EI-1        0.870    3.185
                                                   ZVDD-1      1.110    3.425
    """

  expect_printed("plan in.json --all", telescope, table_text)
}

// ZVDD-1's last copy would be 0.21 of a step, at 107 ticks. The one before it is at 71.
const heavily_damped = Telescope {
  ..example,
  tick_hz: 100,
  frequency_error_percent: 0.0,
  azimuth: SampleAxis {
    ..example.azimuth,
    modes: [SampleMode { frequency_hz: 1.5, damping_ratio: 0.35, coupling: 1.0 }],
  },
  elevation: SampleAxis { ..example.elevation, modes: [] },
  pointings: [Star { name: "nod", azimuth_deg: 180.05, elevation_deg: 60.0 }],
}

test "a command's end doesn't wait for a copy that's dropped" with scenarios {
  table_text = """
    move  pointing   azimuth     turn  elevation  shaper  command s  ready s
       1  nod       180.0500  +0.0500    60.0000  ZV-1        0.990    1.540
                                                  none        0.630    2.480
                                                  ZVD-1       1.340    1.590
                                                  EI-1        1.340    1.590
                                                  ZVDD-1      1.340    2.120
    """

  expect_printed("plan in.json --all", Telescope { ..heavily_damped, weight_steps: 16 }, table_text)
}

// The wait is 3000 ticks, and a period is 67.
test "nor does the deadline" with scenarios {
  (weight_steps, last_delay) = each((none, 107), (some(16), 71))
  with_file(Telescope { ..heavily_damped, weight_steps }, () => {
    expect run_trace("1 --shaper none").last()?.tick == 63 + last_delay + 3000 + 67
  })
}
