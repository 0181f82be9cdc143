// These tests run the real main on a simulated machine.
import csv
import server/scenarios { CommandResult, run_command }
import ./model { Row }
import ./samples {
  SampleAxis, SampleMode, Star, Telescope, close_modes, crawling, example, far, here, low, near,
  nods, small,
}

// Runs the scene on a machine that has this telescope as in.json.
fn with_file(telescope: Telescope, scene: fn()) {
  scenarios.run(main, autostart: false, files: [("in.json", telescope.text())], scene)
}

fn with_no_file(scene: fn()) { scenarios.run(main, autostart: false, scene) }

// Checks all that a command prints for this telescope, and its exit code.
fn expect_printed(command: Str, telescope: Telescope, lines: Str, exit_code: Int = 0) {
  with_file(telescope, () => {
    expect run_command(command) == CommandResult { exit_code, stdout: "{lines}\n" }
  })
}

fn refusal(message: Str) -> CommandResult {
  CommandResult { exit_code: 2, stderr: "slew: {message}\n" }
}

test "plan prints a row for each move, from a file or from standard input" with scenarios {
  telescope = Telescope {
    ..small,
    pointings: [near, Star { name: "across", azimuth_deg: 280.0, elevation_deg: 48.0 }],
  }

  table_text = """
    move  pointing   azimuth       turn  elevation  shaper  command s  ready s
       1  near      250.0000   -10.0000    48.0000  ZVD-1       2.660    2.550
       2  across    -80.0000  -330.0000    48.0000  EI-1       19.160   19.060  long way, for the cables
    """

  with_file(telescope, () => {
    expect run_command("plan in.json") == CommandResult { stdout: table_text + "\n" }
    expect run_command("plan -", input: telescope.text())
      == CommandResult { stdout: table_text + "\n" }
  })
}

test "--all lists the shapers that lost" with scenarios {
  table_text = """
    move  pointing   azimuth      turn  elevation  shaper  command s  ready s
       1  near      250.0000  -10.0000    48.0000  ZVD-1       2.660    2.550
                                                   none        2.180        -  not ready: 7.454 arcsec left
                                                   ZV-1        2.420    9.140
                                                   EI-1        2.660    2.560
                                                   ZVDD-1      2.890    3.980
    """

  expect_printed("plan in.json --all", Telescope { ..small, pointings: [near] }, table_text)
}

test "a move that's out of reach or never ready makes the exit code 1" with scenarios {
  with_no_file(() => {
    too_low = Telescope { ..small, pointings: [Star { ..near, name: "low", elevation_deg: 5.0 }] }
    blocked = run_command("plan -", input: too_low.text())
    expect blocked.exit_code == 1 and blocked.stdout.contains("past the elevation limits")

    strict = Telescope { ..small, tolerance_arcsec: 0.001, pointings: [near] }
    shaky = run_command("plan -", input: strict.text())
    expect shaky.exit_code == 1 and shaky.stdout.contains("not ready: ")
  })
}

test "one such move is enough, and the others are still shown" with scenarios {
  telescope = Telescope {
    ..small,
    tolerance_arcsec: 0.001,
    azimuth: SampleAxis { ..small.azimuth, min_deg: 0.0 },
    pointings: [
      Star { name: "behind", azimuth_deg: 300.0, elevation_deg: 45.0 },
      here,
      Star { name: "long", azimuth_deg: 10.0, elevation_deg: 45.0 },
    ],
  }

  table_text = """
    move  pointing   azimuth       turn  elevation  shaper  command s  ready s
       1  behind           -          -          -  -               -        -  past the azimuth limits
       2  here      260.0000     0.0000    45.0000  none        0.000    0.000
       3  long       10.0000  -250.0000    45.0000  EI-1       15.160        -  long way, for the cables; not ready
    """

  with_file(telescope, () => {
    listed = run_command("plan in.json")
    expect listed.exit_code == 1 and listed.stdout.starts_with(table_text)
  })
}

test "a move is ready if its best shaper is, though the others aren't" with scenarios {
  with_file(Telescope { ..small, max_settle_s: 0.0, pointings: [near] }, () => {
    listed = run_command("plan in.json --all")
    expect listed.exit_code == 0 and listed.stdout.count("not ready") == 3
  })
}

test "--all lists the shapers that tied too" with scenarios {
  with_file(Telescope { ..small, pointings: [here] }, () => {
    expect run_command("plan in.json --all").stdout.count(" 0.000    0.000\n") == 5
  })
}

test "bad input is explained, with exit code 2" with scenarios {
  telescope = Telescope {
    ..small,
    azimuth: SampleAxis { ..small.azimuth, start_deg: 300.0 },
    pointings: [far],
  }

  with_file(telescope, () => {
    expect run_command("plan in.json")
      == refusal("azimuth.start_deg: must be from min_deg to max_deg")
    expect run_command("plan gone") == refusal(`"gone": no such file or folder`)
    expect run_command("plan -", input: Telescope { ..crawling, pointings: [far] }.text())
      == refusal("move 1 needs more than 5,000,000 ticks to simulate")
    expect run_command("plan").exit_code == 2
  })
}

fn lightly_damped(error_percent: F64, damping: F64) -> Telescope {
  Telescope {
    ..example,
    tick_hz: 100,
    tolerance_arcsec: 0.05,
    frequency_error_percent: error_percent,
    azimuth: SampleAxis {
      ..example.azimuth,
      counts_per_turn: 1 << 26,
      modes: [SampleMode { frequency_hz: 1.9, damping_ratio: 0.01, coupling: 0.7 }],
    },
    elevation: SampleAxis {
      ..example.elevation,
      modes: [SampleMode { frequency_hz: 2.8, damping_ratio: damping, coupling: 0.6 }],
    },
    pointings: [Star { azimuth_deg: 180.0, elevation_deg: 50.8 }],
  }
}

test "every command refuses damping under 0.001 with a frequency error" with scenarios {
  with_file(lightly_damped(error_percent: 10.0, damping: 0.0009), () => {
    for command in ["plan in.json", "night in.json", "shapers in.json", "trace in.json 1"] {
      expect run_command(command) == refusal(
        "elevation.modes[0].damping_ratio: must be at least 0.001, unless frequency_error_percent is 0"
      )
    }
  })
}

// Two pointings, of which the second is exposed for this many seconds.
fn second_exposed_for(seconds: F64) -> Telescope {
  Telescope { ..small, pointings: [near, Star { ..here, name: "back", exposure_s: seconds }] }
}

test "every command refuses an exposure that's negative or too long" with scenarios {
  (seconds, reason) = each((-1.0, "can't be negative"), (50_001.0, "is more than 5,000,000 ticks"))
  with_file(second_exposed_for(seconds), () => {
    for command in ["plan in.json", "night in.json", "shapers in.json", "trace in.json 1"] {
      expect run_command(command) == refusal("pointings[1].exposure_s: {reason}")
    }
  })
}

test "an exposure changes no list of shapers, and no other move's trace" with scenarios {
  with_no_file(() => {
    for command in ["shapers -", "trace - 1"] {
      unexposed = run_command(command, input: second_exposed_for(0.0).text())
      expect unexposed.exit_code == 0
      expect run_command(command, input: second_exposed_for(50_000.0).text()) == unexposed
    }
  })
}

// Move 2 is watched to 13.4 s anyway, and its deadline is at 12.89 s.
test "an exposure that's over by the slew's last tick changes no plan or trace" with scenarios {
  with_no_file(() => {
    for command in ["plan - --all", "trace - 2"] {
      unexposed = run_command(command, input: second_exposed_for(0.0).text())
      expect unexposed.exit_code == 0
      expect run_command(command, input: second_exposed_for(0.51).text()) == unexposed
    }
  })
}

test "with no frequency error, an undamped mode is planned" with scenarios {
  telescope = lightly_damped(error_percent: 0.0, damping: 0.0)
  table_text = """
    move  pointing   azimuth    turn  elevation  shaper  command s  ready s
       1  star      180.0000  0.0000    50.8000  ZVD-1      11.750   11.700
    """

  expect_printed("plan in.json", telescope, table_text)
}

// On each of the next telescopes, a quicker shaper is steady at most frequencies in the band, but
// not at all of them.
const slow_azimuth_mode = Telescope {
  ..example,
  tick_hz: 50,
  tolerance_arcsec: 0.2,
  frequency_error_percent: 10.0,
  max_settle_s: 20.0,
  azimuth: SampleAxis {
    ..example.azimuth,
    modes: [
      SampleMode { frequency_hz: 1.4, damping_ratio: 0.005, coupling: 0.7 },
      SampleMode { frequency_hz: 4.5, damping_ratio: 0.005, coupling: 0.2 },
    ],
  },
  elevation: SampleAxis {
    ..example.elevation,
    counts_per_turn: 1 << 26,
    modes: [
      SampleMode { frequency_hz: 3.8, damping_ratio: 0.001, coupling: 0.6 },
      SampleMode { frequency_hz: 6.2, damping_ratio: 0.005, coupling: 0.25 },
    ],
  },
  pointings: [Star { azimuth_deg: 180.0, elevation_deg: 51.9 }],
}

const ringing_second_modes = Telescope {
  ..example,
  tick_hz: 100,
  tolerance_arcsec: 0.2,
  frequency_error_percent: 10.0,
  azimuth: SampleAxis {
    ..example.azimuth,
    modes: [
      SampleMode { frequency_hz: 2.4, damping_ratio: 0.005, coupling: 0.7 },
      SampleMode { frequency_hz: 4.9, damping_ratio: 0.001, coupling: 0.2 },
    ],
  },
  elevation: SampleAxis {
    ..example.elevation,
    counts_per_turn: 1 << 24,
    modes: [
      SampleMode { frequency_hz: 3.3, damping_ratio: 0.01, coupling: 0.6 },
      SampleMode { frequency_hz: 5.6, damping_ratio: 0.002, coupling: 0.25 },
    ],
  },
  pointings: [Star { azimuth_deg: 196.4, elevation_deg: 50.9 }],
}

const coarse_elevation = Telescope {
  ..example,
  tick_hz: 50,
  frequency_error_percent: 10.0,
  azimuth: SampleAxis {
    ..example.azimuth,
    modes: [
      SampleMode { frequency_hz: 2.3, damping_ratio: 0.002, coupling: 0.7 },
      SampleMode { frequency_hz: 7.0, damping_ratio: 0.005, coupling: 0.2 },
    ],
  },
  elevation: SampleAxis {
    ..example.elevation,
    counts_per_turn: 1 << 24,
    modes: [
      SampleMode { frequency_hz: 4.2, damping_ratio: 0.01, coupling: 0.6 },
      SampleMode { frequency_hz: 7.0, damping_ratio: 0.002, coupling: 0.25 },
    ],
  },
  pointings: [Star { azimuth_deg: 180.0, elevation_deg: 57.8 }],
}

test "the best shaper is the one that's soonest ready across the whole band" with scenarios {
  (telescope, table_text) = each(
    (
      slow_azimuth_mode,
      """
        move  pointing   azimuth    turn  elevation  shaper  command s  ready s
           1  star      180.0000  0.0000    51.9000  ZV-2       10.500   10.440
        """,
    ),
    (
      lightly_damped(error_percent: 10.0, damping: 0.002),
      """
        move  pointing   azimuth    turn  elevation  shaper  command s  ready s
           1  star      180.0000  0.0000    50.8000  ZVDD-1     11.930   11.860
        """,
    ),
    (
      ringing_second_modes,
      """
        move  pointing   azimuth      turn  elevation  shaper  command s  ready s
           1  star      196.4000  +16.4000    50.9000  EI-2       11.770   11.680
        """,
    ),
    (
      coarse_elevation,
      """
        move  pointing   azimuth    turn  elevation  shaper  command s  ready s
           1  star      180.0000  0.0000    57.8000  ZVD-2       4.760    7.000
        """,
    ),
  )

  expect_printed("plan in.json", telescope, table_text)
}

test "the example's dither and its long way round are planned at 100 Hz" with scenarios {
  set_time_limit(120s)
  telescope = Telescope {
    ..example,
    tick_hz: 100,
    azimuth: SampleAxis { ..example.azimuth, start_deg: 251.29 },
    elevation: SampleAxis { ..example.elevation, start_deg: 39.7 },
    pointings: [
      Star { name: "dither", azimuth_deg: 251.3, elevation_deg: 39.7 },
      Star { name: "Vega", azimuth_deg: 288.9, elevation_deg: 61.4 },
    ],
  }

  table_text = """
    move  pointing   azimuth       turn  elevation  shaper  command s  ready s
       1  dither    251.3000    +0.0100    39.7000  EI-1        0.860    0.920
       2  Vega      -71.1000  -322.4000    61.4000  EI-1      163.870  163.820  long way, for the cables
    """

  expect_printed("plan in.json", telescope, table_text)
}

// README.md gives this move, which goes 18% over the tolerance between ticks.
test "a slow controller's move is judged only at its ticks" with scenarios {
  telescope = Telescope {
    ..example,
    tick_hz: 20,
    pointings: [Star { azimuth_deg: 181.78, elevation_deg: 61.27 }],
  }

  table_text = """
    move  pointing   azimuth     turn  elevation  shaper  command s  ready s
       1  star      181.7800  +1.7800    61.2700  EI-1        3.600    3.700
    """

  expect_printed("plan in.json", telescope, table_text)
}

// ZV's first weight is 1 / (1 + exp(-ζπ / √(1 - ζ²))), and its delay is half a period.
test "shapers lists each axis's delays and weights" with scenarios {
  first_rows = """
    shaper  axis       delay ticks    weight
    none    azimuth              0  1.000000
    none    elevation            0  1.000000
    ZV-1    azimuth              0  0.515706
    ZV-1    azimuth             24  0.484294
    ZV-1    elevation            0  0.523555
    ZV-1    elevation           15  0.476445
    """

  with_file(small, () => {
    listed = run_command("shapers in.json")
    expect listed.exit_code == 0 and listed.stdout.starts_with(first_rows)
    expect listed.stdout.lines().size == 1 + 2 * (1 + 2 + 3 + 3 + 4)
  })
}

fn traced_rows(arguments: Str) -> List<Row> {
  csv.decode<Row>(run_command("trace in.json {arguments}").stdout, ',')
}

test "a trace goes the long way, ends on its counts, and is ready when plan says" with scenarios {
  telescope = Telescope {
    ..small,
    pointings: [near, Star { name: "across", azimuth_deg: 280.0, elevation_deg: 50.0 }],
  }

  with_file(telescope, () => {
    rows = traced_rows("2")
    expect rows[0].azimuth_count == 250 * 3600 and rows[0].elevation_count == 48 * 3600
    expect rows.all(row => -80 * 3600 <= row.azimuth_count <= 250 * 3600)
    expect rows[1916..].all(
      row => (row.azimuth_count, row.elevation_count) == (-80 * 3600, 50 * 3600)
    )

    expect run_command("plan in.json").stdout.contains("19.160   19.060")
    expect rows.last_where(row => row.error_arcsec > 2.0)?.tick == 1905
  })
}

test "--shaper traces one that lost" with scenarios {
  with_file(Telescope { ..small, pointings: [near] }, () => {
    expect traced_rows("1 --shaper zv-1").last_where(row => row.error_arcsec > 2.0)?.tick == 913
  })
}

test "a trace of something that isn't there is refused" with scenarios {
  command = each("trace in.json", "trace --night in.json")
  with_file(Telescope { ..small, pointings: [near, low] }, () => {
    for number in [0, 3, Int.min_value()] {
      expect run_command("{command} {number}")
        == refusal("there's no move {number}: the file has 2 pointings")
    }

    expect run_command("{command} 2") == refusal("move 2 is past the elevation limits")
    expect run_command("{command} 1 --shaper ZV-2")
      == refusal("there's no shaper ZV-2: choose from none, ZV-1, ZVD-1, EI-1, ZVDD-1")
  })
}

test "a trace names the azimuth's limits, or a move that's too long" with scenarios {
  command = each("trace in.json", "trace --night in.json")
  telescope = Telescope {
    ..crawling,
    azimuth: SampleAxis { ..crawling.azimuth, min_deg: 0.0 },
    pointings: [Star { name: "behind", azimuth_deg: 300.0, elevation_deg: 45.0 }, far],
  }

  with_file(telescope, () => {
    expect run_command("{command} 1") == refusal("move 1 is past the azimuth limits")
    expect run_command("{command} 2")
      == refusal("move 2 needs more than 5,000,000 ticks to simulate")
  })
}

test "plan names no shaper whose ringing comes back during the exposure" with scenarios {
  telescope = Telescope {
    ..close_modes,
    pointings: [
      Star { name: "dither", azimuth_deg: 180.007, elevation_deg: 60.0, exposure_s: 30.0 },
    ],
  }

  table_text = """
    move  pointing   azimuth     turn  elevation  shaper  command s  ready s
       1  dither    180.0070  +0.0070    60.0000  ZV-2        0.835    0.790
                                                  none        0.360        -  not ready: 9.310 arcsec left
                                                  ZV-1        0.600        -  not ready: 0.189 arcsec left
                                                  ZVD-1       0.835        -  not ready: 0.155 arcsec left
                                                  EI-1        0.835        -  not ready: 0.155 arcsec left
                                                  ZVDD-1      1.075        -  not ready: 0.155 arcsec left
                                                  ZVD-2       1.305    1.230
                                                  EI-2        1.305    1.230
                                                  ZVDD-2      1.785    1.655
    """

  expect_printed("plan in.json --all", telescope, table_text)
}

// Under ZVD-1, the image first strays 6.965 s after it's ready.
test "plan watches each pointing's own exposure, up to and including its close" with scenarios {
  telescope = Telescope {
    ..close_modes,
    pointings: [
      Star { name: "none", azimuth_deg: 180.007, elevation_deg: 60.0, exposure_s: 0.0 },
      Star { name: "short", azimuth_deg: 180.0, elevation_deg: 60.0, exposure_s: 6.96 },
      Star { name: "long", azimuth_deg: 180.007, elevation_deg: 60.0, exposure_s: 6.965 },
      Star { name: "up", azimuth_deg: 180.0, elevation_deg: 60.0, exposure_s: 6.961 },
    ],
  }

  table_text = """
    move  pointing   azimuth     turn  elevation  shaper  command s  ready s
       1  none      180.0070  +0.0070    60.0000  ZVD-1       0.835    0.790
       2  short     180.0000  -0.0070    60.0000  ZVD-1       0.835    0.790
       3  long      180.0070  +0.0070    60.0000  ZV-2        0.835    0.790
       4  up        180.0000  -0.0070    60.0000  ZV-2        0.835    0.790
    """

  expect_printed("plan in.json", telescope, table_text)
}

// A telescope whose traces are short enough to write out. A count is one arcsecond.
const ten_hertz = Telescope {
  ..example,
  tick_hz: 10,
  tolerance_arcsec: 10.0,
  frequency_error_percent: 0.0,
  max_settle_s: 0.0,
  azimuth: SampleAxis {
    ..example.azimuth,
    counts_per_turn: 1_296_000,
    ramp_s: 0.0,
    modes: [SampleMode { frequency_hz: 1.0, damping_ratio: 0.05, coupling: 0.7 }],
  },
  elevation: SampleAxis { ..example.elevation, counts_per_turn: 1_296_000, modes: [] },
}

// It's ready at tick 6, and its exposure is 25 ticks.
test "a trace runs to the exposure's close" with scenarios {
  telescope = Telescope {
    ..ten_hertz,
    pointings: [Star { name: "B", azimuth_deg: 180.02, elevation_deg: 60.0, exposure_s: 2.41 }],
  }

  rows = """
    tick,azimuth_count,elevation_count,error_arcsec
    0,648000,216000,72.000000
    1,648019,216000,65.059244
    2,648039,216000,52.554287
    3,648039,216000,39.659672
    4,648039,216000,25.084815
    5,648039,216000,14.327862
    6,648055,216000,5.293841
    7,648072,216000,0.195913
    8,648072,216000,0.103945
    9,648072,216000,0.020904
    10,648072,216000,0.130411
    11,648072,216000,0.184969
    12,648072,216000,0.167727
    13,648072,216000,0.089439
    14,648072,216000,0.017192
    15,648072,216000,0.110965
    16,648072,216000,0.157946
    17,648072,216000,0.143593
    18,648072,216000,0.076953
    19,648072,216000,0.014118
    20,648072,216000,0.094416
    21,648072,216000,0.134869
    22,648072,216000,0.122929
    23,648072,216000,0.066206
    24,648072,216000,0.011573
    25,648072,216000,0.080331
    26,648072,216000,0.115162
    27,648072,216000,0.105237
    28,648072,216000,0.056956
    29,648072,216000,0.009470
    30,648072,216000,0.068346
    31,648072,216000,0.098333
    """

  expect_printed("trace in.json 1", telescope, rows)
}

test "plan refuses a move that's too long with its exposure, and so does its trace" with scenarios {
  telescope = Telescope {
    ..example,
    pointings: [
      Star { name: "dither", azimuth_deg: 180.01, elevation_deg: 60.0, exposure_s: 1.0 },
      Star { name: "deep", azimuth_deg: 180.0, elevation_deg: 60.0, exposure_s: 4990.0 },
    ],
  }

  with_file(telescope, () => {
    for command in ["plan in.json", "trace in.json 2", "trace in.json 2 --shaper none"] {
      expect run_command(command) == refusal("move 2 needs more than 5,000,000 ticks to simulate")
    }

    expect run_command("trace in.json 1 --shaper none").exit_code == 0
  })
}

// The 99 moves before Vega would take minutes to simulate, which is far past the test's time limit.
test "plan refuses at once, however late in the list a move is too long" with scenarios {
  three = [
    Star { name: "Altair", azimuth_deg: 204.6, elevation_deg: 58.1, exposure_s: 30.0 },
    Star { name: "Altair dither", azimuth_deg: 204.61, elevation_deg: 58.1, exposure_s: 30.0 },
    Star { name: "Rasalhague", azimuth_deg: 251.3, elevation_deg: 39.7, exposure_s: 60.0 },
  ]

  last = each(
    Star { name: "Vega", azimuth_deg: 288.9, elevation_deg: 61.4, exposure_s: 10.0 },
    Star { name: "deep", azimuth_deg: 251.3, elevation_deg: 39.7, exposure_s: 490.0 },
  )

  telescope = Telescope {
    ..example,
    tick_hz: 10_000,
    azimuth: SampleAxis { ..example.azimuth, max_speed_deg_s: 0.5 },
    pointings: List.filled_by(100, at => if at < 99 { three[at % 3] } else { last }),
  }

  with_file(telescope, () => {
    expect run_command("plan in.json")
      == refusal("move 100 needs more than 5,000,000 ticks to simulate")
  })
}

test "an angle that shows as zero has no sign" with scenarios {
  telescope = Telescope {
    ..example,
    tick_hz: 100,
    frequency_error_percent: 0.0,
    azimuth: SampleAxis { ..example.azimuth, start_deg: 0.0 },
    elevation: SampleAxis { ..example.elevation, min_deg: -5.0, start_deg: 0.0 },
    pointings: [
      Star { name: "a", azimuth_deg: -0.00001, elevation_deg: -0.00001 },
      Star { name: "b", azimuth_deg: 0.0, elevation_deg: 0.0 },
      Star { name: "c", azimuth_deg: -0.00006, elevation_deg: -0.00006 },
      Star { name: "d", azimuth_deg: 359.99996, elevation_deg: 0.0 },
      Star { name: "e", azimuth_deg: 0.00004, elevation_deg: 0.0 },
    ],
  }

  table_text = """
    move  pointing  azimuth     turn  elevation  shaper  command s  ready s
       1  a          0.0000   0.0000     0.0000  none        0.200    0.000
       2  b          0.0000   0.0000     0.0000  none        0.200    0.000
       3  c         -0.0001  -0.0001    -0.0001  ZV-1        0.440    0.240
       4  d          0.0000   0.0000     0.0000  none        0.210    0.140
       5  e          0.0000  +0.0001     0.0000  ZV-1        0.440    0.260
    """

  expect_printed("plan in.json", telescope, table_text)
}

test "night shows the best shaper's times, and what each shaper saves" with scenarios {
  telescope = Telescope {
    ..example,
    tick_hz: 100,
    frequency_error_percent: 0.0,
    pointings: [
      Star { name: "Altair", azimuth_deg: 204.6, elevation_deg: 58.1, exposure_s: 30.0 },
      Star { name: "nod", azimuth_deg: 204.61, elevation_deg: 58.1, exposure_s: 1.0 },
      Star { name: "back", azimuth_deg: 204.6, elevation_deg: 58.1, exposure_s: 1.0 },
      Star { name: "nod", azimuth_deg: 204.61, elevation_deg: 58.1, exposure_s: 0.254 },
      Star { name: "Vega", azimuth_deg: 288.9, elevation_deg: 61.4, exposure_s: 60.0 },
    ],
  }

  tables = """
    move  pointing  start s   open s  close s
       1  Altair      0.000   14.890   44.890
       2  nod        44.890   45.680   46.680
       3  back       46.680   47.470   48.470
       4  nod        48.470   49.260   49.520
       5  Vega       49.520  189.970  249.970

    shaper  missed  night s  saved s
    ZVD-1        0  249.970   89.350
    none         0  339.320    0.000
    ZV-1         0  259.510   79.810
    EI-1         0  249.970   89.350
    ZVDD-1       0  263.700   75.620
    ZV-2         0  253.360   85.960
    ZVD-2        0  250.700   88.620
    EI-2         0  250.700   88.620
    ZVDD-2       0  255.070   84.250
    """

  expect_printed("night in.json", telescope, tables)
}

test "a slow controller gives an exposure all the time that it asks for" with scenarios {
  telescope = Telescope {
    ..example,
    tick_hz: 20,
    frequency_error_percent: 0.0,
    pointings: nods([0.12, 0.02, 0.1, 0.0]),
  }

  tables = """
    move  pointing  start s  open s  close s
       1  a           0.000   0.800    0.950
       2  b           0.950   1.750    1.800
       3  c           1.850   2.700    2.800
       4  d           2.800   3.600    3.600

    shaper  missed  night s  saved s
    ZVD-1        0    3.700   72.800
    none         0   76.500    0.000
    ZV-1         0   38.150   38.350
    EI-1         0    3.700   72.800
    ZVDD-1       0   40.050   36.450
    ZV-2         0   35.000   41.500
    ZVD-2        0    4.450   72.050
    EI-2         0    4.450   72.050
    ZVDD-2       0   31.400   45.100
    """

  expect_printed("night in.json", telescope, tables)
}

// As floats, 0.07, 0.55 and 1.1 times 100 each come to a little over a whole number.
test "an exposure gets another tick for its ninth decimal, but not for its tenth" with scenarios {
  telescope = Telescope {
    ..example,
    tick_hz: 100,
    frequency_error_percent: 0.0,
    pointings: nods([0.07, 0.55, 1.1, 0.070000001, 0.0700000001]),
  }

  tables = """
    move  pointing  start s  open s  close s
       1  a           0.000   0.790    0.860
       2  b           0.880   1.670    2.220
       3  c           2.220   3.010    4.110
       4  d           4.110   4.890    4.970
       5  e           4.990   5.780    5.850

    shaper  missed  night s  saved s
    ZVD-1        0    5.870   92.350
    none         0   98.220    0.000
    ZV-1         0   19.580   78.640
    EI-1         0    5.870   92.350
    ZVDD-1       0   21.900   76.320
    ZV-2         0   11.220   87.000
    ZVD-2        0    6.710   91.510
    EI-2         0    6.710   91.510
    ZVDD-2       0   16.780   81.440
    """

  expect_printed("night in.json", telescope, tables)
}

test "ringing carries over at every frequency in the band" with scenarios {
  telescope = Telescope {
    ..example,
    tick_hz: 50,
    tolerance_arcsec: 0.3,
    frequency_error_percent: 10.0,
    max_settle_s: 20.0,
    azimuth: SampleAxis {
      ..example.azimuth,
      modes: [SampleMode { frequency_hz: 2.3, damping_ratio: 0.05, coupling: 0.7 }],
    },
    elevation: SampleAxis {
      ..example.elevation,
      modes: [SampleMode { frequency_hz: 3.4, damping_ratio: 0.04, coupling: 0.6 }],
    },
    pointings: [
      Star { name: "B", azimuth_deg: 180.05, elevation_deg: 60.0, exposure_s: 0.6 },
      Star { name: "A", azimuth_deg: 180.0, elevation_deg: 60.0, exposure_s: 0.6 },
      Star { name: "C", azimuth_deg: 180.05, elevation_deg: 60.05, exposure_s: 0.6 },
    ],
  }

  tables = """
    move  pointing  start s  open s  close s
       1  B           0.000   1.020    1.620
       2  A           1.620   2.840    3.440
       3  C           3.440   4.580    5.180

    shaper  missed  night s  saved s
    EI-1         0    5.180   20.140
    none         0   25.320    0.000
    ZV-1         0   16.260    9.060
    ZVD-1        0    7.840   17.480
    ZVDD-1       0    5.340   19.980
    """

  expect_printed("night in.json", telescope, tables)
}

// A telescope whose unshaped moves ring for longer than it waits.
const impatient = Telescope {
  ..example,
  tick_hz: 30,
  tolerance_arcsec: 0.5,
  frequency_error_percent: 0.0,
  max_settle_s: 3.0,
  azimuth: SampleAxis {
    ..example.azimuth,
    modes: [SampleMode { frequency_hz: 1.5, damping_ratio: 0.02, coupling: 0.7 }],
  },
  elevation: SampleAxis { ..example.elevation, modes: [] },
}

const m31 = Star { name: "M31", azimuth_deg: 183.0, elevation_deg: 61.0, exposure_s: 20.0 }

test "a night that misses less beats one that ends sooner" with scenarios {
  telescope = Telescope {
    ..impatient,
    pointings: [
      m31,
      Star { name: "M33", azimuth_deg: 185.0, elevation_deg: 58.0, exposure_s: 20.0 },
    ],
  }

  tables = """
    move  pointing  start s  open s  close s
       1  M31         0.000   3.867   23.867
       2  M33        23.867  28.967   48.967

    shaper  missed  night s  saved s
    ZV-1         0   48.967        -
    none         2   15.734        -
    ZVD-1        0   49.300        -
    EI-1         0   49.300        -
    ZVDD-1       0   49.600        -
    """

  expect_printed("night in.json", telescope, tables)
}

test "an exposure is missed if two close modes add up after the slew's last tick" with scenarios {
  telescope = Telescope {
    ..close_modes,
    pointings: [
      Star { name: "deep field", azimuth_deg: 180.007, elevation_deg: 60.0, exposure_s: 40.0 },
    ],
  }

  tables = """
    move  pointing    start s  open s  close s
       1  deep field    0.000   0.790   40.790

    shaper  missed  night s  saved s
    ZV-2         0   40.790        -
    none         1    6.785        -
    ZV-1         1    6.785        -
    ZVD-1        1    6.785        -
    EI-1         1    6.785        -
    ZVDD-1       1    6.785        -
    ZVD-2        0   41.230        -
    EI-2         0   41.230        -
    ZVDD-2       0   41.655        -
    """

  expect_printed("night in.json", telescope, tables)
}

test "a night may have more ticks than a move can" with scenarios {
  set_time_limit(120s)
  telescope = Telescope {
    ..example,
    tolerance_arcsec: 5.0,
    frequency_error_percent: 0.0,
    azimuth: SampleAxis { ..example.azimuth, ramp_s: 0.0, modes: [] },
    elevation: SampleAxis { ..example.elevation, ramp_s: 0.0, modes: [] },
    pointings: [
      Star { name: "focus", azimuth_deg: 182.0, elevation_deg: 60.0 },
      Star { name: "stay", azimuth_deg: 182.0, elevation_deg: 60.0 },
      Star { name: "deep 1", azimuth_deg: 180.0, elevation_deg: 60.0, exposure_s: 1800.0 },
      Star { name: "deep 2", azimuth_deg: 180.0, elevation_deg: 61.0, exposure_s: 1800.0 },
      Star { name: "deep 3", azimuth_deg: 181.0, elevation_deg: 61.0, exposure_s: 1800.0 },
    ],
  }

  tables = """
    move  pointing   start s    open s   close s
       1  focus        0.000     2.776     2.776
       2  stay         2.829     2.829     2.829
       3  deep 1       2.830     5.606  1805.606
       4  deep 2    1805.606  1808.360  3608.360
       5  deep 3    3608.360  3610.307  5410.307

    shaper  missed   night s  saved s
    none         0  5410.307    0.000
    """

  expect_printed("night in.json", telescope, tables)
}

test "a night with no pointings ends at once, and the simplest shaper wins the tie" with scenarios {
  tables = """
    move  pointing  start s  open s  close s

    shaper  missed  night s  saved s
    none         0    0.000    0.000
    ZV-1         0    0.000    0.000
    ZVD-1        0    0.000    0.000
    EI-1         0    0.000    0.000
    ZVDD-1       0    0.000    0.000
    """

  expect_printed("night in.json", small, tables)
}

test "the simplest shaper wins a tie in which every exposure is missed" with scenarios {
  telescope = Telescope { ..small, tolerance_arcsec: 0.001, pointings: [near] }
  with_file(telescope, () => {
    expect not run_command("plan in.json").stdout.contains("none")
    totals =
      run_command("night in.json").stdout.lines()[4..].map(line => line.words().list().join(" "))
    expect totals == ["none", "ZV-1", "ZVD-1", "EI-1", "ZVDD-1"].map(name => "{name} 1 12.890 -")
  })
}

test "a miss or a pointing that's out of reach makes a night's exit code 1" with scenarios {
  (elevation_deg, tolerance_arcsec, remark) =
    each((5.0, 2.0, "past the elevation limits"), (48.0, 0.001, "missed"))
  star = Star { azimuth_deg: 250.0, elevation_deg }
  with_file(Telescope { ..small, tolerance_arcsec, pointings: [here, star] }, () => {
    listed = run_command("night in.json")
    expect listed.exit_code == 1 and listed.stdout.lines()[2].ends_with("-  {remark}")
  })
}

test "a night is refused if a move's deadline and exposure are too long together" with scenarios {
  with_file(second_exposed_for(49_990.0), () => {
    expect run_command("night in.json")
      == refusal("move 2 needs more than 5,000,000 ticks to simulate")
  })
}

test "--shaper shows a night that lost, with its misses and its exit code" with scenarios {
  telescope = Telescope {
    ..impatient,
    azimuth: SampleAxis { ..impatient.azimuth, min_deg: 0.0, max_deg: 300.0 },
    pointings: [
      Star { name: "M31", azimuth_deg: 183.0, elevation_deg: 61.0, exposure_s: 10.0 },
      Star { name: "low", azimuth_deg: 183.0, elevation_deg: 5.0, exposure_s: 100.0 },
      Star { name: "M31 again", azimuth_deg: 183.0, elevation_deg: 61.0, exposure_s: 10.0 },
      Star { name: "gap", azimuth_deg: 330.0, elevation_deg: 61.0, exposure_s: 100.0 },
      Star { name: "M33", azimuth_deg: 183.002, elevation_deg: 61.0, exposure_s: 2.0 },
    ],
  }

  tables = """
    move  pointing   start s  open s  close s
       1  M31          0.000       -        -  missed
       2  low              -       -        -  past the elevation limits
       3  M31 again    7.600       -        -  missed
       4  gap              -       -        -  past the azimuth limits
       5  M33         10.600       -        -  missed

    shaper  missed  night s  saved s
    none         3   14.834        -
    ZV-1         0   26.367        -
    ZVD-1        0   26.967        -
    EI-1         0   26.967        -
    ZVDD-1       0   27.534        -
    """

  expect_printed("night in.json --shaper none", telescope, tables, exit_code: 1)
}

test "night takes a shaper's name as trace does, and lists that shaper first" with scenarios {
  with_file(Telescope { ..impatient, pointings: [m31] }, () => {
    listed = run_command("night in.json --shaper ei-1")
    expect listed.exit_code == 0
    expect listed.stdout.lines()[4..].map(line => line.cut(' ').0)
      == ["EI-1", "none", "ZV-1", "ZVD-1", "ZVDD-1"]
    expect run_command("night in.json --shaper none").exit_code == 1
    expect run_command("night in.json --shaper ZV-2")
      == refusal("there's no shaper ZV-2: choose from none, ZV-1, ZVD-1, EI-1, ZVDD-1")
  })
}

test "a trace of the night runs from the move's start until the telescope is free" with scenarios {
  telescope = Telescope {
    ..ten_hertz,
    max_settle_s: 20.0,
    pointings: [
      Star { name: "B", azimuth_deg: 180.02, elevation_deg: 60.0, exposure_s: 0.3 },
      Star { name: "A", azimuth_deg: 180.0, elevation_deg: 60.0, exposure_s: 0.3 },
    ],
  }

  rows = """
    tick,azimuth_count,elevation_count,error_arcsec
    0,648072,216000,71.979096
    1,648053,216000,64.928833
    2,648033,216000,52.369318
    3,648033,216000,39.491946
    4,648033,216000,24.995376
    5,648033,216000,14.345054
    6,648017,216000,5.404806
    7,648000,216000,0.037966
    8,648000,216000,0.039648
    9,648000,216000,0.097857
    """

  expect_printed("trace in.json 2 --night", telescope, rows)
}

test "a trace of the night goes by its best shaper, though plan's is another" with scenarios {
  with_file(second_exposed_for(1.0), () => {
    expect run_command("plan in.json").stdout.lines()[1].contains("ZVD-1")
    expect run_command("night in.json").stdout.lines()[5].starts_with("EI-1")
    expect traced_rows("1 --night") == traced_rows("1 --night --shaper ei-1")
    expect traced_rows("1 --night") != traced_rows("1 --night --shaper zvd-1")
  })
}

test "a trace of the night is refused if even a later move is too long" with scenarios {
  with_file(second_exposed_for(49_990.0), () => {
    expect run_command(each("trace in.json 1 --night", "trace in.json 1 --night --shaper none"))
      == refusal("move 2 needs more than 5,000,000 ticks to simulate")
  })
}

test "a trace of the night names the first move that's too long, and not its own" with scenarios {
  telescope = Telescope { ..crawling, pointings: [far, here] }
  with_file(telescope, () => {
    expect run_command("trace in.json 2 --night")
      == refusal("move 1 needs more than 5,000,000 ticks to simulate")
    expect run_command("trace in.json 2")
      == refusal("move 2 needs more than 5,000,000 ticks to simulate")
  })
}

// The rest have weights in the controller's own steps.

test "every command refuses a weight_steps that's out of range" with scenarios {
  with_file(Telescope { ..small, weight_steps: each(0, 1_000_001), pointings: [near] }, () => {
    for command in ["plan in.json", "night in.json", "shapers in.json", "trace in.json 1"] {
      expect run_command(command) == refusal("weight_steps: must be 1 to 1000000")
    }
  })
}

test "shapers prints each weight as a fraction that isn't reduced" with scenarios {
  telescope = Telescope {
    ..example,
    weight_steps: 64,
    azimuth: SampleAxis {
      ..example.azimuth,
      modes: [SampleMode { frequency_hz: 2.1, damping_ratio: 0.02, coupling: 0.7 }],
    },
    elevation: SampleAxis {
      ..example.elevation,
      modes: [SampleMode { frequency_hz: 3.3, damping_ratio: 0.015, coupling: 0.6 }],
    },
  }

  table_text = """
    shaper  axis       delay ticks  weight
    none    azimuth              0   64/64
    none    elevation            0   64/64
    ZV-1    azimuth              0   33/64
    ZV-1    azimuth            238   31/64
    ZV-1    elevation            0   33/64
    ZV-1    elevation          152   31/64
    ZVD-1   azimuth              0   17/64
    ZVD-1   azimuth            238   32/64
    ZVD-1   azimuth            476   15/64
    ZVD-1   elevation            0   17/64
    ZVD-1   elevation          152   32/64
    ZVD-1   elevation          303   15/64
    EI-1    azimuth              0   17/64
    EI-1    azimuth            238   32/64
    EI-1    azimuth            476   15/64
    EI-1    elevation            0   17/64
    EI-1    elevation          152   32/64
    EI-1    elevation          303   15/64
    ZVDD-1  azimuth              0    9/64
    ZVDD-1  azimuth            238   25/64
    ZVDD-1  azimuth            476   23/64
    ZVDD-1  azimuth            714    7/64
    ZVDD-1  elevation            0    9/64
    ZVDD-1  elevation          152   25/64
    ZVDD-1  elevation          303   23/64
    ZVDD-1  elevation          455    7/64
    """

  expect_printed("shapers in.json", telescope, table_text)
}

// ZVDD-2 loses its copies at 273 and 987 ticks.
test "shapers lists steps that add up to one move, and no copy that has none" with scenarios {
  telescope = Telescope {
    ..example,
    weight_steps: 50,
    frequency_error_percent: 10.0,
    azimuth: SampleAxis {
      ..example.azimuth,
      modes: [
        SampleMode { frequency_hz: 2.1, damping_ratio: 0.015, coupling: 0.7 },
        SampleMode { frequency_hz: 5.6, damping_ratio: 0.2, coupling: 0.2 },
      ],
    },
    elevation: SampleAxis { ..example.elevation, modes: [] },
  }

  table_text = """
    shaper  axis       delay ticks  weight
    none    azimuth              0   50/50
    none    elevation            0   50/50
    ZV-1    azimuth              0   26/50
    ZV-1    azimuth            238   24/50
    ZV-1    elevation            0   50/50
    ZVD-1   azimuth              0   13/50
    ZVD-1   azimuth            238   25/50
    ZVD-1   azimuth            476   12/50
    ZVD-1   elevation            0   50/50
    EI-1    azimuth              0   13/50
    EI-1    azimuth            238   25/50
    EI-1    azimuth            476   12/50
    EI-1    elevation            0   50/50
    ZVDD-1  azimuth              0    7/50
    ZVDD-1  azimuth            238   19/50
    ZVDD-1  azimuth            476   18/50
    ZVDD-1  azimuth            714    6/50
    ZVDD-1  elevation            0   50/50
    ZV-2    azimuth              0   17/50
    ZV-2    azimuth             91    9/50
    ZV-2    azimuth            238   16/50
    ZV-2    azimuth            329    8/50
    ZV-2    elevation            0   50/50
    ZVD-2   azimuth              0    6/50
    ZVD-2   azimuth             91    6/50
    ZVD-2   azimuth            182    2/50
    ZVD-2   azimuth            238   11/50
    ZVD-2   azimuth            329   11/50
    ZVD-2   azimuth            420    3/50
    ZVD-2   azimuth            476    5/50
    ZVD-2   azimuth            567    5/50
    ZVD-2   azimuth            658    1/50
    ZVD-2   elevation            0   50/50
    EI-2    azimuth              0    6/50
    EI-2    azimuth             91    6/50
    EI-2    azimuth            182    2/50
    EI-2    azimuth            238   11/50
    EI-2    azimuth            329   11/50
    EI-2    azimuth            420    3/50
    EI-2    azimuth            476    5/50
    EI-2    azimuth            567    5/50
    EI-2    azimuth            658    1/50
    EI-2    elevation            0   50/50
    ZVDD-2  azimuth              0    2/50
    ZVDD-2  azimuth             91    3/50
    ZVDD-2  azimuth            182    2/50
    ZVDD-2  azimuth            238    5/50
    ZVDD-2  azimuth            329    9/50
    ZVDD-2  azimuth            420    4/50
    ZVDD-2  azimuth            476    5/50
    ZVDD-2  azimuth            511    1/50
    ZVDD-2  azimuth            567    8/50
    ZVDD-2  azimuth            658    4/50
    ZVDD-2  azimuth            714    2/50
    ZVDD-2  azimuth            749    1/50
    ZVDD-2  azimuth            805    3/50
    ZVDD-2  azimuth            896    1/50
    ZVDD-2  elevation            0   50/50
    """

  expect_printed("shapers in.json", telescope, table_text)
}

test "a million steps change nothing but how the weights are printed" with scenarios {
  plain = second_exposed_for(1.0)
  with_file(Telescope { ..plain, weight_steps: 1_000_000 }, () => {
    for command in ["plan in.json --all", "night in.json", "trace in.json 2"] {
      expect run_command(command)
        == run_command(command.replace("in.json", "-"), input: plain.text())
    }

    expect run_command("shapers in.json").stdout.lines()[3].ends_with(" 515706/1000000")
  })
}

test "plan chooses the best shaper by its steps" with scenarios {
  telescope = Telescope {
    ..example,
    tick_hz: 200,
    weight_steps: 32,
    frequency_error_percent: 0.0,
    azimuth: SampleAxis {
      ..example.azimuth,
      modes: [SampleMode { frequency_hz: 2.1, damping_ratio: 0.025, coupling: 0.7 }],
    },
    elevation: SampleAxis {
      ..example.elevation,
      modes: [SampleMode { frequency_hz: 3.3, damping_ratio: 0.015, coupling: 0.6 }],
    },
    pointings: [
      Star { name: "Altair", azimuth_deg: 204.6, elevation_deg: 58.1 },
      Star { name: "nod", azimuth_deg: 204.61, elevation_deg: 58.1 },
    ],
  }

  table_text = """
    move  pointing   azimuth      turn  elevation  shaper  command s  ready s
       1  Altair    204.6000  +24.6000    58.1000  ZVD-1      14.965   16.215
                                                   none       14.490   28.275
                                                   ZV-1       14.730   17.290
                                                   EI-1       14.965   16.215
                                                   ZVDD-1     15.205   16.245
       2  nod       204.6100   +0.0100    58.1000  ZVD-1       0.870    3.185
                                                   none        0.395   15.460
                                                   ZV-1        0.635    4.475
                                                   EI-1        0.870    3.185
                                                   ZVDD-1      1.110    3.425
    """

  expect_printed("plan in.json --all", telescope, table_text)
}

// ZVDD-1's last copy would be 0.21 of a step, at 107 ticks. The one before it is at 71.
const heavily_damped = Telescope {
  ..example,
  tick_hz: 100,
  frequency_error_percent: 0.0,
  azimuth: SampleAxis {
    ..example.azimuth,
    modes: [SampleMode { frequency_hz: 1.5, damping_ratio: 0.35, coupling: 1.0 }],
  },
  elevation: SampleAxis { ..example.elevation, modes: [] },
  pointings: [Star { name: "nod", azimuth_deg: 180.05, elevation_deg: 60.0 }],
}

test "a command's end doesn't wait for a copy that's dropped" with scenarios {
  table_text = """
    move  pointing   azimuth     turn  elevation  shaper  command s  ready s
       1  nod       180.0500  +0.0500    60.0000  ZV-1        0.990    1.540
                                                  none        0.630    2.480
                                                  ZVD-1       1.340    1.590
                                                  EI-1        1.340    1.590
                                                  ZVDD-1      1.340    2.120
    """

  expect_printed("plan in.json --all", Telescope { ..heavily_damped, weight_steps: 16 }, table_text)
}

// The wait is 3000 ticks, and a period is 67.
test "nor does the deadline" with scenarios {
  (weight_steps, last_delay) = each((none, 107), (some(16), 71))
  with_file(Telescope { ..heavily_damped, weight_steps }, () => {
    expect traced_rows("1 --shaper none").last()?.tick == 63 + last_delay + 3000 + 67
  })
}

test "a trace goes by steps that don't divide a million" with scenarios {
  telescope = Telescope {
    ..example,
    tick_hz: 20,
    weight_steps: 15,
    tolerance_arcsec: 20.0,
    frequency_error_percent: 0.0,
    max_settle_s: 0.0,
    azimuth: SampleAxis {
      ..example.azimuth,
      counts_per_turn: 1_296_000,
      max_speed_deg_s: 5.0,
      max_acceleration_deg_s2: 25.0,
      ramp_s: 0.0,
      modes: [SampleMode { frequency_hz: 2.5, damping_ratio: 0.1, coupling: 1.0 }],
    },
    elevation: SampleAxis { ..example.elevation, modes: [] },
    pointings: [Star { azimuth_deg: 181.0, elevation_deg: 60.0 }],
  }

  rows = """
    tick,azimuth_count,elevation_count,error_arcsec
    0,648000,44739243,3600.000000
    1,648075,44739243,3587.490338
    2,648225,44739243,3519.510667
    3,648450,44739243,3348.758165
    4,648750,44739243,3049.862010
    5,649080,44739243,2637.454769
    6,649440,44739243,2168.349559
    7,649830,44739243,1705.574092
    8,650250,44739243,1283.299484
    9,650610,44739243,907.522123
    10,650910,44739243,588.757856
    11,651150,44739243,337.613127
    12,651330,44739243,159.021974
    13,651465,44739243,47.893881
    14,651555,44739243,11.977622
    15,651600,44739243,37.834911
    16,651600,44739243,38.458462
    17,651600,44739243,18.142738
    18,651600,44739243,9.055132
    19,651600,44739243,27.390552
    20,651600,44739243,28.212030
    21,651600,44739243,13.620131
    22,651600,44739243,6.234210
    23,651600,44739243,19.822831
    24,651600,44739243,20.690044
    25,651600,44739243,10.214960
    26,651600,44739243,4.275033
    27,651600,44739243,14.341174
    """

  expect_printed("trace in.json 1 --shaper ZVD-1", telescope, rows)
}

test "night chooses the best shaper by its steps, and lists those that come out alike"
    with scenarios {
  telescope = Telescope {
    ..example,
    tick_hz: 200,
    weight_steps: 32,
    frequency_error_percent: 0.0,
    azimuth: SampleAxis {
      ..example.azimuth,
      modes: [SampleMode { frequency_hz: 2.1, damping_ratio: 0.01, coupling: 0.7 }],
    },
    elevation: SampleAxis {
      ..example.elevation,
      modes: [SampleMode { frequency_hz: 3.3, damping_ratio: 0.01, coupling: 0.6 }],
    },
    pointings: [
      Star { name: "Altair", azimuth_deg: 204.6, elevation_deg: 58.1, exposure_s: 30.0 },
      Star { name: "nod", azimuth_deg: 204.61, elevation_deg: 58.1, exposure_s: 1.0 },
      Star { name: "back", azimuth_deg: 204.6, elevation_deg: 58.1, exposure_s: 1.0 },
      Star { name: "nod", azimuth_deg: 204.61, elevation_deg: 58.1, exposure_s: 1.0 },
    ],
  }

  tables = """
    move  pointing  start s  open s  close s
       1  Altair      0.000  18.620   48.620
       2  nod        48.620  56.330   57.330
       3  back       57.330  65.785   66.785
       4  nod        66.785  73.995   74.995

    shaper  missed  night s  saved s
    ZVD-1        0   74.995        -
    none         4  138.535        -
    ZV-1         0   77.865        -
    EI-1         0   74.995        -
    ZVDD-1       0   76.710        -
    """

  expect_printed("night in.json", telescope, tables)
}
