// What `night` prints, and its exit code.
import server/scenarios { run_command }
import /src/main { expect_printed, refusal, with_file }
import /src/samples {
  SampleAxis, SampleMode, Star, Telescope, close_modes, example, here, near, nods, small,
}

// The times.

test "night shows the best shaper's times, and what each shaper saves" with scenarios {
  telescope = Telescope {
    ..example,
    tick_hz: 100,
    frequency_error_percent: 0.0,
    pointings: [
      Star { name: "Altair", azimuth_deg: 204.6, elevation_deg: 58.1, exposure_s: 30.0 },
      Star { name: "nod", azimuth_deg: 204.61, elevation_deg: 58.1, exposure_s: 1.0 },
      Star { name: "back", azimuth_deg: 204.6, elevation_deg: 58.1, exposure_s: 1.0 },
      Star { name: "nod", azimuth_deg: 204.61, elevation_deg: 58.1, exposure_s: 0.254 },
      Star { name: "Vega", azimuth_deg: 288.9, elevation_deg: 61.4, exposure_s: 60.0 },
    ],
  }

  tables = """
    move  pointing  start s   open s  close s
       1  Altair      0.000   14.890   44.890
       2  nod        44.890   45.680   46.680
       3  back       46.680   47.470   48.470
       4  nod        48.470   49.260   49.520
       5  Vega       49.520  189.970  249.970

    shaper  missed  night s  saved s
    ZVD-1        0  249.970   89.350
    none         0  339.320    0.000
    ZV-1         0  259.510   79.810
    EI-1         0  249.970   89.350
    ZVDD-1       0  263.700   75.620
    ZV-2         0  253.360   85.960
    ZVD-2        0  250.700   88.620
    EI-2         0  250.700   88.620
    ZVDD-2       0  255.070   84.250
    """

  expect_printed("night in.json", telescope, tables)
}

test "ringing carries over at every frequency in the band" with scenarios {
  telescope = Telescope {
    ..example,
    tick_hz: 50,
    tolerance_arcsec: 0.3,
    frequency_error_percent: 10.0,
    max_settle_s: 20.0,
    azimuth: SampleAxis {
      ..example.azimuth,
      modes: [SampleMode { frequency_hz: 2.3, damping_ratio: 0.05, coupling: 0.7 }],
    },
    elevation: SampleAxis {
      ..example.elevation,
      modes: [SampleMode { frequency_hz: 3.4, damping_ratio: 0.04, coupling: 0.6 }],
    },
    pointings: [
      Star { name: "B", azimuth_deg: 180.05, elevation_deg: 60.0, exposure_s: 0.6 },
      Star { name: "A", azimuth_deg: 180.0, elevation_deg: 60.0, exposure_s: 0.6 },
      Star { name: "C", azimuth_deg: 180.05, elevation_deg: 60.05, exposure_s: 0.6 },
    ],
  }

  tables = """
    move  pointing  start s  open s  close s
       1  B           0.000   1.020    1.620
       2  A           1.620   2.840    3.440
       3  C           3.440   4.580    5.180

    shaper  missed  night s  saved s
    EI-1         0    5.180   20.140
    none         0   25.320    0.000
    ZV-1         0   16.260    9.060
    ZVD-1        0    7.840   17.480
    ZVDD-1       0    5.340   19.980
    """

  expect_printed("night in.json", telescope, tables)
}

test "a night may have more ticks than a move can" with scenarios {
  set_time_limit(120s)
  telescope = Telescope {
    ..example,
    tolerance_arcsec: 5.0,
    frequency_error_percent: 0.0,
    azimuth: SampleAxis { ..example.azimuth, ramp_s: 0.0, modes: [] },
    elevation: SampleAxis { ..example.elevation, ramp_s: 0.0, modes: [] },
    pointings: [
      Star { name: "focus", azimuth_deg: 182.0, elevation_deg: 60.0 },
      Star { name: "stay", azimuth_deg: 182.0, elevation_deg: 60.0 },
      Star { name: "deep 1", azimuth_deg: 180.0, elevation_deg: 60.0, exposure_s: 1800.0 },
      Star { name: "deep 2", azimuth_deg: 180.0, elevation_deg: 61.0, exposure_s: 1800.0 },
      Star { name: "deep 3", azimuth_deg: 181.0, elevation_deg: 61.0, exposure_s: 1800.0 },
    ],
  }

  tables = """
    move  pointing   start s    open s   close s
       1  focus        0.000     2.776     2.776
       2  stay         2.829     2.829     2.829
       3  deep 1       2.830     5.606  1805.606
       4  deep 2    1805.606  1808.360  3608.360
       5  deep 3    3608.360  3610.307  5410.307

    shaper  missed   night s  saved s
    none         0  5410.307    0.000
    """

  expect_printed("night in.json", telescope, tables)
}

// How long an exposure lasts, and when one is missed.

test "a slow controller gives an exposure all the time that it asks for" with scenarios {
  telescope = Telescope {
    ..example,
    tick_hz: 20,
    frequency_error_percent: 0.0,
    pointings: nods([0.12, 0.02, 0.1, 0.0]),
  }

  tables = """
    move  pointing  start s  open s  close s
       1  a           0.000   0.800    0.950
       2  b           0.950   1.750    1.800
       3  c           1.850   2.700    2.800
       4  d           2.800   3.600    3.600

    shaper  missed  night s  saved s
    ZVD-1        0    3.700   72.800
    none         0   76.500    0.000
    ZV-1         0   38.150   38.350
    EI-1         0    3.700   72.800
    ZVDD-1       0   40.050   36.450
    ZV-2         0   35.000   41.500
    ZVD-2        0    4.450   72.050
    EI-2         0    4.450   72.050
    ZVDD-2       0   31.400   45.100
    """

  expect_printed("night in.json", telescope, tables)
}

// As floats, 0.07, 0.55 and 1.1 times 100 each come to a little over a whole number.
test "an exposure gets another tick for its ninth decimal, but not for its tenth" with scenarios {
  telescope = Telescope {
    ..example,
    tick_hz: 100,
    frequency_error_percent: 0.0,
    pointings: nods([0.07, 0.55, 1.1, 0.070000001, 0.0700000001]),
  }

  tables = """
    move  pointing  start s  open s  close s
       1  a           0.000   0.790    0.860
       2  b           0.880   1.670    2.220
       3  c           2.220   3.010    4.110
       4  d           4.110   4.890    4.970
       5  e           4.990   5.780    5.850

    shaper  missed  night s  saved s
    ZVD-1        0    5.870   92.350
    none         0   98.220    0.000
    ZV-1         0   19.580   78.640
    EI-1         0    5.870   92.350
    ZVDD-1       0   21.900   76.320
    ZV-2         0   11.220   87.000
    ZVD-2        0    6.710   91.510
    EI-2         0    6.710   91.510
    ZVDD-2       0   16.780   81.440
    """

  expect_printed("night in.json", telescope, tables)
}

test "an exposure is missed if two close modes add up after the slew's last tick" with scenarios {
  telescope = Telescope {
    ..close_modes,
    pointings: [
      Star { name: "deep field", azimuth_deg: 180.007, elevation_deg: 60.0, exposure_s: 40.0 },
    ],
  }

  tables = """
    move  pointing    start s  open s  close s
       1  deep field    0.000   0.790   40.790

    shaper  missed  night s  saved s
    ZV-2         0   40.790        -
    none         1    6.785        -
    ZV-1         1    6.785        -
    ZVD-1        1    6.785        -
    EI-1         1    6.785        -
    ZVDD-1       1    6.785        -
    ZVD-2        0   41.230        -
    EI-2         0   41.230        -
    ZVDD-2       0   41.655        -
    """

  expect_printed("night in.json", telescope, tables)
}

test "a miss or a pointing that's out of reach makes a night's exit code 1" with scenarios {
  (elevation_deg, tolerance_arcsec, remark) =
    each((5.0, 2.0, "past the elevation limits"), (48.0, 0.001, "missed"))
  star = Star { azimuth_deg: 250.0, elevation_deg }
  with_file(Telescope { ..small, tolerance_arcsec, pointings: [here, star] }, () => {
    listed = run_command("night in.json")
    expect listed.exit_code == 1 and listed.stdout.lines()[2].ends_with("-  {remark}")
  })
}

// Which shaper is the best.

// A telescope whose unshaped moves ring for longer than it waits.
const impatient = Telescope {
  ..example,
  tick_hz: 30,
  tolerance_arcsec: 0.5,
  frequency_error_percent: 0.0,
  max_settle_s: 3.0,
  azimuth: SampleAxis {
    ..example.azimuth,
    modes: [SampleMode { frequency_hz: 1.5, damping_ratio: 0.02, coupling: 0.7 }],
  },
  elevation: SampleAxis { ..example.elevation, modes: [] },
}

const m31 = Star { name: "M31", azimuth_deg: 183.0, elevation_deg: 61.0, exposure_s: 20.0 }

test "a night that misses less beats one that ends sooner" with scenarios {
  telescope = Telescope {
    ..impatient,
    pointings: [
      m31,
      Star { name: "M33", azimuth_deg: 185.0, elevation_deg: 58.0, exposure_s: 20.0 },
    ],
  }

  tables = """
    move  pointing  start s  open s  close s
       1  M31         0.000   3.867   23.867
       2  M33        23.867  28.967   48.967

    shaper  missed  night s  saved s
    ZV-1         0   48.967        -
    none         2   15.734        -
    ZVD-1        0   49.300        -
    EI-1         0   49.300        -
    ZVDD-1       0   49.600        -
    """

  expect_printed("night in.json", telescope, tables)
}

test "with a loose tolerance, no shaping is best, and the shapers lose time" with scenarios {
  telescope = Telescope {
    ..example,
    tick_hz: 100,
    tolerance_arcsec: 60.0,
    frequency_error_percent: 0.0,
    pointings: [
      Star { name: "a", azimuth_deg: 181.0, elevation_deg: 60.0, exposure_s: 5.0 },
      Star { name: "b", azimuth_deg: 181.0, elevation_deg: 61.0, exposure_s: 5.0 },
    ],
  }

  tables = """
    move  pointing  start s  open s  close s
       1  a           0.000   1.890    6.890
       2  b           6.890   9.560   14.560

    shaper  missed  night s  saved s
    none         0   14.560    0.000
    ZV-1         0   14.810   -0.250
    ZVD-1        0   15.060   -0.500
    EI-1         0   15.060   -0.500
    ZVDD-1       0   15.290   -0.730
    ZV-2         0   14.890   -0.330
    ZVD-2        0   15.220   -0.660
    EI-2         0   15.220   -0.660
    ZVDD-2       0   15.540   -0.980
    """

  expect_printed("night in.json", telescope, tables)
}

test "a night with no pointings ends at once, and the simplest shaper wins the tie" with scenarios {
  tables = """
    move  pointing  start s  open s  close s

    shaper  missed  night s  saved s
    none         0    0.000    0.000
    ZV-1         0    0.000    0.000
    ZVD-1        0    0.000    0.000
    EI-1         0    0.000    0.000
    ZVDD-1       0    0.000    0.000
    """

  expect_printed("night in.json", small, tables)
}

test "the simplest shaper wins a tie in which every exposure is missed" with scenarios {
  telescope = Telescope { ..small, tolerance_arcsec: 0.001, pointings: [near] }
  with_file(telescope, () => {
    expect not run_command("plan in.json").stdout.contains("none")
    totals =
      run_command("night in.json").stdout.lines()[4..].map(line => line.words().list().join(" "))
    expect totals == ["none", "ZV-1", "ZVD-1", "EI-1", "ZVDD-1"].map(name => "{name} 1 12.890 -")
  })
}

test "night chooses the best shaper by its steps, and lists those that come out alike"
    with scenarios {
  telescope = Telescope {
    ..example,
    tick_hz: 200,
    weight_steps: 32,
    frequency_error_percent: 0.0,
    azimuth: SampleAxis {
      ..example.azimuth,
      modes: [SampleMode { frequency_hz: 2.1, damping_ratio: 0.01, coupling: 0.7 }],
    },
    elevation: SampleAxis {
      ..example.elevation,
      modes: [SampleMode { frequency_hz: 3.3, damping_ratio: 0.01, coupling: 0.6 }],
    },
    pointings: [
      Star { name: "Altair", azimuth_deg: 204.6, elevation_deg: 58.1, exposure_s: 30.0 },
      Star { name: "nod", azimuth_deg: 204.61, elevation_deg: 58.1, exposure_s: 1.0 },
      Star { name: "back", azimuth_deg: 204.6, elevation_deg: 58.1, exposure_s: 1.0 },
      Star { name: "nod", azimuth_deg: 204.61, elevation_deg: 58.1, exposure_s: 1.0 },
    ],
  }

  tables = """
    move  pointing  start s  open s  close s
       1  Altair      0.000  18.620   48.620
       2  nod        48.620  56.330   57.330
       3  back       57.330  65.785   66.785
       4  nod        66.785  73.995   74.995

    shaper  missed  night s  saved s
    ZVD-1        0   74.995        -
    none         4  138.535        -
    ZV-1         0   77.865        -
    EI-1         0   74.995        -
    ZVDD-1       0   76.710        -
    """

  expect_printed("night in.json", telescope, tables)
}

// Showing another shaper.

test "--shaper shows a night that lost, with its misses and its exit code" with scenarios {
  telescope = Telescope {
    ..impatient,
    azimuth: SampleAxis { ..impatient.azimuth, min_deg: 0.0, max_deg: 300.0 },
    pointings: [
      Star { name: "M31", azimuth_deg: 183.0, elevation_deg: 61.0, exposure_s: 10.0 },
      Star { name: "low", azimuth_deg: 183.0, elevation_deg: 5.0, exposure_s: 100.0 },
      Star { name: "M31 again", azimuth_deg: 183.0, elevation_deg: 61.0, exposure_s: 10.0 },
      Star { name: "gap", azimuth_deg: 330.0, elevation_deg: 61.0, exposure_s: 100.0 },
      Star { name: "M33", azimuth_deg: 183.002, elevation_deg: 61.0, exposure_s: 2.0 },
    ],
  }

  tables = """
    move  pointing   start s  open s  close s
       1  M31          0.000       -        -  missed
       2  low              -       -        -  past the elevation limits
       3  M31 again    7.600       -        -  missed
       4  gap              -       -        -  past the azimuth limits
       5  M33         10.600       -        -  missed

    shaper  missed  night s  saved s
    none         3   14.834        -
    ZV-1         0   26.367        -
    ZVD-1        0   26.967        -
    EI-1         0   26.967        -
    ZVDD-1       0   27.534        -
    """

  expect_printed("night in.json --shaper none", telescope, tables, exit_code: 1)
}

test "night takes a shaper's name as trace does, and lists that shaper first" with scenarios {
  with_file(Telescope { ..impatient, pointings: [m31] }, () => {
    listed = run_command("night in.json --shaper ei-1")
    expect listed.exit_code == 0
    expect listed.stdout.lines()[4..].map(line => line.cut(' ').0)
      == ["EI-1", "none", "ZV-1", "ZVD-1", "ZVDD-1"]
    expect run_command("night in.json --shaper none").exit_code == 1
    expect run_command("night in.json --shaper ZV-2")
      == refusal("there's no shaper ZV-2: choose from none, ZV-1, ZVD-1, EI-1, ZVDD-1")
  })
}
