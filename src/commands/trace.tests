// What `trace` prints.
import server/scenarios { run_command }
import /src/main { expect_printed, run_trace, with_file }
import /src/samples {
  SampleAxis, SampleMode, Star, Telescope, example, near, second_exposed_for, small,
}

// A telescope whose traces are short enough to write out. A count is one arcsecond.
const ten_hertz = Telescope {
  ..example,
  tick_hz: 10,
  tolerance_arcsec: 10.0,
  frequency_error_percent: 0.0,
  max_settle_s: 0.0,
  azimuth: SampleAxis {
    ..example.azimuth,
    counts_per_turn: 1_296_000,
    ramp_s: 0.0,
    modes: [SampleMode { frequency_hz: 1.0, damping_ratio: 0.05, coupling: 0.7 }],
  },
  elevation: SampleAxis { ..example.elevation, counts_per_turn: 1_296_000, modes: [] },
}

// The same, with a tighter tolerance, and an elevation that rings too and counts half arcseconds.
const both_ringing = Telescope {
  ..ten_hertz,
  tolerance_arcsec: 2.0,
  elevation: SampleAxis {
    ..ten_hertz.elevation,
    counts_per_turn: 2_592_000,
    ramp_s: 0.0,
    modes: [SampleMode { frequency_hz: 2.0, damping_ratio: 0.03, coupling: 0.5 }],
  },
}

// From rest.

test "a trace goes the long way, ends on its counts, and is ready when plan says" with scenarios {
  telescope = Telescope {
    ..small,
    pointings: [near, Star { name: "across", azimuth_deg: 280.0, elevation_deg: 50.0 }],
  }

  with_file(telescope, () => {
    rows = run_trace("2")
    expect rows[0].azimuth_count == 250 * 3600 and rows[0].elevation_count == 48 * 3600
    expect rows.all(row => -80 * 3600 <= row.azimuth_count <= 250 * 3600)
    expect rows[1916..].all(
      row => (row.azimuth_count, row.elevation_count) == (-80 * 3600, 50 * 3600)
    )

    expect run_command("plan in.json").stdout.contains("19.160   19.060")
    expect rows.last_where(row => row.error_arcsec > 2.0)?.tick == 1905
  })
}

test "--shaper traces one that lost" with scenarios {
  with_file(Telescope { ..small, pointings: [near] }, () => {
    expect run_trace("1 --shaper zv-1").last_where(row => row.error_arcsec > 2.0)?.tick == 913
  })
}

// It's ready at tick 6, and its exposure is 25 ticks.
test "a trace runs to the exposure's close" with scenarios {
  telescope = Telescope {
    ..ten_hertz,
    pointings: [Star { name: "B", azimuth_deg: 180.02, elevation_deg: 60.0, exposure_s: 2.41 }],
  }

  rows = """
    tick,azimuth_count,elevation_count,error_arcsec
    0,648000,216000,72.000000
    1,648019,216000,65.059244
    2,648039,216000,52.554287
    3,648039,216000,39.659672
    4,648039,216000,25.084815
    5,648039,216000,14.327862
    6,648055,216000,5.293841
    7,648072,216000,0.195913
    8,648072,216000,0.103945
    9,648072,216000,0.020904
    10,648072,216000,0.130411
    11,648072,216000,0.184969
    12,648072,216000,0.167727
    13,648072,216000,0.089439
    14,648072,216000,0.017192
    15,648072,216000,0.110965
    16,648072,216000,0.157946
    17,648072,216000,0.143593
    18,648072,216000,0.076953
    19,648072,216000,0.014118
    20,648072,216000,0.094416
    21,648072,216000,0.134869
    22,648072,216000,0.122929
    23,648072,216000,0.066206
    24,648072,216000,0.011573
    25,648072,216000,0.080331
    26,648072,216000,0.115162
    27,648072,216000,0.105237
    28,648072,216000,0.056956
    29,648072,216000,0.009470
    30,648072,216000,0.068346
    31,648072,216000,0.098333
    """

  expect_printed("trace in.json 1", telescope, rows)
}

// The second move is too long, which doesn't matter to this one.
test "a trace that's never ready is exposed from the deadline" with scenarios {
  telescope = Telescope {
    ..both_ringing,
    pointings: [
      Star { name: "B", azimuth_deg: 180.02, elevation_deg: 59.99, exposure_s: 1.5 },
      Star { name: "deep", azimuth_deg: 180.0, elevation_deg: 60.0, exposure_s: 499_999.0 },
    ],
  }

  rows = """
    tick,azimuth_count,elevation_count,error_arcsec
    0,648000,432000,80.498447
    1,648036,431964,63.768860
    2,648072,431928,36.060447
    3,648072,431928,15.773257
    4,648072,431928,17.855619
    5,648072,431928,34.849228
    6,648072,431928,41.879770
    7,648072,431928,30.905372
    8,648072,431928,13.403035
    9,648072,431928,15.015083
    10,648072,431928,29.692870
    11,648072,431928,35.717556
    12,648072,431928,26.486949
    13,648072,431928,11.399791
    14,648072,431928,12.627024
    15,648072,431928,25.299616
    16,648072,431928,30.465471
    17,648072,431928,22.699946
    18,648072,431928,9.704859
    19,648072,431928,10.619197
    20,648072,431928,21.556463
    21,648072,431928,25.988415
    22,648072,431928,19.454157
    23,648072,431928,8.269236
    24,648072,431928,8.930931
    25,648072,431928,18.367163
    26,648072,431928,22.171474
    27,648072,431928,16.672264
    28,648072,431928,7.051956
    29,648072,431928,7.511264
    30,648072,431928,15.649731
    31,648072,431928,18.916882
    32,648072,431928,14.287990
    """

  expect_printed("trace in.json 1 --shaper NONE", telescope, rows)
}

test "a trace goes by steps that don't divide a million" with scenarios {
  telescope = Telescope {
    ..example,
    tick_hz: 20,
    weight_steps: 15,
    tolerance_arcsec: 20.0,
    frequency_error_percent: 0.0,
    max_settle_s: 0.0,
    azimuth: SampleAxis {
      ..example.azimuth,
      counts_per_turn: 1_296_000,
      max_speed_deg_s: 5.0,
      max_acceleration_deg_s2: 25.0,
      ramp_s: 0.0,
      modes: [SampleMode { frequency_hz: 2.5, damping_ratio: 0.1, coupling: 1.0 }],
    },
    elevation: SampleAxis { ..example.elevation, modes: [] },
    pointings: [Star { azimuth_deg: 181.0, elevation_deg: 60.0 }],
  }

  rows = """
    tick,azimuth_count,elevation_count,error_arcsec
    0,648000,44739243,3600.000000
    1,648075,44739243,3587.490338
    2,648225,44739243,3519.510667
    3,648450,44739243,3348.758165
    4,648750,44739243,3049.862010
    5,649080,44739243,2637.454769
    6,649440,44739243,2168.349559
    7,649830,44739243,1705.574092
    8,650250,44739243,1283.299484
    9,650610,44739243,907.522123
    10,650910,44739243,588.757856
    11,651150,44739243,337.613127
    12,651330,44739243,159.021974
    13,651465,44739243,47.893881
    14,651555,44739243,11.977622
    15,651600,44739243,37.834911
    16,651600,44739243,38.458462
    17,651600,44739243,18.142738
    18,651600,44739243,9.055132
    19,651600,44739243,27.390552
    20,651600,44739243,28.212030
    21,651600,44739243,13.620131
    22,651600,44739243,6.234210
    23,651600,44739243,19.822831
    24,651600,44739243,20.690044
    25,651600,44739243,10.214960
    26,651600,44739243,4.275033
    27,651600,44739243,14.341174
    """

  expect_printed("trace in.json 1 --shaper ZVD-1", telescope, rows)
}

// In the night.

test "a trace of the night runs from the move's start until the telescope is free" with scenarios {
  telescope = Telescope {
    ..ten_hertz,
    max_settle_s: 20.0,
    pointings: [
      Star { name: "B", azimuth_deg: 180.02, elevation_deg: 60.0, exposure_s: 0.3 },
      Star { name: "A", azimuth_deg: 180.0, elevation_deg: 60.0, exposure_s: 0.3 },
    ],
  }

  rows = """
    tick,azimuth_count,elevation_count,error_arcsec
    0,648072,216000,71.979096
    1,648053,216000,64.928833
    2,648033,216000,52.369318
    3,648033,216000,39.491946
    4,648033,216000,24.995376
    5,648033,216000,14.345054
    6,648017,216000,5.404806
    7,648000,216000,0.037966
    8,648000,216000,0.039648
    9,648000,216000,0.097857
    """

  expect_printed("trace in.json 2 --night", telescope, rows)
}

test "ringing carries over a miss, and past a pointing that's out of reach" with scenarios {
  telescope = Telescope {
    ..both_ringing,
    pointings: [
      Star { name: "B", azimuth_deg: 180.02, elevation_deg: 59.99, exposure_s: 1.5 },
      Star { name: "low", azimuth_deg: 180.0, elevation_deg: 5.0, exposure_s: 9.0 },
      Star { name: "A", azimuth_deg: 180.0, elevation_deg: 60.0, exposure_s: 1.5 },
    ],
  }

  rows = """
    tick,azimuth_count,elevation_count,error_arcsec
    0,648072,431928,100.414973
    1,648036,431964,73.215158
    2,648000,432000,28.451224
    3,648000,432000,15.620518
    4,648000,432000,43.269320
    5,648000,432000,54.039833
    6,648000,432000,49.732849
    7,648000,432000,24.415805
    8,648000,432000,12.947680
    9,648000,432000,36.703616
    10,648000,432000,46.153493
    11,648000,432000,42.442075
    12,648000,432000,20.955885
    13,648000,432000,10.730162
    14,648000,432000,31.138300
    15,648000,432000,39.417667
    16,648000,432000,36.226915
    17,648000,432000,17.988744
    """

  expect_printed("trace in.json 3 --night --shaper none", telescope, rows)
}

test "a trace of the night goes by its best shaper, though plan's is another" with scenarios {
  with_file(second_exposed_for(1.0), () => {
    expect run_command("plan in.json").stdout.lines()[1].contains("ZVD-1")
    expect run_command("night in.json").stdout.lines()[5].starts_with("EI-1")
    expect run_trace("1 --night") == run_trace("1 --night --shaper ei-1")
    expect run_trace("1 --night") != run_trace("1 --night --shaper zvd-1")
  })
}
