// What `shapers` prints.
import server/scenarios { run_command }
import /src/main { expect_printed, with_file }
import /src/samples { SampleAxis, SampleMode, Telescope, example, small }

// ZV's first weight is 1 / (1 + exp(-ζπ / √(1 - ζ²))), and its delay is half a period.
test "shapers lists each axis's delays and weights" with scenarios {
  first_rows = """
    shaper  axis       delay ticks    weight
    none    azimuth              0  1.000000
    none    elevation            0  1.000000
    ZV-1    azimuth              0  0.515706
    ZV-1    azimuth             24  0.484294
    ZV-1    elevation            0  0.523555
    ZV-1    elevation           15  0.476445
    """

  with_file(small, () => {
    listed = run_command("shapers in.json")
    expect listed.exit_code == 0 and listed.stdout.starts_with(first_rows)
    expect listed.stdout.lines().size == 1 + 2 * (1 + 2 + 3 + 3 + 4)
  })
}

test "a mode with no coupling and an axis with no modes add no copies" with scenarios {
  telescope = Telescope {
    ..example,
    tick_hz: 200,
    frequency_error_percent: 8.0,
    azimuth: SampleAxis {
      ..example.azimuth,
      modes: [
        SampleMode { frequency_hz: 1.2, damping_ratio: 0.01, coupling: 0.0 },
        SampleMode { frequency_hz: 2.1, damping_ratio: 0.02, coupling: -0.7 },
      ],
    },
    elevation: SampleAxis { ..example.elevation, modes: [] },
  }

  table_text = """
    shaper  axis       delay ticks    weight
    none    azimuth              0  1.000000
    none    elevation            0  1.000000
    ZV-1    azimuth              0  0.515706
    ZV-1    azimuth             48  0.484294
    ZV-1    elevation            0  1.000000
    ZVD-1   azimuth              0  0.265953
    ZVD-1   azimuth             48  0.499506
    ZVD-1   azimuth             95  0.234541
    ZVD-1   elevation            0  1.000000
    EI-1    azimuth              0  0.268056
    EI-1    azimuth             48  0.495548
    EI-1    azimuth             95  0.236396
    EI-1    elevation            0  1.000000
    ZVDD-1  azimuth              0  0.137153
    ZVDD-1  azimuth             48  0.386398
    ZVDD-1  azimuth             95  0.362862
    ZVDD-1  azimuth            143  0.113587
    ZVDD-1  elevation            0  1.000000
    ZV-2    azimuth              0  0.515706
    ZV-2    azimuth             48  0.484294
    ZV-2    elevation            0  1.000000
    ZVD-2   azimuth              0  0.265953
    ZVD-2   azimuth             48  0.499506
    ZVD-2   azimuth             95  0.234541
    ZVD-2   elevation            0  1.000000
    EI-2    azimuth              0  0.268056
    EI-2    azimuth             48  0.495548
    EI-2    azimuth             95  0.236396
    EI-2    elevation            0  1.000000
    ZVDD-2  azimuth              0  0.137153
    ZVDD-2  azimuth             48  0.386398
    ZVDD-2  azimuth             95  0.362862
    ZVDD-2  azimuth            143  0.113587
    ZVDD-2  elevation            0  1.000000
    """

  expect_printed("shapers in.json", telescope, table_text)
}

test "shapers prints each weight as a fraction that isn't reduced" with scenarios {
  telescope = Telescope {
    ..example,
    weight_steps: 64,
    azimuth: SampleAxis {
      ..example.azimuth,
      modes: [SampleMode { frequency_hz: 2.1, damping_ratio: 0.02, coupling: 0.7 }],
    },
    elevation: SampleAxis {
      ..example.elevation,
      modes: [SampleMode { frequency_hz: 3.3, damping_ratio: 0.015, coupling: 0.6 }],
    },
  }

  table_text = """
    shaper  axis       delay ticks  weight
    none    azimuth              0   64/64
    none    elevation            0   64/64
    ZV-1    azimuth              0   33/64
    ZV-1    azimuth            238   31/64
    ZV-1    elevation            0   33/64
    ZV-1    elevation          152   31/64
    ZVD-1   azimuth              0   17/64
    ZVD-1   azimuth            238   32/64
    ZVD-1   azimuth            476   15/64
    ZVD-1   elevation            0   17/64
    ZVD-1   elevation          152   32/64
    ZVD-1   elevation          303   15/64
    EI-1    azimuth              0   17/64
    EI-1    azimuth            238   32/64
    EI-1    azimuth            476   15/64
    EI-1    elevation            0   17/64
    EI-1    elevation          152   32/64
    EI-1    elevation          303   15/64
    ZVDD-1  azimuth              0    9/64
    ZVDD-1  azimuth            238   25/64
    ZVDD-1  azimuth            476   23/64
    ZVDD-1  azimuth            714    7/64
    ZVDD-1  elevation            0    9/64
    ZVDD-1  elevation          152   25/64
    ZVDD-1  elevation          303   23/64
    ZVDD-1  elevation          455    7/64
    """

  expect_printed("shapers in.json", telescope, table_text)
}

// ZVDD-2 loses its copies at 273 and 987 ticks.
test "shapers lists steps that add up to one move, and no copy that has none" with scenarios {
  telescope = Telescope {
    ..example,
    weight_steps: 50,
    frequency_error_percent: 10.0,
    azimuth: SampleAxis {
      ..example.azimuth,
      modes: [
        SampleMode { frequency_hz: 2.1, damping_ratio: 0.015, coupling: 0.7 },
        SampleMode { frequency_hz: 5.6, damping_ratio: 0.2, coupling: 0.2 },
      ],
    },
    elevation: SampleAxis { ..example.elevation, modes: [] },
  }

  table_text = """
    shaper  axis       delay ticks  weight
    none    azimuth              0   50/50
    none    elevation            0   50/50
    ZV-1    azimuth              0   26/50
    ZV-1    azimuth            238   24/50
    ZV-1    elevation            0   50/50
    ZVD-1   azimuth              0   13/50
    ZVD-1   azimuth            238   25/50
    ZVD-1   azimuth            476   12/50
    ZVD-1   elevation            0   50/50
    EI-1    azimuth              0   13/50
    EI-1    azimuth            238   25/50
    EI-1    azimuth            476   12/50
    EI-1    elevation            0   50/50
    ZVDD-1  azimuth              0    7/50
    ZVDD-1  azimuth            238   19/50
    ZVDD-1  azimuth            476   18/50
    ZVDD-1  azimuth            714    6/50
    ZVDD-1  elevation            0   50/50
    ZV-2    azimuth              0   17/50
    ZV-2    azimuth             91    9/50
    ZV-2    azimuth            238   16/50
    ZV-2    azimuth            329    8/50
    ZV-2    elevation            0   50/50
    ZVD-2   azimuth              0    6/50
    ZVD-2   azimuth             91    6/50
    ZVD-2   azimuth            182    2/50
    ZVD-2   azimuth            238   11/50
    ZVD-2   azimuth            329   11/50
    ZVD-2   azimuth            420    3/50
    ZVD-2   azimuth            476    5/50
    ZVD-2   azimuth            567    5/50
    ZVD-2   azimuth            658    1/50
    ZVD-2   elevation            0   50/50
    EI-2    azimuth              0    6/50
    EI-2    azimuth             91    6/50
    EI-2    azimuth            182    2/50
    EI-2    azimuth            238   11/50
    EI-2    azimuth            329   11/50
    EI-2    azimuth            420    3/50
    EI-2    azimuth            476    5/50
    EI-2    azimuth            567    5/50
    EI-2    azimuth            658    1/50
    EI-2    elevation            0   50/50
    ZVDD-2  azimuth              0    2/50
    ZVDD-2  azimuth             91    3/50
    ZVDD-2  azimuth            182    2/50
    ZVDD-2  azimuth            238    5/50
    ZVDD-2  azimuth            329    9/50
    ZVDD-2  azimuth            420    4/50
    ZVDD-2  azimuth            476    5/50
    ZVDD-2  azimuth            511    1/50
    ZVDD-2  azimuth            567    8/50
    ZVDD-2  azimuth            658    4/50
    ZVDD-2  azimuth            714    2/50
    ZVDD-2  azimuth            749    1/50
    ZVDD-2  azimuth            805    3/50
    ZVDD-2  azimuth            896    1/50
    ZVDD-2  elevation            0   50/50
    """

  expect_printed("shapers in.json", telescope, table_text)
}
