// What each command refuses, and in what words. setup.tests has more about mistakes in a file.
import server/scenarios { run_command }
import /src/main { refusal, with_file }
import /src/samples {
  SampleAxis, Star, Telescope, crawling, example, far, here, lightly_damped, low, near,
  second_exposed_for, small,
}

// A bad file.

test "bad input is explained, with exit code 2" with scenarios {
  telescope = Telescope {
    ..small,
    azimuth: SampleAxis { ..small.azimuth, start_deg: 300.0 },
    pointings: [far],
  }

  with_file(telescope, () => {
    expect run_command("plan in.json")
      == refusal("azimuth.start_deg: must be from min_deg to max_deg")
    expect run_command("plan gone") == refusal(`"gone": no such file or folder`)
    expect run_command("plan -", input: Telescope { ..crawling, pointings: [far] }.text())
      == refusal("move 1 needs more than 5,000,000 ticks to simulate")
    expect run_command("plan").exit_code == 2
  })
}

test "every command refuses damping under 0.001 with a frequency error" with scenarios {
  with_file(lightly_damped(error_percent: 10.0, damping: 0.0009), () => {
    for command in ["plan in.json", "night in.json", "shapers in.json", "trace in.json 1"] {
      expect run_command(command) == refusal(
        "elevation.modes[0].damping_ratio: must be at least 0.001, unless frequency_error_percent is 0"
      )
    }
  })
}

test "every command refuses an exposure that's negative or too long" with scenarios {
  (seconds, reason) = each((-1.0, "can't be negative"), (50_001.0, "is more than 5,000,000 ticks"))
  with_file(second_exposed_for(seconds), () => {
    for command in ["plan in.json", "night in.json", "shapers in.json", "trace in.json 1"] {
      expect run_command(command) == refusal("pointings[1].exposure_s: {reason}")
    }
  })
}

test "every command refuses a weight_steps that's out of range" with scenarios {
  with_file(Telescope { ..small, weight_steps: each(0, 1_000_001), pointings: [near] }, () => {
    for command in ["plan in.json", "night in.json", "shapers in.json", "trace in.json 1"] {
      expect run_command(command) == refusal("weight_steps: must be 1 to 1000000")
    }
  })
}

// A trace of a move or a shaper that isn't there.

test "a trace of something that isn't there is refused" with scenarios {
  command = each("trace in.json", "trace --night in.json")
  with_file(Telescope { ..small, pointings: [near, low] }, () => {
    for number in [0, 3, Int.min_value()] {
      expect run_command("{command} {number}")
        == refusal("there's no move {number}: the file has 2 pointings")
    }

    expect run_command("{command} 2") == refusal("move 2 is past the elevation limits")
    expect run_command("{command} 1 --shaper ZV-2")
      == refusal("there's no shaper ZV-2: choose from none, ZV-1, ZVD-1, EI-1, ZVDD-1")
  })
}

test "a trace names the azimuth's limits, or a move that's too long" with scenarios {
  command = each("trace in.json", "trace --night in.json")
  telescope = Telescope {
    ..crawling,
    azimuth: SampleAxis { ..crawling.azimuth, min_deg: 0.0 },
    pointings: [Star { name: "behind", azimuth_deg: 300.0, elevation_deg: 45.0 }, far],
  }

  with_file(telescope, () => {
    expect run_command("{command} 1") == refusal("move 1 is past the azimuth limits")
    expect run_command("{command} 2")
      == refusal("move 2 needs more than 5,000,000 ticks to simulate")
  })
}

test "a trace of the night is refused for a pointing that's out of reach" with scenarios {
  telescope = Telescope {
    ..example,
    tick_hz: 100,
    frequency_error_percent: 0.0,
    pointings: [
      Star { name: "a", azimuth_deg: 181.0, elevation_deg: 60.0, exposure_s: 5.0 },
      Star { name: "low", azimuth_deg: 181.0, elevation_deg: 5.0, exposure_s: 5.0 },
    ],
  }

  with_file(telescope, () => {
    expect run_command("trace in.json 2 --night") == refusal("move 2 is past the elevation limits")
  })
}

// A move that's too long.

test "plan refuses a move that's too long with its exposure, and so does its trace" with scenarios {
  telescope = Telescope {
    ..example,
    pointings: [
      Star { name: "dither", azimuth_deg: 180.01, elevation_deg: 60.0, exposure_s: 1.0 },
      Star { name: "deep", azimuth_deg: 180.0, elevation_deg: 60.0, exposure_s: 4990.0 },
    ],
  }

  with_file(telescope, () => {
    for command in ["plan in.json", "trace in.json 2", "trace in.json 2 --shaper none"] {
      expect run_command(command) == refusal("move 2 needs more than 5,000,000 ticks to simulate")
    }

    expect run_command("trace in.json 1 --shaper none").exit_code == 0
  })
}

// The 99 moves before Vega would take minutes to simulate, which is far past the test's time limit.
test "plan refuses at once, however late in the list a move is too long" with scenarios {
  three = [
    Star { name: "Altair", azimuth_deg: 204.6, elevation_deg: 58.1, exposure_s: 30.0 },
    Star { name: "Altair dither", azimuth_deg: 204.61, elevation_deg: 58.1, exposure_s: 30.0 },
    Star { name: "Rasalhague", azimuth_deg: 251.3, elevation_deg: 39.7, exposure_s: 60.0 },
  ]

  last = each(
    Star { name: "Vega", azimuth_deg: 288.9, elevation_deg: 61.4, exposure_s: 10.0 },
    Star { name: "deep", azimuth_deg: 251.3, elevation_deg: 39.7, exposure_s: 490.0 },
  )

  telescope = Telescope {
    ..example,
    tick_hz: 10_000,
    azimuth: SampleAxis { ..example.azimuth, max_speed_deg_s: 0.5 },
    pointings: List.filled_by(100, at => if at < 99 { three[at % 3] } else { last }),
  }

  with_file(telescope, () => {
    expect run_command("plan in.json")
      == refusal("move 100 needs more than 5,000,000 ticks to simulate")
  })
}

test "a night is refused if a move's deadline and exposure are too long together" with scenarios {
  with_file(second_exposed_for(49_990.0), () => {
    expect run_command("night in.json")
      == refusal("move 2 needs more than 5,000,000 ticks to simulate")
  })
}

test "a trace of the night is refused if even a later move is too long" with scenarios {
  with_file(second_exposed_for(49_990.0), () => {
    expect run_command(each("trace in.json 1 --night", "trace in.json 1 --night --shaper none"))
      == refusal("move 2 needs more than 5,000,000 ticks to simulate")
  })
}

test "a trace of the night names the first move that's too long, and not its own" with scenarios {
  telescope = Telescope { ..crawling, pointings: [far, here] }
  with_file(telescope, () => {
    expect run_command("trace in.json 2 --night")
      == refusal("move 1 needs more than 5,000,000 ticks to simulate")
    expect run_command("trace in.json 2")
      == refusal("move 2 needs more than 5,000,000 ticks to simulate")
  })
}
