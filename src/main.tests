// These tests run the real main on a simulated machine.
import csv
import server/scenarios { CommandResult, run_command }
import ./model { Row }
import ./samples { Settings, one_star, telescope }

fn with_file(contents: Str, scene: fn()) {
  scenarios.run(main, autostart: false, files: [("in.json", contents)], scene)
}

fn refusal(message: Str) -> CommandResult {
  CommandResult { exit_code: 2, stderr: "slew: {message}\n" }
}

test "plan prints a row for each move, from a file or from standard input" with scenarios {
  file = telescope([("near", 250.0, 48.0), ("across", 280.0, 48.0)])
  table_text = """
    move  pointing   azimuth       turn  elevation  shaper  command s  ready s
       1  near      250.0000   -10.0000    48.0000  ZVD-1       2.660    2.550
       2  across    -80.0000  -330.0000    48.0000  EI-1       19.160   19.060  long way, for the cables
    """

  with_file(file, () => {
    expect run_command("plan in.json") == CommandResult { stdout: table_text + "\n" }
    expect run_command("plan -", input: file) == CommandResult { stdout: table_text + "\n" }
  })
}

test "--all lists the shapers that lost" with scenarios {
  table_text = """
    move  pointing   azimuth      turn  elevation  shaper  command s  ready s
       1  near      250.0000  -10.0000    48.0000  ZVD-1       2.660    2.550
                                                   none        2.180        -  not ready: 7.454 arcsec left
                                                   ZV-1        2.420    9.140
                                                   EI-1        2.660    2.560
                                                   ZVDD-1      2.890    3.980
    """

  with_file(telescope([("near", 250.0, 48.0)]), () => {
    expect run_command("plan in.json --all") == CommandResult { stdout: table_text + "\n" }
  })
}

test "a move that's out of reach or never ready makes the exit code 1" with scenarios {
  with_file("", () => {
    low = run_command("plan -", input: telescope([("low", 250.0, 5.0)]))
    expect low.exit_code == 1 and low.stdout.contains("past the elevation limits")

    strict = telescope([("near", 250.0, 48.0)]).replace(`_arcsec": 2`, `_arcsec": 0.001`)
    shaky = run_command("plan -", input: strict)
    expect shaky.exit_code == 1 and shaky.stdout.contains("not ready: ")
  })
}

test "one such move is enough, and the others are still shown" with scenarios {
  file = telescope([("behind", 300.0, 45.0), ("here", 260.0, 45.0), ("long", 10.0, 45.0)])
    .replace("-270", "0")
    .replace(`_arcsec": 2`, `_arcsec": 0.001`)
  table_text = """
    move  pointing   azimuth       turn  elevation  shaper  command s  ready s
       1  behind           -          -          -  -               -        -  past the azimuth limits
       2  here      260.0000     0.0000    45.0000  none        0.000    0.000
       3  long       10.0000  -250.0000    45.0000  EI-1       15.160        -  long way, for the cables; not ready
    """

  with_file(file, () => {
    listed = run_command("plan in.json")
    expect listed.exit_code == 1 and listed.stdout.starts_with(table_text)
  })
}

test "a move is ready if its best shaper is, though the others aren't" with scenarios {
  with_file(telescope([("near", 250.0, 48.0)]).replace(`settle_s": 10`, `settle_s": 0`), () => {
    listed = run_command("plan in.json --all")
    expect listed.exit_code == 0 and listed.stdout.count("not ready") == 3
  })
}

test "--all lists the shapers that tied too" with scenarios {
  with_file(telescope([("here", 260.0, 45.0)]), () => {
    expect run_command("plan in.json --all").stdout.count(" 0.000    0.000\n") == 5
  })
}

test "bad input is explained, with exit code 2" with scenarios {
  file = telescope([("far", 100.0, 45.0)])
  with_file(file.replace("260", "300"), () => {
    expect run_command("plan in.json")
      == refusal("azimuth.start_deg: must be from min_deg to max_deg")
    expect run_command("plan gone") == refusal(`"gone": no such file or folder`)
    expect run_command("plan -", input: file.replace(`_s": 20`, `_s": 0.001`))
      == refusal("move 1 needs more than 5,000,000 ticks to simulate")
    expect run_command("plan").exit_code == 2
  })
}

fn lightly_damped(error_percent: Int, damping: F64) -> Text {
  one_star(
    Settings { tick_hz: 100, tolerance: 0.05, error_percent },
    (1 << 26, [(1.9, 0.01, 0.7)]),
    (1 << 28, [(2.8, damping, 0.6)]),
    (180.0, 50.8),
  )
}

// Checks all that `plan` prints for a file with one move.
fn expect_plan(file: Str, cells: Str) {
  listed = run_command("plan -", input: file)
  expect listed.exit_code == 0 and listed.stdout.lines().size == 2
  expect listed.stdout.lines()[1].words().list().join(" ") == "1 star {cells}"
}

test "every command refuses damping under 0.001 with a frequency error" with scenarios {
  with_file(lightly_damped(10, 0.0009), () => {
    for command in ["plan in.json", "shapers in.json", "trace in.json 1"] {
      expect run_command(command) == refusal(
        "elevation.modes[0].damping_ratio: must be at least 0.001, unless frequency_error_percent is 0"
      )
    }
  })
}

// Two pointings, of which the second is exposed for this many seconds.
fn second_exposed_for(seconds: Str) -> Text {
  telescope([("near", 250.0, 48.0), ("back", 260.0, 45.0)])
    .replace(`"back"`, "\"back\", \"exposure_s\": {seconds}")
}

test "every command refuses an exposure that's negative or too long" with scenarios {
  (seconds, reason) = each(("-1", "can't be negative"), ("50001", "is more than 5,000,000 ticks"))
  with_file(second_exposed_for(seconds), () => {
    for command in ["plan in.json", "shapers in.json", "trace in.json 1"] {
      expect run_command(command) == refusal("pointings[1].exposure_s: {reason}")
    }
  })
}

test "an exposure changes no plan, list of shapers or plain trace" with scenarios {
  with_file("", () => {
    for command in ["plan - --all", "shapers -", "trace - 2"] {
      unexposed = run_command(command, input: second_exposed_for("0"))
      expect unexposed.exit_code == 0
      expect run_command(command, input: second_exposed_for("50000")) == unexposed
    }
  })
}

test "with no frequency error, an undamped mode is planned" with scenarios {
  with_file("", () => {
    expect_plan(lightly_damped(0, 0.0), "180.0000 0.0000 50.8000 ZVD-1 11.750 11.700")
  })
}

// In each of these, a quicker shaper is steady at most frequencies in the band, but not at all.
test "the best shaper is the one that's soonest ready across the whole band" with scenarios {
  (file, cells) = each(
    (
      one_star(
        Settings { tick_hz: 50, tolerance: 0.2, settle_s: 20 },
        (1 << 28, [(1.4, 0.005, 0.7), (4.5, 0.005, 0.2)]),
        (1 << 26, [(3.8, 0.001, 0.6), (6.2, 0.005, 0.25)]),
        (180.0, 51.9),
      ),
      "180.0000 0.0000 51.9000 ZV-2 10.500 10.440",
    ),
    (lightly_damped(10, 0.002), "180.0000 0.0000 50.8000 ZVDD-1 11.930 11.860"),
    (
      one_star(
        Settings { tick_hz: 100, tolerance: 0.2 },
        (1 << 28, [(2.4, 0.005, 0.7), (4.9, 0.001, 0.2)]),
        (1 << 24, [(3.3, 0.01, 0.6), (5.6, 0.002, 0.25)]),
        (196.4, 50.9),
      ),
      "196.4000 +16.4000 50.9000 EI-2 11.770 11.680",
    ),
    (
      one_star(
        Settings { tick_hz: 50, tolerance: 0.1 },
        (1 << 28, [(2.3, 0.002, 0.7), (7.0, 0.005, 0.2)]),
        (1 << 24, [(4.2, 0.01, 0.6), (7.0, 0.002, 0.25)]),
        (180.0, 57.8),
      ),
      "180.0000 0.0000 57.8000 ZVD-2 4.760 7.000",
    ),
  )

  with_file("", () => expect_plan(file, cells))
}

test "the example's dither and its long way round are planned at 100 Hz" with scenarios {
  set_time_limit(120s)
  file = one_star(
    Settings { tick_hz: 100, tolerance: 0.1, error_percent: 5 },
    (1 << 28, [(2.1, 0.02, 0.7), (5.6, 0.015, 0.2)]),
    (1 << 28, [(3.3, 0.02, 0.6), (7.9, 0.01, 0.25)]),
    (288.9, 61.4),
  )
    .replace(`"start_deg": 180`, `"start_deg": 251.29`)
    .replace(`"start_deg": 60`, `"start_deg": 39.7`)
    .replace(`"star"`, `"dither", "azimuth_deg": 251.3, "elevation_deg": 39.7}, {"name": "Vega"`)
  table_text = """
    move  pointing   azimuth       turn  elevation  shaper  command s  ready s
       1  dither    251.3000    +0.0100    39.7000  EI-1        0.860    0.920
       2  Vega      -71.1000  -322.4000    61.4000  EI-1      163.870  163.820  long way, for the cables
    """

  with_file(file, () => {
    expect run_command("plan in.json") == CommandResult { stdout: table_text + "\n" }
  })
}

// ZV's first weight is 1 / (1 + exp(-ζπ / √(1 - ζ²))), and its delay is half a period.
test "shapers lists each axis's delays and weights" with scenarios {
  first_rows = """
    shaper  axis       delay ticks    weight
    none    azimuth              0  1.000000
    none    elevation            0  1.000000
    ZV-1    azimuth              0  0.515706
    ZV-1    azimuth             24  0.484294
    ZV-1    elevation            0  0.523555
    ZV-1    elevation           15  0.476445
    """

  with_file(telescope([]), () => {
    listed = run_command("shapers in.json")
    expect listed.exit_code == 0 and listed.stdout.starts_with(first_rows)
    expect listed.stdout.lines().size == 1 + 2 * (1 + 2 + 3 + 3 + 4)
  })
}

fn traced_rows(arguments: Str) -> List<Row> {
  csv.decode<Row>(run_command("trace in.json {arguments}").stdout, ',')
}

test "a trace goes the long way, ends on its counts, and is ready when plan says" with scenarios {
  with_file(telescope([("near", 250.0, 48.0), ("across", 280.0, 50.0)]), () => {
    rows = traced_rows("2")
    expect rows[0].azimuth_count == 250 * 3600 and rows[0].elevation_count == 48 * 3600
    expect rows.all(row => -80 * 3600 <= row.azimuth_count <= 250 * 3600)
    expect rows[1916..].all(
      row => (row.azimuth_count, row.elevation_count) == (-80 * 3600, 50 * 3600)
    )

    expect run_command("plan in.json").stdout.contains("19.160   19.060")
    expect rows.last_where(row => row.error_arcsec > 2.0)?.tick == 1905
  })
}

test "--shaper traces one that lost" with scenarios {
  with_file(telescope([("near", 250.0, 48.0)]), () => {
    expect traced_rows("1 --shaper zv-1").last_where(row => row.error_arcsec > 2.0)?.tick == 913
  })
}

test "a trace of something that isn't there is refused" with scenarios {
  with_file(telescope([("near", 250.0, 48.0), ("low", 0.0, 5.0)]), () => {
    for number in [0, 3, Int.min_value()] {
      expect run_command("trace in.json {number}")
        == refusal("there's no move {number}: the file has 2 pointings")
    }

    expect run_command("trace in.json 2") == refusal("move 2 is past the elevation limits")
    expect run_command("trace in.json 1 --shaper ZV-2")
      == refusal("there's no shaper ZV-2: choose from none, ZV-1, ZVD-1, EI-1, ZVDD-1")
  })
}

test "a trace names the azimuth's limits, or a move that's too long" with scenarios {
  file = telescope([("behind", 300.0, 45.0), ("far", 100.0, 45.0)])
    .replace("-270", "0")
    .replace(`_s": 20`, `_s": 0.001`)
  with_file(file, () => {
    expect run_command("trace in.json 1") == refusal("move 1 is past the azimuth limits")
    expect run_command("trace in.json 2")
      == refusal("move 2 needs more than 5,000,000 ticks to simulate")
  })
}
