import ./samples { Settings, in_steps, one_star, telescope }

fn with_change(from: Str, to: Str) -> Text { telescope([("Vega", 10.0, 50.0)]).replace(from, to) }

fn complaint(from: Str, to: Str) -> Text {
  _ = parse(with_change(from, to)) catch e { return "{e.path}: {e.reason}" }
  "accepted"
}

test "a file is read into exact angles and whole ticks" {
  setup = parse(telescope([("Vega", 123.45678901234567, 89.9)]))
  expect setup.pointings == [Pointing { name: "Vega", azimuth: 123.456789012, elevation: 89.9 }]
  expect setup.settle_ticks == 1000 and setup.frequency_error == 0.05
  expect setup.azimuth.start == 260 and setup.elevation.start == 45
  expect setup.elevation.modes == [Mode { frequency_hz: 3.4, damping_ratio: 0.03, coupling: 0.5 }]
  expect setup.elevation.drive == Drive {
    travel: Travel { low: 15, high: 90, counts_per_turn: 1_296_000 },
    tick_hz: 100,
    max_speed: 10,
    max_acceleration: 5,
    ramp_ticks: 10,
  }
}

test "what's left out takes its default" {
  setup = parse(with_change(`"frequency_error_percent": 5, "max_settle_s": 10,`, ""))
  expect setup.frequency_error == 0.05 and setup.settle_ticks == 3000
  expect setup.azimuth.drive.ramp_ticks == 20 and setup.azimuth.modes[0].coupling == 1.0
}

test "a ramp takes at least one tick" {
  expect parse(with_change(`"ramp_s": 0.1`, `"ramp_s": 0`)).elevation.drive.ramp_ticks == 1
}

test "times and angles are rounded to the nearest" {
  (seconds, ticks) = each(("0.104", 10), ("0.106", 11))
  expect parse(with_change(`"ramp_s": 0.1`, "\"ramp_s\": {seconds}")).elevation.drive.ramp_ticks
    == ticks
  expect parse(with_change("260", "1.0000000006")).azimuth.start == 1.000000001
}

test "an exposure is taken to nine decimals and rounded up to a tick, and is 0 if it's left out" {
  (field, ticks) = each(
    ("", 0),
    (`"exposure_s": -0.0,`, 0),
    (`"exposure_s": 1e-300,`, 0),
    (`"exposure_s": 6e-10,`, 1),
    (`"exposure_s": 0.07,`, 7),
    (`"exposure_s": 0.254,`, 26),
    (`"exposure_s": 0.256,`, 26),
    (`"exposure_s": 0.30000000000000004,`, 30),
    (`"exposure_s": 50000.0000000004,`, 5_000_000),
  )

  expect parse(with_change(`"Vega",`, "\"Vega\", {field}")).pointings[0].exposure_ticks == ticks
}

type Asked = Int where 0 <= it <= 4_999_999
type Nudge = Int where -2 <= it <= 2

// The exposures are drawn a few nanoseconds from a tick, or from a place between two ticks.
test "no exposure gets less time than it asks for, or a whole tick more" (
  tick_hz: TickRate,
  ticks: Asked,
  sixteenths: u8,
  nudge: Nudge,
) {
  second = 1_000_000_000
  asked = max((ticks * second + Int(sixteenths % 16) * second / 16) / tick_hz + nudge, 0)
  written = "{asked / second}.{(asked % second).zero_pad(9)}"
  file = one_star(Settings { tick_hz, tolerance: 1.0 }, (360, []), (360, []), (180.0, 60.0))
    .replace(`"max_settle_s": 30`, `"max_settle_s": 0`)
    .replace(`"star",`, "\"star\", \"exposure_s\": {written},")

  given = parse(file).pointings[0].exposure_ticks
  expect (given - 1) * second < asked * tick_hz <= given * second
}

test "an exposure that's negative or too long is refused" {
  expect complaint(`"Vega",`, `"Vega", "exposure_s": -0.001,`)
    == "pointings[0].exposure_s: can't be negative"
  too_long = each("50000.000000001", "50000.004", "50000.006", "9e9", "1e300")
  expect complaint(`"Vega",`, "\"Vega\", \"exposure_s\": {too_long},")
    == "pointings[0].exposure_s: is more than 5,000,000 ticks"
}

test "weight_steps is from 1 to 1,000,000, and may be left out" {
  steps = each(1, 64, 1_000_000)
  expect parse(in_steps("{steps}", telescope([]))).weight_steps == steps
  expect parse(telescope([])).weight_steps is none
}

test "any other weight_steps is refused" {
  written =
    each("0", "-64", "1000001", "99999999999999999999", "2.5", "64.0", `"64"`, "true", "null")
  expect parse(in_steps(written, telescope([]))) fails Invalid { path: "weight_steps", .. }
}

test "a mode at exactly half the tick rate is refused" {
  exact = with_change(`percent": 5`, `percent": 0`)
  expect parse(exact.replace("3.4", "49.999")) succeeds
  expect parse(exact.replace("3.4", "50")) fails Invalid {
    path: "elevation.modes[0].frequency_hz",
    ..,
  }
}

test "damping under 0.001 is refused if there's any frequency error" {
  (written, path) = each(("0.02", "azimuth"), ("0.03", "elevation"))
  file = with_change(written, each("0", "0.00099999"))
  expect parse(file.replace(`percent": 5`, `percent": 0`)) succeeds
  expect parse(file.replace(`percent": 5`, each(`percent": 5`, `percent": 1e-9`))) fails Invalid {
    path: "{path}.modes[0].damping_ratio",
    reason: "must be at least 0.001, unless frequency_error_percent is 0",
  }

  expect complaint(written, "0.001") == "accepted"
  expect complaint(written, "-0.1")
    == "{path}.modes[0].damping_ratio: can't be negative, or under 0.001 with a frequency error"
}

test "limits that are exactly a count apart are accepted" {
  expect complaint(`1296000, "min_deg": 15, "max_deg": 90`, `360, "min_deg": 45, "max_deg": 46`)
    == "accepted"
}

// Every move would be ready at once.
test "an infinite tolerance is refused" {
  infinite = each("1e999", "Infinity", `"Infinity"`, `"inf"`)
  expect parse(with_change(`_arcsec": 2`, "_arcsec\": {infinite}")) fails Invalid { .. }
}

test "a mistake is named by its place in the file" {
  expect complaint("260", "271") == "azimuth.start_deg: must be from min_deg to max_deg"
  expect complaint(`"max_deg": 90`, each(`"max_deg": 10`, `"max_deg": 15.0001`))
    == "elevation.max_deg: must be at least one count above min_deg"
  expect complaint("3.4", "48")
    == "elevation.modes[0].frequency_hz: must be under half of tick_hz, with the frequency error added"
  expect complaint("0.02", "2")
    == "azimuth.modes[0].damping_ratio: must be from 0 to under 1 (2% is 0.02)"
  expect complaint(`_s": 20`, `_s": 0`) == "azimuth.max_speed_deg_s: must be from 1e-9 to 1e9"
  expect complaint(`_arcsec": 2`, `_arcsec": 0`) == "tolerance_arcsec: must be above 0"
  expect complaint(`settle_s": 10`, `settle_s": 1e300`)
    == "max_settle_s: is more than 5,000,000 ticks"
}

test "a syntax error is named by its line" {
  expect complaint("260,", "260,,") == "line 4: isn't valid JSON"
}

test "a misspelled field isn't ignored" {
  expect complaint("coupling", "cupling").starts_with("elevation.modes[0].cupling: ")
}

test "a damaged file is read or refused, and never panics" (position: u16, new_byte: u8?) {
  var source = copy telescope([("Vega", 10.0, 50.0)]).bytes
  index = Int(position) % source.size
  if new_byte is some(byte) { source[index] = byte } else { source.truncate(index) }
  _ = parse(source) catch _ {}
}
