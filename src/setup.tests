import ./samples { SampleAxis, Star, Telescope, example, small }

const vega = Star { name: "Vega", azimuth_deg: 10.0, elevation_deg: 50.0 }
const sample = Telescope { ..small, pointings: [vega] }

// The file with one field's value spelled just so, for what a number can't say.
fn written_with(telescope: Telescope, field: Str, value: Str) -> Text {
  (file, key) = (telescope.text(), "\"{field}\": ")
  [line] = file.lines().filter(line => line.contains(key)) else panic("{field} isn't there once")
  file.replace(line.trim().trim_suffix(","), "{key}{value}")
}

fn with_exposure(written: Str, telescope: Telescope = sample) -> Text {
  exposed = Telescope { ..telescope, pointings: [Star { ..vega, exposure_s: 0.0 }] }
  written_with(exposed, "exposure_s", written)
}

fn complaint(file: Str) -> Text {
  _ = parse(file) catch e { return "{e.path}: {e.reason}" }
  "accepted"
}

// What's said of the sample once it has this change.
fn complaint_after(change: fn(edit Telescope)) -> Text {
  var telescope = copy sample
  change(edit telescope)
  complaint(telescope.text())
}

test "a file is read into exact angles and whole ticks" {
  star = Star { name: "Vega", azimuth_deg: 123.45678901234567, elevation_deg: 89.9 }
  setup = Telescope { ..small, pointings: [star] }.setup()
  expect setup.pointings == [Pointing { name: "Vega", azimuth: 123.456789012, elevation: 89.9 }]
  expect setup.settle_ticks == 1000 and setup.frequency_error == 0.05
  expect setup.azimuth.start == 260 and setup.elevation.start == 45
  expect setup.elevation.modes == [Mode { frequency_hz: 3.4, damping_ratio: 0.03, coupling: 0.5 }]
  expect setup.elevation.drive == Drive {
    travel: Travel { low: 15, high: 90, counts_per_turn: 1_296_000 },
    tick_hz: 100,
    max_speed: 10,
    max_acceleration: 5,
    ramp_ticks: 10,
  }
}

test "what's left out takes its default" {
  setup = Telescope { ..sample, frequency_error_percent: none, max_settle_s: none }.setup()
  expect setup.frequency_error == 0.05 and setup.settle_ticks == 3000
  expect setup.azimuth.drive.ramp_ticks == 20 and setup.azimuth.modes[0].coupling == 1.0
}

test "a ramp takes at least one tick" {
  telescope = Telescope { ..sample, elevation: SampleAxis { ..sample.elevation, ramp_s: 0.0 } }
  expect telescope.setup().elevation.drive.ramp_ticks == 1
}

test "times and angles are rounded to the nearest" {
  (seconds, ticks) = each((0.104, 10), (0.106, 11))
  var telescope = copy sample
  telescope.elevation.ramp_s = seconds
  telescope.azimuth.start_deg = 1.0000000006
  expect telescope.setup().elevation.drive.ramp_ticks == ticks
  expect telescope.setup().azimuth.start == 1.000000001
}

test "an exposure is taken to nine decimals and rounded up to a tick, and is 0 if it's left out" {
  (written, ticks) = each(
    ("-0.0", 0),
    ("1e-300", 0),
    ("6e-10", 1),
    ("0.07", 7),
    ("0.254", 26),
    ("0.256", 26),
    ("0.30000000000000004", 30),
    ("50000.0000000004", 5_000_000),
  )

  expect parse(with_exposure(written)).pointings[0].exposure_ticks == ticks
  expect sample.setup().pointings[0].exposure_ticks == 0
}

type Asked = Int where 0 <= it <= 4_999_999
type Nudge = Int where -2 <= it <= 2

// The exposures are drawn a few nanoseconds from a tick, or from a place between two ticks.
test "no exposure gets less time than it asks for, or a whole tick more" (
  tick_hz: TickRate,
  ticks: Asked,
  sixteenths: u8,
  nudge: Nudge,
) {
  second = 1_000_000_000
  asked = max((ticks * second + Int(sixteenths % 16) * second / 16) / tick_hz + nudge, 0)
  written = "{asked / second}.{(asked % second).zero_pad(9)}"
  var telescope = Telescope { ..example, tick_hz, max_settle_s: 0.0 }
  telescope.azimuth.modes = []
  telescope.elevation.modes = []

  given = parse(with_exposure(written, telescope)).pointings[0].exposure_ticks
  expect (given - 1) * second < asked * tick_hz <= given * second
}

test "an exposure that's negative or too long is refused" {
  expect complaint(with_exposure("-0.001")) == "pointings[0].exposure_s: can't be negative"
  too_long = each("50000.000000001", "50000.004", "50000.006", "9e9", "1e300")
  expect complaint(with_exposure(too_long))
    == "pointings[0].exposure_s: is more than 5,000,000 ticks"
}

test "weight_steps is from 1 to 1,000,000, and may be left out" {
  steps = each(1, 64, 1_000_000)
  expect Telescope { ..small, weight_steps: steps }.setup().weight_steps == steps
  expect small.setup().weight_steps is none
}

test "any other weight_steps is refused" {
  written =
    each("0", "-64", "1000001", "99999999999999999999", "2.5", "64.0", `"64"`, "true", "null")
  file = written_with(Telescope { ..small, weight_steps: 64 }, "weight_steps", written)
  expect parse(file) fails Invalid { path: "weight_steps", .. }
}

test "a mode at exactly half the tick rate is refused" {
  var exact = Telescope { ..sample, frequency_error_percent: 0.0 }
  exact.elevation.modes[0].frequency_hz = 49.999
  expect parse(exact.text()) succeeds

  exact.elevation.modes[0].frequency_hz = 50.0
  expect parse(exact.text()) fails Invalid { path: "elevation.modes[0].frequency_hz", .. }
}

fn damped(axis_name: Str, damping_ratio: F64, error_percent: F64 = 5.0) -> Text {
  var telescope = Telescope { ..sample, frequency_error_percent: error_percent }
  edit axis = if axis_name == "azimuth" { telescope.azimuth } else { telescope.elevation }
  axis.modes[0].damping_ratio = damping_ratio
  telescope.text()
}

test "damping under 0.001 is refused if there's any frequency error" {
  (axis, too_little) = (each("azimuth", "elevation"), each(0.0, 0.00099999))
  expect parse(damped(axis, too_little, error_percent: 0.0)) succeeds
  expect parse(damped(axis, too_little, error_percent: each(5.0, 1e-9))) fails Invalid {
    path: "{axis}.modes[0].damping_ratio",
    reason: "must be at least 0.001, unless frequency_error_percent is 0",
  }

  expect complaint(damped(axis, 0.001)) == "accepted"
  expect complaint(damped(axis, -0.1))
    == "{axis}.modes[0].damping_ratio: can't be negative, or under 0.001 with a frequency error"
}

test "limits that are exactly a count apart are accepted" {
  elevation = SampleAxis { ..sample.elevation, counts_per_turn: 360, min_deg: 45.0, max_deg: 46.0 }
  expect complaint(Telescope { ..sample, elevation }.text()) == "accepted"
}

// Every move would be ready at once.
test "an infinite tolerance is refused" {
  infinite = each("1e999", "Infinity", `"Infinity"`, `"inf"`)
  expect parse(written_with(sample, "tolerance_arcsec", infinite)) fails Invalid { .. }
}

test "a mistake is named by its place in the file" {
  expect complaint_after(file => file.azimuth.start_deg = 271.0)
    == "azimuth.start_deg: must be from min_deg to max_deg"
  expect complaint_after(file => file.elevation.max_deg = each(10.0, 15.0001))
    == "elevation.max_deg: must be at least one count above min_deg"
  expect complaint_after(file => file.elevation.modes[0].frequency_hz = 48.0)
    == "elevation.modes[0].frequency_hz: must be under half of tick_hz, with the frequency error added"
  expect complaint_after(file => file.azimuth.modes[0].damping_ratio = 2.0)
    == "azimuth.modes[0].damping_ratio: must be from 0 to under 1 (2% is 0.02)"
  expect complaint_after(file => file.azimuth.max_speed_deg_s = 0.0)
    == "azimuth.max_speed_deg_s: must be from 1e-9 to 1e9"
  expect complaint_after(file => file.tolerance_arcsec = 0.0) == "tolerance_arcsec: must be above 0"
  expect complaint_after(file => file.max_settle_s = 1e300)
    == "max_settle_s: is more than 5,000,000 ticks"
}

test "a syntax error is named by its line" {
  expect complaint(written_with(sample, "frequency_error_percent", "5,"))
    == "line 4: isn't valid JSON"
}

test "a misspelled field isn't ignored" {
  misspelled = sample.text().replace(`"coupling"`, `"cupling"`)
  expect complaint(misspelled).starts_with("elevation.modes[0].cupling: ")
}

test "a damaged file is read or refused, and never panics" (position: u16, new_byte: u8?) {
  var source = copy sample.text().bytes
  index = Int(position) % source.size
  if new_byte is some(byte) { source[index] = byte } else { source.truncate(index) }
  _ = parse(source) catch _ {}
}
