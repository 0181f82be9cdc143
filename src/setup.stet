// Reads the JSON file that describes a telescope and its pointings.
import json { Json }
import ./motion { Drive, Rate, TickRate, max_ticks }
import ./shaper { Steps }
import ./structure { FrequencyError, Mode, Structure }
import ./travel { Angle, CountsPerTurn, Degrees, Travel, turn }

pub data Axis { drive: Drive, modes: List<Mode>, start: Angle } where drive.travel.allows(start)
pub data Pointing { name: Text, azimuth: Angle, elevation: Angle, exposure_ticks: Size = 0 }

pub data Setup {
  tick_hz: TickRate,
  weight_steps: Steps?,
  tolerance_arcsec: Positive,
  frequency_error: FrequencyError,
  settle_ticks: Size,
  azimuth: Axis,
  elevation: Axis,
  pointings: List<Pointing>,
} where azimuth.drive.tick_hz == tick_hz and elevation.drive.tick_hz == tick_hz

pub fn Setup.structure(self, axis: Axis) -> Structure {
  Structure { modes: axis.modes, frequency_error: @frequency_error, tick_hz: @tick_hz }
}

pub fn Setup.tolerance_counts(self, axis: Axis) -> F64 {
  @tolerance_arcsec / axis.drive.travel.arcseconds_per_count()
}

// `path` says where in the file the mistake is, as in "azimuth.modes[0].frequency_hz".
pub data Invalid { path: Text, reason: Text }

pub type Positive = F64 where it > 0.0, "must be above 0"
type Seconds = F64 where it >= 0.0, "can't be negative"
type ExactSeconds = Decimal(9)
type Percent = F64 where 0.0 <= it < 100.0, "must be from 0 to under 100"

// Angles and rates are read as floats, since other programs print them with any number of digits.
type FileAngle = F64 where -7200.0 <= it <= 7200.0, "must be from -7200 to 7200"
type FileRate = F64 where 1e-9 <= it <= 1e9, "must be from 1e-9 to 1e9"

data SetupFile {
  tick_hz: TickRate,
  weight_steps: Steps?,
  tolerance_arcsec: Positive,
  frequency_error_percent: Percent = 5.0,
  max_settle_s: Seconds = 30.0,
  azimuth: AxisFile,
  elevation: AxisFile,
  pointings: List<PointingFile>,
}

SetupFile is Json { null_is_none = false }

data AxisFile {
  counts_per_turn: CountsPerTurn,
  min_deg: FileAngle,
  max_deg: FileAngle,
  start_deg: FileAngle,
  max_speed_deg_s: FileRate,
  max_acceleration_deg_s2: FileRate,
  ramp_s: Seconds = 0.2,
  modes: List<Mode>,
}

data PointingFile {
  name: Text,
  azimuth_deg: FileAngle,
  elevation_deg: FileAngle,
  exposure_s: Seconds = 0.0,
}

// The least damping that a mode may have if there's a frequency error.
const least_damping = 0.001

pub fn parse(source: [u8]) -> Setup {
  claim if succeeds and result.frequency_error > 0.0 {
    (result.azimuth.modes + result.elevation.modes).all(mode => mode.damping_ratio >= 0.001)
  }

  file = json.decode_strict<SetupFile>(source, accepts_non_finite: false) catch e {
    if e.cause is :not_json and e.offset is some(offset) {
      line = source.first_items(offset).count(byte => byte == '\n') + 1
      fail Invalid { path: "line {line}", reason: "isn't valid JSON" }
    }

    fail Invalid { path: e.path, reason: "{e.reason}" }
  }

  Setup {
    tick_hz: file.tick_hz,
    weight_steps: file.weight_steps,
    tolerance_arcsec: file.tolerance_arcsec,
    frequency_error: file.frequency_error(),
    settle_ticks: file.ticks(file.max_settle_s, "max_settle_s"),
    azimuth: file.axis(file.azimuth, "azimuth"),
    elevation: file.axis(file.elevation, "elevation"),
    pointings: List.filled_by(file.pointings.size, index => file.pointing(index)),
  }
}

fn SetupFile.frequency_error(self) -> FrequencyError { @frequency_error_percent / 100.0 }

fn SetupFile.ticks(self, seconds: Seconds, path: Str) -> Size {
  (seconds * F64(@tick_hz)).round().to_int(0, max_ticks) else fail too_many_ticks(path)
}

// The fewest ticks that last this long. In floats, 0.07 s at 100 Hz would come to over 7.
fn SetupFile.ticks_covering(self, seconds: Seconds, path: Str) -> Size {
  exact = ExactSeconds.from_float(seconds, :half_even) else fail too_many_ticks(path)
  ticks = exact.units.mul_div(@tick_hz, 1_000_000_000, :ceiling) else fail too_many_ticks(path)
  if ticks > max_ticks { fail too_many_ticks(path) }
  ticks
}

fn too_many_ticks(path: Str) -> Invalid {
  Invalid { path, reason: "is more than {max_ticks.with_commas()} ticks" }
}

fn SetupFile.axis(self, axis: AxisFile, path: Str) -> Axis {
  (low, high) = (degrees(axis.min_deg), degrees(axis.max_deg))
  if i128(high.units - low.units) * axis.counts_per_turn < turn {
    fail Invalid { path: "{path}.max_deg", reason: "must be at least one count above min_deg" }
  }

  travel = Travel { low, high, counts_per_turn: axis.counts_per_turn }
  start = degrees(axis.start_deg)
  if not travel.allows(start) {
    fail Invalid { path: "{path}.start_deg", reason: "must be from min_deg to max_deg" }
  }

  // Faster ringing could hide between the ticks, and its half period isn't even one tick.
  for index, mode in axis.modes {
    if mode.frequency_hz * (1.0 + @frequency_error()) >= F64(@tick_hz) / 2.0 {
      fail Invalid {
        path: "{path}.modes[{index}].frequency_hz",
        reason: "must be under half of tick_hz, with the frequency error added",
      }
    }
  }

  if @frequency_error_percent > 0.0
      and axis.modes.find_where(mode => mode.damping_ratio < least_damping) is some(index) {
    fail Invalid {
      path: "{path}.modes[{index}].damping_ratio",
      reason: "must be at least {least_damping}, unless frequency_error_percent is 0",
    }
  }

  drive = Drive {
    travel,
    tick_hz: @tick_hz,
    max_speed: degrees(axis.max_speed_deg_s),
    max_acceleration: degrees(axis.max_acceleration_deg_s2),
    ramp_ticks: max(@ticks(axis.ramp_s, "{path}.ramp_s"), 1),
  }

  Axis { drive, modes: axis.modes, start }
}

fn SetupFile.pointing(self, index: Int) -> Pointing {
  // An exposure gets no less time than it asks for, and not a whole tick more. It's refused only if
  // 5,000,000 ticks would be too few.
  claim if ExactSeconds.from_float(@pointings[index].exposure_s, :half_even) is some(asked) {
    (second, needed) = (1_000_000_000, asked.units * @tick_hz)
    if succeeds {
      needed <= result.exposure_ticks * second < needed + second
    } else {
      needed > 5_000_000 * second
    }
  }

  written = @pointings[index]
  Pointing {
    name: written.name,
    azimuth: degrees(written.azimuth_deg),
    elevation: degrees(written.elevation_deg),
    exposure_ticks: @ticks_covering(written.exposure_s, "pointings[{index}].exposure_s"),
  }
}

fn degrees(value: F64) -> Degrees {
  Degrees.from_float(value, :half_even) else panic("the file's types keep it in range")
}
