// Generated telescopes, for the checks in this folder.
import /src/model { PlainMode, PlainTravel }
import /src/samples { SampleAxis, SampleMode, Star, Telescope }
import /src/setup { Setup }

// The parts of a generated file. The ranges keep a simulation to some hundreds of ticks.
pub type Tenths = Int where -4000 <= it <= 4000
pub type Reach = Int where 100 <= it <= 3000
pub type Encoder = Int where 1000 <= it <= 100_000_000
pub type Limit = Int where 60 <= it <= 200
pub type Small = Int where 0 <= it <= 20
pub type FewSteps = Int where 1 <= it <= 100
pub type ModeSketches = List<ModeSketch> where it.size <= 2
pub type Pointings = List<(Tenths, Tenths)> where 1 <= it.size <= 3
pub type Exposures = [Small; 4]

pub data ModeSketch { frequency: Small, damping: Small, coupling: Small }

pub data AxisSketch {
  counts_per_turn: Encoder,
  start: Tenths,
  below: Reach,
  above: Reach,
  max_speed: Limit,
  max_acceleration: Limit,
  ramp: Small,
  modes: ModeSketches,
}

pub data Sketch {
  rate: Small,
  weight_steps: FewSteps?,
  tolerance: Small,
  error_percent: Small,
  settle: Small,
  azimuth: AxisSketch,
  elevation: AxisSketch,
  pointings: Pointings,
}

fn in_degrees(tenths: Int) -> F64 { F64(tenths) / 10.0 }

pub fn AxisSketch.travel(self) -> PlainTravel {
  PlainTravel { low: @start - @below, high: @start + @above, counts_per_turn: @counts_per_turn }
}

pub fn AxisSketch.plain_modes(self, least_damping: F64) -> List<PlainMode> {
  @modes.map(mode => PlainMode {
    hz: 1.1 + F64(mode.frequency) / 4.0,
    damping: max(F64(mode.damping) / 100.0, least_damping),
    coupling: 1.0 - F64(mode.coupling) / 10.0,
  })
}

fn AxisSketch.sample(self, least_damping: F64) -> SampleAxis {
  SampleAxis {
    counts_per_turn: @counts_per_turn,
    min_deg: in_degrees(@travel().low),
    max_deg: in_degrees(@travel().high),
    start_deg: in_degrees(@start),
    max_speed_deg_s: F64(@max_speed),
    max_acceleration_deg_s2: F64(@max_acceleration),
    ramp_s: F64(@ramp) / 40.0,
    modes: @plain_modes(least_damping).map(mode => SampleMode {
      frequency_hz: mode.hz,
      damping_ratio: mode.damping,
      coupling: mode.coupling,
    }),
  }
}

pub fn Sketch.tick_hz(self) -> Int { 20 + @rate }

pub fn Sketch.least_damping(self) -> F64 {
  if @error_percent > 0 { 0.001 } else { 0.0 }
}

pub fn Sketch.tolerance_arcsec(self) -> F64 { 10.123 * F64(1 + @tolerance * @tolerance) }

// An elevation is drawn as an offset from the start, so that most of them are within reach.
pub fn Sketch.targets(self) -> List<(Int, Int)> {
  @pointings.map(((bearing, offset)) => (Int(bearing), @elevation.start + offset / 8))
}

pub fn Sketch.setup(self) -> Setup {
  Telescope {
    tick_hz: @tick_hz(),
    weight_steps: @weight_steps,
    tolerance_arcsec: @tolerance_arcsec(),
    frequency_error_percent: F64(@error_percent),
    max_settle_s: F64(@settle) / 5.0,
    azimuth: @azimuth.sample(@least_damping()),
    elevation: @elevation.sample(@least_damping()),
    pointings: @targets().map(((bearing, elevation)) => Star {
      azimuth_deg: in_degrees(bearing),
      elevation_deg: in_degrees(elevation),
    }),
  }.setup()
}

pub fn expose(edit setup: Setup, exposures: Exposures) {
  for at, edit pointing in setup.pointings {
    pointing.exposure_ticks = exposures[at] * exposures[at] / 2
  }
}
