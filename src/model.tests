// A slow, plain version of the rules for tests to compare with. It uses none of the program.
import csv
import math { tau }

// A line of what `trace` prints.
pub data Row is csv.Csv { tick: Int, azimuth_count: Int, elevation_count: Int, error_arcsec: F64 }

pub data PlainMode { hz: F64, damping: F64, coupling: F64 }

// An axis, and the count that it's sent at each tick. The last count is its target.
pub data PlainAxis { counts: List<Int>, counts_per_turn: Int, modes: List<PlainMode>, tick_hz: Int }

// What each mode's frequency is multiplied by in the program's simulation.
pub fn nine_scales(error_percent: Int) -> List<F64> {
  [-1.0, -0.77, -0.548, -0.299, 0.0, 0.316, 0.437, 0.716, 1.0].map(
    share => 1.0 + share * F64(error_percent) / 100.0
  )
}

// The axis is at rest before tick 0.
pub fn PlainAxis.speed(self, tick: Int) -> Int { @counts[max(tick, 0)] - @counts[max(tick - 1, 0)] }

pub fn PlainAxis.acceleration(self, tick: Int) -> Int { @speed(tick) - @speed(tick - 1) }

// Adds up a damped spring's textbook response to each change of speed so far, in counts.
fn PlainAxis.deflection(self, mode: PlainMode, scale: F64, tick: Int) -> F64 {
  natural = tau * mode.hz * scale / F64(@tick_hz)
  damped = natural * (1.0 - mode.damping * mode.damping).sqrt()
  var total = 0.0
  for earlier in 1..=tick {
    ago = F64(tick - earlier + 1)
    response = (-mode.damping * natural * ago).exp() * (damped * ago).sin() / damped
    total -= F64(@acceleration(earlier)) * response
  }

  mode.coupling * total
}

// How far the image is from the target in arcseconds, for the worst mix of these frequencies.
pub fn PlainAxis.error(self, scales: [F64], tick: Int) -> F64 {
  var mixes: List<F64> = [F64(@counts[tick] - @counts[@counts.size - 1])]
  for mode in @modes {
    deflections = scales.map(scale => @deflection(mode, scale, tick))
    mixes = mixes.flat_map(mix => deflections.map(deflection => mix + deflection))
  }

  worst = mixes.map(mix => mix.abs()).max() else panic("there's always a scale")
  worst * 1_296_000.0 / F64(@counts_per_turn)
}

// Cable limits in tenths of a degree, as are the angles that its methods take.
pub data PlainTravel { low: Int, high: Int, counts_per_turn: Int }

// The nearest of every angle in the travel that faces `bearing`. A tie goes toward the middle.
pub fn PlainTravel.winding(self, from: Int, bearing: Int) -> Int? {
  var facing = List<Int>()
  for angle in @low..=@high {
    if (angle - bearing) % 3600 == 0 { facing.push(angle) }
  }

  facing.min_by(angle => ((angle - from).abs(), (2 * angle - @low - @high).abs(), -angle))
}

pub fn PlainTravel.has_count(self, count: Int) -> Bool {
  @low * @counts_per_turn <= count * 3600 <= @high * @counts_per_turn
}

// The nearest count within the limits. A tie goes upward.
pub fn PlainTravel.count(self, angle: Int) -> Int {
  exact = angle * @counts_per_turn
  nearby = List.filled_by(5, step => exact / 3600 + 2 - step).filter(count => @has_count(count))
  nearby.min_by(count => (count * 3600 - exact).abs()) else panic("the travel is many counts wide")
}
