// A slow, plain version of the rules for tests to compare with. It uses none of the program.
import csv
import math { tau }

// A line of what `trace` prints.
pub data Row is csv.Csv { tick: Int, azimuth_count: Int, elevation_count: Int, error_arcsec: F64 }

pub data PlainMode { hz: F64, damping: F64, coupling: F64 }

// An axis, and the count that it's sent at each tick. The last count is its target.
pub data PlainAxis { counts: List<Int>, counts_per_turn: Int, modes: List<PlainMode>, tick_hz: Int }

// Each mode's frequency may be multiplied by anything from `low` to `high`.
pub data PlainBand { low: F64, high: F64 }

// The axis is at rest before tick 0.
pub fn PlainAxis.speed(self, tick: Int) -> Int { @counts[max(tick, 0)] - @counts[max(tick - 1, 0)] }

pub fn PlainAxis.acceleration(self, tick: Int) -> Int { @speed(tick) - @speed(tick - 1) }

// Adds up a damped spring's textbook response to each change of speed so far, in counts.
fn PlainAxis.deflection(self, mode: PlainMode, scale: F64, tick: Int) -> F64 {
  natural = tau * mode.hz * scale / F64(@tick_hz)
  damped = natural * (1.0 - mode.damping * mode.damping).sqrt()
  var total = 0.0
  for earlier in 1..=tick {
    if @acceleration(earlier) == 0 { continue }

    ago = F64(tick - earlier + 1)
    response = (-mode.damping * natural * ago).exp() * (damped * ago).sin() / damped
    total -= F64(@acceleration(earlier)) * response
  }

  mode.coupling * total
}

// The least and greatest deflections in the band. It sweeps in even steps, over which the oldest
// ringing turns by under a quarter radian, and then tries the tip of each peak and trough.
fn PlainAxis.extremes(self, mode: PlainMode, band: PlainBand, tick: Int) -> List<F64> {
  if band.low == band.high { return [@deflection(mode, band.low, tick)] }

  radians = tau * mode.hz * (band.high - band.low) * F64(tick) / F64(@tick_hz)
  steps = 16 + ((4.0 * radians).ceil().to_int() else panic("a test's move is short"))
  step = (band.high - band.low) / F64(steps)
  var found = List.filled_by(steps + 1, at => @deflection(mode, band.low + F64(at) * step, tick))
  for at in 1..steps {
    (before, here, after) = (found[at - 1], found[at], found[at + 1])
    tip = (before - after) / (2.0 * (before - 2.0 * here + after))
    if tip.abs() < 1.0 {
      found.push(@deflection(mode, band.low + (F64(at) + tip) * step, tick))
    }
  }

  // A peak that's just inside an edge has no step beyond it to show where its tip is.
  for sixteenths in 1..16 {
    inside = step * F64(sixteenths) / 16.0
    found.push(@deflection(mode, band.low + inside, tick))
    found.push(@deflection(mode, band.high - inside, tick))
  }

  found.sort_by(deflection => deflection)
  [found[0], found[found.size - 1]]
}

// How far the image is from the target in arcseconds, for the worst mix of frequencies in the band.
pub fn PlainAxis.error(self, band: PlainBand, tick: Int) -> F64 {
  var mixes: List<F64> = [F64(@counts[tick] - @counts[@counts.size - 1])]
  for mode in @modes {
    deflections = @extremes(mode, band, tick)
    mixes = mixes.flat_map(mix => deflections.map(deflection => mix + deflection))
  }

  worst = mixes.map(mix => mix.abs()).max() else panic("there's always a scale")
  worst * 1_296_000.0 / F64(@counts_per_turn)
}

// An exposure has to open by `deadline`, and the image is watched at least until `last_tick`.
pub data PlainWatch { deadline: Int, last_tick: Int, exposure: Int }

pub fn PlainWatch.end(self, open: Int) -> Int { max(@last_tick, open + @exposure) }

// Tries every tick up to the deadline.
pub fn PlainWatch.opening(self, errors: [F64], tolerance: F64) -> Int? {
  for open in 0..=@deadline {
    if errors[open..=@end(open)].all(error => error <= tolerance) { return open }
  }

  none
}

// A line of what `shapers` prints. Its weight is `weight / steps`.
pub data PlainCopy { delay: Int, weight: Int, steps: Int }

// The copies that a table from `shapers` lists for one shaper and axis.
pub fn listed_copies(table_text: Str, shaper: Str, axis: Str) -> List<PlainCopy> {
  var copies = List<PlainCopy>()
  for line in table_text.lines() {
    [name, side, delay, weight] = line.words().list() else continue
    if name != shaper or side != axis { continue }

    (top, bottom) = weight.cut('/')
    copies.push(PlainCopy {
      delay: number(delay),
      weight: number(top.replace(".", "")),
      steps: number(bottom else "1000000"),
    })
  }

  copies
}

fn number(digits: Str) -> Int { digits.to_int() else panic("the table has a number there") }

// What a controller that's loaded with these copies makes of an unshaped move's counts.
pub fn blended(copies: [PlainCopy], unshaped: [Int], tick: Int) -> F64 {
  copies.sum(one => F64(one.weight * unshaped[max(tick - one.delay, 0)]) / F64(one.steps))
}

// Cable limits in tenths of a degree, as are the angles that its methods take.
pub data PlainTravel { low: Int, high: Int, counts_per_turn: Int }

// The nearest of every angle in the travel that faces `bearing`. A tie goes toward the middle.
pub fn PlainTravel.winding(self, from: Int, bearing: Int) -> Int? {
  var facing = List<Int>()
  for angle in @low..=@high {
    if (angle - bearing) % 3600 == 0 { facing.push(angle) }
  }

  facing.min_by(angle => ((angle - from).abs(), (2 * angle - @low - @high).abs(), -angle))
}

pub fn PlainTravel.has_count(self, count: Int) -> Bool {
  @low * @counts_per_turn <= count * 3600 <= @high * @counts_per_turn
}

// The nearest count within the limits. A tie goes upward.
pub fn PlainTravel.count(self, angle: Int) -> Int {
  exact = angle * @counts_per_turn
  nearby = List.filled_by(5, step => exact / 3600 + 2 - step).filter(count => @has_count(count))
  nearby.min_by(count => (count * 3600 - exact).abs()) else panic("the travel is many counts wide")
}
