// Simulates how one axis rings. Each mode is a damped spring that the command's acceleration
// shakes, q'' + 2ζωq' + ω²q = -command'', and the image is at command + Σ coupling × q.
import math { tau }
import ./band { Shaking, slack_share }

pub type Hertz = F64 where it >= 0.001, "must be at least 0.001"

pub type DampingRatio = F64
  where it >= 0.0, "can't be negative, or under 0.001 with a frequency error",
    it < 1.0, "must be from 0 to under 1 (2% is 0.02)"

pub type Coupling = F64 where -1e6 <= it <= 1e6, "must be from -1000000 to 1000000"

// How far a real frequency may be from the measured one, as a fraction of it.
pub type FrequencyError = F64 where 0.0 <= it < 1.0

pub data Mode { frequency_hz: Hertz, damping_ratio: DampingRatio, coupling: Coupling = 1.0 }

// Damping makes a mode ring a little below its natural frequency.
pub fn Mode.ringing_hz(self) -> F64 { @frequency_hz * (1.0 - @damping_ratio.powi(2)).sqrt() }

// The ringing shrinks by a factor of e this many times a second.
pub fn Mode.decay_rate(self) -> F64 { @damping_ratio * tau * @frequency_hz }

// In proportion to the ringing that a sudden acceleration leaves.
pub fn Mode.strength(self) -> F64 { @coupling.abs() / @frequency_hz.powi(2) }

// Added to every kick. Without it a still spring decays into subnormal floats, which are very slow.
const noise_floor = 1e-100

// Added to every mode's slack, which ./band divides by. A file's tolerance may be as small as any
// float, and without this the quotient would be infinite, as would the number of frequencies.
const least_slack = 1e-100

// The springs are stepped this many at a time, through this many ticks, which keeps them in the
// processor's registers. Their extremes are kept in `lanes` columns until all have been stepped.
const bank_size = 32
const block_ticks = 128
const lanes = 8

type Row = [F64; bank_size]

// One mode at several frequencies. Each state is a complex number that turns and shrinks by its
// rotation each tick, which is the exact solution for a command that moves at a constant speed
// between ticks.
type Bank { re: Row, im: Row, rotation_re: Row, rotation_im: Row, gain: Row }

// If there are too few scales to fill the bank, they're repeated.
fn Bank.new(mode: Mode, scales: [F64], tick_hz: Int) -> Bank {
  zeros = [0.0; bank_size]
  var bank = Bank { re: zeros, im: zeros, rotation_re: zeros, rotation_im: zeros, gain: zeros }
  for at in 0..bank_size {
    scale = scales[at % scales.size]
    angle = tau * mode.ringing_hz() * scale / F64(tick_hz)
    shrink = (-mode.decay_rate() * scale / F64(tick_hz)).exp()
    bank.rotation_re[at] = shrink * angle.cos()
    bank.rotation_im[at] = shrink * angle.sin()
    bank.gain[at] = -mode.coupling / angle
  }

  bank
}

// The lowest and highest deflections that have been seen at one tick.
data Swing { low: [F64; lanes], high: [F64; lanes] }

const no_swing = Swing { low: [F64.infinity(); lanes], high: [-F64.infinity(); lanes] }

// At each tick, widens its swing by the deflections, and then applies its change of speed.
simd fn Bank.advance(edit self, kicks: [F64], edit swings: [Swing]) {
  require kicks.size == swings.size

  var re = @re, im = @im
  for tick, kick in kicks {
    var deflections = [0.0; bank_size]
    for at in 0..bank_size {
      (x, y) = (re[at] + kick, im[at])
      deflections[at] = @gain[at] * y
      re[at] = x * @rotation_re[at] - y * @rotation_im[at]
      im[at] = x * @rotation_im[at] + y * @rotation_re[at]
    }

    var low = swings[tick].low, high = swings[tick].high
    for row in 0..bank_size / lanes {
      for lane in 0..lanes {
        deflection = deflections[row * lanes + lane]
        low[lane] = if deflection < low[lane] { deflection } else { low[lane] }
        high[lane] = if deflection > high[lane] { deflection } else { high[lane] }
      }
    }

    swings[tick] = Swing { low, high }
  }

  @re = re
  @im = im
}

// Skips ticks in which the command is still, by squaring each rotation.
fn Bank.coast(edit self, ticks: Size) {
  for at in 0..bank_size {
    var state = (@re[at], @im[at]), rotation = (@rotation_re[at], @rotation_im[at]), left = ticks
    while left > 0 {
      if left % 2 == 1 { state = complex_product(state, rotation) }
      rotation = complex_product(rotation, rotation)
      left /= 2
    }

    @re[at] = state.0
    @im[at] = state.1
  }
}

fn complex_product(a: (F64, F64), b: (F64, F64)) -> (F64, F64) {
  (a.0 * b.0 - a.1 * b.1, a.0 * b.1 + a.1 * b.0)
}

// The modes add up, so taking the extremes of each covers every mix of wrong frequencies.
fn offsets_to_errors(edit offsets: [F64], kicks: [F64], edit banks_by_mode: [List<Bank>]) {
  var lowest = copy offsets, highest = copy offsets
  for edit banks in banks_by_mode {
    var swings = List.filled(kicks.size, no_swing)
    for edit bank in banks { bank.advance(kicks, edit swings) }

    for tick, swing in swings {
      var low = swing.low[0], high = swing.high[0]
      for lane in 1..lanes {
        if swing.low[lane] < low { low = swing.low[lane] }
        if swing.high[lane] > high { high = swing.high[lane] }
      }

      lowest[tick] += low
      highest[tick] += high
    }
  }

  for tick, edit offset in offsets { offset = max(lowest[tick].abs(), highest[tick].abs()) }
}

// How an axis is ringing at one tick, for every frequency that's simulated.
pub type Ringing { banks_by_mode: List<List<Bank>> }

// Takes how far the command is from its target at each tick, and returns how far the image may be.
// Each error is one that some mix of frequencies really gives. The command is still before the
// first of these ticks and after the last, and the ringing is left as it is one tick after the
// last.
pub fn Ringing.follow(edit self, take offsets: List<F64>) -> List<F64> {
  kicks = speed_changes(offsets)
  for start in 0..kicks.size by block_ticks {
    end = min(start + block_ticks, kicks.size)
    offsets_to_errors(edit offsets[start..end], kicks[start..end], edit @banks_by_mode)
  }

  offsets
}

// Lets this many ticks pass with the command still, far sooner than `follow` would.
pub fn Ringing.coast(edit self, ticks: Size) {
  for edit banks in @banks_by_mode {
    for edit bank in banks { bank.coast(ticks) }
  }
}

// An axis's modes, each of whose frequencies may be anywhere in its band.
pub data Structure { modes: [Mode], frequency_error: FrequencyError, tick_hz: Int }

// The axis before it has moved. `ticks` and `kick` must cover all that it's going to follow, since
// the frequencies are chosen once. How near its errors are to the worst depends on `tolerance`,
// which is in counts like the rest (see ./band).
pub fn Structure.at_rest(self, ticks: Size, kick: F64, tolerance: F64) -> Ringing {
  shaking = Shaking { tick_hz: @tick_hz, ticks, total_kick: kick }
  slack = slack_share * tolerance / F64(@modes.size) + least_slack
  banks_by_mode = @modes.map(mode => {
    scales = band.scales(mode, @frequency_error, shaking, slack)
    scales.chunks(bank_size).map(chunk => Bank(mode, chunk, @tick_hz))
  })

  Ringing { banks_by_mode }
}

// The errors of one command that starts at rest.
pub fn Structure.errors(self, take offsets: List<F64>, tolerance: F64) -> List<F64> {
  var ringing = @at_rest(offsets.size, total_kick(offsets), tolerance)
  ringing.follow(offsets)
}

// The sum of the sizes of a command's changes of speed.
pub fn total_kick(offsets: [F64]) -> F64 { speed_changes(offsets).sum(kick => kick.abs()) }

fn speed_changes(offsets: [F64]) -> List<F64> {
  List.filled_by(offsets.size, tick => {
    (before, after) = (offsets[max(tick - 1, 0)], offsets[min(tick + 1, offsets.size - 1)])
    (after - offsets[tick]) - (offsets[tick] - before) + noise_floor
  })
}
