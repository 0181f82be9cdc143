// Simulates how one axis rings. Each mode is a damped spring that the command's acceleration
// shakes, q'' + 2ζωq' + ω²q = -command'', and the image is at command + Σ coupling × q.
import math { tau }
import ./band { Shaking, slack_share }

pub type Hertz = F64 where it >= 0.001, "must be at least 0.001"

pub type DampingRatio = F64
  where it >= 0.0, "can't be negative, or under 0.001 with a frequency error",
    it < 1.0, "must be from 0 to under 1 (2% is 0.02)"

pub type Coupling = F64 where -1e6 <= it <= 1e6, "must be from -1000000 to 1000000"

// How far a real frequency may be from the measured one, as a fraction of it.
pub type FrequencyError = F64 where 0.0 <= it < 1.0

pub data Mode { frequency_hz: Hertz, damping_ratio: DampingRatio, coupling: Coupling = 1.0 }

// Damping makes a mode ring a little below its natural frequency.
pub fn Mode.ringing_hz(self) -> F64 { @frequency_hz * (1.0 - @damping_ratio.powi(2)).sqrt() }

// The ringing shrinks by a factor of e this many times a second.
pub fn Mode.decay_rate(self) -> F64 { @damping_ratio * tau * @frequency_hz }

// In proportion to the ringing that a sudden acceleration leaves.
pub fn Mode.strength(self) -> F64 { @coupling.abs() / @frequency_hz.powi(2) }

// Added to every kick. Without it a still spring decays into subnormal floats, which are very slow.
const noise_floor = 1e-100

// The springs are stepped this many at a time, through this many ticks, which keeps them in the
// processor's registers. Their extremes are kept in `lanes` columns until all have been stepped.
const bank_size = 32
const block_ticks = 128
const lanes = 8

type Row = [F64; bank_size]

// One mode at several frequencies. Each state is a complex number that turns and shrinks by its
// rotation each tick, which is the exact solution for a command that moves at a constant speed
// between ticks.
type Bank { re: Row, im: Row, rotation_re: Row, rotation_im: Row, gain: Row }

// If there are too few scales to fill the bank, they're repeated.
fn Bank.new(mode: Mode, scales: [F64], tick_hz: Int) -> Bank {
  zeros = [0.0; bank_size]
  var bank = Bank { re: zeros, im: zeros, rotation_re: zeros, rotation_im: zeros, gain: zeros }
  for at in 0..bank_size {
    scale = scales[at % scales.size]
    angle = tau * mode.ringing_hz() * scale / F64(tick_hz)
    shrink = (-mode.decay_rate() * scale / F64(tick_hz)).exp()
    bank.rotation_re[at] = shrink * angle.cos()
    bank.rotation_im[at] = shrink * angle.sin()
    bank.gain[at] = -mode.coupling / angle
  }

  bank
}

// The lowest and highest deflections that have been seen at one tick.
data Swing { low: [F64; lanes], high: [F64; lanes] }

const no_swing = Swing { low: [F64.infinity(); lanes], high: [-F64.infinity(); lanes] }

// Applies each change of speed in turn, and widens its swing by the deflections one tick later.
simd fn Bank.advance(edit self, kicks: [F64], edit swings: [Swing]) {
  require kicks.size == swings.size

  var re = @re, im = @im
  for tick, kick in kicks {
    var deflections = [0.0; bank_size]
    for at in 0..bank_size {
      (x, y) = (re[at] + kick, im[at])
      re[at] = x * @rotation_re[at] - y * @rotation_im[at]
      im[at] = x * @rotation_im[at] + y * @rotation_re[at]
      deflections[at] = @gain[at] * im[at]
    }

    var low = swings[tick].low, high = swings[tick].high
    for row in 0..bank_size / lanes {
      for lane in 0..lanes {
        deflection = deflections[row * lanes + lane]
        low[lane] = if deflection < low[lane] { deflection } else { low[lane] }
        high[lane] = if deflection > high[lane] { deflection } else { high[lane] }
      }
    }

    swings[tick] = Swing { low, high }
  }

  @re = re
  @im = im
}

// The modes add up, so taking the extremes of each covers every mix of wrong frequencies.
fn offsets_to_errors(edit offsets: [F64], kicks: [F64], edit banks_by_mode: [List<Bank>]) {
  var lowest = copy offsets, highest = copy offsets
  for edit banks in banks_by_mode {
    var swings = List.filled(kicks.size, no_swing)
    for edit bank in banks { bank.advance(kicks, edit swings) }

    for tick, swing in swings {
      var low = swing.low[0], high = swing.high[0]
      for lane in 1..lanes {
        if swing.low[lane] < low { low = swing.low[lane] }
        if swing.high[lane] > high { high = swing.high[lane] }
      }

      lowest[tick] += low
      highest[tick] += high
    }
  }

  for tick, edit offset in offsets { offset = max(lowest[tick].abs(), highest[tick].abs()) }
}

// An axis's modes, each of whose frequencies may be anywhere in its band.
pub data Structure { modes: [Mode], frequency_error: FrequencyError, tick_hz: Int }

// Takes how far the command is from its target at each tick, starting at rest, and returns how far
// the image may be. Each error is one that some mix of frequencies really gives. How near that is
// to the worst depends on `tolerance`, which is in counts like the rest (see ./band).
pub fn Structure.errors(self, take offsets: List<F64>, tolerance: F64) -> List<F64> {
  kicks = speed_changes(offsets)
  shaking = Shaking {
    tick_hz: @tick_hz,
    ticks: kicks.size,
    total_kick: kicks.sum(kick => kick.abs()),
  }

  slack = slack_share * tolerance / F64(@modes.size) + noise_floor
  var banks_by_mode = @modes.map(mode => {
    scales = band.scales(mode, @frequency_error, shaking, slack)
    scales.chunks(bank_size).map(chunk => Bank(mode, chunk, @tick_hz))
  })

  for start in 0..kicks.size by block_ticks {
    end = min(start + block_ticks, kicks.size)
    offsets_to_errors(edit offsets[start..end], kicks[start..end], edit banks_by_mode)
  }

  offsets
}

fn speed_changes(offsets: [F64]) -> List<F64> {
  List.filled_by(offsets.size, tick => {
    (before, last) = (offsets[max(tick - 2, 0)], offsets[max(tick - 1, 0)])
    (offsets[tick] - last) - (last - before) + noise_floor
  })
}
