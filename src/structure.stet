// Simulates how one axis rings. Each mode is a damped spring that the command's acceleration
// shakes, q'' + 2ζωq' + ω²q = -command'', and the image is at command + Σ coupling × q.
import math { tau }
import ./band { Shaking, slack_share }

pub type Hertz = F64 where it >= 0.001, "must be at least 0.001"

pub type DampingRatio = F64
  where it >= 0.0, "can't be negative, or under 0.001 with a frequency error",
    it < 1.0, "must be from 0 to under 1 (2% is 0.02)"

pub type Coupling = F64 where -1e6 <= it <= 1e6, "must be from -1000000 to 1000000"

// How far a real frequency may be from the measured one, as a fraction of it.
pub type FrequencyError = F64 where 0.0 <= it < 1.0

pub data Mode { frequency_hz: Hertz, damping_ratio: DampingRatio, coupling: Coupling = 1.0 }

// Damping makes a mode ring a little below its natural frequency.
pub fn Mode.ringing_hz(self) -> F64 { @frequency_hz * (1.0 - @damping_ratio.powi(2)).sqrt() }

// The ringing shrinks by a factor of e this many times a second.
pub fn Mode.decay_rate(self) -> F64 { @damping_ratio * tau * @frequency_hz }

// In proportion to the ringing that a sudden acceleration leaves.
pub fn Mode.strength(self) -> F64 { @coupling.abs() / @frequency_hz.powi(2) }

// Added to every kick. Without it a still spring decays into subnormal floats, which are very slow.
const noise_floor = 1e-100

data Complex { re: F64, im: F64 }

// One mode at one frequency. Its state turns and shrinks by `rotation` each tick, which is the
// exact solution for a command that moves at a constant speed between ticks.
type Spring { state: Complex, rotation: Complex, gain: F64 }

fn Spring.new(mode: Mode, frequency_scale: F64, tick_hz: Int) -> Spring {
  angle = tau * mode.ringing_hz() * frequency_scale / F64(tick_hz)
  shrink = (-mode.decay_rate() * frequency_scale / F64(tick_hz)).exp()
  Spring {
    state: Complex { re: 0.0, im: 0.0 },
    rotation: Complex { re: shrink * angle.cos(), im: shrink * angle.sin() },
    gain: -mode.coupling / angle,
  }
}

// Applies a change of speed, and returns the deflection one tick later.
fn Spring.advance(edit self, kick: F64) -> F64 {
  (re, im) = (@state.re + kick, @state.im)
  @state = Complex {
    re: re * @rotation.re - im * @rotation.im,
    im: re * @rotation.im + im * @rotation.re,
  }

  @gain * @state.im
}

// An axis's modes, each of whose frequencies may be anywhere in its band.
pub data Structure { modes: [Mode], frequency_error: FrequencyError, tick_hz: Int }

// Takes how far the command is from its target at each tick, starting at rest, and returns how far
// the image may be. Each error is one that some mix of frequencies really gives. How near that is
// to the worst depends on `tolerance`, which is in counts like the rest (see ./band).
pub fn Structure.errors(self, take offsets: List<F64>, tolerance: F64) -> List<F64> {
  kicks = speed_changes(offsets)
  shaking = Shaking {
    tick_hz: @tick_hz,
    ticks: kicks.size,
    total_kick: kicks.sum(kick => kick.abs()),
  }

  slack = slack_share * tolerance / F64(@modes.size) + noise_floor
  var springs_by_mode = @modes.map(mode => {
    band.scales(mode, @frequency_error, shaking, slack).map(scale => Spring(mode, scale, @tick_hz))
  })

  // The modes add up, so taking the extremes of each covers every mix of wrong frequencies.
  for tick, edit offset in offsets {
    var lowest = offset, highest = offset
    for edit springs in springs_by_mode {
      var low = F64.infinity(), high = -F64.infinity()
      for edit spring in springs {
        deflection = spring.advance(kicks[tick] + noise_floor)
        if deflection < low { low = deflection }
        if deflection > high { high = deflection }
      }

      lowest += low
      highest += high
    }

    offset = max(lowest.abs(), highest.abs())
  }

  offsets
}

fn speed_changes(offsets: [F64]) -> List<F64> {
  List.filled_by(offsets.size, tick => {
    (before, last) = (offsets[max(tick - 2, 0)], offsets[max(tick - 1, 0)])
    (offsets[tick] - last) - (last - before)
  })
}
