// Simulates how one axis rings. Each mode is a damped spring that the command's acceleration
// shakes, q'' + 2ζωq' + ω²q = -command'', and the image is at command + Σ coupling × q.
import math { tau }

pub type Hertz = F64 where it >= 0.001, "must be at least 0.001"

pub type DampingRatio = F64
  where it >= 0.0, "can't be negative, or under 0.001 with a frequency error",
    it < 1.0, "must be from 0 to under 1 (2% is 0.02)"

pub type Coupling = F64 where -1e6 <= it <= 1e6, "must be from -1000000 to 1000000"

// How far a real frequency may be from the measured one, as a fraction of it.
pub type FrequencyError = F64 where 0.0 <= it < 1.0

pub data Mode { frequency_hz: Hertz, damping_ratio: DampingRatio, coupling: Coupling = 1.0 }

// Damping makes a mode ring a little below its natural frequency.
pub fn Mode.ringing_hz(self) -> F64 { @frequency_hz * (1.0 - @damping_ratio.powi(2)).sqrt() }

// The ringing shrinks by a factor of e this many times a second.
pub fn Mode.decay_rate(self) -> F64 { @damping_ratio * tau * @frequency_hz }

// In proportion to the ringing that a sudden acceleration leaves.
pub fn Mode.strength(self) -> F64 { @coupling.abs() / @frequency_hz.powi(2) }

// The frequencies that each mode is tried at, as parts of the frequency error. The steps are
// uneven, since a move's ringing has evenly spaced nulls, and even steps could all land on them.
const spread = [-1.0, -0.77, -0.548, -0.299, 0.0, 0.316, 0.437, 0.716, 1.0]

// Added to every kick. Without it a still spring decays into subnormal floats, which are very slow.
const noise_floor = 1e-100

data Complex { re: F64, im: F64 }

// One mode at one frequency. Its state turns and shrinks by `rotation` each tick, which is the
// exact solution for a command that moves at a constant speed between ticks.
type Spring { state: Complex, rotation: Complex, gain: F64 }

fn Spring.new(mode: Mode, frequency_scale: F64, tick_hz: Int) -> Spring {
  angle = tau * mode.ringing_hz() * frequency_scale / F64(tick_hz)
  shrink = (-mode.decay_rate() * frequency_scale / F64(tick_hz)).exp()
  Spring {
    state: Complex { re: 0.0, im: 0.0 },
    rotation: Complex { re: shrink * angle.cos(), im: shrink * angle.sin() },
    gain: -mode.coupling / angle,
  }
}

// Applies a change of speed, and returns the deflection one tick later.
fn Spring.advance(edit self, kick: F64) -> F64 {
  (re, im) = (@state.re + kick, @state.im)
  @state = Complex {
    re: re * @rotation.re - im * @rotation.im,
    im: re * @rotation.im + im * @rotation.re,
  }

  @gain * @state.im
}

// `offset` is how far the command is from its target, and `speed` is its last change.
pub type Structure { springs_by_mode: List<List<Spring>>, offset: F64, speed: F64 = 0.0 }

pub fn Structure.at_rest(
  modes: [Mode],
  frequency_error: FrequencyError,
  tick_hz: Int,
  offset: F64,
) -> Structure {
  scales = spread.map(share => 1.0 + frequency_error * share)
  springs_by_mode = modes.map(mode => scales.map(scale => Spring(mode, scale, tick_hz)))
  Structure { springs_by_mode, offset }
}

// Moves the command to `offset` over one tick, and returns how far from the target the image may
// then be. The modes add up, so taking the extremes of each covers every mix of wrong frequencies.
pub fn Structure.advance(edit self, offset: F64) -> F64 {
  speed = offset - @offset
  kick = speed - @speed + noise_floor
  @offset = offset
  @speed = speed

  var lowest = offset, highest = offset
  for edit springs in @springs_by_mode {
    var low = F64.infinity(), high = -F64.infinity()
    for edit spring in springs {
      deflection = spring.advance(kick)
      if deflection < low { low = deflection }
      if deflection > high { high = deflection }
    }

    lowest += low
    highest += high
  }

  max(lowest.abs(), highest.abs())
}
