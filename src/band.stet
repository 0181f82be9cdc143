// Chooses the frequencies that a mode is simulated at, so that little can hide between them.
//
// Write the real frequency as the measured one times 1 + error × cos θ. At any tick, the deflection
// is then a series Σ aₖ cos kθ. Say that its terms past a degree n are small, in that 2 Σ k² |aₖ|
// over them is at most n² × slack. By Bernstein's inequality, its second derivative is at most
// n² × (swing + slack), where the swing is half of its range. So 9n even steps of θ miss a peak by
// at most (π / 9)² / 8 of swing + slack, or under 1.55% of that with the swing that they do see.
//
// An axis's error is at least the sum of its modes' swings, even where they cancel each other. With
// a fifth of the tolerance as each axis's slack, the image is then at most 1.55% of its error plus
// 0.44% of the tolerance further out than is shown. That's where the promised 2% comes from.
import math { pi, tau }
import ./structure { FrequencyError, Mode }

const steps_per_degree = 9

// The share of the tolerance that an axis's modes have as slack, between them.
pub const slack_share = 0.2

// How long a simulation is, and the sum of the sizes of its commands' changes of speed.
pub data Shaking { tick_hz: Int, ticks: Size, total_kick: F64 }

// What the mode's frequency is multiplied by, from one edge of the band to the other.
pub fn scales(mode: Mode, error: FrequencyError, shaking: Shaking, slack: F64) -> List<F64> {
  if error == 0.0 { return [1.0] }

  steps = steps_per_degree * least_degree(mode, error, shaking, slack)
  List.filled_by(steps + 1, step => 1.0 + error * (pi * F64(step) / F64(steps)).cos())
}

// The heights that are tried start where even the narrowest band gains little from a greater one,
// since its degree is down to about 1. They fall by 5% at a time, to about 0.00001. That's below
// the height at which the least damping still outweighs the growth in a band of ±99.9%.
const greatest_height = 20.0
const height_ratio = 0.95
const height_count = 280

// Every height gives a degree that's enough, so this search only saves time. But other heights
// would give other frequencies, and so change the errors within the 2%.
fn least_degree(mode: Mode, error: FrequencyError, shaking: Shaking, slack: F64) -> Size {
  var least = F64.infinity()
  for step in 0..height_count {
    height = greatest_height * height_ratio.powi(step)
    least = min(least, degree(mode, error, shaking, slack, height))
  }

  least.ceil().to_int(1, 1 << 40) else panic("a move's ticks and counts are limited")
}

// If the deflection is at most M for complex θ up to `height` from the real line, then |aₖ| is at
// most 2M × exp(-k × height). Once n × height is 4 or more, the terms past n need a slack of at
// most 8M × exp(-n × height) / height. This solves that for n.
fn degree(mode: Mode, error: FrequencyError, shaking: Shaking, slack: F64, height: F64) -> F64 {
  (ticks, tick_hz, damping) = (F64(shaking.ticks), F64(shaking.tick_hz), mode.damping_ratio)

  // A kick of 1 rings as exp(-decay × t) × sin(angle × t) / angle. There, the first factor and the
  // sine together grow by at most `growth` a tick, and what's left is at most t and 1 / |angle|.
  growth = tau * mode.frequency_hz / tick_hz * (error * damping.hypot(height.sinh()) - damping)
  least_angle = tau * mode.ringing_hz() / tick_hz * (1.0 - error * height.cosh())
  before_growth = mode.coupling.abs() * shaking.total_kick / max(least_angle, 1.0 / ticks)

  exponent = (8.0 * before_growth / (height * slack)).ln() + max(growth, 0.0) * ticks
  max(exponent, 4.0) / height
}
