import math { pi }

// A plain model: a mass on a spring whose other end follows the command, integrated in small steps.
// Returns the stretch of the spring at each tick.
fn stretches(offsets: [F64], hz: F64, damping: F64, tick_hz: Int) -> List<F64> {
  substeps = 2000
  (omega, dt) = (2.0 * pi * hz, 1.0 / F64(tick_hz * substeps))
  var position = offsets[0], velocity = 0.0, stretched: List<F64> = [0.0]
  for tick in 1..offsets.size {
    base_speed = (offsets[tick] - offsets[tick - 1]) * F64(tick_hz)
    for step in 0..substeps {
      base = offsets[tick - 1] + base_speed * (F64(step) + 0.5) * dt
      position += velocity * dt / 2.0
      pull = omega * omega * (base - position) + 2.0 * damping * omega * (base_speed - velocity)
      velocity += pull * dt
      position += velocity * dt / 2.0
    }

    stretched.push(position - offsets[tick])
  }

  stretched
}

test "the error is the worst of every mix of frequencies in a plain integration" {
  offsets = List.filled_by(80, tick => -F64(max(10 - tick, 0).pow(2)))
  modes = [
    Mode { frequency_hz: 2.0, damping_ratio: each(0.0, 0.05, 0.6), coupling: 0.7 },
    Mode { frequency_hz: 5.5, damping_ratio: 0.02, coupling: -0.2 },
  ]

  scales = [0.9, 0.923, 0.9452, 0.9701, 1.0, 1.0316, 1.0437, 1.0716, 1.1]
  slow = scales.map(scale => stretches(offsets, 2.0 * scale, modes[0].damping_ratio, 50))
  fast = scales.map(scale => stretches(offsets, 5.5 * scale, 0.02, 50))

  var structure = Structure.at_rest(modes, 0.1, 50, offsets[0])
  for tick, offset in offsets {
    var worst = 0.0
    for a in slow {
      for b in fast {
        worst = max(worst, (offset + 0.7 * a[tick] - 0.2 * b[tick]).abs())
      }
    }

    expect structure.advance(offset).is_near(worst, 0.005)
  }
}

test "an axis with no modes is wherever it's commanded" {
  var structure = Structure.at_rest([], 0.05, 100, -7.0)
  expect structure.advance(-3.0) == 3.0
  expect structure.advance(0.0) == 0.0
}

test "a ramp that lasts one period leaves no ringing, unless the frequency is wrong" {
  (frequency_error, rings) = each((0.0, false), (0.05, true))
  modes = [Mode { frequency_hz: 2.0, damping_ratio: 0.0 }]
  var structure = Structure.at_rest(modes, frequency_error, 100, -50.0)
  errors = List.filled_by(200, tick => structure.advance(F64(min(tick - 50, 0))))
  expect errors[50..].any(error => error > 1e-9) == rings
}

// A ramp leaves no ringing at any frequency that fits it a whole number of times. Round numbers
// make that common: 40 s fits 1.9 Hz, 1.925 Hz, 1.95 Hz and so on, but nothing in between.
test "ringing can't hide between the frequencies that are tried" {
  ticks = 100 * each(1..=40)
  modes = [Mode { frequency_hz: 2.0, damping_ratio: 0.0 }]
  var structure = Structure.at_rest(modes, 0.05, 10, -F64(ticks))
  errors = List.filled_by(ticks + 50, tick => structure.advance(F64(min(tick - ticks, 0))))

  // Starting and stopping each swing it by speed / ω, and somewhere in the band they add up.
  // Nine frequencies won't hit that spot, but they have to see most of it.
  worst = 2.0 * 10.0 / (2.0 * pi * 2.0)
  expect errors[ticks..].any(error => error > 0.6 * worst)
}

// Arithmetic on subnormal floats is tens of times slower on many processors. This ringing shrinks
// by a factor of 1e300 in about 5,300 ticks. The error is squared later, so that's checked too.
test "ringing that has died away never reaches the floats that are slow" {
  modes = [Mode { frequency_hz: 2.1, damping_ratio: 0.1 }]
  var structure = Structure.at_rest(modes, each(0.0, 0.05), 10, -1.0)
  errors = List.filled_by(10_000, _ => structure.advance(0.0))
  expect errors[5000..].all(error => error < 1e-50 and error.powi(2) >= F64.smallest_normal())
}
