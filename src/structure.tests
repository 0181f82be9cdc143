import math { pi }

// A plain model: a mass on a spring whose other end follows the command, integrated in small steps.
// Returns the stretch of the spring at each tick.
fn stretches(offsets: [F64], hz: F64, damping: F64, tick_hz: Int) -> List<F64> {
  substeps = 2000
  (omega, dt) = (2.0 * pi * hz, 1.0 / F64(tick_hz * substeps))
  var position = offsets[0], velocity = 0.0, stretched: List<F64> = [0.0]
  for tick in 1..offsets.size {
    base_speed = (offsets[tick] - offsets[tick - 1]) * F64(tick_hz)
    for step in 0..substeps {
      base = offsets[tick - 1] + base_speed * (F64(step) + 0.5) * dt
      position += velocity * dt / 2.0
      pull = omega * omega * (base - position) + 2.0 * damping * omega * (base_speed - velocity)
      velocity += pull * dt
      position += velocity * dt / 2.0
    }

    stretched.push(position - offsets[tick])
  }

  stretched
}

fn errors_of(
  modes: [Mode],
  frequency_error: FrequencyError,
  tick_hz: Int,
  offsets: [F64],
) -> List<F64> {
  Structure { modes, frequency_error, tick_hz }.errors(copy offsets, 0.001)
}

test "the error is the worst of every mix of frequencies in a plain integration" {
  offsets = List.filled_by(80, tick => -F64(max(10 - tick, 0).pow(2)))
  modes = [
    Mode { frequency_hz: 2.0, damping_ratio: each(0.0, 0.05, 0.6), coupling: 0.7 },
    Mode { frequency_hz: 5.5, damping_ratio: 0.02, coupling: -0.2 },
  ]

  frequency_error = each(0.0, 0.1)
  scales = List.filled_by(201, step => 1.0 + frequency_error * F64(step - 100) / 100.0)
  slow = scales.map(scale => stretches(offsets, 2.0 * scale, modes[0].damping_ratio, 50))
  fast = scales.map(scale => stretches(offsets, 5.5 * scale, 0.02, 50))

  for tick, error in errors_of(modes, frequency_error, 50, offsets) {
    var worst = 0.0
    for a in slow {
      for b in fast {
        worst = max(worst, (offsets[tick] + 0.7 * a[tick] - 0.2 * b[tick]).abs())
      }
    }

    expect error <= worst + 0.005
    expect worst <= 0.005 + if frequency_error == 0.0 { error } else { 1.02 * error }
  }
}

test "an axis with no modes is wherever it's commanded" {
  expect errors_of([], 0.05, 100, [-7.0, -3.0, 0.0]) == [7.0, 3.0, 0.0]
}

test "a ramp that lasts one period leaves no ringing, unless the frequency is wrong" {
  (frequency_error, rings) = each((0.0, false), (0.05, true))
  modes = [Mode { frequency_hz: 2.0, damping_ratio: 0.0 }]
  offsets = List.filled_by(200, tick => F64(min(tick - 50, 0)))
  expect errors_of(modes, frequency_error, 100, offsets)[50..].any(error => error > 1e-9) == rings
}

// Arithmetic on subnormal floats is tens of times slower on many processors. This ringing shrinks
// by a factor of 1e300 in about 5,300 ticks. The error is squared later, so that's checked too.
test "ringing that has died away never reaches the floats that are slow" {
  modes = [Mode { frequency_hz: 2.1, damping_ratio: 0.1 }]
  errors = errors_of(modes, each(0.0, 0.05), 10, [-1.0] + List.filled(10_000, 0.0))
  expect errors[5000..].all(error => error < 1e-50 and error.powi(2) >= F64.smallest_normal())
}

test "ringing carries over from one command to the next, across any wait" {
  modes = [
    Mode { frequency_hz: 2.0, damping_ratio: each(0.0, 0.01), coupling: 0.7 },
    Mode { frequency_hz: 5.5, damping_ratio: 0.002, coupling: -0.2 },
  ]

  // The first command stops dead, so its last change of speed is a large one.
  (first, wait, second) = ([-9.0, -5.0, 0.0], each(0, 1, 2, 7, 300), [0.0, 4.0, 6.0, 6.0, 6.0])
  whole = (copy first[..]) + List.filled(wait, 0.0) + (copy second[..])
  structure = Structure { modes, frequency_error: each(0.0, 0.1), tick_hz: 50 }

  var ringing = structure.at_rest(whole.size, total_kick(whole), 0.001)
  _ = ringing.follow(copy first[..])
  ringing.coast(wait)
  at_once = structure.errors(whole, 0.001)[first.size + wait..]
  for tick, error in ringing.follow(copy second[..]) { expect error.is_near(at_once[tick], 1e-9) }
}
