// Checks that the frequencies that are simulated cover the whole band, to within the promised 2%.
import math { pi }
import /src/candidate { candidates }
import /src/model { PlainAxis, PlainBand, PlainMode }
import /src/night { Night }
import /src/plan { Trial }
import /src/samples { SampleAxis, SampleMode, Star, Telescope, example, nods, small }
import /src/setup { Setup }
import /src/stop { stops }
import /src/structure { Mode, Structure }
import /src/trace { Trace }
import ./nights { expect_night_fits_model }
import ./traces { Sent, first_move, plain_axis, printed_rows, traced_rows }

// One axis, under any command.

// A ramp leaves no ringing at any frequency that fits it a whole number of times. Round numbers
// make that common: 40 s fits 1.9 Hz, 1.925 Hz, 1.95 Hz and so on, but nothing in between.
test "ringing can't hide between the frequencies that are tried" {
  ticks = 100 * each(1..=40)
  modes = [Mode { frequency_hz: 2.0, damping_ratio: 0.0 }]
  offsets = List.filled_by(ticks + 50, tick => F64(min(tick - ticks, 0)))
  errors = Structure { modes, frequency_error: 0.05, tick_hz: 10 }.errors(offsets, 0.001)

  // Starting and stopping each swing it by speed / ω, and somewhere in the band they add up.
  worst = 2.0 * 10.0 / (2.0 * pi * 2.0)
  expect errors[ticks..].any(error => error > 0.98 * worst)
}

test "a tolerance of next to nothing still calls for a limited number of frequencies" {
  modes = [Mode { frequency_hz: 2.1, damping_ratio: 0.02 }]
  structure = Structure { modes, frequency_error: 0.05, tick_hz: 100 }
  expect structure.errors([-1000.0, 0.0, 0.0], each(1e-305, 0.0)).all(error => 0.0 < error < 2000.0)
}

// These go further than a telescope's moves do: a few sudden jumps, and then a long wait.
type Digit = Int where 0 <= it <= 9
type Jumps = List<(u8, i16)> where 1 <= it.size <= 4
type WildModes = List<WildMode> where 1 <= it.size <= 3

data WildMode { frequency: Digit, damping: Digit, coupling: Digit }

const wild_errors = [0.1, 0.05, 0.2, 0.02, 0.5, 0.005, 0.9, 1e-4, 0.999, 1e-9]
const wild_dampings = [0.001, 0.01, 0.003, 0.03, 0.1, 0.002, 0.3, 0.05, 0.7, 0.999]
const wild_couplings = [1.0, -1.0, 0.5, -0.3, 10.0, -10.0, 0.01, 1000.0, -1000.0, 0.0]

fn expect_band_covered(jumps: Jumps, wild_modes: WildModes, error: Digit, tolerance_digits: Digit) {
  counts = List.filled_by(600, tick => {
    jumps.sum(((at, size)) => if tick <= Int(at) { Int(size) } else { 0 })
  })

  modes = wild_modes.map(mode => Mode {
    frequency_hz: 24.0 / F64(1 + mode.frequency * mode.frequency),
    damping_ratio: wild_dampings[mode.damping],
    coupling: wild_couplings[mode.coupling],
  })

  (frequency_error, tolerance) = (wild_errors[error], 1000.0 * 0.1.powi(tolerance_digits))
  errors = Structure { modes, frequency_error, tick_hz: 100 }.errors(
    counts.map(count => F64(count)),
    tolerance,
  )

  // With this encoder, a count is an arcsecond.
  plain = PlainAxis {
    counts,
    counts_per_turn: 1_296_000,
    modes: modes.map(mode => PlainMode {
      hz: mode.frequency_hz,
      damping: mode.damping_ratio,
      coupling: mode.coupling,
    }),
    tick_hz: 100,
  }

  for tick in 5..600 by 66 {
    worst = plain.error(PlainBand { low: 1.0 - frequency_error, high: 1.0 + frequency_error }, tick)
    expect worst <= errors[tick] + 0.0155 * (errors[tick] + 0.2 * tolerance)
    expect errors[tick] <= 1.001 * worst + 0.001 * tolerance
  }
}

test "under any command, no frequencies in the band are 2% worse than is shown" (
  jumps: Jumps,
  wild_modes: WildModes,
  error: Digit,
  tolerance_digits: Digit,
) {
  set_time_limit(120s)
  expect_band_covered(jumps, wild_modes, error, tolerance_digits)
}

test "the worst frequency may be just inside the band's edge" {
  expect_band_covered([(2, 4), (10, 4)], [WildMode { frequency: 2, damping: 9, coupling: 7 }], 6, 0)
}

// Moves that ring much more at one frequency in the band than at those around it.

fn best_trial(setup: Setup) -> Trial { first_move(setup).best }

// The first move's worst error in the half second from `start`, if every frequency is really
// multiplied by `scale`.
fn worst_from(setup: Setup, shaper_name: Text, start: Int, scale: F64) -> F64 {
  rows = traced_rows(setup, 1, shaper_name)
  azimuth = plain_axis(setup.azimuth, rows.map(row => row.azimuth_count))
  elevation = plain_axis(setup.elevation, rows.map(row => row.elevation_count))

  real = PlainBand { low: scale, high: scale }
  var worst = 0.0
  for tick in start..start + setup.tick_hz / 2 {
    worst = max(worst, azimuth.error(real, tick).hypot(elevation.error(real, tick)))
  }

  worst
}

test "a ready image is steady if every frequency is 2.2% high" {
  set_time_limit(120s)
  (max_settle_s, is_ready) = each((20.0, false), (30.0, true))
  setup = Telescope {
    ..example,
    tick_hz: 100,
    tolerance_arcsec: 0.05,
    frequency_error_percent: 10.0,
    max_settle_s,
    azimuth: SampleAxis {
      ..example.azimuth,
      modes: [
        SampleMode { frequency_hz: 2.13, damping_ratio: 0.005, coupling: 0.7 },
        SampleMode { frequency_hz: 4.33, damping_ratio: 0.02, coupling: 0.2 },
      ],
    },
    elevation: SampleAxis {
      ..example.elevation,
      modes: [
        SampleMode { frequency_hz: 3.11, damping_ratio: 0.005, coupling: 0.6 },
        SampleMode { frequency_hz: 5.41, damping_ratio: 0.02, coupling: 0.25 },
      ],
    },
    pointings: [Star { azimuth_deg: 208.954, elevation_deg: 58.957 }],
  }.setup()

  best = best_trial(setup)
  expect (best.ready is not none) == is_ready
  if best.ready is some(ready) {
    expect worst_from(setup, best.design.name(), ready, 1.022) <= 1.02 * 0.05
  }
}

// The azimuth cruises at 36.0213 counts a tick, so it takes an extra count 2.13 times a second.
// That shakes a 2.1 Hz mode that's really 1.43% high, and no shaper helps, since rounding comes
// last.
fn in_time_with_rounding(damping_ratio: F64, max_settle_s: F64) -> Setup {
  Telescope {
    ..small,
    tolerance_arcsec: 10.0,
    frequency_error_percent: 10.0,
    max_settle_s,
    azimuth: SampleAxis {
      ..small.azimuth,
      max_speed_deg_s: 1.000593,
      modes: [SampleMode { frequency_hz: 2.1, damping_ratio }],
    },
    pointings: [Star { azimuth_deg: 159.9407, elevation_deg: 45.0 }],
  }.setup()
}

test "a move isn't ready while the rounding to counts has left it ringing" {
  best = best_trial(in_time_with_rounding(damping_ratio: each(0.001, 0.005), max_settle_s: 10.0))
  expect best.ready is none and best.leftover_arcsec > 10.0
}

test "it's ready once that ringing has died away" {
  set_time_limit(120s)
  best = best_trial(in_time_with_rounding(damping_ratio: 0.001, max_settle_s: 240.0))
  expect best.design.name() == "ZV-1"
  expect best.ready is some(tick) and 27_937 <= tick <= 28_102
}

// Nights.

// Nods in step with a mode build it up, in a part of the band that narrows as the night goes on.
// It's soon far narrower than the frequencies of one move could find.
test "the band is covered after many moves in step with a lightly damped mode" {
  set_time_limit(120s)
  setup = Telescope {
    ..example,
    tick_hz: 20,
    tolerance_arcsec: 0.01,
    frequency_error_percent: 10.0,
    max_settle_s: 0.0,
    azimuth: SampleAxis {
      ..example.azimuth,
      modes: [SampleMode { frequency_hz: each(4.1, 6.7), damping_ratio: 0.001, coupling: 1.0 }],
    },
    elevation: SampleAxis { ..example.elevation, modes: [] },
    pointings: nods(List.filled(100, 1.0)),
  }.setup()

  tried = candidates(setup)
  night = Night(setup, stops(setup, tried), tried[0])
  expect night.misses() == 100

  var sent = Sent {}
  for number in 1..=100 {
    sent.add(traced_rows(setup, number, "none"), night.end / 100)
  }

  rows = printed_rows(Trace.in_night(setup, 100, "none"))
  for tick, row in rows[..rows.size - 1] {
    sent.expect_error(setup, 99 * night.end / 100 + tick, row.error_arcsec)
  }
}

// So its frequencies can't be chosen by the other axis's moves, or by the last move alone.
test "the band is covered for an axis that moved alone, and is now left ringing" {
  (azimuth_deg, elevation_deg) = each((181.0, 60.0), (180.0, 61.0))
  star = Star { azimuth_deg, elevation_deg }
  mode = SampleMode { frequency_hz: 3.1, damping_ratio: 0.005, coupling: 1.0 }
  setup = Telescope {
    ..example,
    tick_hz: 20,
    tolerance_arcsec: 0.01,
    frequency_error_percent: 10.0,
    max_settle_s: 5.0,
    azimuth: SampleAxis { ..example.azimuth, modes: [mode] },
    elevation: SampleAxis { ..example.elevation, modes: [mode] },
    pointings: [star, star],
  }.setup()

  tried = candidates(setup)
  expect_night_fits_model(setup, Night(setup, stops(setup, tried), tried[0]), 0)
}
