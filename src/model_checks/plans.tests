// Checks whole plans and their traces against the plain model.
import /src/model { PlainAxis, PlainBand, PlainWatch, Row }
import /src/plan { Trial, moves }
import /src/samples { SampleAxis, SampleMode, Star, Telescope, example }
import ./sketches { AxisSketch, Exposures, Sketch, Small, expose }
import ./traces { Sent, first_move, plain_axis, traced_rows }

fn sent_by(sketch: Sketch, axis: AxisSketch, counts: List<Int>) -> PlainAxis {
  PlainAxis {
    counts,
    counts_per_turn: axis.counts_per_turn,
    modes: axis.plain_modes(sketch.least_damping()),
    tick_hz: sketch.tick_hz(),
  }
}

fn expect_command(axis: AxisSketch, sent: PlainAxis, from: Int, to: Int, command_end: Int) {
  travel = axis.travel()
  expect sent.counts[0] == travel.count(from)
  expect sent.counts.all(count => travel.has_count(count))
  expect command_end < sent.counts.size
  expect sent.counts[command_end..].all(count => count == travel.count(to))

  // Rounding adds less than one count to a speed, and less than two to a change of speed.
  for tick in 0..sent.counts.size {
    expect sent.speed(tick) * (to - from) >= 0
    expect (sent.speed(tick).abs() - 1) * 360 * sent.tick_hz < axis.max_speed * axis.counts_per_turn
    expect (sent.acceleration(tick).abs() - 2) * 360 * sent.tick_hz * sent.tick_hz
      < axis.max_acceleration * axis.counts_per_turn
  }
}

// How long a move is watched, if its shapers have these trials.
fn watch_of(sketch: Sketch, trials: [Trial], exposure: Int) -> PlainWatch {
  longest = trials.map(trial => trial.command_end).max() else panic("`none` is always tried")
  wait = (F64(sketch.settle) / 5.0 * F64(sketch.tick_hz())).round().to_int()
    else panic("it's a few seconds")

  modes = sketch.azimuth.plain_modes(0.0) + sketch.elevation.plain_modes(0.0)
  hertz = modes.map(mode => mode.hz * (1.0 - F64(sketch.error_percent) / 100.0))
  slowest = hertz.map(hz => (F64(sketch.tick_hz()) / hz).ceil()).max() else 0.0
  period = slowest.to_int() else panic("a period is under a second or two")
  PlainWatch { deadline: longest + wait, last_tick: longest + wait + period, exposure }
}

// Checks one shaper's trace of a move between two pairs of angles, and what the plan says of it.
fn expect_trial(
  sketch: Sketch,
  trial: Trial,
  rows: [Row],
  watch: PlainWatch,
  from: (Int, Int),
  to: (Int, Int),
) {
  azimuth = sent_by(sketch, sketch.azimuth, rows.map(row => row.azimuth_count))
  elevation = sent_by(sketch, sketch.elevation, rows.map(row => row.elevation_count))
  expect_command(sketch.azimuth, azimuth, from.0, to.0, trial.command_end)
  expect_command(sketch.elevation, elevation, from.1, to.1, trial.command_end)

  spread = F64(sketch.error_percent) / 100.0
  band = PlainBand { low: 1.0 - spread, high: 1.0 + spread }
  ready = trial.ready else rows.size - 1
  for tick in Set.of([0, trial.command_end / 2, trial.command_end, ready, rows.size - 1]) {
    worst = azimuth.error(band, tick).hypot(elevation.error(band, tick))
    shown = rows[tick].error_arcsec
    expect rows[tick].tick == tick
    if sketch.error_percent == 0 { expect shown.is_near(worst, 1e-5) }

    // No mix is more than 2% worse than is shown, and some mix is as bad, as near as a sweep tells.
    expect worst <= shown + 0.02 * max(shown, sketch.tolerance_arcsec())
    expect shown <= 1.001 * worst + 1e-5
  }

  errors = rows.map(row => row.error_arcsec)
  expect rows.size - 1 == watch.end(trial.ready else watch.deadline)
  expect trial.ready == watch.opening(errors, sketch.tolerance_arcsec())

  leftover = errors[watch.deadline..].max() else panic("it has a last row")
  expect trial.leftover_arcsec.is_near(leftover, 1e-5)
}

test "any telescope's plan and traces agree with a plain model" (
  sketch: Sketch,
  exposures: Exposures,
) {
  set_time_limit(120s)
  var setup = sketch.setup()
  expose(edit setup, exposures)
  planned = moves(setup)
  var from = (Int(sketch.azimuth.start), Int(sketch.elevation.start))
  for at, (bearing, elevation) in sketch.targets() {
    winding = sketch.azimuth.travel().winding(from.0, bearing)
    if not sketch.elevation.travel().low <= elevation <= sketch.elevation.travel().high {
      expect planned[at].outcome is :out_of_reach(:elevation)
    } else if winding is some(azimuth) {
      :planned(comparison) = planned[at].outcome else panic("a pointing in reach is planned")
      expect comparison.trials.size
        == 1 + 4 * max(sketch.azimuth.modes.size, sketch.elevation.modes.size)

      to = (azimuth, elevation)
      watch = watch_of(sketch, comparison.trials, setup.pointings[at].exposure_ticks)
      expect_trial(sketch, comparison.best, traced_rows(setup, at + 1, none), watch, from, to)
      for trial in comparison.trials {
        expect_trial(
          sketch,
          trial,
          traced_rows(setup, at + 1, trial.design.name()),
          watch,
          from,
          to,
        )
      }

      from = to
    } else {
      expect planned[at].outcome is :out_of_reach(:azimuth)
    }
  }
}

data Beat { gap: Small, error: Small, shaper: Small, seconds: Small, real: (Small, Small) }

// Two close modes that cancel at first, which the sketches above almost never have. The tolerance
// is just above what one shaper has left at the deadline, before the modes add up. Each is really
// at a frequency that's drawn from its band.
test "no shaper that's called ready lets two close modes spoil the exposure" (beat: Beat) {
  set_time_limit(120s)
  second_hz = 2.11 + F64(beat.gap) / 500.0
  var setup = Telescope {
    ..example,
    tick_hz: 25,
    tolerance_arcsec: 1.0,
    frequency_error_percent: 0.0,
    max_settle_s: 1.0,
    azimuth: SampleAxis {
      ..example.azimuth,
      modes: [
        SampleMode { frequency_hz: 2.1, damping_ratio: 0.002, coupling: 0.5 },
        SampleMode { frequency_hz: second_hz, damping_ratio: 0.002, coupling: -0.5 },
      ],
    },
    elevation: SampleAxis { ..example.elevation, modes: [] },
    pointings: [Star { azimuth_deg: 180.01, elevation_deg: 60.0 }],
  }.setup()

  setup.frequency_error = F64(beat.error) / 10_000.0
  setup.tolerance_arcsec = 1.1 * first_move(setup).trials[beat.shaper % 9].leftover_arcsec
  setup.pointings[0].exposure_ticks = 25 * beat.seconds

  for trial in first_move(setup).trials {
    ready = trial.ready else continue
    close = ready + 25 * beat.seconds
    var sent = Sent {}
    sent.add(traced_rows(setup, 1, trial.design.name()), max(close, trial.command_end) + 1)

    var real = plain_axis(setup.azimuth, sent.azimuth)
    real.modes[0].hz *= 1.0 + setup.frequency_error * F64(beat.real.0 - 10) / 10.0
    real.modes[1].hz *= 1.0 + setup.frequency_error * F64(beat.real.1 - 10) / 10.0
    for tick in ready..=close {
      expect real.error(PlainBand { low: 1.0, high: 1.0 }, tick) <= 1.02 * setup.tolerance_arcsec
    }
  }
}
