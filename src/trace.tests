// These tests go from a file's text to its plan and traces, and check them against ./model.
import csv
import ./model {
  PlainAxis, PlainBand, PlainMode, PlainTravel, PlainWatch, Row, blended, listed_copies,
}
import ./night { Night, Survey, mount_before }
import ./plan { Comparison, Trial, moves }
import ./report { shaper_table }
import ./samples { SampleAxis, SampleMode, Star, Telescope, example, nods, small }
import ./setup { Axis }

fn printed_rows(traced: Trace) -> List<Row> {
  var printed = List<u8>()
  traced.write_csv(bytes => printed.extend(bytes))
  csv.decode<Row>(printed.utf8_lossy(), ',')
}

fn traced_rows(setup: Setup, number: Int, shaper_name: Text?) -> List<Row> {
  printed_rows(Trace(setup, number, shaper_name))
}

// The parts of a generated file. The ranges keep a simulation to some hundreds of ticks.
type Tenths = Int where -4000 <= it <= 4000
type Reach = Int where 100 <= it <= 3000
type Encoder = Int where 1000 <= it <= 100_000_000
type Limit = Int where 60 <= it <= 200
type Small = Int where 0 <= it <= 20
type FewSteps = Int where 1 <= it <= 100
type ModeSketches = List<ModeSketch> where it.size <= 2
type Pointings = List<(Tenths, Tenths)> where 1 <= it.size <= 3
type Exposures = [Small; 4]

data ModeSketch { frequency: Small, damping: Small, coupling: Small }

data AxisSketch {
  counts_per_turn: Encoder,
  start: Tenths,
  below: Reach,
  above: Reach,
  max_speed: Limit,
  max_acceleration: Limit,
  ramp: Small,
  modes: ModeSketches,
}

data Sketch {
  rate: Small,
  weight_steps: FewSteps?,
  tolerance: Small,
  error_percent: Small,
  settle: Small,
  azimuth: AxisSketch,
  elevation: AxisSketch,
  pointings: Pointings,
}

fn in_degrees(tenths: Int) -> F64 { F64(tenths) / 10.0 }

fn AxisSketch.travel(self) -> PlainTravel {
  PlainTravel { low: @start - @below, high: @start + @above, counts_per_turn: @counts_per_turn }
}

fn AxisSketch.plain_modes(self, least_damping: F64) -> List<PlainMode> {
  @modes.map(mode => PlainMode {
    hz: 1.1 + F64(mode.frequency) / 4.0,
    damping: max(F64(mode.damping) / 100.0, least_damping),
    coupling: 1.0 - F64(mode.coupling) / 10.0,
  })
}

fn AxisSketch.sample(self, least_damping: F64) -> SampleAxis {
  SampleAxis {
    counts_per_turn: @counts_per_turn,
    min_deg: in_degrees(@travel().low),
    max_deg: in_degrees(@travel().high),
    start_deg: in_degrees(@start),
    max_speed_deg_s: F64(@max_speed),
    max_acceleration_deg_s2: F64(@max_acceleration),
    ramp_s: F64(@ramp) / 40.0,
    modes: @plain_modes(least_damping).map(mode => SampleMode {
      frequency_hz: mode.hz,
      damping_ratio: mode.damping,
      coupling: mode.coupling,
    }),
  }
}

fn Sketch.tick_hz(self) -> Int { 20 + @rate }

fn Sketch.least_damping(self) -> F64 {
  if @error_percent > 0 { 0.001 } else { 0.0 }
}

fn Sketch.tolerance_arcsec(self) -> F64 { 10.123 * F64(1 + @tolerance * @tolerance) }

// An elevation is drawn as an offset from the start, so that most of them are within reach.
fn Sketch.targets(self) -> List<(Int, Int)> {
  @pointings.map(((bearing, offset)) => (Int(bearing), @elevation.start + offset / 8))
}

fn Sketch.setup(self) -> Setup {
  Telescope {
    tick_hz: @tick_hz(),
    weight_steps: @weight_steps,
    tolerance_arcsec: @tolerance_arcsec(),
    frequency_error_percent: F64(@error_percent),
    max_settle_s: F64(@settle) / 5.0,
    azimuth: @azimuth.sample(@least_damping()),
    elevation: @elevation.sample(@least_damping()),
    pointings: @targets().map(((bearing, elevation)) => Star {
      azimuth_deg: in_degrees(bearing),
      elevation_deg: in_degrees(elevation),
    }),
  }.setup()
}

fn expose(edit setup: Setup, exposures: Exposures) {
  for at, edit pointing in setup.pointings {
    pointing.exposure_ticks = exposures[at] * exposures[at] / 2
  }
}

fn Sketch.sent(self, axis: AxisSketch, counts: List<Int>) -> PlainAxis {
  PlainAxis {
    counts,
    counts_per_turn: axis.counts_per_turn,
    modes: axis.plain_modes(@least_damping()),
    tick_hz: @tick_hz(),
  }
}

fn expect_command(axis: AxisSketch, sent: PlainAxis, from: Int, to: Int, command_end: Int) {
  travel = axis.travel()
  expect sent.counts[0] == travel.count(from)
  expect sent.counts.all(count => travel.has_count(count))
  expect command_end < sent.counts.size
  expect sent.counts[command_end..].all(count => count == travel.count(to))

  // Rounding adds less than one count to a speed, and less than two to a change of speed.
  for tick in 0..sent.counts.size {
    expect sent.speed(tick) * (to - from) >= 0
    expect (sent.speed(tick).abs() - 1) * 360 * sent.tick_hz < axis.max_speed * axis.counts_per_turn
    expect (sent.acceleration(tick).abs() - 2) * 360 * sent.tick_hz * sent.tick_hz
      < axis.max_acceleration * axis.counts_per_turn
  }
}

// How long a move is watched, if its shapers have these trials.
fn Sketch.watch(self, trials: [Trial], exposure: Int) -> PlainWatch {
  longest = trials.map(trial => trial.command_end).max() else panic("`none` is always tried")
  wait = (F64(@settle) / 5.0 * F64(@tick_hz())).round().to_int() else panic("it's a few seconds")

  modes = @azimuth.plain_modes(0.0) + @elevation.plain_modes(0.0)
  hertz = modes.map(mode => mode.hz * (1.0 - F64(@error_percent) / 100.0))
  slowest = hertz.map(hz => (F64(@tick_hz()) / hz).ceil()).max() else 0.0
  period = slowest.to_int() else panic("a period is under a second or two")
  PlainWatch { deadline: longest + wait, last_tick: longest + wait + period, exposure }
}

// Checks one shaper's trace of a move between two pairs of angles, and what the plan says of it.
fn Sketch.expect_trial(
  self,
  trial: Trial,
  rows: [Row],
  watch: PlainWatch,
  from: (Int, Int),
  to: (Int, Int),
) {
  azimuth = @sent(@azimuth, rows.map(row => row.azimuth_count))
  elevation = @sent(@elevation, rows.map(row => row.elevation_count))
  expect_command(@azimuth, azimuth, from.0, to.0, trial.command_end)
  expect_command(@elevation, elevation, from.1, to.1, trial.command_end)

  spread = F64(@error_percent) / 100.0
  band = PlainBand { low: 1.0 - spread, high: 1.0 + spread }
  ready = trial.ready else rows.size - 1
  for tick in Set.of([0, trial.command_end / 2, trial.command_end, ready, rows.size - 1]) {
    worst = azimuth.error(band, tick).hypot(elevation.error(band, tick))
    shown = rows[tick].error_arcsec
    expect rows[tick].tick == tick
    if @error_percent == 0 { expect shown.is_near(worst, 1e-5) }

    // No mix is more than 2% worse than is shown, and some mix is as bad, as near as a sweep tells.
    expect worst <= shown + 0.02 * max(shown, @tolerance_arcsec())
    expect shown <= 1.001 * worst + 1e-5
  }

  errors = rows.map(row => row.error_arcsec)
  expect rows.size - 1 == watch.end(trial.ready else watch.deadline)
  expect trial.ready == watch.opening(errors, @tolerance_arcsec())

  leftover = errors[watch.deadline..].max() else panic("it has a last row")
  expect trial.leftover_arcsec.is_near(leftover, 1e-5)
}

test "any telescope's plan and traces agree with a plain model" (
  sketch: Sketch,
  exposures: Exposures,
) {
  set_time_limit(120s)
  var setup = sketch.setup()
  expose(edit setup, exposures)
  planned = moves(setup)
  var from = (Int(sketch.azimuth.start), Int(sketch.elevation.start))
  for at, (bearing, elevation) in sketch.targets() {
    winding = sketch.azimuth.travel().winding(from.0, bearing)
    if not sketch.elevation.travel().low <= elevation <= sketch.elevation.travel().high {
      expect planned[at].outcome is :out_of_reach(:elevation)
    } else if winding is some(azimuth) {
      :planned(comparison) = planned[at].outcome else panic("a pointing in reach is planned")
      expect comparison.trials.size
        == 1 + 4 * max(sketch.azimuth.modes.size, sketch.elevation.modes.size)

      to = (azimuth, elevation)
      watch = sketch.watch(comparison.trials, setup.pointings[at].exposure_ticks)
      sketch.expect_trial(comparison.best, traced_rows(setup, at + 1, none), watch, from, to)
      for trial in comparison.trials {
        sketch.expect_trial(trial, traced_rows(setup, at + 1, trial.design.name()), watch, from, to)
      }

      from = to
    } else {
      expect planned[at].outcome is :out_of_reach(:azimuth)
    }
  }
}

// The night's model, below, checks that a night sends the counts of these same traces.
test "any telescope's traces are made of the copies that shapers lists" (sketch: Sketch) {
  set_time_limit(120s)
  setup = sketch.setup()
  table_text = shaper_table(candidates(setup), sketch.weight_steps is not none)
  for move in moves(setup) {
    :planned(comparison) = move.outcome else continue
    unshaped = traced_rows(setup, move.number, "none")
    for trial in comparison.trials {
      name = trial.design.name()
      rows = traced_rows(setup, move.number, name)
      for axis in ["azimuth", "elevation"] {
        copies = listed_copies(table_text, name, axis)
        expect copies.all(one => one.weight > 0)
        expect copies.all(one => one.steps == (sketch.weight_steps else 1_000_000))

        // Both the shaped counts and the unshaped ones are rounded, by up to half a count.
        plain = counts_of(axis, unshaped)
        for tick, count in counts_of(axis, rows) {
          expect F64(count).is_near(blended(copies, plain, tick), 1.0 + 1e-6)
        }
      }
    }
  }
}

fn counts_of(axis: Str, rows: [Row]) -> List<Int> {
  rows.map(row => if axis == "azimuth" { row.azimuth_count } else { row.elevation_count })
}

// The next are moves that ring much more at one frequency in the band than at those around it.

fn plain_axis(axis: Axis, counts: List<Int>) -> PlainAxis {
  PlainAxis {
    counts,
    counts_per_turn: axis.drive.travel.counts_per_turn,
    modes: axis.modes.map(mode => PlainMode {
      hz: mode.frequency_hz,
      damping: mode.damping_ratio,
      coupling: mode.coupling,
    }),
    tick_hz: axis.drive.tick_hz,
  }
}

fn first_move(setup: Setup) -> Comparison {
  :planned(comparison) = moves(setup)[0].outcome else panic("it's in reach")
  comparison
}

fn best_trial(setup: Setup) -> Trial { first_move(setup).best }

// The first move's worst error in the half second from `start`, if every frequency is really
// multiplied by `scale`.
fn worst_from(setup: Setup, shaper_name: Text, start: Int, scale: F64) -> F64 {
  rows = traced_rows(setup, 1, shaper_name)
  azimuth = plain_axis(setup.azimuth, rows.map(row => row.azimuth_count))
  elevation = plain_axis(setup.elevation, rows.map(row => row.elevation_count))

  real = PlainBand { low: scale, high: scale }
  var worst = 0.0
  for tick in start..start + setup.tick_hz / 2 {
    worst = max(worst, azimuth.error(real, tick).hypot(elevation.error(real, tick)))
  }

  worst
}

test "a ready image is steady if every frequency is 2.2% high" {
  set_time_limit(120s)
  (max_settle_s, is_ready) = each((20.0, false), (30.0, true))
  setup = Telescope {
    ..example,
    tick_hz: 100,
    tolerance_arcsec: 0.05,
    frequency_error_percent: 10.0,
    max_settle_s,
    azimuth: SampleAxis {
      ..example.azimuth,
      modes: [
        SampleMode { frequency_hz: 2.13, damping_ratio: 0.005, coupling: 0.7 },
        SampleMode { frequency_hz: 4.33, damping_ratio: 0.02, coupling: 0.2 },
      ],
    },
    elevation: SampleAxis {
      ..example.elevation,
      modes: [
        SampleMode { frequency_hz: 3.11, damping_ratio: 0.005, coupling: 0.6 },
        SampleMode { frequency_hz: 5.41, damping_ratio: 0.02, coupling: 0.25 },
      ],
    },
    pointings: [Star { azimuth_deg: 208.954, elevation_deg: 58.957 }],
  }.setup()

  best = best_trial(setup)
  expect (best.ready is not none) == is_ready
  if best.ready is some(ready) {
    expect worst_from(setup, best.design.name(), ready, 1.022) <= 1.02 * 0.05
  }
}

// The azimuth cruises at 36.0213 counts a tick, so it takes an extra count 2.13 times a second.
// That shakes a 2.1 Hz mode that's really 1.43% high, and no shaper helps, since rounding comes
// last.
fn in_time_with_rounding(damping_ratio: F64, max_settle_s: F64) -> Setup {
  Telescope {
    ..small,
    tolerance_arcsec: 10.0,
    frequency_error_percent: 10.0,
    max_settle_s,
    azimuth: SampleAxis {
      ..small.azimuth,
      max_speed_deg_s: 1.000593,
      modes: [SampleMode { frequency_hz: 2.1, damping_ratio }],
    },
    pointings: [Star { azimuth_deg: 159.9407, elevation_deg: 45.0 }],
  }.setup()
}

test "a move isn't ready while the rounding to counts has left it ringing" {
  best = best_trial(in_time_with_rounding(damping_ratio: each(0.001, 0.005), max_settle_s: 10.0))
  expect best.ready is none and best.leftover_arcsec > 10.0
}

test "it's ready once that ringing has died away" {
  set_time_limit(120s)
  best = best_trial(in_time_with_rounding(damping_ratio: 0.001, max_settle_s: 240.0))
  expect best.design.name() == "ZV-1"
  expect best.ready is some(tick) and 27_937 <= tick <= 28_102
}

data Beat { gap: Small, error: Small, shaper: Small, seconds: Small, real: (Small, Small) }

// Two close modes that cancel at first, which the sketches above almost never have. The tolerance
// is just above what one shaper has left at the deadline, before the modes add up. Each is really
// at a frequency that's drawn from its band.
test "no shaper that's called ready lets two close modes spoil the exposure" (beat: Beat) {
  set_time_limit(120s)
  second_hz = 2.11 + F64(beat.gap) / 500.0
  var setup = Telescope {
    ..example,
    tick_hz: 25,
    tolerance_arcsec: 1.0,
    frequency_error_percent: 0.0,
    max_settle_s: 1.0,
    azimuth: SampleAxis {
      ..example.azimuth,
      modes: [
        SampleMode { frequency_hz: 2.1, damping_ratio: 0.002, coupling: 0.5 },
        SampleMode { frequency_hz: second_hz, damping_ratio: 0.002, coupling: -0.5 },
      ],
    },
    elevation: SampleAxis { ..example.elevation, modes: [] },
    pointings: [Star { azimuth_deg: 180.01, elevation_deg: 60.0 }],
  }.setup()

  setup.frequency_error = F64(beat.error) / 10_000.0
  setup.tolerance_arcsec = 1.1 * first_move(setup).trials[beat.shaper % 9].leftover_arcsec
  setup.pointings[0].exposure_ticks = 25 * beat.seconds

  for trial in first_move(setup).trials {
    ready = trial.ready else continue
    close = ready + 25 * beat.seconds
    var sent = Sent {}
    sent.add(traced_rows(setup, 1, trial.design.name()), max(close, trial.command_end) + 1)

    var real = plain_axis(setup.azimuth, sent.azimuth)
    real.modes[0].hz *= 1.0 + setup.frequency_error * F64(beat.real.0 - 10) / 10.0
    real.modes[1].hz *= 1.0 + setup.frequency_error * F64(beat.real.1 - 10) / 10.0
    for tick in ready..=close {
      expect real.error(PlainBand { low: 1.0, high: 1.0 }, tick) <= 1.02 * setup.tolerance_arcsec
    }
  }
}

// The rest are nights, whose plain model is one long command.

// The counts that each axis is sent, from the night's start.
data Sent { azimuth: List<Int> = [], elevation: List<Int> = [] }

// Adds this many ticks of a move, which stays on its last counts once its rows run out.
fn Sent.add(edit self, rows: [Row], ticks: Int) {
  for tick in 0..ticks {
    row = rows[min(tick, rows.size - 1)]
    @azimuth.push(row.azimuth_count)
    @elevation.push(row.elevation_count)
  }
}

// How far the worst mix takes the image from the last counts.
fn Sent.worst(self, setup: Setup, tick: Int) -> F64 {
  band = PlainBand { low: 1.0 - setup.frequency_error, high: 1.0 + setup.frequency_error }
  across = plain_axis(setup.azimuth, @azimuth).error(band, tick)
  across.hypot(plain_axis(setup.elevation, @elevation).error(band, tick))
}

fn Sent.expect_error(self, setup: Setup, tick: Int, shown: F64) {
  worst = @worst(setup, tick)
  if setup.frequency_error == 0.0 { expect shown.is_near(worst, 1e-5) }
  expect worst <= shown + 0.02 * max(shown, setup.tolerance_arcsec)
  expect shown <= 1.001 * worst + 1e-5
}

// Works out one shaper's times from `plan`'s moves, and checks the errors that decide them.
fn expect_night(setup: Setup, night: Night, shaper_at: Int) {
  (tried, tolerance) = (candidates(setup), setup.tolerance_arcsec)
  (candidate, all_stops) = (tried[shaper_at], stops(setup, tried))
  var sent = Sent {}
  for at, leg in legs(setup) {
    if leg.blocked_by is some(axis) {
      expect night.slots[at] == :out_of_reach(axis)
      continue
    }

    :in_reach(visit) = all_stops[at] else panic("its leg isn't blocked")
    mount = mount_before(setup, all_stops, candidate, at)
    errors = Simulation.in_night(setup, visit, candidate, mount).0.errors
    (slew, exposure) = (Slew(setup, leg, tried), setup.pointings[at].exposure_ticks)
    (start, command_end) = (sent.azimuth.size, slew.command_end(candidate))
    var free = max(slew.deadline, command_end + 1), decisive = Set.of([0, command_end])
    watch = PlainWatch { deadline: slew.deadline, last_tick: slew.last_tick, exposure }
    if watch.opening(errors, tolerance) is some(open) {
      expect night.slots[at] == :exposed(start, start + open, start + open + exposure)
      free = max(open + exposure, command_end + 1)
      decisive.extend([max(open - 1, 0), open, open + exposure])
    } else {
      expect night.slots[at] == :missed(start)
      decisive.add(errors.find_last_where(error => error > tolerance) else panic("it strayed"))
    }

    alone = traced_rows(setup, at + 1, candidate.design.name())
    var if_last = copy sent
    if_last.add(alone, errors.size)
    for tick in decisive { if_last.expect_error(setup, start + tick, errors[tick]) }

    rows = printed_rows(Trace.in_night(setup, at + 1, candidate.design.name()))
    expect rows.size == free + 1
    for tick, row in rows {
      expect row.tick == tick and row.error_arcsec.is_near(errors[tick], 1e-6)
      expect row.azimuth_count == if_last.azimuth[start + tick]
      expect row.elevation_count == if_last.elevation[start + tick]
    }

    sent.add(alone, free)
  }

  expect night.end == sent.azimuth.size
}

test "any telescope's night agrees with a plain model" (
  sketch: Sketch,
  exposures: Exposures,
  shaper: Small,
) {
  set_time_limit(120s)

  // It ends by looking at its first pointing again.
  var setup = sketch.setup()
  setup.pointings.push(setup.pointings[0])
  expose(edit setup, exposures)

  survey = Survey(setup, none)
  best = survey.shown()
  for at, night in survey.nights {
    expect (best.misses(), best.end, survey.shown_at) <= (night.misses(), night.end, at)
  }

  for at in Set.of([survey.shown_at, shaper % survey.nights.size]) {
    expect_night(setup, survey.nights[at], at)
  }
}

test "the example's nods are steady in the night, though they aren't on plan's times" {
  set_time_limit(120s)
  setup = Telescope {
    ..example,
    tick_hz: 100,
    elevation: SampleAxis { ..example.elevation, modes: [] },
    pointings: nods(List.filled(4, 1.0)),
  }.setup()

  survey = Survey(setup, none)
  var as_planned = Sent {}, as_run = Sent {}, planned_worst = 0.0
  for at, move in moves(setup) {
    :planned(comparison) = move.outcome else panic("it's in reach")
    ready = comparison.best.ready else panic("plan has it ready")
    as_planned.add(traced_rows(setup, at + 1, none), ready + 100)
    for tick in as_planned.azimuth.size - 100..as_planned.azimuth.size {
      planned_worst = max(planned_worst, as_planned.worst(setup, tick))
    }

    :exposed(start, open, close) = survey.shown().slots[at] else panic("it's missed")
    rows = printed_rows(Trace.in_night(setup, at + 1, none))
    var if_last = copy as_run
    if_last.add(rows, rows.size)
    for tick in open..=close { expect if_last.worst(setup, tick) <= 0.102 }
    as_run.add(rows, close - start)
  }

  expect planned_worst > 0.102
}

// Nods in step with a mode build it up, in a part of the band that narrows as the night goes on.
// It's soon far narrower than the frequencies of one move could find.
test "the band is covered after many moves in step with a lightly damped mode" {
  set_time_limit(120s)
  setup = Telescope {
    ..example,
    tick_hz: 20,
    tolerance_arcsec: 0.01,
    frequency_error_percent: 10.0,
    max_settle_s: 0.0,
    azimuth: SampleAxis {
      ..example.azimuth,
      modes: [SampleMode { frequency_hz: each(4.1, 6.7), damping_ratio: 0.001, coupling: 1.0 }],
    },
    elevation: SampleAxis { ..example.elevation, modes: [] },
    pointings: nods(List.filled(100, 1.0)),
  }.setup()

  tried = candidates(setup)
  night = Night(setup, stops(setup, tried), tried[0])
  expect night.misses() == 100

  var sent = Sent {}
  for number in 1..=100 {
    sent.add(traced_rows(setup, number, "none"), night.end / 100)
  }

  rows = printed_rows(Trace.in_night(setup, 100, "none"))
  for tick, row in rows[..rows.size - 1] {
    sent.expect_error(setup, 99 * night.end / 100 + tick, row.error_arcsec)
  }
}

// So its frequencies can't be chosen by the other axis's moves, or by the last move alone.
test "the band is covered for an axis that moved alone, and is now left ringing" {
  (azimuth_deg, elevation_deg) = each((181.0, 60.0), (180.0, 61.0))
  star = Star { azimuth_deg, elevation_deg }
  mode = SampleMode { frequency_hz: 3.1, damping_ratio: 0.005, coupling: 1.0 }
  setup = Telescope {
    ..example,
    tick_hz: 20,
    tolerance_arcsec: 0.01,
    frequency_error_percent: 10.0,
    max_settle_s: 5.0,
    azimuth: SampleAxis { ..example.azimuth, modes: [mode] },
    elevation: SampleAxis { ..example.elevation, modes: [mode] },
    pointings: [star, star],
  }.setup()

  tried = candidates(setup)
  expect_night(setup, Night(setup, stops(setup, tried), tried[0]), 0)
}
