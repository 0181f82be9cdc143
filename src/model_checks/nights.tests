// Checks nights against the plain model, in which a night is one long command.
import /src/candidate { candidates }
import /src/model { PlainWatch }
import /src/night { Night, Survey, mount_before }
import /src/plan { moves }
import /src/route { legs }
import /src/samples { SampleAxis, Telescope, example, nods }
import /src/setup { Setup }
import /src/simulation { Simulation }
import /src/slew { Slew }
import /src/stop { stops }
import /src/trace { Trace }
import ./sketches { Exposures, Sketch, Small, expose }
import ./traces { Sent, printed_rows, traced_rows }

// Works out one shaper's times from `plan`'s moves, and checks the errors that decide them.
pub fn expect_night_fits_model(setup: Setup, night: Night, shaper_at: Int) {
  (tried, tolerance) = (candidates(setup), setup.tolerance_arcsec)
  (candidate, all_stops) = (tried[shaper_at], stops(setup, tried))
  var sent = Sent {}
  for at, leg in legs(setup) {
    if leg.blocked_by is some(axis) {
      expect night.slots[at] == :out_of_reach(axis)
      continue
    }

    :in_reach(visit) = all_stops[at] else panic("its leg isn't blocked")
    mount = mount_before(setup, all_stops, candidate, at)
    errors = Simulation.in_night(setup, visit, candidate, mount).0.errors
    (slew, exposure) = (Slew(setup, leg, tried), setup.pointings[at].exposure_ticks)
    (start, command_end) = (sent.azimuth.size, slew.command_end(candidate))
    var free = max(slew.deadline, command_end + 1), decisive = Set.of([0, command_end])
    watch = PlainWatch { deadline: slew.deadline, last_tick: slew.last_tick, exposure }
    if watch.opening(errors, tolerance) is some(open) {
      expect night.slots[at] == :exposed(start, start + open, start + open + exposure)
      free = max(open + exposure, command_end + 1)
      decisive.extend([max(open - 1, 0), open, open + exposure])
    } else {
      expect night.slots[at] == :missed(start)
      decisive.add(errors.find_last_where(error => error > tolerance) else panic("it strayed"))
    }

    alone = traced_rows(setup, at + 1, candidate.design.name())
    var if_last = copy sent
    if_last.add(alone, errors.size)
    for tick in decisive { if_last.expect_error(setup, start + tick, errors[tick]) }

    rows = printed_rows(Trace.in_night(setup, at + 1, candidate.design.name()))
    expect rows.size == free + 1
    for tick, row in rows {
      expect row.tick == tick and row.error_arcsec.is_near(errors[tick], 1e-6)
      expect row.azimuth_count == if_last.azimuth[start + tick]
      expect row.elevation_count == if_last.elevation[start + tick]
    }

    sent.add(alone, free)
  }

  expect night.end == sent.azimuth.size
}

test "any telescope's night agrees with a plain model" (
  sketch: Sketch,
  exposures: Exposures,
  shaper: Small,
) {
  set_time_limit(120s)

  // It ends by looking at its first pointing again.
  var setup = sketch.setup()
  setup.pointings.push(setup.pointings[0])
  expose(edit setup, exposures)

  survey = Survey(setup, none)
  best = survey.shown()
  for at, night in survey.nights {
    expect (best.misses(), best.end, survey.shown_at) <= (night.misses(), night.end, at)
  }

  for at in Set.of([survey.shown_at, shaper % survey.nights.size]) {
    expect_night_fits_model(setup, survey.nights[at], at)
  }
}

test "the example's nods are steady in the night, though they aren't on plan's times" {
  set_time_limit(120s)
  setup = Telescope {
    ..example,
    tick_hz: 100,
    elevation: SampleAxis { ..example.elevation, modes: [] },
    pointings: nods(List.filled(4, 1.0)),
  }.setup()

  survey = Survey(setup, none)
  var as_planned = Sent {}, as_run = Sent {}, planned_worst = 0.0
  for at, move in moves(setup) {
    :planned(comparison) = move.outcome else panic("it's in reach")
    ready = comparison.best.ready else panic("plan has it ready")
    as_planned.add(traced_rows(setup, at + 1, none), ready + 100)
    for tick in as_planned.azimuth.size - 100..as_planned.azimuth.size {
      planned_worst = max(planned_worst, as_planned.worst(setup, tick))
    }

    :exposed(start, open, close) = survey.shown().slots[at] else panic("it's missed")
    rows = printed_rows(Trace.in_night(setup, at + 1, none))
    var if_last = copy as_run
    if_last.add(rows, rows.size)
    for tick in open..=close { expect if_last.worst(setup, tick) <= 0.102 }
    as_run.add(rows, close - start)
  }

  expect planned_worst > 0.102
}
