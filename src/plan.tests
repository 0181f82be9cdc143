import ./samples { Star, Telescope, crawling, far, here, low, small }
import ./shaper { Kind }

fn trial(kind: Kind, ready: Size?, leftover_arcsec: F64) -> Trial {
  Trial { design: :cancel(kind, 1), command_end: 0, ready, leftover_arcsec }
}

fn winner(trials: [Trial]) -> Text { Comparison.of(copy trials).best.design.name() }

fn best_shapers(telescope: Telescope) -> List<Text> {
  moves(telescope.setup()).map(move => {
    if move.outcome is :planned(comparison) { comparison.best.design.name() } else { "-" }
  })
}

test "the soonest wins, and a tie goes to the simplest" {
  expect winner([
    trial(:zv, none, 0.1),
    trial(:zvd, 7, 0.9),
    trial(:ei, 7, 0.2),
    trial(:zvdd, 8, 0.0),
  ]) == "ZVD-1"
}

test "if none is ready, the quietest wins" {
  expect winner([trial(:zv, none, 5.0), trial(:zvd, none, 2.0), trial(:ei, none, 3.0)]) == "ZVD-1"
  expect winner([trial(:zv, none, 2.0), trial(:zvd, none, 2.0)]) == "ZV-1"
}

test "a tighter tolerance or a larger frequency error calls for a longer shaper" {
  (tolerance_arcsec, percent, best) = each(
    (5000.0, 5.0, "none"),
    (2.0, 0.0, "ZV-1"),
    (2.0, 2.0, "ZVD-1"),
    (2.0, 5.0, "EI-1"),
    (2.0, 20.0, "ZVDD-1"),
  )

  var telescope = Telescope {
    ..small,
    tolerance_arcsec,
    frequency_error_percent: percent,
    pointings: [Star { azimuth_deg: 200.0, elevation_deg: 45.0 }],
  }

  // Coarse counts would shake the mode too.
  telescope.azimuth.counts_per_turn *= 1000
  telescope.elevation.counts_per_turn *= 1000
  expect best_shapers(telescope) == [best]
}

test "planning goes on past a pointing that's out of reach" {
  star = Star { azimuth_deg: 250.0, elevation_deg: 45.0 }
  planned = moves(Telescope { ..small, pointings: [low, star] }.setup())
  expect planned.map(move => (move.number, move.is_ready())) == [(1, false), (2, true)]
}

test "a move that's too long to simulate is named" {
  setup = Telescope { ..crawling, pointings: [here, far] }.setup()
  expect moves(setup) fails MoveTooLong { number: 2 }
}

test "the first move that's too long is named, whether by its command or its exposure" {
  (seconds, number) = each((49_990.0, 3), (49_990.01, 2))
  setup = Telescope {
    ..crawling,
    pointings: [Star { ..low, exposure_s: 50_000.0 }, Star { ..here, exposure_s: seconds }, far],
  }.setup()

  expect stops(setup, candidates(setup)) fails MoveTooLong { number }
  expect moves(setup) fails MoveTooLong { number }
}
