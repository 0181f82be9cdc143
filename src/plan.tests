import ./samples { exposing, telescope }
import ./setup { parse }
import ./shaper { Kind }

fn trial(kind: Kind, ready: Size?, leftover_arcsec: F64) -> Trial {
  Trial { design: :cancel(kind, 1), command_end: 0, ready, leftover_arcsec }
}

fn winner(trials: [Trial]) -> Text { Comparison.of(copy trials).best.design.name() }

fn best_shapers(file: Str) -> List<Text> {
  moves(parse(file)).map(move => {
    if move.outcome is :planned(comparison) { comparison.best.design.name() } else { "-" }
  })
}

test "the soonest wins, and a tie goes to the simplest" {
  expect winner([
    trial(:zv, none, 0.1),
    trial(:zvd, 7, 0.9),
    trial(:ei, 7, 0.2),
    trial(:zvdd, 8, 0.0),
  ]) == "ZVD-1"
}

test "if none is ready, the quietest wins" {
  expect winner([trial(:zv, none, 5.0), trial(:zvd, none, 2.0), trial(:ei, none, 3.0)]) == "ZVD-1"
  expect winner([trial(:zv, none, 2.0), trial(:zvd, none, 2.0)]) == "ZV-1"
}

test "a tighter tolerance or a larger frequency error calls for a longer shaper" {
  (tolerance, percent, best) =
    each((5000, 5, "none"), (2, 0, "ZV-1"), (2, 2, "ZVD-1"), (2, 5, "EI-1"), (2, 20, "ZVDD-1"))
  file = telescope([("star", 200.0, 45.0)])
    .replace("1296000", "1296000000")  // Coarse counts would shake the mode too.
    .replace(`_arcsec": 2`, "_arcsec\": {tolerance}")
    .replace(`percent": 5`, "percent\": {percent}")
  expect best_shapers(file) == [best]
}

test "planning goes on past a pointing that's out of reach" {
  planned = moves(parse(telescope([("low", 0.0, 5.0), ("star", 250.0, 45.0)])))
  expect planned.map(move => (move.number, move.is_ready())) == [(1, false), (2, true)]
}

test "a move that's too long to simulate is named" {
  file = telescope([("here", 260.0, 45.0), ("far", 100.0, 45.0)]).replace(`_s": 20`, `_s": 0.001`)
  expect moves(parse(file)) fails MoveTooLong { number: 2 }
}

test "the first move that's too long is named, whether by its command or its exposure" {
  (seconds, number) = each((49_990.0, 3), (49_990.01, 2))
  pointings = [
    ("low", 0.0, 5.0, 50_000.0),
    ("here", 260.0, 45.0, seconds),
    ("far", 100.0, 45.0, 0.0),
  ]
  setup = parse(exposing(telescope([]).replace(`_s": 20`, `_s": 0.001`), pointings))
  expect stops(setup, candidates(setup)) fails MoveTooLong { number }
  expect moves(setup) fails MoveTooLong { number }
}
