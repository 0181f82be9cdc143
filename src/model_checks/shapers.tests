// Checks that the shapers that are listed are the ones that are run.
import /src/candidate { candidates }
import /src/model { Row, blended, listed_copies }
import /src/plan { moves }
import /src/report { shaper_table }
import ./sketches { Sketch }
import ./traces { traced_rows }

// ./nights checks that a night sends the counts of these same traces.
test "any telescope's traces are made of the copies that shapers lists" (sketch: Sketch) {
  set_time_limit(120s)
  setup = sketch.setup()
  table_text = shaper_table(candidates(setup), sketch.weight_steps is not none)
  for move in moves(setup) {
    :planned(comparison) = move.outcome else continue
    unshaped = traced_rows(setup, move.number, "none")
    for trial in comparison.trials {
      name = trial.design.name()
      rows = traced_rows(setup, move.number, name)
      for axis in ["azimuth", "elevation"] {
        copies = listed_copies(table_text, name, axis)
        expect copies.all(one => one.weight > 0)
        expect copies.all(one => one.steps == (sketch.weight_steps else 1_000_000))

        // Both the shaped counts and the unshaped ones are rounded, by up to half a count.
        plain = counts_of(axis, unshaped)
        for tick, count in counts_of(axis, rows) {
          expect F64(count).is_near(blended(copies, plain, tick), 1.0 + 1e-6)
        }
      }
    }
  }
}

fn counts_of(axis: Str, rows: [Row]) -> List<Int> {
  rows.map(row => if axis == "azimuth" { row.azimuth_count } else { row.elevation_count })
}
