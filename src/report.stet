// Lays out the results for people to read.
import unicode { Align }
import ./plan { Comparison, Move }
import ./route { Leg }
import ./shaper { whole }
import ./slew { Candidate, Trial }
import ./travel { Degrees }

// A row for each move. With `shows_all`, each is followed by the shapers that lost.
pub fn plan_table(moves: [Move], tick_hz: Int, shows_all: Bool) -> Text {
  var rows: List<List<Text>> = [
    ["move", "pointing", "azimuth", "turn", "elevation", "shaper", "command s", "ready s"],
  ]

  for move in moves {
    label: List<Text> = ["{move.number}", move.name]
    match move.outcome {
      :out_of_reach(axis) => {
        rows.push(label + List.filled(6, Text("-")) + ["past the {axis.name} limits"])
      }
      :planned(comparison) => {
        rows.push(
          label + leg_cells(move.leg) + trial_cells(comparison.best, tick_hz, notes(move.leg))
        )
        if shows_all { rows.append(losers(comparison, tick_hz)) }
      }
    }
  }

  alignments: List<Align> = [:right, :left, :right, :right, :right, :left, :right, :right]
  unicode.format_table(rows, alignments)
}

fn losers(comparison: Comparison, tick_hz: Int) -> List<List<Text>> {
  comparison.trials
    .filter(trial => trial.design != comparison.best.design)
    .map(trial => List.filled(5, Text("")) + trial_cells(trial, tick_hz, []))
}

fn leg_cells(leg: Leg) -> List<Text> {
  turn = leg.to.azimuth - leg.from.azimuth
  sign = if turn > 0 { "+" } else { "" }
  [angle(leg.to.azimuth), "{sign}{angle(turn)}", angle(leg.to.elevation)]
}

fn notes(leg: Leg) -> List<Text> {
  if (leg.to.azimuth - leg.from.azimuth).abs() > 180 { ["long way, for the cables"] } else { [] }
}

fn trial_cells(trial: Trial, tick_hz: Int, take remarks: List<Text>) -> List<Text> {
  var ready = "-"
  if trial.ready is some(tick) {
    ready = seconds(tick, tick_hz)
  } else {
    remarks.push("not ready: {trial.leftover_arcsec.to_fixed(3)} arcsec left")
  }

  var cells: List<Text> = [trial.design.name(), seconds(trial.command_end, tick_hz), ready]
  if not remarks.is_empty() { cells.push(remarks.join("; ")) }
  cells
}

// A row for each delayed copy, ready to load into a controller.
pub fn shaper_table(tried: [Candidate]) -> Text {
  var rows: List<List<Text>> = [["shaper", "axis", "delay ticks", "weight"]]
  for candidate in tried {
    for (axis, tuned) in [("azimuth", candidate.azimuth), ("elevation", candidate.elevation)] {
      for impulse in tuned.impulses {
        weight = (F64(impulse.weight) / F64(whole)).to_fixed(6)
        rows.push([candidate.design.name(), axis, "{impulse.delay}", weight])
      }
    }
  }

  unicode.format_table(rows, [:left, :left, :right, :right])
}

fn angle(degrees: Degrees) -> Text { F64(degrees).to_fixed(4) }

// Rounds up to a millisecond, so that a ready time is never shown early.
fn seconds(ticks: Int, tick_hz: Int) -> Text {
  milliseconds = (ticks * 1000).ceil_div(tick_hz)
  "{milliseconds / 1000}.{(milliseconds % 1000).zero_pad(3)}"
}

expect seconds(1205, 100) == "12.050"
expect seconds(1, 3) == "0.334"
