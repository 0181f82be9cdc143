// Lays out the results for people to read.
import unicode { Align }
import ./candidate { Candidate }
import ./night { Night, Slot, Survey }
import ./plan { Comparison, Move, Trial }
import ./route { AxisName, Leg }
import ./setup { Setup }
import ./travel { Degrees }

// A row for each move. With `shows_all`, each is followed by the shapers that lost.
pub fn plan_table(moves: [Move], tick_hz: Int, shows_all: Bool) -> Text {
  var rows: List<List<Text>> = [
    ["move", "pointing", "azimuth", "turn", "elevation", "shaper", "command s", "ready s"],
  ]

  for move in moves {
    label: List<Text> = ["{move.number}", move.name]
    match move.outcome {
      :out_of_reach(axis) => {
        rows.push(label + List.filled(6, Text("-")) + [out_of_reach(axis)])
      }
      :planned(comparison) => {
        rows.push(
          label + leg_cells(move.leg) + trial_cells(comparison.best, tick_hz, notes(move.leg))
        )
        if shows_all { rows.append(losers(comparison, tick_hz)) }
      }
    }
  }

  alignments: List<Align> = [:right, :left, :right, :right, :right, :left, :right, :right]
  unicode.format_table(rows, alignments)
}

fn out_of_reach(axis: AxisName) -> Text { "past the {axis.name} limits" }

fn losers(comparison: Comparison, tick_hz: Int) -> List<List<Text>> {
  comparison.trials
    .filter(trial => trial.design != comparison.best.design)
    .map(trial => List.filled(5, Text("")) + trial_cells(trial, tick_hz, []))
}

fn leg_cells(leg: Leg) -> List<Text> {
  turn = leg.to.azimuth - leg.from.azimuth
  [angle(leg.to.azimuth), angle(turn, plus: "+"), angle(leg.to.elevation)]
}

fn notes(leg: Leg) -> List<Text> {
  if (leg.to.azimuth - leg.from.azimuth).abs() > 180 { ["long way, for the cables"] } else { [] }
}

fn trial_cells(trial: Trial, tick_hz: Int, take remarks: List<Text>) -> List<Text> {
  var ready = "-"
  if trial.ready is some(tick) {
    ready = seconds(tick, tick_hz)
  } else {
    remarks.push("not ready: {trial.leftover_arcsec.to_fixed(3)} arcsec left")
  }

  var cells: List<Text> = [trial.design.name(), seconds(trial.command_end, tick_hz), ready]
  if not remarks.is_empty() { cells.push(remarks.join("; ")) }
  cells
}

// The shown night's times, and then how each shaper's night compares with the unshaped one.
pub fn night_tables(setup: Setup, survey: Survey) -> Text {
  (shown, unshaped) = (survey.shown(), survey.unshaped())
  var times: List<List<Text>> = [["move", "pointing", "start s", "open s", "close s"]]
  for at, slot in shown.slots {
    label: List<Text> = ["{at + 1}", setup.pointings[at].name]
    times.push(label + slot_cells(slot, setup.tick_hz))
  }

  var totals: List<List<Text>> = [["shaper", "missed", "night s", "saved s"]]
  totals.push(total_cells(shown, unshaped, setup.tick_hz))
  for at, night in survey.nights {
    if at != survey.shown_at { totals.push(total_cells(night, unshaped, setup.tick_hz)) }
  }

  unicode.format_table(times, [:right, :left, :right, :right, :right])
    + "\n"
    + unicode.format_table(totals, [:left, :right, :right, :right])
}

fn slot_cells(slot: Slot, tick_hz: Int) -> List<Text> {
  match slot {
    :out_of_reach(axis) => ["-", "-", "-", out_of_reach(axis)]
    :missed(start) => [seconds(start, tick_hz), "-", "-", "missed"]
    :exposed(start, open, close) => [start, open, close].map(tick => seconds(tick, tick_hz))
  }
}

fn total_cells(night: Night, unshaped: Night, tick_hz: Int) -> List<Text> {
  saved = milliseconds(unshaped.end, tick_hz) - milliseconds(night.end, tick_hz)
  [
    night.design.name(),
    "{night.misses()}",
    seconds(night.end, tick_hz),
    if night.misses() == 0 and unshaped.misses() == 0 { in_seconds(saved) } else { "-" },
  ]
}

// A row for each delayed copy, ready to load into a controller.
pub fn shaper_table(tried: [Candidate], shows_fractions: Bool) -> Text {
  var rows: List<List<Text>> = [["shaper", "axis", "delay ticks", "weight"]]
  for candidate in tried {
    for (axis, tuned) in [("azimuth", candidate.azimuth), ("elevation", candidate.elevation)] {
      for impulse in tuned.impulses {
        weight = weight_cell(impulse.weight, tuned.steps, shows_fractions)
        rows.push([candidate.design.name(), axis, "{impulse.delay}", weight])
      }
    }
  }

  unicode.format_table(rows, [:left, :left, :right, :right])
}

fn weight_cell(weight: Int, steps: Int, is_fraction: Bool) -> Text {
  if is_fraction { "{weight}/{steps}" } else { (F64(weight) / F64(steps)).to_fixed(6) }
}

// One that shows as zero has no sign.
fn angle(degrees: Degrees, plus: Str = "") -> Text {
  digits = F64(degrees.abs()).to_fixed(4)
  sign = if digits == "0.0000" { "" } else if degrees < 0 { "-" } else { plus }
  "{sign}{digits}"
}

fn seconds(ticks: Int, tick_hz: Int) -> Text { in_seconds(milliseconds(ticks, tick_hz)) }

// Rounds up, so that a ready time is never shown early.
fn milliseconds(ticks: Int, tick_hz: Int) -> Int { (ticks * 1000).ceil_div(tick_hz) }

fn in_seconds(count: Int) -> Text {
  sign = if count < 0 { "-" } else { "" }
  "{sign}{count.abs() / 1000}.{(count.abs() % 1000).zero_pad(3)}"
}

expect seconds(1205, 100) == "12.050"
expect seconds(1, 3) == "0.334"
