// Reads what the program plans and traces, and hands its counts to the plain model.
import csv
import /src/model { PlainAxis, PlainBand, PlainMode, Row }
import /src/plan { Comparison, moves }
import /src/setup { Axis, Setup }
import /src/trace { Trace }

pub fn printed_rows(traced: Trace) -> List<Row> {
  var printed = List<u8>()
  traced.write_csv(bytes => printed.extend(bytes))
  csv.decode<Row>(printed.utf8_lossy(), ',')
}

pub fn traced_rows(setup: Setup, number: Int, shaper_name: Text?) -> List<Row> {
  printed_rows(Trace(setup, number, shaper_name))
}

pub fn first_move(setup: Setup) -> Comparison {
  :planned(comparison) = moves(setup)[0].outcome else panic("it's in reach")
  comparison
}

pub fn plain_axis(axis: Axis, counts: List<Int>) -> PlainAxis {
  PlainAxis {
    counts,
    counts_per_turn: axis.drive.travel.counts_per_turn,
    modes: axis.modes.map(mode => PlainMode {
      hz: mode.frequency_hz,
      damping: mode.damping_ratio,
      coupling: mode.coupling,
    }),
    tick_hz: axis.drive.tick_hz,
  }
}

// The counts that each axis is sent, from the night's start.
pub data Sent { azimuth: List<Int> = [], elevation: List<Int> = [] }

// Adds this many ticks of a move, which stays on its last counts once its rows run out.
pub fn Sent.add(edit self, rows: [Row], ticks: Int) {
  for tick in 0..ticks {
    row = rows[min(tick, rows.size - 1)]
    @azimuth.push(row.azimuth_count)
    @elevation.push(row.elevation_count)
  }
}

// How far the worst mix takes the image from the last counts.
pub fn Sent.worst(self, setup: Setup, tick: Int) -> F64 {
  band = PlainBand { low: 1.0 - setup.frequency_error, high: 1.0 + setup.frequency_error }
  across = plain_axis(setup.azimuth, @azimuth).error(band, tick)
  across.hypot(plain_axis(setup.elevation, @elevation).error(band, tick))
}

pub fn Sent.expect_error(self, setup: Setup, tick: Int, shown: F64) {
  worst = @worst(setup, tick)
  if setup.frequency_error == 0.0 { expect shown.is_near(worst, 1e-5) }
  expect worst <= shown + 0.02 * max(shown, setup.tolerance_arcsec)
  expect shown <= 1.001 * worst + 1e-5
}
