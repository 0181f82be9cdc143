// The command: reads the arguments and the file, and prints the results.
import cli
import io
import system
import ./candidate { NoShaper, candidates }
import ./motion { max_ticks }
import ./night { Survey }
import ./plan
import ./report
import ./setup { Invalid, Setup }
import ./stop { MoveTooLong }
import ./trace { NoTrace, Trace }

// Plans telescope moves that cancel their own ringing. FILE describes the telescope and its
// pointings, in JSON. Give - to read standard input.
type Command =
  | plan(file: cli.FileOrDash, PlanOptions)  // report the best shaper and ready time for every move
  | night(file: cli.FileOrDash, NightOptions)  // run all the pointings in turn, under one shaper
  | shapers(file: cli.FileOrDash)  // list each shaper's delays and weights
  | trace(file: cli.FileOrDash, move: Int, TraceOptions)  // print one move tick by tick, as CSV

data PlanOptions {
  all: Bool,  // also list the shapers that lost
}

data NightOptions {
  shaper: Text?,  // show this shaper, such as none or ZVD-2, in place of the best
}

data TraceOptions {
  shaper: Text?,  // use this shaper, such as none or ZVD-2, in place of the best
  night: Bool,    // give the move as it runs in the night, until the telescope is free
}

Command is cli.Cli
PlanOptions is cli.Cli
NightOptions is cli.Cli { shaper as "--shaper NAME" }
TraceOptions is cli.Cli { shaper as "--shaper NAME" }

// Some move is out of reach, is never ready, or misses its exposure.
const exit_not_ready: u8 = 1
const exit_error: u8 = 2

fn read_setup(file: cli.FileOrDash) -> Setup {
  setup.parse(io.reader_or_stdin(file.path()).read_all())
}

fn print(text: Str) { io.with_stdout(add => add(text)) }

fn run(command: Command) -> u8 {
  // Nothing is refused once a move's shapers have been compared or a night has been run, since that
  // work can take minutes.
  claim if fails and not fails io.Error { .. } {
    plan.compare never called and Survey.new never returned _
  }

  match command {
    :plan(file, options) => {
      telescope = read_setup(file)
      moves = plan.moves(telescope)
      print(report.plan_table(moves, telescope.tick_hz, options.all))
      if moves.all(move => move.is_ready()) { 0 } else { exit_not_ready }
    }
    :night(file, options) => {
      telescope = read_setup(file)
      survey = Survey(telescope, options.shaper)
      print(report.night_tables(telescope, survey))
      if survey.shown().is_complete() { 0 } else { exit_not_ready }
    }
    :shapers(file) => {
      telescope = read_setup(file)
      print(report.shaper_table(candidates(telescope), telescope.weight_steps is not none))
      0
    }
    :trace(file, number, options) => {
      telescope = read_setup(file)
      traced = if options.night {
        Trace.in_night(telescope, number, options.shaper)
      } else {
        Trace(telescope, number, options.shaper)
      }

      io.with_stdout(add => traced.write_csv(add))
      0
    }
  }
}

fn main() -> u8 {
  command = cli.read<Command>("slew") catch e { return cli.report(e) }
  run(command) catch failure {
    message = match failure {
      io.Error(e) => "{e}"
      Invalid(e) => if e.path.is_empty() { e.reason } else { "{e.path}: {e.reason}" }
      NoShaper(e) => e.reason
      NoTrace(e) => e.reason
      MoveTooLong(e) =>
        "move {e.number} needs more than {max_ticks.with_commas()} ticks to simulate"
    }

    io.report(exit_error, "slew: {system.unquoted_line(message)}")
  }
}
