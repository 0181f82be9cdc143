// The helpers that run the real main on a simulated machine. Each command's tests are in commands/.
import csv
import server/scenarios { CommandResult, run_command }
import ./model { Row }
import ./samples { Telescope, second_exposed_for }

// Runs the scene on a machine that has this telescope as in.json.
pub fn with_file(telescope: Telescope, scene: fn()) {
  scenarios.run(main, autostart: false, files: [("in.json", telescope.text())], scene)
}

pub fn with_no_file(scene: fn()) { scenarios.run(main, autostart: false, scene) }

// Checks all that a command prints for this telescope, and its exit code.
pub fn expect_printed(command: Str, telescope: Telescope, lines: Str, exit_code: Int = 0) {
  with_file(telescope, () => {
    expect run_command(command) == CommandResult { exit_code, stdout: "{lines}\n" }
  })
}

pub fn refusal(message: Str) -> CommandResult {
  CommandResult { exit_code: 2, stderr: "slew: {message}\n" }
}

// The rows that `trace in.json` prints with these arguments.
pub fn run_trace(arguments: Str) -> List<Row> {
  csv.decode<Row>(run_command("trace in.json {arguments}").stdout, ',')
}

// What changes no answer, whatever the command.

test "an exposure changes no list of shapers, and no other move's trace" with scenarios {
  with_no_file(() => {
    for command in ["shapers -", "trace - 1"] {
      unexposed = run_command(command, input: second_exposed_for(0.0).text())
      expect unexposed.exit_code == 0
      expect run_command(command, input: second_exposed_for(50_000.0).text()) == unexposed
    }
  })
}

// Move 2 is watched to 13.4 s anyway, and its deadline is at 12.89 s.
test "an exposure that's over by the slew's last tick changes no plan or trace" with scenarios {
  with_no_file(() => {
    for command in ["plan - --all", "trace - 2"] {
      unexposed = run_command(command, input: second_exposed_for(0.0).text())
      expect unexposed.exit_code == 0
      expect run_command(command, input: second_exposed_for(0.51).text()) == unexposed
    }
  })
}

test "a million steps change nothing but how the weights are printed" with scenarios {
  plain = second_exposed_for(1.0)
  with_file(Telescope { ..plain, weight_steps: 1_000_000 }, () => {
    for command in ["plan in.json --all", "night in.json", "trace in.json 2"] {
      expect run_command(command)
        == run_command(command.replace("in.json", "-"), input: plain.text())
    }

    expect run_command("shapers in.json").stdout.lines()[3].ends_with(" 515706/1000000")
  })
}
