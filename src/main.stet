// The command: reads a scenario, simulates it, and prints every due time and its fate.
import cli
import io
import system
import ./report
import ./scenario { Invalid }
import ./simulation

// Simulates schedulers that replicate a job calendar, and prints every due time and its fate.
data Options {
  scenario: cli.File?,  // the scenario to run, which is otherwise read from standard input
  seed: Int = 1,        // chooses the timeouts and the network's luck
  elections: Bool,      // also list each leader that was elected
}

Options is cli.Cli { scenario as "SCENARIO" }

fn simulate_scenario(input: [u8], options: Options) -> Text {
  text = input.utf8() else fail Invalid { line_number: none, reason: "the scenario isn't UTF-8" }
  parsed = scenario.parse(text)
  outcome = simulation.run(parsed, options.seed)
  due_times = report.due_times(parsed, outcome)
  if options.elections { "{report.elections(parsed, outcome)}\n{due_times}" } else { due_times }
}

// Prints the message on standard error, with any control characters escaped, and returns the code.
fn report_error(exit_code: u8, message: Str) -> u8 {
  io.report(exit_code, "jobcal: {system.unquoted_line(message)}")
}

fn main() -> u8 {
  options = cli.read<Options>("jobcal") catch e { return cli.report(e) }
  input = io.reader_or_stdin(options.scenario?.path()).read_all() catch e {
    return report_error(2, "{e}")
  }

  output = simulate_scenario(input, options) catch e {
    place = if e.line_number is some(number) { "line {number}: " } else { "" }
    return report_error(1, "{place}{e.reason}")
  }

  io.with_stdout(print => print(output)) catch e {
    return report_error(3, "the output is incomplete: {e}")
  }

  0
}
