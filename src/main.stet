// Reads a laboratory's log, and prints a report. Only this module touches files or streams.
import cli
import io
import system
import ./logbook { Logbook }
import ./periods
import ./recalls
import ./report

// Follows a failed calibration through every instrument and job that relied on it.
// LOG is a CSV file with the columns date, gauge, event, range, against and job, or - for standard
// input.
data Options { command: Command }

type Command =
  | recall(log: cli.FileOrDash)   // list the affected jobs, each with its chain of evidence
  | periods(log: cli.FileOrDash)  // list each gauge's service periods

Options is cli.Cli { command as "COMMAND" }

type Failure { exit_code: u8, message: Text }

fn read_log(file: cli.FileOrDash) -> Logbook {
  contents = io.reader_or_stdin(file.path()).read_all() catch e {
    fail Failure { exit_code: 2, message: "{e}" }
  }

  text = contents.utf8() else fail Failure { exit_code: 1, message: "the log isn't UTF-8 text" }
  log = Logbook.read(text) catch e {
    fail Failure { exit_code: 1, message: "line {e.line}: {e.reason}" }
  }

  for gauge in log.unchecked_gauges() {
    say("warning: line {gauge.first_line}: the log has no check of {gauge.name}; is it misspelled?")
  }

  log
}

fn run(command: Command) {
  output = match command {
    :recall(file) => {
      log = read_log(file)
      report.findings_text(log, recalls.investigate(log))
    }
    :periods(file) => {
      log = read_log(file)
      report.periods_text(log, periods.all_periods(log))
    }
  }

  io.with_stdout(add => add(output)) catch e {
    fail Failure { exit_code: 3, message: "the output is incomplete: {e.text()}" }
  }
}

fn say(message: Str) { Log.line("lastgood: {system.unquoted_line(message)}") }

fn main() -> u8 {
  options = cli.read<Options>("lastgood") catch e { return cli.report(e) }
  run(options.command) catch failure {
    say(failure.message)
    return failure.exit_code
  }

  0
}
