// Reads a laboratory's log, and prints a report. Only this module touches files, streams or the
// clock.
import cli
import io
import system
import time
import ./assessments
import ./logbook { GaugeId, Logbook }
import ./periods { RangedPeriod }
import ./recalls
import ./report
import ./spoiling
import ./verdicts { Scope }

// Follows a failed calibration through every instrument and job that relied on it.
// LOG is a CSV file with the columns date, gauge, event, range, against and job, or - for standard
// input. For assess, it also needs the columns error and margin.
data Options { command: Command }

type Command =
  // list the affected jobs, each with its chain of evidence
  | recall(log: cli.FileOrDash, RecallOptions)
  // list the same jobs, and weigh the gauges' errors against each job's margins
  | assess(log: cli.FileOrDash, RecallOptions)
  | periods(log: cli.FileOrDash)  // list each gauge's service periods

data RecallOptions {
  from: Text?,        // follow only this gauge's own failures, drops and adjustments
  since: time.Date?,  // follow only those that are dated this day or later
  csv: Bool,          // print just the jobs, as CSV
}

Options is cli.Cli { command as "COMMAND" }
RecallOptions is cli.Cli { from as "--from GAUGE", since as "--since DATE" }

type Failure { exit_code: u8, message: Text }

fn read_log(file: cli.FileOrDash, reads_amounts: Bool = false) -> Logbook {
  contents = io.reader_or_stdin(file.path()).read_all() catch e {
    fail Failure { exit_code: 2, message: "{e}" }
  }

  text = contents.utf8() else fail Failure { exit_code: 1, message: "the log isn't UTF-8 text" }
  log = Logbook.read(text, reads_amounts) catch e {
    fail Failure { exit_code: 1, message: "line {e.line}: {e.reason}" }
  }

  refuse_future_rows(log)
  log
}

// The day of a run can't change a report, since the one function that reads it returns nothing.
claim never uses Clock except [refuse_future_rows]

fn refuse_future_rows(log: Logbook) {
  entry = log.first_after_tomorrow(time.date(Clock.now())) else return
  reason = "{entry.when} is later than tomorrow, by this machine's clock in UTC"
  fail Failure { exit_code: 1, message: "line {entry.line}: {reason}" }
}

// A misspelled name counts as a gauge of its own, which cuts a chain. Each gauge that looks like
// one gets a single warning.
fn warn_of_misspellings(log: Logbook, doubtful_periods: [RangedPeriod] = []) {
  in_doubt = Set.of(doubtful_periods.map(item => item.period.gauge))
  for id: GaugeId, gauge in log.gauges {
    sign = if in_doubt.has(id) and gauge.work.is_empty() {
      "{gauge.name} is in doubt, but nothing relies on it"
    } else if not log.has_check_of(id) {
      "the log has no check of {gauge.name}"
    } else {
      continue
    }

    say("warning: line {gauge.first_line}: {sign}; is it misspelled?")
  }
}

fn scope_of(log: Logbook, options: RecallOptions) -> Scope {
  name = options.from else return Scope { since: options.since }
  gauge = log.find_gauge(name)
    else fail Failure { exit_code: 2, message: "the log has no gauge named {name}" }
  Scope { gauge, since: options.since }
}

fn list_jobs(file: cli.FileOrDash, options: RecallOptions, weighs: Bool) -> Text {
  log = read_log(file, reads_amounts: weighs)
  chosen = scope_of(log, options) catch failure {
    warn_of_misspellings(log)  // The name that --from asks for may be one of them.
    fail failure
  }

  scope = spoiling.widen(log, chosen)
  findings = if weighs { assessments.assess(log, scope) } else { recalls.investigate(log, scope) }
  warn_of_misspellings(log, findings.doubtful_periods)
  if options.csv {
    report.recalls_csv(log, findings)
  } else {
    report.findings_text(log, scope, findings)
  }
}

fn run(command: Command) {
  output = match command {
    :recall(file, options) => list_jobs(file, options, weighs: false)
    :assess(file, options) => list_jobs(file, options, weighs: true)
    :periods(file) => {
      log = read_log(file)
      warn_of_misspellings(log)
      report.periods_text(log, periods.all_periods(log))
    }
  }

  io.with_stdout(add => add(output)) catch e {
    fail Failure { exit_code: 3, message: "the output is incomplete: {e.text()}" }
  }
}

fn say(message: Str) { Log.line("lastgood: {system.unquoted_line(message)}") }

pub fn main() -> u8 {
  options = cli.read<Options>("lastgood", reject_repeats: true) catch e { return cli.report(e) }
  run(options.command) catch failure {
    say(failure.message)
    return failure.exit_code
  }

  0
}
