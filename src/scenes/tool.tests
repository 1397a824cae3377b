// Helpers for the tests in this folder, which run the real main on a simulated machine.
import server/scenarios { CommandResult, run_command }
import ../main
import ../samples { header, weighed_header }

pub const lab: Str = embed "../../examples/lab.csv"

pub fn with_tool(scene: fn()) {
  scenarios.run(main.main, autostart: false, files: [("lab.csv", lab)], scene)
}

pub fn recall_csv(rows: Str) -> CommandResult {
  run_command("recall - --csv", input: header + rows)
}

pub fn assess(rows: Str, options: Str = "") -> CommandResult {
  run_command("assess -{options}", input: weighed_header + rows)
}

// Returns a job's row in a CSV report.
pub fn csv_row(job: Str, verdict: Str, uses_in_doubt: [Str], evidence: [Str]) -> Text {
  "\"{job}\",\"{verdict}\",\"{uses_in_doubt.join("; ")}\",\"{evidence.join("; ")}\"\n"
}

// Returns the result of a run that prints these rows as CSV, with no warning.
pub fn csv_of(jobs: [Text]) -> CommandResult {
  CommandResult { stdout: "job,verdict,in doubt,evidence\n{jobs.join("")}" }
}
