// Puts the findings into words.
import csv
import unicode
import ./band { Reason }
import ./logbook { EntryId, GaugeId, Logbook }
import ./periods { RangedPeriod }
import ./ranges { Range }
import ./recalls { Evidence, Findings, Recall }
import ./verdicts { Scope }

fn range_text(log: Logbook, gauge: GaugeId, range: Range) -> Text {
  if gauge.extent is some(extent) and range != ranges.whole_scale {
    "{range} {extent.unit}"
  } else {
    "its whole range"
  }
}

fn boundary_text(log: Logbook, id: EntryId) -> Text { "{id.when} {id.event.word}" }

fn reason_text(log: Logbook, reason: Reason) -> Text {
  entry = log.entries[reason.entry]
  what = match reason.reference {
    some(reference) => "calibrated against {reference.name}"
    none => origin_text(log, reason.entry)
  }

  "{what} (line {entry.line})"
}

fn origin_text(log: Logbook, origin: EntryId) -> Str {
  match origin.event {
    :failed => "failed its check"
    :dropped => "was dropped"
    :adjusted => "was adjusted with no check first"
    :passed | :used => panic("a pass or a use raises no doubt")
  }
}

// Returns a heading, and then a row for each period.
fn period_rows(log: Logbook, items: [RangedPeriod]) -> List<List<Text>> {
  var table_rows: List<List<Text>> = [["gauge", "range", "from", "until", "standing", "why"]]
  for item in items {
    period = item.period
    (standing, why) = match period.standing {
      :confirmed => ("confirmed", "")
      :unconfirmed => ("unconfirmed", "")
      :doubtful(verdict, reason) => (verdict.name, reason_text(log, reason))
    }

    table_rows.push([
      period.gauge.name,
      range_text(log, period.gauge, item.range),
      period.start.map(id => boundary_text(log, id)) else "before the log",
      period.end.map(id => boundary_text(log, id)) else "still open",
      standing,
      why,
    ])
  }

  table_rows
}

pub fn periods_text(log: Logbook, items: [RangedPeriod]) -> Text {
  unicode.format_table(period_rows(log, items), [])
}

// Tells a chain as sentences, each with the entry that it rests on.
fn evidence_lines(log: Logbook, evidence: Evidence) -> List<(EntryId, Text)> {
  chain = evidence.chain
  var lines = List<(EntryId, Text)>()
  if chain.since is some(since) {
    // A blind adjustment may have come later, so this needn't be the gauge's last one.
    what = if since.event == :passed {
      "had its last good check"
    } else {
      "was last adjusted after a check"
    }

    lines.push(sentence(log, since, what))
  }

  lines.push(sentence(log, chain.origin, origin_text(log, chain.origin)))
  var reference = chain.origin.gauge
  for calibration in chain.calibrations {
    verb = if calibration.event == :adjusted { "adjusted" } else { "checked" }
    lines.push(sentence(log, calibration, "was {verb} against {reference.name}"))
    reference = calibration.gauge
  }

  lines.push(sentence(log, evidence.use, "was used on the job"))
  lines
}

fn sentence(log: Logbook, id: EntryId, what: Str) -> (EntryId, Text) {
  range = if id.range == ranges.whole_scale {
    ""
  } else {
    ", {range_text(log, id.gauge, id.range)}"
  }

  (id, "{id.gauge.name} {what}{range}")
}

// Describes each of a job's doubtful uses, from the earliest.
fn measurement_lines(log: Logbook, recall: Recall) -> List<Text> {
  recall.measurements.entry_list().sorted_by(use => log.place_in_time(use.key)).map(use => {
    entry = log.entries[use.key]
    values = use.value.map(range => range_text(log, entry.gauge, range)).join(" and ")
    "{values} with {entry.gauge.name} on {entry.when} (line {entry.line})"
  })
}

fn recall_text(log: Logbook, recall: Recall) -> Text {
  var text = "{recall.evidence.verdict.name.upper_ascii()} {log.jobs[recall.job]}\n"
  chain = evidence_lines(log, recall.evidence).map(((id, words)) => {
    cells: List<Text> = ["  line {id.line}", "{id.when}", words]
    cells
  })

  text.add(unicode.format_table(chain, []))
  for line in measurement_lines(log, recall) { text.add("  in doubt: {line}\n") }
  text
}

pub fn findings_text(log: Logbook, scope: Scope, findings: Findings) -> Text {
  var sections = List<Text>()
  if not findings.doubtful_periods.is_empty() {
    sections.push("GAUGES IN DOUBT\n{periods_text(log, findings.doubtful_periods)}")
  }

  for recall in findings.recalls { sections.push(recall_text(log, recall)) }

  to_recall = findings.recalls.count(recall => recall.evidence.verdict == :recall)
  to_review = findings.recalls.size - to_recall
  jobs = log.jobs.size.with_noun("job", "jobs")
  var summary = "Of {jobs}, {to_recall} to recall and {to_review} to review.\n"
  if scope.gauge is some(gauge) {
    summary.add("Only doubt that began with {gauge.name} was followed.\n")
  }

  if scope.since is some(since) {
    summary.add("Only causes from {since} onward were followed.\n")
  }

  sections.push(summary)
  sections.join("\n")
}

// One row for each job, in a form that a spreadsheet won't run as a formula.
pub fn recalls_csv(log: Logbook, listed: [Recall]) -> Text {
  var writer = csv.Writer.for_people(',', line_ending: :lf)
  writer.write_row(["job", "verdict", "in doubt", "evidence"])
  for recall in listed {
    chain = evidence_lines(log, recall.evidence)
      .map(((id, words)) => "{id.when}: {words} (line {id.line})")
    writer.write_row([
      log.jobs[recall.job],
      recall.evidence.verdict.name,
      measurement_lines(log, recall).join("; "),
      chain.join("; "),
    ])
  }

  writer.take_text()
}
