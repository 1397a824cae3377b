// Puts the findings into words.
import csv
import unicode
import ./band { Reason }
import ./logbook { EntryId, GaugeId, Logbook }
import ./periods { RangedPeriod }
import ./ranges { Amount, Range }
import ./recalls { Evidence, Findings, Recall }
import ./rows { Event }
import ./verdicts { Scope, Verdict }
import ./weighing { Figures }

fn range_text(log: Logbook, gauge: GaugeId, range: Range) -> Text {
  if gauge.extent is some(extent) and range != ranges.whole_scale {
    "{range} {extent.unit}"
  } else {
    "its whole range"
  }
}

table event_word(event: Event) -> Str {
  :passed   => "pass"
  :failed   => "fail"
  :adjusted => "adjust"
  :dropped  => "drop"
  :used     => "use"
}

fn boundary_text(log: Logbook, id: EntryId) -> Text { "{id.when} {event_word(id.event)}" }

fn reason_text(log: Logbook, reason: Reason) -> Text {
  entry = log.entries[reason.entry]
  what = match reason.reference {
    some(reference) => "calibrated against {reference.name}"
    none => origin_text(log, reason.entry)
  }

  "{what} (line {entry.line})"
}

fn origin_text(log: Logbook, origin: EntryId) -> Str {
  match origin.event {
    :failed => "failed its check"
    :dropped => "was dropped"
    :adjusted => "was adjusted with no check first"
    :passed | :used => panic("a pass or a use raises no doubt")
  }
}

// Returns a heading, and then a row for each period.
fn period_rows(log: Logbook, items: [RangedPeriod]) -> List<List<Text>> {
  var table_rows: List<List<Text>> = [["gauge", "range", "from", "until", "standing", "why"]]
  for item in items {
    period = item.period
    (standing, why) = match period.standing {
      :confirmed => ("confirmed", "")
      :unconfirmed => ("unconfirmed", "")
      :doubtful(verdict, reason) => (verdict.name, reason_text(log, reason))
    }

    table_rows.push([
      period.gauge.name,
      range_text(log, period.gauge, item.range),
      period.start.map(id => boundary_text(log, id)) else "before the log",
      period.end.map(id => boundary_text(log, id)) else "still open",
      standing,
      why,
    ])
  }

  table_rows
}

fn period_table(log: Logbook, items: [RangedPeriod]) -> Text {
  unicode.format_table(period_rows(log, items), [])
}

fn overturn_line(log: Logbook, failure: EntryId, overturn: EntryId) -> Text {
  name = failure.gauge.name
  "The failure of {name} on line {failure.line} was overturned by line {overturn.line}.\n"
}

// Every text report ends with these lines, so that an auditor can see what was set aside.
fn overturns_text(log: Logbook) -> Text {
  claim every failure, overturn in log.overturned {
    result.contains(overturn_line(log, failure, overturn))
  }

  failures = log.overturned.keys().sorted()
  failures.map(failure => overturn_line(log, failure, log.overturned[failure])).join("")
}

pub fn periods_text(log: Logbook, items: [RangedPeriod]) -> Text {
  claim result.ends_with(overturns_text(log))

  period_table(log, items) + overturns_text(log)
}

// Tells a chain as sentences, each with the entry that it rests on.
fn evidence_lines(log: Logbook, evidence: Evidence) -> List<(EntryId, Text)> {
  chain = evidence.chain
  var lines = List<(EntryId, Text)>()
  if chain.since is some(since) {
    // A blind adjustment may have come later, so this needn't be the gauge's last one.
    what = if since.event == :passed {
      "had its last good check"
    } else {
      "was last adjusted after a check"
    }

    lines.push(sentence(log, since, what))
  }

  lines.push(sentence(log, chain.origin, origin_text(log, chain.origin)))
  var reference = chain.origin.gauge
  for calibration in chain.calibrations {
    verb = if calibration.event == :adjusted { "adjusted" } else { "checked" }
    lines.push(sentence(log, calibration, "was {verb} against {reference.name}"))
    reference = calibration.gauge
  }

  lines.push(sentence(log, evidence.use, "was used on the job"))
  lines
}

fn sentence(log: Logbook, id: EntryId, what: Str) -> (EntryId, Text) {
  range = if id.range == ranges.whole_scale {
    ""
  } else {
    ", {range_text(log, id.gauge, id.range)}"
  }

  (id, "{id.gauge.name} {what}{range}")
}

fn amount_text(log: Logbook, gauge: GaugeId, amount: Amount) -> Text {
  unit = gauge.extent?.unit else panic("a gauge with an error or a margin has a range")
  "{ranges.amount_text(amount)} {unit}"
}

fn figures_text(log: Logbook, use: EntryId, figures: Figures) -> Text {
  Figures { terms, has_more } = figures
  var errors = terms.map(term => {
    size = term.size.map(amount => amount_text(log, term.gauge, amount)) else "unknown"
    "{size} (line {term.origin.line})"
  })

  if has_more {
    errors.insert(terms.count(term => term.size is none), "more unknown")
  }

  margin = log.margins.get(use).map(amount => "margin {amount_text(log, use.gauge, amount)}")
    else "no margin"
  "error {errors.join(" + ")}, {margin}"
}

// Describes each of a job's doubtful uses, from the earliest.
fn measurement_lines(log: Logbook, findings: Findings, recall: Recall) -> List<Text> {
  recall.measurements.entry_list().sorted_by(use => log.place_in_time(use.key)).map(use => {
    entry = log.entries[use.key]
    values = use.value.map(range => range_text(log, entry.gauge, range)).join(" and ")
    figures =
      findings.figures.map(by_use => ": {figures_text(log, use.key, by_use[use.key])}") else ""
    "{values} with {entry.gauge.name} on {entry.when} (line {entry.line}){figures}"
  })
}

fn recall_text(log: Logbook, findings: Findings, recall: Recall) -> Text {
  var text = "{recall.evidence.verdict.name.upper_ascii()} {log.jobs[recall.job]}\n"
  chain = evidence_lines(log, recall.evidence).map(((id, words)) => {
    cells: List<Text> = ["  line {id.line}", "{id.when}", words]
    cells
  })

  text.add(unicode.format_table(chain, []))
  for line in measurement_lines(log, findings, recall) { text.add("  in doubt: {line}\n") }
  text
}

fn count_text(findings: Findings, verdict: Verdict) -> Text {
  "{findings.recalls.count(recall => recall.evidence.verdict == verdict)} to {verdict.name}"
}

pub fn findings_text(log: Logbook, scope: Scope, findings: Findings) -> Text {
  claim result.ends_with(overturns_text(log))

  var sections = List<Text>()
  if not findings.doubtful_periods.is_empty() {
    sections.push("GAUGES IN DOUBT\n{period_table(log, findings.doubtful_periods)}")
  }

  for recall in findings.recalls { sections.push(recall_text(log, findings, recall)) }

  is_weighed = findings.figures is not none
  (to_recall, to_review) = (count_text(findings, :recall), count_text(findings, :review))
  jobs = log.jobs.size.with_noun("job", "jobs")
  var summary = if is_weighed {
    "Of {jobs}, {to_recall}, {to_review} and {count_text(findings, :accept)}.\n"
  } else {
    "Of {jobs}, {to_recall} and {to_review}.\n"
  }

  if scope.gauge is some(gauge) {
    summary.add("Only doubt that began with {gauge.name} was followed.\n")
  }

  if scope.since is some(since) {
    summary.add("Only causes from {since} onward were followed.\n")
  }

  if not scope.added.is_empty() {
    summary.add("The exception is doubt that a spoiled pass no longer stops.\n")
  }

  if is_weighed and scope.is_narrowed() {
    summary.add("Each job was weighed against every cause in the log.\n")
  }

  sections.push(summary)
  sections.join("\n") + overturns_text(log)
}

// One row for each job, in a form that a spreadsheet won't run as a formula.
pub fn recalls_csv(log: Logbook, findings: Findings) -> Text {
  var writer = csv.Writer.for_people(',', line_ending: :lf)
  writer.write_row(["job", "verdict", "in doubt", "evidence"])
  for recall in findings.recalls {
    chain = evidence_lines(log, recall.evidence)
      .map(((id, words)) => "{id.when}: {words} (line {id.line})")
    writer.write_row([
      log.jobs[recall.job],
      recall.evidence.verdict.name,
      measurement_lines(log, findings, recall).join("; "),
      chain.join("; "),
    ])
  }

  writer.take_text()
}
