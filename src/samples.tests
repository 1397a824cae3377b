// Helpers for the tests of several modules.
import ./logbook { Logbook }
import ./line { Line }
import ./model { Span }
import ./periods { Period, RangedPeriod }
import ./ranges { Range }
import ./recalls { Evidence, Findings }
import ./verdicts { Verdict }

pub const header = "date,gauge,event,range,against,job\n"
pub const weighed_header = "date,gauge,event,range,against,job,error,margin\n"

// Reads rows that have no header. The first of them is line 2.
pub fn log_of(rows: Str) -> Logbook { Logbook.read(header + rows) }

pub fn text_of(lines: [Line]) -> Text { header + lines.map(line => line.row()).join("\n") }

// Each line's entry has its position in the list as its id.
pub fn log_from(lines: [Line]) -> Logbook { Logbook.read(text_of(lines)) }

// The same three, with errors and margins.
pub fn weighed_log_of(rows: Str) -> Logbook {
  Logbook.read(weighed_header + rows, reads_amounts: true)
}

pub fn weighed_text_of(lines: [Line]) -> Text {
  weighed_header + lines.map(line => line.weighed_row()).join("\n")
}

pub fn weighed_log_from(lines: [Line]) -> Logbook {
  Logbook.read(weighed_text_of(lines), reads_amounts: true)
}

pub fn range(text: Str) -> Range { Range.parse(text) else panic("the test's range is valid") }

// Returns one of the model's values as a range.
pub fn half_units(value: Int) -> Range { range("{F64(value) / 2.0}") }

// Picks out the periods of one of the model's gauges, at one of its values.
pub fn periods_at(log: Logbook, items: [RangedPeriod], gauge: Int, value: Int) -> List<Period> {
  id = log.find_gauge("G{gauge}")
  at = half_units(value)
  items.filter(item => item.period.gauge == id and item.range.overlaps(at)).map(item => item.period)
}

// Puts a period in the model's terms.
pub fn span_of(period: Period) -> Span {
  standing = match period.standing {
    :confirmed => "confirmed"
    :unconfirmed => "unconfirmed"
    :doubtful(verdict, _) => verdict.name
  }

  Span { start: period.start.map(id => Int(id)), end: period.end.map(id => Int(id)), standing }
}

// Describes each listed job by its verdict, and the lines of its first cause and its cited use.
pub fn summaries(log: Logbook, findings: Findings) -> List<Text> {
  findings.recalls.map(recall => {
    Evidence { verdict, use, chain } = recall.evidence
    "{verdict.name} {log.jobs[recall.job]} {log.entries[chain.origin].line}>{log.entries[use].line}"
  })
}

pub fn verdicts_by_job(log: Logbook, findings: Findings) -> Map<Text, Verdict> {
  Map.of(findings.recalls, recall => (log.jobs[recall.job], recall.evidence.verdict))
}

// Says whether each job is still listed, with a verdict that's at least as serious.
pub fn is_no_milder(before: Map<Text, Verdict>, after: Map<Text, Verdict>) -> Bool {
  before.all((job, was) => after.get(job) is some(now) and Int(now) <= Int(was))
}
