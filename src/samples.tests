// Helpers for the tests of several modules.
import ./logbook { Logbook }
import ./line { Line }
import ./model { Span }
import ./periods { Period, RangedPeriod }
import ./ranges { Range }

// Reads rows that have no header. The first of them is line 2.
pub fn log_of(rows: Str) -> Logbook { Logbook.read("date,gauge,event,range,against,job\n{rows}") }

pub fn range(text: Str) -> Range { Range.parse(text) else panic("the test's range is valid") }

// Reads the model's lines. Each one's entry has its position in the list as its id.
pub fn log_from(lines: [Line]) -> Logbook { log_of(lines.map(line => line.row()).join("\n")) }

// The same two, with errors and margins.
pub fn weighed_log_of(rows: Str) -> Logbook {
  Logbook.read("date,gauge,event,range,against,job,error,margin\n{rows}", reads_amounts: true)
}

pub fn weighed_log_from(lines: [Line]) -> Logbook {
  weighed_log_of(lines.map(line => line.weighed_row()).join("\n"))
}

// Returns one of the model's values as a range.
pub fn half_units(value: Int) -> Range { range("{F64(value) / 2.0}") }

// Picks out the periods of one of the model's gauges, at one of its values.
pub fn periods_at(log: Logbook, items: [RangedPeriod], gauge: Int, value: Int) -> List<Period> {
  id = log.find_gauge("G{gauge}")
  at = half_units(value)
  items.filter(item => item.period.gauge == id and item.range.overlaps(at)).map(item => item.period)
}

// Puts a period in the model's terms.
pub fn span_of(period: Period) -> Span {
  standing = match period.standing {
    :confirmed => "confirmed"
    :unconfirmed => "unconfirmed"
    :doubtful(verdict, _) => verdict.name
  }

  Span { start: period.start.map(id => Int(id)), end: period.end.map(id => Int(id)), standing }
}
