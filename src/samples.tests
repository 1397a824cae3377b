// Helpers for the tests of several modules.
import ./logbook { Logbook }
import ./model { Line }
import ./ranges { Range }

// Reads rows that have no header. The first of them is line 2.
pub fn log_of(rows: Str) -> Logbook { Logbook.read("date,gauge,event,range,against,job\n{rows}") }

pub fn range(text: Str) -> Range { Range.parse(text) else panic("the test's range is valid") }

// Reads the model's lines. Each one's entry has its position in the list as its id.
pub fn log_from(lines: [Line]) -> Logbook { log_of(lines.map(line => line.row()).join("\n")) }

// Returns one of the model's values as a range.
pub fn half_units(value: Int) -> Range { range("{F64(value) / 2.0}") }
