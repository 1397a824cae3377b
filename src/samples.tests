// Helpers for the tests of several modules.
import ./logbook { Logbook }
import ./ranges { Range }

// Reads rows that have no header. The first of them is line 2.
pub fn log_of(rows: Str) -> Logbook { Logbook.read("date,gauge,event,range,against,job\n{rows}") }

pub fn range(text: Str) -> Range { Range.parse(text) else panic("the test's range is valid") }
