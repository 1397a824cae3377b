// Helpers for the tests of several modules.
import ./logbook { Logbook }

// Reads rows that have no header. The first of them is line 2.
pub fn log_of(rows: Str) -> Logbook { Logbook.read("date,gauge,event,range,against,job\n{rows}") }
