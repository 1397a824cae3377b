const header = "date,gauge,event,range,against,job\n"

fn read_all(text: Str) -> List<Row> {
  var found = List<Row>()
  each_row(text, row => found.push(row))
  found
}

test "columns are found by name, and others are ignored" {
  found = read_all(
    "\u{feff}Job, Note ,AGAINST,range,event,gauge,date\r\n,,,,,,\r\n"
      + ",\"yearly,\nlate\",A; B,0..25 mm,Pass, MIC 7 ,2026-03-01\r\nJ1,,,5 mm,use,C,2026-03-02\r\n"
  )
  expect found.map(row => (row.line, row.event)) == [(3, :passed), (5, :used)]
  expect found[0].gauge == "MIC 7" and found[0].references == ["A", "B"] and found[0].job is none
  expect found[0].extent is some(extent) and "{extent.range}" == "0..25" and extent.unit == "mm"
  expect found[1].job == "J1"
}

test "a drop or an adjustment may leave out its range" {
  expect read_all("{header}2026-03-01,A,{each("drop", "adjust")},,,")[0].extent is none
}

test "a unit may be a symbol or a reciprocal" {
  unit = each("%", "°C", "µm", "N.m", "1/min")
  expect read_all("{header}2026-03-01,A,pass,0..25 {unit},,")[0].extent?.unit == unit
}

test "a second number is never taken for a unit, whatever sign comes before it" (sign: Char) {
  // A letter would begin a unit, as in "m2", and a cell can't hold a control character.
  if unicode.is_letter(sign) or sign.is_unsafe_to_print() { return }
  number = each("25", ".5", "½", "２５")
  expect read_extent("0 {sign}{number}{each("", "mm")}", 2) fails BadLog { .. }
}

test "a unit may have a number after its first letter" {
  unit = each("m2", "m/s²", "cmH2O", "°C/10s", "1/m3")
  expect read_extent("0..25 {unit}", 2).unit == unit
}

test "a missing column is refused" {
  expect read_all("") fails BadLog { line: 1, .. }
  expect read_all("date,gauge,event,range,aganst,job\n") fails BadLog {
    line: 1,
    reason: "the header has no column named \"against\"",
  }
}

table Mistake    | row: Str                         | reason: Str {
  date           | "1/3/26,A,drop,,,"               | "isn't a date"
  event          | "2026-03-01,A,check,1 mm,,"      | "isn't one of the events"
  no_gauge       | "2026-03-01,,drop,,,"            | "the gauge is missing"
  two_gauges     | "2026-03-01,A;B,drop,,,"         | "can't have a semicolon"
  no_unit        | "2026-03-01,A,pass,0..25,,"      | "isn't a range"
  spaced_number  | "2026-03-01,A,pass,1 000,,"      | "isn't a range"
  spaced_digits  | "2026-03-01,A,pass,1 000mm,,"    | "isn't a range"
  spaced_end     | "2026-03-01,A,fail,0 ..25mm,,"   | "isn't a range"
  spaced_dash    | "2026-03-01,A,fail,0 -25mm,,"    | "isn't a range"
  spaced_en_dash | "2026-03-01,A,fail,0 –25mm,,"    | "isn't a range"
  plus_or_minus  | "2026-03-01,A,fail,5 ±0.5mm,,"   | "isn't a range"
  fraction       | "2026-03-01,A,pass,1 1/2in,,"    | "isn't a range"
  reversed       | "2026-03-01,A,pass,25..0 mm,,"   | "isn't a range"
  bare_check     | "2026-03-01,A,fail,,,"           | "the range is missing"
  bare_use       | "2026-03-01,A,use,,,J1"          | "the range is missing"
  bare_reference | "2026-03-01,A,adjust,,B,"        | "the range is missing"
  no_reference   | "2026-03-01,A,pass,1 mm,B;,"     | "a name is missing"
  no_job         | "2026-03-01,A,use,1 mm,,"        | "a use needs a job"
  stray_job      | "2026-03-01,A,pass,1 mm,,J1"     | "only a use can have a job"
  stray_against  | "2026-03-01,A,use,1 mm,B,J1"     | "only a check or an adjustment"
  escape         | "2026-03-01,A,use,1 mm,,J\u{1b}" | "control character"
  open_quote     | "2026-03-01,\"A,drop,,,"         | "quote"
  short          | "2026-03-01,A,drop"              | "cells"
}

test "a wrong row is refused, with its line and the reason" {
  mistake = each(Mistake.all)
  _ = read_all("{header}2026-01-01,A,drop,,,\n{mistake.row}\n") catch e {
    expect e.line == 3 and e.reason.contains(mistake.reason)
    return
  }

  expect false
}
