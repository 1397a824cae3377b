import random
import ./generators
import ./samples { header }

fn read_all(text: Str, reads_amounts: Bool = false) -> List<Row> {
  var found = List<Row>()
  each_row(text, reads_amounts, row => found.push(row))
  found
}

test "columns are found by name, and others are ignored" {
  found = read_all(
    "\u{feff}Job, Note ,AGAINST,range,event,gauge,date\r\n,,,,,,\r\n"
      + ",\"yearly,\nlate\",A; B,0..25 mm,Pass, MIC 7 ,2026-03-01\r\nJ1,,,5 mm,use,C,2026-03-02\r\n"
  )
  expect found.map(row => (row.line, row.kind)) == [(3, :pass), (5, :use)]
  expect found[0].gauge == "MIC 7" and found[0].references == ["A", "B"] and found[0].job is none
  expect found[0].extent is some(extent) and "{extent.range}" == "0..25" and extent.unit == "mm"
  expect found[1].job == "J1"
}

test "a drop or an adjustment may leave out its range" {
  expect read_all("{header}2026-03-01,A,{each("drop", "adjust")},,,")[0].extent is none
}

test "a unit may be a symbol or a reciprocal" {
  unit = each("%", "°C", "µm", "N.m", "1/min")
  expect read_all("{header}2026-03-01,A,pass,0..25 {unit},,")[0].extent?.unit == unit
}

test "a second number is never taken for a unit, whatever sign comes before it" (sign: Char) {
  // A letter would begin a unit, as in "m2", and a cell can't hold a control character.
  if unicode.is_letter(sign) or sign.is_unsafe_to_print() { return }
  number = each("25", ".5", "½", "２５")
  expect read_extent("0 {sign}{number}{each("", "mm")}", 2) fails BadLog { .. }
}

test "a unit may have a number after its first letter" {
  unit = each("m2", "m/s²", "cmH2O", "°C/10s", "1/m3")
  expect read_extent("0..25 {unit}", 2).unit == unit
}

test "a missing column is refused" {
  expect read_all("") fails BadLog { line: 1, .. }
  expect read_all("date,gauge,event,range,aganst,job\n") fails BadLog {
    line: 1,
    reason: "the header has no column named \"against\"",
  }
}

table Mistake    | row: Str                         | reason: Str {
  date           | "1/3/26,A,drop,,,"               | "isn't a date"
  event          | "2026-03-01,A,check,1 mm,,"      | "isn't one of the events"
  no_gauge       | "2026-03-01,,drop,,,"            | "the gauge is missing"
  two_gauges     | "2026-03-01,A;B,drop,,,"         | "can't have a semicolon"
  no_unit        | "2026-03-01,A,pass,0..25,,"      | "isn't a range"
  spaced_number  | "2026-03-01,A,pass,1 000,,"      | "isn't a range"
  spaced_digits  | "2026-03-01,A,pass,1 000mm,,"    | "isn't a range"
  spaced_end     | "2026-03-01,A,fail,0 ..25mm,,"   | "isn't a range"
  spaced_dash    | "2026-03-01,A,fail,0 -25mm,,"    | "isn't a range"
  spaced_en_dash | "2026-03-01,A,fail,0 –25mm,,"    | "isn't a range"
  plus_or_minus  | "2026-03-01,A,fail,5 ±0.5mm,,"   | "isn't a range"
  fraction       | "2026-03-01,A,pass,1 1/2in,,"    | "isn't a range"
  reversed       | "2026-03-01,A,pass,25..0 mm,,"   | "isn't a range"
  bare_check     | "2026-03-01,A,fail,,,"           | "the range is missing"
  bare_use       | "2026-03-01,A,use,,,J1"          | "the range is missing"
  bare_reference | "2026-03-01,A,adjust,,B,"        | "the range is missing"
  no_reference   | "2026-03-01,A,pass,1 mm,B;,"     | "a name is missing"
  no_job         | "2026-03-01,A,use,1 mm,,"        | "a use needs a job"
  stray_job      | "2026-03-01,A,pass,1 mm,,J1"     | "only a use can have a job"
  stray_against  | "2026-03-01,A,use,1 mm,B,J1"     | "only a check or an adjustment"
  bare_overturn  | "2026-03-01,A,overturn,,,"       | "the range is missing"
  own_overturn   | "2026-03-01,A,overturn,1 mm,B,"  | "must be blank"
  overturn_job   | "2026-03-01,A,overturn,1 mm,,J1" | "only a use can have a job"
  escape         | "2026-03-01,A,use,1 mm,,J\u{1b}" | "control character"
  open_quote     | "2026-03-01,\"A,drop,,,"         | "quote"
  short          | "2026-03-01,A,drop"              | "cells"
}

test "a wrong row is refused, with its line and the reason" {
  mistake = each(Mistake.all)
  _ = read_all("{header}2026-01-01,A,drop,,,\n{mistake.row}\n") catch e {
    expect e.line == 3 and e.reason.contains(mistake.reason)
    return
  }

  expect false
}

// Case and spaces don't matter in these two names either.
const loose_header = "date,gauge,event,range,against,job,Error, margin\n"

test "an error loses its sign, a margin may be zero, and either may be blank" {
  text = """
    {loose_header}2026-03-01,A,fail,1 mm,,,{each("", "-", "+")}0.002 mm,
    2026-03-01,A,fail,1 mm,,,999999999.999999999 mm,
    2026-03-01,A,fail,1 mm,,, ,
    2026-03-01,A,use,1 mm,,J1,, 0.050  mm
    2026-03-01,A,use,1 mm,,J1,,{each("0", "-0.0")} mm
    2026-03-01,A,use,1 mm,,J1,,
    2026-03-01,A,drop,,,,,
    """
  found = read_all(text, reads_amounts: true)
  expect found.filter_map(row => row.error.map(error => (row.line, ranges.amount_text(error))))
    == [(2, "0.002"), (3, "999999999.999999999")]
  expect found.filter_map(row => row.margin.map(margin => (row.line, ranges.amount_text(margin))))
    == [(5, "0.05"), (6, "0")]
}

test "both columns of amounts are required where they're read" {
  (given, missing) = each(("error", "margin"), ("margin", "error"))
  text = "date,gauge,event,range,against,job,{given}\n"
  expect read_all(text).is_empty()
  _ = read_all(text, reads_amounts: true) catch e {
    expect e == BadLog { line: 1, reason: "the header has no column named \"{missing}\"" }
    return
  }

  expect false
}

table BadAmount   | cells: Str                      | reason: Str {
  error_on_pass   | "pass,1 mm,,,1 mm,"             | "only for a fail"
  overturn_error  | "overturn,1 mm,,,1 mm,"         | "only for a fail"
  error_on_drop   | "drop,,,,1 mm,"                 | "only for a fail"
  error_on_adjust | "adjust,1 mm,,,1 mm,"           | "only for a fail"
  error_on_use    | "use,1 mm,,J1,1 mm,1 mm"        | "only for a fail"
  margin_on_fail  | "fail,1 mm,,,1 mm,1 mm"         | "only for a use"
  margin_on_pass  | "pass,1 mm,,,,0 mm"             | "only for a use"
  zero            | "fail,1 mm,,,0.000 mm,"         | "can't be zero"
  minus_zero      | "fail,1 mm,,,-0 mm,"            | "can't be zero"
  negative        | "use,1 mm,,J1,,-0.000000001 mm" | "can't be negative"
  no_unit         | "fail,1 mm,,,0.002,"            | "isn't one value in mm"
  no_space        | "fail,1 mm,,,0.002mm,"          | "isn't one value in mm"
  other_unit      | "use,1 mm,,J1,,5 um"            | "isn't one value in mm"
  other_case      | "use,1 mm,,J1,,5 Mm"            | "isn't one value in mm"
  range           | "fail,1 mm,,,1..2 mm,"          | "isn't one value in mm"
  narrow_range    | "use,1 mm,,J1,,5..5 mm"         | "isn't one value in mm"
  two_signs       | "fail,1 mm,,,--1 mm,"           | "isn't one value in mm"
  plus_or_minus   | "use,1 mm,,J1,,±1 mm"           | "isn't one value in mm"
  spaced_number   | "fail,1 mm,,,1 000 mm,"         | "isn't one value in mm"
  too_fine        | "fail,1 mm,,,0.0000000014 mm,"  | "isn't one value in mm"
  too_large       | "use,1 mm,,J1,,1000000000 mm"   | "isn't one value in mm"
  escape          | "fail,1 mm,,,1 mm\u{1b},"       | "control character"
}

test "a wrong amount is refused where amounts are read, and is otherwise ignored" {
  mistake = each(BadAmount.all)
  text = "{loose_header}2026-01-01,A,drop,,,,,\n2026-03-01,A,{mistake.cells}\n"
  expect read_all(text).map(row => row.error is none and row.margin is none) == [true, true]
  _ = read_all(text, reads_amounts: true) catch e {
    expect e.line == 3 and e.reason.contains(mistake.reason)
    return
  }

  expect false
}

test "stray quotes never hide a row, whatever the order of the columns" (seed: u64) {
  var rng = random.new(seed)
  written = generators.overturning_log(seed).first_items(4).map(line => "{line.row()},,")
  lines = ["{header.trim()},notes,"] + written
  for _ in 0..50 {
    var order = List.filled_by(8, column => column)
    rng.shuffle(edit order)
    var grid = lines.map(line => order.map(column => "{line.split(',').list()[column]}"))

    // Ditto marks tend to be in one column.
    usual = rng.below(8)
    for _ in 0..2 + rng.below(3) {
      column = if rng.below(4) > 0 { usual } else { rng.below(8) }
      edit text = grid[rng.below(grid.size)][column]
      if not text.has('"') {
        text = ["\"", "\"{text}", "{text}\"", "\"{text}\""][rng.below(4)]
      }
    }

    found = read_all(
      grid.map(cells => cells.join(",")).join(["\n", "\r\n"][rng.below(2)])
    ) catch _ {
      continue
    }

    expect found.size == written.size
  }
}

table Note        | text: Str                          | is_refused: Bool {
  event_first     | "use,,,,,\n"                       | true
  event_last      | ",,,,,\r\nOverTurn"                | true
  own_line        | "a,b,c\n drop \nd,e,f,g"           | true
  odd_spaces      | "\n,,\u{a0}PASS\t,,,"              | true
  old_line_ending | "\r,,adjust,,,"                    | true
  one_line        | "1/3/26,A,fail,1 mm,,"             | false
  four_commas     | "\n1/3/26,A,fail,1 mm,"            | false
  no_event        | "\n1/3/26,A,failed,did not fail,," | false
}

test "a cell is refused if it has a line break, five commas and an event by itself" {
  note = each(Note.all)
  text = "{header.trim()},notes\n2026-01-01,A,drop,,,,\n2026-01-02,A,drop,,,,\"{note.text}\"\n"
  found = read_all(text) catch e {
    expect note.is_refused and e.line == 3 and e.reason.contains("stray quote")
    return
  }

  expect not note.is_refused and found.size == 2
}

test "swallowed rows are named as such, whatever else they make wrong with their row" {
  (text, line) = each(
    ("\n{header.trim()},\"\n2026-01-01,A,drop,,,,\"\n", 2),
    ("{header.trim()},\"\n2026-01-01\",A,fail,1 mm,,,\n", 1),
    ("{header.trim()},\"\n2026-01-01,A,\",1 mm,,,\n", 1),
    ("date,\"gauge,event,range,against,job\n2026-01-01,A,drop,\",,\n", 1),
    ("{header}2026-01-01,A,use,1 mm,,\"\n2026-01-02,A,use,1 mm,,\"\n", 2),
    ("{header}2026-01-01,\",use,1 mm,,J1\n2026-01-02,A,use,1 mm,,\"\n", 2),
    ("{header}2026-01-01,A,use,1 mm,,\"\n2026-01-02,A,drop,,,\n2026-01-03,\",use,1 mm,,J1\n", 2),
    ("{header}2026-01-01,A,use,1 mm,,\"\n2026-01-02,A,use,1 mm,,\"J1\"\n", 2),
  )
  _ = read_all(text) catch e {
    expect e.line == line and e.reason.contains("stray quote")
    return
  }

  expect false
}

test "a column's name may run over several lines, beside one that's named after an event" {
  expect read_all("{header.trim()},\"last\nseen\",use\n2026-01-01,A,drop,,,,,\n").size == 1
}
