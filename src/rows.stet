// Reads the rows of the log's CSV file, and checks each one by itself.
import csv
import unicode
import ./ranges { Amount, Range }
import ./when { When }

pub type Event = passed | failed | adjusted | dropped | used

// What a row's `event` cell says, and the event that it counts as.
pub table Kind | word: Str  | event: Event {
  pass         | "pass"     | :passed
  failure      | "fail"     | :failed
  overturn     | "overturn" | :passed  // an outside laboratory's pass, which also sets failures aside
  adjustment   | "adjust"   | :adjusted
  drop         | "drop"     | :dropped
  use          | "use"      | :used
}

pub fn Event.is_check(self) -> Bool { self is :passed | :failed }

pub data Extent { range: Range, unit: Text }

pub data Row {
  line: Size,
  when: When,
  gauge: Text,
  kind: Kind,
  extent: Extent?,  // none for a drop or an adjustment of the whole gauge
  references: List<Text>,
  job: Text?,
  error: Amount? = none,   // how far a failed gauge was out
  margin: Amount? = none,  // the largest error that a use can bear
}

pub data BadLog { line: Size, reason: Text }

// All are required, since a misspelled `against` would otherwise cut every chain without a word.
const columns = ["date", "gauge", "event", "range", "against", "job"]

// These are required only where they're read. Otherwise they're ignored, like any other column.
const amount_columns = ["error", "margin"]

// Calls `handle` on each row that isn't blank, and stops at the first one that's wrong.
pub fn each_row(text: Str, reads_amounts: Bool, handle: fn(Row) fails BadLog) {
  {
    var reader = csv.named_reader(text, ',')
    read_header(edit reader, reads_amounts)
    while next_row(edit reader) {
      var row = read_row(reader)
      if reads_amounts { row.read_amounts(reader) }
      handle(row)
    }
  } catch csv.ParseError(e) {
    fail BadLog { line: e.line, reason: "{e.kind.message()}" }
  }
}

fn read_header(edit reader: csv.Reader, reads_amounts: Bool) {
  refuse_swallowed_rows(reader.names, reader.line)
  whole = reader.names.join(",")
  later_lines = whole.split_in(line_ends)[1..]
  may_have_a_row = later_lines.any(line => has_commas_of_a_row(line))
  reader.rename_columns(name => name.trim().lower_ascii())
  require_columns(reader, columns)
  if reads_amounts { require_columns(reader, amount_columns) }

  // Quotes can also turn a log's only row into more columns. Any other row would be too short, and
  // is refused for that. This is only a suspicion, so a missing column is reported ahead of it.
  if may_have_a_row and not has_rows(reader) { fail stray_quote(reader.line) }
}

fn require_columns(reader: csv.Reader, required: [Str]) {
  for column in required {
    if not reader.names.has(column) {
      fail BadLog { line: 1, reason: "the header has no column named \"{column}\"" }
    }
  }
}

fn has_rows(reader: csv.Reader) -> Bool {
  var ahead = copy reader
  next_row(edit ahead)
}

// Moves to the next row that isn't blank. Returns false if there's none.
fn next_row(edit reader: csv.Reader) -> Bool {
  loop {
    has_row = reader.next() catch e {
      refuse_swallowed_rows(reader.row, reader.line)  // That would explain the other mistake.
      fail e
    }

    if not has_row { return false }
    refuse_swallowed_rows(reader.row, reader.line)
    if not reader.row.all(text => text.is_blank()) { return true }
  }
}

// CSV makes one cell of all that lies between two quotes, even if they were meant as ditto marks.
fn refuse_swallowed_rows(cells: [Text], line: Size) {
  if cells.any(text => may_hold_a_row(text)) { fail stray_quote(line) }
}

fn stray_quote(line: Size) -> BadLog {
  BadLog {
    line,
    reason: "a stray quote may have swallowed rows: a cell here runs over several lines, and has "
      + "what looks like a row in it",
  }
}

const line_ends = ascii_set("\r\n")
const cell_ends = ascii_set(",\r\n")

fn may_hold_a_row(text: Str) -> Bool {
  text.find_in(line_ends) is not none
    and has_commas_of_a_row(text)
    and text.split_in(cell_ends).any(part => kind_named(unicode.trim(part)) is not none)
}

fn has_commas_of_a_row(text: Str) -> Bool { text.count(",") >= columns.size - 1 }

fn kind_named(word: Str) -> Kind? {
  Kind.all.first_where(kind => kind.word.equals_no_case_ascii(word))
}

fn read_row(reader: csv.Reader) -> Row {
  line = reader.line
  date = cell(reader, "date")
  when = When.parse(date) else fail BadLog {
    line,
    reason: "\"{date}\" isn't a date such as 2026-03-01 or 2026-03-01 14:30",
  }

  word = cell(reader, "event")
  kind = kind_named(word) else fail BadLog {
    line,
    reason: "\"{word}\" isn't one of the events pass, fail, overturn, adjust, drop and use",
  }

  range = cell(reader, "range")
  against = cell(reader, "against")
  job = cell(reader, "job")
  row = Row {
    line,
    when,
    gauge: cell(reader, "gauge"),
    kind,
    extent: if range.is_empty() { none } else { read_extent(range, line) },
    references: if against.is_empty() { [] } else { split_names(against) },
    job: if job.is_empty() { none } else { job },
  }

  if row.mistake() is some(reason) { fail BadLog { line, reason } }
  row
}

fn Row.read_amounts(edit self, reader: csv.Reader) {
  if @read_value(reader, "error", :failure) is some(error) {
    if error == 0 {
      fail BadLog { line: @line, reason: "an error can't be zero" }
    }

    @error = error.abs()
  }

  if @read_value(reader, "margin", :use) is some(margin) {
    if margin < 0 {
      fail BadLog { line: @line, reason: "a margin can't be negative" }
    }

    @margin = margin
  }
}

// Reads a column that's only for one kind of row. Its unit is the range's, which has to be the
// gauge's.
fn Row.read_value(self, reader: csv.Reader, column: Str, kind: Kind) -> Int? {
  text = cell(reader, column)
  if text.is_empty() { return none }
  if @kind != kind {
    fail BadLog { line: @line, reason: "\"{column}\" is only for a {kind.word}" }
  }

  unit = @extent?.unit else panic("a failure or a use has a range")
  if text.cut_last(' ') is (number, some(given))
      and given == unit
      and ranges.parse_units(number) is some(value) {
    return value
  }

  fail BadLog {
    line: @line,
    reason: "the {column} \"{text}\" isn't one value in {unit}, such as 0.002 {unit}",
  }
}

// Names are printed in reports, so they may hold nothing that could forge or hide a line there.
fn cell(reader: csv.Reader, column: Str) -> Str {
  text = unicode.trim(reader.get(column) else panic("the header was checked"))
  if text.chars.any(char => char.is_unsafe_to_print()) {
    fail BadLog { line: reader.line, reason: "\"{column}\" has a control character in it" }
  }

  text
}

fn split_names(text: Str) -> List<Text> { text.split(';').map(name => "{unicode.trim(name)}") }

fn read_extent(text: Str, line: Size) -> Extent {
  if text.cut_last(' ') is (numbers, some(unit))
      and Range.parse(numbers) is some(range)
      and not may_be_part_of_a_number(unit) {
    return Extent { range, unit }
  }

  fail BadLog {
    line,
    reason: "\"{text}\" isn't a range such as 0..25 mm, or a value such as 12.5 mm",
  }
}

// Keeps "0 -25mm" from being read as the value 0, in a unit named "-25mm". "1/min" is a unit.
fn may_be_part_of_a_number(unit: Str) -> Bool {
  name = unit.trim_prefix("1/")
  first = name.get(0) else return true
  (before_letters, _) = unicode.split_prefix_where(name, char => not unicode.is_letter(char))
  first is '.' | ',' | '+' | '-'
    or before_letters.chars.any(is_numeral)
    or unit.to_float() is not none
}

fn is_numeral(char: Char) -> Bool {
  unicode.category(char) is :decimal_number | :letter_number | :other_number
}

// Says which cell is missing or out of place for the row's event.
fn Row.mistake(self) -> Str? {
  has_references = not @references.is_empty()
  if @gauge.is_empty() { return "the gauge is missing" }
  if @gauge.has(';') { return "a gauge's name can't have a semicolon in it" }
  if @kind == :overturn and has_references {
    return "an overturn is an outside laboratory's pass, so \"against\" must be blank"
  }

  if @references.has("") { return "a name is missing from \"against\"" }
  if @kind == :use and @job is none { return "a use needs a job" }
  if @kind != :use and @job is not none { return "only a use can have a job" }
  if @kind is :use | :drop and has_references {
    return "only a check or an adjustment can be made against a reference"
  }

  if @extent is none and (@kind.event.is_check() or @kind == :use or has_references) {
    return "the range is missing"
  }

  none
}
