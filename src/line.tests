// A row of a small log, as the generators make it and the model reads it.

pub type Kind = pass | failure | overturn | adjust | drop | use

// Ranges are in half units, and end on whole ones, so an odd value lies between two possible ends.
pub data Line {
  day: Int,
  hour: Int?,
  gauge: Int,
  kind: Kind,
  range: (Int, Int)?,
  references: List<Int>,
  job: Int,
  amount: Int? = none,  // a failure's error or a use's margin, in whole units
  number: Int = 0,      // its line, in a weighed log
}

pub const min_value = -4
pub const max_value = 2
pub const all_values: List<Int> = List.filled_by(max_value - min_value + 1, at => min_value + at)

// Gauges with numbers from this one upward measure in volts, and the others in millimeters.
pub const first_voltmeter = 4
pub const gauge_count = first_voltmeter + 2

pub fn Line.row(self) -> Text {
  time = @hour.map(hour => " {hour}:00") else ""
  event = if @kind == :failure { "fail" } else { @kind.name }
  range = @range.map(((low, high)) => "{low / 2}..{high / 2} {@unit()}") else ""
  against = @references.map(gauge => "G{gauge}").join(";")
  job = if @kind == :use { "J{@job}" } else { "" }
  "2026-01-{@day.zero_pad(2)}{time},G{@gauge},{event},{range},{against},{job}"
}

pub fn Line.unit(self) -> Str {
  if @gauge < first_voltmeter { "mm" } else { "V" }
}

pub fn Line.weighed_row(self) -> Text {
  amount = @amount.map(number => "{number} {@unit()}") else ""
  if @kind == :use { "{@row()},,{amount}" } else { "{@row()},{amount}," }
}

// A key that sorts rows by time, with a bare date first in its day.
pub fn Line.time(self) -> (Int, Int) { (@day, @hour else 0) }

pub fn Line.covers(self, value: Int) -> Bool {
  @range is not some((low, high)) or low <= value <= high
}

pub fn Line.relies_on(self, gauge: Int) -> Bool {
  @references.has(gauge) or (@kind == :use and @gauge == gauge)
}

pub fn Line.is_before(self, other: Line) -> Bool {
  @day < other.day
    or (@day == other.day and @hour is some(mine) and other.hour is some(theirs) and mine < theirs)
}
