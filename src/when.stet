// The time of a row in the log, on the laboratory's own clock.
import time

const minutes_per_day = 1440

pub type Minute = Int where 0 <= it < minutes_per_day

// A row with no time of day could have happened at any minute of its day.
pub data When { day: time.DayNumber, minute: Minute? = none }

// Reads "2026-03-01", or "2026-03-01 14:30" with a space or a T before the time.
pub fn When.parse(text: Str) -> When? {
  (date, clock) = if text.has('T') { text.cut('T') } else { text.cut(' ') }
  day = (try time.Date.parse(date)).day_number()
  hours_and_minutes = clock else return When { day }
  if hours_and_minutes.size != 5 { return none }
  time_of_day = try time.TimeOfDay.parse(hours_and_minutes)
  When { day, minute: time_of_day.hour * 60 + time_of_day.minute }
}

When is Shown {
  fn text(self) -> Text {
    date = time.Date.from_day_number(@day)
    minute = @minute else return "{date}"
    "{date} {(minute / 60).zero_pad(2)}:{(minute % 60).zero_pad(2)}"
  }
}

// The first minute at which it could have happened.
pub fn When.earliest(self) -> Int { @day * minutes_per_day + (@minute else 0) }

pub fn When.latest(self) -> Int {
  @day * minutes_per_day + (@minute else (minutes_per_day - 1))
}

// Returns true if this is known to come first. Within a day, that takes a time on both.
pub fn When.is_before(self, other: When) -> Bool {
  claim if @day != other.day { result == (@day < other.day) }
  claim if @day == other.day {
    result == (@minute is some(mine) and other.minute is some(theirs) and mine < theirs)
  }

  @latest() < other.earliest()
}

// Returns true if some of these times are known to go back, and none to go forward.
pub fn are_newest_first(times: [When]) -> Bool {
  var first_end = Int.max_value(), last_start = Int.min_value(), goes_back = false
  for when in times {
    if first_end < when.earliest() { return false }
    if when.latest() < last_start { goes_back = true }
    first_end = min(first_end, when.latest())
    last_start = max(last_start, when.earliest())
  }

  goes_back
}
