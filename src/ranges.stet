// Measuring ranges, and the bands that they cut a scale into.

const max_units = 999_999_999_999_999_999  // nine digits on each side of the point

type Value = Decimal(9)

// A place between values. Edge 2n is just below the value of n billionths, and 2n + 1 is just above
// it. So a range can include or leave out each of its ends, and nothing is ever rounded.
pub type Edge = Int where -2 * max_units <= it <= 2 * max_units + 1

// The values between two edges. It's never empty.
pub data Range { low: Edge, high: Edge } where low < high

pub const whole_scale = Range { low: -2 * max_units, high: 2 * max_units + 1 }

// Reads one value, in billionths.
pub fn parse_units(text: Str) -> Int? {
  claim if result is some(units) { -max_units <= units <= max_units }

  value = try Value.read(text.trim())
  if -max_units <= value.units <= max_units { value.units } else { none }
}

// A distance along a scale, such as an error or a margin, in billionths of its unit.
pub type Amount = Int where 0 <= it <= max_units

pub fn amount_text(amount: Amount) -> Text { value_text(2 * amount) }

// Reads "0..25" or a single value such as "12.5". Both ends are included.
pub fn Range.parse(text: Str) -> Range? {
  if text.contains("...") { return none }  // "0...5" could mean 0 to 5, or 0 to .5.
  (first, last) = text.cut_text("..")
  low = try parse_units(first)
  high = if last is some(end) { try parse_units(end) } else { low }
  if low <= high { Range { low: 2 * low, high: 2 * high + 1 } } else { none }
}

fn value_text(edge: Edge) -> Text {
  Value.units(edge.floor_div(2)).text().without_trailing_zeros()
}

// An end that's left out is marked, as in ">25..<50".
Range is Shown {
  fn text(self) -> Text {
    has_low = @low.floor_mod(2) == 0
    has_high = @high.floor_mod(2) == 1
    if has_low and @high == @low + 1 { return value_text(@low) }
    low = if has_low { value_text(@low) } else { ">{value_text(@low)}" }
    high = if has_high { value_text(@high) } else { "<{value_text(@high)}" }
    "{low}..{high}"
  }
}

pub fn Range.overlaps(self, other: Range) -> Bool {
  claim result == (max(@low, other.low) < min(@high, other.high))

  @low < other.high and other.low < @high
}

pub fn Range.lies_within(self, other: Range) -> Bool { other.low <= @low and @high <= other.high }

// Says whether it has the values just above this edge.
pub spec fn Range.has(self, value: Edge) -> Bool { @low <= value < @high }

pub spec fn Range.includes(self, other: Range) -> Bool { @low <= other.low and other.high <= @high }

// Returns the values that are in both ranges.
pub fn Range.shared_with(self, other: Range) -> Range? {
  claim (result is none) == (@high <= other.low or other.high <= @low)
  claim if result is some(both) { both.low == max(@low, other.low) }
  claim if result is some(both) { both.high == min(@high, other.high) }

  if not @overlaps(other) { return none }
  Range { low: max(@low, other.low), high: min(@high, other.high) }
}

// Returns the smallest range that includes both.
pub fn Range.widened_to(self, other: Range) -> Range {
  Range { low: min(@low, other.low), high: max(@high, other.high) }
}

// Cuts the whole scale at both ends of each range, and returns the pieces from lowest to highest. A
// range has either all of such a band or none of it, so a band's values all share one history.
pub fn bands(ranges: [Range]) -> List<Range> {
  claim every band in result {
    every range in ranges {
      if band.overlaps(range) { range.low <= band.low and band.high <= range.high }
    }
  }

  // The bands run from one end of the scale to the other, with no gap and no overlap.
  claim result.size > 0 and result[0].low == whole_scale.low
  claim result[result.size - 1].high == whole_scale.high
  claim every at in 1..result.size { result[at - 1].high == result[at].low }
  claim every value: Edge {
    if whole_scale.has(value) {
      any band in result { band.has(value) }
    }
  }

  var edges: List<Edge> = [whole_scale.low, whole_scale.high]
  for at, range in ranges {
    invariant every done in ranges[..at] { edges.has(done.low) and edges.has(done.high) }

    edges.push(range.low)
    edges.push(range.high)
  }

  edges.sort()
  var pieces = List<Range>()
  for at in 1..edges.size {
    invariant if pieces.is_empty() {
      edges[at - 1] == edges[0]
    } else {
      pieces[0].low == edges[0] and pieces[pieces.size - 1].high == edges[at - 1]
    }

    invariant every value: Edge {
      if edges[0] <= value < edges[at - 1] {
        any band in pieces { band.has(value) }
      }
    }

    if edges[at - 1] < edges[at] { pieces.push(Range { low: edges[at - 1], high: edges[at] }) }
  }

  pieces
}

pub spec fn holds(ranges: [Range], value: Edge) -> Bool {
  any range in ranges { range.has(value) }
}

// Adds a range above all those in the list, and joins it to the last one if they meet.
pub fn append(edit ranges: List<Range>, next: Range) {
  require ranges.last() is not some(last) or last.high <= next.low
  claim every value: Edge {
    holds(ranges, value) == (holds(old ranges, value) or next.has(value))
  }

  if ranges.last() is some(last) and last.high == next.low {
    ranges[ranges.size - 1] = last.widened_to(next)
  } else {
    ranges.push(next)
  }
}
