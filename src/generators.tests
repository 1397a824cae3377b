// Makes small logs from a seed. The model is asked only which of them would be refused.
import random
import ./line { Kind, Line, first_voltmeter, max_value, min_value }
import ./model

// Makes a log that's busy enough for chains, cycles and ties. Its rows come in any order, which
// may be one that has to be refused.
pub fn shuffled_log(seed: u64) -> List<Line> {
  var rng = random.new(seed)
  var lines = random_lines(edit rng, 0, 2 + rng.below(3))
  if rng.below(3) == 0 { lines.append(random_lines(edit rng, first_voltmeter, 2)) }
  match rng.below(4) {
    0 => {}
    1 => lines.reverse()
    else => rng.shuffle(edit lines)
  }

  lines
}

// The same, but put in time order if it would be refused.
pub fn random_log(seed: u64) -> List<Line> {
  lines = shuffled_log(seed)
  if model.has_unclear_order(lines) { lines.sorted_by(line => line.time()) } else { lines }
}

// A log with errors and margins. Most have fewer causes of unknown size than a random log has, so
// that the sums decide.
pub fn weighed_log(seed: u64) -> List<Line> {
  var rng = random.new(~seed), lines = random_log(seed)
  if rng.below(4) > 0 {
    lines.retain(line => line.kind is not :drop | :adjust or rng.below(5) == 0)
    for edit line in lines {
      if line.kind == :failure and rng.below(8) > 0 { line.references = [] }
    }
  }

  if model.has_unclear_order(lines) { lines.sort_by(line => line.time()) }
  for row, edit line in lines {
    line.number = row + 2
    if rng.below(10) == 0 { continue }
    if line.kind == :failure { line.amount = 1 + rng.below(3) }
    if line.kind == :use { line.amount = rng.below(8) }
  }

  lines
}

// A weighed log in which gauges are often adjusted, and often just after they fail.
pub fn adjusted_log(seed: u64) -> List<Line> {
  var rng = random.new(seed +% 2), lines = List<Line>()
  for line in if rng.below(2) == 0 { calibrated_log(seed) } else { weighed_log(seed) } {
    lines.push(line)
    if line.kind == :use or rng.below(if line.kind == :failure { 2 } else { 6 }) > 0 { continue }
    for _ in 0..1 + rng.below(3) {
      range = if rng.below(3) == 0 { (min_value, -2) } else { none }
      lines.push(Line { ..line, kind: :adjust, range, references: [], amount: none })
    }
  }

  if model.has_unclear_order(lines) { lines.sort_by(line => line.time()) }
  for row, edit line in lines {
    line.number = row + 2
    if line.kind == :failure { line.amount = 1 + rng.below(3) }
    if line.kind == :use { line.amount = rng.below(10) }
  }

  lines
}

// Either kind of log with errors and margins.
pub fn assessed_log(seed: u64) -> List<Line> {
  if seed % 2 == 0 { weighed_log(seed / 2) } else { adjusted_log(seed / 2) }
}

// A log in which many passes are overturns, which no other kind of log has. It may have one that
// overturns nothing, or an order that has to be refused.
pub fn overturning_log(seed: u64) -> List<Line> {
  var rng = random.new(seed +% 1)
  var lines = if rng.below(3) == 0 { shuffled_log(seed) } else { weighed_log(seed) }
  for edit line in lines {
    if line.kind == :pass and rng.below(2) == 0 {
      line = Line { ..line, kind: :overturn, references: [] }
    }
  }

  if rng.below(8) > 0 {
    for row in model.idle_overturns(lines) { lines[row].kind = :pass }
  }

  lines
}

// A quiet log, in which most checks are passes against one reference. Each use is a job of its own.
pub fn calibrated_log(seed: u64) -> List<Line> {
  var rng = random.new(seed)
  kinds: List<Kind> = [:pass, :pass, :pass, :pass, :failure, :failure, :adjust, :drop, :use, :use]
  lines = List.filled_by(8 + rng.below(20), job => {
    (gauge, kind) = (rng.below(3), kinds[rng.below(kinds.size)])
    has_reference = kind == :pass and rng.below(4) > 0
    Line {
      day: 1 + rng.below(20),
      hour: none,
      gauge,
      kind,
      range: [(min_value, max_value), (min_value, -2), (0, max_value)][max(rng.below(6) - 3, 0)],
      references: if has_reference { [(gauge + 1 + rng.below(4) / 3) % 3] } else { [] },
      job,
    }
  })

  lines.sorted_by(line => line.time())
}

// Returns rows in time order, for gauges that are calibrated only against each other.
fn random_lines(edit rng: random.Rng, first_gauge: Int, gauges: Size) -> List<Line> {
  var lines = List<Line>()
  kinds: List<Kind> = [:pass, :pass, :pass, :pass, :failure, :adjust, :drop, :use, :use, :use]

  // Some logs have a few crowded days, on which the times decide.
  is_crowded = rng.below(3) == 0
  (days, rows_per_day) = if is_crowded { (3, 14) } else { (12, 6) }
  for day in 1..=1 + rng.below(days) {
    has_times = List.filled_by(gauges, _ => is_crowded or rng.below(3) == 0)
    var hour = 10
    for _ in 0..rng.below(rows_per_day) {
      hour += rng.below(2)
      gauge = first_gauge + rng.below(gauges)
      kind = kinds[rng.below(kinds.size)]
      can_have_references = kind is :pass | :failure | :adjust
      references = List
        .filled_by(gauges, other => first_gauge + other)
        .filter(other => can_have_references and other != gauge and rng.below(3) == 0)
      ends = if rng.below(2) == 0 {
        [min_value, max_value]
      } else {
        [min_value + 2 * rng.below(4), min_value + 2 * rng.below(4)]
      }

      is_whole = kind is :drop | :adjust and references.is_empty() and rng.below(2) == 0
      is_timed = if kind == :use { rng.below(2) == 0 } else { has_times[gauge - first_gauge] }
      lines.push(Line {
        day,
        hour: if is_timed { hour } else { none },
        gauge,
        kind,
        range: if is_whole { none } else { (min(ends[0], ends[1]), max(ends[0], ends[1])) },
        references,
        job: rng.below(6),
      })
    }
  }

  lines
}
