// A slow, plain version of the rules, for small logs. It looks at one value at a time, and calls
// nothing of the program's.
import random

// Only `overturning_log` has overturns, and `as_passes` takes them out for the other rules.
pub type Kind = pass | failure | overturn | adjust | drop | use

// Ranges are in half units, and end on whole ones, so an odd value lies between two possible ends.
pub data Line {
  day: Int,
  hour: Int?,
  gauge: Int,
  kind: Kind,
  range: (Int, Int)?,
  references: List<Int>,
  job: Int,
  amount: Int? = none,  // a failure's error or a use's margin, in whole units
  number: Int = 0,      // its line, in a weighed log
}

pub const min_value = -4
pub const max_value = 2
pub const values: List<Int> = List.filled_by(max_value - min_value + 1, at => min_value + at)

// Gauges with numbers from this one upward measure in volts, and the others in millimeters.
const first_voltmeter = 4
pub const gauge_count = first_voltmeter + 2

// Makes a log that's busy enough for chains, cycles and ties. Its rows come in any order, which
// may be one that has to be refused.
pub fn shuffled_log(seed: u64) -> List<Line> {
  var rng = random.new(seed)
  var lines = random_lines(edit rng, 0, 2 + rng.below(3))
  if rng.below(3) == 0 { lines.append(random_lines(edit rng, first_voltmeter, 2)) }
  match rng.below(4) {
    0 => {}
    1 => lines.reverse()
    else => rng.shuffle(edit lines)
  }

  lines
}

// The same, but put in time order if it would be refused.
pub fn random_log(seed: u64) -> List<Line> {
  lines = shuffled_log(seed)
  if has_unclear_order(lines) { lines.sorted_by(line => line.time()) } else { lines }
}

// A log with errors and margins. Most have fewer causes of unknown size than a random log has, so
// that the sums decide.
pub fn weighed_log(seed: u64) -> List<Line> {
  var rng = random.new(~seed), lines = random_log(seed)
  if rng.below(4) > 0 {
    lines.retain(line => line.kind is not :drop | :adjust or rng.below(5) == 0)
    for edit line in lines {
      if line.kind == :failure and rng.below(8) > 0 { line.references = [] }
    }
  }

  if has_unclear_order(lines) { lines.sort_by(line => line.time()) }
  for row, edit line in lines {
    line.number = row + 2
    if rng.below(10) == 0 { continue }
    if line.kind == :failure { line.amount = 1 + rng.below(3) }
    if line.kind == :use { line.amount = rng.below(8) }
  }

  lines
}

// A weighed log in which gauges are often adjusted, and often just after they fail.
pub fn adjusted_log(seed: u64) -> List<Line> {
  var rng = random.new(seed +% 2), lines = List<Line>()
  for line in if rng.below(2) == 0 { calibrated_log(seed) } else { weighed_log(seed) } {
    lines.push(line)
    if line.kind == :use or rng.below(if line.kind == :failure { 2 } else { 6 }) > 0 { continue }
    for _ in 0..1 + rng.below(3) {
      range = if rng.below(3) == 0 { (min_value, -2) } else { none }
      lines.push(Line { ..line, kind: :adjust, range, references: [], amount: none })
    }
  }

  if has_unclear_order(lines) { lines.sort_by(line => line.time()) }
  for row, edit line in lines {
    line.number = row + 2
    if line.kind == :failure { line.amount = 1 + rng.below(3) }
    if line.kind == :use { line.amount = rng.below(10) }
  }

  lines
}

// Either kind of log with errors and margins.
pub fn assessed_log(seed: u64) -> List<Line> {
  if seed % 2 == 0 { weighed_log(seed / 2) } else { adjusted_log(seed / 2) }
}

// A log in which many passes are overturns. It may have one that overturns nothing, or an order
// that has to be refused.
pub fn overturning_log(seed: u64) -> List<Line> {
  var rng = random.new(seed +% 1)
  var lines = if rng.below(3) == 0 { shuffled_log(seed) } else { weighed_log(seed) }
  for edit line in lines {
    if line.kind == :pass and rng.below(2) == 0 {
      line = Line { ..line, kind: :overturn, references: [] }
    }
  }

  if rng.below(8) > 0 {
    for row in idle_overturns(lines) { lines[row].kind = :pass }
  }

  lines
}

// A quiet log, in which most checks are passes against one reference. Each use is a job of its own.
pub fn calibrated_log(seed: u64) -> List<Line> {
  var rng = random.new(seed)
  kinds: List<Kind> = [:pass, :pass, :pass, :pass, :failure, :failure, :adjust, :drop, :use, :use]
  lines = List.filled_by(8 + rng.below(20), job => {
    (gauge, kind) = (rng.below(3), kinds[rng.below(kinds.size)])
    has_reference = kind == :pass and rng.below(4) > 0
    Line {
      day: 1 + rng.below(20),
      hour: none,
      gauge,
      kind,
      range: [(min_value, max_value), (min_value, -2), (0, max_value)][max(rng.below(6) - 3, 0)],
      references: if has_reference { [(gauge + 1 + rng.below(4) / 3) % 3] } else { [] },
      job,
    }
  })

  lines.sorted_by(line => line.time())
}

// Returns rows in time order, for gauges that are calibrated only against each other.
fn random_lines(edit rng: random.Rng, first_gauge: Int, gauges: Size) -> List<Line> {
  var lines = List<Line>()
  kinds: List<Kind> = [:pass, :pass, :pass, :pass, :failure, :adjust, :drop, :use, :use, :use]

  // Some logs have a few crowded days, on which the times decide.
  is_crowded = rng.below(3) == 0
  (days, rows_per_day) = if is_crowded { (3, 14) } else { (12, 6) }
  for day in 1..=1 + rng.below(days) {
    has_times = List.filled_by(gauges, _ => is_crowded or rng.below(3) == 0)
    var hour = 10
    for _ in 0..rng.below(rows_per_day) {
      hour += rng.below(2)
      gauge = first_gauge + rng.below(gauges)
      kind = kinds[rng.below(kinds.size)]
      can_have_references = kind is :pass | :failure | :adjust
      references = List
        .filled_by(gauges, other => first_gauge + other)
        .filter(other => can_have_references and other != gauge and rng.below(3) == 0)
      ends = if rng.below(2) == 0 {
        [min_value, max_value]
      } else {
        [min_value + 2 * rng.below(4), min_value + 2 * rng.below(4)]
      }

      is_whole = kind is :drop | :adjust and references.is_empty() and rng.below(2) == 0
      is_timed = if kind == :use { rng.below(2) == 0 } else { has_times[gauge - first_gauge] }
      lines.push(Line {
        day,
        hour: if is_timed { hour } else { none },
        gauge,
        kind,
        range: if is_whole { none } else { (min(ends[0], ends[1]), max(ends[0], ends[1])) },
        references,
        job: rng.below(6),
      })
    }
  }

  lines
}

// Says whether the log names a gauge, and gives it ranges on both sides of a value, or none at all.
pub fn is_on_scale(lines: [Line], gauge: Int, value: Int) -> Bool {
  named = lines.filter(line => line.gauge == gauge or line.references.has(gauge))
  ranges = named.filter_map(line => line.range)
  if ranges.is_empty() { return not named.is_empty() }
  ranges.any(((low, _)) => low <= value) and ranges.any(((_, high)) => value <= high)
}

// Says whether two of a gauge's rows share a time, and can't be swapped, among rows that run newest
// first.
pub fn has_unclear_order(lines: [Line]) -> Bool {
  lines.any(line => {
    history = lines.filter(other => other.gauge == line.gauge and other.kind != :use)
    is_tied = line.kind != :use and history.any(other => {
      other.time() == line.time()
        and (other.kind != line.kind
          or (line.kind == :pass and other.references != line.references))
    })

    is_tied and is_newest_first(lines, line.gauge)
  })
}

fn is_newest_first(lines: [Line], gauge: Int) -> Bool {
  own = lines.filter(line => line.gauge == gauge)
  runs_backward(lines) or runs_backward(own) or runs_backward(own.filter(line => line.kind != :use))
}

fn runs_backward(lines: [Line]) -> Bool {
  (every b in 0..lines.size { not lines[..b].any(above => above.is_before(lines[b])) })
    and lines.any(line => lines.any(other => line.is_before(other)))
}

// Returns the row of each overturned failure, with that of its overturn.
pub fn overturned(lines: [Line]) -> Map<Int, Int> {
  var found = Map<Int, Int>()
  rows = List.filled_by(lines.size, row => row).sorted_by(row => lines[row].time())
  for place, row in rows {
    overturn = lines[row]
    if overturn.kind != :overturn { continue }
    earlier = rows[..place].filter(other => lines[other].gauge == overturn.gauge)
    days = earlier.filter(other => lines[other].kind == :failure).map(other => lines[other].day)
    for at, other in earlier {
      line = lines[other]
      if line.kind != :failure or line.day != days.max() or found.has(other) { continue }
      adjustments = earlier[at..].map(later => lines[later]).filter(later => later.kind == :adjust)
      is_answered = values.filter(value => line.covers(value)).all(value => {
        overturn.covers(value) and not adjustments.any(adjustment => adjustment.covers(value))
      })

      if is_answered { found[other] = row }
    }
  }

  found
}

// Returns the rows of the overturns that overturn nothing.
pub fn idle_overturns(lines: [Line]) -> List<Int> {
  effective = overturned(lines).values()
  List
    .filled_by(lines.size, row => row)
    .filter(row => lines[row].kind == :overturn and not effective.has(row))
}

// Returns the log with a pass in place of each overturn, and of each overturned failure.
pub fn as_passes(lines: [Line]) -> List<Line> {
  failures = overturned(lines)
  List.filled_by(lines.size, row => {
    line = lines[row]
    is_pass = line.kind == :overturn or failures.has(row)
    if is_pass { Line { ..line, kind: :pass, amount: none } } else { line }
  })
}

// Says whether a log that may have overturns has to be refused for its order.
pub fn has_unclear_overturns(lines: [Line]) -> Bool {
  has_unclear_order(as_passes(lines)) or lines.any(line => {
    line.kind == :overturn and is_newest_first(lines, line.gauge) and lines.any(other => {
      other.kind == :failure and other.gauge == line.gauge and other.time() == line.time()
    })
  })
}

pub fn Line.row(self) -> Text {
  time = @hour.map(hour => " {hour}:00") else ""
  event = if @kind == :failure { "fail" } else { @kind.name }
  range = @range.map(((low, high)) => "{low / 2}..{high / 2} {@unit()}") else ""
  against = @references.map(gauge => "G{gauge}").join(";")
  job = if @kind == :use { "J{@job}" } else { "" }
  "2026-01-{@day.zero_pad(2)}{time},G{@gauge},{event},{range},{against},{job}"
}

pub fn Line.unit(self) -> Str {
  if @gauge < first_voltmeter { "mm" } else { "V" }
}

pub fn Line.weighed_row(self) -> Text {
  amount = @amount.map(number => "{number} {@unit()}") else ""
  if @kind == :use { "{@row()},,{amount}" } else { "{@row()},{amount}," }
}

// A key that sorts rows by time, with a bare date first in its day.
pub fn Line.time(self) -> (Int, Int) { (@day, @hour else 0) }

pub fn Line.covers(self, value: Int) -> Bool {
  @range is not some((low, high)) or low <= value <= high
}

pub fn Line.relies_on(self, gauge: Int) -> Bool {
  @references.has(gauge) or (@kind == :use and @gauge == gauge)
}

pub fn Line.is_before(self, other: Line) -> Bool {
  @day < other.day
    or (@day == other.day and @hour is some(mine) and other.hour is some(theirs) and mine < theirs)
}

// The rows that cover one value, in time order, and which of them are good passes.
pub type World {
  rows: List<Int>,  // the position of each in the whole log
  lines: List<Line>,
  good: Set<Int>,
  whole_log: List<Line>,
  is_lenient: Bool,
}

// A lenient world takes rows with different times for separate checks, and calls an adjustment
// blind only for work that's known to have come since its check.
pub fn World.at(lines: [Line], value: Int, is_lenient: Bool = false) -> World {
  rows = List
    .filled_by(lines.size, row => row)
    .filter(row => lines[row].covers(value))
    .sorted_by(row => lines[row].time())
  var world = World {
    rows,
    lines: rows.map(row => lines[row]),
    good: Set(),
    whole_log: lines,
    is_lenient,
  }

  loop {
    tainted = world.tainted(_ => true)
    newly_good = world.all().filter(at => {
      world.lines[at].kind == :pass
        and not world.good.has(at)
        and not tainted.has(at)
        and not world.is_contradicted(at)
    })

    if newly_good.is_empty() { return world }
    world.good.extend(newly_good)
  }
}

// Says whether a use relied on a gauge in doubt, for a cause that `counts` accepts.
pub fn World.doubts(self, use: Line, counts: fn(Line) -> Bool) -> Bool {
  @doubts_gauge(use.gauge, use, counts)
}

// The same, for any gauge at the time of any row.
pub fn World.doubts_gauge(self, gauge: Int, work: Line, counts: fn(Line) -> Bool) -> Bool {
  @is_in_doubt(gauge, work, @tainted(counts), counts)
}

// A service period, which lies between two rows of the log.
pub data Span { start: Int?, end: Int?, standing: Text }

// Returns a gauge's periods, with the doubt from the causes that `counts` accepts.
pub fn World.spans(self, gauge: Int, counts: fn(Line) -> Bool) -> List<Span> {
  history = @history(gauge)
  by_failure = @tainted(line => counts(line) and line.kind == :failure)
  by_any = @tainted(counts)
  List.filled_by(history.size + 1, place => {
    failures = @causes(gauge, place, by_failure, line => counts(line) and line.kind == :failure)
    standing = if not failures.is_empty() {
      "recall"
    } else if not @causes(gauge, place, by_any, counts).is_empty() {
      "review"
    } else if @is_vouched_for(history[place..]) {
      "confirmed"
    } else {
      "unconfirmed"
    }

    Span {
      start: history.get(place - 1).map(at => @rows[at]),
      end: history.get(place).map(at => @rows[at]),
      standing,
    }
  })
}

// Returns the rows that put one of a gauge's periods in doubt, for causes that `counts` accepts.
pub fn World.reasons(self, gauge: Int, place: Int, counts: fn(Line) -> Bool) -> List<Int> {
  @causes(gauge, place, @tainted(counts), counts).map(at => @rows[at])
}

// Says whether one row of a gauge's history casts doubt on some work that was done with the gauge.
pub fn World.casts_doubt(self, row: Int, work: Line) -> Bool {
  at = @rows.find(row) else return false
  gauge = @lines[at].gauge
  @places(gauge, work).any(place => @reasons(gauge, place, _ => true).has(row))
}

// Returns the gauge's last good check, or checked adjustment, before one of its rows.
pub fn World.last_good_check(self, row: Int) -> Int? {
  at = try @rows.find(row)
  earlier = @history(@lines[at].gauge).filter(other => other < at)
  last = try earlier.last_where(other => {
    @good.has(other) or (@lines[other].kind == :adjust and not @is_blind(other))
  })

  @rows[last]
}

fn World.all(self) -> List<Int> { List.filled_by(@lines.size, at => at) }

fn World.history(self, gauge: Int) -> List<Int> {
  @all().filter(at => @lines[at].gauge == gauge and @lines[at].kind != :use)
}

fn World.is_contradicted(self, pass: Int) -> Bool {
  line = @lines[pass]
  history = @history(line.gauge)
  history.any(other => {
    (first, last) = (min(pass, other), max(pass, other))
    @lines[other].kind == :failure
      and @lines[other].day == line.day
      and (not @is_lenient or @lines[other].hour == line.hour)
      and not history.any(at => first < at < last and @lines[at].kind is :adjust | :drop)
      and not @whole_log.any(work => {
        work.relies_on(line.gauge)
          and @lines[first].is_before(work)
          and work.is_before(@lines[last])
      })
  })
}

fn World.is_blind(self, at: Int) -> Bool {
  line = @lines[at]
  line.kind == :adjust and not @history(line.gauge).any(earlier => {
    check = @lines[earlier]
    has_worked = check.hour != line.hour and @lines.any(work => {
      work.relies_on(line.gauge)
        and if @is_lenient {
          check.is_before(work) and work.is_before(line)
        } else {
          not work.is_before(check) and not line.is_before(work)
        }
    })

    earlier < at and check.kind is :pass | :failure and check.day == line.day and not has_worked
  })
}

// Says whether a good pass comes before any failure or adjustment, among a gauge's later rows.
fn World.is_vouched_for(self, future: [Int]) -> Bool {
  next = future.first_where(at => @good.has(at) or @lines[at].kind is :failure | :adjust)
  next is some(at) and @good.has(at)
}

fn World.is_cleared_drop(self, drop: Int) -> Bool {
  @is_vouched_for(@history(@lines[drop].gauge).filter(at => at > drop))
}

// Returns the passes and adjustments that were made against a reference in doubt.
fn World.tainted(self, counts: fn(Line) -> Bool) -> Set<Int> {
  var found = Set<Int>()
  loop {
    more = @all().filter(at => {
      line = @lines[at]
      line.kind != :failure
        and not found.has(at)
        and line.references.any(reference => @is_in_doubt(reference, line, found, counts))
    })

    if more.is_empty() { return found }
    found.extend(more)
  }
}

fn World.is_in_doubt(
  self,
  gauge: Int,
  work: Line,
  tainted: Set<Int>,
  counts: fn(Line) -> Bool,
) -> Bool {
  @places(gauge, work).any(place => not @causes(gauge, place, tainted, counts).is_empty())
}

// Returns each place in the gauge's history where the work could have happened.
fn World.places(self, gauge: Int, work: Line) -> List<Int> {
  history = @history(gauge)
  List.filled_by(history.size + 1, place => place).filter(place => {
    not history[..place].any(at => work.is_before(@lines[at]))
      and not history[place..].any(at => @lines[at].is_before(work))
  })
}

// Returns the gauge's own rows that cast doubt on one place in its history.
fn World.causes(
  self,
  gauge: Int,
  place: Int,
  tainted: Set<Int>,
  counts: fn(Line) -> Bool,
) -> List<Int> {
  history = @history(gauge)
  var found = List<Int>()
  for at in reverse history[..place] {
    line = @lines[at]
    if @good.has(at) { break }
    is_cause = line.kind == :failure or (line.kind == :drop and not @is_cleared_drop(at))
    if tainted.has(at) or (is_cause and counts(line)) { found.push(at) }
  }

  for at in history[place..] {
    line = @lines[at]
    if @good.has(at) or (line.kind == :adjust and not @is_blind(at)) { break }
    if line.kind is :failure | :adjust and counts(line) { found.push(at) }
  }

  found
}

// The log at each value.
pub fn worlds(lines: [Line]) -> List<(Int, World)> {
  values.map(value => (value, World.at(lines, value)))
}

// Returns the causes whose doubt gets past a pass that's spoiled by those that `counts` accepts.
fn World.past_spoiled_passes(self, counts: fn(Line) -> Bool) -> List<Line> {
  var found = List<Line>()
  for pass in @tainted(counts) {
    if @lines[pass].kind != :pass { continue }
    gauge = @lines[pass].gauge
    place = @history(gauge).count(at => at < pass)
    going_back = @causes(gauge, place, Set(), _ => true).filter(at => at > pass)
    going_on = @causes(gauge, place + 1, Set(), _ => true)
      .filter(at => at < pass and @lines[at].kind == :drop)
    found.extend((going_back + going_on).map(at => @lines[at]))
  }

  found
}

// Returns the causes that are followed as well as the chosen ones.
pub fn added_causes(all_worlds: [(Int, World)], is_chosen: fn(Line) -> Bool) -> List<Line> {
  var added = List<Line>()
  loop {
    more = all_worlds
      .flat_map(
        ((_, world)) => world.past_spoiled_passes(line => is_chosen(line) or added.has(line))
      )
      .filter(line => not is_chosen(line) and not added.has(line))
    if more.is_empty() { return added }
    added.append(more)
  }
}

pub fn had_doubtful_reference(all_worlds: [(Int, World)], check: Line) -> Bool {
  all_worlds.any(((value, world)) => {
    check.covers(value)
      and check.references.any(gauge => world.doubts_gauge(gauge, check, _ => true))
  })
}

// The gauge later fails at this value, with no adjustment in between.
fn World.is_measured(self, drop: Line) -> Bool {
  later = @lines[(@lines.find(drop) else return false)..].filter(line => line.gauge == drop.gauge)
  any at in 0..later.size {
    later[at].kind == :failure and not later[..at].any(line => line.kind == :adjust)
  }
}

// Says whether following this cause alone puts the use in doubt at this value, where it counts.
pub fn World.is_reached(self, use: Line, cause: Line) -> Bool {
  @lines.has(use)
    and @lines.has(cause)
    and not (cause.kind == :drop and @is_measured(cause))
    and @doubts(use, line => line == cause)
}

// Says whether the failure's doubt may reach the use at this value, from after an adjustment that
// nothing measured.
fn World.is_reached_unmeasured(self, use: Line, failure: Line) -> Bool {
  failed = @lines.find(failure) else return false
  history = @history(failure.gauge)
  end = history.find_where(at => at > failed and @good.has(at)) else history.size
  adjustment = history[..end].find_where(at => {
    at > failed and @lines[at].kind == :adjust and not @is_measured_adjustment(at)
  }) else return false

  var calibrations = Set<Int>()
  loop {
    reached = @all().filter(at => {
      work = @lines[at]
      (work.relies_on(failure.gauge)
          and @places(failure.gauge, work).any(place => adjustment < place <= end))
        or calibrations.keys().any(other => {
          gauge = @lines[other].gauge
          work.relies_on(gauge) and @is_in_doubt(gauge, work, Set.of([other]), _ => false)
        })
    })

    more = reached.filter(at => @lines[at].kind is :pass | :adjust and not calibrations.has(at))
    if more.is_empty() { return reached.any(at => @lines[at] == use) }
    calibrations.extend(more)
  }
}

// A good check or a failure follows, with no other adjustment in between.
fn World.is_measured_adjustment(self, adjustment: Int) -> Bool {
  later = @history(@lines[adjustment].gauge).filter(at => at > adjustment)
  any check in 0..later.size {
    (@good.has(later[check]) or @lines[later[check]].kind == :failure)
      and not later[..check].any(at => @lines[at].kind == :adjust)
  }
}

// Returns the terms for a use in a weighed log, each as a cause and its size.
pub fn terms(lines: [Line], all_worlds: [(Int, World)], use: Line) -> List<(Line, Int?)> {
  var unknown = List<(Line, Int?)>(), known = List<(Line, Int?)>()
  for cause in lines.filter(line => line.kind is :failure | :drop | :adjust) {
    if not all_worlds.any(((_, world)) => world.is_reached(use, cause)) { continue }
    if cause.amount is none
        or had_doubtful_reference(all_worlds, cause)
        or all_worlds.any(((_, world)) => world.is_reached_unmeasured(use, cause)) {
      unknown.push((cause, none))
    } else {
      known.push((cause, cause.amount))
    }
  }

  var added = List<(Line, Int?)>()
  for term in known.sorted_by(((_, size)) => -(size else 0)) {
    if not added.any(((other, _)) => other.gauge == term.0.gauge) { added.push(term) }
  }

  unknown + added
}

// Returns the terms that a use's figures name, and says whether any were left out.
pub fn named_terms(all: [(Line, Int?)]) -> (List<(Line, Int?)>, Bool) {
  others = all.map(((cause, _)) => cause).filter(cause => cause.kind != :failure)
  named = all.filter(((cause, _)) => cause.kind == :failure or others.first_items(3).has(cause))
  (named, named.size < all.size)
}
