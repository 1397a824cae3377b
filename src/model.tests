// A slow, plain version of the rules, for small logs. It looks at one value at a time, and calls
// nothing of the program's.
import ./line { Line, all_values }

// Says whether the log names a gauge, and gives it ranges on both sides of a value, or none at all.
pub fn is_on_scale(lines: [Line], gauge: Int, value: Int) -> Bool {
  named = lines.filter(line => line.gauge == gauge or line.references.has(gauge))
  ranges = named.filter_map(line => line.range)
  if ranges.is_empty() { return not named.is_empty() }
  ranges.any(((low, _)) => low <= value) and ranges.any(((_, high)) => value <= high)
}

// Says whether two of a gauge's rows share a time, and can't be swapped, among rows that run newest
// first.
pub fn has_unclear_order(lines: [Line]) -> Bool {
  lines.any(line => {
    history = lines.filter(other => other.gauge == line.gauge and other.kind != :use)
    is_tied = line.kind != :use and history.any(other => {
      other.time() == line.time()
        and (other.kind != line.kind
          or (line.kind == :pass and other.references != line.references))
    })

    is_tied and is_newest_first(lines, line.gauge)
  })
}

fn is_newest_first(lines: [Line], gauge: Int) -> Bool {
  own = lines.filter(line => line.gauge == gauge)
  runs_backward(lines) or runs_backward(own) or runs_backward(own.filter(line => line.kind != :use))
}

fn runs_backward(lines: [Line]) -> Bool {
  (every b in 0..lines.size { not lines[..b].any(above => above.is_before(lines[b])) })
    and lines.any(line => lines.any(other => line.is_before(other)))
}

// Returns the row of each overturned failure, with that of its overturn.
pub fn overturned(lines: [Line]) -> Map<Int, Int> {
  var found = Map<Int, Int>()
  rows = List.filled_by(lines.size, row => row).sorted_by(row => lines[row].time())
  for place, row in rows {
    overturn = lines[row]
    if overturn.kind != :overturn { continue }
    earlier = rows[..place].filter(other => lines[other].gauge == overturn.gauge)
    days = earlier.filter(other => lines[other].kind == :failure).map(other => lines[other].day)
    for at, other in earlier {
      line = lines[other]
      if line.kind != :failure or line.day != days.max() or found.has(other) { continue }
      adjustments = earlier[at..].map(later => lines[later]).filter(later => later.kind == :adjust)
      is_answered = all_values.filter(value => line.covers(value)).all(value => {
        overturn.covers(value) and not adjustments.any(adjustment => adjustment.covers(value))
      })

      if is_answered { found[other] = row }
    }
  }

  found
}

// Returns the rows of the overturns that overturn nothing.
pub fn idle_overturns(lines: [Line]) -> List<Int> {
  effective = overturned(lines).values()
  List
    .filled_by(lines.size, row => row)
    .filter(row => lines[row].kind == :overturn and not effective.has(row))
}

// Returns the log with a pass in place of each overturn, and of each overturned failure. The rules
// of doubt are only for such a log.
pub fn as_passes(lines: [Line]) -> List<Line> {
  failures = overturned(lines)
  List.filled_by(lines.size, row => {
    line = lines[row]
    is_pass = line.kind == :overturn or failures.has(row)
    if is_pass { Line { ..line, kind: :pass, amount: none } } else { line }
  })
}

// Says whether a log that may have overturns has to be refused for its order.
pub fn has_unclear_overturns(lines: [Line]) -> Bool {
  has_unclear_order(as_passes(lines)) or lines.any(line => {
    line.kind == :overturn and is_newest_first(lines, line.gauge) and lines.any(other => {
      other.kind == :failure and other.gauge == line.gauge and other.time() == line.time()
    })
  })
}

// The rows that cover one value, in time order, and which of them are good passes.
pub type World {
  rows: List<Int>,  // the position of each in the whole log
  lines: List<Line>,
  good: Set<Int>,
  whole_log: List<Line>,
  is_lenient: Bool,
}

// A lenient world takes rows with different times for separate checks, and calls an adjustment
// blind only for work that's known to have come since its check.
pub fn World.at(lines: [Line], value: Int, is_lenient: Bool = false) -> World {
  rows = List
    .filled_by(lines.size, row => row)
    .filter(row => lines[row].covers(value))
    .sorted_by(row => lines[row].time())
  var world = World {
    rows,
    lines: rows.map(row => lines[row]),
    good: Set(),
    whole_log: lines,
    is_lenient,
  }

  loop {
    tainted = world.tainted(_ => true)
    newly_good = world.all().filter(at => {
      world.lines[at].kind == :pass
        and not world.good.has(at)
        and not tainted.has(at)
        and not world.is_contradicted(at)
    })

    if newly_good.is_empty() { return world }
    world.good.extend(newly_good)
  }
}

// Says whether a use relied on a gauge in doubt, for a cause that `counts` accepts.
pub fn World.doubts(self, use: Line, counts: fn(Line) -> Bool) -> Bool {
  @doubts_gauge(use.gauge, use, counts)
}

// The same, for any gauge at the time of any row.
pub fn World.doubts_gauge(self, gauge: Int, work: Line, counts: fn(Line) -> Bool) -> Bool {
  @is_in_doubt(gauge, work, @tainted(counts), counts)
}

// A service period, which lies between two rows of the log.
pub data Span { start: Int?, end: Int?, standing: Text }

// Returns a gauge's periods, with the doubt from the causes that `counts` accepts.
pub fn World.spans(self, gauge: Int, counts: fn(Line) -> Bool) -> List<Span> {
  history = @history(gauge)
  by_failure = @tainted(line => counts(line) and line.kind == :failure)
  by_any = @tainted(counts)
  List.filled_by(history.size + 1, place => {
    failures = @causes(gauge, place, by_failure, line => counts(line) and line.kind == :failure)
    standing = if not failures.is_empty() {
      "recall"
    } else if not @causes(gauge, place, by_any, counts).is_empty() {
      "review"
    } else if @is_vouched_for(history[place..]) {
      "confirmed"
    } else {
      "unconfirmed"
    }

    Span {
      start: history.get(place - 1).map(at => @rows[at]),
      end: history.get(place).map(at => @rows[at]),
      standing,
    }
  })
}

// Returns the rows that put one of a gauge's periods in doubt, for causes that `counts` accepts.
pub fn World.reasons(self, gauge: Int, place: Int, counts: fn(Line) -> Bool) -> List<Int> {
  @causes(gauge, place, @tainted(counts), counts).map(at => @rows[at])
}

// Says whether one row of a gauge's history casts doubt on some work that was done with the gauge.
pub fn World.casts_doubt(self, row: Int, work: Line) -> Bool {
  at = @rows.find(row) else return false
  gauge = @lines[at].gauge
  @places(gauge, work).any(place => @reasons(gauge, place, _ => true).has(row))
}

// Returns the gauge's last good check, or checked adjustment, before one of its rows.
pub fn World.last_good_check(self, row: Int) -> Int? {
  at = try @rows.find(row)
  earlier = @history(@lines[at].gauge).filter(other => other < at)
  last = try earlier.last_where(other => {
    @good.has(other) or (@lines[other].kind == :adjust and not @is_blind(other))
  })

  @rows[last]
}

fn World.all(self) -> List<Int> { List.filled_by(@lines.size, at => at) }

fn World.history(self, gauge: Int) -> List<Int> {
  @all().filter(at => @lines[at].gauge == gauge and @lines[at].kind != :use)
}

fn World.is_contradicted(self, pass: Int) -> Bool {
  line = @lines[pass]
  history = @history(line.gauge)
  history.any(other => {
    (first, last) = (min(pass, other), max(pass, other))
    @lines[other].kind == :failure
      and @lines[other].day == line.day
      and (not @is_lenient or @lines[other].hour == line.hour)
      and not history.any(at => first < at < last and @lines[at].kind is :adjust | :drop)
      and not @whole_log.any(work => {
        work.relies_on(line.gauge)
          and @lines[first].is_before(work)
          and work.is_before(@lines[last])
      })
  })
}

fn World.is_blind(self, at: Int) -> Bool {
  line = @lines[at]
  line.kind == :adjust and not @history(line.gauge).any(earlier => {
    check = @lines[earlier]
    has_worked = check.hour != line.hour and @lines.any(work => {
      work.relies_on(line.gauge)
        and if @is_lenient {
          check.is_before(work) and work.is_before(line)
        } else {
          not work.is_before(check) and not line.is_before(work)
        }
    })

    earlier < at and check.kind is :pass | :failure and check.day == line.day and not has_worked
  })
}

// Says whether a good pass comes before any failure or adjustment, among a gauge's later rows.
fn World.is_vouched_for(self, future: [Int]) -> Bool {
  next = future.first_where(at => @good.has(at) or @lines[at].kind is :failure | :adjust)
  next is some(at) and @good.has(at)
}

fn World.is_cleared_drop(self, drop: Int) -> Bool {
  @is_vouched_for(@history(@lines[drop].gauge).filter(at => at > drop))
}

// Returns the passes and adjustments that were made against a reference in doubt.
fn World.tainted(self, counts: fn(Line) -> Bool) -> Set<Int> {
  var found = Set<Int>()
  loop {
    more = @all().filter(at => {
      line = @lines[at]
      line.kind != :failure
        and not found.has(at)
        and line.references.any(reference => @is_in_doubt(reference, line, found, counts))
    })

    if more.is_empty() { return found }
    found.extend(more)
  }
}

fn World.is_in_doubt(
  self,
  gauge: Int,
  work: Line,
  tainted: Set<Int>,
  counts: fn(Line) -> Bool,
) -> Bool {
  @places(gauge, work).any(place => not @causes(gauge, place, tainted, counts).is_empty())
}

// Returns each place in the gauge's history where the work could have happened.
fn World.places(self, gauge: Int, work: Line) -> List<Int> {
  history = @history(gauge)
  List.filled_by(history.size + 1, place => place).filter(place => {
    not history[..place].any(at => work.is_before(@lines[at]))
      and not history[place..].any(at => @lines[at].is_before(work))
  })
}

// Returns the gauge's own rows that cast doubt on one place in its history.
fn World.causes(
  self,
  gauge: Int,
  place: Int,
  tainted: Set<Int>,
  counts: fn(Line) -> Bool,
) -> List<Int> {
  history = @history(gauge)
  var found = List<Int>()
  for at in reverse history[..place] {
    line = @lines[at]
    if @good.has(at) { break }
    is_cause = line.kind == :failure or (line.kind == :drop and not @is_cleared_drop(at))
    if tainted.has(at) or (is_cause and counts(line)) { found.push(at) }
  }

  for at in history[place..] {
    line = @lines[at]
    if @good.has(at) or (line.kind == :adjust and not @is_blind(at)) { break }
    if line.kind is :failure | :adjust and counts(line) { found.push(at) }
  }

  found
}

// The log at each value.
pub fn worlds(lines: [Line]) -> List<(Int, World)> {
  all_values.map(value => (value, World.at(lines, value)))
}

// Returns the causes whose doubt gets past a pass that's spoiled by those that `counts` accepts.
fn World.past_spoiled_passes(self, counts: fn(Line) -> Bool) -> List<Line> {
  var found = List<Line>()
  for pass in @tainted(counts) {
    if @lines[pass].kind != :pass { continue }
    gauge = @lines[pass].gauge
    place = @history(gauge).count(at => at < pass)
    going_back = @causes(gauge, place, Set(), _ => true).filter(at => at > pass)
    going_on = @causes(gauge, place + 1, Set(), _ => true)
      .filter(at => at < pass and @lines[at].kind == :drop)
    found.extend((going_back + going_on).map(at => @lines[at]))
  }

  found
}

// Returns the causes that are followed as well as the chosen ones.
pub fn added_causes(all_worlds: [(Int, World)], is_chosen: fn(Line) -> Bool) -> List<Line> {
  var added = List<Line>()
  loop {
    more = all_worlds
      .flat_map(
        ((_, world)) => world.past_spoiled_passes(line => is_chosen(line) or added.has(line))
      )
      .filter(line => not is_chosen(line) and not added.has(line))
    if more.is_empty() { return added }
    added.append(more)
  }
}

pub fn had_doubtful_reference(all_worlds: [(Int, World)], check: Line) -> Bool {
  all_worlds.any(((value, world)) => {
    check.covers(value)
      and check.references.any(gauge => world.doubts_gauge(gauge, check, _ => true))
  })
}

// The gauge later fails at this value, with no adjustment in between.
fn World.is_measured_drop(self, drop: Line) -> Bool {
  later = @lines[(@lines.find(drop) else return false)..].filter(line => line.gauge == drop.gauge)
  any at in 0..later.size {
    later[at].kind == :failure and not later[..at].any(line => line.kind == :adjust)
  }
}

// Says whether following this cause alone puts the use in doubt at this value, where it counts.
pub fn World.is_reached(self, use: Line, cause: Line) -> Bool {
  @lines.has(use)
    and @lines.has(cause)
    and not (cause.kind == :drop and @is_measured_drop(cause))
    and @doubts(use, line => line == cause)
}

// Says whether the failure's doubt may reach the use at this value, from after an adjustment that
// nothing measured.
fn World.is_reached_unmeasured(self, use: Line, failure: Line) -> Bool {
  failed = @lines.find(failure) else return false
  history = @history(failure.gauge)
  end = history.find_where(at => at > failed and @good.has(at)) else history.size
  adjustment = history[..end].find_where(at => {
    at > failed and @lines[at].kind == :adjust and not @is_measured_adjustment(at)
  }) else return false

  var calibrations = Set<Int>()
  loop {
    reached = @all().filter(at => {
      work = @lines[at]
      (work.relies_on(failure.gauge)
          and @places(failure.gauge, work).any(place => adjustment < place <= end))
        or calibrations.keys().any(other => {
          gauge = @lines[other].gauge
          work.relies_on(gauge) and @is_in_doubt(gauge, work, Set.of([other]), _ => false)
        })
    })

    more = reached.filter(at => @lines[at].kind is :pass | :adjust and not calibrations.has(at))
    if more.is_empty() { return reached.any(at => @lines[at] == use) }
    calibrations.extend(more)
  }
}

// A good check or a failure follows, with no other adjustment in between.
fn World.is_measured_adjustment(self, adjustment: Int) -> Bool {
  later = @history(@lines[adjustment].gauge).filter(at => at > adjustment)
  any check in 0..later.size {
    (@good.has(later[check]) or @lines[later[check]].kind == :failure)
      and not later[..check].any(at => @lines[at].kind == :adjust)
  }
}

// Returns the terms for a use in a weighed log, each as a cause and its size.
pub fn terms(lines: [Line], all_worlds: [(Int, World)], use: Line) -> List<(Line, Int?)> {
  var unknown = List<(Line, Int?)>(), known = List<(Line, Int?)>()
  for cause in lines.filter(line => line.kind is :failure | :drop | :adjust) {
    if not all_worlds.any(((_, world)) => world.is_reached(use, cause)) { continue }
    if cause.amount is none
        or had_doubtful_reference(all_worlds, cause)
        or all_worlds.any(((_, world)) => world.is_reached_unmeasured(use, cause)) {
      unknown.push((cause, none))
    } else {
      known.push((cause, cause.amount))
    }
  }

  var added = List<(Line, Int?)>()
  for term in known.sorted_by(((_, size)) => -(size else 0)) {
    if not added.any(((other, _)) => other.gauge == term.0.gauge) { added.push(term) }
  }

  unknown + added
}

// Returns the terms that a use's figures name, and says whether any were left out.
pub fn named_terms(all: [(Line, Int?)]) -> (List<(Line, Int?)>, Bool) {
  disturbances = all.map(((cause, _)) => cause).filter(cause => cause.kind != :failure)
  named =
    all.filter(((cause, _)) => cause.kind == :failure or disturbances.first_items(3).has(cause))
  (named, named.size < all.size)
}
