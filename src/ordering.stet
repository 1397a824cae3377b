// Puts each gauge's entries in time order, and refuses a log in which that order isn't clear.
part of logbook

// Says whether one entry of a gauge's history comes before another: by time, and then by row.
pub spec fn precedes(entries: [Entry], a: EntryId, b: EntryId) -> Bool {
  entries.get(Int(a)) is some(first)
    and entries.get(Int(b)) is some(second)
    and (first.when.is_before(second.when) or (first.when == second.when and a < b))
}

pub spec fn is_in_order(entries: [Entry], history: [EntryId]) -> Bool {
  every b in 0..history.size {
    every a in 0..b { precedes(entries, history[a], history[b]) }
  }
}

// Work with no time comes at the first minute of its day.
spec fn is_by_minute(entries: [Entry], work: [EntryId]) -> Bool {
  every b in 0..work.size {
    every a in 0..b {
      if entries.get(Int(work[a])) is some(first) and entries.get(Int(work[b])) is some(second) {
        first.when.earliest() <= second.when.earliest()
      }
    }
  }
}

pub spec fn Logbook.is_in_order(self) -> Bool {
  every gauge in @gauges {
    is_in_order(@entries, gauge.history) and is_by_minute(@entries, gauge.work)
  }
}

spec fn is_in_row_order(history: [EntryId]) -> Bool {
  every b in 0..history.size {
    every a in 0..b { history[a] < history[b] }
  }
}

spec fn Logbook.is_in_row_order(self) -> Bool {
  every gauge in @gauges { is_in_row_order(gauge.history) }
}

// It's by first minute, and then by row. That isn't yet an order to rely on, since a row with no
// time may have come after one that has a time.
spec fn is_sorted(entries: [Entry], history: [EntryId]) -> Bool {
  every b in 0..history.size {
    every a in 0..b {
      entries.get(Int(history[a])) is some(first)
        and entries.get(Int(history[b])) is some(second)
        and (first.when.earliest() < second.when.earliest()
          or (first.when.earliest() == second.when.earliest() and history[a] < history[b]))
    }
  }
}

spec fn Logbook.is_sorted(self) -> Bool {
  every gauge in @gauges {
    is_sorted(@entries, gauge.history) and is_by_minute(@entries, gauge.work)
  }
}

// Says, for each gauge, whether its rows or the whole log's run newest first.
fn Logbook.gauges_listed_newest_first(self) -> List<Bool> {
  proved require @is_in_row_order()

  is_log_newest_first = are_newest_first(@entries.map(entry => entry.when))
  @gauges.map(gauge => is_log_newest_first or is_listed_newest_first(gauge, @entries))
}

// A log may be sorted by gauge, or have its uses apart, so a gauge's rows can run newest first when
// the whole log doesn't.
fn is_listed_newest_first(gauge: Gauge, entries: [Entry]) -> Bool {
  uses = gauge.work.filter(id => entries[Int(id)].event == :used)
  are_newest_first(gauge.history.map(id => entries[Int(id)].when))
    or are_newest_first((gauge.history + uses).sorted().map(id => entries[Int(id)].when))
}

fn Logbook.sort_by_time(edit self) {
  proved require @is_in_row_order()
  claim @is_sorted()

  for edit gauge in @gauges { gauge.sort_by_time(@entries) }
}

// Entries that share a time keep the order of their rows.
fn Gauge.sort_by_time(edit self, entries: [Entry]) {
  proved require is_in_row_order(@history), every id in @history { Int(id) < entries.size }
  claim is_sorted(entries, @history) and is_by_minute(entries, @work)
  claim is_permutation(@history, old @history) and is_permutation(@work, old @work)
  claim @extent == old @extent

  @history.sort_by_int(id => entries[Int(id)].when.earliest())
  @work.sort_by_int(id => entries[Int(id)].when.earliest())
}

// The order of a day's rows decides whether a pass came before or after an adjustment, and which
// failures were overturned. So this fails where it can't be relied on.
fn Logbook.refuse_unclear_orders(self, newest_first: [Bool]) {
  proved require @is_sorted()
  claim if succeeds { @is_in_order() }

  for at, gauge in @gauges {
    refuse_unclear_neighbors(@entries, gauge.history, newest_first[at])
    if newest_first[at] { @refuse_tied_overturns(gauge) }
  }
}

fn refuse_unclear_neighbors(entries: [Entry], history: [EntryId], is_newest_first: Bool) {
  proved require is_sorted(entries, history)
  claim if succeeds { is_in_order(entries, history) }

  for at in 1..history.size {
    (earlier, later) = (entries[Int(history[at - 1])], entries[Int(history[at])])
    if earlier.when.is_before(later.when) { continue }
    if earlier.when != later.when or (is_newest_first and not can_trade_places(earlier, later)) {
      fail unclear_order(earlier, later)
    }
  }
}

// Of two passes, the later one decides whether the gauge is left in doubt by its references.
fn can_trade_places(a: Entry, b: Entry) -> Bool {
  a.event == b.event and (a.event != :passed or Set.of(a.references) == Set.of(b.references))
}

fn unclear_order(earlier: Entry, later: Entry) -> BadLog {
  remedy = if earlier.when == later.when {
    "list the rows oldest first, or give these two different times"
  } else {
    "give both a time of day, or neither"
  }

  BadLog {
    line: later.line,
    reason: "it isn't clear whether this or line {earlier.line} came first: {remedy}",
  }
}
