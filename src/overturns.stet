// The rule for an `overturn`: which failures it sets aside, and when it makes a log wrong. To all
// other code, an overturn and its failures are passes.
part of logbook

// They're rows of one gauge, and the first comes first by date, then time, then the log's order.
spec fn comes_before(log: Logbook, a: EntryId, b: EntryId) -> Bool {
  log.entries.get(Int(a)) is some(first)
    and log.entries.get(Int(b)) is some(second)
    and first.gauge == second.gauge
    and (first.when.earliest() < second.when.earliest()
      or (first.when.earliest() == second.when.earliest() and a < b))
}

// No overturn can reach a failure past this row, which is a later day's failure, or an adjustment
// at any of its values.
spec fn is_shielded_by(log: Logbook, failure: EntryId, id: EntryId) -> Bool {
  log.entries.get(Int(failure)) is some(failed)
    and log.entries.get(Int(id)) is some(row)
    and ((row.event == :failed and row.when.day != failed.when.day)
      or (row.event == :adjusted and row.range.overlaps(failed.range)))
}

spec fn is_covered_by(log: Logbook, failure: EntryId, id: EntryId) -> Bool {
  log.entries.get(Int(failure)) is some(failed)
    and log.entries.get(Int(id)) is some(row)
    and row.event == :passed
    and log.overturns.has(id)
    and row.range.includes(failed.range)
}

// It's the first overturn after the failure that covers it, and nothing in between shields it.
spec fn is_overturned_by(log: Logbook, failure: EntryId, overturn: EntryId) -> Bool {
  log.entries.get(Int(failure))?.event == :failed
    and comes_before(log, failure, overturn)
    and is_covered_by(log, failure, overturn)
    and every other: EntryId {
      if comes_before(log, failure, other) and comes_before(log, other, overturn) {
        not is_shielded_by(log, failure, other) and not is_covered_by(log, failure, other)
      }
    }
}

// The map has just the overturned failures of the gauges from `start` to before `end`, each with
// its overturn.
spec fn is_exact(log: Logbook, found: Map<EntryId, EntryId>, start: Int, end: Int) -> Bool {
  (every failure, overturn in found {
    is_overturned_by(log, failure, overturn) and start <= Int(log.entries[failure].gauge) < end
  })
    and every failure: EntryId {
      every overturn: EntryId {
        if is_overturned_by(log, failure, overturn)
            and start <= Int(log.entries[failure].gauge) < end {
          found.get(failure) == overturn
        }
      }
    }
}

// The overturn is a later row of the same gauge that covers the failure's whole range, and the
// gauge wasn't adjusted at any of those values in between. This is stated without the rule above,
// so that it can't share that rule's mistakes.
spec fn is_answered_by(log: Logbook, failure: EntryId, overturn: EntryId) -> Bool {
  log.entries.get(Int(failure)) is some(failed)
    and log.entries.get(Int(overturn)) is some(passed)
    and log.overturns.has(overturn)
    and passed.gauge == failed.gauge
    and passed.range.includes(failed.range)
    and precedes(log.entries, failure, overturn)
    and every id: EntryId {
      if log.entries.get(Int(id)) is some(row)
          and row.event == :adjusted
          and row.gauge == failed.gauge
          and row.range.overlaps(failed.range) {
        not (precedes(log.entries, failure, id) and precedes(log.entries, id, overturn))
      }
    }
}

spec fn Logbook.has_no_idle_overturn(self) -> Bool {
  every id in @overturns { @overturned.values().has(id) }
}

// Turns each overturned failure into a pass, so that no command can tell it from one.
fn Logbook.set_failures_aside(edit self) {
  proved require @is_sorted()
  claim @is_sorted()
  claim identical(self, Logbook { ..old self, entries: @entries, overturned: @overturned })
  claim is_exact(old self, @overturned, 0, @gauges.size)

  // No other row changes, and these change only their event.
  claim @entries.size == (old @entries).size and every id: EntryId {
    if (old @entries).get(Int(id)) is some(was) {
      @entries[id] == if @overturned.has(id) { Entry { ..was, event: :passed } } else { was }
    }
  }

  @overturned = find_overturned(self)
  prove every failure, _ in @overturned { @entries.get(Int(failure))?.event == :failed }
  for failure, _ in @overturned {
    invariant every id: EntryId {
      if (old @entries).get(Int(id)) is some(was) {
        @entries[id].event
          == if @overturned.has(id) and not _rest.has(id) { :passed } else { was.event }
      }
    }

    @entries[failure].event = :passed
  }
}

// Returns each overturned failure with its overturn, for a log whose events are still as written.
fn find_overturned(log: Logbook) -> Map<EntryId, EntryId> {
  proved require log.is_sorted()
  claim is_exact(log, result, 0, log.gauges.size)

  var found = Map<EntryId, EntryId>()
  for id: GaugeId, _ in log.gauges {
    invariant is_exact(log, found, 0, id)

    own = find_overturned_of(log, id)
    spec was = found
    for failure, overturn in own {
      invariant every other: EntryId {
        found.get(other)
          == if own.has(other) and not _rest.has(other) { own.get(other) } else { was.get(other) }
      }

      found[failure] = overturn
    }
  }

  found
}

// The same, for one gauge.
fn find_overturned_of(log: Logbook, gauge: GaugeId) -> Map<EntryId, EntryId> {
  proved require log.is_sorted()
  claim is_exact(log, result, Int(gauge), Int(gauge) + 1)

  var found = Map<EntryId, EntryId>()
  if not gauge.history.any(id => log.overturns.has(id)) { return found }

  history = log.gauges[gauge].history
  prove is_history_of(log, gauge, history)
  var open = List<EntryId>()  // the latest day's failures that can still be overturned
  for at, id in history {
    invariant every failure in open { history[..at].has(failure) }
    invariant every done in 0..at { open.has(history[done]) == is_open(log, history, done, at) }
    invariant every a in open {
      every b in open { log.entries[a].when.day == log.entries[b].when.day }
    }

    invariant every failure in open { not found.has(failure) }
    invariant every failure, _ in found { history[..at].has(failure) }
    invariant every failure: EntryId {
      every overturn: EntryId {
        (found.get(failure) == overturn)
          == (is_overturned_by(log, failure, overturn) and history[..at].has(overturn))
      }
    }

    prove every failure: EntryId {
      is_overturned_by(log, failure, id) == (open.has(failure) and is_covered_by(log, failure, id))
    } by {
      overturns_open_failures(log, gauge, history, at, failure)
    }

    match id.event {
      :passed if log.overturns.has(id) => {
        spec was = found
        for place, failure in open {
          invariant every other: EntryId {
            found.get(other)
              == if open[..place].has(other) and is_covered_by(log, other, id) {
                some(id)
              } else {
                was.get(other)
              }
          }

          if failure.range.lies_within(id.range) { found[failure] = id }
        }

        open.retain(failure => not found.has(failure))
      }
      :failed => {
        if open.last() is some(last) and last.when.day != id.when.day { open.clear() }
        open.push(id)
      }
      // A pass after an adjustment says nothing of how the gauge read when it failed.
      :adjusted => open.retain(failure => not failure.range.overlaps(id.range))
      :passed | :dropped | :used => {}
    }
  }

  found
}

// For a gauge whose rows run newest first. An overturn and a failure that share a time both count
// as passes by now, but they can't trade places, since their order decided what was overturned.
fn Logbook.refuse_tied_overturns(self, gauge: Gauge) {
  disputed = gauge.history.filter(id => @overturns.has(id) or @overturned.has(id))
  for at in 1..disputed.size {
    (earlier, later) = (disputed[at - 1], disputed[at])
    if @entries[earlier].when == @entries[later].when
        and @overturns.has(earlier) != @overturns.has(later) {
      fail unclear_order(@entries[earlier], @entries[later])
    }
  }
}

fn Logbook.refuse_idle_overturns(self) {
  claim succeeds == @has_no_idle_overturn()

  effective = Set.of(@overturned.values())
  for id in @overturns {
    if not effective.has(id) {
      entry = @entries[id]
      name = @gauges[entry.gauge].name
      fail BadLog {
        line: entry.line,
        reason: "this overturns nothing: it must cover a whole failure from the last day that "
          + "{name} failed before it, with no adjustment or overturn of that since",
      }
    }
  }
}
