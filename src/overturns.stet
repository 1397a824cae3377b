// Finds the failures that an outside laboratory's pass sets aside.
part proofs/overturns

import ./logbook { EntryId, GaugeId, Logbook }

// They're rows of one gauge, and the first comes first by date, then time, then the log's order.
spec fn comes_before(log: Logbook, a: EntryId, b: EntryId) -> Bool {
  log.entries.get(Int(a)) is some(first)
    and log.entries.get(Int(b)) is some(second)
    and first.gauge == second.gauge
    and (first.when.earliest() < second.when.earliest()
      or (first.when.earliest() == second.when.earliest() and a < b))
}

// No overturn can reach a failure past this row, which is a later day's failure, or an adjustment
// at any of its values.
spec fn is_shielded_by(log: Logbook, failure: EntryId, id: EntryId) -> Bool {
  log.entries.get(Int(failure)) is some(failed)
    and log.entries.get(Int(id)) is some(row)
    and ((row.event == :failed and row.when.day != failed.when.day)
      or (row.event == :adjusted and row.range.overlaps(failed.range)))
}

spec fn is_covered_by(log: Logbook, failure: EntryId, id: EntryId) -> Bool {
  log.entries.get(Int(failure)) is some(failed)
    and log.entries.get(Int(id)) is some(row)
    and row.event == :passed
    and log.overturns.has(id)
    and row.range.includes(failed.range)
}

// It's the first overturn after the failure that covers it, and nothing in between shields it.
spec fn is_overturned_by(log: Logbook, failure: EntryId, overturn: EntryId) -> Bool {
  log.entries.get(Int(failure))?.event == :failed
    and comes_before(log, failure, overturn)
    and is_covered_by(log, failure, overturn)
    and every other: EntryId {
      if comes_before(log, failure, other) and comes_before(log, other, overturn) {
        not is_shielded_by(log, failure, other) and not is_covered_by(log, failure, other)
      }
    }
}

// The map has just the overturned failures of the gauges from `start` to before `end`, each with
// its overturn.
pub spec fn is_exact(log: Logbook, found: Map<EntryId, EntryId>, start: Int, end: Int) -> Bool {
  (every failure, overturn in found {
    is_overturned_by(log, failure, overturn) and start <= Int(log.entries[failure].gauge) < end
  })
    and every failure: EntryId {
      every overturn: EntryId {
        if is_overturned_by(log, failure, overturn)
            and start <= Int(log.entries[failure].gauge) < end {
          found.get(failure) == overturn
        }
      }
    }
}

// Returns each overturned failure with its overturn, for a log whose events are still as written.
pub fn find(log: Logbook) -> Map<EntryId, EntryId> {
  proved require log.is_in_row_order()
  claim is_exact(log, result, 0, log.gauges.size)

  var found = Map<EntryId, EntryId>()
  for id: GaugeId, _ in log.gauges {
    invariant is_exact(log, found, 0, id)

    own = find_for(log, id)
    spec was = found
    for failure, overturn in own {
      invariant every other: EntryId {
        found.get(other)
          == if own.has(other) and not _rest.has(other) { own.get(other) } else { was.get(other) }
      }

      found[failure] = overturn
    }
  }

  found
}

// The same, for one gauge.
fn find_for(log: Logbook, gauge: GaugeId) -> Map<EntryId, EntryId> {
  proved require log.is_in_row_order()
  claim is_exact(log, result, Int(gauge), Int(gauge) + 1)

  var found = Map<EntryId, EntryId>()
  if not gauge.history.any(id => log.overturns.has(id)) { return found }

  history = in_time_order(log, gauge)
  var open = List<EntryId>()  // the latest day's failures that can still be overturned
  for at, id in history {
    invariant every failure in open { history[..at].has(failure) }
    invariant every done in 0..at { open.has(history[done]) == is_open(log, history, done, at) }
    invariant every a in open {
      every b in open { log.entries[a].when.day == log.entries[b].when.day }
    }

    invariant every failure in open { not found.has(failure) }
    invariant every failure, _ in found { history[..at].has(failure) }
    invariant every failure: EntryId {
      every overturn: EntryId {
        (found.get(failure) == overturn)
          == (is_overturned_by(log, failure, overturn) and history[..at].has(overturn))
      }
    }

    prove every failure: EntryId {
      is_overturned_by(log, failure, id) == (open.has(failure) and is_covered_by(log, failure, id))
    } by {
      overturns_open_failures(log, gauge, history, at, failure)
    }

    match id.event {
      :passed if log.overturns.has(id) => {
        spec was = found
        for place, failure in open {
          invariant every other: EntryId {
            found.get(other)
              == if open[..place].has(other) and is_covered_by(log, other, id) {
                some(id)
              } else {
                was.get(other)
              }
          }

          if failure.range.lies_within(id.range) { found[failure] = id }
        }

        open.retain(failure => not found.has(failure))
      }
      :failed => {
        if open.last() is some(last) and last.when.day != id.when.day { open.clear() }
        open.push(id)
      }
      // A pass after an adjustment says nothing of how the gauge read when it failed.
      :adjusted => open.retain(failure => not failure.range.overlaps(id.range))
      :passed | :dropped | :used => {}
    }
  }

  found
}

fn in_time_order(log: Logbook, gauge: GaugeId) -> List<EntryId> {
  proved require log.is_in_row_order()
  claim is_history_of(log, gauge, result)

  var history = gauge.history
  history.sort_by_int(id => id.when.earliest())
  history
}
