// Finds the failures that an outside laboratory's pass sets aside.
import ./logbook { EntryId, Logbook }

// Returns each overturned failure with its overturn, for a log whose events are still as written.
pub fn find(log: Logbook) -> Map<EntryId, EntryId> {
  var found = Map<EntryId, EntryId>()
  for gauge in log.gauges {
    if not gauge.history.any(id => id.is_overturn) { continue }
    history = gauge.history.sorted_by(id => (id.when.earliest(), id))
    for failure, overturn in find_in(log, history) { found[failure] = overturn }
  }

  found
}

// The same, for one gauge's history in time order.
fn find_in(log: Logbook, history: [EntryId]) -> Map<EntryId, EntryId> {
  var found = Map<EntryId, EntryId>()
  var open = List<EntryId>()  // the latest day's failures that can still be overturned
  for id in history {
    if id.is_overturn {
      for failure in open {
        if failure.range.lies_within(id.range) { found[failure] = id }
      }

      open.retain(failure => not found.has(failure))
    } else if id.event == :failed {
      if open.last() is some(last) and last.when.day != id.when.day { open.clear() }
      open.push(id)
    } else if id.event == :adjusted {
      // A pass after an adjustment says nothing of how the gauge read when it failed.
      open.retain(failure => not failure.range.overlaps(id.range))
    }
  }

  found
}
