// The rules for a whole log, in terms of its rows alone. Only claims use these, so none of it runs.
import ./logbook { Entry, EntryId, Logbook }
import ./ranges { Edge }

// A chain is a failure, a drop or an adjustment, then any number of calibrations, and then a use.
// All of its rows cover this value.
pub spec fn is_chain(log: Logbook, rows: [EntryId], value: Edge) -> Bool {
  rows.size >= 2 and every at, id in rows {
    log.entries.get(Int(id)) is some(row)
      and row.range.has(value)
      and (row.event == :used) == (at == rows.size - 1)
      and if at == 0 {
        row.event is :failed | :dropped | :adjusted
      } else {
        log.entries.get(Int(rows[at - 1])) is some(previous) and is_link(previous, row, at == 1)
      }
  }
}

// The work was done with the gauge of the row before it. It isn't known to have come first, unless
// that row is the chain's own failure or adjustment, which casts doubt on its gauge's past.
spec fn is_link(previous: Entry, work: Entry, is_first: Bool) -> Bool {
  is_with_it = if work.event == :used {
    work.gauge == previous.gauge
  } else {
    work.event != :failed and work.references.has(previous.gauge)
  }

  is_with_it
    and (not work.when.is_before(previous.when) or (is_first and previous.event != :dropped))
}
