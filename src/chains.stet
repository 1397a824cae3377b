// The rules for a whole log, in terms of its rows alone. Only claims use these, so none of it runs.
import ./logbook { Entry, EntryId, Logbook, precedes }
import ./ranges { Edge }
import ./rows { Event }
import ./when { When }

// A chain is a failure, a drop or an adjustment, then any number of calibrations, and then a use.
// All of its rows cover this value.
pub spec fn is_chain(log: Logbook, rows: [EntryId], value: Edge) -> Bool {
  rows.size >= 2 and every at, id in rows {
    log.entries.get(Int(id)) is some(row)
      and row.range.has(value)
      and (row.event == :used) == (at == rows.size - 1)
      and if at == 0 {
        row.event is :failed | :dropped | :adjusted
      } else {
        log.entries.get(Int(rows[at - 1])) is some(previous) and is_link(previous, row, at == 1)
      }
  }
}

// The work was done with the gauge of the row before it. It isn't known to have come first, unless
// that row is the chain's own failure or adjustment, which casts doubt on its gauge's past.
spec fn is_link(previous: Entry, work: Entry, is_first: Bool) -> Bool {
  is_with_it = if work.event == :used {
    work.gauge == previous.gauge
  } else {
    work.event != :failed and work.references.has(previous.gauge)
  }

  is_with_it
    and (not work.when.is_before(previous.when) or (is_first and previous.event != :dropped))
}

// Nothing in the log could excuse this chain's use: no pass comes between any row of the chain and
// the next, unless a failure contradicts it. This asks nothing of any pass's references, so it
// holds whatever else the log has.
pub spec fn is_unbroken(log: Logbook, rows: [EntryId], value: Edge) -> Bool {
  every at in 1..rows.size {
    log.entries.get(Int(rows[at])) is some(work)
      and reaches(log, rows[at - 1], work.when, value, at == 1)
  }
}

pub spec fn reaches(log: Logbook, id: EntryId, work: When, value: Edge, is_first: Bool) -> Bool {
  cause = log.entries.get(Int(id)) else return false
  if not is_first { return lasts_until(log, id, work, value) }
  match cause.event {
    :failed => lasts_until(log, id, work, value) or goes_back_to(log, id, work, value)
    :dropped => lasts_until(log, id, work, value) and is_unanswered(log, id, value)
    :adjusted => goes_back_to(log, id, work, value) and is_unchecked(log, id, value)
    :passed | :used => false
  }
}

// What a row did to the same gauge as another, if it covers this value.
spec fn event_beside(log: Logbook, id: EntryId, other: EntryId, value: Edge) -> Event? {
  row = try log.entries.get(Int(id))
  beside = try log.entries.get(Int(other))
  if beside.gauge == row.gauge and beside.range.has(value) { beside.event } else { none }
}

// The other row is a pass of the same gauge at this value, and no failure contradicts it.
pub spec fn is_pass_beside(log: Logbook, id: EntryId, other: EntryId, value: Edge) -> Bool {
  event_beside(log, id, other, value) == :passed and every failure: EntryId {
    if event_beside(log, id, failure, value) == :failed {
      are_separate_checks(log, other, failure) or any parting: EntryId {
        event_beside(log, id, parting, value) is some(:adjusted | :dropped)
          and lies_between(log, other, parting, failure)
      }
    }
  }
}

pub spec fn lies_between(log: Logbook, a: EntryId, id: EntryId, b: EntryId) -> Bool {
  (precedes(log.entries, a, id) and precedes(log.entries, id, b))
    or (precedes(log.entries, b, id) and precedes(log.entries, id, a))
}

// They're on different days, or the gauge is known to have worked after one and before the other.
pub spec fn are_separate_checks(log: Logbook, pass: EntryId, failure: EntryId) -> Bool {
  log.entries.get(Int(pass)) is some(a)
    and log.entries.get(Int(failure)) is some(b)
    and (a.when.day != b.when.day or any id: EntryId {
      log.entries.get(Int(id)) is some(row)
        and row.is_work_of(a.gauge)
        and ((a.when.is_before(row.when) and row.when.is_before(b.when))
          or (b.when.is_before(row.when) and row.when.is_before(a.when)))
    })
}

// The work may have come after the row, and before the gauge's next pass.
pub spec fn lasts_until(log: Logbook, id: EntryId, work: When, value: Edge) -> Bool {
  log.entries.get(Int(id)) is some(cause)
    and not work.is_before(cause.when)
    and every other: EntryId {
      if is_pass_beside(log, id, other, value) and precedes(log.entries, id, other) {
        not log.entries[other].when.is_before(work)
      }
    }
}

// The work may have come before the row, and after the gauge's previous pass or adjustment.
pub spec fn goes_back_to(log: Logbook, id: EntryId, work: When, value: Edge) -> Bool {
  log.entries.get(Int(id)) is some(cause)
    and not cause.when.is_before(work)
    and every other: EntryId {
      if (is_pass_beside(log, id, other, value) or event_beside(log, id, other, value) == :adjusted)
          and precedes(log.entries, other, id) {
        not work.is_before(log.entries[other].when)
      }
    }
}

// Each pass since the drop was recorded after an adjustment or a failure.
pub spec fn is_unanswered(log: Logbook, drop: EntryId, value: Edge) -> Bool {
  every pass: EntryId {
    if event_beside(log, drop, pass, value) == :passed and precedes(log.entries, drop, pass) {
      any other: EntryId {
        event_beside(log, drop, other, value) is some(:adjusted | :failed)
          and precedes(log.entries, drop, other)
          and precedes(log.entries, other, pass)
      }
    }
  }
}

// The gauge had no check earlier on the day of its adjustment, or may have worked at this value
// since each one.
pub spec fn is_unchecked(log: Logbook, adjustment: EntryId, value: Edge) -> Bool {
  every other: EntryId {
    if event_beside(log, adjustment, other, value) is some(:passed | :failed)
        and precedes(log.entries, other, adjustment) {
      log.entries[other].when.day != log.entries[adjustment].when.day or any id: EntryId {
        log.entries.get(Int(id)) is some(row)
          and row.range.has(value)
          and may_lie_between(log.entries[other].when, row, log.entries[adjustment])
      }
    }
  }
}

// The row is the adjusted gauge's work, and may have come after its check and before the
// adjustment. Nothing lies between two that share a time, or have none.
pub spec fn may_lie_between(check: When, row: Entry, adjustment: Entry) -> Bool {
  check.is_before(adjustment.when)
    and row.is_work_of(adjustment.gauge)
    and not row.when.is_before(check)
    and not adjustment.when.is_before(row.when)
}

// The row is a drop, and its gauge later fails at this value with no adjustment in between.
pub spec fn is_measured_drop(log: Logbook, id: EntryId, value: Edge) -> Bool {
  log.entries.get(Int(id))?.event == :dropped and any failure: EntryId {
    event_beside(log, id, failure, value) == :failed
      and precedes(log.entries, id, failure)
      and every other: EntryId {
        if event_beside(log, id, other, value) == :adjusted {
          not (precedes(log.entries, id, other) and precedes(log.entries, other, failure))
        }
      }
  }
}

// An unbroken chain leads from the cause to the use, at a value where the cause counts.
pub spec fn counts_at(log: Logbook, cause: EntryId, use: EntryId, value: Edge) -> Bool {
  not is_measured_drop(log, cause, value) and any rows: List<EntryId> {
    rows.first() == cause
      and rows.last() == use
      and is_chain(log, rows, value)
      and is_unbroken(log, rows, value)
  }
}

// The gauge was adjusted after this failure with no pass in between, and another adjustment comes
// before any pass or failure after that.
pub spec fn is_unmeasured_adjustment(
  log: Logbook,
  failure: EntryId,
  adjustment: EntryId,
  value: Edge,
) -> Bool {
  event_beside(log, failure, adjustment, value) == :adjusted
    and precedes(log.entries, failure, adjustment)
    and (every pass: EntryId {
      if is_pass_beside(log, failure, pass, value) and precedes(log.entries, failure, pass) {
        not precedes(log.entries, pass, adjustment)
      }
    })
    and every check: EntryId {
      if (is_pass_beside(log, failure, check, value)
            or event_beside(log, failure, check, value) == :failed)
          and precedes(log.entries, adjustment, check) {
        any other: EntryId {
          event_beside(log, failure, other, value) == :adjusted
            and precedes(log.entries, adjustment, other)
            and precedes(log.entries, other, check)
        }
      }
    }
}

// An unbroken chain leads from the failure to the use, by way of work that may have followed an
// unmeasured adjustment.
pub spec fn follows_unmeasured(log: Logbook, failure: EntryId, use: EntryId, value: Edge) -> Bool {
  log.entries.get(Int(failure))?.event == :failed and any rows: List<EntryId> {
    rows.first() == failure
      and rows.last() == use
      and is_chain(log, rows, value)
      and is_unbroken(log, rows, value)
      and any adjustment: EntryId {
        is_unmeasured_adjustment(log, failure, adjustment, value)
          and lasts_until(log, adjustment, log.entries[rows[1]].when, value)
      }
  }
}

// The cause counts at the use, and nothing has measured what it did there.
pub spec fn is_unknown_at(log: Logbook, cause: EntryId, use: EntryId, value: Edge) -> Bool {
  counts_at(log, cause, use, value)
    and (log.entries[cause].event != :failed or follows_unmeasured(log, cause, use, value))
}
