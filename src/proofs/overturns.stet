// Why one walk through a gauge's history finds exactly its overturned failures.
part of logbook

// The steps are the gauge's checks, adjustments and drops, in time order.
spec fn is_history_of(log: Logbook, gauge: GaugeId, steps: [EntryId]) -> Bool {
  (every id: EntryId {
    steps.has(id)
      == (log.entries.get(Int(id)) is some(row) and row.gauge == gauge and row.event != :used)
  })
    and every b in 0..steps.size {
      every a in 0..b { comes_before(log, steps[a], steps[b]) }
    }
}

// The step at `at` is a failure, and no step before `end` has shielded or overturned it.
spec fn is_open(log: Logbook, steps: [EntryId], at: Int, end: Int) -> Bool {
  steps.get(at) is some(failure)
    and log.entries.get(Int(failure))?.event == :failed
    and every later in at + 1..min(end, steps.size) {
      not is_shielded_by(log, failure, steps[later])
        and not is_covered_by(log, failure, steps[later])
    }
}

// A step overturns just the open failures that it covers.
proof fn overturns_open_failures(
  log: Logbook,
  gauge: GaugeId,
  steps: [EntryId],
  at: Int,
  failure: EntryId,
) {
  require is_history_of(log, gauge, steps), 0 <= at < steps.size
  claim is_overturned_by(log, failure, steps[at])
    == (is_covered_by(log, failure, steps[at])
      and any done in 0..at { steps[done] == failure and is_open(log, steps, done, at) })
}
