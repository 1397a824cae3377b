// The invariants and lemmas behind history.stet's claims.
part of history

// A pass that has only passes between it and the failure, none of them a separate check.
spec fn is_beside(log: Logbook, steps: [EntryId], pass: Int, failure: Int) -> Bool {
  pass != failure
    and steps.get(failure) is some(failed)
    and every at in min(pass, failure)..=max(pass, failure) {
      at == failure
        or (steps.get(at) is some(id)
          and event_at(log, steps, at) == :passed
          and not chains.are_separate_checks(log, id, failed))
    }
}

// The steps are all one gauge's, and in order.
spec fn is_one_history(log: Logbook, steps: [EntryId]) -> Bool {
  logbook.is_in_order(log.entries, steps) and every id in steps {
    log.entries.get(Int(id)) is some(row)
      and row.event != :used
      and log.entries.get(Int(steps[0])) is some(first)
      and row.gauge == first.gauge
  }
}

// A pass that's beside no failure is parted from every one, however many lie in a row.
proof fn is_parted_from_all(log: Logbook, steps: [EntryId], pass: Size, failure: Size) {
  require is_one_history(log, steps)
  require event_at(log, steps, pass) == :passed, event_at(log, steps, failure) == :failed
  require every at in 0..steps.size {
    if event_at(log, steps, at) == :failed { not is_beside(log, steps, pass, at) }
  }

  claim are_parted(log, steps, pass, failure)
  decreases (pass - failure).abs()

  prove every at in min(pass, failure) + 1..max(pass, failure) {
    if event_at(log, steps, at) == :failed { are_parted(log, steps, pass, at) }
  } by {
    is_parted_from_all(log, steps, pass, at)
  }
}
