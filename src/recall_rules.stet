// The terms in which recalls.stet's claims are stated. None of this runs.
part of recalls

// The rows are a chain at this value, from a cause that's followed for this verdict.
spec fn is_evidence(
  log: Logbook,
  scope: Scope,
  verdict: Verdict,
  rows: [EntryId],
  value: Edge,
) -> Bool {
  chains.is_chain(log, rows, value) and scope.follows(log, verdict, rows[0])
}

spec fn Recall.lists(self, use: EntryId, value: Edge) -> Bool {
  @measurements.get(use) is some(values) and ranges.holds(values, value)
}

spec fn Recall.is_justified(self, log: Logbook, scope: Scope) -> Bool {
  rows = [@evidence.chain.origin] + @evidence.chain.calibrations + [@evidence.use]
  (any value: Edge {
    @lists(@evidence.use, value) and is_evidence(log, scope, @evidence.verdict, rows, value)
  })
    and every use: EntryId {
      every value: Edge {
        if @lists(use, value) {
          is_doubtful(log, scope, use, value) and log.entries[use].job == @job
        }
      }
    }
}

// Some chain ends in this use, at this value.
spec fn is_doubtful(log: Logbook, scope: Scope, use: EntryId, value: Edge) -> Bool {
  any rows: List<EntryId> {
    rows.last() == use
      and (is_evidence(log, scope, :recall, rows, value)
        or is_evidence(log, scope, :review, rows, value))
  }
}

// A use at one value, and a verdict on it.
data Finding { verdict: Verdict, use: EntryId, value: Edge }

// An unbroken chain ends in this use, at this value, from a cause that's followed for this verdict.
spec fn is_due(log: Logbook, scope: Scope, verdict: Verdict, use: EntryId, value: Edge) -> Bool {
  any rows: List<EntryId> {
    rows.last() == use
      and is_evidence(log, scope, verdict, rows, value)
      and chains.is_unbroken(log, rows, value)
  }
}

// It lists the use at this value, under this verdict or a more serious one.
spec fn Recall.answers(self, verdict: Verdict, use: EntryId, value: Edge) -> Bool {
  @lists(use, value) and Int(@evidence.verdict) <= Int(verdict)
}

// The more serious verdict comes first, and then the job that the log named first.
spec fn are_in_order(recalls: [Recall]) -> Bool {
  every b in 0..recalls.size {
    every a in 0..b {
      (Int(recalls[a].evidence.verdict), recalls[a].job)
        < (Int(recalls[b].evidence.verdict), recalls[b].job)
    }
  }
}

// It lists each use of its job that any cause counts at.
pub spec fn Recall.has_every_use(self, log: Logbook) -> Bool {
  every use: EntryId {
    every cause: EntryId {
      every value: Edge {
        if chains.counts_at(log, cause, use, value) and log.entries[use].job == @job {
          @measurements.has(use)
        }
      }
    }
  }
}
