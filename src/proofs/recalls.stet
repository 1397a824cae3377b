// The invariants and lemmas behind recalls.stet's claims.
part of recalls

spec fn Collector.is_sound(self, log: Logbook) -> Bool {
  every slot in @slots.items {
    if slot is some(recall) { recall.is_justified(log, @scope) }
  }
}

spec fn Collector.has(self, finding: Finding) -> Bool {
  any slot in @slots.items {
    slot is some(recall) and recall.answers(finding.verdict, finding.use, finding.value)
  }
}

spec fn Collector.keeps(self, was: Collector) -> Bool {
  @scope == was.scope and every finding: Finding {
    if was.has(finding) { @has(finding) }
  }
}

// The use has this value, which is in the band, and the spread for the verdict has it in doubt.
spec fn is_found(log: Logbook, band: Band, spreads: [(Verdict, Spread)], finding: Finding) -> Bool {
  log.entries.get(Int(finding.use)) is some(row)
    and row.event == :used
    and band.judged.has(row.gauge)
    and row.range.has(finding.value)
    and band.range.has(finding.value)
    and spreads.get(Int(finding.verdict)) is some((_, spread))
    and spread.doubts(band, log, row)
}

spec fn is_with(log: Logbook, gauges: [GaugeId], finding: Finding) -> Bool {
  log.entries.get(Int(finding.use)) is some(row) and gauges.has(row.gauge)
}

spec fn Collector.misses(self, log: Logbook, finding: Finding) -> Bool {
  is_due(log, @scope, finding.verdict, finding.use, finding.value) and not @has(finding)
}

proof fn what_is_due_is_found(
  log: Logbook,
  band: Band,
  scope: Scope,
  spreads: [(Verdict, Spread)],
  finding: Finding,
) {
  require band.is_ready(log), verdicts.are_spreads(log, band, scope, spreads)
  require band.range.has(finding.value), is_with(log, band.judged.keys(), finding)
  require is_due(log, scope, finding.verdict, finding.use, finding.value)
  claim is_found(log, band, spreads, finding)

  Finding { verdict, use, value } = finding
  spread = spreads[Int(verdict)].1
  prove every rows: List<EntryId> {
    if rows.last() == use
        and is_evidence(log, scope, verdict, rows, value)
        and chains.is_unbroken(log, rows, value) {
      spread.doubts(band, log, log.entries[use])
    }
  } by {
    bands.a_chain_is_found(
      band,
      log,
      spread,
      origin => scope.follows(log, verdict, origin),
      rows,
      value,
    )
  }
}

proof fn lists_every_use(log: Logbook, scope: Scope, listed: [Recall], recall: Recall) {
  require not scope.is_narrowed()
  require any other in listed { identical(other, recall) }
  require every a in 0..listed.size {
    every b in 0..a { listed[a].job != listed[b].job }
  }

  require every other in listed { other.is_justified(log, scope) }
  require every finding: Finding {
    if is_due(log, scope, finding.verdict, finding.use, finding.value) {
      any other in listed { other.answers(finding.verdict, finding.use, finding.value) }
    }
  }

  claim recall.has_every_use(log)

  prove every use: EntryId {
    every cause: EntryId {
      every value: Edge {
        if chains.counts_at(log, cause, use, value) and log.entries[use].job == recall.job {
          recall.measurements.has(use)
        }
      }
    }
  } by {
    verdict: Verdict = if log.entries[cause].event == :failed { :recall } else { :review }
    finding = Finding { verdict, use, value }
    prove is_due(log, scope, finding.verdict, finding.use, finding.value)
    prove any other in listed { other.lists(use, value) }
  }
}
