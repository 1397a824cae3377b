// The invariants and lemmas behind failures.stet's claims.
part of causes

spec fn expected_term(log: Logbook, origin: EntryId, unsound: Set<EntryId>) -> Term? {
  row = try log.entries.get(Int(origin))
  is_failure = row.event == :failed
  size = if is_failure and not unsound.has(origin) { log.errors.get(origin) } else { none }
  Term { origin, gauge: row.gauge, is_failure, size }
}

// They're all of the log's failures, each with its own term.
spec fn are_failures(log: Logbook, failures: Failures) -> Bool {
  (every id: EntryId {
    failures.has(id) == (log.entries.get(Int(id))?.event == :failed)
  })
    and every id, failure in failures {
      failure.term.is_failure and is_term_for(log, id, failure.term)
    }
}

// The use has the failure, with its size or with none.
spec fn has_failure(reaches: Reaches, use: EntryId, term: Term) -> Bool {
  covers(reaches, use, term) or covers(reaches, use, term.as_unknown())
}

// The same, but if it lacks the size, it's one of these uses.
spec fn has_added(reaches: Reaches, unknown_at: [EntryId], use: EntryId, term: Term) -> Bool {
  covers(reaches, use, term) or (unknown_at.has(use) and covers(reaches, use, term.as_unknown()))
}

spec fn misses(reaches: Reaches, log: Logbook, failures: Failures, link: Link) -> Bool {
  chains.counts_at(log, link.cause, link.use, link.value)
    and failures.get(link.cause) is some(failure)
    and not has_failure(reaches, link.use, failure.term)
}

spec fn is_found(log: Logbook, band: Band, spread: Spread, use: EntryId) -> Bool {
  is_use_in(log, band, use) and spread.doubts(band, log, log.entries[use])
}

// Every other use that this period of the term's gauge leads to has the term.
spec fn has_left(
  reaches: Reaches,
  unknown_at: Set<EntryId>,
  log: Logbook,
  band: Band,
  period: Size,
  term: Term,
) -> Bool {
  every use: EntryId {
    if is_use_in(log, band, use) and band.leads_to(log, term.gauge, period, log.entries[use]) {
      covers(reaches, use, term) or unknown_at.has(use)
    }
  }
}

// Every use that this step's doubt leads to has the failure.
spec fn has_followed(reaches: Reaches, log: Logbook, band: Band, step: Size, term: Term) -> Bool {
  every use: EntryId {
    if is_use_in(log, band, use) and band.links(log, term.gauge, step, log.entries[use]) {
      has_failure(reaches, use, term)
    }
  }
}

spec fn has_own_failures(
  reaches: Reaches,
  log: Logbook,
  band: Band,
  failures: Failures,
  gauge: GaugeId,
) -> Bool {
  band.histories.items.get(Int(gauge)) is some(history) and every step, origin in history.entries {
    if history.roles.get(step) == :failure {
      failures.get(origin) is some(failure) and has_followed(reaches, log, band, step, failure.term)
    }
  }
}

// Every use that these failures' periods lead to has the term, unless one of them is unknown there.
spec fn Followed.stand_in_for(
  self,
  reaches: Reaches,
  log: Logbook,
  band: Band,
  term: Term,
) -> Bool {
  every period in @periods {
    term.size is not none and has_left(reaches, @unknown_at, log, band, period, term)
  }
}

spec fn reaches_period(band: Band, gauge: GaugeId, step: Size, period: Size) -> Bool {
  band.casts(Doubt { gauge, period, cause: Cause { step, is_inherited: false } })
}

proof fn what_is_outweighed_is_followed(
  larger: Followed,
  reaches: Reaches,
  log: Logbook,
  band: Band,
  step: Size,
  term: Term,
) {
  require larger.stand_in_for(reaches, log, band, term)
  require every period: Size {
    if reaches_period(band, term.gauge, step, period) { larger.periods.has(period) }
  }

  require every use in larger.unknown_at { covers(reaches, use, term.as_unknown()) }
  claim has_followed(reaches, log, band, step, term)
}

proof fn a_followed_failure_stands_in(
  were_larger: Followed,
  larger: Followed,
  earlier: Reaches,
  reaches: Reaches,
  log: Logbook,
  band: Band,
  step: Size,
  term: Term,
  smaller: Term,
) {
  require were_larger.stand_in_for(earlier, log, band, smaller), keeps(earlier, reaches)
  require larger.unknown_at.has_all(were_larger.unknown_at)
  require every period in larger.periods {
    were_larger.periods.has(period) or reaches_period(band, term.gauge, step, period)
  }

  require every use: EntryId {
    if is_use_in(log, band, use) and band.links(log, term.gauge, step, log.entries[use]) {
      covers(reaches, use, term) or larger.unknown_at.has(use)
    }
  }

  require term.is_failure, smaller.is_failure, smaller.size is not none, term.stands_for(smaller)
  claim larger.stand_in_for(reaches, log, band, smaller)
}
