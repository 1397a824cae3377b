// The invariants behind failures.stet's claims.
part of causes

spec fn expected_term(log: Logbook, origin: EntryId, unsound: Set<EntryId>) -> Term? {
  row = try log.entries.get(Int(origin))
  is_failure = row.event == :failed
  size = if is_failure and not unsound.has(origin) { log.errors.get(origin) } else { none }
  Term { origin, gauge: row.gauge, is_failure, size }
}

// The use has the failure, with its size or with none.
spec fn has_failure(reaches: Reaches, use: EntryId, term: Term) -> Bool {
  covers(reaches, use, term) or covers(reaches, use, term.as_unknown())
}

// The same, but if it lacks the size, it's one of these uses.
spec fn has_added(reaches: Reaches, unknown_uses: Set<EntryId>, use: EntryId, term: Term) -> Bool {
  covers(reaches, use, term) or (unknown_uses.has(use) and covers(reaches, use, term.as_unknown()))
}

spec fn misses(reaches: Reaches, log: Logbook, unsound: Set<EntryId>, link: Link) -> Bool {
  chains.counts_at(log, link.cause, link.use, link.value)
    and expected_term(log, link.cause, unsound) is some(term)
    and term.is_failure
    and not has_failure(reaches, link.use, term)
}

spec fn is_found(log: Logbook, band: Band, spread: Spread, use: EntryId) -> Bool {
  is_use_in(log, band, use) and spread.doubts(band, log, log.entries[use])
}

// Every other use that this period of the term's gauge leads to has the term.
spec fn has_left(
  reaches: Reaches,
  unknown_uses: Set<EntryId>,
  log: Logbook,
  band: Band,
  period: Size,
  term: Term,
) -> Bool {
  every use: EntryId {
    if is_use_in(log, band, use) and band.leads_to(log, term.gauge, period, log.entries[use]) {
      covers(reaches, use, term) or unknown_uses.has(use)
    }
  }
}

// Every use that this step's doubt leads to has the failure.
spec fn has_followed(reaches: Reaches, log: Logbook, band: Band, step: Size, term: Term) -> Bool {
  every use: EntryId {
    if is_use_in(log, band, use) and band.links(log, term.gauge, step, log.entries[use]) {
      has_failure(reaches, use, term)
    }
  }
}

spec fn has_own_failures(
  reaches: Reaches,
  log: Logbook,
  band: Band,
  unsound: Set<EntryId>,
  gauge: GaugeId,
) -> Bool {
  band.histories.items.get(Int(gauge)) is some(history) and every step, origin in history.entries {
    if history.roles.get(step) == :failure {
      expected_term(log, origin, unsound) is some(term)
        and has_followed(reaches, log, band, step, term)
    }
  }
}
