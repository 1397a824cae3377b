// The invariants and lemmas behind band.stet's claims.
part of band

// So far, only passes at an outside laboratory count as good.
spec fn trusts_no_reference(log: Logbook, histories: [History]) -> Bool {
  every history in histories {
    every at, id in history.entries {
      history.roles.get(at) != :good_pass
        or (log.entries.get(Int(id)) is some(row) and row.references.is_empty())
    }
  }
}

spec fn Band.trusts_more_than(self, was: Band) -> Bool {
  @histories.items.size == was.histories.items.size and every at, history in @histories.items {
    history.entries == was.histories.items[at].entries
      and timeline.trusts_more(was.histories.items[at].roles, history.roles)
  }
}

proof fn inherits_if_tainted(spread: Spread, band: Band, log: Logbook, place: Place) {
  require band.is_from(log)
  require spread.is_sound(band, log, _ => true), spread.is_complete(band, log, _ => true)
  require every gauge: GaugeId { spread.has_passed_on(band, log, gauge, place) }
  claim spread.inherited.has(place) == band.is_tainted(log, place)
}

proof fn trust_taints_nothing(was: Band, now: Band, log: Logbook, place: Place) {
  require now.trusts_more_than(was), now.is_tainted(log, place)
  claim was.is_tainted(log, place)

  prove every doubt: Doubt {
    if now.casts(doubt) { was.casts(doubt) }
  } by {
    timeline.trust_adds_no_doubt(
      was.histories[doubt.gauge].roles,
      now.histories[doubt.gauge].roles,
      doubt.cause,
      doubt.period,
    )
  }
}
