// The invariants and lemmas behind flows.stet's claims.
part of flows

spec fn has_taken(taken: [Map<Size, Tally>], place: Place, term: Term) -> Bool {
  taken.get(Int(place.gauge)) is some(starts)
    and starts.get(place.step) is some(start)
    and start.covers(term)
}

// The doubt's period has all that its calibration has taken.
spec fn is_carried(band: Band, found: ByPeriod, taken: [Map<Size, Tally>], doubt: Doubt) -> Bool {
  every term: Term {
    if doubt.cause.is_inherited and band.casts(doubt) and has_taken(taken, doubt.place(), term) {
      covers(found, doubt.gauge, doubt.period, term)
    }
  }
}

spec fn is_up_to_date(
  band: Band,
  own: ByPeriod,
  found: ByPeriod,
  taken: [Map<Size, Tally>],
  is_waiting: [Bool],
) -> Bool {
  (every gauge, _ in own { is_waiting.get(Int(gauge)) == true or found.has(gauge) })
    and every doubt: Doubt {
      is_waiting.get(Int(doubt.gauge)) == true or is_carried(band, found, taken, doubt)
    }
}

// A calibration has taken all that may have reached this gauge when it was made.
spec fn has_passed_on(
  log: Logbook,
  band: Band,
  own: ByPeriod,
  found: ByPeriod,
  taken: [Map<Size, Tally>],
  gauge: GaugeId,
  place: Place,
) -> Bool {
  every period: Size {
    every term: Term {
      if reaches(own, found, gauge, period, term) and band.passes_on(log, gauge, period, place) {
        has_taken(taken, place, term)
      }
    }
  }
}

spec fn is_closed(
  log: Logbook,
  band: Band,
  own: ByPeriod,
  found: ByPeriod,
  taken: [Map<Size, Tally>],
) -> Bool {
  (every doubt: Doubt { is_carried(band, found, taken, doubt) }) and every gauge: GaugeId {
    every place: Place { has_passed_on(log, band, own, found, taken, gauge, place) }
  }
}

proof fn reaches_the_end(
  log: Logbook,
  band: Band,
  own: ByPeriod,
  found: ByPeriod,
  taken: [Map<Size, Tally>],
  path: [Doubt],
  term: Term,
) {
  require is_closed(log, band, own, found, taken)
  require band.is_path(log, path), covers(own, path[0].gauge, path[0].period, term)
  claim reaches(own, found, path[path.size - 1].gauge, path[path.size - 1].period, term)

  if path.size > 1 {
    reaches_the_end(log, band, own, found, taken, path[..path.size - 1], term)
  }
}
