// The terms in which band.stet's claims are stated. None of this runs.
part of band

// The band has each of its gauges' whole history, and knows every calibration against each.
pub spec fn Band.is_from(self, log: Logbook) -> Bool {
  are_histories(log, @histories.items, @gauges, @range)
    and is_index(log, @histories.items, @calibrations.items)
}

spec fn are_histories(log: Logbook, histories: [History], gauges: [GaugeId], range: Range) -> Bool {
  histories.size == log.gauges.size and every gauge: GaugeId {
    if histories.get(Int(gauge)) is some(history) {
      history.is_from(log, gauge, range)
        and if gauges.has(gauge) {
          history.has_all(log, gauge, range)
        } else {
          history.entries.is_empty()
        }
    }
  }
}

spec fn row_at(log: Logbook, histories: [History], place: Place) -> Entry? {
  history = try histories.get(Int(place.gauge))
  id = try history.entries.get(place.step)
  log.entries.get(Int(id))
}

// The step at this place is a pass or an adjustment that was made against this reference.
spec fn relies_on(log: Logbook, histories: [History], place: Place, reference: GaugeId) -> Bool {
  row_at(log, histories, place) is some(row)
    and row.event != :failed
    and row.references.has(reference)
}

spec fn is_index(log: Logbook, histories: [History], index: [List<Place>]) -> Bool {
  index.size == log.gauges.size
    and has_only_calibrations(log, histories, index)
    and every place: Place { is_indexed(log, histories, index, place) }
}

spec fn has_only_calibrations(log: Logbook, histories: [History], index: [List<Place>]) -> Bool {
  every reference: GaugeId {
    if index.get(Int(reference)) is some(places) {
      every place in places { relies_on(log, histories, place, reference) }
    }
  }
}

spec fn is_indexed(log: Logbook, histories: [History], index: [List<Place>], place: Place) -> Bool {
  every reference: GaugeId {
    if relies_on(log, histories, place, reference) {
      index.get(Int(reference)) is some(places) and places.has(place)
    }
  }
}
