// The terms that the proofs of both passes use.
part of causes

spec fn Link.is_with(self, log: Logbook, gauges: [GaugeId]) -> Bool {
  log.entries.get(Int(@use)) is some(row) and gauges.has(row.gauge)
}

spec fn Link.is_in(self, log: Logbook, band: Band) -> Bool {
  log.entries.get(Int(@use)) is some(row) and band.judged.has(row.gauge) and band.range.has(@value)
}

spec fn keeps(was: Reaches, now: Reaches) -> Bool {
  every use: EntryId {
    every term: Term {
      if covers(was, use, term) { covers(now, use, term) }
    }
  }
}

spec fn is_use_over(log: Logbook, band: Band, use: EntryId) -> Bool {
  log.entries.get(Int(use)) is some(row) and row.event == :used and row.range.overlaps(band.range)
}

spec fn is_use_in(log: Logbook, band: Band, use: EntryId) -> Bool {
  is_use_over(log, band, use) and band.judged.has(log.entries[use].gauge)
}
