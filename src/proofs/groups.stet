// The terms, invariants and lemmas behind groups.stet's claims.
part of groups

// The bands are cut for the group's gauges, and for all that they rest on.
pub spec fn Group.is_from(self, log: Logbook) -> Bool {
  @is_cut(log) and is_among(@judged, @lineage) and has_references(log, @lineage)
}

spec fn are_grouped(gauges: [GaugeId], groups: [Group]) -> Bool {
  every gauge in gauges {
    any group in groups { group.judged.has(gauge) }
  }
}

spec fn Group.is_cut(self, log: Logbook) -> Bool {
  (every band in @bands { bands.is_undivided(log, @lineage, band) }) and every value: Edge {
    if ranges.whole_scale.has(value) {
      any band in @bands { band.has(value) }
    }
  }
}

proof fn stays_among(log: Logbook, gauges: [GaugeId], rows: [EntryId], value: Edge, from: Size) {
  require has_references(log, gauges), chains.is_chain(log, rows, value)
  require from < rows.size, gauges.has(log.entries[rows[rows.size - 1]].gauge)
  claim gauges.has(log.entries[rows[from]].gauge)
  decreases rows.size - from

  if from + 1 < rows.size { stays_among(log, gauges, rows, value, from + 1) }
}
