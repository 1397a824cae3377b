// The terms, invariants and lemmas behind groups.stet's claims.
part of groups

// The bands are cut for the group's gauges, and for all that they rest on.
pub spec fn Group.is_from(self, log: Logbook) -> Bool {
  @is_cut(log) and is_among(@judged, @lineage) and has_references(log, @lineage)
}

spec fn is_among(gauges: [GaugeId], others: [GaugeId]) -> Bool {
  every gauge in gauges { others.has(gauge) }
}

spec fn has_references(log: Logbook, gauges: [GaugeId]) -> Bool {
  every id: EntryId {
    if log.entries.get(Int(id)) is some(row) and gauges.has(row.gauge) and row.event != :used {
      is_among(row.references, gauges)
    }
  }
}

// Any list that has the first gauges, and all of its own references, has the others.
spec fn are_needed(log: Logbook, gauges: [GaugeId], others: [GaugeId]) -> Bool {
  every list: List<GaugeId> {
    if has_references(log, list) and is_among(gauges, list) { is_among(others, list) }
  }
}

spec fn are_grouped(gauges: [GaugeId], groups: [Group]) -> Bool {
  every gauge in gauges {
    any group in groups { group.judged.has(gauge) }
  }
}

spec fn Group.is_cut(self, log: Logbook) -> Bool {
  (every band in @bands { bands.is_undivided(log, @lineage, band) }) and every value: Edge {
    if ranges.whole_scale.has(value) {
      any band in @bands { band.has(value) }
    }
  }
}

spec fn is_search(log: Logbook, gauges: [GaugeId], found: [GaugeId], is_found: [Bool]) -> Bool {
  is_among(gauges, found) and are_needed(log, gauges, found) and every gauge: GaugeId {
    if is_found.get(Int(gauge)) == true { found.has(gauge) }
  }
}

proof fn stays_among(log: Logbook, gauges: [GaugeId], rows: [EntryId], value: Edge, from: Size) {
  require has_references(log, gauges), chains.is_chain(log, rows, value)
  require from < rows.size, gauges.has(log.entries[rows[rows.size - 1]].gauge)
  claim gauges.has(log.entries[rows[from]].gauge)
  decreases rows.size - from

  if from + 1 < rows.size { stays_among(log, gauges, rows, value, from + 1) }
}
