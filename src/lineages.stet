// Finds the lineage of some gauges: those, their references, their references' references and so
// on.
import ./logbook { EntryId, GaugeId, Logbook }

pub spec fn is_among(gauges: [GaugeId], others: [GaugeId]) -> Bool {
  every gauge in gauges { others.has(gauge) }
}

pub spec fn has_references(log: Logbook, gauges: [GaugeId]) -> Bool {
  every id: EntryId {
    if log.entries.get(Int(id)) is some(row) and gauges.has(row.gauge) and row.event != :used {
      is_among(row.references, gauges)
    }
  }
}

// Any list that has the first gauges, and all of its own references, has the others.
spec fn are_needed(log: Logbook, gauges: [GaugeId], others: [GaugeId]) -> Bool {
  every list: List<GaugeId> {
    if has_references(log, list) and is_among(gauges, list) { is_among(others, list) }
  }
}

spec fn is_lineage(log: Logbook, gauges: [GaugeId], found: [GaugeId]) -> Bool {
  has_references(log, found) and is_among(gauges, found) and are_needed(log, gauges, found)
}

// Returns the lineage, in the log's order.
pub fn of(log: Logbook, gauges: [GaugeId]) -> List<GaugeId> {
  claim is_lineage(log, gauges, result)

  var search = Search.new(log, gauges)
  while search.next() is not none {
    invariant search.is_from(log, gauges)

    search.advance(log)
  }

  search.finish()
}

// The same for one gauge, but it gives up as soon as the histories have too many rows.
pub fn of_at_most(log: Logbook, gauge: GaugeId, max_rows: Int) -> List<GaugeId>? {
  claim if result is some(found) { is_lineage(log, [gauge], found) }

  var search = Search.new(log, [gauge]), rows = 0
  while search.next() is some(next) {
    invariant search.is_from(log, [gauge])

    rows += next.history.size
    if rows > max_rows { return none }
    search.advance(log)
  }

  search.finish()
}

// The references of the first `done` gauges have been found.
type Search { found: List<GaugeId>, is_found: SideTable<GaugeId, Bool>, done: Size = 0 }

spec fn Search.is_valid(self, log: Logbook) -> Bool {
  @done <= @found.size
    and (every gauge: GaugeId {
      if @is_found.items.get(Int(gauge)) == true { @found.has(gauge) }
    })
    and every id: EntryId {
      if log.entries.get(Int(id)) is some(row)
          and @found[..@done].has(row.gauge)
          and row.event != :used {
        is_among(row.references, @found)
      }
    }
}

spec fn Search.is_from(self, log: Logbook, gauges: [GaugeId]) -> Bool {
  @is_valid(log) and is_among(gauges, @found) and are_needed(log, gauges, @found)
}

fn Search.new(log: Logbook, gauges: [GaugeId]) -> Search {
  claim result.is_from(log, gauges)

  var is_found = SideTable<GaugeId, Bool>.filled(log.gauges, false)
  for gauge in gauges { is_found[gauge] = true }
  Search { found: copy gauges, is_found }
}

fn Search.next(self) -> GaugeId? { @found.get(@done) }

// Finds the next gauge's references.
fn Search.advance(edit self, log: Logbook) {
  proved require @is_valid(log), @done < @found.size
  claim @is_from(log, old @found)

  gauge = @found[@done]
  for number, id in gauge.history {
    invariant @is_from(log, old @found) and @done == old @done and @found.get(@done) == gauge
    invariant every other in log.gauges[gauge].history[..number] {
      is_among(log.entries[other].references, @found)
    }

    for at, reference in id.references {
      invariant @is_from(log, old @found) and @done == old @done and @found.get(@done) == gauge
      invariant is_among(log.entries[id].references[..at], @found)

      if not replace(edit @is_found[reference], true) { @found.push(reference) }
    }
  }

  @done += 1
}

fn Search.finish(take self) -> List<GaugeId> {
  claim is_permutation(result, old @found)

  var found = take @found
  found.sort_by_int(gauge => Int(gauge))
  found
}
