// Follows each failure, drop and blind adjustment by itself, to find all those that reach a use.
import ./band as bands { Band, Chain }
import ./logbook { EntryId, Logbook }
import ./timeline
import ./weighing { Tally, Term }

// A cause, and its chain to a use.
pub data Lead { term: Term, chain: Chain }

// The causes that count at one use. Only the first of each kind can be cited, so it alone keeps its
// chain.
pub type Reach {
  pub readonly tally: Tally,
  pub readonly first_failure: Lead? = none,
  pub readonly first_other: Lead? = none,
}

fn Reach.add(edit self, term: Term, find_chain: fn() -> Chain) {
  @tally.add(term)
  edit lead = if term.is_failure { @first_failure } else { @first_other }
  if lead is not some(first) or term.rank() < first.term.rank() {
    lead = Lead { term, chain: find_chain() }
  }
}

// Returns what reaches each use that's in doubt.
pub fn by_use(log: Logbook) -> Map<EntryId, Reach> {
  proved require log.is_in_order()

  unsound = unsound_failures(log)
  var reaches = Map<EntryId, Reach>()
  for unit in bands.units(log) {
    for range in unit.bands { add_band(edit reaches, log, unit.band(log, range), unsound) }
  }

  reaches
}

fn add_band(edit reaches: Map<EntryId, Reach>, log: Logbook, band: Band, unsound: Set<EntryId>) {
  proved require band.is_ready(log)

  for gauge in band.gauges {
    history = band.histories[gauge]
    for step, origin in history.entries {
      if not timeline.counts(history.roles, step) { continue }
      is_failure = origin.event == :failed
      size = if is_failure and not unsound.has(origin) { log.errors.get(origin) } else { none }
      follow(edit reaches, log, band, Term { origin, gauge, is_failure, size })
    }
  }
}

// Adds a cause to each use that it reaches within one band.
fn follow(edit reaches: Map<EntryId, Reach>, log: Logbook, band: Band, term: Term) {
  proved require band.is_ready(log)

  spread = band.spread_from(
    log,
    [term.gauge],
    row => row.gauge == term.gauge and row.line == term.origin.line,
  )
  for gauge in spread.gauges() {
    for use in spread.work_near_doubt(band, log, gauge) {
      if use.event != :used or not use.range.overlaps(band.range) { continue }
      doubt = spread.doubt_at(band, log, gauge, use.when) else continue
      edit reach = reaches.get_or_insert_by(use, () => Reach { tally: Tally.new() })
      reach.add(term, () => spread.chain(band, doubt))
    }
  }
}

// Returns the failures that were measured against a reference in doubt, at any of their values.
fn unsound_failures(log: Logbook) -> Set<EntryId> {
  proved require log.is_in_order()

  var found = Set<EntryId>()
  for unit in bands.units(log) {
    failures = unit.gauges.flat_map(gauge => {
      gauge.history.filter(id => id.event == :failed and not id.references.is_empty())
    })

    for range in unit.bands {
      open = failures.filter(id => id.range.overlaps(range) and not found.has(id))
      if open.is_empty() { continue }
      band = unit.band(log, range)
      spread = band.spread(log, _ => true)
      for id in open {
        if id.references.any(gauge => spread.doubt_at(band, log, gauge, id.when) is not none) {
          found.add(id)
        }
      }
    }
  }

  found
}
