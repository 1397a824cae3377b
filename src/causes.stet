// Follows each failure, drop and blind adjustment by itself, to find all those that reach a use.
import ./band as bands { Band, Chain }
import ./logbook { EntryId, GaugeId, Logbook }
import ./timeline
import ./weighing { Tally, Term }

// A cause, and its chain to a use.
pub data Lead { term: Term, chain: Chain }

// The causes that count at one use. Only the first of each kind can be cited, so it alone keeps its
// chain.
pub type Reach {
  pub readonly tally: Tally,
  pub readonly first_failure: Lead? = none,
  pub readonly first_other: Lead? = none,
}

fn Reach.add(edit self, term: Term, find_chain: fn() -> Chain) {
  @tally.add(term)
  edit lead = if term.is_failure { @first_failure } else { @first_other }
  if lead is not some(first) or term.rank() < first.term.rank() {
    lead = Lead { term, chain: find_chain() }
  }
}

// Returns what reaches each use that's in doubt.
pub fn by_use(log: Logbook) -> Map<EntryId, Reach> {
  proved require log.is_in_order()

  unsound = unsound_failures(log)
  var reaches = Map<EntryId, Reach>()
  for unit in bands.units(log) {
    for range in unit.bands { add_band(edit reaches, log, unit.band(log, range), unsound) }
  }

  reaches
}

fn add_band(edit reaches: Map<EntryId, Reach>, log: Logbook, band: Band, unsound: Set<EntryId>) {
  proved require band.is_ready(log)

  for gauge in band.gauges {
    // Doubt leaves a gauge only by its periods, and only the gauge's largest size is kept. So a
    // failure adds nothing if larger ones reach all of its periods. Without this, a reference that
    // fails again and again would have all of its work visited each time.
    var outweighed = Set<Size>()
    for (step, term) in own_causes(log, band, gauge, unsound) {
      if term.size is not none {
        periods = timeline.periods_reached(band.histories[gauge].roles, step)
        if periods.all(period => outweighed.has(period)) { continue }
        outweighed.extend(periods)
      }

      follow(edit reaches, log, band, term)
    }
  }
}

// Returns the gauge's causes that count in this band, by rank, each with its step in the history.
fn own_causes(
  log: Logbook,
  band: Band,
  gauge: GaugeId,
  unsound: Set<EntryId>,
) -> List<(Size, Term)> {
  history = band.histories[gauge]
  var found = List<(Size, Term)>()
  for step, origin in history.entries {
    if timeline.counts(history.roles, step) { found.push((step, term_of(log, origin, unsound))) }
  }

  found.sort_by(((_, term)) => term.rank())
  found
}

fn term_of(log: Logbook, origin: EntryId, unsound: Set<EntryId>) -> Term {
  is_failure = origin.event == :failed
  size = if is_failure and not unsound.has(origin) { log.errors.get(origin) } else { none }
  Term { origin, gauge: origin.gauge, is_failure, size }
}

// Adds a cause to each use that it reaches within one band.
fn follow(edit reaches: Map<EntryId, Reach>, log: Logbook, band: Band, term: Term) {
  proved require band.is_ready(log)

  line = term.origin.line
  spread = band.spread_from(log, [term.gauge], row => row.gauge == term.gauge and row.line == line)
  for gauge in spread.gauges() {
    for use in spread.work_near_doubt(band, log, gauge) {
      if use.event != :used or not use.range.overlaps(band.range) { continue }
      doubt = spread.doubt_at(band, log, gauge, use.when) else continue
      edit reach = reaches.get_or_insert_by(use, () => Reach { tally: Tally.new() })
      reach.add(term, () => spread.chain(band, doubt))
    }
  }
}

// Returns the failures that were measured against a reference in doubt, at any of their values.
fn unsound_failures(log: Logbook) -> Set<EntryId> {
  proved require log.is_in_order()

  var found = Set<EntryId>()
  for unit in bands.units(log) {
    failures = unit.gauges.flat_map(gauge => {
      gauge.history.filter(id => id.event == :failed and not id.references.is_empty())
    })

    for range in unit.bands {
      open = failures.filter(id => id.range.overlaps(range) and not found.has(id))
      if open.is_empty() { continue }
      band = unit.band(log, range)
      spread = band.spread(log, _ => true)
      for id in open {
        if id.references.any(gauge => spread.doubt_at(band, log, gauge, id.when) is not none) {
          found.add(id)
        }
      }
    }
  }

  found
}
