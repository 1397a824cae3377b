// Follows each failure, drop and blind adjustment by itself, to find all those that reach a use.
import ./band as bands { Band }
import ./logbook { EntryId, Logbook }

// Returns the failures that were measured against a reference in doubt, at any of their values.
fn unsound_failures(log: Logbook) -> Set<EntryId> {
  proved require log.is_in_order()

  var found = Set<EntryId>()
  for unit in bands.units(log) {
    failures = unit.gauges.flat_map(gauge => {
      gauge.history.filter(id => id.event == :failed and not id.references.is_empty())
    })

    for range in unit.bands {
      open = failures.filter(id => id.range.overlaps(range) and not found.has(id))
      if open.is_empty() { continue }
      band = unit.band(log, range)
      spread = band.spread(log, _ => true)
      for id in open {
        if id.references.any(gauge => spread.doubt_at(band, log, gauge, id.when) is not none) {
          found.add(id)
        }
      }
    }
  }

  found
}
