// Finds the causes that reach further because of those that a run follows.
//
// A pass is spoiled at a value if a followed cause puts its reference in doubt there. It then stops
// no other doubt either, so a cause that wasn't chosen may reach jobs that it didn't before.
import ./band { Band }
import ./groups { groups_of }
import ./logbook { EntryId, Logbook }
import ./verdicts { Scope }

// Adds each cause whose doubt gets past a spoiled pass, until there are no more.
pub fn widen(log: Logbook, chosen: Scope) -> Scope {
  proved require log.is_in_order()
  claim result.gauge == chosen.gauge and result.since == chosen.since

  if not chosen.is_narrowed() { return chosen }

  var scope = chosen
  groups = groups_of(log)
  loop {
    // A cause that's added in one band is followed in all of them.
    known = scope.added.size
    for group in groups {
      if not group.judged.any(gauge => gauge.history.any(id => can_add(log, scope, id))) {
        continue
      }

      for range in group.bands { widen_within(edit scope, log, group.band(log, range)) }
    }

    if scope.added.size == known { return scope }
  }
}

fn can_add(log: Logbook, scope: Scope, id: EntryId) -> Bool {
  id.event != :passed and not scope.has(log, id)
}

fn widen_within(edit scope: Scope, log: Logbook, band: Band) {
  proved require band.is_from(log)
  claim scope.gauge == old scope.gauge and scope.since == old scope.since

  loop {
    spread = band.spread(log, origin => scope.has(log, origin))
    found = spread.past_spoiled_passes(band, log).filter(id => can_add(log, scope, id))
    if found.is_empty() { return }
    scope.added.extend(found)
  }
}
