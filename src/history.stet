// One gauge's checks, adjustments and drops, as they bear on one band of its scale.
import ./logbook { Entry, EntryId, Gauge, Logbook }
import ./ranges { Range }
import ./timeline { Role }
import ./when { When }

// The two lists run side by side, in time order.
pub type History { pub readonly entries: List<EntryId> = [], pub readonly roles: List<Role> = [] }

pub fn History.empty() -> History { History {} }

// A pass against a reference starts out unproven, until `trust` is called for it.
pub fn History.of(log: Logbook, gauge: Gauge, band: Range) -> History {
  entries = gauge.history.filter(id => id.range.overlaps(band))
  var roles = List<Role>(), latest_check: When? = none
  for id in entries {
    entry = log.entries[id]
    roles.push(match entry.event {
      :passed => if entry.references.is_empty() { :good_pass } else { :unproven_pass }
      :failed => :failure
      :dropped => :drop
      :adjusted => adjustment_role(log, entry, latest_check, band)
      :used => panic("a use is never part of a gauge's history")
    })

    if entry.event.is_check() { latest_check = entry.when }
  }

  for at, role in copy roles {
    if role == :failure { contradict_passes(log, entries, at, edit roles) }
  }

  History { entries, roles }
}

// An adjustment wipes out how the gauge read before it. That's on record only if the gauge was
// checked earlier that day, and isn't known to have done any work since.
fn adjustment_role(log: Logbook, adjustment: Entry, latest_check: When?, band: Range) -> Role {
  check = latest_check else return :blind_adjustment
  if check.day != adjustment.when.day { return :blind_adjustment }

  work = log.gauges[adjustment.gauge].work
  first = work.partition_point(id => id.when.earliest() <= check.earliest())
  end = work.partition_point(id => id.when.earliest() < adjustment.when.earliest())
  has_worked = first < end and work[first..end].any(id => id.range.overlaps(band))
  if has_worked { :blind_adjustment } else { :adjustment }
}

// "Passed 0..100, failed 80..100" may describe a single check. Whichever row comes first, the pass
// says nothing for the values that failed.
fn contradict_passes(log: Logbook, entries: [EntryId], failure: Size, edit roles: List<Role>) {
  when = entries[failure].when
  for direction in [-1, 1] {
    var at = failure + direction
    while entries.get(at) is some(id) and id.event == :passed and id.when == when {
      roles[at] = :contradicted_pass
      at += direction
    }
  }
}

// Counts a pass as good, once its references are known to have been free of doubt.
pub fn History.trust(edit self, step: Size) {
  require @roles[step] == :unproven_pass

  @roles[step] = :good_pass
}

// Returns the first and the last of the periods in which something at this time could have
// happened. They differ if the gauge has steps that can't be put before or after it.
pub fn History.periods_at(self, log: Logbook, when: When) -> (Size, Size) {
  first = @entries.partition_point(id => log.entries[id].when.is_before(when))
  var last = first
  while last < @entries.size and not when.is_before(log.entries[@entries[last]].when) { last += 1 }
  (first, last)
}
