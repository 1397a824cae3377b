// One gauge's checks, adjustments and drops, as they bear on one band of its scale.
part proofs/history

import ./chains
import ./logbook { Entry, EntryId, GaugeId, Logbook }
import ./ranges { Range }
import ./rows { Event }
import ./timeline { Role }
import ./when { When }

// The two lists run side by side, in time order.
pub type History { pub readonly entries: List<EntryId> = [], pub readonly roles: List<Role> = [] }

// Each step is a row of this gauge that reaches into the band, and they're in time order.
pub spec fn History.is_from(self, log: Logbook, gauge: GaugeId, band: Range) -> Bool {
  @roles.size == @entries.size
    and logbook.is_in_order(log.entries, @entries)
    and every at, id in @entries {
      log.entries.get(Int(id)) is some(entry)
        and entry.gauge == gauge
        and entry.range.overlaps(band)
        and can_play(entry.event, @roles[at])
        and (@roles[at] != :adjustment or is_checked_that_day(log, id, band))
        and (@roles[at] is not :good_pass | :unproven_pass or is_uncontradicted(log, @entries, at))
    }
}

// No check, adjustment or drop of this gauge that reaches into the band is left out.
pub spec fn History.has_all(self, log: Logbook, gauge: GaugeId, band: Range) -> Bool {
  every id: EntryId {
    if log.entries.get(Int(id)) is some(entry)
        and entry.gauge == gauge
        and entry.event != :used
        and entry.range.overlaps(band) {
      @entries.has(id)
    }
  }
}

pub spec fn can_play(event: Event, role: Role) -> Bool {
  match role {
    :good_pass | :unproven_pass | :contradicted_pass => event == :passed
    :failure => event == :failed
    :drop => event == :dropped
    :adjustment | :blind_adjustment => event == :adjusted
  }
}

// Says whether the log has a check of the same gauge in this band, earlier on the entry's day, with
// no work in the band that may have come since.
pub spec fn is_checked_that_day(log: Logbook, id: EntryId, band: Range) -> Bool {
  log.entries.get(Int(id)) is some(entry) and any earlier: EntryId {
    log.entries.get(Int(earlier)) is some(check)
      and check.event is :passed | :failed
      and check.gauge == entry.gauge
      and check.range.overlaps(band)
      and check.when.day == entry.when.day
      and logbook.precedes(log.entries, earlier, id)
      and not may_have_worked(log, check.when, entry, band)
  }
}

spec fn may_have_worked(log: Logbook, check: When, adjustment: Entry, band: Range) -> Bool {
  any id: EntryId {
    log.entries.get(Int(id)) is some(row)
      and row.range.overlaps(band)
      and chains.may_lie_between(check, row, adjustment)
  }
}

// Each failure is a separate check from this pass, or has an adjustment or a drop in between.
spec fn is_uncontradicted(log: Logbook, steps: [EntryId], pass: Int) -> Bool {
  every failure in 0..steps.size {
    if event_at(log, steps, failure) == :failed { are_parted(log, steps, pass, failure) }
  }
}

spec fn are_parted(log: Logbook, steps: [EntryId], pass: Int, failure: Int) -> Bool {
  (steps.get(pass) is some(a)
      and steps.get(failure) is some(b)
      and chains.are_separate_checks(log, a, b))
    or any at in min(pass, failure) + 1..max(pass, failure) {
      event_at(log, steps, at) is some(:adjusted | :dropped)
    }
}

spec fn event_at(log: Logbook, steps: [EntryId], at: Int) -> Event? {
  log.entries.get(Int(try steps.get(at)))?.event
}

// Something at this time could have happened in this period: it isn't known to have come before a
// step that precedes the period, or after one that follows it.
pub spec fn may_fall_in(log: Logbook, steps: [EntryId], when: When, period: Int) -> Bool {
  0 <= period <= steps.size and every at, id in steps {
    log.entries.get(Int(id)) is some(step)
      and if at < period { not when.is_before(step.when) } else { not step.when.is_before(when) }
  }
}

pub fn History.empty() -> History { History {} }

// A pass against a reference starts out unproven, until `trust` is called for it.
pub fn History.of(log: Logbook, gauge: GaugeId, band: Range) -> History {
  proved require log.is_in_order()
  claim result.is_from(log, gauge, band) and result.has_all(log, gauge, band)
  claim every at, id in result.entries {
    if result.roles[at] == :good_pass { log.entries[id].references.is_empty() }
  }

  entries = gauge.history.filter(id => id.range.overlaps(band))
  var roles = List<Role>(), latest_check: When? = none
  for at, id in entries {
    invariant roles.size == at
    invariant every done, role in roles {
      can_play(log.entries[entries[done]].event, role)
        and (role != :adjustment or is_checked_that_day(log, entries[done], band))
        and (role != :good_pass or log.entries[entries[done]].references.is_empty())
    }

    invariant if latest_check is some(when) {
      any done in 0..at {
        log.entries[entries[done]].event is :passed | :failed
          and log.entries[entries[done]].when == when
      }
    }

    entry = log.entries[id]
    roles.push(match entry.event {
      :passed => if entry.references.is_empty() { :good_pass } else { :unproven_pass }
      :failed => :failure
      :dropped => :drop
      :adjusted => adjustment_role(log, entry, latest_check, band)
      :used => panic("a use is never part of a gauge's history")
    })

    if entry.event.is_check() { latest_check = entry.when }
  }

  prove is_one_history(log, entries)
  spec first_roles = roles
  for at, role in copy roles {
    invariant only_passes_differ(log, entries, first_roles, roles)
    invariant every failure in 0..at {
      every pass in 0..roles.size {
        if first_roles[failure] == :failure and is_beside(log, entries, pass, failure) {
          roles[pass] == :contradicted_pass
        }
      }
    }

    if role == :failure { contradict_passes(log, entries, at, edit roles) }
  }

  prove every pass in 0..roles.size {
    every failure in 0..roles.size {
      if roles[pass] is :good_pass | :unproven_pass and event_at(log, entries, failure) == :failed {
        are_parted(log, entries, pass, failure)
      }
    }
  } by {
    is_parted_from_all(log, entries, pass, failure)
  }

  History { entries, roles }
}

// An adjustment wipes out how the gauge read before it. That's on record only if the gauge was
// checked earlier that day, and no work may have come since.
fn adjustment_role(log: Logbook, adjustment: Entry, latest_check: When?, band: Range) -> Role {
  proved require log.is_in_order()
  claim result is :adjustment | :blind_adjustment
  claim (result == :adjustment)
    == (latest_check is some(check)
      and check.day == adjustment.when.day
      and not may_have_worked(log, check, adjustment, band))

  check = latest_check else return :blind_adjustment
  if check.day != adjustment.when.day { return :blind_adjustment }

  has_worked = work_between(log, check, adjustment).any(id => id.range.overlaps(band))
  if has_worked { :blind_adjustment } else { :adjustment }
}

// Returns the gauge's work that may have come between a check and an adjustment on the same day.
// There's none if the two share a time, or have none.
fn work_between(log: Logbook, check: When, adjustment: Entry) -> List<EntryId> {
  claim if log.is_in_order() and check.day == adjustment.when.day {
    every id: EntryId {
      result.has(id)
        == (log.entries.get(Int(id)) is some(row)
          and chains.may_lie_between(check, row, adjustment))
    }
  }

  if not check.is_before(adjustment.when) { return [] }

  midnight = When { day: check.day }.earliest()
  untimed = work_in(log, adjustment.gauge, midnight, midnight).filter(id => id.when.minute is none)
  untimed + work_in(log, adjustment.gauge, check.earliest(), adjustment.when.earliest())
}

// Returns the gauge's work from one minute to another, with both included. Work with no time is
// found at the first minute of its day.
fn work_in(log: Logbook, gauge: GaugeId, first: Int, last: Int) -> [EntryId] {
  claim if log.is_in_order() {
    every id: EntryId {
      result.has(id)
        == (log.entries.get(Int(id)) is some(row)
          and row.is_work_of(gauge)
          and first <= row.when.earliest() <= last)
    }
  }

  work = log.gauges[gauge].work
  start = work.partition_point(id => id.when.earliest() < first)
  end = work.partition_point(id => id.when.earliest() <= last)
  work[start..max(start, end)]
}

// Returns the ranges of any work that could make one of the gauge's adjustments blind. It's blind
// only at that work's values, so a band mustn't straddle their ends.
pub fn blinding_ranges(log: Logbook, gauge: GaugeId) -> List<Range> {
  var found = List<Range>()
  for day in log.gauges[gauge].history.chunks_by(id => id.when.day) {
    check = day.first_where(id => id.event.is_check()) else continue
    adjustment = day.last_where(id => id.event == :adjusted) else continue
    found.extend(work_between(log, check.when, log.entries[adjustment]).map(work => work.range))
  }

  found
}

spec fn only_passes_differ(log: Logbook, entries: [EntryId], was: [Role], now: [Role]) -> Bool {
  now.size == was.size and every at, role in now {
    role == was[at]
      or (role == :contradicted_pass
        and entries.get(at) is some(id)
        and log.entries.get(Int(id)) is some(entry)
        and entry.event == :passed)
  }
}

// "Passed 0..100, failed 80..100" may describe a single check. Whichever row comes first, the pass
// says nothing for the values that failed. Any pass beyond another failure is left to that one.
fn contradict_passes(log: Logbook, entries: [EntryId], failure: Size, edit roles: List<Role>) {
  proved require log.is_in_order(), is_one_history(log, entries), roles.size == entries.size
  proved require failure < entries.size
  claim only_passes_differ(log, entries, old roles, roles)
  claim every at, role in roles {
    if is_beside(log, entries, at, failure) { role == :contradicted_pass }
  }

  for direction in [-1, 1] {
    var at = failure + direction
    while entries.get(at) is some(id)
        and id.event == :passed
        and may_be_one_check(log, id, entries[failure]) {
      invariant if direction < 0 { at < failure } else { at > failure }
      invariant every other, role in roles {
        if is_beside(log, entries, other, failure)
            and (at < other < failure or (direction > 0 and other < at)) {
          role == :contradicted_pass
        }
      }

      roles[at] = :contradicted_pass
      at += direction
    }
  }
}

// Two rows on one day are known to be separate checks only if the gauge did timed work, at any
// value, after the one and before the other.
fn may_be_one_check(log: Logbook, pass: EntryId, failure: EntryId) -> Bool {
  proved require log.is_in_order()
  proved require logbook.precedes(log.entries, pass, failure)
    or logbook.precedes(log.entries, failure, pass)
  claim result == not chains.are_separate_checks(log, pass, failure)

  if pass.when.day != failure.when.day { return false }

  start = min(pass.when.earliest(), failure.when.earliest())
  end = max(pass.when.earliest(), failure.when.earliest())
  work_in(log, pass.gauge, start + 1, end - 1).is_empty()
}

// Counts a pass as good, once its references are known to have been free of doubt.
pub fn History.trust(edit self, step: Size) {
  require @roles[step] == :unproven_pass

  @roles[step] = :good_pass
}

// Returns the first and the last of the periods in which something at this time could have
// happened. They differ if the gauge has steps that can't be put before or after it.
pub fn History.periods_at(self, log: Logbook, when: When) -> (Size, Size) {
  proved require logbook.is_in_order(log.entries, @entries)
  proved require every id in @entries { Int(id) < log.entries.size }
  claim result.0 <= result.1 <= @entries.size
  claim every period in 0..=@entries.size {
    (result.0 <= period <= result.1) == may_fall_in(log, @entries, when, period)
  }

  first = @entries.partition_point(id => log.entries[id].when.is_before(when))
  var last = first
  while last < @entries.size and not when.is_before(log.entries[@entries[last]].when) { last += 1 }
  (first, last)
}

// Returns the gauge's work from around one period to around another, with all that may fall in
// them.
pub fn History.work_around(
  self,
  log: Logbook,
  gauge: GaugeId,
  first: Size,
  last: Size,
) -> [EntryId] {
  proved require log.is_in_order()
  claim every id in result {
    log.entries.get(Int(id)) is some(row) and row.is_work_of(gauge)
  }

  claim every id: EntryId {
    every period in first..=last {
      if log.entries.get(Int(id)) is some(row)
          and row.is_work_of(gauge)
          and may_fall_in(log, @entries, row.when, period) {
        result.has(id)
      }
    }
  }

  start = @entries.get(first - 1).map(id => When { day: id.when.day }.earliest())
  end = @entries.get(last).map(id => id.when.latest())
  work_in(log, gauge, start else Int.min_value(), end else Int.max_value())
}
