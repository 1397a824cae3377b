// The whole log, with its names resolved and each gauge's entries in time order.
part ordering, overturns, proofs/overturns

import time
import ./names { NameKey }
import ./ranges { Amount, Range }
import ./rows { BadLog, Event, Extent, Row }
import ./when { When, are_newest_first }

pub type EntryId = index of Logbook.entries
pub type GaugeId = index of Logbook.gauges
pub type JobId = index of Logbook.jobs

pub data Entry {
  line: Size,
  when: When,
  gauge: GaugeId,
  event: Event,  // a pass, for an overturn and for a failure that one set aside
  range: Range,  // the whole scale, if the row gave none
  references: List<GaugeId>,
  job: JobId?,
}

// It's a use of this gauge, or a check or an adjustment against it.
pub spec fn Entry.is_work_of(self, gauge: GaugeId) -> Bool {
  (@event == :used and @gauge == gauge) or @references.has(gauge)
}

pub data Gauge {
  name: Text,
  first_line: Size,
  extent: Extent? = none,  // its unit, and the span of all the ranges that the log gives for it
  history: List<EntryId> = [],  // its checks, adjustments and drops
  work: List<EntryId> = [],  // its uses, and the calibrations that were made against it
}

pub fn Gauge.scale(self) -> Range { @extent?.range else ranges.whole_scale }

pub type Logbook {
  pub readonly entries: List<Entry> = [],
  pub readonly gauges: List<Gauge> = [],
  pub readonly jobs: List<Text> = [],
  // These are kept out of the entries, since larger entries would slow every command.
  pub readonly errors: Map<EntryId, Amount> = Map(),
  pub readonly margins: Map<EntryId, Amount> = Map(),
  pub readonly overturns: Set<EntryId> = Set(),  // the rows that were written as `overturn`
  pub readonly overturned: Map<EntryId, EntryId> = Map(),  // from a failure to its overturn
  gauge_ids: Map<NameKey, GaugeId> = Map(),
  job_ids: Map<NameKey, JobId> = Map(),
}
  // Each entry is filed under its own gauge, and a history has no other gauge's entries.
  claim every id: EntryId {
    if @entries.get(Int(id)) is some(entry) {
      Int(entry.gauge) < @gauges.size and @gauges[entry.gauge].files(id, entry.event)
    }
  }
  claim every at, gauge in @gauges {
    every id in gauge.history {
      Int(id) < @entries.size and Int(@entries[id].gauge) == at and @entries[id].event != :used
    }
  }
  claim every id: EntryId {
    if @errors.has(id) or @margins.has(id) or @overturns.has(id) { Int(id) < @entries.size }
  }
  claim every entry in @entries { is_on_scale(@gauges, entry) }
  claim every entry in @entries {
    every reference in entry.references { Int(reference) < @gauges.size }
  }
  // A gauge's work is exactly the rows that rely on it.
  claim every id: GaugeId {
    if @gauges.get(Int(id)) is some(gauge) {
      every other: EntryId {
        gauge.work.has(other) == (@entries.get(Int(other)) is some(entry) and entry.is_work_of(id))
      }
    }
  }

// A use is within its gauge's scale, and a calibration within its references' too, in one unit.
pub spec fn is_on_scale(gauges: [Gauge], entry: Entry) -> Bool {
  if entry.event != :used and entry.references.is_empty() { return true }
  gauges.get(Int(entry.gauge)) is some(gauge)
    and gauge.extent is some(extent)
    and extent.range.includes(entry.range)
    and every reference in entry.references {
      measures(gauges, reference, entry.range, extent.unit)
    }
}

pub spec fn measures(gauges: [Gauge], id: GaugeId, range: Range, unit: Str) -> Bool {
  gauges.get(Int(id)) is some(gauge)
    and gauge.extent is some(extent)
    and extent.unit == unit
    and extent.range.includes(range)
}

spec fn Gauge.files(self, id: EntryId, event: Event) -> Bool {
  if event == :used { @work.has(id) } else { @history.has(id) }
}

// Unless `reads_amounts` is set, the log has no errors or margins.
pub fn Logbook.read(text: Str, reads_amounts: Bool = false) -> Logbook {
  // However the rows are shuffled, a log that's accepted has every history in time order.
  claim if succeeds { result.is_in_order() }

  // No failure is set aside without good cause, and no overturn is ignored.
  claim if succeeds { result.has_no_idle_overturn() }
  claim if succeeds {
    every failure, overturn in result.overturned { is_answered_by(result, failure, overturn) }
  }

  var log = Logbook {}
  rows.each_row(text, reads_amounts, row => {
    // The stable sorts below rely on this, to keep rows that share a time in the log's order.
    invariant log.is_in_row_order()

    log.add(row)
  })

  // Sorting loses the way that the rows ran. Overturning needs them sorted, and then changes which
  // of them can trade places.
  newest_first = log.gauges_listed_newest_first()
  log.sort_by_time()
  log.set_failures_aside()
  log.refuse_unclear_orders(newest_first)
  log.refuse_idle_overturns()
  log
}

pub fn Logbook.find_gauge(self, name: Str) -> GaugeId? { @gauge_ids.get(names.key(name)) }

// A key that sorts entries by time, and then by row.
pub fn Logbook.place_in_time(self, id: EntryId) -> (Int, Int) { (id.when.earliest(), id.line) }

pub fn Logbook.has_check_of(self, gauge: GaugeId) -> Bool {
  @gauges[gauge].history.any(id => @entries[id].event.is_check())
}

// Tomorrow is allowed, since the laboratory's clock may be ahead of the one that gives `today`.
pub fn Logbook.first_after_tomorrow(self, today: time.Date) -> Entry? {
  claim (result is none) == every entry in @entries { entry.when.day - today.day_number() <= 1 }

  @entries.first_where(entry => entry.when.day > today.day_number() + 1)
}

// The entry says all that the row does, with an id for each of its names.
spec fn Logbook.records(self, entry: Entry, row: Row) -> Bool {
  entry.line == row.line
    and entry.when == row.when
    and entry.event == row.kind.event
    and entry.range == (row.extent?.range else ranges.whole_scale)
    and @gauge_ids.get(names.key(row.gauge)) == entry.gauge
    and entry.references.size == row.references.size
    and (every at, name in row.references {
      @gauge_ids.get(names.key(name)) == entry.references[at]
    })
    and match row.job {
      some(name) => entry.job is some(job) and @job_ids.get(names.key(name)) == job
      none => entry.job is none
    }
}

// A name that had an id still has the same one.
spec fn keeps_ids<Id: Equal>(was: Map<NameKey, Id>, now: Map<NameKey, Id>) -> Bool {
  every key: NameKey {
    if was.has(key) { now.get(key) == was.get(key) }
  }
}

fn Logbook.add(edit self, row: Row) {
  require row.extent is not none or (row.kind != :use and row.references.is_empty())
  claim if succeeds and (old self).is_in_row_order() { @is_in_row_order() }

  // The row becomes the last entry, and the earlier ones still mean what they did.
  claim if succeeds {
    @entries.last() is some(entry) and @entries == old @entries + [entry] and @records(entry, row)
  }

  claim keeps_ids(old @gauge_ids, @gauge_ids) and keeps_ids(old @job_ids, @job_ids)
  claim every id: EntryId {
    if succeeds and Int(id) == (old @entries).size {
      @errors.get(id) == row.error
        and @margins.get(id) == row.margin
        and @overturns.has(id) == (row.kind == :overturn)
    } else {
      @errors.get(id) == (old @errors).get(id)
        and @margins.get(id) == (old @margins).get(id)
        and @overturns.has(id) == (old @overturns).has(id)
    }
  }

  gauge = @mention_gauge(row.gauge, row)
  var references = List<GaugeId>()
  for name in row.references { references.push(@mention_gauge(name, row)) }

  if references.has(gauge) {
    fail BadLog { line: row.line, reason: "{row.gauge} can't be its own reference" }
  }

  job = row.job.map(name => @mention_job(name))
  range = row.extent?.range else ranges.whole_scale
  id = EntryId(@entries.size)
  @entries.push(Entry {
    line: row.line,
    when: row.when,
    gauge,
    event: row.kind.event,
    range,
    references,
    job,
  })

  if row.error is some(error) { @errors[id] = error }
  if row.margin is some(margin) { @margins[id] = margin }
  if row.kind == :overturn { @overturns.add(id) }
  prove is_on_scale(@gauges, @entries[id])
  if row.kind != :use { @gauges[gauge].history.push(id) }
  file_work(edit @gauges, id, @entries[id])
}

// Adds an entry to the work of each gauge that it relies on.
fn file_work(edit gauges: List<Gauge>, id: EntryId, entry: Entry) {
  claim gauges.size == (old gauges).size
  claim every at, gauge in gauges {
    gauge.history == (old gauges)[at].history and gauge.extent == (old gauges)[at].extent
  }

  claim every gauge: GaugeId {
    if gauges.get(Int(gauge)) is some(now) {
      every other: EntryId {
        now.work.has(other)
          == ((old gauges)[Int(gauge)].work.has(other) or (other == id and entry.is_work_of(gauge)))
      }
    }
  }

  if entry.event == :used { gauges[Int(entry.gauge)].work.push(id) }
  spec was = gauges
  for at, reference in entry.references {
    invariant gauges.size == was.size and every gauge: GaugeId {
      if gauges.get(Int(gauge)) is some(now) {
        every other: EntryId {
          now.work.has(other)
            == (was[Int(gauge)].work.has(other)
              or (other == id and entry.references[..at].has(gauge)))
        }
      }
    }

    gauges[Int(reference)].work.push(id)
  }
}

// Units are never converted, so a second unit for a gauge is refused: doubt couldn't cross to it.
fn Logbook.mention_gauge(edit self, name: Str, row: Row) -> GaugeId {
  claim if (old self).is_in_row_order() { @is_in_row_order() }
  claim keeps_ids(old @gauge_ids, @gauge_ids)
  claim if succeeds { @gauge_ids.get(names.key(name)) == result }
  claim if succeeds and row.extent is some(given) {
    measures(@gauges, result, given.range, given.unit)
  }

  claim every id: GaugeId {
    if row.extent is some(given) and measures(old @gauges, id, given.range, given.unit) {
      measures(@gauges, id, given.range, given.unit)
    }
  }

  id = @gauge_ids.get_or_insert(names.key(name), GaugeId(@gauges.size))
  if Int(id) == @gauges.size { @gauges.push(Gauge { name, first_line: row.line }) }

  given = row.extent else return id
  edit gauge = @gauges[id]
  known = gauge.extent else given
  if known.unit != given.unit {
    fail BadLog {
      line: row.line,
      reason: "{gauge.name} has the unit {known.unit} on an earlier line, but {given.unit} here",
    }
  }

  gauge.extent = Extent { range: known.range.widened_to(given.range), unit: given.unit }
  id
}

fn Logbook.mention_job(edit self, name: Str) -> JobId {
  claim keeps_ids(old @job_ids, @job_ids) and @job_ids.get(names.key(name)) == result

  id = @job_ids.get_or_insert(names.key(name), JobId(@jobs.size))
  if Int(id) == @jobs.size { @jobs.push(name) }
  id
}
