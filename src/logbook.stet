// The whole log, with its names resolved and each gauge's entries in time order.
import time
import ./names { NameKey }
import ./overturns
import ./ranges { Amount, Range }
import ./rows { BadLog, Event, Extent, Row }
import ./when { When, are_newest_first }

pub type EntryId = index of Logbook.entries
pub type GaugeId = index of Logbook.gauges
pub type JobId = index of Logbook.jobs

pub data Entry {
  line: Size,
  when: When,
  gauge: GaugeId,
  event: Event,  // a pass, for an overturn and for a failure that one set aside
  range: Range,  // the whole scale, if the row gave none
  references: List<GaugeId>,
  job: JobId?,
}

// It's a use of this gauge, or a check or an adjustment against it.
pub spec fn Entry.is_work_of(self, gauge: GaugeId) -> Bool {
  (@event == :used and @gauge == gauge) or @references.has(gauge)
}

pub data Gauge {
  name: Text,
  first_line: Size,
  extent: Extent? = none,  // its unit, and the span of all the ranges that the log gives for it
  history: List<EntryId> = [],  // its checks, adjustments and drops
  work: List<EntryId> = [],  // its uses, and the calibrations that were made against it
}

pub fn Gauge.scale(self) -> Range { @extent?.range else ranges.whole_scale }

pub type Logbook {
  pub readonly entries: List<Entry> = [],
  pub readonly gauges: List<Gauge> = [],
  pub readonly jobs: List<Text> = [],
  // These are kept out of the entries, since larger entries would slow every command.
  pub readonly errors: Map<EntryId, Amount> = Map(),
  pub readonly margins: Map<EntryId, Amount> = Map(),
  pub readonly overturns: Set<EntryId> = Set(),  // the rows that were written as `overturn`
  pub readonly overturned: Map<EntryId, EntryId> = Map(),  // from a failure to its overturn
  gauge_ids: Map<NameKey, GaugeId> = Map(),
  job_ids: Map<NameKey, JobId> = Map(),
}
  // Each entry is filed under its own gauge, and a history has no other gauge's entries.
  claim every id: EntryId {
    if @entries.get(Int(id)) is some(entry) {
      Int(entry.gauge) < @gauges.size and @gauges[entry.gauge].files(id, entry.event)
    }
  }
  claim every at, gauge in @gauges {
    every id in gauge.history {
      Int(id) < @entries.size and Int(@entries[id].gauge) == at and @entries[id].event != :used
    }
  }
  claim every id: EntryId {
    if @errors.has(id) or @margins.has(id) or @overturns.has(id) { Int(id) < @entries.size }
  }
  claim every entry in @entries { is_on_scale(@gauges, entry) }
  claim every entry in @entries {
    every reference in entry.references { Int(reference) < @gauges.size }
  }
  // A gauge's work is exactly the rows that rely on it.
  claim every id: GaugeId {
    if @gauges.get(Int(id)) is some(gauge) {
      every other: EntryId {
        gauge.work.has(other) == (@entries.get(Int(other)) is some(entry) and entry.is_work_of(id))
      }
    }
  }

// A use is within its gauge's scale, and a calibration within its references' too, in one unit.
pub spec fn is_on_scale(gauges: [Gauge], entry: Entry) -> Bool {
  if entry.event != :used and entry.references.is_empty() { return true }
  gauges.get(Int(entry.gauge)) is some(gauge)
    and gauge.extent is some(extent)
    and extent.range.includes(entry.range)
    and every reference in entry.references {
      measures(gauges, reference, entry.range, extent.unit)
    }
}

pub spec fn measures(gauges: [Gauge], id: GaugeId, range: Range, unit: Str) -> Bool {
  gauges.get(Int(id)) is some(gauge)
    and gauge.extent is some(extent)
    and extent.unit == unit
    and extent.range.includes(range)
}

spec fn Gauge.files(self, id: EntryId, event: Event) -> Bool {
  if event == :used { @work.has(id) } else { @history.has(id) }
}

// Says whether one entry of a gauge's history comes before another: by time, and then by row.
pub spec fn precedes(entries: [Entry], a: EntryId, b: EntryId) -> Bool {
  entries.get(Int(a)) is some(first)
    and entries.get(Int(b)) is some(second)
    and (first.when.is_before(second.when) or (first.when == second.when and a < b))
}

pub spec fn is_in_order(entries: [Entry], history: [EntryId]) -> Bool {
  every b in 0..history.size {
    every a in 0..b { precedes(entries, history[a], history[b]) }
  }
}

// Work with no time comes at the first minute of its day.
spec fn is_by_minute(entries: [Entry], work: [EntryId]) -> Bool {
  every b in 0..work.size {
    every a in 0..b {
      if entries.get(Int(work[a])) is some(first) and entries.get(Int(work[b])) is some(second) {
        first.when.earliest() <= second.when.earliest()
      }
    }
  }
}

spec fn Gauge.is_in_order(self, entries: [Entry]) -> Bool {
  is_in_order(entries, @history) and is_by_minute(entries, @work)
}

pub spec fn Logbook.is_in_order(self) -> Bool {
  every gauge in @gauges { gauge.is_in_order(@entries) }
}

spec fn is_in_row_order(history: [EntryId]) -> Bool {
  every b in 0..history.size {
    every a in 0..b { history[a] < history[b] }
  }
}

pub spec fn Logbook.is_in_row_order(self) -> Bool {
  every gauge in @gauges { is_in_row_order(gauge.history) }
}

// The overturn is a later row of the same gauge that covers the failure's whole range, and the
// gauge wasn't adjusted at any of those values in between.
spec fn is_answered_by(log: Logbook, failure: EntryId, overturn: EntryId) -> Bool {
  log.entries.get(Int(failure)) is some(failed)
    and log.entries.get(Int(overturn)) is some(passed)
    and log.overturns.has(overturn)
    and passed.gauge == failed.gauge
    and passed.range.includes(failed.range)
    and precedes(log.entries, failure, overturn)
    and every id: EntryId {
      if log.entries.get(Int(id)) is some(row)
          and row.event == :adjusted
          and row.gauge == failed.gauge
          and row.range.overlaps(failed.range) {
        not (precedes(log.entries, failure, id) and precedes(log.entries, id, overturn))
      }
    }
}

spec fn Logbook.has_no_idle_overturn(self) -> Bool {
  every id in @overturns { @overturned.values().has(id) }
}

// Unless `reads_amounts` is set, the log has no errors or margins.
pub fn Logbook.read(text: Str, reads_amounts: Bool = false) -> Logbook {
  // However the rows are shuffled, a log that's accepted has every history in time order.
  claim if succeeds { result.is_in_order() }

  // No failure is set aside without good cause, and no overturn is ignored.
  claim if succeeds { result.has_no_idle_overturn() }
  claim if succeeds {
    every failure, overturn in result.overturned { is_answered_by(result, failure, overturn) }
  }

  var log = Logbook {}
  rows.each_row(text, reads_amounts, row => {
    // The stable sorts below rely on this, to keep rows that share a time in the log's order.
    invariant log.is_in_row_order()

    log.add(row)
  })

  log.set_failures_aside()
  is_log_newest_first = are_newest_first(log.entries.map(entry => entry.when))
  for edit gauge in log.gauges {
    put_in_order(edit gauge, log.entries, log.overturns, log.overturned, is_log_newest_first)
  }

  log.refuse_idle_overturns()
  log
}

// Turns each overturned failure into a pass, so that no command can tell it from one.
fn Logbook.set_failures_aside(edit self) {
  proved require @is_in_row_order()
  claim identical(self, Logbook { ..old self, entries: @entries, overturned: @overturned })
  claim overturns.is_exact(old self, @overturned, 0, @gauges.size)

  // No other row changes, and these change only their event.
  claim @entries.size == (old @entries).size and every id: EntryId {
    if (old @entries).get(Int(id)) is some(was) {
      @entries[id] == if @overturned.has(id) { Entry { ..was, event: :passed } } else { was }
    }
  }

  @overturned = overturns.find(self)
  prove every failure, _ in @overturned { @entries.get(Int(failure))?.event == :failed }
  for failure, _ in @overturned {
    invariant every id: EntryId {
      if (old @entries).get(Int(id)) is some(was) {
        @entries[id].event
          == if @overturned.has(id) and not _rest.has(id) { :passed } else { was.event }
      }
    }

    @entries[failure].event = :passed
  }
}

fn Logbook.refuse_idle_overturns(self) {
  claim succeeds == @has_no_idle_overturn()

  effective = Set.of(@overturned.values())
  for id in @overturns {
    if not effective.has(id) {
      entry = @entries[id]
      name = @gauges[entry.gauge].name
      fail BadLog {
        line: entry.line,
        reason: "this overturns nothing: it must cover a whole failure from the last day that "
          + "{name} failed before it, with no adjustment or overturn of that since",
      }
    }
  }
}

pub fn Logbook.find_gauge(self, name: Str) -> GaugeId? { @gauge_ids.get(names.key(name)) }

// A key that sorts entries by time, and then by row.
pub fn Logbook.place_in_time(self, id: EntryId) -> (Int, Int) { (id.when.earliest(), id.line) }

pub fn Logbook.has_check_of(self, gauge: GaugeId) -> Bool {
  @gauges[gauge].history.any(id => @entries[id].event.is_check())
}

// Tomorrow is allowed, since the laboratory's clock may be ahead of the one that gives `today`.
pub fn Logbook.first_after_tomorrow(self, today: time.Date) -> Entry? {
  claim (result is none) == every entry in @entries { entry.when.day - today.day_number() <= 1 }

  @entries.first_where(entry => entry.when.day > today.day_number() + 1)
}

// The entry says all that the row does, with an id for each of its names.
spec fn Logbook.records(self, entry: Entry, row: Row) -> Bool {
  entry.line == row.line
    and entry.when == row.when
    and entry.event == row.kind.event
    and entry.range == (row.extent?.range else ranges.whole_scale)
    and @gauge_ids.get(names.key(row.gauge)) == entry.gauge
    and entry.references.size == row.references.size
    and (every at, name in row.references {
      @gauge_ids.get(names.key(name)) == entry.references[at]
    })
    and match row.job {
      some(name) => entry.job is some(job) and @job_ids.get(names.key(name)) == job
      none => entry.job is none
    }
}

// A name that had an id still has the same one.
spec fn keeps_ids<Id: Equal>(was: Map<NameKey, Id>, now: Map<NameKey, Id>) -> Bool {
  every key: NameKey {
    if was.has(key) { now.get(key) == was.get(key) }
  }
}

fn Logbook.add(edit self, row: Row) {
  require row.extent is not none or (row.kind != :use and row.references.is_empty())
  claim if succeeds and (old self).is_in_row_order() { @is_in_row_order() }

  // The row becomes the last entry, and the earlier ones still mean what they did.
  claim if succeeds {
    @entries.last() is some(entry) and @entries == old @entries + [entry] and @records(entry, row)
  }

  claim keeps_ids(old @gauge_ids, @gauge_ids) and keeps_ids(old @job_ids, @job_ids)
  claim every id: EntryId {
    if succeeds and Int(id) == (old @entries).size {
      @errors.get(id) == row.error
        and @margins.get(id) == row.margin
        and @overturns.has(id) == (row.kind == :overturn)
    } else {
      @errors.get(id) == (old @errors).get(id)
        and @margins.get(id) == (old @margins).get(id)
        and @overturns.has(id) == (old @overturns).has(id)
    }
  }

  gauge = @mention_gauge(row.gauge, row)
  var references = List<GaugeId>()
  for name in row.references { references.push(@mention_gauge(name, row)) }

  if references.has(gauge) {
    fail BadLog { line: row.line, reason: "{row.gauge} can't be its own reference" }
  }

  job = row.job.map(name => @mention_job(name))
  range = row.extent?.range else ranges.whole_scale
  id = EntryId(@entries.size)
  @entries.push(Entry {
    line: row.line,
    when: row.when,
    gauge,
    event: row.kind.event,
    range,
    references,
    job,
  })

  if row.error is some(error) { @errors[id] = error }
  if row.margin is some(margin) { @margins[id] = margin }
  if row.kind == :overturn { @overturns.add(id) }
  prove is_on_scale(@gauges, @entries[id])
  if row.kind != :use { @gauges[gauge].history.push(id) }
  file_work(edit @gauges, id, @entries[id])
}

// Adds an entry to the work of each gauge that it relies on.
fn file_work(edit gauges: List<Gauge>, id: EntryId, entry: Entry) {
  claim gauges.size == (old gauges).size
  claim every at, gauge in gauges {
    gauge.history == (old gauges)[at].history and gauge.extent == (old gauges)[at].extent
  }

  claim every gauge: GaugeId {
    if gauges.get(Int(gauge)) is some(now) {
      every other: EntryId {
        now.work.has(other)
          == ((old gauges)[Int(gauge)].work.has(other) or (other == id and entry.is_work_of(gauge)))
      }
    }
  }

  if entry.event == :used { gauges[Int(entry.gauge)].work.push(id) }
  spec was = gauges
  for at, reference in entry.references {
    invariant gauges.size == was.size and every gauge: GaugeId {
      if gauges.get(Int(gauge)) is some(now) {
        every other: EntryId {
          now.work.has(other)
            == (was[Int(gauge)].work.has(other)
              or (other == id and entry.references[..at].has(gauge)))
        }
      }
    }

    gauges[Int(reference)].work.push(id)
  }
}

// Units are never converted, so a second unit for a gauge is refused: doubt couldn't cross to it.
fn Logbook.mention_gauge(edit self, name: Str, row: Row) -> GaugeId {
  claim if (old self).is_in_row_order() { @is_in_row_order() }
  claim keeps_ids(old @gauge_ids, @gauge_ids)
  claim if succeeds { @gauge_ids.get(names.key(name)) == result }
  claim if succeeds and row.extent is some(given) {
    measures(@gauges, result, given.range, given.unit)
  }

  claim every id: GaugeId {
    if row.extent is some(given) and measures(old @gauges, id, given.range, given.unit) {
      measures(@gauges, id, given.range, given.unit)
    }
  }

  id = @gauge_ids.get_or_insert(names.key(name), GaugeId(@gauges.size))
  if Int(id) == @gauges.size { @gauges.push(Gauge { name, first_line: row.line }) }

  given = row.extent else return id
  edit gauge = @gauges[id]
  known = gauge.extent else given
  if known.unit != given.unit {
    fail BadLog {
      line: row.line,
      reason: "{gauge.name} has the unit {known.unit} on an earlier line, but {given.unit} here",
    }
  }

  gauge.extent = Extent { range: known.range.widened_to(given.range), unit: given.unit }
  id
}

fn Logbook.mention_job(edit self, name: Str) -> JobId {
  claim keeps_ids(old @job_ids, @job_ids) and @job_ids.get(names.key(name)) == result

  id = @job_ids.get_or_insert(names.key(name), JobId(@jobs.size))
  if Int(id) == @jobs.size { @jobs.push(name) }
  id
}

// A log may be sorted by gauge, or have its uses apart, so a gauge's rows can run newest first when
// the whole log doesn't.
fn is_listed_newest_first(gauge: Gauge, entries: [Entry]) -> Bool {
  uses = gauge.work.filter(id => entries[Int(id)].event == :used)
  are_newest_first(gauge.history.map(id => entries[Int(id)].when))
    or are_newest_first((gauge.history + uses).sorted().map(id => entries[Int(id)].when))
}

// Of two passes, the later one decides whether the gauge is left in doubt by its references.
fn can_trade_places(a: Entry, b: Entry) -> Bool {
  a.event == b.event and (a.event != :passed or Set.of(a.references) == Set.of(b.references))
}

// Entries that share a time keep the order of their rows. That order decides whether a pass came
// before or after an adjustment, so this fails where it can't be relied on.
fn put_in_order(
  edit gauge: Gauge,
  entries: [Entry],
  overturn_rows: Set<EntryId>,
  overturned: Map<EntryId, EntryId>,
  is_log_newest_first: Bool,
) {
  proved require is_in_row_order(gauge.history)
  claim if succeeds { gauge.is_in_order(entries) }
  claim is_permutation(gauge.history, old gauge.history)
    and is_permutation(gauge.work, old gauge.work)
  claim gauge.extent == old gauge.extent

  is_newest_first = is_log_newest_first or is_listed_newest_first(gauge, entries)
  gauge.history.sort_by_int(id => entries[Int(id)].when.earliest())
  gauge.work.sort_by_int(id => entries[Int(id)].when.earliest())

  for at in 1..gauge.history.size {
    earlier = entries[Int(gauge.history[at - 1])]
    later = entries[Int(gauge.history[at])]
    if earlier.when.is_before(later.when) { continue }
    if earlier.when != later.when { fail unclear_order(earlier, later) }
    if is_newest_first and not can_trade_places(earlier, later) {
      fail unclear_order(earlier, later)
    }
  }

  // These all count as passes, but their order decided which failures were overturned.
  if not is_newest_first { return }
  disputed = gauge.history.filter(id => overturn_rows.has(id) or overturned.has(id))
  for at in 1..disputed.size {
    (earlier, later) = (entries[Int(disputed[at - 1])], entries[Int(disputed[at])])
    if earlier.when == later.when
        and overturn_rows.has(disputed[at - 1]) != overturn_rows.has(disputed[at]) {
      fail unclear_order(earlier, later)
    }
  }
}

fn unclear_order(earlier: Entry, later: Entry) -> BadLog {
  remedy = if earlier.when == later.when {
    "list the rows oldest first, or give these two different times"
  } else {
    "give both a time of day, or neither"
  }

  BadLog {
    line: later.line,
    reason: "it isn't clear whether this or line {earlier.line} came first: {remedy}",
  }
}
