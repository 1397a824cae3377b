// The whole log, with its names resolved and each gauge's entries in time order.
import unicode
import ./ranges { Range }
import ./rows { BadLog, Event, Extent, Row }
import ./when { When }

pub type EntryId = index of Logbook.entries
pub type GaugeId = index of Logbook.gauges
pub type JobId = index of Logbook.jobs

pub data Entry {
  line: Size,
  when: When,
  gauge: GaugeId,
  event: Event,
  range: Range,  // the whole scale, if the row gave none
  references: List<GaugeId>,
  job: JobId?,
}

pub data Gauge {
  name: Text,
  first_line: Size,
  extent: Extent? = none,  // its unit, and the span of all the ranges that the log gives for it
  history: List<EntryId> = [],  // its checks, adjustments and drops
  work: List<EntryId> = [],  // its uses, and the calibrations that were made against it
}

pub fn Gauge.scale(self) -> Range { @extent?.range else ranges.whole_scale }

pub type Logbook {
  pub readonly entries: List<Entry> = [],
  pub readonly gauges: List<Gauge> = [],
  pub readonly jobs: List<Text> = [],
  gauge_ids: Map<Text, GaugeId> = Map(),
  job_ids: Map<Text, JobId> = Map(),
}

pub fn Logbook.read(text: Str) -> Logbook {
  var log = Logbook {}
  rows.each_row(text, row => log.add(row))
  for edit gauge in log.gauges { put_in_order(edit gauge, log.entries) }
  log
}

pub fn Logbook.find_gauge(self, name: Str) -> GaugeId? { @gauge_ids.get(unicode.name_key(name)) }

// A key that sorts entries by time, and then by row.
pub fn Logbook.place_in_time(self, id: EntryId) -> (Int, Int) { (id.when.earliest(), id.line) }

// Returns the gauges that the log names but never checks. Each may be a misspelling of another.
pub fn Logbook.unchecked_gauges(self) -> List<Gauge> {
  @gauges.filter(gauge => not gauge.history.any(id => @entries[id].event.is_check()))
}

fn Logbook.add(edit self, row: Row) {
  gauge = @mention_gauge(row.gauge, row)
  references = row.references.map(name => @mention_gauge(name, row))
  if references.has(gauge) {
    fail BadLog { line: row.line, reason: "{row.gauge} can't be its own reference" }
  }

  job = row.job.map(name => @mention_job(name))
  range = row.extent?.range else ranges.whole_scale
  id = EntryId(@entries.size)
  @entries.push(Entry {
    line: row.line,
    when: row.when,
    gauge,
    event: row.event,
    range,
    references,
    job,
  })

  if row.event == :used { @gauges[gauge].work.push(id) } else { @gauges[gauge].history.push(id) }
  for reference in references { @gauges[reference].work.push(id) }
}

// Units are never converted, so a second unit for a gauge is refused: doubt couldn't cross to it.
fn Logbook.mention_gauge(edit self, name: Str, row: Row) -> GaugeId {
  id = @gauge_ids.get_or_insert(unicode.name_key(name), GaugeId(@gauges.size))
  if Int(id) == @gauges.size { @gauges.push(Gauge { name, first_line: row.line }) }

  given = row.extent else return id
  edit gauge = @gauges[id]
  known = gauge.extent else given
  if known.unit != given.unit {
    fail BadLog {
      line: row.line,
      reason: "{gauge.name} has the unit {known.unit} on an earlier line, but {given.unit} here",
    }
  }

  gauge.extent = Extent { range: known.range.widened_to(given.range), unit: given.unit }
  id
}

fn Logbook.mention_job(edit self, name: Str) -> JobId {
  id = @job_ids.get_or_insert(unicode.name_key(name), JobId(@jobs.size))
  if Int(id) == @jobs.size { @jobs.push(name) }
  id
}

// Entries that share a time keep the order of their rows. That order decides whether a pass came
// before or after an adjustment, so this fails where it can't be relied on.
fn put_in_order(edit gauge: Gauge, entries: [Entry]) {
  listed = gauge.history.map(id => entries[Int(id)].when.earliest())
  is_newest_first = not listed.is_sorted() and listed.reversed().is_sorted()
  gauge.history.sort_by_int(id => entries[Int(id)].when.earliest())
  gauge.work.sort_by_int(id => entries[Int(id)].when.earliest())

  for at in 1..gauge.history.size {
    earlier = entries[Int(gauge.history[at - 1])]
    later = entries[Int(gauge.history[at])]
    if earlier.when.is_before(later.when) { continue }
    unclear = "it isn't clear whether this or line {earlier.line} came first"
    if earlier.when != later.when {
      fail BadLog { line: later.line, reason: "{unclear}: give both a time of day, or neither" }
    }

    if is_newest_first and earlier.event != later.event {
      fail BadLog {
        line: later.line,
        reason: "{unclear}: list {gauge.name}'s rows oldest first, or give them different times",
      }
    }
  }
}
