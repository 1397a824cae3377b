import random
import time
import ./generators
import ./line { Kind, Line, all_values, gauge_count, max_value, min_value }
import ./model { World }
import ./samples { half_units, log_from, log_of, periods_at, span_of }

fn find_recalls(log: Logbook) -> List<Recall> { investigate(log, Scope {}).recalls }

fn listed(rows: Str) -> List<Text> {
  log = log_of(rows)
  samples.summaries(log, investigate(log, Scope {}))
}

fn verdicts_of(log: Logbook) -> Map<Text, Verdict> {
  samples.verdicts_by_job(log, investigate(log, Scope {}))
}

test "a pass after an adjustment doesn't clear earlier work" {
  rows = """
    2026-01-01,A,pass,0..10 mm,,
    2026-02-01,A,use,5 mm,,before
    2026-03-01,A,adjust,,,
    2026-03-01,A,pass,0..10 mm,,
    2026-04-01,A,use,5 mm,,after
    """
  expect listed(rows) == ["review before 4>3"]
  expect listed("{rows}\n2026-02-28,A,fail,0..10 mm,,") == ["recall before 7>3"]
  expect listed("{rows}\n2026-02-28,A,pass,0..10 mm,,") == []
}

test "a job that several chains reach is listed once, by its earliest use to recall" {
  rows = """
    2026-01-01,C,drop,,,
    2026-01-02,C,use,5 mm,,reviewed
    2026-01-02,C,use,5 mm,,J1
    2026-01-03,B,pass,0..10 mm,A,
    2026-01-05,A,use,0..10 mm,,J1
    2026-01-04,B,use,5 mm,,j1
    2026-03-01,A,fail,0..10 mm,,
    """
  expect listed(rows) == ["recall J1 8>7", "review reviewed 2>3"]
  expect find_recalls(log_of(rows))[0].measurements.size == 3
}

test "a measurement is in doubt only at the values that no good check covers" {
  log = log_of("""
    2026-01-01,A,use,10..90 mm,,J1
    2026-02-01,A,pass,40..60 mm,,
    2026-02-01,B,pass,20..30 mm,,
    2026-03-01,A,fail,0..80 mm,,
    """)
  values = find_recalls(log)[0].measurements.values()
  expect values.map(list => "{list}") == ["[10..<40, >60..80]"]
}

test "work on the day of a check is listed, unless times show which came first" {
  checks = """
    2026-03-01 09:00,A,fail,1 V,,
    2026-03-01 09:30,A,adjust,,,
    2026-03-01 10:00,A,pass,1 V,,
    """
  expect listed("{checks}\n2026-03-01,A,use,1 V,,J1") == ["recall J1 2>5"]
  expect listed("{checks}\n2026-03-01 10:01,A,use,1 V,,J1") == []
}

// Times that sort as text. Midnight is among them since a row with no time sorts there too.
const clock_times = [" 00:00", " 00:01", " 10:00", " 10:05", " 23:59"]

// The rest of a row for each way of working with A, at 20 mm.
const work_with_a = ["A,use,20 mm,,J", "B,pass,20 mm,A,", "B,fail,20 mm,A,", "B,adjust,20 mm,A,"]

test "a pass on the day of a failure clears a job only if timed work lies between them" {
  (passed, failed) = (each(0..clock_times.size), each(0..clock_times.size))
  worked = each(-1..clock_times.size)  // -1 gives no time.
  jobs = listed("""
    2026-02-01,A,use,90 mm,,before
    2026-06-10,A,use,90 mm,,after
    2026-06-01{clock_times[passed]},A,pass,0..100 mm,,
    2026-06-01{clock_times[failed]},A,fail,80..100 mm,,
    2026-06-01{clock_times.get(worked) else ""},{each(work_with_a)}
    2026-06-01 10:02,C,use,90 mm,,another gauge's
    """)
  expect jobs.has("recall before 5>2") == not passed < worked < failed
  expect jobs.has("recall after 5>3") == not failed < worked < passed
}

test "an adjustment is blind at the values of any work that may have come since its check" {
  checked = each(0..clock_times.size)
  adjusted = each(checked..clock_times.size)
  worked = each(-1..clock_times.size)  // -1 gives no time.
  day = each("2026-05-31", "2026-06-01", "2026-06-02")
  log = log_of("""
    2026-01-01,A,pass,0..100 mm,,
    2026-06-01{clock_times[checked]},A,pass,0..100 mm,,
    2026-06-01{clock_times[adjusted]},A,adjust,,,
    {day}{clock_times.get(worked) else ""},{each(work_with_a)}
    """)
  may_lie_between = day == "2026-06-01" and (worked == -1 or checked <= worked <= adjusted)
  doubted = investigate(log, Scope { gauge: log.find_gauge("A") }).doubtful_periods
    .filter(item => item.period.end == EntryId(2))
    .map(item => "{item.range}")
  expect doubted == if checked < adjusted and may_lie_between { ["20"] } else { [] }
}

test "a gauge that's still failed is in doubt for ever" {
  expect listed("0000-01-01,A,fail,1 V,,\n9999-12-31 23:59,A,use,1 V,,J1") == ["recall J1 2>3"]
}

expect listed("") == []

test "a failure reaches the gauge's jobs, though its name was pasted with a look-alike in it" {
  name = each("MIC 7-A\u{200b}", "MIC\u{a0}7-A", "MIC  7-A", "MIC 7\u{2011}A")
  expect listed("2026-02-01,MIC 7-A,use,1 mm,,J1\n2026-03-01,{name},fail,1 mm,,")
    == ["recall J1 3>2"]
}

test "a job is listed once, though its name was pasted with a look-alike in it" {
  rows = "2026-01-01,A,fail,1 mm,,\n2026-02-01,A,use,1 mm,,J 1\n2026-02-02,A,use,1 mm,,J\u{a0}1"
  expect listed(rows) == ["recall J 1 2>3"]
}

// Says whether the use in one of the model's rows is listed as in doubt, at one of its values.
fn is_listed(recalls: [Recall], row: Size, value: Int) -> Bool {
  recalls.any(recall => {
    recall.measurements.get(EntryId(row)) is some(list)
      and list.any(values => values.overlaps(half_units(value)))
  })
}

test "the jobs, their verdicts and the values in doubt match a plain model" (seed: u64) {
  lines = generators.random_log(seed)
  log = log_from(lines)
  recalls = find_recalls(log)
  var expected = Map<Text, Verdict>()
  for value in all_values {
    world = World.at(lines, value)
    for at, line in lines {
      if line.kind != :use { continue }
      is_doubted = line.covers(value) and world.doubts(line, _ => true)
      expect is_listed(recalls, at, value) == is_doubted
      if not is_doubted { continue }
      edit verdict = expected.get_or_insert("J{line.job}", :review)
      if world.doubts(line, cause => cause.kind == :failure) { verdict = :recall }
    }
  }

  expect recalls.size == expected.size
  expect Map.of(recalls, recall => (log.jobs[recall.job], recall.evidence.verdict)) == expected
}

test "no job is left out or ranked lower than if a day's times were read leniently" (seed: u64) {
  var lines = generators.random_log(seed)
  for at, edit line in lines { line.job = at }

  found = verdicts_of(log_from(lines))
  for value in all_values {
    world = World.at(lines, value, is_lenient: true)
    for use in lines.filter(line => line.kind == :use and line.covers(value)) {
      if world.doubts(use, _ => true) { expect found.has("J{use.job}") }
      if world.doubts(use, cause => cause.kind == :failure) {
        expect found.get("J{use.job}") == :recall
      }
    }
  }
}

test "each chain is linked, runs forward in time and has a value in common" (seed: u64) {
  lines = generators.random_log(seed)
  log = log_from(lines)
  for recall in find_recalls(log) {
    Evidence { verdict, use, chain } = recall.evidence
    links = ([chain.origin] + chain.calibrations + [use]).map(id => lines[Int(id)])
    (origin, last) = (links[0], links[links.size - 1])
    expect if verdict == :recall { origin.kind == :failure } else { origin.kind is :drop | :adjust }
    expect last.kind == :use and "J{last.job}" == log.jobs[recall.job]
    expect last.gauge == links[links.size - 2].gauge
    for at in 1..links.size - 1 {
      expect links[at].references.has(links[at - 1].gauge)
        and not links[at + 1].is_before(links[at])
    }

    if origin.kind == :drop { expect not links[1].is_before(origin) }
    if chain.since is some(since) { expect not links[1].is_before(lines[Int(since)]) }
    expect all_values.any(value => links.all(link => link.covers(value)))
  }
}

test "at some value in doubt, a chain's links all hold and its last good check is that" (
  seed: u64,
) {
  lines = generators.random_log(seed)
  worlds = model.worlds(lines)
  recalls = find_recalls(log_from(lines))
  for recall in recalls {
    Evidence { use, chain, .. } = recall.evidence
    rows = ([chain.origin] + chain.calibrations + [use]).map(id => Int(id))
    expect worlds.any(((value, world)) => {
      since = if lines[rows[0]].kind == :drop { none } else { world.last_good_check(rows[0]) }
      is_listed(recalls, Size(Int(use)), value)
        and chain.since.map(id => Int(id)) == since
        and every at in 1..rows.size { world.casts_doubt(rows[at - 1], lines[rows[at]]) }
    })
  }
}

test "jobs are in order, and each cites its earliest use with its worst verdict" (seed: u64) {
  lines = generators.random_log(seed)
  log = log_from(lines)
  worlds = model.worlds(lines)
  uses = List.filled_by(lines.size, row => row).filter(row => lines[row].kind == :use)
  var jobs = List<Int>()
  for row in uses { jobs.push_unique(lines[row].job) }

  var expected = List<(Text, Verdict, Int)>()
  for verdict in [Verdict.recall, :review] {
    doubted = uses.filter(row => worlds.any(((value, world)) => {
      lines[row].covers(value)
        and world.doubts(lines[row], cause => verdict == :review or cause.kind == :failure)
    }))

    for job in jobs {
      if expected.any(((name, _, _)) => name == "J{job}") { continue }
      earliest =
        doubted.filter(row => lines[row].job == job).min_by(row => (lines[row].time(), row))
      if earliest is some(row) { expected.push(("J{job}", verdict, row)) }
    }
  }

  found = find_recalls(log).map(recall => {
    (log.jobs[recall.job], recall.evidence.verdict, Int(recall.evidence.use))
  })

  expect found == expected
}

// This test doesn't use the model's rules, so it can catch a mistake that they share.
test "adjusting every gauge and passing it afterward takes no job off the list" (seed: u64) {
  var lines = generators.random_log(seed)
  before = find_recalls(log_from(lines))
  for gauge in 0..gauge_count {
    for kind in [Kind.adjust, :pass] {
      range = (min_value, max_value)
      lines.push(Line { day: 20, hour: none, gauge, kind, range, references: [], job: 0 })
    }
  }

  after = find_recalls(log_from(lines))
  for was in before {
    expect after.any(
      now => now.job == was.job and Int(now.evidence.verdict) <= Int(was.evidence.verdict)
    )
  }
}

// Returns the rows and values in doubt among one gauge's uses before an adjustment.
fn doubted_before(lines: [Line], adjustment: Line) -> Set<(Text, Int)> {
  recalls = find_recalls(log_from(lines))
  var found = Set<(Text, Int)>()
  for row, use in lines {
    if use.kind != :use or use.gauge != adjustment.gauge or not use.is_before(adjustment) {
      continue
    }

    for value in all_values {
      if adjustment.covers(value) and is_listed(recalls, row, value) {
        found.add((use.row(), value))
      }
    }
  }

  found
}

// Says whether a gauge is calibrated against itself, by way of others.
fn is_on_a_loop(lines: [Line], gauge: Int) -> Bool {
  var above = Set<Int>()
  for _ in 0..gauge_count {
    for line in lines {
      if line.kind != :failure and (line.gauge == gauge or above.has(line.gauge)) {
        above.extend(line.references)
      }
    }
  }

  above.has(gauge)
}

// This test doesn't use the model's rules, so it can catch a mistake that they share.
test "no pass after an adjustment, anywhere in a log, clears the gauge's earlier work" (seed: u64) {
  all = generators.random_log(seed).sorted_by(line => line.time())
  for at, adjustment in all {
    if adjustment.kind != :adjust { continue }

    // On a loop, another gauge's check against the adjusted one may vouch for that other gauge. The
    // next test shows how, so those checks are left out here.
    gauge = adjustment.gauge
    has_loop = is_on_a_loop(all, gauge)
    [earlier, later] = [all[..at + 1], all[at + 1..]].map(lines => {
      lines.filter(
        line => not (has_loop and line.day >= adjustment.day and line.references.has(gauge))
      )
    }) else panic("there are two parts")

    // A pass is also work for its references, which can keep a check of theirs good. So a use of
    // each one takes its place.
    no_passes = later.flat_map(line => {
      if line.gauge != gauge or line.kind != :pass { return [line] }
      line.references.map(other => Line { ..line, gauge: other, kind: :use, references: [] })
    })

    doubted = doubted_before(earlier + no_passes, adjustment)
    expect doubted_before(earlier + later, adjustment).has_all(doubted)

    range = (min_value, max_value)
    outside_pass = Line { ..adjustment, kind: :pass, range, references: [] }
    expect doubted_before(earlier + [outside_pass] + later, adjustment).has_all(doubted)
  }
}

// This is the first way in which a reference's own check may clear work (rule 4 in NOTES.md).
test "a reference's own good check counts, even against a gauge that was adjusted meanwhile" {
  rows = """
    2026-01-01,B,drop,,,
    2026-01-02,A,pass,1 mm,B,
    2026-01-03,A,use,1 mm,,J1
    2026-01-04,A,pass,1 mm,B,
    2026-01-04,A,adjust,,,
    """
  as_left = "2026-01-05,A,pass,1 mm,,"
  cross_check = "2026-01-06,B,pass,1 mm,A,"
  expect listed("{rows}\n{each(as_left, cross_check)}") == ["review J1 2>4"]
  expect listed("{rows}\n{as_left}\n{cross_check}") == []
  expect listed("{rows}\n{as_left}\n2026-01-06,B,adjust,,,\n{cross_check}") == ["review J1 2>4"]
}

// This is the second way in which a reference's own check may clear work (rule 4 in NOTES.md).
test "a reference's morning check stays good, even if its only work was an adjusted gauge's pass" {
  rows = """
    2026-01-01,A,pass,1 mm,R,
    2026-02-01,A,use,1 mm,,J1
    2026-03-01 08:00,R,pass,1 mm,,
    2026-03-01 17:00,R,fail,1 mm,,
    2026-02-15,A,pass,1 mm,,
    2026-02-15,A,adjust,,,
    """
  expect listed(rows) == ["recall J1 5>3"]
  expect listed("{rows}\n2026-03-01 12:00,A,pass,1 mm,R,") == []
}

// This is the exception to rule 1 in NOTES.md.
test "an adjustment stops a failure's doubt, even if its check had a doubtful reference" {
  rows = """
    2026-01-01,A,pass,1 mm,,
    2026-02-01,A,use,1 mm,,J1
    2026-02-15,R,fail,1 mm,,
    2026-06-01,A,fail,1 mm,,
    """
  as_found = "2026-03-01,A,pass,1 mm,R,"
  adjustment = "2026-03-01,A,adjust,,,"
  expect listed("{rows}\n{each(as_found, adjustment)}") == ["recall J1 5>3"]
  expect listed("{rows}\n{as_found}\n{adjustment}") == []
}

test "a use with no time makes that day's adjustment blind" {
  rows = "2026-02-01 08:00,A,pass,1 mm,,\n2026-02-01 16:00,A,adjust,,,"
  expect listed("{rows}\n2026-02-01 12:00,A,use,1 mm,,J1") == ["review J1 3>4"]
  expect listed("{rows}\n2026-02-01,A,use,1 mm,,J1") == ["review J1 3>4"]
}

test "a calibration with no time can carry doubt to an earlier hour of its day" {
  rows = """
    2026-01-01,R,fail,1 mm,,
    2026-02-01 15:00,A,pass,1 mm,R,
    2026-02-01 09:00,B,use,1 mm,,J1
    """
  expect listed("{rows}\n2026-02-01,B,pass,1 mm,A,") == ["recall J1 2>4"]
  expect listed("{rows}\n2026-02-01 {each("08:00", "16:00")},B,pass,1 mm,A,") == []
}

test "following one gauge's recent causes lists the jobs that the model does" (seed: u64) {
  lines = generators.random_log(seed)
  log = log_from(lines)
  gauge = log.find_gauge("G0") else return
  var expected = Set<Text>()
  for value in all_values {
    world = World.at(lines, value)
    for line in lines.filter(row => row.kind == :use and row.covers(value)) {
      if world.doubts(line, cause => cause.gauge == 0 and cause.day >= 3) {
        expected.add("J{line.job}")
      }
    }
  }

  found = investigate(log, Scope { gauge, since: time.Date.of(2026, 1, 3) }).recalls
  expect Set.of(found.map(recall => log.jobs[recall.job])) == expected
}

test "the table of gauges in doubt has just the periods that the model doubts" (seed: u64) {
  lines = generators.random_log(seed)
  log = log_from(lines)
  first_day = each(1, 4)
  table_rows = investigate(log, Scope { since: time.Date.of(2026, 1, first_day) }).doubtful_periods
  for value in all_values {
    world = World.at(lines, value)
    for gauge in 0..gauge_count {
      spans = world.spans(gauge, cause => cause.day >= first_day)

      // A row of the table may stand for several periods in a row.
      var found = List<model.Span>()
      for period in periods_at(log, table_rows, gauge, value) {
        run = span_of(period)
        first = spans.find_where(span => span.start == run.start) else panic("no period starts so")
        last = spans.find_where(span => span.end == run.end) else panic("no period ends so")
        for span in spans[first..last + 1] {
          found.push(model.Span { ..span, standing: run.standing })
        }
      }

      is_on_scale = model.is_on_scale(lines, gauge, value)
      expect found == spans.filter(span => is_on_scale and span.standing is "recall" | "review")
    }
  }
}

// This test doesn't use the model's rules, so it can catch a mistake that they share.
test "a use is listed exactly when the table has its gauge in doubt then" (seed: u64) {
  lines = generators.random_log(seed)
  log = log_from(lines)
  findings = investigate(log, Scope {})
  for row, use in lines {
    for value in all_values.filter(value => use.kind == :use and use.covers(value)) {
      is_in_table = periods_at(log, findings.doubtful_periods, use.gauge, value).any(period => {
        (period.start is not some(start) or not use.is_before(lines[Int(start)]))
          and (period.end is not some(end) or not lines[Int(end)].is_before(use))
      })

      expect is_listed(findings.recalls, row, value) == is_in_table
    }
  }
}

// Returns a few rows in time order, for two gauges on three days. Each use is a job of its own.
fn small_log(edit rng: random.Rng) -> List<Line> {
  kinds: List<Kind> = [:pass, :pass, :pass, :failure, :adjust, :drop, :use, :use]
  has_times = rng.below(3) == 0
  lines = List.filled_by(3 + rng.below(5), job => {
    (gauge, kind) = (rng.below(2), kinds[rng.below(kinds.size)])
    is_timed = if kind == :use { rng.below(2) == 0 } else { has_times }
    has_reference = kind is :pass | :failure | :adjust and rng.below(2) == 0
    Line {
      day: 1 + rng.below(3),
      hour: if is_timed { 10 + rng.below(2) } else { none },
      gauge,
      kind,
      range: (0, 2),
      references: if has_reference { [1 - gauge] } else { [] },
      job,
    }
  })

  lines.sorted_by(line => line.time())
}

type Part = whole_log | one_gauge | one_history

fn Part.has(self, line: Line) -> Bool {
  self == :whole_log or (line.gauge == 0 and (self == :one_gauge or line.kind != :use))
}

// This test doesn't use the model's rules, so it can catch a mistake that they share.
test "rows that are turned newest first are refused, or give the same verdicts" (seed: u64) {
  var rng = random.new(seed)
  turned = each(Part.all)
  for _ in 0..100 {
    lines = small_log(edit rng)
    picked = lines.filter(line => turned.has(line))

    // If no row is known to come before another, nothing could show which way they run.
    if not picked.any(line => picked.any(other => line.is_before(other))) { continue }
    log = log_from(lines.filter(line => not turned.has(line)) + picked.reversed()) catch _ {
      continue
    }

    expect verdicts_of(log) == verdicts_of(log_from(lines))
  }
}

// This test doesn't use the model's rules, so it can catch a mistake that they share.
test "leaving the time off a use takes no job off the list, and lowers no verdict" (seed: u64) {
  var rng = random.new(seed)
  for _ in 0..100 {
    // These rows all fall on one day, an hour apart or at the same time.
    var lines = small_log(edit rng), hour = 10
    for edit line in lines {
      hour += min(rng.below(4), 1)
      line = Line { ..line, day: 1, hour }
    }

    before = verdicts_of(log_from(lines))
    for edit line in lines {
      if line.kind == :use and rng.below(2) == 0 { line.hour = none }
    }

    after = verdicts_of(log_from(lines))
    expect samples.is_no_milder(before, after)
  }
}
