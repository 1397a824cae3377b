import ./generators
import ./line { Line, all_values, max_value, min_value }
import ./model
import ./recalls
import ./rows { BadLog }
import ./verdicts { Scope }
import ./samples { half_units, log_from, log_of, weighed_log_of }

// Returns the line of each overturned failure, with that of its overturn.
fn pairs_in(log: Logbook) -> List<(Int, Int)> {
  log.overturned.map((failure, overturn) => (Int(failure) + 2, Int(overturn) + 2)).sorted()
}

test "an overturn and its failure are both passes, and the failure keeps its references" {
  log = log_of("2026-06-01,A,fail,5..9 mm,B,\n2026-06-10,a,Overturn,0..25 mm,,")
  expect pairs_in(log) == [(2, 3)]
  expect log.entries.map(entry => (entry.event, "{entry.range}", entry.references.size))
    == [(:passed, "5..9", 1), (:passed, "0..25", 0)]
}

test "only the gauge's own failures of the latest day are overturned, if they're covered whole" {
  log = log_of("""
    2026-05-31 23:59,A,fail,0..10 mm,,
    2026-06-01 00:00,A,fail,0..10 mm,,
    2026-06-01 23:59,A,fail,10 mm,,
    2026-06-01 23:59,A,fail,0..10.000000001 mm,,
    2026-06-02,B,fail,0..10 mm,,
    2026-06-10,A,overturn,0..10 mm,,
    2026-06-11,A,fail,0..10 mm,,
    """)
  expect pairs_in(log) == [(3, 7), (4, 7)]
}

test "a second overturn takes what the first one left" {
  log = log_of("""
    2026-06-01,A,fail,0..5 mm,,
    2026-06-01,A,fail,0..25 mm,,
    2026-06-11,A,overturn,0..25 mm,,
    2026-06-10,A,overturn,0..10 mm,,
    """)
  expect pairs_in(log) == [(2, 5), (3, 4)]
}

test "within a day, the time decides which came first, and then the log's order" {
  (failure, overturn) = ("A,fail,1 mm,,", "A,overturn,1 mm,,")
  expect pairs_in(log_of("2026-06-01 10:00,{overturn}\n2026-06-01 09:00,{failure}")) == [(3, 2)]
  when = each("2026-06-01", "2026-06-01 09:00")
  expect pairs_in(log_of("{when},{failure}\n{when},{overturn}")) == [(2, 3)]
  expect log_of("{when},{overturn}\n{when},{failure}") fails BadLog { line: 2, .. }
}

test "an overturn doesn't look past a later day's failure, even at other values" {
  expect log_of("""
    2026-06-01,A,fail,0..10 mm,,
    2026-06-02,A,fail,50 mm,,
    2026-06-10,A,overturn,0..10 mm,,
    """) fails BadLog { line: 4, .. }
}

test "a failure stands if the gauge was adjusted at any of its values before the overturn" {
  adjustment = "{each("2026-06-01", "2026-06-05", "2026-06-10")},A,adjust,{each("", "10..15 mm")},,"
  rows = "2026-06-01,A,fail,0..10 mm,,\n{adjustment}\n2026-06-10,A,overturn,0..25 mm,,"
  expect log_of(rows) fails BadLog { line: 4, .. }
}

test "an adjustment at other values or times, a drop or a pass doesn't keep a failure standing" {
  log = log_of("""
    2026-06-01,A,fail,0..10 mm,,
    2026-06-01,A,adjust,,,
    2026-06-01,A,fail,0..10 mm,,
    2026-06-02,A,adjust,11..25 mm,,
    2026-06-03,A,drop,,,
    2026-06-04,A,pass,0..25 mm,,
    2026-06-10,A,overturn,0..25 mm,,
    2026-06-10,A,adjust,,,
    """)
  expect pairs_in(log) == [(4, 8)]
}

test "an overturned failure's error must still be well formed" {
  rows = "2026-06-01,A,fail,1 mm,,,{each("0 mm", "1 um", "much")},\n2026-06-10,A,overturn,1 mm,,,,"
  expect weighed_log_of(rows) fails BadLog { line: 2, .. }
}

test "the overturned failures, and the logs that are refused, match a plain model" (seed: u64) {
  lines = generators.overturning_log(seed)
  idle = model.idle_overturns(lines).first()
  log = log_from(lines) catch e {
    expect e.reason.starts_with("it isn't clear") == model.has_unclear_overturns(lines)
    expect model.has_unclear_overturns(lines) or e.line - 2 == idle
    return
  }

  expect idle is none and not model.has_unclear_overturns(lines)
  expect pairs_in(log)
    == model.overturned(lines).map((failure, overturn) => (failure + 2, overturn + 2)).sorted()
}

// Returns the uses that are listed at this value.
fn listed_uses(log: Logbook, value: Int) -> Set<EntryId> {
  uses = recalls.investigate(log, Scope {}).recalls.flat_map(job => job.measurements.entry_list())
  at_value = uses.filter(use => use.value.any(range => range.overlaps(half_units(value))))
  Set.of(at_value.map(use => use.key))
}

// This test doesn't use the model's rules, so it can catch a mistake that they share.
test "an overturn after an adjustment clears no earlier work" (seed: u64) {
  var lines = generators.random_log(seed)
    .filter(line => line.gauge == 0)
    .sorted_by(line => line.time())
    .map(line => Line { ..line, references: [] })
  adjustment = Line {
    day: 20,
    hour: none,
    gauge: 0,
    kind: :adjust,
    range: each((min_value, max_value), (max_value, max_value)),
    references: [],
    job: 0,
  }

  lines.push(adjustment)
  before = log_from(lines)
  lines.push(Line { ..adjustment, kind: :overturn, range: (min_value, max_value) })
  after = log_from(lines) catch e {
    expect e.reason.starts_with("this overturns nothing")
    return
  }

  for value in all_values.filter(value => adjustment.covers(value)) {
    expect listed_uses(after, value) == listed_uses(before, value)
  }
}
