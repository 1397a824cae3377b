import ./groups { groups_of }
import ./samples { log_of, range }

// Returns the lines in the chain of evidence against a gauge, at one time and one value.
fn evidence(rows: Str, name: Str, time: Str, value: Str) -> List<Size> {
  log = log_of(rows)
  gauge = log.find_gauge(name) else panic("the test's gauge is in its log")
  when = When.parse(time) else panic("the test's time is valid")
  group =
    groups_of(log).first_where(group => group.judged.has(gauge)) else panic("a gauge has a group")
  around =
    group.bands.first_where(band => band.overlaps(range(value))) else panic("a value has a band")
  band = group.band(log, around)
  spread = band.spread(log, _ => true)
  doubt = spread.doubt_at(band, log, gauge, when) else return []
  chain = spread.chain(band, doubt)
  var found = List<EntryId>()
  if chain.since is some(since) { found.push(since) }
  found.push(chain.origin)
  found.extend(chain.calibrations)
  found.map(id => log.entries[id].line)
}

const three_levels = """
  2026-01-01,A,pass,0..100 mm,,
  2026-02-01,B,pass,0..75 mm,A,
  2026-03-01,C,pass,60..100 mm,X;B,
  2026-06-01,A,fail,50..100 mm,,
  2026-08-01,C,pass,60..100 mm,X,
  """

test "doubt passes down a chain of calibrations" {
  expect evidence(three_levels, "C", "2026-04-01", "70") == [2, 5, 3, 4]
}

test "doubt reaches only the values that every link has" {
  expect evidence(three_levels, "B", "2026-04-01", "49.999") == []
  expect evidence(three_levels, "C", "2026-04-01", "75") != []
  expect evidence(three_levels, "C", "2026-04-01", "75.001") == []
}

test "inherited doubt starts at the calibration, and ends at a good check" {
  expect evidence(three_levels, "C", each("2026-02-28", "2026-08-02"), "70") == []
  expect evidence(three_levels, "C", each("2026-03-01", "2026-08-01"), "70") != []
}

test "a calibration from before the last good check is sound" {
  expect evidence("{three_levels}\n2026-02-15,A,pass,0..100 mm,,", "B", "2026-04-01", "70") == []
}

test "a pass against a doubtful reference isn't a last good check" {
  rows = "{three_levels}\n2026-01-01,B,pass,0..75 mm,,\n2026-09-01,B,fail,0..75 mm,,"
  expect evidence(rows, "B", "2026-01-15", "70") == [7, 8]
  expect evidence(rows, "B", "2026-01-15", "10") == []
}

test "two gauges can't clear each other" {
  rows = """
    2026-01-01,A,pass,1 mm,,
    2026-02-01,B,pass,1 mm,A,
    2026-03-01,A,pass,1 mm,B,
    2026-04-01,A,fail,1 mm,,
    """
  expect evidence(rows, "A", "2026-01-15", "1") == [2, 5]
  expect evidence(rows, "B", "2026-02-15", "1") == [2, 5, 3]
}

test "two gauges that check each other raise no doubt by that alone" {
  rows = "2026-01-01,A,pass,1 mm,B,\n2026-01-01,B,pass,1 mm,A,"
  expect evidence(rows, each("A", "B"), "2026-01-01", "1") == []
}

test "trust is handed down through several levels" {
  rows = """
    2026-01-01,A,fail,1 mm,,
    2026-01-01,B,drop,,,
    2026-01-01,C,drop,,,
    2026-02-01,A,pass,1 mm,,
    2026-03-01,B,pass,1 mm,A,
    2026-04-01,C,pass,1 mm,B,
    """
  expect evidence(rows, "C", "2026-01-15", "1") == []
}
