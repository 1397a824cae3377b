import ./samples { log_of }

// Describes each listed job by its verdict, and the lines of its first cause and its cited use.
fn listed(rows: Str) -> List<Text> {
  log = log_of(rows)
  find_recalls(log).map(recall => {
    evidence = recall.evidence
    lines = "{log.entries[evidence.chain.origin].line}>{log.entries[evidence.use].line}"
    "{evidence.verdict.name} {log.jobs[recall.job]} {lines}"
  })
}

test "a pass after an adjustment doesn't clear earlier work" {
  rows = """
    2026-01-01,A,pass,0..10 mm,,
    2026-02-01,A,use,5 mm,,before
    2026-03-01,A,adjust,,,
    2026-03-01,A,pass,0..10 mm,,
    2026-04-01,A,use,5 mm,,after
    """
  expect listed(rows) == ["review before 4>3"]
  expect listed("{rows}\n2026-02-28,A,fail,0..10 mm,,") == ["recall before 7>3"]
  expect listed("{rows}\n2026-02-28,A,pass,0..10 mm,,") == []
}

test "a job that several chains reach is listed once, by its earliest use to recall" {
  rows = """
    2026-01-01,C,drop,,,
    2026-01-02,C,use,5 mm,,reviewed
    2026-01-02,C,use,5 mm,,J1
    2026-01-03,B,pass,0..10 mm,A,
    2026-01-05,A,use,0..10 mm,,J1
    2026-01-04,B,use,5 mm,,j1
    2026-03-01,A,fail,0..10 mm,,
    """
  expect listed(rows) == ["recall J1 8>7", "review reviewed 2>3"]
  expect find_recalls(log_of(rows))[0].measurements.size == 3
}

test "a measurement is in doubt only at the values that no good check covers" {
  log = log_of("""
    2026-01-01,A,use,10..90 mm,,J1
    2026-02-01,A,pass,40..60 mm,,
    2026-02-01,B,pass,20..30 mm,,
    2026-03-01,A,fail,0..80 mm,,
    """)
  values = find_recalls(log)[0].measurements.values()
  expect values.map(list => "{list}") == ["[10..<40, >60..80]"]
}

test "work on the day of a check is listed, unless times show which came first" {
  checks = "2026-03-01 09:00,A,fail,1 V,,\n2026-03-01 10:00,A,pass,1 V,,"
  expect listed("{checks}\n2026-03-01,A,use,1 V,,J1") == ["recall J1 2>4"]
  expect listed("{checks}\n2026-03-01 10:01,A,use,1 V,,J1") == []
}

test "a gauge that's still failed is in doubt for ever" {
  expect listed("0000-01-01,A,fail,1 V,,\n9999-12-31 23:59,A,use,1 V,,J1") == ["recall J1 2>3"]
}

expect listed("") == []
