import ./samples { log_of }

const rows = """
  2026-01-01,A,pass,1 mm,B,
  2026-01-02,B,pass,1 mm,A;C,
  2026-01-03,C,drop,,,
  2026-01-04,D,fail,1 mm,A,
  """

test "a lineage has each reference once, even on a loop, and no gauge that only rests on it" {
  log = log_of(rows)
  expect of(log, [GaugeId(1)]).map(id => log.gauges[id].name) == ["A", "B", "C"]
}

test "a search gives up just when the histories have more rows than the limit" {
  log = log_of(rows)
  expect of_at_most(log, GaugeId(3), max_rows: 4) == of(log, [GaugeId(3)])
  expect of_at_most(log, GaugeId(3), max_rows: 3) is none
}
