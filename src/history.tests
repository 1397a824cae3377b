import ./samples { log_of, range }

// Returns the roles in the first gauge's history at one value.
fn roles_at(value: Str, rows: Str) -> List<Role> {
  log = log_of(rows)
  History.of(log, GaugeId(0), range(value)).roles
}

test "a history has only the entries that cover its band" {
  rows = """
    2026-01-01,A,pass,0..50 mm,,
    2026-02-01,A,pass,0..100 mm,B,
    2026-03-01,A,drop,,,
    2026-04-01,A,fail,80..100 mm,,
    """
  expect roles_at("10", rows) == [:good_pass, :unproven_pass, :drop]
  expect roles_at("90", rows) == [:unproven_pass, :drop, :failure]
}

test "a pass that's recorded with a failure counts only outside the failed range" {
  passed = "2026-01-01,A,pass,0..100 mm,,\n"
  failed = "2026-01-01,A,fail,80..100 mm,,\n"
  expect roles_at("90", passed + failed) == [:contradicted_pass, :failure]
  expect roles_at("90", failed + passed) == [:failure, :contradicted_pass]
  expect roles_at("10", passed + failed) == [:good_pass]
  expect roles_at("90", "{failed}2026-01-01,A,adjust,,,\n{passed}")
    == [:failure, :adjustment, :good_pass]
}

test "an adjustment is blind unless it comes straight after a check" {
  check = "2026-01-01 08:00,A,pass,0..100 mm,,\n"
  expect roles_at("10", "2026-01-01,A,adjust,,,") == [:blind_adjustment]
  expect roles_at("10", "{check}2026-01-02 08:00,A,adjust,,,")[1] == :blind_adjustment

  work = each("2026-01-01 12:00,A,use,90 mm,,J1", "2026-01-01 12:00,B,pass,90 mm,A,")
  rows = "{check}2026-01-01 16:00,A,adjust,,,\n{work}"
  expect roles_at("10", rows)[1] == :adjustment and roles_at("90", rows)[1] == :blind_adjustment
}

table Probe    | time: Str          | first: Int | last: Int {
  before       | "2026-01-01"       | 0          | 0
  all_day      | "2026-01-02"       | 0          | 2
  at_the_first | "2026-01-02 08:00" | 0          | 1
  between      | "2026-01-02 08:01" | 1          | 1
  after        | "2026-01-02 16:01" | 2          | 2
}

test "a time that can't be told from a step's falls on both sides of it" {
  log = log_of("2026-01-02 08:00,A,drop,,,\n2026-01-02 16:00,A,drop,,,")
  probe = each(Probe.all)
  when = When.parse(probe.time) else panic("the test's time is valid")
  (first, last) = History.of(log, GaugeId(0), range("1")).periods_at(log, when)
  expect first == probe.first and last == probe.last
}
