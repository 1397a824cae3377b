import unicode
import ./generators
import ./model
import ./samples { log_from, log_of }

test "a gauge's entries are sorted by time, and then by row" {
  log = log_of("""
    2026-03-01,A,fail,0..10 mm,,
    2026-03-01,A,adjust,,,
    2026-02-02,A,use,5 mm,,J1
    2026-03-01,A,pass,0..10 mm,,
    2026-01-01,A,pass,0..10 mm,,
    2026-02-01,A,use,5 mm,,J1
    2026-04-01,A,drop,,,
    """)
  expect log.gauges[0].history.map(id => log.entries[id].line) == [6, 2, 3, 5, 8]
  expect log.gauges[0].work.map(id => log.entries[id].line) == [7, 4]
}

test "names that differ only in case are the same, and keep their first spelling" {
  log = log_of("""
    2026-01-01,Mic-7,use,5 mm,,Job-1
    2026-01-02,MIC-7,use,5 mm,,JOB-1
    2026-01-03,B,pass,0..25 mm,mic-7,
    """)
  expect log.gauges.map(gauge => gauge.name) == ["Mic-7", "B"] and log.jobs == ["Job-1"]
  expect log.find_gauge("mIC-7") == log.entries[2].references[0] and log.find_gauge("C") is none
  expect log.gauges[0].extent is some(extent) and "{extent.range}" == "0..25"
  expect not log.has_check_of(GaugeId(0)) and log.has_check_of(GaugeId(1))
}

// Says whether two names count as one. Gauges, references, jobs and --from all have to agree.
fn are_matched(first: Str, second: Str) -> Bool {
  log = log_of("""
    2026-01-01,{first},use,1 mm,,{first}
    2026-01-02,{second},use,1 mm,,{second}
    2026-01-03,other,pass,1 mm,{second},
    """)
  is_matched = log.find_gauge(second) == log.entries[0].gauge
  expect is_matched == (log.entries[1].gauge == log.entries[0].gauge)
  expect is_matched == (log.entries[2].references == [log.entries[0].gauge])
  expect is_matched == (log.jobs.size == 1)
  is_matched
}

table Lookalike | property: Str                  | plain: Str {
  invisible     | "Default_Ignorable_Code_Point" | ""
  space         | "White_Space"                  | " "
  dash          | "Dash_Punctuation"             | "-"
}

test "every invisible character, space and dash in a name matches its plain form" {
  kind = each(Lookalike.all)
  ends = unicode.property_ranges(kind.property) else panic("Unicode has this property")
  for pair in ends.chunks(2) {
    for code in pair[0]..=pair[1] {
      char = Char.of(u32(code)) else panic("it's a character")
      if char.is_unsafe_to_print() { continue }  // A cell can't hold one.
      expect are_matched("A{kind.plain}7", "A{char}7")
      expect are_matched("{kind.plain}A {kind.plain} 7", "{char}A {char} 7")
    }
  }
}

expect are_matched("A-7", "A\u{2212}7")  // a minus sign

test "names that can be told apart stay apart" {
  names = ["A7", "A 7", "A-7", "A--7", "A_7", "A.7", "A07", "A⁷", "Ä7"]
  (a, b) = (each(0..names.size), each(0..names.size))
  expect are_matched(names[a], names[b]) == (a == b)
}

test "a gauge has one unit, which it shares with its references" {
  second = each("2026-01-02,A,use,1 cm,,J1", "2026-01-02,B,pass,1 cm,A,")
  expect log_of("2026-01-01,A,fail,0..50 mm,,\n{second}") fails BadLog {
    line: 3,
    reason: "A has the unit mm on an earlier line, but cm here",
  }
}

test "a gauge can't vouch for itself" {
  expect log_of("2026-01-01,A,pass,1 mm,B;a,") fails BadLog { line: 2, .. }
}

test "a gauge's history can't mix times with bare dates on one day, though its uses can" {
  first = "2026-01-01 {each("00:00", "09:00")},A,fail,1 mm,,\n"
  expect log_of("{first}2026-01-01,A,adjust,,,") fails BadLog { .. }
  expect log_of("{first}2026-01-01,A,use,1 mm,,J1").entries.size == 2
}

test "a log that's newest first is refused only where the order of its rows would decide" {
  rest = "2026-03-01,A,adjust,,,\n2026-01-01,A,pass,1 mm,,"
  expect log_of("2026-03-01,A,pass,1 mm,,\n{rest}") fails BadLog { line: 3, .. }
  expect log_of("2026-03-02,A,pass,1 mm,,\n{rest}").entries.size == 3
}

test "a log that's newest first is refused even if the gauge's checks are all on one day" {
  visit = "2026-03-01,A,pass,1 mm,,\n2026-03-01,A,adjust,,,"
  earlier = each("2026-02-01,A,use,1 mm,,J1", "2026-02-01,B,pass,1 mm,A,")
  expect log_of("{visit}\n{earlier}") fails BadLog { line: 3, .. }
}

test "a log that's newest first is refused if two passes on one day have different references" {
  rest = "2026-03-01,A,pass,1 mm,B;C,\n2026-01-01,A,pass,1 mm,,"
  expect log_of("2026-03-01,A,pass,1 mm,{each("", "B", "B;D")},\n{rest}") fails BadLog {
    line: 3,
    ..,
  }

  expect log_of("2026-03-01,A,pass,2 mm,C;B,\n{rest}").entries.size == 3
}

test "a log that's newest first is refused if a failure and an overturn share a time" {
  between = each("", "2026-03-01,A,pass,1 mm,,\n")
  rows = "2026-03-01,A,fail,1 mm,,\n{between}2026-03-01,A,overturn,1 mm,,\n2026-01-01,A,drop,,,"
  expect log_of(rows) fails BadLog {
    reason: "it isn't clear whether this or line 2 came first: "
      + "list the rows oldest first, or give these two different times",
    ..,
  }
}

test "in a log that's newest first, an overturn and its failure otherwise tie as passes do" {
  overturn = "2026-03-09,A,overturn,1 mm,,\n2026-03-09,A,pass,2 mm,,"
  failure = "2026-03-01,A,fail,1 mm,B,"
  expect log_of("{overturn}\n{failure}\n2026-03-01,A,pass,2 mm,B,").overturned.size == 1
  other = each("pass,1 mm,C,", "fail,1 mm,C,", "fail,2 mm,B,")
  expect log_of("{overturn}\n{failure}\n2026-03-01,A,{other}") fails BadLog { line: 5, .. }
}

test "an overturn and a failure on one day both need a time, or neither" {
  (first, second) = each(("", " 09:00"), (" 09:00", ""))
  rows = "2026-03-01{first},A,fail,1 mm,,\n2026-03-01{second},A,overturn,1 mm,,"
  _ = log_of(rows) catch e {
    expect e.reason.ends_with("came first: give both a time of day, or neither")
    return
  }

  expect false
}

test "rows in any order are read, unless that order is unclear" (seed: u64) {
  lines = generators.shuffled_log(seed)
  if model.has_unclear_order(lines) {
    expect log_from(lines) fails BadLog { .. }
  } else {
    expect log_from(lines).entries.size == lines.size
  }
}
