import ./generators
import ./line { all_values, gauge_count }
import ./model { Span, World }
import ./samples { log_from, log_of, periods_at, span_of }

// Describes each period by its gauge, its range, the lines that bound it and its standing.
fn described(rows: Str) -> List<Text> {
  log = log_of(rows)
  all_periods(log).map(item => {
    start = item.period.start.map(id => "{log.entries[id].line}") else ""
    end = item.period.end.map(id => "{log.entries[id].line}") else ""
    standing = match item.period.standing {
      :doubtful(verdict, reason) => "{verdict.name} {log.entries[reason.entry].line}"
      :confirmed => "confirmed"
      :unconfirmed => "unconfirmed"
    }

    "{log.gauges[item.period.gauge].name} {item.range} [{start},{end}] {standing}"
  })
}

test "a gauge's periods are split only where its own standing differs" {
  rows = """
    2026-01-01,A,pass,0..100 mm,,
    2026-02-01,B,pass,20..70 mm,A,
    2026-06-01,A,fail,50..100 mm,,
    """
  expect described(rows) == [
    "A 0..100 [,2] confirmed",
    "A 0..<50 [2,] unconfirmed",
    "A 50..100 [2,4] recall 4",
    "A 50..100 [4,] recall 4",
    "B 20..<50 [,3] confirmed",
    "B 50..70 [,3] unconfirmed",
    "B 20..<50 [3,] unconfirmed",
    "B 50..70 [3,] recall 3",
  ]
}

test "a drop calls for a review, until a failure makes it a recall" {
  rows = "2026-01-01,A,pass,1 V,,\n2026-02-01,A,drop,,,"
  expect described(rows)[1..] == ["A 1 [2,3] unconfirmed", "A 1 [3,] review 3"]
  expect described("{rows}\n2026-03-01,A,fail,1 V,,")[1..]
    == ["A 1 [2,3] recall 4", "A 1 [3,4] recall 4", "A 1 [4,] recall 4"]
}

test "gauges in different units have nothing to do with each other" {
  expect described("2026-01-01,B,fail,1 V,,\n2026-01-01,A,pass,1 mm,,")
    == ["A 1 [,3] confirmed", "A 1 [3,] unconfirmed", "B 1 [,2] recall 2", "B 1 [2,] recall 2"]
}

test "every gauge's periods, and the reasons for their doubt, match a plain model" (seed: u64) {
  lines = generators.random_log(seed)
  log = log_from(lines)
  all = all_periods(log)
  for value in all_values {
    world = World.at(lines, value)
    for gauge in 0..gauge_count {
      found = periods_at(log, all, gauge, value)
      is_on_scale = model.is_on_scale(lines, gauge, value)
      expected: List<Span> = if is_on_scale { world.spans(gauge, _ => true) } else { [] }
      expect found.map(period => span_of(period)) == expected

      for place, period in found {
        :doubtful(verdict, reason) = period.standing else continue
        is_recall = verdict == :recall
        reasons = world.reasons(gauge, place, cause => (cause.kind == :failure) == is_recall)
        expect reasons.has(Int(reason.entry))

        line = lines[Int(reason.entry)]
        if reason.reference is some(reference) {
          expect line.references.any(other => {
            log.gauges[reference].name == "G{other}"
              and world.doubts_gauge(other, line, cause => (cause.kind == :failure) == is_recall)
          })
        } else {
          expect if is_recall { line.kind == :failure } else { line.kind is :drop | :adjust }
        }
      }
    }
  }
}

test "work between a check and an adjustment makes it blind only at that work's values" {
  rows = """
    2026-01-01 10:00,A,pass,0..9 V,,
    2026-01-01 11:00,A,use,5..9 V,,J1
    2026-01-01 12:00,A,adjust,0..9 V,,
    """
  expect described(rows)[1..3] == ["A 0..<5 [2,4] unconfirmed", "A 5..9 [2,4] review 4"]
}
