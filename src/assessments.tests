import time
import ./generators
import ./groups { groups_of }
import ./line { Kind, Line }
import ./model
import ./periods
import ./samples { verdicts_by_job, weighed_log_from, weighed_log_of }
import ./verdicts { Verdict }

fn assessed(log: Logbook) -> List<Text> { samples.summaries(log, assess(log, Scope {})) }

expect assessed(weighed_log_of("")) == []

test "a job takes its most serious verdict, though an earlier use is accepted" {
  log = weighed_log_of("""
    2026-01-01,A,use,1 mm,,J1,,2 mm
    2026-01-01,A,use,1 mm,,J2,,2 mm
    2026-01-02,B,drop,,,,,
    2026-01-03,B,use,1 mm,,J2,,2 mm
    2026-01-03,B,use,1 mm,,J3,,2 mm
    2026-01-04,A,use,1 mm,,J3,,1 mm
    2026-02-01,A,fail,1 mm,,,2 mm,
    """)
  expect assessed(log) == ["recall J3 8>7", "review J2 4>5", "accept J1 8>2"]
}

test "a drop's chain is at values where it counts" {
  log = weighed_log_of("""
    2026-01-01,A,drop,,,,,
    2026-01-02,B,pass,0..4 mm,A,,,
    2026-01-03,B,pass,5..9 mm,A,,,
    2026-01-04,B,use,0..9 mm,,J1,,2 mm
    2026-02-01,A,fail,0..4 mm,,,1 mm,
    """)
  expect assessed(log) == ["review J1 2>5"]
  expect assess(log, Scope {}).recalls[0].evidence.chain.calibrations == [EntryId(2)]
}

// Returns the verdict that README.md's table gives a use, and the cause that its chain begins with.
fn expected_verdict(terms: [(Line, Int?)], margin: Int?) -> (Verdict, Line) {
  failures = terms.filter(((cause, _)) => cause.kind == :failure)
  sum = terms.sum(((_, size)) => size else 0)
  is_too_much = margin is not some(limit) or sum > limit
  if not failures.is_empty() and (is_too_much or failures.any(((_, size)) => size is none)) {
    return (:recall, failures[0].0)
  }

  if terms.any(((cause, _)) => cause.kind != :failure) { return (:review, terms[0].0) }
  (:accept, failures[0].0)
}

test "the jobs, their order, verdicts, causes and cited uses match a plain model" (seed: u64) {
  lines = generators.assessed_log(seed)
  worlds = model.worlds(lines)
  uses = lines.filter(line => line.kind == :use)
  var jobs = List<Int>(), expected = List<Text>()
  for use in uses { jobs.push_unique(use.job) }
  judged = uses.sorted_by(use => use.time()).filter_map(use => {
    terms = model.terms(lines, worlds, use)
    if terms.is_empty() { none } else { (use, expected_verdict(terms, use.amount)) }
  })

  for verdict in Verdict.all {
    for job in copy jobs {
      (use, (_, cause)) =
        judged.first_where(((row, (given, _))) => row.job == job and given == verdict) else continue
      expected.push("{verdict.name} J{job} {cause.number}>{use.number}")
      jobs.retain(other => other != job)
    }
  }

  expect assessed(weighed_log_from(lines)) == expected
}

test "each chain holds at the lowest value where its cause counts" (seed: u64) {
  lines = generators.assessed_log(seed)
  worlds = model.worlds(lines)
  for recall in assess(weighed_log_from(lines), Scope {}).recalls {
    Evidence { use, chain, .. } = recall.evidence
    rows = ([chain.origin] + chain.calibrations + [use]).map(id => Int(id))
    origin = lines[rows[0]]
    (_, world) = worlds.first_where(
      ((_, each_world)) => each_world.is_reached(lines[Int(use)], origin)
    ) else panic("the chain's cause reaches its use")
    since = if origin.kind == :drop { none } else { world.last_good_check(rows[0]) }
    expect chain.since.map(id => Int(id)) == since
    for at in 1..rows.size {
      expect lines[rows[at]].relies_on(lines[rows[at - 1]].gauge)
      expect world.casts_doubt(rows[at - 1], lines[rows[at]])
    }
  }
}

test "a scope chooses recall's jobs and table, and changes no job's entry" (seed: u64) {
  log = weighed_log_from(generators.assessed_log(seed))
  scope = Scope {
    gauge: if each(false, true) { log.find_gauge("G0") } else { none },
    since: if each(false, true) { time.Date.of(2026, 1, 3) } else { none },
  }

  (found, whole) = (assess(log, scope), assess(log, Scope {}))
  recalled = recalls.investigate(log, scope)
  expect found.recalls.map(recall => recall.job).sorted()
    == recalled.recalls.map(recall => recall.job).sorted()
  expect found.doubtful_periods == recalled.doubtful_periods
  expect found.figures == whole.figures
  expect found.recalls
    == whole.recalls.filter(recall => found.recalls.any(other => other.job == recall.job))
}

// This test doesn't use the model's rules, so it can catch a mistake that they share.
test "with no errors, or with no margins, every job has the verdict that recall gives" (seed: u64) {
  var lines = generators.assessed_log(seed)
  blanked = each(Kind.failure, :use)
  for edit line in lines {
    if line.kind == blanked { line.amount = none }
  }

  log = weighed_log_from(lines)
  expect verdicts_by_job(log, assess(log, Scope {}))
    == verdicts_by_job(log, recalls.investigate(log, Scope {}))
}

// This test doesn't use the model's rules, so it can catch a mistake that they share.
test "a larger error, a smaller margin or a blank cell makes no verdict milder" (seed: u64) {
  var lines = generators.assessed_log(seed)
  log = weighed_log_from(lines)
  before = verdicts_by_job(log, assess(log, Scope {}))
  for row, edit line in lines {
    amount = line.amount else continue
    if row % 3 == 0 {
      line.amount = if line.kind == :use { amount / 2 } else { amount + 2 }
    }

    if row % 7 == 0 { line.amount = none }
  }

  worse = weighed_log_from(lines)
  after = verdicts_by_job(worse, assess(worse, Scope {}))
  expect samples.is_no_milder(before, after)
}

// This test doesn't use the model's rules, so it can catch a mistake that they share.
test "no job is accepted on a failed gauge that was adjusted, and not checked again" (seed: u64) {
  var lines = generators.assessed_log(seed).sorted_by(line => line.time())
  last = Line {
    day: 25,
    hour: none,
    gauge: 0,
    kind: :failure,
    range: (-4, 2),
    references: [],
    job: 0,
  }

  lines.push(Line { ..last, amount: 1 })
  lines.push(Line { ..last, day: each(25, 26), kind: :adjust, range: each((0, 2), (-4, 2)) })

  // The doubt comes down a chain of any length.
  length = each(0..=2)
  for gauge in 1..=length {
    lines.push(Line { ..last, day: 26, gauge, kind: :pass, references: [gauge - 1] })
  }

  lines.push(Line { ..last, day: 26, gauge: length, kind: :use, job: 99, amount: 1000 })
  expect assessed(weighed_log_from(lines)).any(summary => summary.starts_with("recall J99 "))
}

// Each pin has its own size, which makes it quicker to judge most of the other gauges alone.
const pins: List<Text> = List.filled_by(60, pin => "2026-02-01,PIN{pin},pass,-0.{pin + 10} mm,,,,")

// This test doesn't use the model's rules, so it can catch a mistake that they share.
test "a set of pins in the same log changes nothing for the other gauges" (seed: u64) {
  rows = generators.assessed_log(seed).map(line => line.weighed_row())
  (plain, mixed) = (weighed_log_of(rows.join("\n")), weighed_log_of((rows + pins).join("\n")))
  expect assess(mixed, Scope {}) == assess(plain, Scope {})
  expect recalls.investigate(mixed, Scope {}) == recalls.investigate(plain, Scope {})
  expect periods.all_periods(mixed).filter(item => Int(item.period.gauge) < plain.gauges.size)
    == periods.all_periods(plain)
}

test "a set of pins makes a gauge with a few rows be judged alone" {
  log = weighed_log_of("2026-01-01,A,pass,-2..1 mm,B,,,\n".repeat(3) + pins.join("\n"))
  expect groups_of(log).any(group => group.judged.size == 1 and group.lineage.size == 2)
}
