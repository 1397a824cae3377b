// Following only some causes, with --from and --since.
import server/scenarios { CommandResult, run_command }
import ../generators
import ../line { Line }
import ../model
import ../samples { header, weighed_header, weighed_text_of }
import ./tool { assess, csv_of, csv_row, lab, with_tool }

test "--from and --since choose the causes to follow, and the report says so" with scenarios {
  with_tool(() => {
    expect run_command("recall lab.csv --from cal-2").stdout
      .ends_with("0 to recall and 1 to review.\nOnly doubt that began with CAL-2 was followed.\n")
    expect run_command("recall lab.csv --since 2026-06-01").stdout.ends_with(
      "2 to recall and 0 to review.\nOnly causes from 2026-06-01 onward were followed.\n"
    )
    expect run_command("recall lab.csv --since 2026-06-02").stdout.starts_with("Of 6 jobs, 0 to")
    expect run_command("recall lab.csv --from X")
      == CommandResult { exit_code: 2, stderr: "lastgood: the log has no gauge named X\n" }
    expect run_command("recall lab.csv --from BLOCKS --from CAL-2").exit_code == 2
  })
}

test "assess --from chooses the jobs, and weighs them against every cause" with scenarios {
  rows = """
    2026-01-05,A,pass,0..100 mm,,,,
    2026-02-10,B,pass,0..100 mm,A,,,
    2026-03-02,B,use,60 mm,,J1,,0.004 mm
    2026-03-03,A,use,60 mm,,J2,,0.004 mm
    2026-06-01,A,fail,0..100 mm,,,0.003 mm,
    2026-07-01,B,fail,0..100 mm,,,0.002 mm,
    """
  stdout = """
    GAUGES IN DOUBT
    gauge  range      from            until       standing  why
    B      0..100 mm  before the log  still open  recall    failed its check (line 7)

    RECALL J1
      line 2  2026-01-05  A had its last good check, 0..100 mm
      line 6  2026-06-01  A failed its check, 0..100 mm
      line 3  2026-02-10  B was checked against A, 0..100 mm
      line 4  2026-03-02  B was used on the job, 60 mm
      in doubt: 60 mm with B on 2026-03-02 (line 4): error 0.003 mm (line 6) + 0.002 mm (line 7), margin 0.004 mm

    Of 2 jobs, 1 to recall, 0 to review and 0 to accept.
    Only doubt that began with B was followed.
    Each job was weighed against every cause in the log.

    """
  with_tool(() => { expect assess(rows, " --from B") == CommandResult { stdout } })
}

test "assess --since alone says that every cause was weighed" with scenarios {
  with_tool(() => {
    expect assess("", " --since 2026-01-01").stdout == """
      Of 0 jobs, 0 to recall, 0 to review and 0 to accept.
      Only causes from 2026-01-01 onward were followed.
      Each job was weighed against every cause in the log.

      """
  })
}

const spoiled_line = "The exception is doubt that a spoiled pass no longer stops.\n"

test "--from and --since follow a failure that goes back past a spoiled pass" with scenarios {
  input = """
    {header}2025-01-05,A,pass,0..25 mm,,
    2025-01-05,R,pass,0..25 mm,,
    2025-06-01,A,use,10 mm,,J1
    2026-02-01,A,pass,0..25 mm,R,
    2026-03-01,A,fail,0..25 mm,,
    2026-06-01,R,fail,0..25 mm,,
    """
  report = """
    GAUGES IN DOUBT
    gauge  range     from             until            standing  why
    A      0..25 mm  2025-01-05 pass  2026-02-01 pass  recall    failed its check (line 6)
    A      0..25 mm  2026-02-01 pass  2026-03-01 fail  recall    calibrated against R (line 5)
    A      0..25 mm  2026-03-01 fail  still open       recall    failed its check (line 6)
    R      0..25 mm  2025-01-05 pass  still open       recall    failed its check (line 7)

    RECALL J1
      line 2  2025-01-05  A had its last good check, 0..25 mm
      line 6  2026-03-01  A failed its check, 0..25 mm
      line 4  2025-06-01  A was used on the job, 10 mm
      in doubt: 10 mm with A on 2025-06-01 (line 4)

    Of 1 job, 1 to recall and 0 to review.

    """
  from = "Only doubt that began with R was followed.\n"
  since = "Only causes from 2026-06-01 onward were followed.\n"
  (options, only) = each(
    ("--from R", from),
    ("--since 2026-06-01", since),
    ("--from R --since 2026-06-01", "{from}{since}"),
  )
  with_tool(() => {
    expect run_command("recall - {options}", input: input)
      == CommandResult { stdout: "{report}{only}{spoiled_line}" }
  })
}

test "a cause that's added can spoil another pass, and so add a drop" with scenarios {
  input = """
    {header}2025-01-05,A,pass,0..25 mm,,
    2025-01-05,B,pass,0..25 mm,,
    2025-01-10,B,use,10 mm,,J0
    2025-01-20,B,fail,0..25 mm,,
    2025-01-25,B,pass,0..25 mm,,
    2025-02-01,B,drop,,,
    2025-02-10,B,use,10 mm,,J1
    2025-03-01,B,pass,0..25 mm,A,
    2026-01-05,R,pass,0..25 mm,,
    2026-02-01,A,pass,0..25 mm,R,
    2026-03-01,A,fail,0..25 mm,,
    2026-06-01,R,fail,0..25 mm,,
    2026-06-02,C,fail,0..25 mm,,
    2026-06-10,C,overturn,0..25 mm,,
    """
  stdout = """
    GAUGES IN DOUBT
    gauge  range     from             until            standing  why
    A      0..25 mm  2025-01-05 pass  2026-02-01 pass  recall    failed its check (line 12)
    A      0..25 mm  2026-02-01 pass  2026-03-01 fail  recall    calibrated against R (line 11)
    A      0..25 mm  2026-03-01 fail  still open       recall    failed its check (line 12)
    B      0..25 mm  2025-02-01 drop  2025-03-01 pass  review    was dropped (line 7)
    B      0..25 mm  2025-03-01 pass  still open       recall    calibrated against A (line 9)
    R      0..25 mm  2026-01-05 pass  still open       recall    failed its check (line 13)

    REVIEW J1
      line 7  2025-02-01  B was dropped
      line 8  2025-02-10  B was used on the job, 10 mm
      in doubt: 10 mm with B on 2025-02-10 (line 8)

    Of 2 jobs, 0 to recall and 1 to review.
    Only causes from 2026-06-01 onward were followed.
    {spoiled_line}The failure of C on line 14 was overturned by line 15.

    """
  with_tool(() => {
    expect run_command("recall - --since 2026-06-01", input: input) == CommandResult { stdout }
  })
}

test "assess follows a failure that comes after a spoiled pass, but not one before" with scenarios {
  rows = """
    2026-01-05,R,pass,0..25 mm,,,,
    2026-01-05,A,pass,0..25 mm,,,,
    2026-01-05,B,pass,0..25 mm,,,,
    2026-01-10,A,use,10 mm,,J1,,0.01 mm
    2026-01-10,B,use,10 mm,,J2,,0.01 mm
    2026-01-20,B,fail,0..25 mm,,,0.002 mm,
    2026-02-01,B,pass,0..25 mm,R,,,
    2026-02-01,A,pass,0..25 mm,R,,,
    2026-03-01,A,fail,0..25 mm,,,0.002 mm,
    2026-06-01,R,fail,0..25 mm,,,0.003 mm,
    """
  expected = csv_of([
    csv_row(
      "J1",
      "accept",
      ["10 mm with A on 2026-01-10 (line 5): error 0.002 mm (line 10), margin 0.01 mm"],
      [
        "2026-01-05: A had its last good check, 0..25 mm (line 3)",
        "2026-03-01: A failed its check, 0..25 mm (line 10)",
        "2026-01-10: A was used on the job, 10 mm (line 5)",
      ],
    ),
  ])
  with_tool(() => {
    expect assess(rows, " --from R --csv") == expected
    expect assess(rows, " --from R").stdout.ends_with(
      "was followed.\n{spoiled_line}Each job was weighed against every cause in the log.\n"
    )
  })
}

test "--since doesn't follow an older drop that a chosen adjustment keeps uncleared"
    with scenarios {
  input = """
    {header}2026-01-05,A,pass,0..25 mm,,
    2026-01-20,A,use,10 mm,,J1
    2026-02-01,A,drop,,,
    2026-03-01,A,adjust,,,
    2026-03-10,A,use,10 mm,,J2
    2026-04-01,A,pass,0..25 mm,,
    """
  stdout = """
    GAUGES IN DOUBT
    gauge  range     from             until              standing  why
    A      0..25 mm  2026-01-05 pass  2026-03-01 adjust  review    was adjusted with no check first (line 5)

    REVIEW J1
      line 2  2026-01-05  A had its last good check, 0..25 mm
      line 5  2026-03-01  A was adjusted with no check first
      line 3  2026-01-20  A was used on the job, 10 mm
      in doubt: 10 mm with A on 2026-01-20 (line 3)

    Of 2 jobs, 0 to recall and 1 to review.
    Only causes from 2026-03-01 onward were followed.

    """
  with_tool(() => {
    expect run_command("recall - --since 2026-03-01", input: input) == CommandResult { stdout }
  })
}

test "the lines that end a report come in a fixed order" with scenarios {
  input = """
    {weighed_header}2025-01-05,A,pass,0..25 mm,,,,
    2025-01-05,R,pass,0..25 mm,,,,
    2025-06-01,A,use,10 mm,,J1,,0.005 mm
    2026-02-01,A,pass,0..25 mm,R,,,
    2026-03-01,A,fail,0..25 mm,,,0.002 mm,
    2026-06-01,R,fail,0..25 mm,,,0.004 mm,
    2026-06-02,B,fail,0..25 mm,,,0.004 mm,
    2026-06-10,B,overturn,0..25 mm,,,,
    """
  stdout = """
    GAUGES IN DOUBT
    gauge  range     from             until            standing  why
    A      0..25 mm  2025-01-05 pass  2026-02-01 pass  recall    failed its check (line 6)
    A      0..25 mm  2026-02-01 pass  2026-03-01 fail  recall    calibrated against R (line 5)
    A      0..25 mm  2026-03-01 fail  still open       recall    failed its check (line 6)
    R      0..25 mm  2025-01-05 pass  still open       recall    failed its check (line 7)

    ACCEPT J1
      line 2  2025-01-05  A had its last good check, 0..25 mm
      line 6  2026-03-01  A failed its check, 0..25 mm
      line 4  2025-06-01  A was used on the job, 10 mm
      in doubt: 10 mm with A on 2025-06-01 (line 4): error 0.002 mm (line 6), margin 0.005 mm

    Of 1 job, 0 to recall, 0 to review and 1 to accept.
    Only doubt that began with R was followed.
    Only causes from 2026-06-01 onward were followed.
    The exception is doubt that a spoiled pass no longer stops.
    Each job was weighed against every cause in the log.
    The failure of B on line 8 was overturned by line 9.

    """
  with_tool(() => {
    expect run_command("assess - --from R --since 2026-06-01", input: input)
      == CommandResult { stdout }
  })
}

table Choice | options: Str                   | gauge: Int? | first_day: Int {
  one_gauge  | "--from G0"                    | 0           | 1
  recent     | "--since 2026-01-12"           | none        | 12
  both       | "--from G1 --since 2026-01-05" | 1           | 5
}

fn Choice.has(self, line: Line) -> Bool {
  line.day >= @first_day and (@gauge is none or @gauge == line.gauge)
}

// Returns the report, for a log that names every gauge that can be chosen.
fn report_on(lines: [Line], command: Str, options: Str = "") -> Text {
  names = "\n2026-01-31,G0,pass,9 mm,,,,\n2026-01-31,G1,pass,9 mm,,,,"
  result = run_command("{command} - {options}", input: weighed_text_of(lines) + names)
  expect result.exit_code == 0
  result.stdout
}

fn jobs_in(report: Str) -> Set<Text> {
  Set.of(report.lines().filter_map(line => {
    (word, job) = line.cut(' ')
    if word is "RECALL" | "REVIEW" | "ACCEPT" { "{job else ""}" } else { none }
  }))
}

// This test doesn't use the model's rules, so it can catch a mistake that they share.
test "a narrowed list has each job that its failures and drops bring" (seed: u64) with scenarios {
  lines = generators.calibrated_log(seed)
  with_tool(() => {
    listed = jobs_in(report_on(lines, "recall"))
    for choice in Choice.all {
      all_well = lines.filter(line => not (choice.has(line) and line.kind == :drop)).map(line => {
        if choice.has(line) and line.kind == :failure { Line { ..line, kind: :pass } } else { line }
      })

      brought = listed.difference(jobs_in(report_on(all_well, "recall")))
      for command in ["recall", "assess"] {
        narrowed = jobs_in(report_on(lines, command, choice.options))
        expect narrowed.has_all(brought) and listed.has_all(narrowed)
      }
    }
  })
}

test "a narrowed list follows the causes that the model does" (seed: u64) with scenarios {
  lines = if seed % 3 == 0 { generators.weighed_log(seed) } else { generators.calibrated_log(seed) }
  worlds = model.worlds(lines)
  with_tool(() => {
    for choice in Choice.all {
      added = model.added_causes(worlds, cause => choice.has(cause))
      doubted = lines.filter(
        use => use.kind == :use and worlds.any(((value, world)) => {
          use.covers(value) and world.doubts(use, cause => choice.has(cause) or added.has(cause))
        })
      )

      report = report_on(lines, "recall", choice.options)
      expect jobs_in(report) == Set.of(doubted.map(use => "J{use.job}"))
      expect report.ends_with(spoiled_line) == not added.is_empty()
    }
  })
}
