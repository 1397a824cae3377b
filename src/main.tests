// These tests run the real main on a simulated machine.
import csv
import time
import server/scenarios { CommandResult, move_clock, run_command, start_command, write_file }
import ./generators
import ./line { Line, gauge_count }
import ./model
import ./samples { header, text_of, weighed_header, weighed_text_of }

const lab: Str = embed "../examples/lab.csv"
const lab_periods: Str = embed "../test/expected/periods.txt"
const lab_recall: Str = embed "../test/expected/recall.txt"

fn with_tool(scene: fn()) {
  scenarios.run(main, autostart: false, files: [("lab.csv", lab)], scene)
}

test "periods lists the example's service periods, from a file or standard input" with scenarios {
  with_tool(() => {
    expect run_command("periods lab.csv") == CommandResult { stdout: lab_periods }
    expect run_command("periods -", input: lab) == CommandResult { stdout: lab_periods }
  })
}

test "recall lists the example's gauges and jobs" with scenarios {
  with_tool(() => {
    expect run_command("recall lab.csv") == CommandResult { stdout: lab_recall }
  })
}

test "recall says so when nothing is in doubt" with scenarios {
  with_tool(() => {
    input = "{header}2026-01-01,A,pass,1 V,,\n2026-01-02,A,use,1 V,,J1\n"
    expect run_command("recall -", input: input)
      == CommandResult { stdout: "Of 1 job, 0 to recall and 0 to review.\n" }
  })
}

test "a chain names an adjustment wherever one is part of it" with scenarios {
  input = """
    {header}2026-01-01,A,pass,0..9 V,,
    2026-01-01,A,adjust,,,
    2026-02-01 09:30,B,adjust,1..5 V,A,
    2026-03-01,B,use,5 V,,J1
    2026-04-01,A,adjust,,,
    """
  chain = """
    REVIEW J1
      line 3  2026-01-01        A was last adjusted after a check
      line 6  2026-04-01        A was adjusted with no check first
      line 4  2026-02-01 09:30  B was adjusted against A, 1..5 V
      line 5  2026-03-01        B was used on the job, 5 V
    """
  with_tool(() => {
    expect run_command("recall -", input: input).stdout.contains(chain)
  })
}

test "a chain doesn't call an adjustment the last when a blind one followed" with scenarios {
  input = """
    {header}2026-01-01,A,pass,1 V,,
    2026-01-01,A,adjust,,,
    2026-01-02,A,use,1 V,,J1
    2026-01-03,A,adjust,,,
    2026-01-04,A,fail,1 V,,
    """
  with_tool(() => {
    expect run_command("recall -", input: input).stdout
      .contains("RECALL J1\n  line 3  2026-01-01  A was last adjusted after a check\n")
  })
}

test "--from and --since choose the causes to follow, and the report says so" with scenarios {
  with_tool(() => {
    expect run_command("recall lab.csv --from cal-2").stdout
      .ends_with("0 to recall and 1 to review.\nOnly doubt that began with CAL-2 was followed.\n")
    expect run_command("recall lab.csv --since 2026-06-01").stdout.ends_with(
      "2 to recall and 0 to review.\nOnly causes from 2026-06-01 onward were followed.\n"
    )
    expect run_command("recall lab.csv --since 2026-06-02").stdout.starts_with("Of 6 jobs, 0 to")
    expect run_command("recall lab.csv --from X")
      == CommandResult { exit_code: 2, stderr: "lastgood: the log has no gauge named X\n" }
    expect run_command("recall lab.csv --from BLOCKS --from CAL-2").exit_code == 2
  })
}

test "--csv gives each job one row, and disarms a formula" with scenarios {
  input = "{header}2026-01-01,A,fail,0..9 V,,\n2026-01-02,A,use,5..20 V,,=1+1\n"
  with_tool(() => {
    result = run_command("recall - --csv", input: input)
    expect csv.rows(result.stdout, ',') == [
      ["job", "verdict", "in doubt", "evidence"],
      [
        "'=1+1",
        "recall",
        "5..9 V with A on 2026-01-02 (line 3)",
        "2026-01-01: A failed its check, 0..9 V (line 2); "
          + "2026-01-02: A was used on the job, 5..20 V (line 3)",
      ],
    ]
  })
}

test "a log that's wrong gives 1, and no report" with scenarios {
  with_tool(() => {
    expect run_command("periods -", input: "{header}2026-01-01,A,fail,,,\n")
      == CommandResult { exit_code: 1, stderr: "lastgood: line 2: the range is missing\n" }
    write_file("latin.csv", [u8(0xb5), 'm'])
    expect run_command("periods latin.csv")
      == CommandResult { exit_code: 1, stderr: "lastgood: the log isn't UTF-8 text\n" }
  })
}

test "a missing file or command gives 2" with scenarios {
  with_tool(() => {
    expect run_command("periods x")
      == CommandResult { exit_code: 2, stderr: "lastgood: \"x\": no such file or folder\n" }
    expect run_command("").exit_code == 2
  })
}

test "a gauge that's never checked gets a warning" with scenarios {
  with_tool(() => {
    result = run_command("periods -", input: "{lab}2026-07-01,MIC7,use,60 mm,,J-106,\n")
    expect result.exit_code == 0
    expect result.stderr
      == "lastgood: warning: line 19: the log has no check of MIC7; is it misspelled?\n"
  })
}

test "a dropped gauge with no range on record is in doubt over all of it" with scenarios {
  with_tool(() => {
    expect run_command("recall -", input: "{header}2026-01-01,A,drop,,,\n").stdout
      .contains("A      its whole range  2026-01-01 drop  still open  review")
  })
}

test "a reader that goes away ends the tool with 141" with scenarios {
  with_tool(() => {
    process = start_command("periods lab.csv")
    process.close_output()
    expect process.wait_for_exit(1m) == 141
  })
}

fn recall_csv(rows: Str) -> CommandResult { run_command("recall - --csv", input: header + rows) }

test "a pass that's logged minutes before a failure doesn't clear earlier work" with scenarios {
  rows = """
    2026-01-05,A,pass,0..100 mm,,
    2026-02-01,A,use,90 mm,,J1
    2026-02-02,A,use,40 mm,,J2
    2026-06-01 10:00,A,pass,0..100 mm,,
    2026-06-01 10:05,A,fail,80..100 mm,,
    """
  expected = csv_row(
    "J1",
    "recall",
    ["90 mm with A on 2026-02-01 (line 3)"],
    [
      "2026-01-05: A had its last good check, 0..100 mm (line 2)",
      "2026-06-01 10:05: A failed its check, 80..100 mm (line 6)",
      "2026-02-01: A was used on the job, 90 mm (line 3)",
    ],
  )
  with_tool(() => { expect recall_csv(rows) == csv_of([expected]) })
}

test "a pass that's logged minutes after a failure doesn't clear later work" with scenarios {
  rows = """
    2026-01-05,A,pass,0..100 mm,,
    2026-06-01 10:00,A,fail,80..100 mm,,
    2026-06-01 10:05,A,pass,0..100 mm,,
    2026-06-10,A,use,90 mm,,J1
    """
  expected = csv_row(
    "J1",
    "recall",
    ["90 mm with A on 2026-06-10 (line 5)"],
    [
      "2026-01-05: A had its last good check, 0..100 mm (line 2)",
      "2026-06-01 10:00: A failed its check, 80..100 mm (line 3)",
      "2026-06-10: A was used on the job, 90 mm (line 5)",
    ],
  )
  with_tool(() => { expect recall_csv(rows) == csv_of([expected]) })
}

test "a morning check stays good if timed work comes before the failure" with scenarios {
  rows = """
    2026-01-05,A,pass,0..100 mm,,
    2026-02-01,A,use,90 mm,,J1
    2026-06-01 08:00,A,pass,0..100 mm,,
    2026-06-01 12:00,A,use,20 mm,,J2
    2026-06-01 17:00,A,fail,0..100 mm,,
    """
  in_doubt = "20 mm with A on 2026-06-01 12:00 (line 5)"
  expected = csv_row(
    "J2",
    "recall",
    [in_doubt],
    [
      "2026-06-01 08:00: A had its last good check, 0..100 mm (line 4)",
      "2026-06-01 17:00: A failed its check, 0..100 mm (line 6)",
      "2026-06-01 12:00: A was used on the job, 20 mm (line 5)",
    ],
  )
  with_tool(() => { expect recall_csv(rows) == csv_of([expected]) })
}

test "a pass after a failure is good if the gauge was adjusted in between" with scenarios {
  rows = """
    2026-01-05,A,pass,0..100 mm,,
    2026-02-01,A,use,90 mm,,J1
    2026-06-01 10:00,A,fail,80..100 mm,,
    2026-06-01 10:20,A,adjust,,,
    2026-06-01 10:40,A,pass,0..100 mm,,
    2026-06-10,A,use,90 mm,,J2
    """
  expected = csv_row(
    "J1",
    "recall",
    ["90 mm with A on 2026-02-01 (line 3)"],
    [
      "2026-01-05: A had its last good check, 0..100 mm (line 2)",
      "2026-06-01 10:00: A failed its check, 80..100 mm (line 4)",
      "2026-02-01: A was used on the job, 90 mm (line 3)",
    ],
  )
  with_tool(() => { expect recall_csv(rows) == csv_of([expected]) })
}

test "a job with no time is listed if it may lie between a check and an adjustment" with scenarios {
  rows = """
    2026-01-05,A,pass,0..100 mm,,
    2026-05-31,A,use,90 mm,,J1
    2026-06-01 08:00,A,pass,0..100 mm,,
    2026-06-01,A,use,90 mm,,J2
    2026-06-01 16:00,A,adjust,0..100 mm,,
    """
  expected = csv_row(
    "J2",
    "review",
    ["90 mm with A on 2026-06-01 (line 5)"],
    [
      "2026-06-01 08:00: A had its last good check, 0..100 mm (line 4)",
      "2026-06-01 16:00: A was adjusted with no check first, 0..100 mm (line 6)",
      "2026-06-01: A was used on the job, 90 mm (line 5)",
    ],
  )
  with_tool(() => { expect recall_csv(rows) == csv_of([expected]) })
}

test "a name that's misspelled in a failed check gets a warning" with scenarios {
  input = """
    {header}2026-01-05,MIC-7,pass,0..25 mm,,
    2026-02-01,MIC-7,use,10 mm,,J1
    2026-06-01,MIC7,fail,0..25 mm,,
    """
  stdout = """
    GAUGES IN DOUBT
    gauge  range     from            until       standing  why
    MIC7   0..25 mm  before the log  still open  recall    failed its check (line 4)

    Of 1 job, 0 to recall and 0 to review.

    """
  stderr =
    "lastgood: warning: line 4: MIC7 is in doubt, but nothing relies on it; is it misspelled?\n"
  with_tool(() => {
    expect run_command("recall -", input: input) == CommandResult { stdout, stderr }
  })
}

test "a name that's misspelled in a pass against a failed gauge gets a warning" with scenarios {
  input = """
    {header}2026-01-05,BLOCKS,pass,0..100 mm,,
    2026-01-06,MIC-7,pass,0..25 mm,,
    2026-02-10,MIC-07,pass,0..25 mm,BLOCKS,
    2026-03-01,MIC-7,use,10 mm,,J1
    2026-06-01,BLOCKS,fail,0..100 mm,,
    """
  stderr =
    "lastgood: warning: line 4: MIC-07 is in doubt, but nothing relies on it; is it misspelled?\n"
  with_tool(() => {
    expect run_command("recall - --csv", input: input)
      == CommandResult { stdout: "job,verdict,in doubt,evidence\n", stderr }
  })
}

fn warnings_in(result: CommandResult) -> List<Text> {
  result.stderr.lines().filter(line => line.contains("warning")).map(line => "{line}").sorted()
}

// Returns the warnings that the model calls for, when the options choose these causes.
fn expected_warnings(lines: [Line], is_chosen: fn(Line) -> Bool) -> List<Text> {
  worlds = model.worlds(lines)
  added = model.added_causes(worlds, is_chosen)
  var warnings = List<Text>()
  for gauge in 0..gauge_count {
    first =
      lines.find_where(line => line.gauge == gauge or line.references.has(gauge)) else continue
    is_in_doubt = worlds.any(((value, world)) => {
      model.is_on_scale(lines, gauge, value)
        and world
          .spans(gauge, cause => is_chosen(cause) or added.has(cause))
          .any(span => span.standing is "recall" | "review")
    })

    start = "lastgood: warning: line {first + 2}:"
    if is_in_doubt and not lines.any(line => line.relies_on(gauge)) {
      warnings.push("{start} G{gauge} is in doubt, but nothing relies on it; is it misspelled?")
    } else if not lines.any(line => line.gauge == gauge and line.kind is :pass | :failure) {
      warnings.push("{start} the log has no check of G{gauge}; is it misspelled?")
    }
  }

  warnings.sorted()
}

test "each gauge in doubt that nothing relies on gets one warning" (seed: u64) with scenarios {
  // In a short log, many gauges have no work.
  lines = generators.random_log(seed).first_items(8).sorted_by(line => line.time())
  first = lines.first() else return
  with_tool(() => {
    for options in ["", " --csv", " --from G{first.gauge}", " --since 2026-01-02", " --from X"] {
      result = run_command("recall -{options}", input: text_of(lines))
      expected = expected_warnings(lines, cause => {
        if options.contains("--from") { return options.ends_with("G{cause.gauge}") }
        not options.contains("--since") or cause.day >= 2
      })

      expect result.exit_code == if options == " --from X" { 2 } else { 0 }
      expect warnings_in(result) == expected
    }

    expect warnings_in(run_command("periods -", input: text_of(lines)))
      == expected_warnings(lines, _ => false)
  })
}

test "a pass that's dated in the future is refused, and doesn't clear a drop" with scenarios {
  input = """
    {header}2026-01-05,A,pass,0..100 mm,,
    2026-02-01,A,drop,,,
    2026-03-01,A,use,90 mm,,J1
    2206-04-01,A,pass,0..100 mm,,
    """
  stderr = "lastgood: line 5: 2206-04-01 is later than tomorrow, by this machine's clock in UTC\n"
  with_tool(() => {
    expect run_command("recall -", input: input) == CommandResult { exit_code: 1, stderr }
  })
}

fn set_clock(utc: Str) {
  move_clock((time.parse(utc) else panic("the test's time is valid")) - Clock.now())
}

test "any row is refused exactly when it's dated later than tomorrow" with scenarios {
  now = each("2027-12-31T00:00:00Z", "2027-12-31T23:59:00Z")
  command = each("recall -", "recall - --csv --from A --since 2026-01-01", "periods -")
  row = each("pass,1 V,,", "fail,1 V,,", "adjust,,,", "drop,,,", "use,1 V,,J1")
  with_tool(() => {
    set_clock(now)
    for date in ["2028-01-01", "2028-01-01 23:59", "2028-01-02", "2028-01-02 00:00", "9999-12-31"] {
      input = "{header}2026-01-01,A,pass,1 V,,\n{date},B,{row}\n2026-01-02,B,pass,1 V,,"
      result = run_command(command, input: input)
      if date.starts_with("2028-01-01") {
        expect result.exit_code == 0
      } else {
        stderr = "lastgood: line 3: {date} is later than tomorrow, by this machine's clock in UTC\n"
        expect result == CommandResult { exit_code: 1, stderr }
      }
    }
  })
}

test "the day of a run decides only whether the log is refused" (seed: u64) with scenarios {
  lines = generators.random_log(seed)
  last_day = lines.map(line => line.day).max() else return
  command = each("recall -", "recall - --csv", "periods -")
  with_tool(() => {
    set_clock("2099-01-01T00:00:00Z")
    long_after = run_command(command, input: text_of(lines))
    expect long_after.exit_code == 0

    set_clock("2026-01-{last_day.zero_pad(2)}T12:00:00Z")
    for _ in ["the last row's day", "the day before"] {
      expect run_command(command, input: text_of(lines)) == long_after
      move_clock(-24h)
    }

    too_soon = run_command(command, input: text_of(lines))
    expect too_soon.exit_code == 1 and too_soon.stdout.is_empty()
  })
}

fn assess(rows: Str, options: Str = "") -> CommandResult {
  run_command("assess -{options}", input: weighed_header + rows)
}

// Returns a job's row in a CSV report.
fn csv_row(job: Str, verdict: Str, uses_in_doubt: [Str], evidence: [Str]) -> Text {
  "\"{job}\",\"{verdict}\",\"{uses_in_doubt.join("; ")}\",\"{evidence.join("; ")}\"\n"
}

// Returns the result of a run that prints these rows as CSV, with no warning.
fn csv_of(jobs: [Text]) -> CommandResult {
  CommandResult { stdout: "job,verdict,in doubt,evidence\n{jobs.join("")}" }
}

test "assess accepts a job whose margin bears the error, and lists it last" with scenarios {
  rows = """
    2026-01-05,BLOCKS,pass,0..100 mm,,,,
    2026-02-10,MIC-7,pass,0..75 mm,BLOCKS,,,
    2026-03-02,MIC-7,use,60 mm,,J1,,0.050 mm
    2026-03-03,MIC-7,use,40..60 mm,,J2,,0.001 mm
    2026-03-04,MIC-7,use,70 mm,,J3,,
    2026-03-05,MIC-7,use,10 mm,,J4,,0 mm
    2026-03-06,MIC-7,use,55 mm,,J5,,0.002 mm
    2026-06-01,BLOCKS,fail,50..100 mm,,,-0.002 mm,
    """
  stdout = """
    GAUGES IN DOUBT
    gauge   range       from             until       standing  why
    BLOCKS  50..100 mm  2026-01-05 pass  still open  recall    failed its check (line 9)
    MIC-7   50..75 mm   2026-02-10 pass  still open  recall    calibrated against BLOCKS (line 3)

    RECALL J2
      line 2  2026-01-05  BLOCKS had its last good check, 0..100 mm
      line 9  2026-06-01  BLOCKS failed its check, 50..100 mm
      line 3  2026-02-10  MIC-7 was checked against BLOCKS, 0..75 mm
      line 5  2026-03-03  MIC-7 was used on the job, 40..60 mm
      in doubt: 50..60 mm with MIC-7 on 2026-03-03 (line 5): error 0.002 mm (line 9), margin 0.001 mm

    RECALL J3
      line 2  2026-01-05  BLOCKS had its last good check, 0..100 mm
      line 9  2026-06-01  BLOCKS failed its check, 50..100 mm
      line 3  2026-02-10  MIC-7 was checked against BLOCKS, 0..75 mm
      line 6  2026-03-04  MIC-7 was used on the job, 70 mm
      in doubt: 70 mm with MIC-7 on 2026-03-04 (line 6): error 0.002 mm (line 9), no margin

    ACCEPT J1
      line 2  2026-01-05  BLOCKS had its last good check, 0..100 mm
      line 9  2026-06-01  BLOCKS failed its check, 50..100 mm
      line 3  2026-02-10  MIC-7 was checked against BLOCKS, 0..75 mm
      line 4  2026-03-02  MIC-7 was used on the job, 60 mm
      in doubt: 60 mm with MIC-7 on 2026-03-02 (line 4): error 0.002 mm (line 9), margin 0.05 mm

    ACCEPT J5
      line 2  2026-01-05  BLOCKS had its last good check, 0..100 mm
      line 9  2026-06-01  BLOCKS failed its check, 50..100 mm
      line 3  2026-02-10  MIC-7 was checked against BLOCKS, 0..75 mm
      line 8  2026-03-06  MIC-7 was used on the job, 55 mm
      in doubt: 55 mm with MIC-7 on 2026-03-06 (line 8): error 0.002 mm (line 9), margin 0.002 mm

    Of 5 jobs, 2 to recall, 0 to review and 2 to accept.

    """
  with_tool(() => { expect assess(rows) == CommandResult { stdout } })
}

test "assess adds each gauge's largest error, exactly" with scenarios {
  rows = """
    2026-01-05,A,pass,0..100 mm,,,,
    2026-02-10,B,pass,0..100 mm,A,,,
    2026-03-02,B,use,40..60 mm,,J1,,0.3 mm
    2026-03-03,B,use,40..60 mm,,J2,,0.299999999 mm
    2026-03-04,B,use,40 mm,,J3,,0.16 mm
    2026-06-01,A,fail,0..50 mm,,,0.05 mm,
    2026-06-01,A,fail,50..100 mm,,,0.2 mm,
    2026-07-01,B,fail,0..100 mm,,,-0.1 mm,
    """
  expected = csv_of([
    csv_row(
      "J2",
      "recall",
      [
        "40..60 mm with B on 2026-03-03 (line 5): error 0.2 mm (line 8) + 0.1 mm (line 9), margin 0.299999999 mm",
      ],
      [
        "2026-01-05: A had its last good check, 0..100 mm (line 2)",
        "2026-06-01: A failed its check, 50..100 mm (line 8)",
        "2026-02-10: B was checked against A, 0..100 mm (line 3)",
        "2026-03-03: B was used on the job, 40..60 mm (line 5)",
      ],
    ),
    csv_row(
      "J1",
      "accept",
      [
        "40..60 mm with B on 2026-03-02 (line 4): error 0.2 mm (line 8) + 0.1 mm (line 9), margin 0.3 mm",
      ],
      [
        "2026-01-05: A had its last good check, 0..100 mm (line 2)",
        "2026-06-01: A failed its check, 50..100 mm (line 8)",
        "2026-02-10: B was checked against A, 0..100 mm (line 3)",
        "2026-03-02: B was used on the job, 40..60 mm (line 4)",
      ],
    ),
    csv_row(
      "J3",
      "accept",
      [
        "40 mm with B on 2026-03-04 (line 6): error 0.1 mm (line 9) + 0.05 mm (line 7), margin 0.16 mm",
      ],
      [
        "2026-07-01: B failed its check, 0..100 mm (line 9)",
        "2026-03-04: B was used on the job, 40 mm (line 6)",
      ],
    ),
  ])
  with_tool(() => { expect assess(rows, " --csv") == expected })
}

test "a failure counts once, however many chains lead to the use" with scenarios {
  rows = """
    2026-01-05,A,pass,0..100 mm,,,,
    2026-01-10,B,pass,0..100 mm,A,,,
    2026-01-11,C,pass,0..100 mm,A,,,
    2026-01-12,D,pass,0..100 mm,B;C,,,
    2026-02-01,B,use,20 mm,,J1,,0.01 mm
    2026-02-02,D,use,20 mm,,J1,,0.003 mm
    2026-02-03,B,use,30 mm,,J2,,0.01 mm
    2026-02-04,C,use,30 mm,,J2,,0.002 mm
    2026-06-01,A,fail,0..100 mm,,,0.003 mm,
    """
  expected = csv_of([
    csv_row(
      "J2",
      "recall",
      [
        "30 mm with B on 2026-02-03 (line 8): error 0.003 mm (line 10), margin 0.01 mm",
        "30 mm with C on 2026-02-04 (line 9): error 0.003 mm (line 10), margin 0.002 mm",
      ],
      [
        "2026-01-05: A had its last good check, 0..100 mm (line 2)",
        "2026-06-01: A failed its check, 0..100 mm (line 10)",
        "2026-01-11: C was checked against A, 0..100 mm (line 4)",
        "2026-02-04: C was used on the job, 30 mm (line 9)",
      ],
    ),
    csv_row(
      "J1",
      "accept",
      [
        "20 mm with B on 2026-02-01 (line 6): error 0.003 mm (line 10), margin 0.01 mm",
        "20 mm with D on 2026-02-02 (line 7): error 0.003 mm (line 10), margin 0.003 mm",
      ],
      [
        "2026-01-05: A had its last good check, 0..100 mm (line 2)",
        "2026-06-01: A failed its check, 0..100 mm (line 10)",
        "2026-01-10: B was checked against A, 0..100 mm (line 3)",
        "2026-02-01: B was used on the job, 20 mm (line 6)",
      ],
    ),
  ])
  with_tool(() => { expect assess(rows, " --csv") == expected })
}

test "an unmeasured drop or a blind adjustment keeps a job from being accepted" with scenarios {
  rows = """
    2026-01-05,A,pass,0..100 mm,,,,
    2026-01-05,B,pass,0..100 mm,,,,
    2026-01-05,C,pass,0..100 mm,,,,
    2026-02-01,A,drop,,,,,
    2026-02-01,B,drop,,,,,
    2026-02-10,A,use,50 mm,,J1,,0.01 mm
    2026-02-10,B,use,50 mm,,J2,,5 mm
    2026-02-10,C,use,50 mm,,J3,,0.01 mm
    2026-02-11,C,use,50 mm,,J4,,0.001 mm
    2026-03-01,C,adjust,,,,,
    2026-06-01,A,fail,0..100 mm,,,0.004 mm,
    2026-06-01,C,fail,0..100 mm,,,0.004 mm,
    """
  expected = csv_of([
    csv_row(
      "J4",
      "recall",
      [
        "50 mm with C on 2026-02-11 (line 10): error unknown (line 11) + 0.004 mm (line 13), margin 0.001 mm",
      ],
      [
        "2026-01-05: C had its last good check, 0..100 mm (line 4)",
        "2026-06-01: C failed its check, 0..100 mm (line 13)",
        "2026-02-11: C was used on the job, 50 mm (line 10)",
      ],
    ),
    csv_row(
      "J2",
      "review",
      ["50 mm with B on 2026-02-10 (line 8): error unknown (line 6), margin 5 mm"],
      ["2026-02-01: B was dropped (line 6)", "2026-02-10: B was used on the job, 50 mm (line 8)"],
    ),
    csv_row(
      "J3",
      "review",
      [
        "50 mm with C on 2026-02-10 (line 9): error unknown (line 11) + 0.004 mm (line 13), margin 0.01 mm",
      ],
      [
        "2026-01-05: C had its last good check, 0..100 mm (line 4)",
        "2026-03-01: C was adjusted with no check first (line 11)",
        "2026-02-10: C was used on the job, 50 mm (line 9)",
      ],
    ),
    csv_row(
      "J1",
      "accept",
      ["50 mm with A on 2026-02-10 (line 7): error 0.004 mm (line 12), margin 0.01 mm"],
      [
        "2026-01-05: A had its last good check, 0..100 mm (line 2)",
        "2026-06-01: A failed its check, 0..100 mm (line 12)",
        "2026-02-10: A was used on the job, 50 mm (line 7)",
      ],
    ),
  ])
  with_tool(() => { expect assess(rows, " --csv") == expected })
}

test "an error is unknown if it's blank, or its reference was in doubt" with scenarios {
  rows = """
    2026-01-05,A,pass,0..100 mm,,,,
    2026-01-05,B,pass,0..100 mm,,,,
    2026-01-05,C,pass,0..100 mm,,,,
    2026-02-01,A,use,90 mm,,J1,,5 mm
    2026-02-01,B,use,20 mm,,J2,,5 mm
    2026-02-01,C,use,20 mm,,J3,,5 mm
    2026-03-01,B,fail,0..60 mm,A,,0.001 mm,
    2026-03-01,C,fail,0..40 mm,A,,0.001 mm,
    2026-06-01,A,fail,50..100 mm,,,,
    """
  expected = csv_of([
    csv_row(
      "J1",
      "recall",
      ["90 mm with A on 2026-02-01 (line 5): error unknown (line 10), margin 5 mm"],
      [
        "2026-01-05: A had its last good check, 0..100 mm (line 2)",
        "2026-06-01: A failed its check, 50..100 mm (line 10)",
        "2026-02-01: A was used on the job, 90 mm (line 5)",
      ],
    ),
    csv_row(
      "J2",
      "recall",
      ["20 mm with B on 2026-02-01 (line 6): error unknown (line 8), margin 5 mm"],
      [
        "2026-01-05: B had its last good check, 0..100 mm (line 3)",
        "2026-03-01: B failed its check, 0..60 mm (line 8)",
        "2026-02-01: B was used on the job, 20 mm (line 6)",
      ],
    ),
    csv_row(
      "J3",
      "accept",
      ["20 mm with C on 2026-02-01 (line 7): error 0.001 mm (line 9), margin 5 mm"],
      [
        "2026-01-05: C had its last good check, 0..100 mm (line 4)",
        "2026-03-01: C failed its check, 0..40 mm (line 9)",
        "2026-02-01: C was used on the job, 20 mm (line 7)",
      ],
    ),
  ])
  with_tool(() => { expect assess(rows, " --csv") == expected })
}

test "assess --from chooses the jobs, and weighs them against every cause" with scenarios {
  rows = """
    2026-01-05,A,pass,0..100 mm,,,,
    2026-02-10,B,pass,0..100 mm,A,,,
    2026-03-02,B,use,60 mm,,J1,,0.004 mm
    2026-03-03,A,use,60 mm,,J2,,0.004 mm
    2026-06-01,A,fail,0..100 mm,,,0.003 mm,
    2026-07-01,B,fail,0..100 mm,,,0.002 mm,
    """
  stdout = """
    GAUGES IN DOUBT
    gauge  range      from            until       standing  why
    B      0..100 mm  before the log  still open  recall    failed its check (line 7)

    RECALL J1
      line 2  2026-01-05  A had its last good check, 0..100 mm
      line 6  2026-06-01  A failed its check, 0..100 mm
      line 3  2026-02-10  B was checked against A, 0..100 mm
      line 4  2026-03-02  B was used on the job, 60 mm
      in doubt: 60 mm with B on 2026-03-02 (line 4): error 0.003 mm (line 6) + 0.002 mm (line 7), margin 0.004 mm

    Of 2 jobs, 1 to recall, 0 to review and 0 to accept.
    Only doubt that began with B was followed.
    Each job was weighed against every cause in the log.

    """
  with_tool(() => { expect assess(rows, " --from B") == CommandResult { stdout } })
}

test "only assess refuses a margin in another unit, or a log with no such column" with scenarios {
  rows = """
    2026-01-05,A,pass,0..100 mm,,,,
    2026-02-01,A,use,60 mm,,J1,,5 um
    2026-06-01,A,fail,0..100 mm,,,0.01 mm,
    """
  stderr = "lastgood: line 3: the margin \"5 um\" isn't one value in mm, such as 0.002 mm\n"
  recalled = csv_of([
    csv_row(
      "J1",
      "recall",
      ["60 mm with A on 2026-02-01 (line 3)"],
      [
        "2026-01-05: A had its last good check, 0..100 mm (line 2)",
        "2026-06-01: A failed its check, 0..100 mm (line 4)",
        "2026-02-01: A was used on the job, 60 mm (line 3)",
      ],
    ),
  ])
  with_tool(() => {
    expect assess(rows) == CommandResult { exit_code: 1, stderr }
    expect run_command("recall - --csv", input: weighed_header + rows) == recalled
    expect run_command("periods -", input: weighed_header + rows).exit_code == 0
    expect run_command("assess lab.csv") == CommandResult {
      exit_code: 1,
      stderr: "lastgood: line 1: the header has no column named \"error\"\n",
    }
  })
}

test "assess has recall's warnings, exit codes and closing lines" with scenarios {
  rows = "2026-01-01,A,fail,1 V,,,1 V,\n2026-01-02,B,use,1 V,,J1,,"
  options = each("", " --csv", " --from X", " --from B", " --from a --since 2026-01-01")
  log = each(rows, "{rows}\n9999-01-01,A,drop,,,,,")
  with_tool(() => {
    recalled = run_command("recall -{options}", input: weighed_header + log)
    var stdout = recalled.stdout.replace(" and 0 to review.", ", 0 to review and 0 to accept.")
    if stdout.contains("Only") {
      stdout.add("Each job was weighed against every cause in the log.\n")
    }

    expect assess(log, options) == CommandResult { ..recalled, stdout }
  })
}

test "assess --since alone says that every cause was weighed" with scenarios {
  with_tool(() => {
    expect assess("", " --since 2026-01-01").stdout == """
      Of 0 jobs, 0 to recall, 0 to review and 0 to accept.
      Only causes from 2026-01-01 onward were followed.
      Each job was weighed against every cause in the log.

      """
  })
}

test "an overturned failure recalls nothing, and the report says what was set aside"
    with scenarios {
  input = """
    {header}2026-01-05,BLOCKS,pass,0..100 mm,,
    2026-02-10,MIC-7,pass,0..25 mm,BLOCKS,
    2026-03-02,MIC-7,use,12 mm,,J-1
    2026-03-16,PIN-3,pass,10 mm,MIC-7,
    2026-04-14,PIN-3,use,10 mm,,J-2
    2026-06-01,MIC-7,fail,0..25 mm,BLOCKS,
    2026-06-10,MIC-7,overturn,0..25 mm,,
    """
  stdout = """
    Of 2 jobs, 0 to recall and 0 to review.
    The failure of MIC-7 on line 7 was overturned by line 8.

    """
  with_tool(() => {
    expect run_command("recall -", input: input) == CommandResult { stdout }
  })
}

test "an earlier failure stands, and --from doesn't change the overturned ones that are named"
    with scenarios {
  input = """
    {header}2026-06-10,MIC-7,overturn,0..25 mm,,
    2026-01-05,MIC-7,pass,0..25 mm,,
    2026-01-20,MIC-7,use,12 mm,,J-1
    2026-02-02,MIC-7,fail,0..25 mm,,
    2026-02-09,MIC-7,pass,0..25 mm,,
    2026-03-02,MIC-7,use,12 mm,,J-2
    2026-06-01,MIC-7,fail,10..25 mm,,
    2026-01-05,CAL-2,pass,0..150 mm,,
    2026-03-03,CAL-2,use,80 mm,,J-3
    2026-04-01 09:00,CAL-2,fail,0..150 mm,,
    2026-04-01 16:00,CAL-2,overturn,0..150 mm,,
    """
  stdout = """
    GAUGES IN DOUBT
    gauge  range     from             until            standing  why
    MIC-7  0..25 mm  2026-01-05 pass  2026-02-09 pass  recall    failed its check (line 5)

    RECALL J-1
      line 3  2026-01-05  MIC-7 had its last good check, 0..25 mm
      line 5  2026-02-02  MIC-7 failed its check, 0..25 mm
      line 4  2026-01-20  MIC-7 was used on the job, 12 mm
      in doubt: 12 mm with MIC-7 on 2026-01-20 (line 4)

    Of 3 jobs, 1 to recall and 0 to review.
    Only doubt that began with MIC-7 was followed.
    The failure of MIC-7 on line 8 was overturned by line 2.
    The failure of CAL-2 on line 11 was overturned by line 12.

    """
  with_tool(() => {
    expect run_command("recall - --from MIC-7", input: input) == CommandResult { stdout }
  })
}

test "a failure that reaches beyond the overturn's range stands" with scenarios {
  input = """
    {header}2026-01-05,CAL-2,pass,0..150 mm,,
    2026-03-02,CAL-2,use,5 mm,,J-1
    2026-03-03,CAL-2,use,45 mm,,J-2
    2026-03-04,CAL-2,use,95 mm,,J-3
    2026-06-01,CAL-2,fail,0..10 mm,,
    2026-06-01,CAL-2,fail,40..50 mm,,
    2026-06-01,CAL-2,fail,90..110 mm,,
    2026-06-10,CAL-2,overturn,0..100 mm,,
    """
  stdout = """
    GAUGES IN DOUBT
    gauge  range         from             until            standing  why
    CAL-2  90..100 mm    2026-01-05 pass  2026-06-10 pass  recall    failed its check (line 8)
    CAL-2  >100..110 mm  2026-01-05 pass  still open       recall    failed its check (line 8)

    RECALL J-3
      line 2  2026-01-05  CAL-2 had its last good check, 0..150 mm
      line 8  2026-06-01  CAL-2 failed its check, 90..110 mm
      line 5  2026-03-04  CAL-2 was used on the job, 95 mm
      in doubt: 95 mm with CAL-2 on 2026-03-04 (line 5)

    Of 3 jobs, 1 to recall and 0 to review.
    The failure of CAL-2 on line 6 was overturned by line 9.
    The failure of CAL-2 on line 7 was overturned by line 9.

    """
  with_tool(() => {
    expect run_command("recall -", input: input) == CommandResult { stdout }
  })
}

test "assess doesn't weigh an overturned failure" with scenarios {
  input = """
    {weighed_header}2026-01-05,BLOCKS,pass,0..100 mm,,,,
    2026-02-10,MIC-7,pass,50..75 mm,BLOCKS,,,
    2026-03-09,MIC-7,use,60 mm,,J-1,,0.004 mm
    2026-06-01,BLOCKS,fail,50..100 mm,,,0.003 mm,
    2026-07-01,MIC-7,fail,50..75 mm,,,0.002 mm,
    2026-07-10,MIC-7,overturn,50..75 mm,,,,
    """
  stdout = """
    GAUGES IN DOUBT
    gauge   range       from             until            standing  why
    BLOCKS  50..100 mm  2026-01-05 pass  still open       recall    failed its check (line 5)
    MIC-7   50..75 mm   2026-02-10 pass  2026-07-01 pass  recall    calibrated against BLOCKS (line 3)

    ACCEPT J-1
      line 2  2026-01-05  BLOCKS had its last good check, 0..100 mm
      line 5  2026-06-01  BLOCKS failed its check, 50..100 mm
      line 3  2026-02-10  MIC-7 was checked against BLOCKS, 50..75 mm
      line 4  2026-03-09  MIC-7 was used on the job, 60 mm
      in doubt: 60 mm with MIC-7 on 2026-03-09 (line 4): error 0.003 mm (line 5), margin 0.004 mm

    Of 1 job, 0 to recall, 0 to review and 1 to accept.
    The failure of MIC-7 on line 6 was overturned by line 7.

    """
  with_tool(() => {
    expect run_command("assess -", input: input) == CommandResult { stdout }
  })
}

test "periods prints an overturn and its failure as passes" with scenarios {
  input = """
    {header}2026-01-05,MIC-7,pass,0..25 mm,,
    2026-06-01,MIC-7,fail,0..25 mm,,
    2026-06-10,MIC-7,overturn,0..25 mm,,
    """
  stdout = """
    gauge  range     from             until            standing     why
    MIC-7  0..25 mm  before the log   2026-01-05 pass  confirmed
    MIC-7  0..25 mm  2026-01-05 pass  2026-06-01 pass  confirmed
    MIC-7  0..25 mm  2026-06-01 pass  2026-06-10 pass  confirmed
    MIC-7  0..25 mm  2026-06-10 pass  still open       unconfirmed
    The failure of MIC-7 on line 3 was overturned by line 4.

    """
  with_tool(() => {
    expect run_command("periods -", input: input) == CommandResult { stdout }
  })
}

test "an overturned failure takes its reference's doubt, and the CSV has only the jobs"
    with scenarios {
  input = """
    {header}2026-01-05,BLOCKS,pass,0..100 mm,,
    2026-01-06,MIC-7,pass,0..25 mm,,
    2026-03-02,MIC-7,use,12 mm,,J-1
    2026-06-01,MIC-7,fail,0..25 mm,BLOCKS,
    2026-06-03,MIC-7,use,12 mm,,J-2
    2026-06-10,MIC-7,overturn,0..25 mm,,
    2026-06-15,MIC-7,use,12 mm,,J-3
    2026-07-01,BLOCKS,fail,0..100 mm,,
    """
  evidence: List<Str> = [
    "2026-01-05: BLOCKS had its last good check, 0..100 mm (line 2)",
    "2026-07-01: BLOCKS failed its check, 0..100 mm (line 9)",
    "2026-06-01: MIC-7 was checked against BLOCKS, 0..25 mm (line 5)",
    "2026-06-03: MIC-7 was used on the job, 12 mm (line 6)",
  ]
  expected =
    csv_of([csv_row("J-2", "recall", ["12 mm with MIC-7 on 2026-06-03 (line 6)"], evidence)])
  with_tool(() => {
    expect run_command("recall - --csv", input: input) == expected
  })
}

test "an overturn that overturns nothing is refused" with scenarios {
  input = """
    {header}2026-01-05,MIC-7,pass,0..25 mm,,
    2026-02-02,MIC-7,fail,0..25 mm,,
    2026-03-02,MIC-7,use,12 mm,,J-1
    2026-06-01,MIC-7,fail,0..25 mm,,
    2026-06-10,MIC-7,overturn,0..25 mm,,
    2026-06-11,MIC-7,overturn,0..25 mm,,
    """
  stderr = "lastgood: line 7: this overturns nothing: it must cover a whole failure from the last "
    + "day that MIC-7 failed before it, with no adjustment or overturn of that since\n"
  with_tool(() => {
    expect run_command("recall -", input: input) == CommandResult { exit_code: 1, stderr }
  })
}

test "an overturn that has a reference is refused" with scenarios {
  input = """
    {header}2026-01-05,BLOCKS,pass,0..100 mm,,
    2026-06-01,MIC-7,fail,0..25 mm,BLOCKS,
    2026-06-10,MIC-7,overturn,0..25 mm,BLOCKS,
    """
  stderr = "lastgood: line 4: an overturn is an outside laboratory's pass, "
    + "so \"against\" must be blank\n"
  with_tool(() => {
    expect run_command("periods -", input: input) == CommandResult { exit_code: 1, stderr }
  })
}

test "each report is that of a log with passes, and then the overturns" (seed: u64) with scenarios {
  lines = generators.overturning_log(seed)
  first = lines.first() else return
  if model.has_unclear_overturns(lines) or not model.idle_overturns(lines).is_empty() { return }
  overturned = model.overturned(lines)
  ending = overturned.keys().sorted().map(failure => {
    "The failure of G{lines[failure].gauge} on line {failure + 2} "
      + "was overturned by line {overturned[failure] + 2}.\n"
  })

  options = ["", " --csv", " --from G{first.gauge}", " --since 2026-01-05"]
  commands = options.flat_map(option => ["recall -{option}", "assess -{option}"]) + ["periods -"]
  with_tool(() => {
    for command in commands {
      var expected = run_command(command, input: weighed_text_of(model.as_passes(lines)))
      expect expected.exit_code == 0 and not expected.stdout.contains("overturn")
      if not command.ends_with("--csv") { expected.stdout.add(ending.join("")) }
      expect run_command(command, input: weighed_text_of(lines)) == expected
    }
  })
}

test "ditto marks that swallow a failure are refused" with scenarios {
  input = """
    date,gauge,event,range,against,job,notes
    2026-01-05,A,pass,0..25 mm,,,bench 2
    2026-02-01,A,use,10 mm,,J1,"
    2026-06-01,A,fail,0..25 mm,,,"

    """
  stderr = "lastgood: line 3: a stray quote may have swallowed rows: a cell here runs over several "
    + "lines, and has what looks like a row in it\n"
  with_tool(() => {
    for command in ["recall", "periods"] {
      expect run_command("{command} -", input: input) == CommandResult { exit_code: 1, stderr }
    }

    weighed = input.replace(",notes", ",error,margin,notes").replace(",\"", ",,,\"")
    expect run_command("assess -", input: weighed.replace(",bench", ",,,bench"))
      == CommandResult { exit_code: 1, stderr }
  })
}

test "other notes of several lines are read" with scenarios {
  input = """
    date,gauge,event,range,against,job,notes
    2026-01-05,A,pass,0..25 mm,,,"tested at 0, 5, 10, 15, 20, 25 mm
    did not fail, though the anvil is worn"
    2026-02-01,A,use,10 mm,,J1,"by eye:
    pass"
    2026-06-01,A,fail,0..25 mm,,,"pass,pass,pass,fail,pass,pass"

    """
  evidence: List<Str> = [
    "2026-01-05: A had its last good check, 0..25 mm (line 2)",
    "2026-06-01: A failed its check, 0..25 mm (line 6)",
    "2026-02-01: A was used on the job, 10 mm (line 4)",
  ]
  expected = csv_of([csv_row("J1", "recall", ["10 mm with A on 2026-02-01 (line 4)"], evidence)])
  with_tool(() => {
    expect run_command("recall - --csv", input: input) == expected
  })
}

const spoiled_line = "The exception is doubt that a spoiled pass no longer stops.\n"

test "--from and --since follow a failure that goes back past a spoiled pass" with scenarios {
  input = """
    {header}2025-01-05,A,pass,0..25 mm,,
    2025-01-05,R,pass,0..25 mm,,
    2025-06-01,A,use,10 mm,,J1
    2026-02-01,A,pass,0..25 mm,R,
    2026-03-01,A,fail,0..25 mm,,
    2026-06-01,R,fail,0..25 mm,,
    """
  report = """
    GAUGES IN DOUBT
    gauge  range     from             until            standing  why
    A      0..25 mm  2025-01-05 pass  2026-02-01 pass  recall    failed its check (line 6)
    A      0..25 mm  2026-02-01 pass  2026-03-01 fail  recall    calibrated against R (line 5)
    A      0..25 mm  2026-03-01 fail  still open       recall    failed its check (line 6)
    R      0..25 mm  2025-01-05 pass  still open       recall    failed its check (line 7)

    RECALL J1
      line 2  2025-01-05  A had its last good check, 0..25 mm
      line 6  2026-03-01  A failed its check, 0..25 mm
      line 4  2025-06-01  A was used on the job, 10 mm
      in doubt: 10 mm with A on 2025-06-01 (line 4)

    Of 1 job, 1 to recall and 0 to review.

    """
  from = "Only doubt that began with R was followed.\n"
  since = "Only causes from 2026-06-01 onward were followed.\n"
  (options, only) = each(
    ("--from R", from),
    ("--since 2026-06-01", since),
    ("--from R --since 2026-06-01", "{from}{since}"),
  )
  with_tool(() => {
    expect run_command("recall - {options}", input: input)
      == CommandResult { stdout: "{report}{only}{spoiled_line}" }
  })
}

test "a cause that's added can spoil another pass, and so add a drop" with scenarios {
  input = """
    {header}2025-01-05,A,pass,0..25 mm,,
    2025-01-05,B,pass,0..25 mm,,
    2025-01-10,B,use,10 mm,,J0
    2025-01-20,B,fail,0..25 mm,,
    2025-01-25,B,pass,0..25 mm,,
    2025-02-01,B,drop,,,
    2025-02-10,B,use,10 mm,,J1
    2025-03-01,B,pass,0..25 mm,A,
    2026-01-05,R,pass,0..25 mm,,
    2026-02-01,A,pass,0..25 mm,R,
    2026-03-01,A,fail,0..25 mm,,
    2026-06-01,R,fail,0..25 mm,,
    2026-06-02,C,fail,0..25 mm,,
    2026-06-10,C,overturn,0..25 mm,,
    """
  stdout = """
    GAUGES IN DOUBT
    gauge  range     from             until            standing  why
    A      0..25 mm  2025-01-05 pass  2026-02-01 pass  recall    failed its check (line 12)
    A      0..25 mm  2026-02-01 pass  2026-03-01 fail  recall    calibrated against R (line 11)
    A      0..25 mm  2026-03-01 fail  still open       recall    failed its check (line 12)
    B      0..25 mm  2025-02-01 drop  2025-03-01 pass  review    was dropped (line 7)
    B      0..25 mm  2025-03-01 pass  still open       recall    calibrated against A (line 9)
    R      0..25 mm  2026-01-05 pass  still open       recall    failed its check (line 13)

    REVIEW J1
      line 7  2025-02-01  B was dropped
      line 8  2025-02-10  B was used on the job, 10 mm
      in doubt: 10 mm with B on 2025-02-10 (line 8)

    Of 2 jobs, 0 to recall and 1 to review.
    Only causes from 2026-06-01 onward were followed.
    {spoiled_line}The failure of C on line 14 was overturned by line 15.

    """
  with_tool(() => {
    expect run_command("recall - --since 2026-06-01", input: input) == CommandResult { stdout }
  })
}

test "assess follows a failure that comes after a spoiled pass, but not one before" with scenarios {
  rows = """
    2026-01-05,R,pass,0..25 mm,,,,
    2026-01-05,A,pass,0..25 mm,,,,
    2026-01-05,B,pass,0..25 mm,,,,
    2026-01-10,A,use,10 mm,,J1,,0.01 mm
    2026-01-10,B,use,10 mm,,J2,,0.01 mm
    2026-01-20,B,fail,0..25 mm,,,0.002 mm,
    2026-02-01,B,pass,0..25 mm,R,,,
    2026-02-01,A,pass,0..25 mm,R,,,
    2026-03-01,A,fail,0..25 mm,,,0.002 mm,
    2026-06-01,R,fail,0..25 mm,,,0.003 mm,
    """
  expected = csv_of([
    csv_row(
      "J1",
      "accept",
      ["10 mm with A on 2026-01-10 (line 5): error 0.002 mm (line 10), margin 0.01 mm"],
      [
        "2026-01-05: A had its last good check, 0..25 mm (line 3)",
        "2026-03-01: A failed its check, 0..25 mm (line 10)",
        "2026-01-10: A was used on the job, 10 mm (line 5)",
      ],
    ),
  ])
  with_tool(() => {
    expect assess(rows, " --from R --csv") == expected
    expect assess(rows, " --from R").stdout.ends_with(
      "was followed.\n{spoiled_line}Each job was weighed against every cause in the log.\n"
    )
  })
}

table Choice | options: Str                   | gauge: Int? | first_day: Int {
  one_gauge  | "--from G0"                    | 0           | 1
  recent     | "--since 2026-01-12"           | none        | 12
  both       | "--from G1 --since 2026-01-05" | 1           | 5
}

fn Choice.has(self, line: Line) -> Bool {
  line.day >= @first_day and (@gauge is none or @gauge == line.gauge)
}

// Returns the report, for a log that names every gauge that can be chosen.
fn report_on(lines: [Line], command: Str, options: Str = "") -> Text {
  names = "\n2026-01-31,G0,pass,9 mm,,,,\n2026-01-31,G1,pass,9 mm,,,,"
  result = run_command("{command} - {options}", input: weighed_text_of(lines) + names)
  expect result.exit_code == 0
  result.stdout
}

fn jobs_in(report: Str) -> Set<Text> {
  Set.of(report.lines().filter_map(line => {
    (word, job) = line.cut(' ')
    if word is "RECALL" | "REVIEW" | "ACCEPT" { "{job else ""}" } else { none }
  }))
}

// This test doesn't use the model's rules, so it can catch a mistake that they share.
test "a narrowed list has each job that its failures and drops bring" (seed: u64) with scenarios {
  lines = generators.calibrated_log(seed)
  with_tool(() => {
    listed = jobs_in(report_on(lines, "recall"))
    for choice in Choice.all {
      all_well = lines.filter(line => not (choice.has(line) and line.kind == :drop)).map(line => {
        if choice.has(line) and line.kind == :failure { Line { ..line, kind: :pass } } else { line }
      })

      brought = listed.difference(jobs_in(report_on(all_well, "recall")))
      for command in ["recall", "assess"] {
        narrowed = jobs_in(report_on(lines, command, choice.options))
        expect narrowed.has_all(brought) and listed.has_all(narrowed)
      }
    }
  })
}

test "a narrowed list follows the causes that the model does" (seed: u64) with scenarios {
  lines = if seed % 3 == 0 { generators.weighed_log(seed) } else { generators.calibrated_log(seed) }
  worlds = model.worlds(lines)
  with_tool(() => {
    for choice in Choice.all {
      added = model.added_causes(worlds, cause => choice.has(cause))
      doubted = lines.filter(
        use => use.kind == :use and worlds.any(((value, world)) => {
          use.covers(value) and world.doubts(use, cause => choice.has(cause) or added.has(cause))
        })
      )

      report = report_on(lines, "recall", choice.options)
      expect jobs_in(report) == Set.of(doubted.map(use => "J{use.job}"))
      expect report.ends_with(spoiled_line) == not added.is_empty()
    }
  })
}

test "an error from before an unmeasured adjustment accepts no later work" with scenarios {
  rows = """
    2026-01-05,A,pass,0..25 mm,,,,
    2026-06-01,A,fail,0..25 mm,,,0.001 mm,
    2026-06-05,A,adjust,,,,,
    2026-06-06,A,use,10 mm,,J1,,0.002 mm
    """
  stdout = """
    GAUGES IN DOUBT
    gauge  range     from             until       standing  why
    A      0..25 mm  2026-01-05 pass  still open  recall    failed its check (line 3)

    RECALL J1
      line 2  2026-01-05  A had its last good check, 0..25 mm
      line 3  2026-06-01  A failed its check, 0..25 mm
      line 5  2026-06-06  A was used on the job, 10 mm
      in doubt: 10 mm with A on 2026-06-06 (line 5): error unknown (line 3), margin 0.002 mm

    Of 1 job, 1 to recall, 0 to review and 0 to accept.

    """
  with_tool(() => { expect assess(rows) == CommandResult { stdout } })
}

test "an error still counts at other values, for earlier work, and once it's measured"
    with scenarios {
  rows = """
    2026-01-05,A,pass,0..25 mm,,,,
    2026-01-05,C,pass,0..25 mm,,,,
    2026-01-05,D,pass,0..25 mm,,,,
    2026-06-01,A,fail,0..25 mm,,,0.001 mm,
    2026-06-01,A,adjust,0..15 mm,,,,
    2026-06-02,B,pass,0..25 mm,A,,,
    2026-06-06,B,use,10 mm,,J1,,0.002 mm
    2026-06-06,B,use,20 mm,,J2,,0.002 mm
    2026-02-01,A,use,10 mm,,J3,,0.002 mm
    2026-06-01,C,fail,0..25 mm,,,0.001 mm,
    2026-06-01,C,adjust,,,,,
    2026-06-06,C,use,10 mm,,J4,,0.002 mm
    2026-06-10,C,pass,0..25 mm,,,,
    2026-06-01,D,fail,0..25 mm,,,0.001 mm,
    2026-06-01,D,adjust,,,,,
    2026-06-06,D,use,10 mm,,J5,,0.002 mm
    2026-06-10,D,fail,0..25 mm,,,0.002 mm,
    """
  a_failed: List<Str> = [
    "2026-01-05: A had its last good check, 0..25 mm (line 2)",
    "2026-06-01: A failed its check, 0..25 mm (line 5)",
  ]
  b_checked = "2026-06-02: B was checked against A, 0..25 mm (line 7)"
  expected = csv_of([
    csv_row(
      "J1",
      "recall",
      ["10 mm with B on 2026-06-06 (line 8): error unknown (line 5), margin 0.002 mm"],
      a_failed + [b_checked, "2026-06-06: B was used on the job, 10 mm (line 8)"],
    ),
    csv_row(
      "J2",
      "accept",
      ["20 mm with B on 2026-06-06 (line 9): error 0.001 mm (line 5), margin 0.002 mm"],
      a_failed + [b_checked, "2026-06-06: B was used on the job, 20 mm (line 9)"],
    ),
    csv_row(
      "J3",
      "accept",
      ["10 mm with A on 2026-02-01 (line 10): error 0.001 mm (line 5), margin 0.002 mm"],
      a_failed + ["2026-02-01: A was used on the job, 10 mm (line 10)"],
    ),
    csv_row(
      "J4",
      "accept",
      ["10 mm with C on 2026-06-06 (line 13): error 0.001 mm (line 11), margin 0.002 mm"],
      [
        "2026-01-05: C had its last good check, 0..25 mm (line 3)",
        "2026-06-01: C failed its check, 0..25 mm (line 11)",
        "2026-06-06: C was used on the job, 10 mm (line 13)",
      ],
    ),
    csv_row(
      "J5",
      "accept",
      ["10 mm with D on 2026-06-06 (line 17): error 0.002 mm (line 18), margin 0.002 mm"],
      [
        "2026-06-01: D was last adjusted after a check (line 16)",
        "2026-06-10: D failed its check, 0..25 mm (line 18)",
        "2026-06-06: D was used on the job, 10 mm (line 17)",
      ],
    ),
  ])
  with_tool(() => { expect assess(rows, " --csv") == expected })
}

test "a use's figures name its first three drops and adjustments, and every failure"
    with scenarios {
  rows = """
    2026-01-05,S,pass,0..25 g,,,,
    2026-02-01,S,use,10 g,,J1,,0.01 g
    2026-02-02,S,adjust,,,,,
    2026-02-03,S,use,10 g,,J2,,0.01 g
    2026-02-04,S,adjust,,,,,
    2026-02-05,S,adjust,,,,,
    2026-02-06,S,adjust,,,,,
    2026-06-01,S,fail,0..25 g,,,0.002 g,
    2026-01-06,T,pass,0..25 g,S,,,
    2026-02-01,T,use,10 g,,J3,,0.01 g
    2026-07-01,T,fail,0..25 g,,,,
    """
  first_three = "error unknown (line 4) + unknown (line 6) + unknown (line 7)"
  known = "0.002 g (line 9), margin 0.01 g"
  good_check = "2026-01-05: S had its last good check, 0..25 g (line 2)"
  expected = csv_of([
    csv_row(
      "J3",
      "recall",
      [
        "10 g with T on 2026-02-01 (line 11): {first_three} + unknown (line 12) + more unknown + {known}",
      ],
      [
        "2026-07-01: T failed its check, 0..25 g (line 12)",
        "2026-02-01: T was used on the job, 10 g (line 11)",
      ],
    ),
    csv_row(
      "J1",
      "review",
      ["10 g with S on 2026-02-01 (line 3): {first_three} + more unknown + {known}"],
      [
        good_check,
        "2026-02-02: S was adjusted with no check first (line 4)",
        "2026-02-01: S was used on the job, 10 g (line 3)",
      ],
    ),
    csv_row(
      "J2",
      "review",
      [
        "10 g with S on 2026-02-03 (line 5): error unknown (line 6) + unknown (line 7) + unknown (line 8) + {known}",
      ],
      [
        good_check,
        "2026-02-04: S was adjusted with no check first (line 6)",
        "2026-02-03: S was used on the job, 10 g (line 5)",
      ],
    ),
  ])
  with_tool(() => { expect assess(rows, " --csv") == expected })
}
