// What `assess` makes of errors and margins.
import server/scenarios { CommandResult, run_command }
import ../samples { header, weighed_header }
import ./tool { assess, csv_of, csv_row, with_tool }

test "assess accepts a job whose margin bears the error, and lists it last" with scenarios {
  rows = """
    2026-01-05,BLOCKS,pass,0..100 mm,,,,
    2026-02-10,MIC-7,pass,0..75 mm,BLOCKS,,,
    2026-03-02,MIC-7,use,60 mm,,J1,,0.050 mm
    2026-03-03,MIC-7,use,40..60 mm,,J2,,0.001 mm
    2026-03-04,MIC-7,use,70 mm,,J3,,
    2026-03-05,MIC-7,use,10 mm,,J4,,0 mm
    2026-03-06,MIC-7,use,55 mm,,J5,,0.002 mm
    2026-06-01,BLOCKS,fail,50..100 mm,,,-0.002 mm,
    """
  stdout = """
    GAUGES IN DOUBT
    gauge   range       from             until       standing  why
    BLOCKS  50..100 mm  2026-01-05 pass  still open  recall    failed its check (line 9)
    MIC-7   50..75 mm   2026-02-10 pass  still open  recall    calibrated against BLOCKS (line 3)

    RECALL J2
      line 2  2026-01-05  BLOCKS had its last good check, 0..100 mm
      line 9  2026-06-01  BLOCKS failed its check, 50..100 mm
      line 3  2026-02-10  MIC-7 was checked against BLOCKS, 0..75 mm
      line 5  2026-03-03  MIC-7 was used on the job, 40..60 mm
      in doubt: 50..60 mm with MIC-7 on 2026-03-03 (line 5): error 0.002 mm (line 9), margin 0.001 mm

    RECALL J3
      line 2  2026-01-05  BLOCKS had its last good check, 0..100 mm
      line 9  2026-06-01  BLOCKS failed its check, 50..100 mm
      line 3  2026-02-10  MIC-7 was checked against BLOCKS, 0..75 mm
      line 6  2026-03-04  MIC-7 was used on the job, 70 mm
      in doubt: 70 mm with MIC-7 on 2026-03-04 (line 6): error 0.002 mm (line 9), no margin

    ACCEPT J1
      line 2  2026-01-05  BLOCKS had its last good check, 0..100 mm
      line 9  2026-06-01  BLOCKS failed its check, 50..100 mm
      line 3  2026-02-10  MIC-7 was checked against BLOCKS, 0..75 mm
      line 4  2026-03-02  MIC-7 was used on the job, 60 mm
      in doubt: 60 mm with MIC-7 on 2026-03-02 (line 4): error 0.002 mm (line 9), margin 0.05 mm

    ACCEPT J5
      line 2  2026-01-05  BLOCKS had its last good check, 0..100 mm
      line 9  2026-06-01  BLOCKS failed its check, 50..100 mm
      line 3  2026-02-10  MIC-7 was checked against BLOCKS, 0..75 mm
      line 8  2026-03-06  MIC-7 was used on the job, 55 mm
      in doubt: 55 mm with MIC-7 on 2026-03-06 (line 8): error 0.002 mm (line 9), margin 0.002 mm

    Of 5 jobs, 2 to recall, 0 to review and 2 to accept.

    """
  with_tool(() => { expect assess(rows) == CommandResult { stdout } })
}

test "assess adds each gauge's largest error, exactly" with scenarios {
  rows = """
    2026-01-05,A,pass,0..100 mm,,,,
    2026-02-10,B,pass,0..100 mm,A,,,
    2026-03-02,B,use,40..60 mm,,J1,,0.3 mm
    2026-03-03,B,use,40..60 mm,,J2,,0.299999999 mm
    2026-03-04,B,use,40 mm,,J3,,0.16 mm
    2026-06-01,A,fail,0..50 mm,,,0.05 mm,
    2026-06-01,A,fail,50..100 mm,,,0.2 mm,
    2026-07-01,B,fail,0..100 mm,,,-0.1 mm,
    """
  expected = csv_of([
    csv_row(
      "J2",
      "recall",
      [
        "40..60 mm with B on 2026-03-03 (line 5): error 0.2 mm (line 8) + 0.1 mm (line 9), margin 0.299999999 mm",
      ],
      [
        "2026-01-05: A had its last good check, 0..100 mm (line 2)",
        "2026-06-01: A failed its check, 50..100 mm (line 8)",
        "2026-02-10: B was checked against A, 0..100 mm (line 3)",
        "2026-03-03: B was used on the job, 40..60 mm (line 5)",
      ],
    ),
    csv_row(
      "J1",
      "accept",
      [
        "40..60 mm with B on 2026-03-02 (line 4): error 0.2 mm (line 8) + 0.1 mm (line 9), margin 0.3 mm",
      ],
      [
        "2026-01-05: A had its last good check, 0..100 mm (line 2)",
        "2026-06-01: A failed its check, 50..100 mm (line 8)",
        "2026-02-10: B was checked against A, 0..100 mm (line 3)",
        "2026-03-02: B was used on the job, 40..60 mm (line 4)",
      ],
    ),
    csv_row(
      "J3",
      "accept",
      [
        "40 mm with B on 2026-03-04 (line 6): error 0.1 mm (line 9) + 0.05 mm (line 7), margin 0.16 mm",
      ],
      [
        "2026-07-01: B failed its check, 0..100 mm (line 9)",
        "2026-03-04: B was used on the job, 40 mm (line 6)",
      ],
    ),
  ])
  with_tool(() => { expect assess(rows, " --csv") == expected })
}

test "a failure counts once, however many chains lead to the use" with scenarios {
  rows = """
    2026-01-05,A,pass,0..100 mm,,,,
    2026-01-10,B,pass,0..100 mm,A,,,
    2026-01-11,C,pass,0..100 mm,A,,,
    2026-01-12,D,pass,0..100 mm,B;C,,,
    2026-02-01,B,use,20 mm,,J1,,0.01 mm
    2026-02-02,D,use,20 mm,,J1,,0.003 mm
    2026-02-03,B,use,30 mm,,J2,,0.01 mm
    2026-02-04,C,use,30 mm,,J2,,0.002 mm
    2026-06-01,A,fail,0..100 mm,,,0.003 mm,
    """
  expected = csv_of([
    csv_row(
      "J2",
      "recall",
      [
        "30 mm with B on 2026-02-03 (line 8): error 0.003 mm (line 10), margin 0.01 mm",
        "30 mm with C on 2026-02-04 (line 9): error 0.003 mm (line 10), margin 0.002 mm",
      ],
      [
        "2026-01-05: A had its last good check, 0..100 mm (line 2)",
        "2026-06-01: A failed its check, 0..100 mm (line 10)",
        "2026-01-11: C was checked against A, 0..100 mm (line 4)",
        "2026-02-04: C was used on the job, 30 mm (line 9)",
      ],
    ),
    csv_row(
      "J1",
      "accept",
      [
        "20 mm with B on 2026-02-01 (line 6): error 0.003 mm (line 10), margin 0.01 mm",
        "20 mm with D on 2026-02-02 (line 7): error 0.003 mm (line 10), margin 0.003 mm",
      ],
      [
        "2026-01-05: A had its last good check, 0..100 mm (line 2)",
        "2026-06-01: A failed its check, 0..100 mm (line 10)",
        "2026-01-10: B was checked against A, 0..100 mm (line 3)",
        "2026-02-01: B was used on the job, 20 mm (line 6)",
      ],
    ),
  ])
  with_tool(() => { expect assess(rows, " --csv") == expected })
}

test "only assess refuses a margin in another unit, or a log with no such column" with scenarios {
  rows = """
    2026-01-05,A,pass,0..100 mm,,,,
    2026-02-01,A,use,60 mm,,J1,,5 um
    2026-06-01,A,fail,0..100 mm,,,0.01 mm,
    """
  stderr = "lastgood: line 3: the margin \"5 um\" isn't one value in mm, such as 0.002 mm\n"
  recalled = csv_of([
    csv_row(
      "J1",
      "recall",
      ["60 mm with A on 2026-02-01 (line 3)"],
      [
        "2026-01-05: A had its last good check, 0..100 mm (line 2)",
        "2026-06-01: A failed its check, 0..100 mm (line 4)",
        "2026-02-01: A was used on the job, 60 mm (line 3)",
      ],
    ),
  ])
  with_tool(() => {
    expect assess(rows) == CommandResult { exit_code: 1, stderr }
    expect run_command("recall - --csv", input: weighed_header + rows) == recalled
    expect run_command("periods -", input: weighed_header + rows).exit_code == 0
    expect run_command("assess lab.csv") == CommandResult {
      exit_code: 1,
      stderr: "lastgood: line 1: the header has no column named \"error\"\n",
    }
  })
}

test "assess has recall's warnings, exit codes and closing lines" with scenarios {
  rows = "2026-01-01,A,fail,1 V,,,1 V,\n2026-01-02,B,use,1 V,,J1,,"
  options = each("", " --csv", " --from X", " --from B", " --from a --since 2026-01-01")
  log = each(rows, "{rows}\n9999-01-01,A,drop,,,,,")
  with_tool(() => {
    recalled = run_command("recall -{options}", input: weighed_header + log)
    var stdout = recalled.stdout.replace(" and 0 to review.", ", 0 to review and 0 to accept.")
    if stdout.contains("Only") {
      stdout.add("Each job was weighed against every cause in the log.\n")
    }

    expect assess(log, options) == CommandResult { ..recalled, stdout }
  })
}
