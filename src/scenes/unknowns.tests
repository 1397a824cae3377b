// What `assess` makes of causes whose size is unknown.
import server/scenarios { CommandResult }
import ./tool { assess, csv_of, csv_row, with_tool }

test "an error is unknown if it's blank, or its reference was in doubt" with scenarios {
  rows = """
    2026-01-05,A,pass,0..100 mm,,,,
    2026-01-05,B,pass,0..100 mm,,,,
    2026-01-05,C,pass,0..100 mm,,,,
    2026-02-01,A,use,90 mm,,J1,,5 mm
    2026-02-01,B,use,20 mm,,J2,,5 mm
    2026-02-01,C,use,20 mm,,J3,,5 mm
    2026-03-01,B,fail,0..60 mm,A,,0.001 mm,
    2026-03-01,C,fail,0..40 mm,A,,0.001 mm,
    2026-06-01,A,fail,50..100 mm,,,,
    """
  expected = csv_of([
    csv_row(
      "J1",
      "recall",
      ["90 mm with A on 2026-02-01 (line 5): error unknown (line 10), margin 5 mm"],
      [
        "2026-01-05: A had its last good check, 0..100 mm (line 2)",
        "2026-06-01: A failed its check, 50..100 mm (line 10)",
        "2026-02-01: A was used on the job, 90 mm (line 5)",
      ],
    ),
    csv_row(
      "J2",
      "recall",
      ["20 mm with B on 2026-02-01 (line 6): error unknown (line 8), margin 5 mm"],
      [
        "2026-01-05: B had its last good check, 0..100 mm (line 3)",
        "2026-03-01: B failed its check, 0..60 mm (line 8)",
        "2026-02-01: B was used on the job, 20 mm (line 6)",
      ],
    ),
    csv_row(
      "J3",
      "accept",
      ["20 mm with C on 2026-02-01 (line 7): error 0.001 mm (line 9), margin 5 mm"],
      [
        "2026-01-05: C had its last good check, 0..100 mm (line 4)",
        "2026-03-01: C failed its check, 0..40 mm (line 9)",
        "2026-02-01: C was used on the job, 20 mm (line 7)",
      ],
    ),
  ])
  with_tool(() => { expect assess(rows, " --csv") == expected })
}

test "an unmeasured drop or a blind adjustment keeps a job from being accepted" with scenarios {
  rows = """
    2026-01-05,A,pass,0..100 mm,,,,
    2026-01-05,B,pass,0..100 mm,,,,
    2026-01-05,C,pass,0..100 mm,,,,
    2026-02-01,A,drop,,,,,
    2026-02-01,B,drop,,,,,
    2026-02-10,A,use,50 mm,,J1,,0.01 mm
    2026-02-10,B,use,50 mm,,J2,,5 mm
    2026-02-10,C,use,50 mm,,J3,,0.01 mm
    2026-02-11,C,use,50 mm,,J4,,0.001 mm
    2026-03-01,C,adjust,,,,,
    2026-06-01,A,fail,0..100 mm,,,0.004 mm,
    2026-06-01,C,fail,0..100 mm,,,0.004 mm,
    """
  expected = csv_of([
    csv_row(
      "J4",
      "recall",
      [
        "50 mm with C on 2026-02-11 (line 10): error unknown (line 11) + 0.004 mm (line 13), margin 0.001 mm",
      ],
      [
        "2026-01-05: C had its last good check, 0..100 mm (line 4)",
        "2026-06-01: C failed its check, 0..100 mm (line 13)",
        "2026-02-11: C was used on the job, 50 mm (line 10)",
      ],
    ),
    csv_row(
      "J2",
      "review",
      ["50 mm with B on 2026-02-10 (line 8): error unknown (line 6), margin 5 mm"],
      ["2026-02-01: B was dropped (line 6)", "2026-02-10: B was used on the job, 50 mm (line 8)"],
    ),
    csv_row(
      "J3",
      "review",
      [
        "50 mm with C on 2026-02-10 (line 9): error unknown (line 11) + 0.004 mm (line 13), margin 0.01 mm",
      ],
      [
        "2026-01-05: C had its last good check, 0..100 mm (line 4)",
        "2026-03-01: C was adjusted with no check first (line 11)",
        "2026-02-10: C was used on the job, 50 mm (line 9)",
      ],
    ),
    csv_row(
      "J1",
      "accept",
      ["50 mm with A on 2026-02-10 (line 7): error 0.004 mm (line 12), margin 0.01 mm"],
      [
        "2026-01-05: A had its last good check, 0..100 mm (line 2)",
        "2026-06-01: A failed its check, 0..100 mm (line 12)",
        "2026-02-10: A was used on the job, 50 mm (line 7)",
      ],
    ),
  ])
  with_tool(() => { expect assess(rows, " --csv") == expected })
}

test "a drop is cited through a calibration, in a log that also has a set of pins" with scenarios {
  rows = """
    2026-01-05,R,pass,0..25 mm,,,,
    2026-01-10,M,pass,0..25 mm,R,,,
    2026-01-20,M,pass,0..25 mm,R,,,
    2026-02-01,R,drop,,,,,
    2026-02-05,M,use,10 mm,,J1,,0.01 mm
    2026-02-10,M,pass,0..25 mm,R,,,
    2026-02-15,M,use,10 mm,,J2,,0.01 mm
    """
  pins = List.filled_by(60, pin => "\n2026-03-01,PIN{pin},pass,1.{pin + 10} mm,,,,").join("")
  expected = csv_row(
    "J2",
    "review",
    ["10 mm with M on 2026-02-15 (line 8): error unknown (line 5), margin 0.01 mm"],
    [
      "2026-02-01: R was dropped (line 5)",
      "2026-02-10: M was checked against R, 0..25 mm (line 7)",
      "2026-02-15: M was used on the job, 10 mm (line 8)",
    ],
  )
  with_tool(() => { expect assess(rows + pins, " --csv") == csv_of([expected]) })
}

test "a use's figures name its first three drops and adjustments, and every failure"
    with scenarios {
  rows = """
    2026-01-05,S,pass,0..25 g,,,,
    2026-02-01,S,use,10 g,,J1,,0.01 g
    2026-02-02,S,adjust,,,,,
    2026-02-03,S,use,10 g,,J2,,0.01 g
    2026-02-04,S,adjust,,,,,
    2026-02-05,S,adjust,,,,,
    2026-02-06,S,adjust,,,,,
    2026-06-01,S,fail,0..25 g,,,0.002 g,
    2026-01-06,T,pass,0..25 g,S,,,
    2026-02-01,T,use,10 g,,J3,,0.01 g
    2026-07-01,T,fail,0..25 g,,,,
    """
  first_three = "error unknown (line 4) + unknown (line 6) + unknown (line 7)"
  known = "0.002 g (line 9), margin 0.01 g"
  good_check = "2026-01-05: S had its last good check, 0..25 g (line 2)"
  expected = csv_of([
    csv_row(
      "J3",
      "recall",
      [
        "10 g with T on 2026-02-01 (line 11): {first_three} + unknown (line 12) + more unknown + {known}",
      ],
      [
        "2026-07-01: T failed its check, 0..25 g (line 12)",
        "2026-02-01: T was used on the job, 10 g (line 11)",
      ],
    ),
    csv_row(
      "J1",
      "review",
      ["10 g with S on 2026-02-01 (line 3): {first_three} + more unknown + {known}"],
      [
        good_check,
        "2026-02-02: S was adjusted with no check first (line 4)",
        "2026-02-01: S was used on the job, 10 g (line 3)",
      ],
    ),
    csv_row(
      "J2",
      "review",
      [
        "10 g with S on 2026-02-03 (line 5): error unknown (line 6) + unknown (line 7) + unknown (line 8) + {known}",
      ],
      [
        good_check,
        "2026-02-04: S was adjusted with no check first (line 6)",
        "2026-02-03: S was used on the job, 10 g (line 5)",
      ],
    ),
  ])
  with_tool(() => { expect assess(rows, " --csv") == expected })
}

test "an error from before an unmeasured adjustment accepts no later work" with scenarios {
  rows = """
    2026-01-05,A,pass,0..25 mm,,,,
    2026-06-01,A,fail,0..25 mm,,,0.001 mm,
    2026-06-05,A,adjust,,,,,
    2026-06-06,A,use,10 mm,,J1,,0.002 mm
    """
  stdout = """
    GAUGES IN DOUBT
    gauge  range     from             until       standing  why
    A      0..25 mm  2026-01-05 pass  still open  recall    failed its check (line 3)

    RECALL J1
      line 2  2026-01-05  A had its last good check, 0..25 mm
      line 3  2026-06-01  A failed its check, 0..25 mm
      line 5  2026-06-06  A was used on the job, 10 mm
      in doubt: 10 mm with A on 2026-06-06 (line 5): error unknown (line 3), margin 0.002 mm

    Of 1 job, 1 to recall, 0 to review and 0 to accept.

    """
  with_tool(() => { expect assess(rows) == CommandResult { stdout } })
}

test "an error still counts at other values, for earlier work, and once it's measured"
    with scenarios {
  rows = """
    2026-01-05,A,pass,0..25 mm,,,,
    2026-01-05,C,pass,0..25 mm,,,,
    2026-01-05,D,pass,0..25 mm,,,,
    2026-06-01,A,fail,0..25 mm,,,0.001 mm,
    2026-06-01,A,adjust,0..15 mm,,,,
    2026-06-02,B,pass,0..25 mm,A,,,
    2026-06-06,B,use,10 mm,,J1,,0.002 mm
    2026-06-06,B,use,20 mm,,J2,,0.002 mm
    2026-02-01,A,use,10 mm,,J3,,0.002 mm
    2026-06-01,C,fail,0..25 mm,,,0.001 mm,
    2026-06-01,C,adjust,,,,,
    2026-06-06,C,use,10 mm,,J4,,0.002 mm
    2026-06-10,C,pass,0..25 mm,,,,
    2026-06-01,D,fail,0..25 mm,,,0.001 mm,
    2026-06-01,D,adjust,,,,,
    2026-06-06,D,use,10 mm,,J5,,0.002 mm
    2026-06-10,D,fail,0..25 mm,,,0.002 mm,
    """
  a_failed: List<Str> = [
    "2026-01-05: A had its last good check, 0..25 mm (line 2)",
    "2026-06-01: A failed its check, 0..25 mm (line 5)",
  ]
  b_checked = "2026-06-02: B was checked against A, 0..25 mm (line 7)"
  expected = csv_of([
    csv_row(
      "J1",
      "recall",
      ["10 mm with B on 2026-06-06 (line 8): error unknown (line 5), margin 0.002 mm"],
      a_failed + [b_checked, "2026-06-06: B was used on the job, 10 mm (line 8)"],
    ),
    csv_row(
      "J2",
      "accept",
      ["20 mm with B on 2026-06-06 (line 9): error 0.001 mm (line 5), margin 0.002 mm"],
      a_failed + [b_checked, "2026-06-06: B was used on the job, 20 mm (line 9)"],
    ),
    csv_row(
      "J3",
      "accept",
      ["10 mm with A on 2026-02-01 (line 10): error 0.001 mm (line 5), margin 0.002 mm"],
      a_failed + ["2026-02-01: A was used on the job, 10 mm (line 10)"],
    ),
    csv_row(
      "J4",
      "accept",
      ["10 mm with C on 2026-06-06 (line 13): error 0.001 mm (line 11), margin 0.002 mm"],
      [
        "2026-01-05: C had its last good check, 0..25 mm (line 3)",
        "2026-06-01: C failed its check, 0..25 mm (line 11)",
        "2026-06-06: C was used on the job, 10 mm (line 13)",
      ],
    ),
    csv_row(
      "J5",
      "accept",
      ["10 mm with D on 2026-06-06 (line 17): error 0.002 mm (line 18), margin 0.002 mm"],
      [
        "2026-06-01: D was last adjusted after a check (line 16)",
        "2026-06-10: D failed its check, 0..25 mm (line 18)",
        "2026-06-06: D was used on the job, 10 mm (line 17)",
      ],
    ),
  ])
  with_tool(() => { expect assess(rows, " --csv") == expected })
}
