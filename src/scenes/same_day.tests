// Checks, adjustments and work that share a day.
import server/scenarios
import ./tool { csv_of, csv_row, recall_csv, with_tool }

test "a pass that's logged minutes before a failure doesn't clear earlier work" with scenarios {
  rows = """
    2026-01-05,A,pass,0..100 mm,,
    2026-02-01,A,use,90 mm,,J1
    2026-02-02,A,use,40 mm,,J2
    2026-06-01 10:00,A,pass,0..100 mm,,
    2026-06-01 10:05,A,fail,80..100 mm,,
    """
  expected = csv_row(
    "J1",
    "recall",
    ["90 mm with A on 2026-02-01 (line 3)"],
    [
      "2026-01-05: A had its last good check, 0..100 mm (line 2)",
      "2026-06-01 10:05: A failed its check, 80..100 mm (line 6)",
      "2026-02-01: A was used on the job, 90 mm (line 3)",
    ],
  )
  with_tool(() => { expect recall_csv(rows) == csv_of([expected]) })
}

test "a pass that's logged minutes after a failure doesn't clear later work" with scenarios {
  rows = """
    2026-01-05,A,pass,0..100 mm,,
    2026-06-01 10:00,A,fail,80..100 mm,,
    2026-06-01 10:05,A,pass,0..100 mm,,
    2026-06-10,A,use,90 mm,,J1
    """
  expected = csv_row(
    "J1",
    "recall",
    ["90 mm with A on 2026-06-10 (line 5)"],
    [
      "2026-01-05: A had its last good check, 0..100 mm (line 2)",
      "2026-06-01 10:00: A failed its check, 80..100 mm (line 3)",
      "2026-06-10: A was used on the job, 90 mm (line 5)",
    ],
  )
  with_tool(() => { expect recall_csv(rows) == csv_of([expected]) })
}

test "a morning check stays good if timed work comes before the failure" with scenarios {
  rows = """
    2026-01-05,A,pass,0..100 mm,,
    2026-02-01,A,use,90 mm,,J1
    2026-06-01 08:00,A,pass,0..100 mm,,
    2026-06-01 12:00,A,use,20 mm,,J2
    2026-06-01 17:00,A,fail,0..100 mm,,
    """
  in_doubt = "20 mm with A on 2026-06-01 12:00 (line 5)"
  expected = csv_row(
    "J2",
    "recall",
    [in_doubt],
    [
      "2026-06-01 08:00: A had its last good check, 0..100 mm (line 4)",
      "2026-06-01 17:00: A failed its check, 0..100 mm (line 6)",
      "2026-06-01 12:00: A was used on the job, 20 mm (line 5)",
    ],
  )
  with_tool(() => { expect recall_csv(rows) == csv_of([expected]) })
}

test "a pass after a failure is good if the gauge was adjusted in between" with scenarios {
  rows = """
    2026-01-05,A,pass,0..100 mm,,
    2026-02-01,A,use,90 mm,,J1
    2026-06-01 10:00,A,fail,80..100 mm,,
    2026-06-01 10:20,A,adjust,,,
    2026-06-01 10:40,A,pass,0..100 mm,,
    2026-06-10,A,use,90 mm,,J2
    """
  expected = csv_row(
    "J1",
    "recall",
    ["90 mm with A on 2026-02-01 (line 3)"],
    [
      "2026-01-05: A had its last good check, 0..100 mm (line 2)",
      "2026-06-01 10:00: A failed its check, 80..100 mm (line 4)",
      "2026-02-01: A was used on the job, 90 mm (line 3)",
    ],
  )
  with_tool(() => { expect recall_csv(rows) == csv_of([expected]) })
}

test "a job with no time is listed if it may lie between a check and an adjustment" with scenarios {
  rows = """
    2026-01-05,A,pass,0..100 mm,,
    2026-05-31,A,use,90 mm,,J1
    2026-06-01 08:00,A,pass,0..100 mm,,
    2026-06-01,A,use,90 mm,,J2
    2026-06-01 16:00,A,adjust,0..100 mm,,
    """
  expected = csv_row(
    "J2",
    "review",
    ["90 mm with A on 2026-06-01 (line 5)"],
    [
      "2026-06-01 08:00: A had its last good check, 0..100 mm (line 4)",
      "2026-06-01 16:00: A was adjusted with no check first, 0..100 mm (line 6)",
      "2026-06-01: A was used on the job, 90 mm (line 5)",
    ],
  )
  with_tool(() => { expect recall_csv(rows) == csv_of([expected]) })
}
