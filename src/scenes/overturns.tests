// What the commands make of an `overturn`.
import server/scenarios { CommandResult, run_command }
import ../generators
import ../model
import ../samples { header, weighed_header, weighed_text_of }
import ./tool { csv_of, csv_row, with_tool }

test "an overturned failure recalls nothing, and the report says what was set aside"
    with scenarios {
  input = """
    {header}2026-01-05,BLOCKS,pass,0..100 mm,,
    2026-02-10,MIC-7,pass,0..25 mm,BLOCKS,
    2026-03-02,MIC-7,use,12 mm,,J-1
    2026-03-16,PIN-3,pass,10 mm,MIC-7,
    2026-04-14,PIN-3,use,10 mm,,J-2
    2026-06-01,MIC-7,fail,0..25 mm,BLOCKS,
    2026-06-10,MIC-7,overturn,0..25 mm,,
    """
  stdout = """
    Of 2 jobs, 0 to recall and 0 to review.
    The failure of MIC-7 on line 7 was overturned by line 8.

    """
  with_tool(() => {
    expect run_command("recall -", input: input) == CommandResult { stdout }
  })
}

test "an earlier failure stands, and --from doesn't change the overturned ones that are named"
    with scenarios {
  input = """
    {header}2026-06-10,MIC-7,overturn,0..25 mm,,
    2026-01-05,MIC-7,pass,0..25 mm,,
    2026-01-20,MIC-7,use,12 mm,,J-1
    2026-02-02,MIC-7,fail,0..25 mm,,
    2026-02-09,MIC-7,pass,0..25 mm,,
    2026-03-02,MIC-7,use,12 mm,,J-2
    2026-06-01,MIC-7,fail,10..25 mm,,
    2026-01-05,CAL-2,pass,0..150 mm,,
    2026-03-03,CAL-2,use,80 mm,,J-3
    2026-04-01 09:00,CAL-2,fail,0..150 mm,,
    2026-04-01 16:00,CAL-2,overturn,0..150 mm,,
    """
  stdout = """
    GAUGES IN DOUBT
    gauge  range     from             until            standing  why
    MIC-7  0..25 mm  2026-01-05 pass  2026-02-09 pass  recall    failed its check (line 5)

    RECALL J-1
      line 3  2026-01-05  MIC-7 had its last good check, 0..25 mm
      line 5  2026-02-02  MIC-7 failed its check, 0..25 mm
      line 4  2026-01-20  MIC-7 was used on the job, 12 mm
      in doubt: 12 mm with MIC-7 on 2026-01-20 (line 4)

    Of 3 jobs, 1 to recall and 0 to review.
    Only doubt that began with MIC-7 was followed.
    The failure of MIC-7 on line 8 was overturned by line 2.
    The failure of CAL-2 on line 11 was overturned by line 12.

    """
  with_tool(() => {
    expect run_command("recall - --from MIC-7", input: input) == CommandResult { stdout }
  })
}

test "a failure that reaches beyond the overturn's range stands" with scenarios {
  input = """
    {header}2026-01-05,CAL-2,pass,0..150 mm,,
    2026-03-02,CAL-2,use,5 mm,,J-1
    2026-03-03,CAL-2,use,45 mm,,J-2
    2026-03-04,CAL-2,use,95 mm,,J-3
    2026-06-01,CAL-2,fail,0..10 mm,,
    2026-06-01,CAL-2,fail,40..50 mm,,
    2026-06-01,CAL-2,fail,90..110 mm,,
    2026-06-10,CAL-2,overturn,0..100 mm,,
    """
  stdout = """
    GAUGES IN DOUBT
    gauge  range         from             until            standing  why
    CAL-2  90..100 mm    2026-01-05 pass  2026-06-10 pass  recall    failed its check (line 8)
    CAL-2  >100..110 mm  2026-01-05 pass  still open       recall    failed its check (line 8)

    RECALL J-3
      line 2  2026-01-05  CAL-2 had its last good check, 0..150 mm
      line 8  2026-06-01  CAL-2 failed its check, 90..110 mm
      line 5  2026-03-04  CAL-2 was used on the job, 95 mm
      in doubt: 95 mm with CAL-2 on 2026-03-04 (line 5)

    Of 3 jobs, 1 to recall and 0 to review.
    The failure of CAL-2 on line 6 was overturned by line 9.
    The failure of CAL-2 on line 7 was overturned by line 9.

    """
  with_tool(() => {
    expect run_command("recall -", input: input) == CommandResult { stdout }
  })
}

test "assess doesn't weigh an overturned failure" with scenarios {
  input = """
    {weighed_header}2026-01-05,BLOCKS,pass,0..100 mm,,,,
    2026-02-10,MIC-7,pass,50..75 mm,BLOCKS,,,
    2026-03-09,MIC-7,use,60 mm,,J-1,,0.004 mm
    2026-06-01,BLOCKS,fail,50..100 mm,,,0.003 mm,
    2026-07-01,MIC-7,fail,50..75 mm,,,0.002 mm,
    2026-07-10,MIC-7,overturn,50..75 mm,,,,
    """
  stdout = """
    GAUGES IN DOUBT
    gauge   range       from             until            standing  why
    BLOCKS  50..100 mm  2026-01-05 pass  still open       recall    failed its check (line 5)
    MIC-7   50..75 mm   2026-02-10 pass  2026-07-01 pass  recall    calibrated against BLOCKS (line 3)

    ACCEPT J-1
      line 2  2026-01-05  BLOCKS had its last good check, 0..100 mm
      line 5  2026-06-01  BLOCKS failed its check, 50..100 mm
      line 3  2026-02-10  MIC-7 was checked against BLOCKS, 50..75 mm
      line 4  2026-03-09  MIC-7 was used on the job, 60 mm
      in doubt: 60 mm with MIC-7 on 2026-03-09 (line 4): error 0.003 mm (line 5), margin 0.004 mm

    Of 1 job, 0 to recall, 0 to review and 1 to accept.
    The failure of MIC-7 on line 6 was overturned by line 7.

    """
  with_tool(() => {
    expect run_command("assess -", input: input) == CommandResult { stdout }
  })
}

test "periods prints an overturn and its failure as passes" with scenarios {
  input = """
    {header}2026-01-05,MIC-7,pass,0..25 mm,,
    2026-06-01,MIC-7,fail,0..25 mm,,
    2026-06-10,MIC-7,overturn,0..25 mm,,
    """
  stdout = """
    gauge  range     from             until            standing     why
    MIC-7  0..25 mm  before the log   2026-01-05 pass  confirmed
    MIC-7  0..25 mm  2026-01-05 pass  2026-06-01 pass  confirmed
    MIC-7  0..25 mm  2026-06-01 pass  2026-06-10 pass  confirmed
    MIC-7  0..25 mm  2026-06-10 pass  still open       unconfirmed
    The failure of MIC-7 on line 3 was overturned by line 4.

    """
  with_tool(() => {
    expect run_command("periods -", input: input) == CommandResult { stdout }
  })
}

test "an overturned failure takes its reference's doubt, and the CSV has only the jobs"
    with scenarios {
  input = """
    {header}2026-01-05,BLOCKS,pass,0..100 mm,,
    2026-01-06,MIC-7,pass,0..25 mm,,
    2026-03-02,MIC-7,use,12 mm,,J-1
    2026-06-01,MIC-7,fail,0..25 mm,BLOCKS,
    2026-06-03,MIC-7,use,12 mm,,J-2
    2026-06-10,MIC-7,overturn,0..25 mm,,
    2026-06-15,MIC-7,use,12 mm,,J-3
    2026-07-01,BLOCKS,fail,0..100 mm,,
    """
  evidence: List<Str> = [
    "2026-01-05: BLOCKS had its last good check, 0..100 mm (line 2)",
    "2026-07-01: BLOCKS failed its check, 0..100 mm (line 9)",
    "2026-06-01: MIC-7 was checked against BLOCKS, 0..25 mm (line 5)",
    "2026-06-03: MIC-7 was used on the job, 12 mm (line 6)",
  ]
  expected =
    csv_of([csv_row("J-2", "recall", ["12 mm with MIC-7 on 2026-06-03 (line 6)"], evidence)])
  with_tool(() => {
    expect run_command("recall - --csv", input: input) == expected
  })
}

test "each report is that of a log with passes, and then the overturns" (seed: u64) with scenarios {
  lines = generators.overturning_log(seed)
  first = lines.first() else return
  if model.has_unclear_overturns(lines) or not model.idle_overturns(lines).is_empty() { return }
  overturned = model.overturned(lines)
  ending = overturned.keys().sorted().map(failure => {
    "The failure of G{lines[failure].gauge} on line {failure + 2} "
      + "was overturned by line {overturned[failure] + 2}.\n"
  })

  options = ["", " --csv", " --from G{first.gauge}", " --since 2026-01-05"]
  commands = options.flat_map(option => ["recall -{option}", "assess -{option}"]) + ["periods -"]
  with_tool(() => {
    for command in commands {
      var expected = run_command(command, input: weighed_text_of(model.as_passes(lines)))
      expect expected.exit_code == 0 and not expected.stdout.contains("overturn")
      if not command.ends_with("--csv") { expected.stdout.add(ending.join("")) }
      expect run_command(command, input: weighed_text_of(lines)) == expected
    }
  })
}

test "an overturn that overturns nothing is refused" with scenarios {
  input = """
    {header}2026-01-05,MIC-7,pass,0..25 mm,,
    2026-02-02,MIC-7,fail,0..25 mm,,
    2026-03-02,MIC-7,use,12 mm,,J-1
    2026-06-01,MIC-7,fail,0..25 mm,,
    2026-06-10,MIC-7,overturn,0..25 mm,,
    2026-06-11,MIC-7,overturn,0..25 mm,,
    """
  stderr = "lastgood: line 7: this overturns nothing: it must cover a whole failure from the last "
    + "day that MIC-7 failed before it, with no adjustment or overturn of that since\n"
  with_tool(() => {
    expect run_command("recall -", input: input) == CommandResult { exit_code: 1, stderr }
  })
}

test "an overturn that has a reference is refused" with scenarios {
  input = """
    {header}2026-01-05,BLOCKS,pass,0..100 mm,,
    2026-06-01,MIC-7,fail,0..25 mm,BLOCKS,
    2026-06-10,MIC-7,overturn,0..25 mm,BLOCKS,
    """
  stderr = "lastgood: line 4: an overturn is an outside laboratory's pass, "
    + "so \"against\" must be blank\n"
  with_tool(() => {
    expect run_command("periods -", input: input) == CommandResult { exit_code: 1, stderr }
  })
}

test "an overturn that shares its failure's day is refused in a newest-first log" with scenarios {
  input = """
    {header}2026-06-01,A,fail,0..25 mm,,
    2026-06-01,A,overturn,0..25 mm,,
    2026-02-01,A,use,10 mm,,J1
    2026-01-05,A,pass,0..25 mm,,
    """
  stderr = "lastgood: line 3: it isn't clear whether this or line 2 came first: "
    + "list the rows oldest first, or give these two different times\n"
  with_tool(() => {
    expect run_command("recall -", input: input) == CommandResult { exit_code: 1, stderr }
  })
}
