// The runs that end with no report, and their exit codes.
import time
import server/scenarios { CommandResult, move_clock, run_command, start_command, write_file }
import ../generators
import ../samples { header, text_of }
import ./tool { csv_of, csv_row, lab, with_tool }

test "a missing file or command gives 2" with scenarios {
  with_tool(() => {
    expect run_command("periods x")
      == CommandResult { exit_code: 2, stderr: "lastgood: \"x\": no such file or folder\n" }
    expect run_command("").exit_code == 2
  })
}

test "a reader that goes away ends the tool with 141" with scenarios {
  with_tool(() => {
    process = start_command("periods lab.csv")
    process.close_output()
    expect process.wait_for_exit(1m) == 141
  })
}

test "a log that's wrong gives 1, and no report" with scenarios {
  with_tool(() => {
    expect run_command("periods -", input: "{header}2026-01-01,A,fail,,,\n")
      == CommandResult { exit_code: 1, stderr: "lastgood: line 2: the range is missing\n" }
    write_file("latin.csv", [u8(0xb5), 'm'])
    expect run_command("periods latin.csv")
      == CommandResult { exit_code: 1, stderr: "lastgood: the log isn't UTF-8 text\n" }
  })
}

test "a name with a direction mark in it is refused" with scenarios {
  rows = "2026-01-05,A,pass,0..25 mm,,\n2026-02-01,A\u{200e},use,10 mm,,J1\n"
  stderr = "lastgood: line 3: \"gauge\" has a control character in it\n"
  with_tool(() => {
    expect run_command("recall -", input: header + rows) == CommandResult { exit_code: 1, stderr }
  })
}

const stray_quote = "a stray quote may have swallowed rows: a cell here runs over several lines, "
  + "and has what looks like a row in it\n"

test "quotes that make columns of a log's only row are refused" with scenarios {
  input = "{header.trim()},\"\n\",2026-06-01,A,fail,0..25 mm,B,J\n"
  with_tool(() => {
    expect run_command("recall -", input: input)
      == CommandResult { exit_code: 1, stderr: "lastgood: line 1: {stray_quote}" }
  })
}

test "ditto marks that swallow a failure are refused" with scenarios {
  input = """
    date,gauge,event,range,against,job,notes
    2026-01-05,A,pass,0..25 mm,,,bench 2
    2026-02-01,A,use,10 mm,,J1,"
    2026-06-01,A,fail,0..25 mm,,,"

    """
  stderr = "lastgood: line 3: {stray_quote}"
  with_tool(() => {
    for command in ["recall", "periods"] {
      expect run_command("{command} -", input: input) == CommandResult { exit_code: 1, stderr }
    }

    weighed = input.replace(",notes", ",error,margin,notes").replace(",\"", ",,,\"")
    expect run_command("assess -", input: weighed.replace(",bench", ",,,bench"))
      == CommandResult { exit_code: 1, stderr }
  })
}

test "other notes of several lines are read" with scenarios {
  input = """
    date,gauge,event,range,against,job,notes
    2026-01-05,A,pass,0..25 mm,,,"tested at 0, 5, 10, 15, 20, 25 mm
    did not fail, though the anvil is worn"
    2026-02-01,A,use,10 mm,,J1,"by eye:
    pass"
    2026-06-01,A,fail,0..25 mm,,,"pass,pass,pass,fail,pass,pass"

    """
  evidence: List<Str> = [
    "2026-01-05: A had its last good check, 0..25 mm (line 2)",
    "2026-06-01: A failed its check, 0..25 mm (line 6)",
    "2026-02-01: A was used on the job, 10 mm (line 4)",
  ]
  expected = csv_of([csv_row("J1", "recall", ["10 mm with A on 2026-02-01 (line 4)"], evidence)])
  with_tool(() => {
    expect run_command("recall - --csv", input: input) == expected
  })
}

fn set_clock(utc: Str) {
  move_clock((time.parse(utc) else panic("the test's time is valid")) - Clock.now())
}

test "a pass that's dated in the future is refused, and doesn't clear a drop" with scenarios {
  input = """
    {header}2026-01-05,A,pass,0..100 mm,,
    2026-02-01,A,drop,,,
    2026-03-01,A,use,90 mm,,J1
    2206-04-01,A,pass,0..100 mm,,
    """
  stderr = "lastgood: line 5: 2206-04-01 is later than tomorrow, by this machine's clock in UTC\n"
  with_tool(() => {
    expect run_command("recall -", input: input) == CommandResult { exit_code: 1, stderr }
  })
}

test "any row is refused exactly when it's dated later than tomorrow" with scenarios {
  now = each("2027-12-31T00:00:00Z", "2027-12-31T23:59:00Z")
  command = each("recall -", "recall - --csv --from A --since 2026-01-01", "periods -")
  row = each("pass,1 V,,", "fail,1 V,,", "adjust,,,", "drop,,,", "use,1 V,,J1")
  with_tool(() => {
    set_clock(now)
    for date in ["2028-01-01", "2028-01-01 23:59", "2028-01-02", "2028-01-02 00:00", "9999-12-31"] {
      input = "{header}2026-01-01,A,pass,1 V,,\n{date},B,{row}\n2026-01-02,B,pass,1 V,,"
      result = run_command(command, input: input)
      if date.starts_with("2028-01-01") {
        expect result.exit_code == 0
      } else {
        stderr = "lastgood: line 3: {date} is later than tomorrow, by this machine's clock in UTC\n"
        expect result == CommandResult { exit_code: 1, stderr }
      }
    }
  })
}

test "the day of a run decides only whether the log is refused" (seed: u64) with scenarios {
  lines = generators.random_log(seed)
  last_day = lines.map(line => line.day).max() else return
  command = each("recall -", "recall - --csv", "periods -")
  with_tool(() => {
    set_clock("2099-01-01T00:00:00Z")
    long_after = run_command(command, input: text_of(lines))
    expect long_after.exit_code == 0

    set_clock("2026-01-{last_day.zero_pad(2)}T12:00:00Z")
    for _ in ["the last row's day", "the day before"] {
      expect run_command(command, input: text_of(lines)) == long_after
      move_clock(-24h)
    }

    too_soon = run_command(command, input: text_of(lines))
    expect too_soon.exit_code == 1 and too_soon.stdout.is_empty()
  })
}
