// What `periods` and `recall` print.
import csv
import server/scenarios { CommandResult, run_command }
import ../samples { header }
import ./tool { csv_of, csv_row, lab, recall_csv, with_tool }

const lab_periods: Str = embed "../../test/expected/periods.txt"
const lab_recall: Str = embed "../../test/expected/recall.txt"

fn indented(text: Str) -> Text {
  text.lines().map(line => if line.is_empty() { "\n" } else { "    {line}\n" }).join("")
}

const readme: Str = embed "../../README.md"
const short_log: Str = embed "../../examples/short.csv"

test "the first run in README.md goes as shown" with scenarios {
  with_tool(() => {
    result = run_command("recall -", input: short_log)
    expect result.exit_code == 0 and result.stderr.is_empty()
    for shown in [short_log, result.stdout] { expect readme.contains("\n\n{indented(shown)}\n") }
  })
}

test "periods lists the example's service periods, from a file or standard input" with scenarios {
  with_tool(() => {
    expect run_command("periods lab.csv") == CommandResult { stdout: lab_periods }
    expect run_command("periods -", input: lab) == CommandResult { stdout: lab_periods }
  })
}

test "periods keeps a row whole where an adjustment is at other values" with scenarios {
  input = """
    {header}2026-01-05,A,pass,0..100 mm,,
    2026-03-01,A,fail,40..60 mm,,
    2026-03-01,A,adjust,40..60 mm,,
    2026-04-01,A,pass,0..100 mm,,
    """
  stdout = """
    gauge  range        from               until              standing     why
    A      0..100 mm    before the log     2026-01-05 pass    confirmed
    A      0..<40 mm    2026-01-05 pass    2026-04-01 pass    confirmed
    A      40..60 mm    2026-01-05 pass    2026-03-01 fail    recall       failed its check (line 3)
    A      >60..100 mm  2026-01-05 pass    2026-04-01 pass    confirmed
    A      40..60 mm    2026-03-01 fail    2026-03-01 adjust  recall       failed its check (line 3)
    A      40..60 mm    2026-03-01 adjust  2026-04-01 pass    recall       failed its check (line 3)
    A      0..100 mm    2026-04-01 pass    still open         unconfirmed

    """
  with_tool(() => {
    expect run_command("periods -", input: input) == CommandResult { stdout }
  })
}

test "recall lists the example's gauges and jobs" with scenarios {
  with_tool(() => {
    expect run_command("recall lab.csv") == CommandResult { stdout: lab_recall }
  })
}

test "recall says so when nothing is in doubt" with scenarios {
  with_tool(() => {
    input = "{header}2026-01-01,A,pass,1 V,,\n2026-01-02,A,use,1 V,,J1\n"
    expect run_command("recall -", input: input)
      == CommandResult { stdout: "Of 1 job, 0 to recall and 0 to review.\n" }
  })
}

test "a dropped gauge with no range on record is in doubt over all of it" with scenarios {
  with_tool(() => {
    expect run_command("recall -", input: "{header}2026-01-01,A,drop,,,\n").stdout
      .contains("A      its whole range  2026-01-01 drop  still open  review")
  })
}

test "a chain names an adjustment wherever one is part of it" with scenarios {
  input = """
    {header}2026-01-01,A,pass,0..9 V,,
    2026-01-01,A,adjust,,,
    2026-02-01 09:30,B,adjust,1..5 V,A,
    2026-03-01,B,use,5 V,,J1
    2026-04-01,A,adjust,,,
    """
  chain = """
    REVIEW J1
      line 3  2026-01-01        A was last adjusted after a check
      line 6  2026-04-01        A was adjusted with no check first
      line 4  2026-02-01 09:30  B was adjusted against A, 1..5 V
      line 5  2026-03-01        B was used on the job, 5 V
    """
  with_tool(() => {
    expect run_command("recall -", input: input).stdout.contains(chain)
  })
}

test "a chain doesn't call an adjustment the last when a blind one followed" with scenarios {
  input = """
    {header}2026-01-01,A,pass,1 V,,
    2026-01-01,A,adjust,,,
    2026-01-02,A,use,1 V,,J1
    2026-01-03,A,adjust,,,
    2026-01-04,A,fail,1 V,,
    """
  with_tool(() => {
    expect run_command("recall -", input: input).stdout
      .contains("RECALL J1\n  line 3  2026-01-01  A was last adjusted after a check\n")
  })
}

test "--csv gives each job one row, and disarms a formula" with scenarios {
  input = "{header}2026-01-01,A,fail,0..9 V,,\n2026-01-02,A,use,5..20 V,,=1+1\n"
  with_tool(() => {
    result = run_command("recall - --csv", input: input)
    expect csv.rows(result.stdout, ',') == [
      ["job", "verdict", "in doubt", "evidence"],
      [
        "'=1+1",
        "recall",
        "5..9 V with A on 2026-01-02 (line 3)",
        "2026-01-01: A failed its check, 0..9 V (line 2); "
          + "2026-01-02: A was used on the job, 5..20 V (line 3)",
      ],
    ]
  })
}

test "--csv disarms a negative value too, and gives a gauge its first spelling" with scenarios {
  rows = """
    2026-01-05,TC-1,pass,-40..100 °C,,
    2026-02-01,tc–1,use,-20 °C,,=J1
    2026-06-01,TC-1,fail,-40..0 °C,,
    """
  expected = csv_row(
    "'=J1",
    "recall",
    ["'-20 °C with TC-1 on 2026-02-01 (line 3)"],
    [
      "2026-01-05: TC-1 had its last good check, -40..100 °C (line 2)",
      "2026-06-01: TC-1 failed its check, -40..0 °C (line 4)",
      "2026-02-01: TC-1 was used on the job, -20 °C (line 3)",
    ],
  )
  with_tool(() => { expect recall_csv(rows) == csv_of([expected]) })
}
