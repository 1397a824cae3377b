// These tests run the real main on a simulated machine.
import server/scenarios { CommandResult, run_command, start_command, write_file }

const lab: Str = embed "../examples/lab.csv"
const lab_periods: Str = embed "../test/expected/periods.txt"
const header = "date,gauge,event,range,against,job\n"

fn with_tool(scene: fn()) {
  scenarios.run(main, autostart: false, files: [("lab.csv", lab)], scene)
}

test "periods lists the example's service periods, from a file or standard input" with scenarios {
  with_tool(() => {
    expect run_command("periods lab.csv") == CommandResult { stdout: lab_periods }
    expect run_command("periods -", input: lab) == CommandResult { stdout: lab_periods }
  })
}

test "a log that's wrong gives 1, and no report" with scenarios {
  with_tool(() => {
    expect run_command("periods -", input: "{header}2026-01-01,A,fail,,,\n")
      == CommandResult { exit_code: 1, stderr: "lastgood: line 2: the range is missing\n" }
    write_file("latin.csv", [u8(0xb5), 'm'])
    expect run_command("periods latin.csv")
      == CommandResult { exit_code: 1, stderr: "lastgood: the log isn't UTF-8 text\n" }
  })
}

test "a missing file or command gives 2" with scenarios {
  with_tool(() => {
    expect run_command("periods x")
      == CommandResult { exit_code: 2, stderr: "lastgood: \"x\": no such file or folder\n" }
    expect run_command("").exit_code == 2
  })
}

test "a gauge that's never checked gets a warning" with scenarios {
  with_tool(() => {
    result = run_command("periods -", input: "{lab}2026-07-01,MIC7,use,60 mm,,J-106,\n")
    expect result.exit_code == 0
    expect result.stderr
      == "lastgood: warning: line 19: the log has no check of MIC7; is it misspelled?\n"
  })
}

test "a reader that goes away ends the tool with 141" with scenarios {
  with_tool(() => {
    process = start_command("periods lab.csv")
    process.close_output()
    expect process.wait_for_exit(1m) == 141
  })
}
