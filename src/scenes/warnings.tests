// The warnings about names that may be misspelled.
import server/scenarios { CommandResult, run_command }
import ../generators
import ../line { Line, gauge_count }
import ../model
import ../samples { header, text_of }
import ./tool { lab, with_tool }

test "a gauge that's never checked gets a warning" with scenarios {
  with_tool(() => {
    result = run_command("periods -", input: "{lab}2026-07-01,MIC7,use,60 mm,,J-106,\n")
    expect result.exit_code == 0
    expect result.stderr
      == "lastgood: warning: line 19: the log has no check of MIC7; is it misspelled?\n"
  })
}

test "a name that's misspelled in a failed check gets a warning" with scenarios {
  input = """
    {header}2026-01-05,MIC-7,pass,0..25 mm,,
    2026-02-01,MIC-7,use,10 mm,,J1
    2026-06-01,MIC7,fail,0..25 mm,,
    """
  stdout = """
    GAUGES IN DOUBT
    gauge  range     from            until       standing  why
    MIC7   0..25 mm  before the log  still open  recall    failed its check (line 4)

    Of 1 job, 0 to recall and 0 to review.

    """
  stderr =
    "lastgood: warning: line 4: MIC7 is in doubt, but nothing relies on it; is it misspelled?\n"
  with_tool(() => {
    expect run_command("recall -", input: input) == CommandResult { stdout, stderr }
  })
}

test "a name that's misspelled in a pass against a failed gauge gets a warning" with scenarios {
  input = """
    {header}2026-01-05,BLOCKS,pass,0..100 mm,,
    2026-01-06,MIC-7,pass,0..25 mm,,
    2026-02-10,MIC-07,pass,0..25 mm,BLOCKS,
    2026-03-01,MIC-7,use,10 mm,,J1
    2026-06-01,BLOCKS,fail,0..100 mm,,
    """
  stderr =
    "lastgood: warning: line 4: MIC-07 is in doubt, but nothing relies on it; is it misspelled?\n"
  with_tool(() => {
    expect run_command("recall - --csv", input: input)
      == CommandResult { stdout: "job,verdict,in doubt,evidence\n", stderr }
  })
}

fn warnings_in(result: CommandResult) -> List<Text> {
  result.stderr.lines().filter(line => line.contains("warning")).map(line => "{line}").sorted()
}

// Returns the warnings that the model calls for, when the options choose these causes.
fn expected_warnings(lines: [Line], is_chosen: fn(Line) -> Bool) -> List<Text> {
  worlds = model.worlds(lines)
  added = model.added_causes(worlds, is_chosen)
  var warnings = List<Text>()
  for gauge in 0..gauge_count {
    first =
      lines.find_where(line => line.gauge == gauge or line.references.has(gauge)) else continue
    is_in_doubt = worlds.any(((value, world)) => {
      model.is_on_scale(lines, gauge, value)
        and world
          .spans(gauge, cause => is_chosen(cause) or added.has(cause))
          .any(span => span.standing is "recall" | "review")
    })

    start = "lastgood: warning: line {first + 2}:"
    if is_in_doubt and not lines.any(line => line.relies_on(gauge)) {
      warnings.push("{start} G{gauge} is in doubt, but nothing relies on it; is it misspelled?")
    } else if not lines.any(line => line.gauge == gauge and line.kind is :pass | :failure) {
      warnings.push("{start} the log has no check of G{gauge}; is it misspelled?")
    }
  }

  warnings.sorted()
}

test "each gauge in doubt that nothing relies on gets one warning" (seed: u64) with scenarios {
  // In a short log, many gauges have no work.
  lines = generators.random_log(seed).first_items(8).sorted_by(line => line.time())
  first = lines.first() else return
  with_tool(() => {
    for options in ["", " --csv", " --from G{first.gauge}", " --since 2026-01-02", " --from X"] {
      result = run_command("recall -{options}", input: text_of(lines))
      expected = expected_warnings(lines, cause => {
        if options.contains("--from") { return options.ends_with("G{cause.gauge}") }
        not options.contains("--since") or cause.day >= 2
      })

      expect result.exit_code == if options == " --from X" { 2 } else { 0 }
      expect warnings_in(result) == expected
    }

    expect warnings_in(run_command("periods -", input: text_of(lines)))
      == expected_warnings(lines, _ => false)
  })
}
