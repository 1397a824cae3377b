import ./model
import ./samples { log_from, log_of }

fn unsound_lines(rows: Str) -> List<Size> {
  log = log_of(rows)
  unsound_failures(log).keys().map(id => log.entries[id].line).sorted()
}

test "a failure is unsound if any reference was in doubt then, at any of its values" {
  rows = """
    2026-03-01,B,fail,0..50 mm,X;A,
    2026-03-01,C,fail,0..49 mm,A,
    2026-01-01,D,fail,0..50 mm,A,
    2026-02-01,A,pass,0..100 mm,,
    """
  cause = each("2026-04-01,A,fail", "2026-04-01,A,adjust", "2026-02-02,A,drop")
  expect unsound_lines("{rows}\n{cause},50..100 mm,,") == [2]
}

test "a failure is unsound if its own doubt had reached its reference" {
  expect unsound_lines("2026-01-01,B,pass,1 mm,A,\n2026-02-01,A,fail,1 mm,B,") == [3]
}

test "the unsound failures match a plain model" (seed: u64) {
  lines = model.random_log(seed)
  worlds = model.worlds(lines)
  found = unsound_failures(log_from(lines))
  for row, line in lines {
    expect found.has(EntryId(row))
      == (line.kind == :failure and model.had_doubtful_reference(worlds, line))
  }
}
