import ./generators
import ./model
import ./ranges
import ./samples { log_from, log_of, weighed_log_from, weighed_log_of }

fn unsound_lines(rows: Str) -> List<Size> {
  log = log_of(rows)
  unsound_failures(log).keys().map(id => log.entries[id].line).sorted()
}

test "a failure is unsound if any reference was in doubt then, at any of its values" {
  rows = """
    2026-03-01,B,fail,0..50 mm,X;A,
    2026-03-01,C,fail,0..49 mm,A,
    2026-01-01,D,fail,0..50 mm,A,
    2026-02-01,A,pass,0..100 mm,,
    """
  cause = each("2026-04-01,A,fail", "2026-04-01,A,adjust", "2026-02-02,A,drop")
  expect unsound_lines("{rows}\n{cause},50..100 mm,,") == [2]
}

test "a failure is unsound if its own doubt had reached its reference" {
  expect unsound_lines("2026-01-01,B,pass,1 mm,A,\n2026-02-01,A,fail,1 mm,B,") == [3]
}

test "the unsound failures match a plain model" (seed: u64) {
  lines = generators.random_log(seed)
  worlds = model.worlds(lines)
  found = unsound_failures(log_from(lines))
  for row, line in lines {
    expect found.has(EntryId(row))
      == (line.kind == :failure and model.had_doubtful_reference(worlds, line))
  }
}

// Describes each term by its line and its size.
fn terms_of(log: Logbook, reach: Reach) -> List<Text> {
  reach.tally.figures().terms.map(term => {
    "{log.entries[term.origin].line}: {term.size.map(size => ranges.amount_text(size)) else "?"}"
  })
}

// The terms for the use in the first of these rows.
fn first_terms(rows: Str) -> List<Text> {
  log = weighed_log_of(rows)
  reaches = by_use(log)
  terms_of(log, reaches.get(EntryId(0)) else return [])
}

test "a drop counts only at the values that no failure measured" {
  rows = "2026-02-01,A,use,0..10 mm,,J1,,\n2026-01-01,A,drop,,,,,\n2026-03-01,A,fail"
  expect first_terms("{rows},0..10 mm,,,1 mm,") == ["4: 1"]
  expect first_terms("{rows},0..9.9 mm,,,1 mm,") == ["3: ?", "4: 1"]
}

test "only an adjustment at the same values keeps a failure from measuring a drop" {
  rows = """
    2026-02-20,A,use,5 mm,,J1,,
    2026-01-01,A,drop,,,,,
    2026-03-01,A,fail,0..10 mm,,,1 mm,
    """
  expect first_terms("{rows}\n2026-02-01,A,adjust,5 mm,,,,") == ["3: ?", "4: 1"]
  expect first_terms("{rows}\n2026-02-01,A,adjust,6..10 mm,,,,") == ["4: 1"]
  expect first_terms("{rows}\n2026-03-02,A,adjust,,,,,") == ["5: ?", "4: 1"]
}

test "a failure before a drop doesn't measure it" {
  rows = "2026-03-01,A,use,5 mm,,J1,,\n2026-01-01,A,fail,5 mm,,,1 mm,\n2026-01-02,A,drop,,,,,"
  expect first_terms(rows) == ["4: ?", "3: 1"]
}

test "a nearer failure doesn't hide a larger one, or one further up the chain" {
  rows = """
    2026-03-01,B,use,5 mm,,J1,,
    2026-01-01,A,fail,5 mm,,,2 mm,
    2026-01-02,B,fail,5 mm,,,9 mm,
    2026-01-03,B,pass,5 mm,A,,,
    2026-01-04,B,fail,5 mm,,,1 mm,
    """
  expect first_terms(rows) == ["4: 9", "3: 2"]
}

test "each use's terms match a plain model, and its leads are the first of them" (seed: u64) {
  lines = generators.assessed_log(seed)
  worlds = model.worlds(lines)
  log = weighed_log_from(lines)
  reaches = by_use(log)
  for row, use in lines {
    all = if use.kind == :use { model.terms(lines, worlds, use) } else { [] }
    (expected, has_more) = model.named_terms(all)
    expect reaches.has(EntryId(row)) == not expected.is_empty()
    reach = reaches.get(EntryId(row)) else continue
    expect terms_of(log, reach)
      == expected.map(((cause, size)) => "{cause.number}: {size.map(units => "{units}") else "?"}")

    expect reach.tally.figures().has_more == has_more
    terms = reach.tally.figures().terms
    expect reach.first_failure?.term == terms.first_where(term => term.is_failure)
    expect reach.first_disturbance?.term == terms.first_where(term => not term.is_failure)
  }
}

test "a smaller failure still counts where the larger one doesn't reach" {
  rows = """
    2026-02-01,A,fail,5 mm,,,1 mm,
    2026-02-01,A,adjust,,,,,
    2026-03-01,A,fail,5 mm,,,2 mm,
    """
  expect first_terms("2026-01-01,A,use,5 mm,,J1,,\n{rows}") == ["3: 1"]
  expect first_terms("2026-02-02,A,use,5 mm,,J1,,\n{rows}") == ["5: 2"]
}

test "a failure that's unknown for a use has no size there, and hides no smaller one" {
  rows = """
    2026-01-01,A,fail,0..9 mm,,,5 mm,
    2026-01-01,A,adjust,5..9 mm,,,,
    2026-01-02,A,adjust,5..9 mm,,,,
    2026-01-03,A,fail,0..4 mm,,,2 mm,
    2026-01-04,A,fail,0..4 mm,,,1 mm,
    """
  expect first_terms("2026-02-01,A,use,0..4 mm,,J1,,\n{rows}") == ["3: 5"]
  expect first_terms("2026-02-01,A,use,0..9 mm,,J1,,\n{rows}") == ["3: ?", "6: 2"]
}
