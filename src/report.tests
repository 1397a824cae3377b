// These tests read the printed reports back, and compare them with the findings.
import ./assessments
import ./generators
import ./line { all_values }
import ./model
import ./samples { half_units, log_from, weighed_log_from }

// Returns the model's values in a printed range, such as ">-2..1 mm".
fn values_in(text: Str) -> List<Int> {
  if text == "its whole range" { return all_values }
  (low, rest) = text.cut(' ').0.cut_text("..")
  high = rest else low
  first = 2 * number(low.trim_prefix(">")) + if low.starts_with(">") { 1 } else { 0 }
  last = 2 * number(high.trim_prefix("<")) - if high.starts_with("<") { 1 } else { 0 }
  all_values.filter(value => first <= value <= last)
}

fn number(text: Str) -> Int { text.to_int() else panic("the report has a number here") }

fn values_of(list: [Range]) -> List<Int> {
  all_values.filter(value => list.any(range => range.overlaps(half_units(value))))
}

// Reads the number from a text that ends like "(line 7)".
fn cited_line(text: Str) -> Int { number(text.cut_last(' ').1?.trim_suffix(")") else "") }

// What a report says of one job.
data Listing {
  job: Text,
  verdict: Text,
  chain: List<Int>,              // by line
  uses: List<(Int, List<Int>)>,  // each one's line, and its values in doubt
}

fn listing_of(log: Logbook, recall: Recall) -> Listing {
  Evidence { verdict, use, chain } = recall.evidence
  var cited = List<EntryId>()
  if chain.since is some(since) { cited.push(since) }
  cited.extend([chain.origin] + chain.calibrations + [use])
  uses = recall.measurements.entry_list().sorted_by(each_use => {
    (log.entries[each_use.key].when.earliest(), Int(each_use.key))
  })

  Listing {
    job: log.jobs[recall.job],
    verdict: verdict.name,
    chain: cited.map(id => Int(id) + 2),
    uses: uses.map(each_use => (Int(each_use.key) + 2, values_of(each_use.value))),
  }
}

fn read_use(text: Str) -> (Int, List<Int>) {
  values = text.cut_text(" with ").0.split_text(" and ").flat_map(range => values_in(range))
  (cited_line(text), values)
}

fn read_section(text: Str) -> Listing {
  lines = text.lines()
  (verdict, job) = lines[0].cut(' ')
  chain = lines.filter_map(line => line.strip_prefix("  line "))
  uses = lines.filter_map(line => line.strip_prefix("  in doubt: "))
  Listing {
    job: job else "",
    verdict: verdict.lower_ascii(),
    chain: chain.map(line => number(line.cut(' ').0)),
    uses: uses.map(use => read_use(use)),
  }
}

test "the report and the CSV each give every job, with its chain and its values" (seed: u64) {
  log = log_from(generators.random_log(seed))
  findings = recalls.investigate(log, Scope {})
  expected = findings.recalls.map(recall => listing_of(log, recall))

  report = findings_text(log, Scope {}, findings)
  sections = report.split_text("\n\n").filter(section => section.starts_with("RE"))
  expect sections.map(section => read_section(section)) == expected

  to_recall = expected.count(listing => listing.verdict == "recall")
  expect report.ends_with(", {to_recall} to recall and {expected.size - to_recall} to review.\n")

  // A cell that begins with a minus sign is disarmed, as a formula is.
  csv_rows = csv.rows(recalls_csv(log, findings), ',')
  expect expected == csv_rows[1..].map(row => Listing {
    job: row[0],
    verdict: row[1],
    uses: row[2].replace("'-", "-").split_text("; ").map(use => read_use(use)),
    chain: row[3].split_text("; ").map(sentence => cited_line(sentence)),
  })
}

test "a table of periods has a row for each, with its gauge, values and standing" (seed: u64) {
  log = log_from(generators.random_log(seed))
  items = periods.all_periods(log)
  printed = periods_text(log, items)
  lines = printed.lines()
  expect lines.size == items.size + 1
  for at, item in items {
    cells =
      lines[at + 1].split_text("  ").map(cell => cell.trim()).filter(cell => not cell.is_empty())
    expect cells[0] == log.gauges[item.period.gauge].name
    expect values_in(cells[1]) == values_of([item.range])
    expect cells[4] == samples.span_of(item.period).standing
    if item.period.standing is :doubtful(_, reason) {
      expect cited_line(cells[5]) == Int(reason.entry) + 2
    }
  }
}

test "a weighed job has recall's uses in doubt, each with the model's figures" (seed: u64) {
  lines = generators.assessed_log(seed)
  worlds = model.worlds(lines)
  log = weighed_log_from(lines)
  plain = recalls.investigate(log, Scope {})
  weighed = assessments.assess(log, Scope {})
  sections = findings_text(log, Scope {}, weighed).split_text("\n\n").list()
  csv_rows = csv.rows(recalls_csv(log, weighed), ',')
  for at, recall in weighed.recalls {
    unweighed =
      plain.recalls.first_where(other => other.job == recall.job) else panic("it's listed")
    expected = measurement_lines(log, plain, unweighed).map(text => {
      use = lines[cited_line(text) - 2]
      (named, has_more) = model.named_terms(model.terms(lines, worlds, use))
      var terms = named.map(((cause, size)) => {
        "{size.map(units => "{units} {use.unit()}") else "unknown"} (line {cause.number})"
      })

      if has_more {
        terms.insert(named.count(((_, size)) => size is none), "more unknown")
      }

      margin = use.amount.map(units => "margin {units} {use.unit()}") else "no margin"
      "{text}: error {terms.join(" + ")}, {margin}"
    })

    (verdict, job) = (recall.evidence.verdict.name, log.jobs[recall.job])
    section = sections[at + 1].lines()
    expect section[0] == "{verdict.upper_ascii()} {job}"
    expect section.filter_map(line => line.strip_prefix("  in doubt: ")).join("\n")
      == expected.join("\n")
    expect csv_rows[at + 1][..3].map(cell => cell.replace("'-", "-"))
      == [job, "{verdict}", expected.join("; ")]
  }
}
