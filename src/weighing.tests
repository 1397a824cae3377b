import random

fn failure(row: Size, gauge: Size, size: Amount?) -> Term {
  Term { origin: EntryId(row), gauge: GaugeId(gauge), is_failure: true, size }
}

fn dropped(row: Size, gauge: Size) -> Term {
  Term { ..failure(row, gauge, none), is_failure: false }
}

test "the unknown come first, then each gauge's largest, with ties in the log's order" (seed: u64) {
  kept = [dropped(6, 0), failure(7, 0, none), failure(5, 2, 9), failure(1, 1, 3), failure(2, 0, 3)]
  var causes: List<Term> = [failure(0, 0, 2), failure(3, 0, 3), failure(4, 2, 8)]
  for _ in 0..2 { causes.extend(kept) }
  var rng = random.new(seed), tally = Tally.new()
  rng.shuffle(edit causes)
  for cause in causes { _ = tally.add(cause) }
  expect tally.figures().terms == kept
}

test "a tally names its first three drops and adjustments, and every failure" (seed: u64) {
  var rng = random.new(seed), tally = Tally.new(), other = Tally.new()
  drops = each(0..=5)
  var causes = List.filled_by(drops, row => dropped(2 * row, row))
    + List.filled_by(5, row => failure(2 * row + 1, 0, none))
  expected = causes.filter(term => term.is_failure or Int(term.origin) <= 4)
  causes.extend(copy causes)
  rng.shuffle(edit causes)
  for cause in causes {
    _ = if rng.below(2) == 0 { tally.add(cause) } else { other.add(cause) }
  }

  _ = tally.add_all(other)
  expect tally.figures()
    == Figures { terms: expected.sorted_by(term => term.origin), has_more: drops > 3 }
  expect not tally.add_all(other)
}

test "a sum that just meets the margin is accepted, and one that's more is recalled" {
  terms = [failure(0, 0, 200), failure(1, 1, 100)]
  expect verdict_for(terms, each(300, 301)) == :accept
  expect verdict_for(terms, each(0, 200, 299)) == :recall
}

test "a failure is recalled if its size or the margin is unknown" {
  expect verdict_for([failure(0, 0, none), failure(1, 1, 1)], 1000) == :recall
  expect verdict_for([failure(0, 0, 1)], none) == :recall
}

test "a drop calls for review whatever the margin, unless the failures call for recall" {
  expect verdict_for([dropped(0, 0)], none) == :review
  expect verdict_for([dropped(0, 0)], each(0, 1000)) == :review
  expect verdict_for([dropped(0, 0), failure(1, 1, 5)], 5) == :review
  expect verdict_for([dropped(0, 0), failure(1, 1, 5)], 4) == :recall
}

test "sizes that add up to more than an Int holds are recalled" {
  largest: Amount = 999_999_999_999_999_999
  expect verdict_for(List.filled_by(each(2, 10, 19), at => failure(at, at, largest)), largest)
    == :recall
}
