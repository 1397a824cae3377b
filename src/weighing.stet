// Weighs the causes that reach one use against its margin.
import ./logbook { EntryId, GaugeId }
import ./ranges { Amount }
import ./verdicts { Verdict }

// A failure, a drop or a blind adjustment of a gauge, with its size if that's known.
pub data Term { origin: EntryId, gauge: GaugeId, is_failure: Bool, size: Amount? }
  where is_failure or size is none

// A key that puts the unknown first, and then the largest, with ties in the log's order.
pub fn Term.rank(self) -> (Bool, Int, Int) { (@size is not none, -(@size else 0), Int(@origin)) }

pub fn Term.unsized(self) -> Term { Term { ..self, size: none } }

// It's the cause itself, or if that has a known size, one of the same gauge that's at least as
// large.
pub spec fn Term.stands_for(self, cause: Term) -> Bool {
  match cause.size {
    some(size) => @gauge == cause.gauge and @size is some(mine) and mine >= size
    none => self == cause
  }
}

// Each failure of unknown size has a term of its own, and a gauge's known sizes share one.
type Slot = unknown(Term) | known(GaugeId)

fn Term.slot(self) -> Slot {
  if @size is none { :unknown(self) } else { :known(@gauge) }
}

const max_others = 3

// Collects the causes that reach one use, in any order and any number of times.
pub type Tally {
  failures: Map<Slot, Term> = Map(),
  others: List<Term> = [],              // the first few drops and adjustments, in the log's order
  pub readonly has_more: Bool = false,  // whether any of those were left out
}
  claim every slot, term in @failures { term.slot() == slot and term.is_failure }
  claim every term in @others { not term.is_failure }
  claim not @has_more or not @others.is_empty()

pub spec fn Tally.covers(self, cause: Term) -> Bool {
  if not cause.is_failure { return @names(cause) or @has_more }
  @failures.get(cause.slot()) is some(term) and term.stands_for(cause)
}

// Says whether it has a term for this drop or adjustment.
pub fn Tally.names(self, other: Term) -> Bool { @others.has(other) }

pub spec fn Tally.includes(self, other: Tally) -> Bool {
  every cause: Term {
    if other.covers(cause) { @covers(cause) }
  }
}

pub fn Tally.new() -> Tally {
  claim every cause: Term { not result.covers(cause) and not result.names(cause) }

  Tally {}
}

pub fn Tally.is_empty(self) -> Bool {
  claim every cause: Term { not (result and @covers(cause)) }

  @failures.is_empty() and @others.is_empty()
}

pub fn Tally.first_other(self) -> Term? {
  claim if result is some(term) { @names(term) }

  @others.first()
}

// Says whether it has this failure with no size.
pub fn Tally.has_unsized(self, failure: Term) -> Bool {
  claim if failure.is_failure { result == @covers(failure.unsized()) }

  @failures.has(:unknown(failure.unsized()))
}

// Returns true if that changed anything.
pub fn Tally.add(edit self, cause: Term) -> Bool {
  claim @includes(old self) and @covers(cause)
  claim every other: Term {
    if other.is_failure {
      @covers(other) == ((old self).covers(other) or cause.stands_for(other))
    }
  }

  claim every other: Term {
    if @names(other) {
      (old self).names(other) or (other == cause and not cause.is_failure)
    }
  }

  claim result or identical(self, old self)

  if not cause.is_failure {
    if @others.has(cause) { return false }
    at = @others.count(other => other.origin < cause.origin)
    if at == max_others { return not replace(edit @has_more, true) }
    @others.insert(at, cause)
    if @others.size > max_others {
      @others.truncate(max_others)
      @has_more = true
    }

    return true
  }

  if @failures.get(cause.slot()) is some(kept) and kept.rank() <= cause.rank() { return false }
  @failures[cause.slot()] = cause
  true
}

pub fn Tally.add_all(edit self, other: Tally) -> Bool {
  claim @includes(old self) and @includes(other)
  claim every term: Term {
    if @names(term) { (old self).names(term) or other.names(term) }
  }

  claim result or identical(self, old self)

  var has_changed = false
  for _, cause in other.failures {
    invariant every slot, done in other.failures { _rest.has(slot) or @covers(done) }

    if @add(cause) { has_changed = true }
  }

  for at, cause in other.others {
    invariant every _, done in other.failures { @covers(done) }
    invariant every done in other.others[..at] { @covers(done) }

    if @add(cause) { has_changed = true }
  }

  if other.has_more and not replace(edit @has_more, true) { has_changed = true }
  has_changed
}

pub fn Tally.terms(self) -> List<Term> {
  claim every cause: Term {
    (if cause.is_failure { @covers(cause) } else { @names(cause) })
      == result.any(term => term.stands_for(cause))
  }

  // A drop or an adjustment that's left out still leaves one that's named.
  claim if @has_more { result.any(term => not term.is_failure) }

  (@failures.values() + @others).sorted_by(term => term.rank())
}

// Every size is known, and their sum is within the margin.
pub spec fn is_borne(terms: [Term], margin: Amount?) -> Bool {
  terms.is_empty()
    or ((every term in terms { term.size is not none })
      and margin is some(limit)
      and terms.sum(term => term.size else 0) <= limit)
}

pub fn verdict_for(terms: [Term], margin: Amount?) -> Verdict {
  claim (result == :recall) == not is_borne(terms.filter(term => term.is_failure), margin)
  claim (result == :accept) == is_borne(terms, margin)

  failures = terms.filter(term => term.is_failure)
  if not failures.is_empty() and not are_within(failures, margin) { return :recall }
  if failures.size < terms.size { :review } else { :accept }
}

fn are_within(failures: [Term], margin: Amount?) -> Bool {
  claim failures.is_empty() or result == is_borne(failures, margin)

  var spare = margin else return false
  for failure in failures {
    size = failure.size else return false
    if size > spare { return false }
    spare -= size
  }

  true
}
