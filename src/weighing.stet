// Weighs the causes that reach one use against its margin.
//
// A cause is a failure or a *disturbance*, which is a drop or a blind adjustment. It's *unknown* if
// it has no size. A disturbance always is, and a failure is unless its error can be relied on.
import ./logbook { EntryId, GaugeId }
import ./ranges { Amount }
import ./verdicts { Verdict }

// One of a gauge's causes, with its size if that's known.
pub data Term { origin: EntryId, gauge: GaugeId, is_failure: Bool, size: Amount? }
  where is_failure or size is none

// A key that puts the unknown first, and then the largest, with ties in the log's order.
pub fn Term.rank(self) -> (Bool, Int, Int) { (@size is not none, -(@size else 0), Int(@origin)) }

pub fn Term.as_unknown(self) -> Term { Term { ..self, size: none } }

// It's the cause itself, or if that has a known size, one of the same gauge that's at least as
// large.
pub spec fn Term.stands_for(self, cause: Term) -> Bool {
  match cause.size {
    some(size) => @gauge == cause.gauge and @size is some(mine) and mine >= size
    none => self == cause
  }
}

// Each failure of unknown size has a term of its own, and a gauge's known sizes share one.
type Slot = unknown(Term) | known(GaugeId)

fn Term.slot(self) -> Slot {
  if @size is none { :unknown(self) } else { :known(@gauge) }
}

// A gauge that's zeroed before each use would otherwise have thousands in each line of the report.
const max_disturbances = 3

// Collects the causes that reach one use, in any order and any number of times.
pub type Tally {
  failures: Map<Slot, Term> = Map(),
  disturbances: List<Term> = [],  // the first few, in the log's order
  has_more: Bool = false,         // whether any of those were left out
}
  claim every slot, term in @failures { term.slot() == slot and term.is_failure }
  claim every term in @disturbances { not term.is_failure }
  claim not @has_more or not @disturbances.is_empty()

// The tally allows for this cause. Once it has left out a disturbance, it allows for every one:
// `more unknown` stands for them all, and those that are named already keep the use from being
// accepted, so no other could change its verdict. `names` says which ones really reach it.
pub spec fn Tally.covers(self, cause: Term) -> Bool {
  if not cause.is_failure { return @names(cause) or @has_more }
  @failures.get(cause.slot()) is some(term) and term.stands_for(cause)
}

// Says whether it has a term for this disturbance.
pub fn Tally.names(self, disturbance: Term) -> Bool { @disturbances.has(disturbance) }

pub spec fn Tally.includes(self, other: Tally) -> Bool {
  every cause: Term {
    if other.covers(cause) { @covers(cause) }
  }
}

pub fn Tally.new() -> Tally {
  claim every cause: Term { not result.covers(cause) and not result.names(cause) }

  Tally {}
}

pub fn Tally.is_empty(self) -> Bool {
  claim every cause: Term { not (result and @covers(cause)) }

  @failures.is_empty() and @disturbances.is_empty()
}

pub fn Tally.first_disturbance(self) -> Term? {
  claim if result is some(term) { @names(term) }

  @disturbances.first()
}

// Says whether it has this failure as unknown.
pub fn Tally.has_unknown(self, failure: Term) -> Bool {
  claim if failure.is_failure { result == @covers(failure.as_unknown()) }

  @failures.has(:unknown(failure.as_unknown()))
}

// Returns true if that changed anything.
pub fn Tally.add(edit self, cause: Term) -> Bool {
  claim @includes(old self) and @covers(cause)
  claim every other: Term {
    if other.is_failure {
      @covers(other) == ((old self).covers(other) or cause.stands_for(other))
    }
  }

  claim every other: Term {
    if @names(other) {
      (old self).names(other) or (other == cause and not cause.is_failure)
    }
  }

  claim result or identical(self, old self)

  if not cause.is_failure {
    if @disturbances.has(cause) { return false }
    at = @disturbances.count(other => other.origin < cause.origin)
    if at == max_disturbances { return not replace(edit @has_more, true) }
    @disturbances.insert(at, cause)
    if @disturbances.size > max_disturbances {
      @disturbances.truncate(max_disturbances)
      @has_more = true
    }

    return true
  }

  if @failures.get(cause.slot()) is some(kept) and kept.rank() <= cause.rank() { return false }
  @failures[cause.slot()] = cause
  true
}

pub fn Tally.add_all(edit self, other: Tally) -> Bool {
  claim @includes(old self) and @includes(other)
  claim every term: Term {
    if @names(term) { (old self).names(term) or other.names(term) }
  }

  claim result or identical(self, old self)

  var has_changed = false
  for _, cause in other.failures {
    invariant every slot, done in other.failures { _rest.has(slot) or @covers(done) }

    if @add(cause) { has_changed = true }
  }

  for at, cause in other.disturbances {
    invariant every _, done in other.failures { @covers(done) }
    invariant every done in other.disturbances[..at] { @covers(done) }

    if @add(cause) { has_changed = true }
  }

  if other.has_more and not replace(edit @has_more, true) { has_changed = true }
  has_changed
}

// What a report gives for one use: its terms by rank, and whether any disturbance was left out.
pub data Figures { terms: List<Term>, has_more: Bool }

pub fn Tally.figures(self) -> Figures {
  claim every cause: Term {
    (if cause.is_failure { @covers(cause) } else { @names(cause) })
      == result.terms.any(term => term.stands_for(cause))
  }

  // A disturbance that's left out still leaves one that's named.
  claim result.has_more == @has_more
  claim if @has_more { result.terms.any(term => not term.is_failure) }

  terms = (@failures.values() + @disturbances).sorted_by(term => term.rank())
  Figures { terms, has_more: @has_more }
}

// Every size is known, and their sum is within the margin.
pub spec fn is_borne(terms: [Term], margin: Amount?) -> Bool {
  terms.is_empty()
    or ((every term in terms { term.size is not none })
      and margin is some(limit)
      and terms.sum(term => term.size else 0) <= limit)
}

pub fn verdict_for(terms: [Term], margin: Amount?) -> Verdict {
  claim (result == :recall) == not is_borne(terms.filter(term => term.is_failure), margin)
  claim (result == :accept) == is_borne(terms, margin)

  failures = terms.filter(term => term.is_failure)
  if not failures.is_empty() and not are_within(failures, margin) { return :recall }
  if failures.size < terms.size { :review } else { :accept }
}

fn are_within(failures: [Term], margin: Amount?) -> Bool {
  claim failures.is_empty() or result == is_borne(failures, margin)

  var spare = margin else return false
  for failure in failures {
    size = failure.size else return false
    if size > spare { return false }
    spare -= size
  }

  true
}
