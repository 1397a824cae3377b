// Weighs the causes that reach one use against its margin.
import ./logbook { EntryId, GaugeId }
import ./ranges { Amount }
import ./verdicts { Verdict }

// A failure, a drop or a blind adjustment of a gauge, with its size if that's known.
pub data Term { origin: EntryId, gauge: GaugeId, is_failure: Bool, size: Amount? }
  where is_failure or size is none

// A key that puts the unknown first, and then the largest, with ties in the log's order.
pub fn Term.rank(self) -> (Bool, Int, Int) { (@size is not none, -(@size else 0), Int(@origin)) }

pub fn Term.unsized(self) -> Term { Term { ..self, size: none } }

// It's the cause itself, or if that has a known size, one of the same gauge that's at least as
// large.
pub spec fn Term.stands_for(self, cause: Term) -> Bool {
  match cause.size {
    some(size) => @gauge == cause.gauge and @size is some(mine) and mine >= size
    none => self == cause
  }
}

// Each unknown cause has a term of its own, and a gauge's known sizes share one.
type Slot = unknown(Term) | known(GaugeId)

fn Term.slot(self) -> Slot {
  if @size is none { :unknown(self) } else { :known(@gauge) }
}

// Collects the causes that reach one use, in any order and any number of times.
pub type Tally { slots: Map<Slot, Term> }
  claim every slot, term in @slots { term.slot() == slot }

pub spec fn Tally.covers(self, cause: Term) -> Bool {
  @slots.get(cause.slot()) is some(term) and term.stands_for(cause)
}

pub fn Tally.new() -> Tally { Tally { slots: Map() } }

pub spec fn Tally.includes(self, other: Tally) -> Bool {
  every cause: Term {
    if other.covers(cause) { @covers(cause) }
  }
}

pub fn Tally.is_empty(self) -> Bool { @slots.is_empty() }

// Says whether it has this cause with no size.
pub fn Tally.has_unsized(self, cause: Term) -> Bool {
  claim result == @covers(cause.unsized())

  @slots.has(:unknown(cause.unsized()))
}

// Returns true if that changed anything.
pub fn Tally.add(edit self, cause: Term) -> Bool {
  claim every other: Term {
    @covers(other) == ((old self).covers(other) or cause.stands_for(other))
  }

  claim result or identical(self, old self)

  if @slots.get(cause.slot()) is some(kept) and kept.rank() <= cause.rank() { return false }
  @slots[cause.slot()] = cause
  true
}

pub fn Tally.add_all(edit self, other: Tally) -> Bool {
  claim @includes(old self) and @includes(other)
  claim result or identical(self, old self)

  var has_changed = false
  for _, cause in other.slots {
    if @add(cause) { has_changed = true }
  }

  has_changed
}

pub fn Tally.terms(self) -> List<Term> {
  claim every cause: Term { @covers(cause) == result.any(term => term.stands_for(cause)) }

  @slots.values().sorted_by(term => term.rank())
}

// Every size is known, and their sum is within the margin.
pub spec fn is_borne(terms: [Term], margin: Amount?) -> Bool {
  terms.is_empty()
    or ((every term in terms { term.size is not none })
      and margin is some(limit)
      and terms.sum(term => term.size else 0) <= limit)
}

pub fn verdict_for(terms: [Term], margin: Amount?) -> Verdict {
  claim (result == :recall) == not is_borne(terms.filter(term => term.is_failure), margin)
  claim (result == :accept) == is_borne(terms, margin)

  failures = terms.filter(term => term.is_failure)
  if not failures.is_empty() and not are_within(failures, margin) { return :recall }
  if failures.size < terms.size { :review } else { :accept }
}

fn are_within(failures: [Term], margin: Amount?) -> Bool {
  claim failures.is_empty() or result == is_borne(failures, margin)

  var spare = margin else return false
  for failure in failures {
    size = failure.size else return false
    if size > spare { return false }
    spare -= size
  }

  true
}
