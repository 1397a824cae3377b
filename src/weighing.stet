// Weighs the causes that reach one use against its margin.
import ./logbook { EntryId, GaugeId }
import ./ranges { Amount }
import ./verdicts { Verdict }

// A failure, a drop or a blind adjustment of a gauge, with its size if that's known.
pub data Term { origin: EntryId, gauge: GaugeId, is_failure: Bool, size: Amount? }
  where is_failure or size is none

// A key that puts the unknown first, and then the largest, with ties in the log's order.
pub fn Term.rank(self) -> (Bool, Int, Int) { (@size is not none, -(@size else 0), Int(@origin)) }

// Each unknown cause has a term of its own, and a gauge's known sizes share one.
type Slot = unknown(Term) | known(GaugeId)

fn Term.slot(self) -> Slot {
  if @size is none { :unknown(self) } else { :known(@gauge) }
}

// Collects the causes that reach one use, in any order and any number of times.
pub type Tally { slots: Map<Slot, Term> }

pub fn Tally.new() -> Tally { Tally { slots: Map() } }

pub fn Tally.add(edit self, cause: Term) {
  edit kept = @slots.get_or_insert(cause.slot(), cause)
  if cause.rank() < kept.rank() { kept = cause }
}

pub fn Tally.terms(self) -> List<Term> { @slots.values().sorted_by(term => term.rank()) }

pub fn verdict_for(terms: [Term], margin: Amount?) -> Verdict {
  failures = terms.filter(term => term.is_failure)
  if not failures.is_empty() and not are_within(failures, margin) { return :recall }
  if failures.size < terms.size { :review } else { :accept }
}

fn are_within(failures: [Term], margin: Amount?) -> Bool {
  var spare = margin else return false
  for failure in failures {
    size = failure.size else return false
    if size > spare { return false }
    spare -= size
  }

  true
}
