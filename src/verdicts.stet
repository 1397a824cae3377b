// Sorts doubt by how serious its first cause is.
import ./band { Band, Spread }
import ./logbook { Logbook }
import ./rows { Event }

// The more serious comes first.
pub type Verdict =
  | recall  // a gauge was found to be wrong
  | review  // a gauge was dropped or blindly adjusted, and can't be shown to have been right

fn verdict_for(origin: Event) -> Verdict {
  if origin == :failed { :recall } else { :review }
}

// Each verdict's doubt is followed by itself, so that a lesser one can never hide a recall.
pub fn spreads(log: Logbook, band: Band) -> List<(Verdict, Spread)> {
  Verdict.all.map(
    verdict => (verdict, band.spread(log, entry => verdict_for(entry.event) == verdict))
  )
}
