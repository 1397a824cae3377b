// Sorts doubt by how serious its first cause is.
import time
import ./band { Band, Spread }
import ./logbook { Entry, GaugeId, Logbook }
import ./rows { Event }

// The more serious comes first.
pub type Verdict =
  | recall  // a gauge was found to be wrong
  | review  // a gauge was dropped or blindly adjusted, and can't be shown to have been right

fn verdict_for(origin: Event) -> Verdict {
  if origin == :failed { :recall } else { :review }
}

// Which failures, drops and adjustments to follow. The others still decide which passes are good.
pub data Scope { gauge: GaugeId? = none, since: time.Date? = none }

fn Scope.has(self, origin: Entry) -> Bool {
  (@gauge is not some(gauge) or origin.gauge == gauge)
    and (@since is not some(since) or origin.when.day >= since.day_number())
}

// Each verdict's doubt is followed by itself, so that a lesser one can never hide a recall.
pub fn spreads(log: Logbook, band: Band, scope: Scope = Scope {}) -> List<(Verdict, Spread)> {
  proved require band.is_from(log)

  Verdict.all.map(verdict => {
    spread = band.spread(log, origin => scope.has(origin) and verdict_for(origin.event) == verdict)
    (verdict, spread)
  })
}
