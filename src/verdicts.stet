// Sorts doubt by how serious its first cause is.
import time
import ./band { Band, Spread }
import ./logbook { Entry, EntryId, GaugeId, Logbook }
import ./rows { Event }

// The more serious comes first.
pub type Verdict =
  | recall  // a gauge was found to be wrong
  | review  // a gauge was dropped or blindly adjusted, and can't be shown to have been right
  | accept  // a gauge was wrong by no more than the job can bear, which only weighing can show

fn verdict_for(origin: Event) -> Verdict {
  if origin == :failed { :recall } else { :review }
}

// Which failures, drops and adjustments to follow. The others still decide which passes are good.
pub data Scope {
  gauge: GaugeId? = none,
  since: time.Date? = none,
  added: Set<EntryId> = Set(),  // causes to follow as well, whatever their gauge and date
}

// Says whether --from or --since was given. If not, every cause is followed.
pub fn Scope.is_narrowed(self) -> Bool {
  claim result == ((@gauge, @since) != (none, none))

  @gauge is not none or @since is not none
}

fn Scope.chooses(self, origin: Entry) -> Bool {
  (@gauge is not some(gauge) or origin.gauge == gauge)
    and (@since is not some(since) or origin.when.day >= since.day_number())
}

// Claims call this and `follows` with any id at all, so neither may panic.
pub fn Scope.has(self, log: Logbook, origin: EntryId) -> Bool {
  log.entries.get(Int(origin)) is some(row) and (@chooses(row) or @added.has(origin))
}

pub fn Scope.follows(self, log: Logbook, verdict: Verdict, origin: EntryId) -> Bool {
  claim if result {
    (verdict == :recall) == (log.entries[origin].event == :failed)
  }

  claim if not @is_narrowed() and log.entries.get(Int(origin)) is some(row) {
    result == (verdict == if row.event == :failed { :recall } else { :review })
  }

  @has(log, origin) and verdict_for(origin.event) == verdict
}

// There's a spread for each verdict that a cause can have, the more serious first, and each has
// exactly the doubt that paths lead to from that verdict's causes.
pub spec fn are_spreads(
  log: Logbook,
  band: Band,
  scope: Scope,
  spreads: [(Verdict, Spread)],
) -> Bool {
  spreads.size == 2
    and spreads[0].0 == :recall
    and spreads[1].0 == :review
    and every (verdict, spread) in spreads {
      spread.is_sound(band, log, origin => scope.follows(log, verdict, origin))
        and spread.is_complete(band, log, origin => scope.follows(log, verdict, origin))
    }
}

// Each verdict's doubt is followed by itself, so that a lesser one can never hide a recall.
pub fn spreads(log: Logbook, band: Band, scope: Scope = Scope {}) -> List<(Verdict, Spread)> {
  proved require band.is_from(log)
  claim are_spreads(log, band, scope, result)

  by_cause: List<Verdict> = [:recall, :review]
  by_cause.map(
    verdict => (verdict, band.spread(log, origin => scope.follows(log, verdict, origin)))
  )
}
