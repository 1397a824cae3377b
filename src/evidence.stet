// Traces a doubt back to its cause, and gives the rows that show it.
part of band

// The evidence for a doubt, from its first cause onward.
pub data Chain {
  since: EntryId?,  // where the doubt before a failure or an adjustment stops, if anywhere
  origin: EntryId,  // a failure, a drop or a blind adjustment
  calibrations: List<EntryId>,  // each made against the gauge of the entry before it
}

pub fn Spread.chain(self, band: Band, last: Doubt) -> Chain {
  proved require every place: Place { @keeps_path(place) }
  proved require not last.cause.is_inherited or @inherited.has(last.place())
  claim [result.origin] + result.calibrations == band.rows_along(@path_to(last))

  var doubt = last, calibrations = List<EntryId>()
  while doubt.cause.is_inherited {
    invariant band.rows_along(@path_to(doubt)) + calibrations.reversed()
      == band.rows_along(@path_to(last))

    calibrations.push(band.entry_at(doubt.place()))
    doubt = @source_of(doubt)
  }

  calibrations.reverse()
  origin = doubt.place()
  Chain { since: band.start_of_doubt(origin), origin: band.entry_at(origin), calibrations }
}

// Returns the chain from a cause to its own gauge's work.
pub fn Band.direct_chain(self, log: Logbook, origin: EntryId) -> Chain {
  claim result.origin == origin and result.calibrations.is_empty()

  gauge = origin.gauge
  step = @histories[gauge].entries.partition_point(
    id => log.place_in_time(id) < log.place_in_time(origin)
  )
  Chain { since: @start_of_doubt(Place { gauge, step }), origin, calibrations: [] }
}

// Returns where the doubt before a failure or an adjustment stops, if anywhere.
fn Band.start_of_doubt(self, origin: Place) -> EntryId? {
  history = @histories[origin.gauge]
  if history.roles[origin.step] == :drop { return none }
  shield = try history.roles[..origin.step].find_last_where(role => role.shields_earlier_work())
  history.entries[shield]
}

// The entry behind a doubt, and the reference that the doubt came from if it's inherited.
pub data Reason { entry: EntryId, reference: GaugeId? }

pub fn Spread.reason(self, band: Band, doubt: Doubt) -> Reason {
  entry = band.entry_at(doubt.place())
  Reason { entry, reference: if doubt.cause.is_inherited { @source_of(doubt).gauge } else { none } }
}

fn Spread.source_of(self, doubt: Doubt) -> Doubt {
  @inherited.get(doubt.place()) else panic("an inherited doubt has its source on record")
}
