// Follows doubt from gauge to gauge, within one band.
part of band

// One of a gauge's periods, and the step in its history that puts it in doubt.
pub data Doubt { gauge: GaugeId, period: Size, cause: Cause }

pub fn Doubt.place(self) -> Place { Place { gauge: @gauge, step: @cause.step } }

// How far the doubt from some chosen entries reaches.
pub type Spread {
  causes: Map<GaugeId, List<Cause?>>,  // for each period of each gauge that the doubt came to
  // The doubt that each calibration took from its reference. It's set once, to a doubt that was
  // found earlier, so following these always ends at a chosen entry.
  inherited: Map<Place, Doubt>,
  paths: ProofOnly<SpecMap<Place, List<Doubt>>>,  // the whole path to each of those doubts
}

// Follows the doubt from each failure, drop and blind adjustment that `is_followed` accepts.
pub fn Band.spread(self, log: Logbook, is_followed: fn(EntryId) -> Bool) -> Spread {
  proved require @is_from(log)

  // A period is in doubt only if a path leads to it from such an entry, and always if one does.
  claim result.is_sound(self, log, is_followed)
  claim result.is_complete(self, log, is_followed)
  claim every gauge: GaugeId {
    every place: Place { result.has_passed_on(self, log, gauge, place) }
  }

  @spread_from(log, @lineage, is_followed)
}

// Follows the doubt from one cause. It reads only the histories that the doubt comes to, so it can
// be called for each cause in turn.
pub fn Band.spread_of(self, log: Logbook, cause: EntryId) -> Spread {
  proved require @is_from(log)
  claim result.is_sound(self, log, id => id == cause)
  claim result.is_complete(self, log, id => id == cause)

  @spread_from(log, [cause.gauge], id => id == cause)
}

// Every entry to follow has to belong to one of the `sources`.
fn Band.spread_from(
  self,
  log: Logbook,
  sources: [GaugeId],
  is_followed: fn(EntryId) -> Bool,
) -> Spread {
  proved require @is_from(log)
  proved require every place: Place {
    if @follows(log, place, is_followed) { sources.has(place.gauge) }
  }

  claim result.is_sound(self, log, is_followed)
  claim result.is_complete(self, log, is_followed)
  claim every gauge: GaugeId {
    every place: Place { result.has_passed_on(self, log, gauge, place) }
  }

  var spread = Spread { causes: Map(), inherited: Map(), paths: proof_only(SpecMap()) }
  var waiting = Deque<GaugeId>(), is_waiting = SideTable<GaugeId, Bool>.filled(log.gauges, false)
  for at, gauge in sources {
    invariant is_queued(is_waiting.items, waiting.items())
    invariant every place: Place {
      if sources[..at].has(place.gauge) and @is_source(log, place, is_followed) {
        is_waiting[place.gauge]
      }
    }

    is_waiting[gauge] = @has_source(log, gauge, is_followed)
    if is_waiting[gauge] { waiting.push_back(gauge) }
  }

  while waiting.pop_front() is some(reference) {
    invariant is_queued(is_waiting.items, waiting.items())
    invariant spread.is_sound(self, log, is_followed)
    invariant spread.is_up_to_date(self, log, is_waiting.items, is_followed)
    invariant every gauge: GaugeId {
      every place: Place { spread.has_passed_on(self, log, gauge, place) }
    }

    is_waiting[reference] = false
    steps = @steps(log, reference, spread.inherited, is_followed)
    spread.causes[reference] = timeline.causes(steps)
    proof timeline.causes_by_role(steps, @histories[reference].roles)
    for at, place in @calibrations[reference] {
      invariant is_queued(is_waiting.items, waiting.items())
      invariant spread.is_sound(self, log, is_followed)
      invariant spread.is_up_to_date(self, log, is_waiting.items, is_followed)
      invariant every gauge: GaugeId {
        every other: Place {
          gauge == reference or spread.has_passed_on(self, log, gauge, other)
        }
      }

      invariant every done in @calibrations[reference][..at] {
        spread.has_passed_on(self, log, reference, done)
      }

      calibration = @entry_at(place)
      doubt = spread.doubt_at(self, log, reference, calibration.when) else continue
      if spread.inherited.has(place) { continue }
      spec was = spread
      spec path = spread.path_to(doubt)
      prove path.size <= spread.inherited.size + 1
      spread.inherited[place] = doubt
      spread.paths = proof_only(spread.paths.with_entry(place, path))
      proof inheriting_stays_sound(was, spread, self, log, place, doubt, is_followed)
      if not replace(edit is_waiting[place.gauge], true) { waiting.push_back(place.gauge) }
    }
  }

  prove spread.is_closed(self, log, is_followed)
  prove every path: List<Doubt> {
    if @is_path(log, path) and @starts_at(log, path, is_followed) { spread.has_end_of(path) }
  } by {
    reaches_the_end(spread, self, log, path, is_followed)
  }

  spread
}

// Says whether the gauge has a failure, a drop or a blind adjustment that's followed.
fn Band.has_source(self, log: Logbook, gauge: GaugeId, is_followed: fn(EntryId) -> Bool) -> Bool {
  proved require @is_from(log)
  claim every step: Size {
    if @is_source(log, Place { gauge, step }, is_followed) { result }
  }

  history = @histories[gauge]
  for step, role in history.roles {
    if role.raises_doubt() and is_followed(history.entries[step]) { return true }
  }

  false
}

fn Band.steps(
  self,
  log: Logbook,
  gauge: GaugeId,
  inherited: Map<Place, Doubt>,
  is_followed: fn(EntryId) -> Bool,
) -> List<Step> {
  proved require @is_from(log)
  claim Int(gauge) < @histories.items.size and result.size == @histories[gauge].roles.size
  claim every at, step in result {
    step.role == @histories[gauge].roles[at]
      and step.is_followed == @is_source(log, Place { gauge, step: at }, is_followed)
      and step.has_inherited == inherited.has(Place { gauge, step: at })
  }

  history = @histories[gauge]
  List.filled_by(history.roles.size, at => Step {
    role: history.roles[at],
    is_followed: history.roles[at].raises_doubt() and is_followed(history.entries[at]),
    has_inherited: inherited.has(Place { gauge, step: at }),
  })
}

pub fn Spread.reaches(self, gauge: GaugeId) -> Bool { @causes.has(gauge) }

pub fn Spread.gauges(self) -> List<GaugeId> {
  claim every gauge: GaugeId {
    every period: Size {
      if @found(gauge, period) is not none { result.has(gauge) }
    }
  }

  @causes.keys()
}

pub fn Spread.doubt_in(self, gauge: GaugeId, period: Size) -> Doubt? {
  claim result == @found(gauge, period)

  causes = try @causes.get(gauge)
  Doubt { gauge, period, cause: try causes[period] }
}

// Returns a doubt that the gauge was under, or may have been under, at this time.
pub fn Spread.doubt_at(self, band: Band, log: Logbook, gauge: GaugeId, when: When) -> Doubt? {
  proved require band.is_from(log)
  claim match result {
    some(doubt) => doubt.gauge == gauge
      and @found(gauge, doubt.period) == doubt
      and band.may_fall_in(log, when, gauge, doubt.period)
    none => every period: Size {
      if band.may_fall_in(log, when, gauge, period) { @found(gauge, period) is none }
    }
  }

  causes = try @causes.get(gauge)
  (first, last) = band.histories[gauge].periods_at(log, when)
  for period in first..=last {
    if causes[period] is some(cause) { return Doubt { gauge, period, cause } }
  }

  none
}

// Returns the causes whose doubt gets past a pass of their gauge that this spread has spoiled.
pub fn Spread.past_spoiled_passes(self, band: Band, log: Logbook) -> List<EntryId> {
  proved require band.is_from(log)

  @gauges().flat_map(gauge => {
    steps = band.steps(log, gauge, @inherited, _ => true)
    timeline.past_spoiled_passes(steps).map(step => band.entry_at(Place { gauge, step }))
  })
}

// Returns a part of the gauge's work that has all that's in doubt.
pub fn Spread.work_near_doubt(self, band: Band, log: Logbook, gauge: GaugeId) -> [EntryId] {
  proved require log.is_in_order(), band.is_from(log)
  claim every id in result {
    log.entries.get(Int(id)) is some(row) and row.is_work_of(gauge)
  }

  claim every id: EntryId {
    if log.entries.get(Int(id)) is some(row)
        and row.event == :used
        and row.gauge == gauge
        and @doubts(band, log, row) {
      result.has(id)
    }
  }

  causes = @causes.get(gauge) else return []
  first = causes.find_where(cause => cause is not none) else return []
  last = causes.find_last_where(cause => cause is not none) else first
  band.histories[gauge].work_around(log, gauge, first, last)
}
