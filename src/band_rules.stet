// The terms in which the claims about bands and spreads are stated. None of this runs.
part of band

// Each row in these gauges' histories has all of the band, or none of it.
pub spec fn is_undivided(log: Logbook, gauges: [GaugeId], band: Range) -> Bool {
  every id: EntryId {
    if log.entries.get(Int(id)) is some(row)
        and gauges.has(row.gauge)
        and row.event != :used
        and row.range.overlaps(band) {
      row.range.includes(band)
    }
  }
}

// All that's known of a finished band. Among other things, it has its gauges' references.
pub spec fn Band.is_ready(self, log: Logbook) -> Bool {
  @is_from(log)
    and @is_settled(log)
    and is_undivided(log, @lineage, @range)
    and (every gauge in @judged { @lineage.has(gauge) })
    and every id: EntryId {
      if log.entries.get(Int(id)) is some(row)
          and @lineage.has(row.gauge)
          and row.event != :used
          and row.range.overlaps(@range) {
        every reference in row.references { @lineage.has(reference) }
      }
    }
}

// The band has each of its gauges' whole history, and knows every calibration against each.
pub spec fn Band.is_from(self, log: Logbook) -> Bool {
  are_histories(log, @histories.items, @lineage, @range)
    and is_index(log, @histories.items, @calibrations.items)
}

spec fn are_histories(log: Logbook, histories: [History], gauges: [GaugeId], range: Range) -> Bool {
  histories.size == log.gauges.size and every gauge: GaugeId {
    if histories.get(Int(gauge)) is some(history) {
      history.is_from(log, gauge, range)
        and if gauges.has(gauge) {
          history.has_all(log, gauge, range)
        } else {
          history.entries.is_empty()
        }
    }
  }
}

spec fn row_at(log: Logbook, histories: [History], place: Place) -> Entry? {
  history = try histories.get(Int(place.gauge))
  id = try history.entries.get(place.step)
  log.entries.get(Int(id))
}

// The step at this place is a pass or an adjustment that was made against this reference.
spec fn relies_on(log: Logbook, histories: [History], place: Place, reference: GaugeId) -> Bool {
  row_at(log, histories, place) is some(row)
    and row.event != :failed
    and row.references.has(reference)
}

spec fn is_index(log: Logbook, histories: [History], index: [List<Place>]) -> Bool {
  index.size == log.gauges.size
    and has_only_calibrations(log, histories, index)
    and every place: Place { is_indexed(log, histories, index, place) }
}

spec fn has_only_calibrations(log: Logbook, histories: [History], index: [List<Place>]) -> Bool {
  every reference: GaugeId {
    if index.get(Int(reference)) is some(places) {
      every place in places { relies_on(log, histories, place, reference) }
    }
  }
}

spec fn is_indexed(log: Logbook, histories: [History], index: [List<Place>], place: Place) -> Bool {
  every reference: GaugeId {
    if relies_on(log, histories, place, reference) {
      index.get(Int(reference)) is some(places) and places.has(place)
    }
  }
}

// Something at this time could have happened in this period of the gauge.
pub spec fn Band.may_fall_in(self, log: Logbook, when: When, gauge: GaugeId, period: Size) -> Bool {
  @histories.items.get(Int(gauge)) is some(history)
    and histories.may_fall_in(log, history.entries, when, period)
}

// By the rules for one gauge, the doubt's cause reaches its period.
pub spec fn Band.casts(self, doubt: Doubt) -> Bool {
  @histories.items.get(Int(doubt.gauge)) is some(history)
    and timeline.can_reach(history.roles, doubt.cause, doubt.period)
}

// The calibration at this place may have been made against this gauge, in this period.
pub spec fn Band.passes_on(self, log: Logbook, gauge: GaugeId, period: Size, place: Place) -> Bool {
  relies_on(log, @histories.items, place, gauge)
    and row_at(log, @histories.items, place) is some(row)
    and @may_fall_in(log, row.when, gauge, period)
}

// A path begins with a gauge's own fault. Each later doubt on it comes from a calibration that was
// made during the doubt before. It can have any length, and may visit a gauge again.
pub spec fn Band.is_path(self, log: Logbook, path: [Doubt]) -> Bool {
  path.size > 0 and every at, doubt in path {
    @casts(doubt)
      and doubt.cause.is_inherited == (at > 0)
      and (at == 0 or @passes_on(log, path[at - 1].gauge, path[at - 1].period, doubt.place()))
  }
}

// The step at this place is a row of the log that's followed.
spec fn Band.follows(self, log: Logbook, place: Place, is_followed: fn(EntryId) -> Bool) -> Bool {
  @id_at(place) is some(id) and Int(id) < log.entries.size and is_followed(id)
}

pub spec fn Band.starts_at(
  self,
  log: Logbook,
  path: [Doubt],
  is_followed: fn(EntryId) -> Bool,
) -> Bool {
  path.size > 0 and @follows(log, path[0].place(), is_followed)
}

// The use may have been made in the path's last period.
pub spec fn Band.ends_at(self, log: Logbook, path: [Doubt], use: Entry) -> Bool {
  path.last() is some(last)
    and last.gauge == use.gauge
    and @may_fall_in(log, use.when, last.gauge, last.period)
}

// Some path leads from this period of the gauge to the use.
pub spec fn Band.leads_to(self, log: Logbook, gauge: GaugeId, period: Size, use: Entry) -> Bool {
  any path: List<Doubt> {
    @is_path(log, path)
      and path[0].gauge == gauge
      and path[0].period == period
      and @ends_at(log, path, use)
  }
}

pub spec fn Band.role_at(self, place: Place) -> Role? {
  history = try @histories.items.get(Int(place.gauge))
  history.roles.get(place.step)
}

// Some path puts a reference of this calibration in doubt, at a time when it may have been made.
spec fn Band.is_tainted(self, log: Logbook, place: Place) -> Bool {
  any path: List<Doubt> {
    @is_path(log, path)
      and @passes_on(log, path[path.size - 1].gauge, path[path.size - 1].period, place)
  }
}

// No good pass was made against a reference in doubt, and every unproven one was.
pub spec fn Band.is_settled(self, log: Logbook) -> Bool {
  every place: Place {
    (@role_at(place) != :good_pass or not @is_tainted(log, place))
      and (@role_at(place) != :unproven_pass or @is_tainted(log, place))
  }
}

pub spec fn Spread.found(self, gauge: GaugeId, period: Size) -> Doubt? {
  causes = try @causes.get(gauge)
  cause = try causes.get(period)
  Doubt { gauge, period, cause: try cause }
}

// The use may have been made in a period that was found to be in doubt.
pub spec fn Spread.doubts(self, band: Band, log: Logbook, use: Entry) -> Bool {
  any period: Size {
    band.may_fall_in(log, use.when, use.gauge, period) and @found(use.gauge, period) is not none
  }
}

pub spec fn Spread.has_end_of(self, path: [Doubt]) -> Bool {
  path.last() is some(last) and @found(last.gauge, last.period) is not none
}

// Every path from a followed entry ends in a period that was found to be in doubt.
pub spec fn Spread.is_complete(
  self,
  band: Band,
  log: Logbook,
  is_followed: fn(EntryId) -> Bool,
) -> Bool {
  every path: List<Doubt> {
    if band.is_path(log, path) and band.starts_at(log, path, is_followed) { @has_end_of(path) }
  }
}

// Every doubt that was found has such a path, which the recorded sources follow.
pub spec fn Spread.is_sound(
  self,
  band: Band,
  log: Logbook,
  is_followed: fn(EntryId) -> Bool,
) -> Bool {
  (every gauge: GaugeId {
    every period: Size {
      if @found(gauge, period) is some(doubt) { @explains(band, log, doubt, is_followed) }
    }
  })
    and every place: Place {
      if @inherited.get(place) is some(source) {
        @explains(band, log, source, is_followed)
          and band.passes_on(log, source.gauge, source.period, place)
          and @paths.get(place) == @path_to(source)
          and @path_to(source).size <= @inherited.size
      }
    }
}

spec fn Spread.explains(
  self,
  band: Band,
  log: Logbook,
  doubt: Doubt,
  is_followed: fn(EntryId) -> Bool,
) -> Bool {
  band.is_path(log, @path_to(doubt))
    and band.starts_at(log, @path_to(doubt), is_followed)
    and (not doubt.cause.is_inherited or @inherited.has(doubt.place()))
}

pub spec fn Spread.path_to(self, doubt: Doubt) -> [Doubt] {
  if doubt.cause.is_inherited and @paths.get(doubt.place()) is some(path) {
    path + [doubt]
  } else {
    [doubt]
  }
}

// The path to a calibration is the one to the source of its doubt.
spec fn Spread.keeps_path(self, place: Place) -> Bool {
  @inherited.get(place) is not some(source)
    or (@paths.get(place) == @path_to(source)
      and (not source.cause.is_inherited or @inherited.has(source.place())))
}

// The entry behind each doubt on a path.
pub spec fn Band.rows_along(self, path: [Doubt]) -> [EntryId] {
  path.map(doubt => @id_at(doubt.place()) else EntryId(0))
}

spec fn Band.id_at(self, place: Place) -> EntryId? {
  history = try @histories.items.get(Int(place.gauge))
  history.entries.get(place.step)
}
