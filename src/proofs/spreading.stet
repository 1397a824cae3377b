// The invariants and lemmas behind spreading.stet's claims.
part of band

pub spec fn is_queued(is_waiting: [Bool], waiting: [GaugeId]) -> Bool {
  every gauge: GaugeId {
    if is_waiting.get(Int(gauge)) == true { waiting.has(gauge) }
  }
}

// The step at this place raises a doubt that's followed.
spec fn Band.is_source(self, log: Logbook, place: Place, is_followed: fn(EntryId) -> Bool) -> Bool {
  @role_at(place) is some(role) and role.raises_doubt() and @follows(log, place, is_followed)
}

// A gauge that isn't waiting has every doubt that its steps call for.
spec fn Spread.is_up_to_date(
  self,
  band: Band,
  log: Logbook,
  is_waiting: [Bool],
  is_followed: fn(EntryId) -> Bool,
) -> Bool {
  every doubt: Doubt {
    if band.casts(doubt)
        and if doubt.cause.is_inherited {
          @inherited.has(doubt.place())
        } else {
          band.is_source(log, doubt.place(), is_followed)
        } {
      is_waiting.get(Int(doubt.gauge)) == true or @found(doubt.gauge, doubt.period) is not none
    }
  }
}

// If a calibration may have been made during a doubt of this gauge, it has inherited one.
spec fn Spread.has_passed_on(self, band: Band, log: Logbook, gauge: GaugeId, place: Place) -> Bool {
  every period: Size {
    if @found(gauge, period) is not none and band.passes_on(log, gauge, period, place) {
      @inherited.has(place)
    }
  }
}

// No single step would take the doubt any further.
spec fn Spread.is_closed(self, band: Band, log: Logbook, is_followed: fn(EntryId) -> Bool) -> Bool {
  (every gauge: GaugeId {
    every place: Place { @has_passed_on(band, log, gauge, place) }
  })
    and every doubt: Doubt {
      if band.casts(doubt)
          and if doubt.cause.is_inherited {
            @inherited.has(doubt.place())
          } else {
            band.follows(log, doubt.place(), is_followed)
          } {
        @found(doubt.gauge, doubt.period) is not none
      }
    }
}

proof fn reaches_the_end(
  spread: Spread,
  band: Band,
  log: Logbook,
  path: [Doubt],
  is_followed: fn(EntryId) -> Bool,
) {
  require spread.is_closed(band, log, is_followed)
  require band.is_path(log, path), band.starts_at(log, path, is_followed)
  claim spread.has_end_of(path)

  if path.size > 1 {
    reaches_the_end(spread, band, log, path[..path.size - 1], is_followed)
  }
}

// A new source leaves every earlier path as it was.
proof fn inheriting_stays_sound(
  was: Spread,
  now: Spread,
  band: Band,
  log: Logbook,
  place: Place,
  source: Doubt,
  is_followed: fn(EntryId) -> Bool,
) {
  require was.is_sound(band, log, is_followed), not was.inherited.has(place)
  require was.found(source.gauge, source.period) == source
  require band.passes_on(log, source.gauge, source.period, place)
  require identical(now.causes, was.causes), now.inherited.size == was.inherited.size + 1
  require every other: Place {
    if other == place {
      now.inherited.get(other) == source and now.paths.get(other) == was.path_to(source)
    } else {
      now.inherited.get(other) == was.inherited.get(other)
        and now.paths.get(other) == was.paths.get(other)
    }
  }

  claim now.is_sound(band, log, is_followed)

  prove every doubt: Doubt {
    if was.explains(band, log, doubt, is_followed) {
      now.path_to(doubt) == was.path_to(doubt) and now.explains(band, log, doubt, is_followed)
    }
  }
}
