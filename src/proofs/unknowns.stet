// The invariants and lemmas behind unknowns.stet's claims.
part of causes

spec fn misses_unknown(reaches: Reaches, log: Logbook, link: Link) -> Bool {
  chains.is_unknown_at(log, link.cause, link.use, link.value)
    and not covers(reaches, link.use, unknown_term(log, link.cause))
}

spec fn are_uses_over(log: Logbook, band: Band, uses: [EntryId]) -> Bool {
  every use in uses { is_use_over(log, band, use) }
}

spec fn is_history(log: Logbook, history: History) -> Bool {
  history.roles.size == history.entries.size and every step, id in history.entries {
    log.entries.get(Int(id)) is some(row) and histories.can_play(row.event, history.roles[step])
  }
}

// The cause at one step sets out from another.
spec fn has_start(
  log: Logbook,
  history: History,
  starts: Map<Size, Tally>,
  step: Int,
  from: Int,
) -> Bool {
  history.entries.get(step) is some(origin)
    and Int(origin) < log.entries.size
    and Size.of(from) is some(key)
    and starts.get(key) is some(start)
    and start.covers(unknown_term(log, origin))
}

spec fn has_failure_starts(log: Logbook, history: History, starts: Map<Size, Tally>) -> Bool {
  every step: Size {
    every period: Size {
      if history.roles.get(step) == :failure
          and measuring.is_unknown_in(history.roles, step, period) {
        any from in step..period { has_start(log, history, starts, step, from) }
      }
    }
  }
}

spec fn names_only_drops(history: History, starts: Map<Size, Tally>) -> Bool {
  every step, start in starts {
    every term: Term {
      if start.names(term) {
        history.entries.get(step) == term.origin
          and history.roles.get(step) == :drop
          and timeline.can_reach(history.roles, Cause { step, is_inherited: false }, step + 1)
      }
    }
  }
}

spec fn are_starts(log: Logbook, history: History, starts: Map<Size, Tally>) -> Bool {
  has_failure_starts(log, history, starts)
    and names_only_drops(history, starts)
    and every step: Size {
      every period: Size {
        if history.roles.get(step) == :drop
            and measuring.is_unknown_in(history.roles, step, period) {
          has_start(log, history, starts, step, step)
        }
      }
    }
}

// The step is a blind adjustment, whose doubt goes back to this period.
spec fn goes_back(roles: [Role], step: Int, period: Int) -> Bool {
  0 <= period <= step < roles.size
    and roles[step] == :blind_adjustment
    and every at in period..step { roles[at] is not :good_pass | :adjustment }
}

// Each disturbance that the tally names is in this history, and reaches this period.
spec fn names_causes_of(history: History, tally: Tally, period: Int) -> Bool {
  every term: Term {
    if tally.names(term) {
      any step: Size {
        history.entries.get(step) == term.origin
          and timeline.can_reach(history.roles, Cause { step, is_inherited: false }, period)
      }
    }
  }
}

spec fn names_own_causes(band: Band, own: ByPeriod) -> Bool {
  every gauge, tallies in own {
    band.histories.items.get(Int(gauge)) is some(history)
      and every period, tally in tallies { names_causes_of(history, tally, period) }
  }
}

spec fn has_own_unknowns(log: Logbook, band: Band, own: ByPeriod, gauge: GaugeId) -> Bool {
  band.histories.items.get(Int(gauge)) is some(history) and every step, origin in history.entries {
    every period: Size {
      if measuring.is_unknown_in(history.roles, step, period) {
        Int(origin) < log.entries.size
          and flows.covers(own, gauge, period, unknown_term(log, origin))
      }
    }
  }
}

// The use has all that was carried to any period that it may fall in.
spec fn has_carried(
  reaches: Reaches,
  log: Logbook,
  band: Band,
  own: ByPeriod,
  inherited: ByPeriod,
  use: EntryId,
) -> Bool {
  log.entries.get(Int(use)) is some(row) and every period: Size {
    every term: Term {
      if band.may_fall_in(log, row.when, row.gauge, period)
          and flows.reaches(own, inherited, row.gauge, period, term) {
        covers(reaches, use, term)
      }
    }
  }
}

proof fn own_cause_has_a_chain(
  log: Logbook,
  band: Band,
  own: ByPeriod,
  term: Term,
  chain: Chain,
  use: EntryId,
) {
  require band.is_ready(log), is_use_over(log, band, use), names_own_causes(band, own)
  require chain.origin == term.origin, chain.calibrations.is_empty()
  require any period: Size {
    band.may_fall_in(log, log.entries[use].when, log.entries[use].gauge, period)
      and flows.names(own, log.entries[use].gauge, period, term)
  }

  claim is_chain_to(log, chain, use)
}

proof fn what_is_unknown_is_carried(
  reaches: Reaches,
  log: Logbook,
  band: Band,
  own: ByPeriod,
  inherited: ByPeriod,
  link: Link,
) {
  require band.is_ready(log), link.is_in(log, band)
  require every gauge in band.lineage { has_own_unknowns(log, band, own, gauge) }
  require flows.follows_paths(log, band, own, inherited),
    every gauge, _ in own { inherited.has(gauge) }
  require every use: EntryId {
    if is_use_in(log, band, use) and inherited.has(log.entries[use].gauge) {
      has_carried(reaches, log, band, own, inherited, use)
    }
  }

  claim not misses_unknown(reaches, log, link)

  if chains.is_unknown_at(log, link.cause, link.use, link.value) {
    bands.what_is_unknown_is_linked(band, log, link.cause, link.use, link.value)
    (gauge, use) = (log.entries[link.cause].gauge, log.entries[link.use])
    term = unknown_term(log, link.cause)
    prove any period: Size {
      flows.covers(own, gauge, period, term) and band.leads_to(log, gauge, period, use)
    }

    prove any period: Size {
      band.may_fall_in(log, use.when, use.gauge, period)
        and flows.reaches(own, inherited, use.gauge, period, term)
    }
  }
}
