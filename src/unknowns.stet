// The first pass of causes.stet. It finds the disturbances that reach each use, and the failures
// that may reach it from after an unmeasured adjustment. Such a failure's error says nothing of the
// gauge as it then was.
part of causes

fn unknowns_by_use(log: Logbook, groups: [Group]) -> Reaches {
  proved require log.is_in_order(), every group in groups { group.is_from(log) }
  claim have_real_chains(log, result)
  claim every link: Link {
    if misses_unknown(result, log, link) {
      every group in groups { not link.is_with(log, group.judged) }
    }
  }

  var reaches = Reaches()
  for at, group in groups {
    invariant every link: Link {
      if misses_unknown(reaches, log, link) {
        every done in groups[..at] { not link.is_with(log, done.judged) }
      }
    }

    if not group.rests_on_any(log, event => event is :dropped | :adjusted) { continue }
    spec earlier = reaches
    for number, range in group.bands {
      invariant have_real_chains(log, reaches) and keeps(earlier, reaches)
      invariant every link: Link {
        if misses_unknown(reaches, log, link) and link.is_with(log, group.judged) {
          not ranges.holds(group.bands[..number], link.value)
        }
      }

      add_unknowns(edit reaches, log, group.band(log, range))
    }
  }

  reaches
}

fn add_unknowns(edit reaches: Reaches, log: Logbook, band: Band) {
  proved require log.is_in_order(), band.is_ready(log), have_real_chains(log, reaches)
  claim have_real_chains(log, reaches) and keeps(old reaches, reaches)
  claim every link: Link {
    if link.is_in(log, band) { not misses_unknown(reaches, log, link) }
  }

  own = own_by_period(log, band)
  inherited = flows.inherited(log, band, own)

  // Only a cause that comes by a calibration needs a spread, to find its chain.
  var distant = Map<Term, List<EntryId>>()
  gauges = inherited.keys()
  for at, gauge in gauges {
    invariant every _, uses in distant { are_uses_over(log, band, uses) }
    invariant every use: EntryId {
      if is_use_in(log, band, use) and gauges[..at].has(log.entries[use].gauge) {
        has_carried(reaches, log, band, own, inherited, use)
      }
    }

    if not band.judged.has(gauge) { continue }
    spec earlier = reaches
    for done, use in gauge.work {
      invariant have_real_chains(log, reaches) and keeps(earlier, reaches)
      invariant every _, uses in distant { are_uses_over(log, band, uses) }
      invariant every other in log.gauges[gauge].work[..done] {
        if is_use_in(log, band, other) { has_carried(reaches, log, band, own, inherited, other) }
      }

      if use.event != :used or not use.range.overlaps(band.range) { continue }
      term = add_carried(edit reaches, log, band, own, inherited, use) else continue
      distant.get_or_insert(term, []).push(use)
    }
  }

  prove every link: Link {
    if link.is_in(log, band) { not misses_unknown(reaches, log, link) }
  } by {
    what_is_unknown_is_carried(reaches, log, band, own, inherited, link)
  }

  for term, uses in distant { cite(edit reaches, log, band, term, uses) }
}

// Adds the causes that were carried to one use. If that gives it a new first disturbance,
// which may have come by a calibration, this returns it to be cited.
fn add_carried(
  edit reaches: Reaches,
  log: Logbook,
  band: Band,
  own: ByPeriod,
  inherited: ByPeriod,
  use: EntryId,
) -> Term? {
  proved require band.is_ready(log), have_real_chains(log, reaches)
  proved require is_use_over(log, band, use), names_own_causes(band, own)
  claim have_real_chains(log, reaches) and keeps(old reaches, reaches)
  claim has_carried(reaches, log, band, own, inherited, use)

  taken = flows.at_time(inherited, log, band, use.gauge, use.when)
  var found = flows.at_time(own, log, band, use.gauge, use.when)
  _ = found.add_all(taken)
  if found.is_empty() { return none }
  edit reach = reaches.get_or_insert_by(use, () => Reach { tally: Tally.new() })
  _ = reach.tally.add_all(found)

  first = try found.first_disturbance()
  if reach.first_disturbance is some(lead) and lead.term.origin <= first.origin { return none }
  if taken.names(first) { return first }
  chain = band.direct_chain(log, first.origin)
  proof own_cause_has_a_chain(log, band, own, first, chain, use)
  reach.first_disturbance = Lead { term: first, chain }
  none
}

// Makes a disturbance the first of its kind, for some uses that it reaches.
fn cite(edit reaches: Reaches, log: Logbook, band: Band, term: Term, uses: [EntryId]) {
  proved require band.is_ready(log), have_real_chains(log, reaches), are_uses_over(log, band, uses)
  claim have_real_chains(log, reaches) and keeps(old reaches, reaches)

  spread = band.spread_of(log, term.origin)
  for use in uses {
    invariant have_real_chains(log, reaches) and keeps(old reaches, reaches)

    doubt = spread.doubt_at(band, log, use.gauge, use.when)
      else panic("a cause's spread reaches the uses that it was carried to")
    spec value = max(log.entries[use].range.low, band.range.low)
    proof bands.path_is_a_chain(band, log, spread.path_to(doubt), use, value)
    chain = spread.chain(band, doubt)
    prove is_chain_to(log, chain, use)
    reaches[use].first_disturbance = Lead { term, chain }
  }
}

// Returns what each gauge's own history brings to its periods.
fn own_by_period(log: Logbook, band: Band) -> ByPeriod {
  proved require band.is_from(log)
  claim names_own_causes(band, result)
  claim every gauge in band.lineage { has_own_unknowns(log, band, result, gauge) }

  var own = ByPeriod()
  for at, gauge in band.lineage {
    invariant every done in band.lineage[..at] { has_own_unknowns(log, band, own, done) }

    history = band.histories[gauge]
    starts = forward_starts(log, history)
    if starts.is_empty() and not history.roles.has(:blind_adjustment) { continue }
    own[gauge] = own_tallies(log, history, starts)
  }

  own
}

// Gives each drop that counts to its own step. Gives each failure to the first unmeasured
// adjustment after it, unless a good pass comes first.
fn forward_starts(log: Logbook, history: History) -> Map<Size, Tally> {
  proved require is_history(log, history)
  claim are_starts(log, history, result)

  var starts = Map<Size, Tally>(), open = Tally.new()
  for step, origin in history.entries {
    invariant every term: Term { not open.names(term) }
    invariant every at, start in starts {
      at < step and every term: Term { not start.names(term) }
    }

    invariant every failure in 0..step {
      if history.roles[failure] == :failure {
        (open.covers(unknown_term(log, history.entries[failure]))
            and every at in failure + 1..step {
              not measuring.is_unmeasured_adjustment(history.roles, at)
            })
          or any at in failure + 1..step {
            (history.roles[at] == :good_pass or has_start(log, history, starts, failure, at))
              and every other in failure + 1..at {
                not measuring.is_unmeasured_adjustment(history.roles, other)
              }
          }
      }
    }

    if history.roles[step] == :good_pass {
      open = Tally.new()
    } else if history.roles[step] == :failure {
      _ = open.add(unknown_term(log, origin))
    } else if not open.is_empty() and measuring.adjusts_unmeasured(history.roles, step) {
      starts[step] = replace(edit open, Tally.new())
    }
  }

  prove has_failure_starts(log, history, starts)
  drops = measuring.counted_drops(history.roles)
  for at, step in drops {
    invariant has_failure_starts(log, history, starts) and names_only_drops(history, starts)
    invariant every done in drops[..at] { has_start(log, history, starts, done, done) }

    _ = starts.get_or_insert(step, Tally.new()).add(unknown_term(log, history.entries[step]))
  }

  starts
}

// Carries those forward, and each blind adjustment back.
fn own_tallies(log: Logbook, history: History, starts: Map<Size, Tally>) -> List<Tally> {
  proved require is_history(log, history), are_starts(log, history, starts)
  claim result.size == history.roles.size + 1
  claim every period, tally in result { names_causes_of(history, tally, period) }
  claim every period, tally in result {
    every step, origin in history.entries {
      if measuring.is_unknown_in(history.roles, step, period) {
        tally.covers(unknown_term(log, origin))
      }
    }
  }

  roles = history.roles
  var tallies = flows.forward(roles, starts), later = Tally.new()
  prove every step: Size {
    every period: Size {
      every from in step..period {
        if measuring.is_unknown_in(roles, step, period)
            and has_start(log, history, starts, step, from) {
          tallies[period].covers(unknown_term(log, history.entries[step]))
        }
      }
    }
  } by {
    prove every at in from + 1..period { roles[at] != :good_pass }
  }

  spec carried = tallies
  for step, origin in reverse history.entries {
    invariant every period, tally in tallies {
      tally.includes(carried[period]) and names_causes_of(history, tally, period)
    }

    invariant every term: Term {
      if later.names(term) {
        any at in step..roles.size {
          history.entries[at] == term.origin and goes_back(roles, at, step)
        }
      }
    }

    invariant every at in step..roles.size {
      if goes_back(roles, at, step) { later.covers(unknown_term(log, history.entries[at])) }
    }

    invariant every period in step..roles.size {
      every at in period..roles.size {
        if goes_back(roles, at, period) {
          tallies[period].covers(unknown_term(log, history.entries[at]))
        }
      }
    }

    if roles[step].shields_earlier_work() { later = Tally.new() }
    if roles[step] == :blind_adjustment { _ = later.add(unknown_term(log, origin)) }
    _ = tallies[step].add_all(later)
  }

  tallies
}

fn unknown_term(log: Logbook, origin: EntryId) -> Term {
  row = log.entries[origin]
  Term { origin, gauge: row.gauge, is_failure: row.event == :failed, size: none }
}
