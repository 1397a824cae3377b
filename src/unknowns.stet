// Finds the drops and blind adjustments that reach each use, and the failures that may reach it
// from after an unmeasured adjustment. Such a failure's error says nothing of the gauge as it then
// was.
part of causes

fn unknowns_by_use(log: Logbook, groups: [Group]) -> Reaches {
  proved require log.is_in_order(), every group in groups { group.is_from(log) }
  claim have_real_chains(log, result)

  var reaches = Reaches()
  for group in groups {
    if not group.rests_on_any(log, event => event is :dropped | :adjusted) { continue }
    for range in group.bands { add_unknowns(edit reaches, log, group.band(log, range)) }
  }

  reaches
}

fn add_unknowns(edit reaches: Reaches, log: Logbook, band: Band) {
  proved require log.is_in_order(), band.is_ready(log), have_real_chains(log, reaches)
  claim have_real_chains(log, reaches)

  var own = ByPeriod()
  for gauge in band.gauges {
    if own_unknowns(log, band.histories[gauge]) is some(tallies) { own[gauge] = tallies }
  }

  inherited = flows.inherited(log, band, own)
  var distant = Map<Term, List<EntryId>>()
  for gauge, _ in inherited {
    if not band.judged.has(gauge) { continue }
    for use in gauge.work {
      if use.event != :used or not use.range.overlaps(band.range) { continue }
      taken = flows.at_time(inherited, log, band, gauge, use.when)
      var found = flows.at_time(own, log, band, gauge, use.when)
      _ = found.add_all(taken)
      if found.is_empty() { continue }
      edit reach = reaches.get_or_insert_by(use, () => Reach { tally: Tally.new() })
      _ = reach.tally.add_all(found)

      // Only a cause that comes by a calibration needs a spread, to find its chain.
      first = found.first_other() else continue
      if reach.first_other is some(lead) and lead.term.origin <= first.origin { continue }
      if taken.first_other() == first {
        distant.get_or_insert(first, []).push(use)
      } else {
        reach.first_other = Lead { term: first, chain: band.direct_chain(log, first.origin) }
      }
    }
  }

  for term, uses in distant { cite(edit reaches, log, band, term, uses) }
}

// Makes a drop or a blind adjustment the first of its kind, for some uses that it reaches.
fn cite(edit reaches: Reaches, log: Logbook, band: Band, term: Term, uses: [EntryId]) {
  proved require log.is_in_order(), band.is_ready(log), have_real_chains(log, reaches)
  claim have_real_chains(log, reaches) and keeps(old reaches, reaches)

  line = term.origin.line
  spread = band.spread_from(log, [term.gauge], row => row.gauge == term.gauge and row.line == line)
  for use in uses {
    doubt = spread.doubt_at(band, log, use.gauge, use.when)
      else panic("a cause's spread reaches the uses that it was carried to")
    reaches[use].first_other = Lead { term, chain: spread.chain(band, doubt) }
  }
}

// Returns what a gauge's own history brings to each of its periods, or none if there's nothing.
fn own_unknowns(log: Logbook, history: History) -> List<Tally>? {
  roles = history.roles
  var starts = unmeasured_failures(log, history)
  if starts.is_empty() and not roles.any(role => role is :drop | :blind_adjustment) { return none }

  confirmed = timeline.confirmed_periods(roles.map(role => Step { role }))
  for step, origin in history.entries {
    if roles[step] == :drop and not confirmed[step + 1] and timeline.counts(roles, step) {
      _ = starts.get_or_insert(step, Tally.new()).add(unknown_term(log, origin))
    }
  }

  var tallies = flows.forward(roles, starts), later = Tally.new()
  for step, origin in reverse history.entries {
    if roles[step].shields_earlier_work() { later = Tally.new() }
    if roles[step] == :blind_adjustment { _ = later.add(unknown_term(log, origin)) }
    _ = tallies[step].add_all(later)
  }

  tallies
}

// Gives each failure that has an error to the first unmeasured adjustment after it, unless a good
// pass comes first.
fn unmeasured_failures(log: Logbook, history: History) -> Map<Size, Tally> {
  var starts = Map<Size, Tally>(), open = Tally.new()
  for step, origin in history.entries {
    if history.roles[step] == :good_pass {
      open = Tally.new()
    } else if history.roles[step] == :failure and log.errors.has(origin) {
      _ = open.add(unknown_term(log, origin))
    } else if not open.is_empty() and timeline.is_unmeasured_adjustment(history.roles, step) {
      starts[step] = replace(edit open, Tally.new())
    }
  }

  starts
}

fn unknown_term(log: Logbook, origin: EntryId) -> Term {
  Term { origin, gauge: origin.gauge, is_failure: origin.event == :failed, size: none }
}
