// The second pass of causes.stet. It follows each failure to the uses that it reaches, and gives
// each use the chain for its first failure.
part of causes

// A failure, with what this pass needs to know of it from the whole log.
data Failure {
  term: Term,
  needs_chain: Bool,  // whether the first pass made it some use's first failure
}

type Failures = Map<EntryId, Failure>

fn add_failures(edit reaches: Reaches, log: Logbook, groups: [Group]) {
  proved require log.is_in_order(), every group in groups { group.is_from(log) }
  proved require have_real_chains(log, reaches)
  claim have_real_chains(log, reaches) and keeps(old reaches, reaches)
  claim every link: Link {
    if chains.counts_at(log, link.cause, link.use, link.value)
        and log.entries[link.cause].event == :failed
        and (any group in groups { link.is_with(log, group.judged) }) {
      any term: Term {
        is_term_for(log, link.cause, term) and covers(reaches, link.use, term)
      }
    }
  }

  failures = list_failures(log, unsound_failures(log), reaches)
  for at, group in groups {
    invariant every link: Link {
      if misses(reaches, log, failures, link) {
        every done in groups[..at] { not link.is_with(log, done.judged) }
      }
    }

    if not group.rests_on_any(log, event => event == :failed) { continue }
    spec earlier = reaches
    for number, range in group.bands {
      invariant have_real_chains(log, reaches) and keeps(earlier, reaches)
      invariant every link: Link {
        if misses(reaches, log, failures, link) and link.is_with(log, group.judged) {
          not ranges.holds(group.bands[..number], link.value)
        }
      }

      add_band(edit reaches, log, group.band(log, range), failures)
    }
  }
}

fn list_failures(log: Logbook, unsound: Set<EntryId>, unknowns: Reaches) -> Failures {
  claim are_failures(log, result)
  claim every origin, failure in result { expected_term(log, origin, unsound) == failure.term }

  firsts = Set.of(unknowns.filter_map((_, reach) => {
    reach.tally.figures().terms.first_where(term => term.is_failure)?.origin
  }))

  var failures = Failures()
  for origin: EntryId, row in log.entries {
    invariant every done: EntryId {
      failures.has(done) == (Int(done) < origin and log.entries[done].event == :failed)
    }

    if row.event != :failed { continue }
    size = if unsound.has(origin) { none } else { log.errors.get(origin) }
    term = Term { origin, gauge: row.gauge, is_failure: true, size }
    failures[origin] = Failure { term, needs_chain: firsts.has(origin) }
  }

  failures
}

fn add_band(edit reaches: Reaches, log: Logbook, band: Band, failures: Failures) {
  proved require log.is_in_order(), band.is_ready(log), have_real_chains(log, reaches)
  proved require are_failures(log, failures)
  claim have_real_chains(log, reaches) and keeps(old reaches, reaches)
  claim every link: Link {
    if link.is_in(log, band) { not misses(reaches, log, failures, link) }
  }

  for at, gauge in band.lineage {
    invariant every done in band.lineage[..at] {
      has_own_failures(reaches, log, band, failures, done)
    }

    add_gauge(edit reaches, log, band, failures, gauge)
  }

  prove every link: Link {
    if link.is_in(log, band) and chains.counts_at(log, link.cause, link.use, link.value) {
      not misses(reaches, log, failures, link)
    }
  } by {
    bands.what_counts_is_linked(band, log, link.cause, link.use, link.value)
  }
}

// Follows one gauge's failures, from the largest, and skips any that would add nothing. Without
// that shortcut, a reference that fails again and again would have all of its work visited each
// time.
fn add_gauge(edit reaches: Reaches, log: Logbook, band: Band, failures: Failures, gauge: GaugeId) {
  proved require log.is_in_order(), band.is_ready(log), have_real_chains(log, reaches)
  proved require are_failures(log, failures)
  claim have_real_chains(log, reaches) and keeps(old reaches, reaches)
  claim has_own_failures(reaches, log, band, failures, gauge)

  own = own_failures(log, band, failures, gauge)
  var larger = Followed {}
  for at, (step, failure) in own {
    invariant every done in own[..at] { has_followed(reaches, log, band, done.0, done.1.term) }
    invariant every later in at..own.size {
      larger.stand_in_for(reaches, log, band, own[later].1.term)
    }

    term = failure.term
    if term.size is none {
      _ = follow(edit reaches, log, band, step, term)
      continue
    }

    periods = timeline.periods_reached(band.histories[gauge].roles, step)
    if not failure.needs_chain and larger.outweigh(reaches, term, periods) {
      proof what_is_outweighed_is_followed(larger, reaches, log, band, step, term)
      continue
    }

    spec earlier = reaches
    spec were_larger = larger
    unknown_at = follow(edit reaches, log, band, step, term)
    larger.periods.extend(periods)
    larger.unknown_at.extend(unknown_at)
    prove every later in at + 1..own.size {
      larger.stand_in_for(reaches, log, band, own[later].1.term)
    } by {
      a_followed_failure_stands_in(
        were_larger,
        larger,
        earlier,
        reaches,
        log,
        band,
        step,
        term,
        own[later].1.term,
      )
    }
  }
}

// The failures with sizes that have been followed so far, for one gauge in one band.
type Followed {
  periods: Set<Size> = Set(),        // the gauge's periods that any of them reaches
  unknown_at: Set<EntryId> = Set(),  // the uses at which one of them is unknown, and so has no size
}

// Says whether a failure that's no larger than these would add nothing. Doubt leaves a gauge only
// by its periods, so it reaches no other use, and a use keeps only the gauge's largest size. But
// where a larger one is unknown, this one's size would count, unless it's unknown there too.
fn Followed.outweigh(self, reaches: Reaches, term: Term, periods: [Size]) -> Bool {
  periods.all(period => @periods.has(period))
    and @unknown_at.all(use => reaches[use].tally.has_unknown(term))
}

// Returns the gauge's failures in this band, by rank, each with its step in the history.
fn own_failures(
  log: Logbook,
  band: Band,
  failures: Failures,
  gauge: GaugeId,
) -> List<(Size, Failure)> {
  proved require band.is_from(log), are_failures(log, failures)
  claim Int(gauge) < band.histories.items.size
  claim every (step, failure) in result {
    failure.term.is_failure
      and failure.term.gauge == gauge
      and band.histories[gauge].entries.get(step) == failure.term.origin
  }

  claim every step, origin in band.histories[gauge].entries {
    if band.histories[gauge].roles[step] == :failure {
      failures.get(origin) is some(failure) and result.has((step, failure))
    }
  }

  claim every b in 0..result.size {
    every a in 0..b {
      result[a].1.term.size is not some(larger)
        or (result[b].1.term.size is some(size) and size <= larger)
    }
  }

  history = band.histories[gauge]
  var found = List<(Size, Failure)>()
  for step, origin in history.entries {
    if history.roles[step] == :failure { found.push((step, failures[origin])) }
  }

  found.sort_by(((_, failure)) => failure.term.rank())
  found
}

// Adds a failure to each use that it reaches within one band. If it has a size, this returns the
// uses at which it's unknown all the same.
fn follow(
  edit reaches: Reaches,
  log: Logbook,
  band: Band,
  step: Size,
  term: Term,
) -> List<EntryId> {
  proved require log.is_in_order(), band.is_ready(log), have_real_chains(log, reaches)
  proved require band.histories.items.get(Int(term.gauge)) is some(history)
    and history.entries.get(step) == term.origin
    and term.is_failure
  claim have_real_chains(log, reaches) and keeps(old reaches, reaches)
  claim every use: EntryId {
    if is_use_in(log, band, use) and band.links(log, term.gauge, step, log.entries[use]) {
      has_added(reaches, result, use, term)
    }
  }

  spread = band.spread_of(log, term.origin)
  gauges = spread.gauges()
  var unknown_at = List<EntryId>()
  for at, gauge in gauges {
    invariant every use: EntryId {
      if is_found(log, band, spread, use) and gauges[..at].has(log.entries[use].gauge) {
        has_added(reaches, unknown_at, use, term)
      }
    }

    if not band.judged.has(gauge) { continue }
    work = spread.work_near_doubt(band, log, gauge)
    spec earlier = reaches
    spec earlier_uses = unknown_at
    for done, use in work {
      invariant every other in earlier_uses { unknown_at.has(other) }
      invariant have_real_chains(log, reaches) and keeps(earlier, reaches)
      invariant every other in work[..done] {
        if is_found(log, band, spread, other) { has_added(reaches, unknown_at, other, term) }
      }

      added = add_use(edit reaches, log, band, spread, term, use) else continue
      if added != term { unknown_at.push(use) }
    }
  }

  prove every use: EntryId {
    if is_use_in(log, band, use) and band.links(log, term.gauge, step, log.entries[use]) {
      is_found(log, band, spread, use)
    }
  } by {
    bands.a_linked_use_is_found(
      band,
      log,
      spread,
      id => id == term.origin,
      term.gauge,
      step,
      log.entries[use],
    )
  }

  unknown_at
}

// If the spread reaches the use, this returns the term that the failure has there.
fn add_use(
  edit reaches: Reaches,
  log: Logbook,
  band: Band,
  spread: Spread,
  term: Term,
  use: EntryId,
) -> Term? {
  proved require band.is_ready(log),
    term.is_failure,
    spread.is_sound(band, log, _ => true),
    have_real_chains(log, reaches)
  claim have_real_chains(log, reaches) and keeps(old reaches, reaches)
  claim if is_found(log, band, spread, use) {
    result is some(added)
      and (added == term or added == term.as_unknown())
      and covers(reaches, use, added)
  }

  if use.event != :used or not use.range.overlaps(band.range) { return none }
  doubt = try spread.doubt_at(band, log, use.gauge, use.when)
  spec value = max(log.entries[use].range.low, band.range.low)
  proof bands.path_is_a_chain(band, log, spread.path_to(doubt), use, value)
  edit reach = reaches.get_or_insert_by(use, () => Reach { tally: Tally.new() })
  is_unknown = term.size is not none and reach.tally.has_unknown(term)
  if not is_unknown { _ = reach.tally.add(term) }

  added = if is_unknown { term.as_unknown() } else { term }
  if reach.first_failure is not some(first) or added.rank() < first.term.rank() {
    reach.first_failure = Lead { term: added, chain: spread.chain(band, doubt) }
  }

  added
}

// Returns the failures that were measured against a reference in doubt, at any of their values.
fn unsound_failures(log: Logbook) -> Set<EntryId> {
  proved require log.is_in_order()

  var found = Set<EntryId>()
  for group in groups_of(log) {
    failures = group.judged.flat_map(gauge => {
      gauge.history.filter(id => id.event == :failed and not id.references.is_empty())
    })

    for range in group.bands {
      open = failures.filter(id => id.range.overlaps(range) and not found.has(id))
      if open.is_empty() { continue }
      band = group.band(log, range)
      spread = band.spread(log, _ => true)
      for id in open {
        if id.references.any(gauge => spread.doubt_at(band, log, gauge, id.when) is not none) {
          found.add(id)
        }
      }
    }
  }

  found
}
