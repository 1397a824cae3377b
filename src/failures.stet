// The second pass of causes.stet. It follows each failure to the uses that it reaches, and gives
// each use the chain for its first failure.
part of causes

fn add_failures(edit reaches: Reaches, log: Logbook, groups: [Group]) {
  proved require log.is_in_order(), every group in groups { group.is_from(log) }
  proved require have_real_chains(log, reaches)
  claim have_real_chains(log, reaches) and keeps(old reaches, reaches)
  claim every link: Link {
    if chains.counts_at(log, link.cause, link.use, link.value)
        and log.entries[link.cause].event == :failed
        and (any group in groups { link.is_with(log, group.judged) }) {
      any term: Term {
        is_term_for(log, link.cause, term) and covers(reaches, link.use, term)
      }
    }
  }

  unsound = unsound_failures(log)
  leading = first_failures(reaches)
  for at, group in groups {
    invariant have_real_chains(log, reaches) and keeps(old reaches, reaches)
    invariant every link: Link {
      if misses(reaches, log, unsound, link) {
        every done in groups[..at] { not link.is_with(log, done.judged) }
      }
    }

    if not group.rests_on_any(log, event => event == :failed) { continue }
    spec earlier = reaches
    for number, range in group.bands {
      invariant have_real_chains(log, reaches) and keeps(earlier, reaches)
      invariant every link: Link {
        if misses(reaches, log, unsound, link) and link.is_with(log, group.judged) {
          not ranges.holds(group.bands[..number], link.value)
        }
      }

      add_band(edit reaches, log, group.band(log, range), unsound, leading)
    }
  }
}

// Returns each failure that's the first at some use.
fn first_failures(reaches: Reaches) -> Set<EntryId> {
  Set.of(reaches.filter_map((_, reach) => {
    reach.tally.figures().terms.first_where(term => term.is_failure)?.origin
  }))
}

fn add_band(
  edit reaches: Reaches,
  log: Logbook,
  band: Band,
  unsound: Set<EntryId>,
  leading: Set<EntryId>,
) {
  proved require log.is_in_order(), band.is_ready(log), have_real_chains(log, reaches)
  claim have_real_chains(log, reaches) and keeps(old reaches, reaches)
  claim every link: Link {
    if link.is_in(log, band) { not misses(reaches, log, unsound, link) }
  }

  for at, gauge in band.lineage {
    invariant every done in band.lineage[..at] {
      has_own_failures(reaches, log, band, unsound, done)
    }

    add_gauge(edit reaches, log, band, unsound, leading, gauge)
  }

  prove every link: Link {
    if link.is_in(log, band) and chains.counts_at(log, link.cause, link.use, link.value) {
      not misses(reaches, log, unsound, link)
    }
  } by {
    bands.what_counts_is_linked(band, log, link.cause, link.use, link.value)
  }
}

// Doubt leaves a gauge only by its periods, and only the gauge's largest size is kept. So a failure
// adds nothing if larger ones reach all of its periods. Without that shortcut, a reference that
// fails again and again would have all of its work visited each time.
//
// There are two exceptions. A larger failure doesn't stand in at a use where its own size is
// unknown. And a `leading` failure, which is first among some use's unknown ones, needs its chain.
fn add_gauge(
  edit reaches: Reaches,
  log: Logbook,
  band: Band,
  unsound: Set<EntryId>,
  leading: Set<EntryId>,
  gauge: GaugeId,
) {
  proved require log.is_in_order(), band.is_ready(log), have_real_chains(log, reaches)
  claim have_real_chains(log, reaches) and keeps(old reaches, reaches)
  claim has_own_failures(reaches, log, band, unsound, gauge)

  own = own_failures(log, band, gauge, unsound)
  var outweighed = Set<Size>(), unknown_uses = Set<EntryId>()
  for at, (step, term) in own {
    invariant have_real_chains(log, reaches) and keeps(old reaches, reaches)
    invariant every done in own[..at] { has_followed(reaches, log, band, done.0, done.1) }
    invariant every later in at..own.size {
      every period in outweighed {
        own[later].1.size is not none
          and has_left(reaches, unknown_uses, log, band, period, own[later].1)
      }
    }

    if term.size is not none {
      periods = timeline.periods_reached(band.histories[gauge].roles, step)
      adds_nothing = periods.all(period => outweighed.has(period))
        and unknown_uses.all(use => reaches[use].tally.has_unknown(term))
      prove if adds_nothing { has_followed(reaches, log, band, step, term) } by {
        prove every period in periods { has_left(reaches, unknown_uses, log, band, period, term) }
        prove every use in unknown_uses { covers(reaches, use, term.as_unknown()) }
      }

      if adds_nothing and not leading.has(term.origin) { continue }
      outweighed.extend(periods)
    }

    spec earlier = reaches
    spec earlier_uses = unknown_uses
    follow(edit reaches, edit unknown_uses, log, band, step, term)
    prove has_followed(reaches, log, band, step, term)
    prove every done in own[..at] { has_followed(reaches, log, band, done.0, done.1) }
    prove every period: Size {
      every other: Term {
        if has_left(earlier, earlier_uses, log, band, period, other) {
          has_left(reaches, unknown_uses, log, band, period, other)
        }
      }
    }

    prove every period: Size {
      if timeline.can_reach(
        band.histories[gauge].roles,
        Cause { step, is_inherited: false },
        period,
      ) {
        has_left(reaches, unknown_uses, log, band, period, term)
      }
    }

    prove every period: Size {
      every other: Term {
        if other.is_failure
            and term.stands_for(other)
            and has_left(reaches, unknown_uses, log, band, period, term) {
          has_left(reaches, unknown_uses, log, band, period, other)
        }
      }
    }
  }
}

// Returns the gauge's failures in this band, by rank, each with its step in the history.
fn own_failures(
  log: Logbook,
  band: Band,
  gauge: GaugeId,
  unsound: Set<EntryId>,
) -> List<(Size, Term)> {
  proved require band.is_from(log)
  claim Int(gauge) < band.histories.items.size
  claim every (step, term) in result {
    term.is_failure
      and term.gauge == gauge
      and band.histories[gauge].entries.get(step) == term.origin
  }

  claim every step, origin in band.histories[gauge].entries {
    if band.histories[gauge].roles[step] == :failure {
      expected_term(log, origin, unsound) is some(term) and result.has((step, term))
    }
  }

  claim every b in 0..result.size {
    every a in 0..b {
      result[a].1.size is not some(larger) or (result[b].1.size is some(size) and size <= larger)
    }
  }

  history = band.histories[gauge]
  var found = List<(Size, Term)>()
  for step, origin in history.entries {
    if history.roles[step] != :failure { continue }
    size = if unsound.has(origin) { none } else { log.errors.get(origin) }
    found.push((step, Term { origin, gauge, is_failure: true, size }))
  }

  found.sort_by(((_, term)) => term.rank())
  found
}

// Adds a failure to each use that it reaches within one band. If it has a size, the uses where that
// doesn't apply are added to `unknown_uses`.
fn follow(
  edit reaches: Reaches,
  edit unknown_uses: Set<EntryId>,
  log: Logbook,
  band: Band,
  step: Size,
  term: Term,
) {
  proved require log.is_in_order(), band.is_ready(log), have_real_chains(log, reaches)
  proved require band.histories.items.get(Int(term.gauge)) is some(history)
    and history.entries.get(step) == term.origin
    and term.is_failure
  claim have_real_chains(log, reaches) and keeps(old reaches, reaches)
  claim unknown_uses.has_all(old unknown_uses)
  claim every use: EntryId {
    if is_use_in(log, band, use) and band.links(log, term.gauge, step, log.entries[use]) {
      has_added(reaches, unknown_uses, use, term)
    }
  }

  spread = band.spread_of(log, term.origin)
  gauges = spread.gauges()
  for at, gauge in gauges {
    invariant every use: EntryId {
      if is_found(log, band, spread, use) and gauges[..at].has(log.entries[use].gauge) {
        has_added(reaches, unknown_uses, use, term)
      }
    }

    if not band.judged.has(gauge) { continue }
    work = spread.work_near_doubt(band, log, gauge)
    spec earlier = reaches
    spec earlier_uses = unknown_uses
    for done, use in work {
      invariant unknown_uses.has_all(earlier_uses)
      invariant have_real_chains(log, reaches) and keeps(earlier, reaches)
      invariant every other in work[..done] {
        if is_found(log, band, spread, other) { has_added(reaches, unknown_uses, other, term) }
      }

      add_use(edit reaches, edit unknown_uses, log, band, spread, term, use)
    }
  }

  prove every use: EntryId {
    if is_use_in(log, band, use) and band.links(log, term.gauge, step, log.entries[use]) {
      is_found(log, band, spread, use)
    }
  } by {
    bands.a_linked_use_is_found(
      band,
      log,
      spread,
      id => id == term.origin,
      term.gauge,
      step,
      log.entries[use],
    )
  }
}

fn add_use(
  edit reaches: Reaches,
  edit unknown_uses: Set<EntryId>,
  log: Logbook,
  band: Band,
  spread: Spread,
  term: Term,
  use: EntryId,
) {
  proved require band.is_ready(log),
    term.is_failure,
    spread.is_sound(band, log, _ => true),
    have_real_chains(log, reaches)
  claim have_real_chains(log, reaches) and keeps(old reaches, reaches)
  claim if is_found(log, band, spread, use) { has_added(reaches, unknown_uses, use, term) }
  claim unknown_uses.has_all(old unknown_uses)

  if use.event != :used or not use.range.overlaps(band.range) { return }
  doubt = spread.doubt_at(band, log, use.gauge, use.when) else return
  spec value = max(log.entries[use].range.low, band.range.low)
  proof bands.path_is_a_chain(band, log, spread.path_to(doubt), use, value)
  edit reach = reaches.get_or_insert_by(use, () => Reach { tally: Tally.new() })
  is_unknown = term.size is not none and reach.tally.has_unknown(term)
  if is_unknown { unknown_uses.add(use) } else { _ = reach.tally.add(term) }

  cited = if is_unknown { term.as_unknown() } else { term }
  if reach.first_failure is not some(first) or cited.rank() < first.term.rank() {
    reach.first_failure = Lead { term: cited, chain: spread.chain(band, doubt) }
  }
}

// Returns the failures that were measured against a reference in doubt, at any of their values.
fn unsound_failures(log: Logbook) -> Set<EntryId> {
  proved require log.is_in_order()

  var found = Set<EntryId>()
  for group in groups_of(log) {
    failures = group.judged.flat_map(gauge => {
      gauge.history.filter(id => id.event == :failed and not id.references.is_empty())
    })

    for range in group.bands {
      open = failures.filter(id => id.range.overlaps(range) and not found.has(id))
      if open.is_empty() { continue }
      band = group.band(log, range)
      spread = band.spread(log, _ => true)
      for id in open {
        if id.references.any(gauge => spread.doubt_at(band, log, gauge, id.when) is not none) {
          found.add(id)
        }
      }
    }
  }

  found
}
