// Why a band's paths and the log's chains (chains.stet) say the same thing.
part of band

// The rows along a path are a chain to any use in its last period.
pub proof fn path_is_a_chain(band: Band, log: Logbook, path: [Doubt], use: EntryId, value: Edge) {
  require band.is_ready(log), band.is_path(log, path), band.range.has(value)
  require log.entries.get(Int(use)) is some(row) and row.event == :used and row.range.has(value)
  require band.ends_at(log, path, log.entries[use])
  claim chains.is_chain(log, band.rows_along(path) + [use], value)
}

// The doubt that a row casts on work at this time, which is in the period nearest to that row.
spec fn Band.doubt_from(
  self,
  log: Logbook,
  id: EntryId,
  work: When,
  value: Edge,
  is_first: Bool,
) -> Doubt? {
  row = try log.entries.get(Int(id))
  history = try @histories.items.get(Int(row.gauge))
  step = try history.entries.find(id)
  size = history.entries.size
  period = if chains.lasts_until(log, id, work, value)
      and not (is_first and row.event == :adjusted) {
    max(
      step + 1,
      history.entries.find_where(
        other => log.entries.get(Int(other)) is some(it) and not it.when.is_before(work)
      ) else size,
    )
  } else {
    min(
      step,
      history.entries.find_where(
        other => log.entries.get(Int(other)) is some(it) and work.is_before(it.when)
      ) else size,
    )
  }

  Doubt {
    gauge: row.gauge,
    period: try Size.of(period),
    cause: Cause { step: try Size.of(step), is_inherited: not is_first },
  }
}

proof fn a_good_pass_is_uncontradicted(
  log: Logbook,
  history: History,
  range: Range,
  id: EntryId,
  step: Size,
  value: Edge,
) {
  require log.entries.get(Int(id)) is some(row)
    and history.is_from(log, row.gauge, range)
    and history.has_all(log, row.gauge, range)
  require range.has(value), every other in history.entries { log.entries[other].range.has(value) }
  require history.roles.get(step) == :good_pass
  claim chains.is_pass_beside(log, id, history.entries[step], value)
}

proof fn a_link_casts_doubt(
  band: Band,
  log: Logbook,
  id: EntryId,
  work: When,
  value: Edge,
  is_first: Bool,
) {
  require band.is_from(log), is_undivided(log, band.lineage, band.range), band.range.has(value)
  require log.entries.get(Int(id)) is some(row)
    and row.event != :used
    and row.range.has(value)
    and band.lineage.has(row.gauge)
  require chains.reaches(log, id, work, value, is_first)
  claim band.doubt_from(log, id, work, value, is_first) is some(doubt)
    and band.id_at(doubt.place()) == id
    and doubt.gauge == log.entries[id].gauge
    and doubt.cause.is_inherited == not is_first
    and band.casts(doubt)
    and band.may_fall_in(log, work, doubt.gauge, doubt.period)

  row = log.entries[id]
  history = band.histories[row.gauge]
  prove history.is_from(log, row.gauge, band.range) and history.has_all(log, row.gauge, band.range)
  prove every other in history.entries { log.entries[other].range.has(value) }
  prove every at, other in history.entries {
    if history.roles[at] == :good_pass { chains.is_pass_beside(log, id, other, value) }
  } by {
    a_good_pass_is_uncontradicted(log, history, band.range, id, at, value)
  }

  prove band.doubt_from(log, id, work, value, is_first) is not none
  if band.doubt_from(log, id, work, value, is_first) is some(doubt) {
    step = doubt.cause.step
    prove history.entries[step] == id
    prove band.may_fall_in(log, work, doubt.gauge, doubt.period)
    if step < doubt.period {
      prove every at in step + 1..doubt.period { history.roles[at] != :good_pass }
      if is_first and row.event == :dropped {
        prove timeline.has_no_answer(history.roles, step + 1)
      }

      timeline.reaches_later_periods(history.roles, doubt.cause, doubt.period)
    } else {
      prove every at in doubt.period..step { history.roles[at] is not :good_pass | :adjustment }

      prove history.roles[step] is :failure | :blind_adjustment
    }
  }
}

// This step of the gauge's history puts a period in doubt that leads to the use.
pub spec fn Band.links(self, log: Logbook, gauge: GaugeId, step: Size, use: Entry) -> Bool {
  any period: Size {
    @casts(Doubt { gauge, period, cause: Cause { step, is_inherited: false } })
      and @leads_to(log, gauge, period, use)
  }
}

// A path that leaves a period can begin with any cause that reaches it.
pub proof fn a_linked_use_is_found(
  band: Band,
  log: Logbook,
  spread: Spread,
  is_followed: fn(EntryId) -> Bool,
  gauge: GaugeId,
  step: Size,
  use: Entry,
) {
  require band.is_from(log),
    spread.is_complete(band, log, is_followed),
    band.links(log, gauge, step, use)
  require band.follows(log, Place { gauge, step }, is_followed)
  claim spread.doubts(band, log, use)

  prove every path: List<Doubt> {
    if band.is_path(log, path)
        and path[0].gauge == gauge
        and band.ends_at(log, path, use)
        and band.casts(Doubt { ..path[0], cause: Cause { step, is_inherited: false } }) {
      spread.doubts(band, log, use)
    }
  } by {
    other = [Doubt { ..path[0], cause: Cause { step, is_inherited: false } }] + path[1..]
    prove band.is_path(log, other) and band.starts_at(log, other, is_followed)
  }
}

// A complete spread finds the use of an unbroken chain.
pub proof fn a_chain_is_found(
  band: Band,
  log: Logbook,
  spread: Spread,
  is_followed: fn(EntryId) -> Bool,
  rows: List<EntryId>,
  value: Edge,
) {
  require band.is_ready(log), band.range.has(value), spread.is_complete(band, log, is_followed)
  require chains.is_chain(log, rows, value), chains.is_unbroken(log, rows, value)
  require is_followed(rows[0]), band.lineage.has(log.entries[rows[rows.size - 1]].gauge)
  claim spread.doubts(band, log, log.entries[rows[rows.size - 1]])

  a_chain_is_a_link(band, log, rows, value)
  if band.step_of(log, rows[0]) is some(step) {
    a_linked_use_is_found(
      band,
      log,
      spread,
      is_followed,
      log.entries[rows[0]].gauge,
      step,
      log.entries[rows[rows.size - 1]],
    )
  }
}

// Where a row stands in its gauge's history.
pub spec fn Band.step_of(self, log: Logbook, id: EntryId) -> Size? {
  row = try log.entries.get(Int(id))
  history = try @histories.items.get(Int(row.gauge))
  Size.of(try history.entries.find(id))
}

// An unbroken chain is a path in the band of its value.
pub proof fn a_chain_is_a_link(band: Band, log: Logbook, rows: List<EntryId>, value: Edge) {
  require band.is_ready(log), band.range.has(value)
  require chains.is_chain(log, rows, value), chains.is_unbroken(log, rows, value)
  require band.lineage.has(log.entries[rows[rows.size - 1]].gauge)
  claim band.lineage.has(log.entries[rows[0]].gauge)
  claim band.step_of(log, rows[0]) is some(step)
    and band.links(log, log.entries[rows[0]].gauge, step, log.entries[rows[rows.size - 1]])

  // It can begin at any doubt that its first work may fall in.
  claim every doubt: Doubt {
    if band.casts(doubt)
        and not doubt.cause.is_inherited
        and doubt.gauge == log.entries[rows[0]].gauge
        and band.may_fall_in(log, log.entries[rows[1]].when, doubt.gauge, doubt.period) {
      band.leads_to(log, doubt.gauge, doubt.period, log.entries[rows[rows.size - 1]])
    }
  }

  has_the_gauges(band, log, rows, value, 0)
  path = range_list(1, rows.size).map(at => {
    band.doubt_from(log, rows[at - 1], log.entries[rows[at]].when, value, at == 1)
      else Doubt { gauge: GaugeId(0), period: 0, cause: Cause { step: 0, is_inherited: false } }
  })

  prove every at in 0..path.size {
    band.id_at(path[at].place()) == rows[at]
      and path[at].gauge == log.entries[rows[at]].gauge
      and path[at].cause.is_inherited == (at > 0)
      and band.casts(path[at])
      and band.may_fall_in(log, log.entries[rows[at + 1]].when, path[at].gauge, path[at].period)
  } by {
    a_link_casts_doubt(band, log, rows[at], log.entries[rows[at + 1]].when, value, at == 0)
  }

  prove band.is_path(log, path) and band.ends_at(log, path, log.entries[rows[rows.size - 1]])
  prove every doubt: Doubt {
    if band.casts(doubt)
        and not doubt.cause.is_inherited
        and doubt.gauge == log.entries[rows[0]].gauge
        and band.may_fall_in(log, log.entries[rows[1]].when, doubt.gauge, doubt.period) {
      band.leads_to(log, doubt.gauge, doubt.period, log.entries[rows[rows.size - 1]])
    }
  } by {
    other = [doubt] + path[1..]
    prove band.is_path(log, other) and band.ends_at(log, other, log.entries[rows[rows.size - 1]])
  }
}

proof fn has_the_gauges(band: Band, log: Logbook, rows: [EntryId], value: Edge, from: Size) {
  require band.is_ready(log), band.range.has(value), chains.is_chain(log, rows, value)
  require from < rows.size, band.lineage.has(log.entries[rows[rows.size - 1]].gauge)
  claim every at in from..rows.size { band.lineage.has(log.entries[rows[at]].gauge) }
  decreases rows.size - from

  if from + 1 < rows.size { has_the_gauges(band, log, rows, value, from + 1) }
}

// A cause that counts in the log's terms does so in the band's.
pub proof fn what_counts_is_linked(
  band: Band,
  log: Logbook,
  cause: EntryId,
  use: EntryId,
  value: Edge,
) {
  require band.is_ready(log), band.range.has(value), chains.counts_at(log, cause, use, value)
  require log.entries.get(Int(use)) is some(row) and band.lineage.has(row.gauge)
  claim log.entries.get(Int(cause)) is some(origin)
    and band.lineage.has(origin.gauge)
    and band.step_of(log, cause) is some(step)
    and band.links(log, origin.gauge, step, log.entries[use])
    and measuring.is_counted(band.histories[origin.gauge].roles, step)

  prove every rows: List<EntryId> {
    if rows.first() == cause
        and rows.last() == use
        and chains.is_chain(log, rows, value)
        and chains.is_unbroken(log, rows, value) {
      band.lineage.has(log.entries[cause].gauge)
        and band.step_of(log, cause) is some(step)
        and band.links(log, log.entries[cause].gauge, step, log.entries[use])
    }
  } by {
    a_chain_is_a_link(band, log, rows, value)
  }

  if band.step_of(log, cause) is some(step) {
    gauge = log.entries[cause].gauge
    history = band.histories[gauge]
    if history.roles[step] == :drop and measuring.is_measured_drop(history.roles, step) {
      a_measured_drop(log, history, gauge, band.range, step, value)
    }
  }
}

proof fn a_measured_drop(
  log: Logbook,
  history: History,
  gauge: GaugeId,
  range: Range,
  step: Size,
  value: Edge,
) {
  require history.is_from(log, gauge, range), history.has_all(log, gauge, range)
  require range.has(value), every other in history.entries { log.entries[other].range.has(value) }
  require history.roles.get(step) == :drop, measuring.is_measured_drop(history.roles, step)
  claim chains.is_measured_drop(log, history.entries[step], value)
}

// This step of the gauge's history has no size in a period that leads to the use.
pub spec fn Band.links_unknown(self, log: Logbook, gauge: GaugeId, step: Size, use: Entry) -> Bool {
  @histories.items.get(Int(gauge)) is some(history) and any period: Size {
    measuring.is_unknown_in(history.roles, step, period) and @leads_to(log, gauge, period, use)
  }
}

// A cause that has no size in the log's terms has none in the band's.
pub proof fn what_is_unknown_is_linked(
  band: Band,
  log: Logbook,
  cause: EntryId,
  use: EntryId,
  value: Edge,
) {
  require band.is_ready(log), band.range.has(value), chains.is_unknown_at(log, cause, use, value)
  require log.entries.get(Int(use)) is some(row) and band.lineage.has(row.gauge)
  claim log.entries.get(Int(cause)) is some(origin)
    and band.step_of(log, cause) is some(step)
    and band.links_unknown(log, origin.gauge, step, log.entries[use])

  what_counts_is_linked(band, log, cause, use, value)
  if log.entries[cause].event == :failed {
    prove every rows: List<EntryId> {
      every adjustment: EntryId {
        if rows.first() == cause
            and rows.last() == use
            and chains.is_chain(log, rows, value)
            and chains.is_unbroken(log, rows, value)
            and chains.is_unmeasured_adjustment(log, cause, adjustment, value)
            and chains.lasts_until(log, adjustment, log.entries[rows[1]].when, value) {
          band.step_of(log, cause) is some(step)
            and band.links_unknown(log, log.entries[cause].gauge, step, log.entries[use])
        }
      }
    } by {
      a_chain_after_an_adjustment(band, log, rows, adjustment, value)
    }
  }
}

proof fn a_chain_after_an_adjustment(
  band: Band,
  log: Logbook,
  rows: List<EntryId>,
  adjustment: EntryId,
  value: Edge,
) {
  require band.is_ready(log), band.range.has(value)
  require chains.is_chain(log, rows, value), chains.is_unbroken(log, rows, value)
  require band.lineage.has(log.entries[rows[rows.size - 1]].gauge)
  require log.entries[rows[0]].event == :failed,
    chains.is_unmeasured_adjustment(log, rows[0], adjustment, value)
  require chains.lasts_until(log, adjustment, log.entries[rows[1]].when, value)
  claim band.step_of(log, rows[0]) is some(step)
    and band.links_unknown(log, log.entries[rows[0]].gauge, step, log.entries[rows[rows.size - 1]])

  (gauge, work) = (log.entries[rows[0]].gauge, log.entries[rows[1]].when)
  a_chain_is_a_link(band, log, rows, value)
  a_link_casts_doubt(band, log, adjustment, work, value, false)
  history = band.histories[gauge]
  if band.step_of(log, rows[0]) is some(step)
      and band.doubt_from(log, adjustment, work, value, false) is some(doubt) {
    prove history.entries[step] == rows[0] and history.entries[doubt.cause.step] == adjustment
    an_unmeasured_adjustment(log, history, gauge, band.range, step, doubt.cause.step, value)
    measuring.lasts_past_an_adjustment(history.roles, step, doubt.cause.step, doubt.period)
    first = Doubt { gauge, period: doubt.period, cause: Cause { step, is_inherited: false } }
    prove band.casts(first)
      and band.leads_to(log, gauge, doubt.period, log.entries[rows[rows.size - 1]])
  }
}

proof fn an_unmeasured_adjustment(
  log: Logbook,
  history: History,
  gauge: GaugeId,
  range: Range,
  failure: Size,
  adjustment: Size,
  value: Edge,
) {
  require history.is_from(log, gauge, range), history.has_all(log, gauge, range)
  require range.has(value), every other in history.entries { log.entries[other].range.has(value) }
  require failure < history.entries.size, adjustment < history.entries.size
  require chains.is_unmeasured_adjustment(
    log,
    history.entries[failure],
    history.entries[adjustment],
    value,
  )
  claim failure < adjustment and measuring.is_unmeasured_adjustment(history.roles, adjustment)
  claim every at in failure + 1..adjustment { history.roles[at] != :good_pass }

  prove every at, other in history.entries {
    if history.roles[at] == :good_pass {
      chains.is_pass_beside(log, history.entries[failure], other, value)
    }
  } by {
    a_good_pass_is_uncontradicted(log, history, range, history.entries[failure], at, value)
  }
}
