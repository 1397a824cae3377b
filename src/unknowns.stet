// Finds the uses that a failure may reach from after an unmeasured adjustment. Its error says
// nothing of the gauge as it then was.
part of causes

fn unknowns_by_use(log: Logbook, groups: [Group]) -> Reaches {
  proved require log.is_in_order(), every group in groups { group.is_from(log) }

  var reaches = Reaches()
  for group in groups {
    for range in group.bands { add_unknowns(edit reaches, log, group.band(log, range)) }
  }

  reaches
}

fn add_unknowns(edit reaches: Reaches, log: Logbook, band: Band) {
  proved require log.is_in_order(), band.is_ready(log)

  var own = ByPeriod()
  for gauge in band.gauges {
    history = band.histories[gauge]
    starts = unmeasured_failures(log, history)
    if not starts.is_empty() { own[gauge] = flows.forward(history.roles, starts) }
  }

  inherited = flows.inherited(log, band, own)
  for gauge, _ in inherited {
    if not band.judged.has(gauge) { continue }
    for use in gauge.work {
      if use.event != :used or not use.range.overlaps(band.range) { continue }
      var found = flows.at_time(own, log, band, gauge, use.when)
      _ = found.add_all(flows.at_time(inherited, log, band, gauge, use.when))
      if found.is_empty() { continue }
      edit reach = reaches.get_or_insert_by(use, () => Reach { tally: Tally.new() })
      _ = reach.tally.add_all(found)
    }
  }
}

// Gives each failure that has an error to the first unmeasured adjustment after it, unless a good
// pass comes first.
fn unmeasured_failures(log: Logbook, history: History) -> Map<Size, Tally> {
  var starts = Map<Size, Tally>(), open = Tally.new()
  for step, origin in history.entries {
    if history.roles[step] == :good_pass {
      open = Tally.new()
    } else if history.roles[step] == :failure and log.errors.has(origin) {
      _ = open.add(Term { origin, gauge: origin.gauge, is_failure: true, size: none })
    } else if not open.is_empty() and timeline.is_unmeasured_adjustment(history.roles, step) {
      starts[step] = replace(edit open, Tally.new())
    }
  }

  starts
}
