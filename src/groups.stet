// Decides which gauges are judged together, and cuts their scale into bands.
part proofs/groups

import ./band as bands { Band }
import ./chains
import ./history as histories
import ./lineages { has_references, is_among }
import ./logbook { EntryId, GaugeId, Logbook }
import ./ranges { Edge, Range }
import ./rows { Event }

// Gauges that are judged together, and the bands that their scale is cut into, from the lowest.
pub data Group {
  judged: List<GaugeId>,
  lineage: List<GaugeId>,  // at least those and all that they rest on, whose ranges make the cuts
  bands: List<Range>,
}

// Puts each gauge in one group. Those that share a unit share its bands, and so the work on their
// references, except for any that it's quicker to judge alone.
pub fn groups_of(log: Logbook) -> List<Group> {
  claim every group in result { group.is_from(log) }
  claim every gauge: GaugeId {
    if Int(gauge) < log.gauges.size {
      any group in result { group.judged.has(gauge) }
    }
  }

  var by_unit = Map<Text?, List<GaugeId>>()
  for id: GaugeId, gauge in log.gauges {
    invariant every name, gauges in by_unit {
      every other: GaugeId {
        gauges.has(other) == (Int(other) < id and log.gauges[other].extent?.unit == name)
      }
    }

    invariant every other: GaugeId {
      if Int(other) < id { by_unit.has(log.gauges[other].extent?.unit) }
    }

    by_unit.get_or_insert(gauge.extent?.unit, []).push(id)
  }

  var found = List<Group>()
  units = by_unit.values()
  for at, gauges in units {
    invariant every group in found { group.is_from(log) }
    invariant every done in units[..at] { are_grouped(done, found) }

    found.append(Group.of(log, gauges).split(log))
  }

  found
}

fn Group.of(log: Logbook, gauges: [GaugeId]) -> Group {
  claim result.judged == gauges and result.lineage == gauges and result.is_cut(log)

  cuts = gauges.flat_map(id => log.gauges[id].history.map(entry => log.entries[entry].range))
  prove every id: EntryId {
    if log.entries.get(Int(id)) is some(row) and gauges.has(row.gauge) and row.event != :used {
      cuts.has(row.range)
    }
  }

  blinding = gauges.flat_map(id => histories.blinding_ranges(log, id))
  Group { judged: gauges, lineage: gauges, bands: ranges.bands(cuts + blinding) }
}

fn Group.split(self, log: Logbook) -> List<Group> {
  proved require @is_from(log)
  claim every group in result { group.is_from(log) }
  claim are_grouped(@judged, result)

  var found = List<Group>(), rest = List<GaugeId>()
  for gauge in @judged {
    if @cheaper_alone(log, gauge) is some(group) { found.push(group) } else { rest.push(gauge) }
  }

  found.push(Group { ..self, judged: rest })
  found
}

// A gauge's doubt changes only at the ends of its own ranges and its references'. So a long history
// needn't be rebuilt for each size in a set of pins. The cost of a band is counted in rows, and one
// for each gauge in the log.
fn Group.cheaper_alone(self, log: Logbook, gauge: GaugeId) -> Group? {
  claim if result is some(group) { group.is_from(log) and group.judged.has(gauge) }

  (scale, work) = (gauge.scale(), gauge.work.size)
  shared_cost = @bands.count(band => band.overlaps(scale)) * (gauge.history.size + work)
  if shared_cost <= log.gauges.size { return none }

  lineage = try lineages.of_at_most(log, gauge, max_rows: shared_cost)
  alone = Group { ..Group.of(log, lineage), judged: [gauge] }
  band_cost = lineage.sum(id => id.history.size) + work + log.gauges.size
  if alone.bands.size * band_cost < shared_cost { alone } else { none }
}

// Returns false only if no chain to the group's gauges begins at a gauge with such an event.
pub fn Group.rests_on_any(self, log: Logbook, is_wanted: fn(Event) -> Bool) -> Bool {
  proved require @is_from(log)
  claim every rows: List<EntryId> {
    every value: Edge {
      if chains.is_chain(log, rows, value) and @judged.has(log.entries[rows[rows.size - 1]].gauge) {
        every id: EntryId {
          if log.entries.get(Int(id)) is some(row)
              and row.gauge == log.entries[rows[0]].gauge
              and row.event != :used
              and is_wanted(row.event) {
            result
          }
        }
      }
    }
  } by {
    stays_among(log, @lineage, rows, value, 0)
  }

  @lineage.any(gauge => gauge.history.any(id => is_wanted(id.event)))
}

pub fn Group.band(self, log: Logbook, range: Range) -> Band {
  proved require log.is_in_order(), @is_from(log), @bands.has(range)
  claim result.range == range and result.is_ready(log)
  claim every row in log.entries {
    if row.event == :used and @judged.has(row.gauge) and row.range.overlaps(range) {
      result.judged.has(row.gauge)
    }
  }

  judged = @judged.filter(id => id.scale().overlaps(range))
  lineage = lineages.of(log, judged).filter(id => id.scale().overlaps(range))
  Band.of(log, Set.of(judged), lineage, range)
}
