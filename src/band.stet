// Builds a band: some gauges' histories over one stretch of their scale, and which of their passes
// are good there. Its parts spread doubt through it, and give the evidence for what they find.
part spreading, evidence, band_rules, proofs/band, proofs/spreading, proofs/links

import ./chains
import ./history as histories { History }
import ./logbook { Entry, EntryId, GaugeId, Logbook }
import ./measuring
import ./ranges { Edge, Range }
import ./timeline { Cause, Role, Step }
import ./when { When }

// A step in some gauge's history.
pub data Place { gauge: GaugeId, step: Size }

pub type Band {
  pub readonly range: Range,
  pub readonly judged: Set<GaugeId>,    // one group's gauges whose scale reaches into the band
  pub readonly lineage: List<GaugeId>,  // those, and the references that they rest on there
  pub readonly histories: SideTable<GaugeId, History>,
  // The passes and adjustments that were made against each gauge.
  pub readonly calibrations: SideTable<GaugeId, List<Place>>,
}

pub fn Band.of(
  log: Logbook,
  take judged: Set<GaugeId>,
  take lineage: List<GaugeId>,
  range: Range,
) -> Band {
  proved require log.is_in_order()
  claim result.is_from(log) and result.lineage == old lineage and result.range == range
  claim identical(result.judged, old judged)
  claim result.is_settled(log)

  var histories = SideTable<GaugeId, History>.filled(log.gauges, History.empty())
  for gauge in lineage { histories[gauge] = History.of(log, gauge, range) }

  calibrations = index_calibrations(log, lineage, histories)
  var band = Band { range, judged, lineage, histories, calibrations }
  band.settle_passes(log)
  band
}

fn index_calibrations(
  log: Logbook,
  gauges: [GaugeId],
  histories: SideTable<GaugeId, History>,
) -> SideTable<GaugeId, List<Place>> {
  proved require every gauge: GaugeId {
    if histories.items.get(Int(gauge)) is some(history) {
      gauges.has(gauge) or history.entries.is_empty()
    }
  }

  claim is_index(log, histories.items, result.items)

  var calibrations = SideTable<GaugeId, List<Place>>.filled(log.gauges, [])
  for number, gauge in gauges {
    invariant has_only_calibrations(log, histories.items, calibrations.items)

    for step, id in histories[gauge].entries {
      // A failure is a cause of its own, whatever it was measured against.
      if id.event == :failed { continue }
      for at, reference in id.references {
        invariant every place: Place {
          if gauges[..number].has(place.gauge) or (place.gauge == gauge and place.step < step) {
            is_indexed(log, histories.items, calibrations.items, place)
          }
        }

        invariant every done in log.entries[id].references[..at] {
          Int(done) < calibrations.items.size and calibrations[done].has(Place { gauge, step })
        }

        calibrations[reference].push(Place { gauge, step })
      }
    }
  }

  calibrations
}

// Whether a pass is good depends on its reference's doubt, which depends on that gauge's own good
// passes. Trust is built up from the passes that need no reference, a round at a time. Starting
// from the other end would let two gauges clear each other, with nothing else to show for it.
fn Band.settle_passes(edit self, log: Logbook) {
  proved require @is_from(log), trusts_no_reference(log, @histories.items)
  claim @is_from(log) and @lineage == old @lineage and @range == old @range
  claim identical(@judged, old @judged)
  claim @is_settled(log)

  var unproven = @unproven_passes()
  while not unproven.is_empty() {
    invariant @is_from(log)
    invariant every place: Place {
      if @role_at(place) == :unproven_pass { unproven.has(place) }
    }

    invariant every place: Place {
      if @role_at(place) == :good_pass { not @is_tainted(log, place) }
    }

    spread = @spread(log, _ => true)
    spec was = self
    prove every place: Place { spread.inherited.has(place) == was.is_tainted(log, place) } by {
      inherits_if_tainted(spread, was, log, place)
    }

    var remaining = List<Place>()
    for at, place in unproven {
      invariant @is_from(log) and @trusts_more_than(was)
      invariant remaining.size <= at and (remaining.size < at or identical(self, was))
      invariant every other in remaining { spread.inherited.has(other) }
      invariant every other: Place {
        if @role_at(other) == :unproven_pass { remaining.has(other) or unproven[at..].has(other) }
      }

      invariant every other: Place {
        if @role_at(other) == :good_pass { not spread.inherited.has(other) }
      }

      if spread.inherited.has(place) {
        remaining.push(place)
      } else {
        @histories[place.gauge].trust(place.step)
      }
    }

    prove every place: Place {
      if @is_tainted(log, place) { was.is_tainted(log, place) }
    } by {
      trust_taints_nothing(was, self, log, place)
    }

    if remaining.size == unproven.size { return }
    unproven = remaining
  }
}

fn Band.unproven_passes(self) -> List<Place> {
  claim every place: Place {
    if @lineage.has(place.gauge) and @role_at(place) == :unproven_pass { result.has(place) }
  }

  var found = List<Place>()
  for number, gauge in @lineage {
    for step, role in @histories[gauge].roles {
      invariant every place: Place {
        if @role_at(place) == :unproven_pass
            and (@lineage[..number].has(place.gauge)
              or (place.gauge == gauge and place.step < step)) {
          found.has(place)
        }
      }

      if role == :unproven_pass { found.push(Place { gauge, step }) }
    }
  }

  found
}

pub fn Band.entry_at(self, place: Place) -> EntryId { @histories[place.gauge].entries[place.step] }
