// Finds the jobs that relied on a doubtful gauge.
part recall_rules, proofs/recalls

import ./band as bands { Band, Chain, Doubt, Spread }
import ./chains
import ./groups { groups_of }
import ./logbook { EntryId, GaugeId, JobId, Logbook }
import ./periods { RangedPeriod }
import ./ranges { Edge, Range }
import ./verdicts { Scope, Verdict }
import ./weighing { Figures }

// A use of a gauge, and the chain that put the gauge in doubt.
pub data Evidence { verdict: Verdict, use: EntryId, chain: Chain }

pub data Recall {
  job: JobId,
  evidence: Evidence,  // for the job's earliest use with its most serious verdict
  measurements: Map<EntryId, List<Range>>,  // each of its doubtful uses, and the values in doubt
}

// Collects jobs from one band after another. A job has one slot, however many chains reach it.
type Collector { slots: SideTable<JobId, Recall?>, scope: ProofOnly<Scope> }
  claim every at, slot in @slots.items {
    if slot is some(recall) { Int(recall.job) == at }
  }

fn Collector.new(log: Logbook, scope: Scope) -> Collector {
  claim result.scope == scope and result.is_sound(log)

  Collector { slots: SideTable.filled(log.jobs, none), scope: proof_only(scope) }
}

fn Collector.add_band(edit self, log: Logbook, band: Band, spreads: [(Verdict, Spread)]) {
  proved require band.is_ready(log),
    verdicts.are_spreads(log, band, @scope, spreads),
    @is_sound(log)
  claim @is_sound(log) and @keeps(old self)
  claim every finding: Finding {
    if is_found(log, band, spreads, finding) { @has(finding) }
  }

  for at, gauge in band.lineage {
    if not band.judged.has(gauge) { continue }
    if not spreads.any(((_, spread)) => spread.reaches(gauge)) { continue }
    for done, use in gauge.work {
      invariant every finding: Finding {
        if is_found(log, band, spreads, finding)
            and (is_with(log, band.lineage[..at], finding)
              or log.gauges[gauge].work[..done].has(finding.use)) {
          @has(finding)
        }
      }

      if use.event == :used { @add_use(log, band, spreads, use) }
    }
  }
}

fn Collector.add_use(
  edit self,
  log: Logbook,
  band: Band,
  spreads: [(Verdict, Spread)],
  use: EntryId,
) {
  proved require band.is_ready(log),
    verdicts.are_spreads(log, band, @scope, spreads),
    @is_sound(log)
  proved require log.entries.get(Int(use)) is some(row) and row.event == :used
  claim @is_sound(log) and @keeps(old self)
  claim every finding: Finding {
    if finding.use == use and is_found(log, band, spreads, finding) { @has(finding) }
  }

  values = use.range.shared_with(band.range) else return
  job = use.job else panic("a use has a job")
  for at, (verdict, spread) in spreads {
    invariant identical(self, old self)
    invariant every earlier in spreads[..at] { not earlier.1.doubts(band, log, log.entries[use]) }

    doubt = spread.doubt_at(band, log, use.gauge, use.when) else continue
    spec path = spread.path_to(doubt)
    spec rows = band.rows_along(path) + [use]
    prove every value: Edge {
      if values.has(value) { is_evidence(log, @scope, verdict, rows, value) }
    } by {
      bands.path_is_a_chain(band, log, path, use, value)
    }

    prove is_evidence(log, @scope, verdict, rows, values.low)
    if edit @slots[job] is some(recall) {
      if rank(log, verdict, use) < rank(log, recall.evidence.verdict, recall.evidence.use) {
        recall.evidence = Evidence { verdict, use, chain: spread.chain(band, doubt) }
      }

      ranges.append(edit recall.measurements.get_or_insert(use, []), values)
    } else {
      evidence = Evidence { verdict, use, chain: spread.chain(band, doubt) }
      @slots[job] = Recall { job, evidence, measurements: Map.of_pairs([(use, [values])]) }
    }

    return
  }
}

// A key that sorts uses by verdict, from the most serious, and then by time.
pub fn rank(log: Logbook, verdict: Verdict, use: EntryId) -> (Int, (Int, Int)) {
  (Int(verdict), log.place_in_time(use))
}

// Returns the jobs to recall and then those to review, each in the order that the log names them.
fn Collector.finish(self) -> List<Recall> {
  // No job is listed twice, and none that was found is left out.
  claim every a in 0..result.size {
    every b in 0..a { result[a].job != result[b].job }
  }

  claim every slot in @slots.items {
    if slot is some(recall) {
      any listed in result { identical(listed, recall) }
    }
  }

  claim every listed in result {
    any slot in @slots.items { slot is some(recall) and identical(listed, recall) }
  }

  claim are_in_order(result)

  var found = @slots.items.filter_map(slot => slot)
  found.sort_by_int(recall => Int(recall.evidence.verdict))
  found
}

pub data Findings {
  doubtful_periods: List<RangedPeriod>,
  recalls: List<Recall>,
  figures: Map<EntryId, Figures>? = none,  // for each use in doubt, if the jobs were weighed
}

pub fn investigate(log: Logbook, scope: Scope) -> Findings {
  proved require log.is_in_order()
  claim every a in 0..result.recalls.size {
    every b in 0..a { result.recalls[a].job != result.recalls[b].job }
  }

  claim are_in_order(result.recalls)

  // Every job comes with a chain of real rows, and so does every value that's listed as in doubt.
  claim every recall in result.recalls { recall.is_justified(log, scope) }

  // No job is missed: a use at the end of an unbroken chain is listed, however long the chain.
  claim every finding: Finding {
    if is_due(log, scope, finding.verdict, finding.use, finding.value) {
      any recall in result.recalls { recall.answers(finding.verdict, finding.use, finding.value) }
    }
  }

  claim if not scope.is_narrowed() {
    every recall in result.recalls { recall.has_every_use(log) }
  }

  var doubtful = periods.Collector.new(), jobs = Collector.new(log, scope)
  groups = groups_of(log)
  for at, group in groups {
    invariant every finding: Finding {
      if jobs.misses(log, finding) {
        every done in groups[..at] { not is_with(log, done.judged, finding) }
      }
    }

    spec earlier = jobs
    for number, range in group.bands {
      invariant jobs.is_sound(log) and jobs.keeps(earlier)
      invariant every finding: Finding {
        if jobs.misses(log, finding) and is_with(log, group.judged, finding) {
          not ranges.holds(group.bands[..number], finding.value)
        }
      }

      band = group.band(log, range)
      spreads = verdicts.spreads(log, band, scope)
      doubtful.add_doubts(log, band, spreads)
      jobs.add_band(log, band, spreads)
      prove every finding: Finding {
        if is_due(log, scope, finding.verdict, finding.use, finding.value)
            and is_with(log, group.judged, finding)
            and range.has(finding.value) {
          jobs.has(finding)
        }
      } by {
        what_is_due_is_found(log, band, scope, spreads, finding)
      }
    }
  }

  listed = jobs.finish()
  prove if not scope.is_narrowed() {
    every recall in listed { recall.has_every_use(log) }
  } by {
    // Nothing that's due is missing, and with no scope, every use that a cause counts at is due.
    prove every finding: Finding {
      if is_due(log, scope, finding.verdict, finding.use, finding.value) {
        any recall in listed { recall.answers(finding.verdict, finding.use, finding.value) }
      }
    }

    prove every recall in listed { recall.has_every_use(log) } by {
      lists_every_use(log, scope, listed, recall)
    }
  }

  Findings { doubtful_periods: doubtful.finish(log), recalls: listed }
}
