// Finds the jobs that relied on a doubtful gauge.
import ./band as bands { Band, Chain, Spread }
import ./logbook { EntryId, GaugeId, JobId, Logbook }
import ./periods { RangedPeriod }
import ./ranges { Range }
import ./verdicts { Scope, Verdict }

// A use of a gauge, and the chain that put the gauge in doubt.
pub data Evidence { verdict: Verdict, use: EntryId, chain: Chain }

pub data Recall {
  job: JobId,
  evidence: Evidence,  // for the job's earliest use with its most serious verdict
  measurements: Map<EntryId, List<Range>>,  // each of its doubtful uses, and the values in doubt
}

// Collects jobs from one band after another. A job has one slot, however many chains reach it.
type Collector { slots: SideTable<JobId, Recall?> }
  claim every at, slot in @slots.items {
    if slot is some(recall) { Int(recall.job) == at }
  }

fn Collector.new(log: Logbook) -> Collector {
  Collector { slots: SideTable.filled(log.jobs, none) }
}

fn Collector.add_band(edit self, log: Logbook, band: Band, spreads: [(Verdict, Spread)]) {
  proved require band.is_from(log)

  for gauge in band.gauges {
    if not spreads.any(((_, spread)) => spread.reaches(gauge)) { continue }
    for use in gauge.work {
      if use.event == :used { @add_use(log, band, spreads, use) }
    }
  }
}

fn Collector.add_use(
  edit self,
  log: Logbook,
  band: Band,
  spreads: [(Verdict, Spread)],
  use: EntryId,
) {
  proved require band.is_from(log)

  values = use.range.shared_with(band.range) else return
  job = use.job else panic("a use has a job")
  for (verdict, spread) in spreads {
    doubt = spread.doubt_at(band, log, use.gauge, use.when) else continue
    if edit @slots[job] is some(recall) {
      if rank(log, verdict, use) < rank(log, recall.evidence.verdict, recall.evidence.use) {
        recall.evidence = Evidence { verdict, use, chain: spread.chain(band, doubt) }
      }

      ranges.append(edit recall.measurements.get_or_insert(use, []), values)
    } else {
      evidence = Evidence { verdict, use, chain: spread.chain(band, doubt) }
      @slots[job] = Recall { job, evidence, measurements: Map.of_pairs([(use, [values])]) }
    }

    return
  }
}

fn rank(log: Logbook, verdict: Verdict, use: EntryId) -> (Int, (Int, Int)) {
  (Int(verdict), log.place_in_time(use))
}

// Returns the jobs to recall and then those to review, each in the order that the log names them.
fn Collector.finish(self) -> List<Recall> {
  // No job is listed twice, and none that was found is left out.
  claim every a in 0..result.size {
    every b in 0..a { result[a].job != result[b].job }
  }

  claim every slot in @slots.items {
    if slot is some(recall) {
      any listed in result { identical(listed, recall) }
    }
  }

  var found = @slots.items.filter_map(slot => slot)
  found.sort_by_int(recall => Int(recall.evidence.verdict))
  found
}

pub data Findings { doubtful_periods: List<RangedPeriod>, recalls: List<Recall> }

pub fn investigate(log: Logbook, scope: Scope) -> Findings {
  proved require log.is_in_order()
  claim every a in 0..result.recalls.size {
    every b in 0..a { result.recalls[a].job != result.recalls[b].job }
  }

  var doubtful = periods.Collector.new(), jobs = Collector.new(log)
  for unit in bands.units(log) {
    for range in unit.bands {
      band = unit.band(log, range)
      spreads = verdicts.spreads(log, band, scope)
      doubtful.add_doubts(log, band, spreads)
      jobs.add_band(log, band, spreads)
    }
  }

  Findings { doubtful_periods: doubtful.finish(log), recalls: jobs.finish() }
}
