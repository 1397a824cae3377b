// Gives each job that relied on a doubtful gauge the verdict that its margins call for.
import ./causes { Reach }
import ./logbook { EntryId, Logbook }
import ./recalls { Evidence, Findings, Recall }
import ./verdicts { Scope, Verdict }
import ./weighing

// Two small errors can add up, so the scope chooses only the jobs and the periods. Each job is
// weighed against every cause in the log.
pub fn assess(log: Logbook, scope: Scope) -> Findings {
  proved require log.is_in_order()

  chosen = recalls.investigate(log, scope)
  unscoped = if scope == Scope {} {
    chosen.recalls
  } else {
    recalls.investigate(log, Scope {}).recalls
  }

  jobs = Set.of(chosen.recalls.map(recall => recall.job))
  reaches = causes.by_use(log)
  var weighed =
    unscoped.filter(recall => jobs.has(recall.job)).map(recall => weigh(log, reaches, recall))
  weighed.sort_by(recall => (Int(recall.evidence.verdict), recall.job))

  var terms = Map<EntryId, List<weighing.Term>>()
  for use, reach in reaches { terms[use] = reach.tally.terms() }
  Findings { doubtful_periods: chosen.doubtful_periods, recalls: weighed, terms }
}

// A job takes the most serious verdict of its uses, and cites the earliest use that has it.
fn weigh(log: Logbook, reaches: Map<EntryId, Reach>, recall: Recall) -> Recall {
  evidence = recall.measurements.keys()
      .map(use => {
        reach = reaches.get(use) else panic("a use in doubt has a cause that counts")
        evidence_for(log, use, reach)
      })
      .min_by(found => recalls.rank(log, found.verdict, found.use))
    else panic("a listed job has a use in doubt")
  Recall { ..recall, evidence }
}

fn evidence_for(log: Logbook, use: EntryId, reach: Reach) -> Evidence {
  verdict = weighing.verdict_for(reach.tally.terms(), use.margin)
  lead = (if verdict == :review { reach.first_other } else { reach.first_failure })
    else panic("a verdict has a cause of its own kind")
  Evidence { verdict, use, chain: lead.chain }
}
