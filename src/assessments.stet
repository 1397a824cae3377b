// Gives each job that relied on a doubtful gauge the verdict that its margins call for.
import ./causes { Reach }
import ./logbook { EntryId, Logbook }
import ./recalls { Evidence, Findings, Recall }
import ./verdicts { Scope, Verdict }
import ./weighing { Term }

// Two small errors can add up, so the scope chooses only the jobs and the periods. Each job is
// weighed against every cause in the log.
pub fn assess(log: Logbook, scope: Scope) -> Findings {
  proved require log.is_in_order()

  chosen = recalls.investigate(log, scope)
  var listed = take chosen.recalls
  if scope != Scope {} { listed = without_scope(log, listed) }

  reaches = causes.by_use(log)
  for edit recall in listed {
    recall.evidence = weigh(log, reaches, recall.measurements.keys())
  }

  listed.sort_by(recall => (Int(recall.evidence.verdict), recall.job))

  var terms = Map<EntryId, List<Term>>()
  for use, reach in reaches { terms[use] = reach.tally.terms() }
  Findings { doubtful_periods: chosen.doubtful_periods, recalls: listed, terms }
}

// Returns the same jobs, with the uses and values that any cause puts in doubt.
fn without_scope(log: Logbook, chosen: [Recall]) -> List<Recall> {
  proved require log.is_in_order()

  all = recalls.investigate(log, Scope {}).recalls
  by_job = Map.of(all, recall => (recall.job, recall))
  chosen.map(recall => by_job.get(recall.job) else panic("following more causes loses no job"))
}

// A job takes the most serious verdict of its uses, and cites the earliest use that has it.
fn weigh(log: Logbook, reaches: Map<EntryId, Reach>, uses: [EntryId]) -> Evidence {
  weighed = uses.map(use => {
    reach = reaches.get(use) else panic("a use in doubt has a cause that counts")
    evidence_for(log, use, reach)
  })

  weighed.min_by(evidence => recalls.rank(log, evidence.verdict, evidence.use))
    else panic("a listed job has a use in doubt")
}

fn evidence_for(log: Logbook, use: EntryId, reach: Reach) -> Evidence {
  verdict = weighing.verdict_for(reach.tally.terms(), log.margins.get(use))
  lead = (if verdict == :review { reach.first_other } else { reach.first_failure })
    else panic("a verdict has a cause of its own kind")
  Evidence { verdict, use, chain: lead.chain }
}
