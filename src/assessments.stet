// Gives each job that relied on a doubtful gauge the verdict that its margins call for.
import ./causes { Link, Reaches }
import ./chains
import ./logbook { EntryId, JobId, Logbook }
import ./recalls { Evidence, Findings, Recall }
import ./verdicts { Scope }
import ./weighing { Figures, Term }

// The cause is a failure with an error. The use has a term for that gauge that's at least as large.
spec fn is_allowed_for(log: Logbook, cause: EntryId, terms: [Term]) -> Bool {
  log.entries.get(Int(cause)) is some(row)
    and row.event == :failed
    and log.errors.get(cause) is some(error)
    and any term in terms {
      term.gauge == row.gauge and term.size is some(size) and size >= error
    }
}

// Each use in doubt has known terms that add up to no more than its margin. They allow for every
// cause that counts at any of the job's uses, and none of those came by an unmeasured adjustment.
spec fn is_safe(log: Logbook, recall: Recall, figures: Map<EntryId, Figures>) -> Bool {
  (every use, _ in recall.measurements {
    figures.get(use) is some(own) and weighing.is_borne(own.terms, log.margins.get(use))
  })
    and every link: Link {
      if chains.counts_at(log, link.cause, link.use, link.value)
          and log.entries[link.use].job == recall.job {
        recall.measurements.has(link.use)
          and is_allowed_for(log, link.cause, figures[link.use].terms)
          and not chains.follows_unmeasured(log, link.cause, link.use, link.value)
      }
    }
}

spec fn jobs_of(listed: [Recall]) -> [JobId] { listed.map(recall => recall.job) }

// Two small errors can add up, so the scope chooses only the jobs and the periods. Each job is
// weighed against every cause in the log.
pub fn assess(log: Logbook, scope: Scope) -> Findings {
  proved require log.is_in_order()
  claim is_permutation(jobs_of(result.recalls), jobs_of(recalls.investigate(log, scope).recalls))
  claim every recall in result.recalls {
    causes.is_chain_to(log, recall.evidence.chain, recall.evidence.use)
  }

  claim result.figures is some(figures) and every recall in result.recalls {
    if recall.evidence.verdict == :accept { is_safe(log, recall, figures) }
  }

  chosen = recalls.investigate(log, scope)
  var listed = take chosen.recalls
  if scope.is_narrowed() { listed = without_scope(log, listed) }

  reaches = causes.by_use(log)
  figures = figures_by_use(reaches)

  // If all of a use's terms have sizes, so does every cause that counts there.
  prove every link: Link {
    if chains.counts_at(log, link.cause, link.use, link.value)
        and figures.get(link.use) is some(own)
        and every term in own.terms { term.size is not none } {
      is_allowed_for(log, link.cause, own.terms)
        and not chains.follows_unmeasured(log, link.cause, link.use, link.value)
    }
  }

  // Weighing changes only a job's evidence, so the job still lists every use that a cause counts
  // at.
  prove every recall in listed { recall.has_every_use(log) }
  spec unweighed = listed
  for at, edit recall in listed {
    invariant listed.size == unweighed.size and every other, item in listed {
      item.job == unweighed[other].job
        and identical(item.measurements, unweighed[other].measurements)
    }

    invariant every done in listed[..at] {
      is_weighed(log, figures, done.measurements.keys(), done.evidence)
    }

    recall.evidence = weigh(log, reaches, figures, recall.measurements.keys())
  }

  prove jobs_of(listed) == jobs_of(unweighed)
  listed.sort_by(recall => (Int(recall.evidence.verdict), recall.job))
  Findings { doubtful_periods: chosen.doubtful_periods, recalls: listed, figures }
}

// Returns the same jobs, with the uses and values that any cause puts in doubt.
fn without_scope(log: Logbook, chosen: [Recall]) -> List<Recall> {
  proved require log.is_in_order()
  claim jobs_of(result) == jobs_of(chosen) and every recall in result { recall.has_every_use(log) }

  all = recalls.investigate(log, Scope {}).recalls
  by_job = Map.of(all, recall => (recall.job, recall))
  chosen.map(recall => by_job.get(recall.job) else panic("following more causes loses no job"))
}

fn figures_by_use(reaches: Reaches) -> Map<EntryId, Figures> {
  claim every use: EntryId {
    every cause: Term {
      if causes.covers(reaches, use, cause) {
        result.get(use) is some(own)
          and own.terms.any(
            term => term.stands_for(cause) or not (cause.is_failure or term.is_failure)
          )
      }
    }
  }

  var figures = Map<EntryId, Figures>()
  for use, reach in reaches { figures[use] = reach.tally.figures() }
  figures
}

spec fn is_weighed(
  log: Logbook,
  figures: Map<EntryId, Figures>,
  uses: [EntryId],
  evidence: Evidence,
) -> Bool {
  causes.is_chain_to(log, evidence.chain, evidence.use)
    and (evidence.verdict == :accept) == every use in uses {
      figures.get(use) is some(own) and weighing.is_borne(own.terms, log.margins.get(use))
    }
}

// A job takes the most serious verdict of its uses, and cites the earliest use that has it.
fn weigh(
  log: Logbook,
  reaches: Reaches,
  figures: Map<EntryId, Figures>,
  uses: [EntryId],
) -> Evidence {
  proved require causes.have_real_chains(log, reaches)
  claim is_weighed(log, figures, uses, result)

  weighed = uses.map(use => {
    own = figures.get(use) else panic("a use in doubt has a cause that counts")
    (weighing.verdict_for(own.terms, log.margins.get(use)), use)
  })

  (verdict, use) = weighed.min_by(
    ((each_verdict, each_use)) => recalls.rank(log, each_verdict, each_use)
  ) else panic("a listed job has a use in doubt")
  lead = (if verdict == :review {
    reaches[use].first_disturbance
  } else {
    reaches[use].first_failure
  }) else panic("a verdict has a cause of its own kind")

  Evidence { verdict, use, chain: lead.chain }
}
