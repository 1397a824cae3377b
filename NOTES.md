# Notes

## Open questions
SPEC.md is a brief, so these are decided here. Where in doubt, the choice lists more work, not less.

1. **Does a later good check of an instrument clear the doubt that it took from its reference?**
   No. The check ends the doubt, but the jobs done in between relied on a failed calibration, and
   stay listed.
2. **Does a drop shorten the doubt before a failed check?** No. Nothing shows that the drop caused
   the failure, so the doubt still goes back to the last good check.
3. **Are a drop, or an adjustment with no check before it, grounds for a recall?** Nobody found the
   gauge wrong, but nobody can show that it was right. Such jobs are listed as `review`, after those
   that trace to a failed check, which are listed as `recall`.
4. **Is a pass against a doubtful reference a "good check"?** No. It casts no doubt on the
   instrument's earlier work, but it doesn't vouch for that work either. So if the instrument later
   fails, its own doubt goes back past that pass.
5. **Which came first, a job or a check on the same day?** Unless both rows give a time, nobody
   knows, so the job counts as done on both sides of the check.

## Rules that must always hold
1. No job is missed. Work done with a failed gauge since its last good check is listed, and so is
   work done with any instrument that was calibrated against it meanwhile, however long the chain.
2. Doubt travels only forward in time. Calibrating an instrument against a doubtful reference casts
   no doubt on what the instrument did before.
3. Doubt stays within the affected measuring range, at every link of the chain.
4. A pass recorded after an adjustment never clears earlier work.
5. Each affected job is listed once, however many chains reach it.
6. Every listed job comes with a chain of real rows of the log, from the cause to the job.
7. A row that can't be understood stops the run. It's never skipped or guessed at.
