# Notes

## Rules that must always hold
1. No job is missed. Work done with a failed gauge since its last good check is listed, and so is
   work done with any instrument that was calibrated against it meanwhile, however long the chain.
   The one exception is the gauge's work before an adjustment whose check was a pass against a
   doubtful reference. A later failure says nothing of how the gauge read before that adjustment,
   and the reference's doubt goes only forward. An overturned failure is a pass, here and below.
2. Doubt travels only forward in time. Calibrating an instrument against a doubtful reference casts
   no doubt on what the instrument did before. Each link of a chain is judged by itself, so a
   calibration with no time can carry doubt from 15:00 to a job at 09:00 that day.
3. Doubt stays within the affected measuring range, at every link of the chain.
4. A pass recorded after an adjustment never clears earlier work, since it says nothing of how the
   gauge read before. Nor does an `overturn`. A reference's own good check may clear that work, and
   is sound evidence even if the pass helped to make it good. That happens in two ways:
   - The reference is later checked against the adjusted gauge, in a loop.
   - The pass is the timed work between the reference's check and its failure later that day.
5. Each affected job is listed once, however many chains reach it.
6. Every listed job comes with a chain of real rows of the log, from the cause to the job.
7. A row that can't be understood stops the run. It's never skipped or guessed at. A stray quote
   never hides a row, within the limit that README.md gives.
8. The day of a run decides only whether a log is refused, and never what a report says.
9. `assess` accepts a job only if, at each of its doubtful uses, every cause that counts has a known
   size, and their sum is within the margin. That sum has each failed gauge's largest size, once.
   It never accepts a job on an error from before an unmeasured adjustment that the work may have
   followed.
10. `assess` lists exactly the jobs that `recall` lists with the same options, each once.
11. A failure is set aside only by a later `overturn` of the same gauge that covers its whole range,
    and every text report then says so.
12. A log with no `overturn` has no failure set aside, and its reports say nothing of overturning.
13. `--from` and `--since` list every job that the chosen causes bring onto the full list. But an
    older drop isn't followed merely because a chosen adjustment keeps a pass from clearing it.

## Other rules
- A later good check of an instrument ends the doubt that it took from its reference, but the jobs
  that were done in between stay listed.
- A drop doesn't shorten the doubt before a failed check, since nothing shows that it was the cause.
- `recall` lists a job that traces only to a drop or a blind adjustment as `review`, after those
  that trace to a failed check, which it lists as `recall`.
- A pass against a doubtful reference isn't a good check. It casts no doubt on the instrument's
  earlier work, but doesn't vouch for it either, so a later failure's doubt goes back past it. It
  does count as the check before that day's adjustment.
- Unless both rows give a time, work on the day of a check counts as done on both sides of it.
- An adjustment counts as checked if the gauge passed or failed a check earlier that day, and no use
  of it, or check or adjustment against it, may lie in between. Otherwise it's blind. That includes
  the day's work with no time, and work at the very minute of either. But nothing lies between a
  check and an adjustment that share a time, or have none. This too is judged at each value by
  itself.
- The doubt before a failure or a blind adjustment stops at a checked adjustment, as it does at a
  good check. It goes on through a blind one, and to the start of the log if nothing stops it.
- A pass isn't good for the values that the gauge failed on the same day, whichever came first,
  unless one of these lies between the two:
  - an adjustment or a drop that covers the value;
  - a use of the gauge, or a check or an adjustment against it, at any value at all. It counts only
    if its time is after the one and before the other.
- A later good check ends a failure's doubt even if the gauge wasn't adjusted.
- A failure counts even if its own reference was in doubt. It's a cause of its own, so `--from` with
  that reference follows it only if its doubt goes back past a spoiled pass.
- Gauges can't clear each other: a pass isn't good if its reference is free of doubt only thanks to
  that pass.
- A reference is taken to be sound wherever the log casts no doubt on it, even if it was never
  checked there.
- A gauge's checks, adjustments and drops on one day must all have a time, or all have none.
- Where two of those share a time, and are of different kinds or are passes with different
  references, the log is refused if it runs newest first. It's also refused if just that gauge's
  rows do, with or without its uses.
- A unit can't begin like a number, or have one before its first letter, unless it's a reciprocal
  such as `1/min`. So `0 -25mm` and `5 ±0.5mm` are refused, and not read as a single value.
- `recall` and `assess` warn of each gauge that's in doubt, by the causes that `--from` and
  `--since` follow, but that no row uses or names as a reference. That takes the place of any
  warning that the gauge has no check. A warning changes neither the report nor the exit code.
- Every command refuses a log with a row that's dated later than tomorrow in UTC, and names the
  first such row. A log's other mistakes are reported ahead of that one.
- A log with no rows is refused if its header runs on to another line with five or more commas,
  since quotes may have made columns of the log's only row.
- A gauge can't be its own reference, and no cell that's read may hold a control character.
- A job's chain is for its earliest use that has its most serious verdict. Within each verdict, jobs
  are in the order that the log first names them.
- In `recall`, `--from` and `--since` only choose which causes to follow. The whole log still
  decides which passes are good.
- A drop that a later good check clears has no doubt, so it isn't added for a spoiled pass in
  between. A pass can be spoiled even if a failure that day contradicts it.
- In `--csv`, a cell that a spreadsheet could run as a formula gets a `'` in front. That includes
  one that begins with a negative value.

### Overturning
- An `overturn` that has nothing to overturn, because the gauge was adjusted since it failed, can be
  logged as a `pass`.
- An `overturn` looks only at the latest day on which its gauge has an earlier `fail` row, even if
  that day's failures are at other values, or are all overturned already.
- In rows that run newest first, an `overturn` and an overturned failure count as passes when they
  share a time with another row. But an `overturn` that shares its time with a `fail` row of its
  gauge is refused there, since it isn't clear which came first.
- Of several `overturn` rows that overturn nothing, the first in the log is named. A row that can't
  be read, or an order that isn't clear, is reported ahead of it.

### Weighing, in `assess`
- An `error` or a `margin` is refused if it has `..` in it, even as `5..5 mm`. A margin of `-0 mm`
  is zero.
- A failure's size is unknown at all of its values if a reference was in doubt at any of them. Any
  doubt will do: one from a drop that was later measured, or one that the failure itself sent round
  a loop.
- A failure whose size is unknown for a use, because of an unmeasured adjustment, has just that one
  term there, even if it also reaches the use from before the adjustment or at other values. The
  gauge's other failures still have their sizes. The chain needn't go by way of the adjustment.
- Only the failed gauge's own adjustments make its error unknown, and not those further down a chain.
- Whether a failure measured a drop is judged at each value by itself, so an adjustment at other
  values doesn't come between them. A drop that doesn't count has no term.
- The sum is over the whole use, even where the failures reach different values of it.
- A use's unknown terms are in the order of their lines.
- A job's chain is for the lowest values at which its first cause reaches the use and counts.
- With `--from` or `--since`, the summary counts only the jobs that are listed.
