# Notes

## Rules that must always hold
1. No job is missed. Work done with a failed gauge since its last good check is listed, and so is
   work done with any instrument that was calibrated against it meanwhile, however long the chain.
   The one exception is the gauge's work before an adjustment whose check was a pass against a
   doubtful reference. An overturned failure is a pass, here and below.
2. Doubt travels only forward in time. Calibrating an instrument against a doubtful reference casts
   no doubt on what the instrument did before. Each link of a chain is judged by itself, so a
   calibration with no time can carry doubt from 15:00 to a job at 09:00 that day.
3. Doubt stays within the affected measuring range, at every link of the chain.
4. A pass recorded after an adjustment never clears earlier work, since it says nothing of how the
   gauge read before. Nor does an `overturn`. A reference's own good check may clear that work, and
   is sound evidence even if the pass helped to make it good. That happens in two ways:
   - The reference is later checked against the adjusted gauge, in a loop.
   - The pass is the timed work between the reference's check and its failure later that day.
5. Each affected job is listed once, however many chains reach it, with a chain of real rows from
   the cause to the job. `assess` lists exactly the jobs that `recall` does with the same options.
6. A row that can't be understood stops the run. It's never skipped or guessed at. A stray quote
   never hides a row, within the limit that README.md gives.
7. The day of a run decides only whether a log is refused, and never what a report says.
8. `assess` accepts a job only if, at each of its doubtful uses, every cause that counts has a known
   size, and their sum is within the margin. That sum has each failed gauge's largest size, once.
   It never accepts a job on an error from before an unmeasured adjustment that the work may have
   followed.
9. A failure is set aside only by a later `overturn` of the same gauge that covers its whole range,
   and every text report then says so.
10. `--from` and `--since` list every job that the chosen causes bring onto the full list. But
    `--since` doesn't follow an older drop merely because a chosen adjustment keeps it from being
    cleared.

## Other rules
### Reading the log
- A gauge can't be its own reference, and no cell that's read may hold a control character.
- A unit can't begin like a number, or have one before its first letter, unless it's a reciprocal
  such as `1/min`. So `0 -25mm` and `5 ±0.5mm` are refused, and not read as a single value.
- An `error` or a `margin` is refused if it has `..` in it, even as `5..5 mm`. A margin of `-0 mm`
  is zero.
- A log with no rows is refused if its header runs on to another line with five or more commas,
  since quotes may have made columns of the log's only row.
- A gauge's rows run newest first if the whole log does, or if its own rows do, with or without its
  uses. Their order then matters where two of its checks, adjustments or drops share a time, and are
  of different kinds or are passes with different references. An `overturn` and an overturned failure
  count as passes in this, except that an `overturn` can't share its time with a `fail` row.
- Of several mistakes, a row that can't be read is reported first, then an order that isn't clear,
  then the first `overturn` that overturns nothing, and then the first row from the future.

### Doubt
- The doubt before a failure or a blind adjustment goes back past a drop, a blind adjustment and a
  pass that isn't good. It goes to the start of the log if nothing stops it.
- A pass against a doubtful reference still counts as the check before that day's adjustment.
- The work that may lie between a check and an adjustment includes the day's work with no time, and
  work at the very minute of either.
- To part a pass from that day's failure, an adjustment or a drop has to cover the value. Work can
  be at any value, but its time has to be after the one and before the other.
- Gauges can't clear each other: a pass isn't good if its reference is free of doubt only thanks to
  that pass.
- A failure counts even if its own reference was in doubt. It's a cause of its own, so `--from` with
  that reference follows it only if its doubt goes back past a spoiled pass.
- Whatever `--from` and `--since` choose, the whole log decides which passes are good.
- A drop that a later good check clears has no doubt, so it isn't added for a spoiled pass in
  between. A pass can be spoiled even if a failure that day contradicts it.

### Weighing
- A failure's size is unknown if its reference was in any doubt at all, even from a drop that was
  later measured, or from the failure itself by way of a loop.
- A failure whose size is unknown for a use, because of an unmeasured adjustment, has just that one
  term there, even if it also reaches the use from before the adjustment or at other values. The
  gauge's other failures still have their sizes. The chain needn't go by way of the adjustment.
- Only the failed gauge's own adjustments make its error unknown, and not those further down a chain.
- Whether a failure measured a drop is judged at each value by itself, so an adjustment at other
  values doesn't come between them. A drop that doesn't count has no term.
- The sum is over the whole use, even where the failures reach different values of it.

### Reports
- Within each verdict, jobs are in the order that the log first names them.
- A job's chain is for its earliest use that has its most serious verdict. In `assess`, it's for the
  lowest values at which its first cause reaches that use and counts.
- A use's unknown terms are in the order of their lines.
- With `--from` or `--since`, the summary's verdicts count only the jobs that are listed.
- In `--csv`, a cell that a spreadsheet could run as a formula gets a `'` in front. That includes
  one that begins with a negative value.
- A warning that nothing relies on a gauge in doubt takes the place of one that it has no check. No
  warning changes the report or the exit code.
