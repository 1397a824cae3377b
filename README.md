# Since the Last Good Check

When a gauge fails its check, a laboratory has to decide which jobs to recall. `lastgood` reads the
laboratory's log and works out when each gauge was in doubt. It follows that doubt through the
instruments that were calibrated against the gauge, and lists each affected job once, with its chain
of evidence.

## A first run
In this log, examples/short.csv, a micrometer is checked against gauge blocks and used on two jobs.
The blocks later fail over the upper half of their range.

    date,gauge,event,range,against,job
    2026-01-05,BLOCKS,pass,0..100 mm,,
    2026-02-10,MIC-7,pass,0..75 mm,BLOCKS,
    2026-03-02,MIC-7,use,10 mm,,J-101
    2026-03-09,MIC-7,use,60 mm,,J-102
    2026-06-01,BLOCKS,fail,50..100 mm,,

Build the program, and ask it what to recall:

    stet build -o tmp/lastgood
    tmp/lastgood recall examples/short.csv

It prints this report, in which the line numbers are the log's:

    GAUGES IN DOUBT
    gauge   range       from             until       standing  why
    BLOCKS  50..100 mm  2026-01-05 pass  still open  recall    failed its check (line 6)
    MIC-7   50..75 mm   2026-02-10 pass  still open  recall    calibrated against BLOCKS (line 3)

    RECALL J-102
      line 2  2026-01-05  BLOCKS had its last good check, 0..100 mm
      line 6  2026-06-01  BLOCKS failed its check, 50..100 mm
      line 3  2026-02-10  MIC-7 was checked against BLOCKS, 0..75 mm
      line 5  2026-03-09  MIC-7 was used on the job, 60 mm
      in doubt: 60 mm with MIC-7 on 2026-03-09 (line 5)

    Of 2 jobs, 1 to recall and 0 to review.

J-101 isn't listed, because it was measured at 10 mm, where the blocks didn't fail.

## The verdicts
Three things can put a gauge in doubt, and each is called a *cause*: a failed check, a drop and a
blind adjustment. An adjustment is *blind* if the gauge wasn't checked just before it, so that
nobody knows how the gauge had been reading.

Each job that's listed gets one of three verdicts.
- `recall` means that the job rests on a gauge that failed a check.
- `review` means that it rests on a gauge that was dropped or blindly adjusted. Nothing shows that
  the gauge was wrong, or that it was right, so a person has to decide.
- `accept` means that a gauge failed, but by no more than the job can bear. Only the `assess`
  command gives this verdict.

## The commands
`recall` lists the gauges in doubt, and then the jobs, with the most serious verdict first. `assess`
lists the same jobs, and weighs the gauges' errors against each job's margins. `periods` lists every
gauge's service periods, which are the times between its checks, adjustments and drops.

    tmp/lastgood recall examples/lab.csv
    tmp/lastgood assess examples/weighed.csv
    tmp/lastgood periods examples/lab.csv

`recall` and `assess` take the same three options.

    tmp/lastgood recall examples/lab.csv --from BLOCKS       # only doubt that began with one gauge
    tmp/lastgood recall examples/lab.csv --since 2026-06-01  # only causes from that day onward
    tmp/lastgood recall examples/lab.csv --csv               # just the jobs, for a spreadsheet

The program exits with 0 after any report, 1 if the log is wrong, 2 for a wrong option or a file
that can't be read, 3 if output was lost, and 141 if its reader went away.

## How far to trust it
These things are proved, once the log's rows have been read:
- A plain `recall` misses no job that a failure leads to, through however many calibrations, unless
  a pass or an adjustment comes between.
- Each listed job is listed once, with a chain of real rows that all cover one value.
- `assess` accepts a job only if the errors that it found for each use are all known, and their sum
  is within that use's margin. The sum has each gauge's largest error.

Reading the rows and printing the reports are only tested. So is much of what happens when a gauge
passes against a reference that was itself in doubt. "What's proved, and what's tested" has the
details. Read "Limits" too, since some logs can let a bad job through with no warning.

## The log
The log is a UTF-8 CSV file, and `-` in place of its name reads standard input. It needs these six
columns, and may have others.

| Column | Holds |
|-|-|
| `date` | `2026-03-01` or `2026-03-01 14:30`, on one clock. |
| `gauge` | The instrument's name. |
| `event` | `pass` or `fail` for a check, `adjust`, `drop`, `use`, or `overturn` for an outside laboratory's pass that sets a false failure aside. |
| `range` | `0..25 mm` or `12.5 mm`, with both ends included, and up to nine digits on each side of the point. For a `fail`, give all that may be out of tolerance, and not just the points tested. A `drop`, or an `adjust` with no reference, may leave it blank to mean the whole gauge. |
| `against` | The reference for a check or an adjustment, or several with `;` between them. Leave it blank for an outside laboratory, and so for every `overturn`. |
| `job` | The job, for a `use`. |

`assess` needs two more, which the other commands ignore. Each cell is blank, or one value in the
gauge's unit, such as `0.002 mm`.

| Column | Holds |
|-|-|
| `error` | For a `fail`, the furthest that the gauge was out in that row's range. A minus sign is ignored, and zero is refused. |
| `margin` | For a `use`, the largest gauge error that the measurement can bear. It can't be negative. |

Rows may come in any order, except that a gauge's rows with the same date and time must be in the
order they happened. If the log or a gauge's rows run newest first, and that order could matter, the
log is refused. A gauge's checks, adjustments and drops on one day must all have a time, or none.

A log is refused if any row is dated later than tomorrow, by the machine's clock in UTC. Tomorrow is
allowed for the sake of time zones, and the clock is read for nothing else.

In the name of a gauge or a job, case doesn't matter, and nor do doubled spaces or the kind of a
space or a dash. A name is refused if it has a control character or a direction mark, such as
U+200E, though other invisible characters don't matter.

A misspelled name counts as another gauge, which can leave jobs off the list. So a gauge gets one
warning on standard error, with the first line that names it, in either of these cases:
- The log never checks it.
- `recall` or `assess` finds it in doubt, but no row uses it or names it as a reference.

A quote that's meant as a ditto mark or for inches makes one cell of all that lies between it and
the next. So a log is refused if a cell in any column has all three of these: a line break, five or
more commas, and an event's name alone between commas or line ends, whatever its case or the spaces
around it. Any other note may run over several lines.

## The rules
Each value on a gauge's scale is judged by itself. A gauge's *work* is its uses, and the checks and
adjustments that are made against it. A *good check* is a pass whose references weren't in doubt.

| After | The gauge is in doubt | Verdict |
|-|-|-|
| A failed check | from its last good check, or a later adjustment that wasn't blind, until its next good check, whether or not it's adjusted first | `recall` |
| A drop | from then until its next good check. That check clears the work since the drop, unless the gauge failed or was adjusted first | `review` |
| A blind adjustment | from its last good check until the adjustment | `review` |
| A pass or an adjustment against a reference in doubt | from then until its next good check | the reference's |

Three rules are about what happens within one day.
- Work on the day of a check counts as done both before and after it, unless both rows have times.
- An adjustment is blind unless the gauge passed or failed a check earlier that day. If the two have
  different times, it's still blind at the values of any work that may lie between them.
- A pass isn't good for the values that the gauge failed on the same day, unless an adjustment, a
  drop or timed work lies between the two.

`periods` calls a period that isn't in doubt `confirmed` if a good check vouches for it, and
otherwise `unconfirmed`. In a range, `>50` or `<50` leaves out 50 itself. NOTES.md has the finer
points of all these rules.

### Following only some causes
`--from` and `--since` choose the causes to follow. A pass is *spoiled*, at a value, if a followed
cause puts its reference in doubt there, and then it no longer stops its own gauge's other doubts.
So these are followed too, in full, and again until nothing is added:
- each failure or blind adjustment whose doubt goes back past a spoiled pass of its own gauge;
- each drop whose doubt goes on past one.

If that adds any cause, the text report has this line straight after those that begin "Only":

    The exception is doubt that a spoiled pass no longer stops.

### Overturning a false failure
If a gauge failed because the check was wrong, and an outside laboratory then passes it, leave the
`fail` row in the log and add an `overturn`:

    2026-06-01,MIC-7,fail,0..25 mm,BLOCKS,
    2026-06-10,MIC-7,overturn,0..25 mm,,

Take the gauge's `fail` rows that come before it, by date, then time, then the log's order. Of those
on the latest day, it overturns each one that lies wholly within its range, and isn't overturned
already. But **a failure stands if the gauge was adjusted at any of its values in between**, since
a pass after an adjustment never clears earlier work. A log is refused if an `overturn` has a
reference, or overturns nothing.

Every command treats and prints the `overturn` as a pass, and each overturned failure as a pass with
the same range and references. `assess` checks the form of that failure's `error`, but doesn't weigh
it. Whatever `--from` and `--since` choose, every report but the CSV ends with a line for each
overturned failure, in the log's order:

    The failure of MIC-7 on line 6 was overturned by line 7.

### Weighing
`assess` lists the jobs that `recall` does, with the same table and warnings, and gives each a new
verdict. A failure, a drop or a blind adjustment *reaches* a use if it alone would put any of the
use's values in doubt. It counts once, however many chains lead there.
- A failure's size is its `error`, along any chain. It's unknown if that's blank, or if one of the
  check's references was in doubt then, at any of the failed values.
- It's also unknown for each use that its doubt may reach from after an *unmeasured* adjustment,
  along any chain and at any value. That's an adjustment between the failure and the gauge's next
  good check, unless a good check or a failure follows it with no other adjustment between. Other
  uses keep the size.
- A drop or a blind adjustment has an unknown size. But a drop doesn't count at values where the
  gauge later fails with no adjustment in between, since that check measured the damage.

The largest known size of each gauge is added up, exactly. Then the first of these applies:

| The use's verdict | When it applies |
|-|-|
| `recall` | a failure reaches it, and some such failure's size is unknown, or the margin is blank, or the sum is more than the margin |
| `review` | a drop or a blind adjustment counts |
| `accept` | neither of those holds |

A job takes the most serious verdict of its uses. Accepted jobs come last, with their evidence. Each
use ends with its figures, the unknown first and then the largest:

    in doubt: 60 mm with MIC-7 on 2026-03-09 (line 5): error 0.003 mm (line 6) + 0.002 mm (line 7), margin 0.004 mm

The figures name only a use's first three drops and adjustments, by line. If any are left out, the
term `more unknown` follows the unknown terms that are named.

The job's chain begins with the first failure among its cited use's terms, or for `review` with the
first term. `--from` and `--since` choose the jobs and the table, but each job is still weighed
against every cause in the log.

## Limits
### Those that can let a bad job through
Some follow from the rules.
- **A check against a bad reference can hide earlier work.** Say that a gauge does a job, later
  passes against a doubtful reference, and is adjusted on the day of that pass. The job isn't
  listed, even if the gauge then fails. A failure after an adjustment says nothing of how the gauge
  read before it, and a reference's doubt goes only forward.
- **A reference vouches for values that it was never checked at,** since it's taken to be sound
  wherever the log casts no doubt on it. If a ring's only check is a failure at 25 mm, a pass
  against it over 0..25 mm is still good below 25 mm.
- **A failure reaches only the values in its own row.** If a gauge fails over 0..25 mm, a job at
  25.004 mm isn't listed. If the failure is logged as two rows, for 10 mm and 15 mm, a job at 12 mm
  isn't listed.
- **Leaving off the times can hide a job.** If a gauge passes, does a job and is adjusted on one
  day, with no times, the adjustment isn't blind and the job isn't listed. With times on the check
  and the adjustment, the job is `review`.
- **Dropping a failed gauge can clear it.** If a gauge fails and then passes on one day, its later
  jobs are recalled. With a `drop` between the two checks, the pass is good, and they aren't listed.
- **`assess` counts an error once, even where it adds twice.** If two blocks take an error from one
  reference, and a gauge is checked against the two stacked, its sum has that error only once.
- **`--since` doesn't follow an older drop merely because a chosen adjustment keeps it from being
  cleared.** Say that a gauge is dropped in February, is adjusted blindly in March, does a job, and
  passes in April. That job is on the full list, but not on the one since March.

Others are mistakes in the log that the program doesn't notice.
- **A wrong date in the past** can take jobs off the list.
- **A newest-first log with a later row added at the bottom** isn't refused. Its rows that share a
  time are then read backward, so an adjustment and then a pass become a pass and then an
  adjustment.
- **A row that a stray quote swallows** can go unnoticed if its event is misspelled, or if it has
  fewer than six cells.
- **`J1;J2` in the `job` column is one job,** though `;` parts the names in `against`. So `assess`
  can recall `J1;J2` and still accept `J1`.
- **A misspelled name gets no warning** in these cases:
  - It's the name of another gauge in the log, unless that gauge gets a warning anyway.
  - The same mistake is made both in a check and in a use or an `against` cell.
  - It's in a check, and the misspelled gauge isn't in doubt. That's a pass with no doubtful
    reference, or any check whose doubt `--from` or `--since` leaves out. So `--from MIC-7` says
    nothing of a failure that was logged for MIC7.
  - It's in a check, and the command is `periods`.
  - It's a job's name.

### Those that can recall a good job
- A failure can't be overturned once the gauge has been adjusted at any of its values. Log the
  outside laboratory's result as a `pass`.
- An `overturn` looks only at the last day on which its gauge failed, even if that day's failures
  are at other values, or are overturned already. So if a false failure is repeated the next day,
  the first one stands.
- Two references that are checked only against each other can keep an old doubt for ever, even after
  the one that failed has passed at an outside laboratory.

### Other limits
- Units aren't converted. A gauge has one, which its references must share, so log each function of
  a multimeter as a gauge of its own.
- The CSV report has no byte-order mark, and doesn't mark job names as text. A spreadsheet may
  garble a sign such as `°`, or change a name such as `00123` or `3-12`.
- A log of a million rows usually takes a few seconds, and up to about 350 MB. It can take ten
  seconds or more in these cases:
  - A busy gauge's checks, or its references', have hundreds of different ends. The ranges of work
    that makes an adjustment blind count as such ends too.
  - Thousands of passes each wait on the one before to count as good.
  - In `assess`, hundreds of failures reach nearly every job, or thousands of jobs each cite a
    different drop or adjustment by way of a calibration.

## What's proved, and what's tested
The proofs begin with each row as it's added to the log, in any order, with its date, event, range,
names, error and margin. They end with the list of jobs before it's printed. They're about runs that
finish, so it's only tested that a correct log is accepted, and how long a run takes. For `recall`
with `--from` or `--since`, they're about the causes that are followed.

### Proved of overturning
The exact terms are in src/overturns.stet.
- **A failure is set aside only by a later `overturn` of the same gauge that covers its whole
  range,** with no adjustment at any of its values in between.
- The failures that are set aside are exactly those that the rule above gives, each by the first
  `overturn` that can. They become passes, and no other row changes. So with no `overturn`, none
  does.
- In a log that's accepted, every `overturn` overturns something.
- Every report but the CSV ends with an entry for each overturned failure. It's only tested that
  the entry is a line that names the right gauge and rows, that the entries are in order, and that
  there are no others.

### Proved of `recall`
From here on, an `overturn` and an overturned failure are passes.

A *chain* is a failure, a drop or an adjustment, then any number of calibrations, each against the
gauge before it, and then a use of the last gauge. All of its rows cover one value.

These are proved for a whole log, and src/chains.stet has the exact terms:
- **No job is missed that has an unbroken chain from a failure.** The use is listed at the chain's
  value, as `recall`, however long the chain.
  - A chain is broken if a gauge passed at that value between its own row and the next one in the
    chain. A pass doesn't count if the gauge failed at that value on the same day, with no
    adjustment, drop or timed work between the two.
  - If a chain goes back from its first row to earlier work, an adjustment between them breaks it.
- **A pass after an adjustment doesn't clear earlier work.** Whatever passes follow the adjustment,
  an unbroken chain's use is listed if the chain goes:
  - back from an adjustment that had no check earlier that day. A check at an earlier time counts as
    none if work at that value may lie between the two.
  - forward from a drop, if the gauge's later passes all come after an adjustment or a failure.
- **Doubt goes only forward, and stays in range.** Each listed job has a chain of real rows, which
  begins with a failure exactly when the verdict is `recall`. Each value that's listed as in doubt
  has a chain too. No step of a chain is known to go back in time, except from a failure or an
  adjustment to that gauge's own earlier work. Each step is judged by itself, so a row with no time
  can join a later hour of its day to an earlier one.
- No job is listed twice. Those to recall come first.

A pass against a reference in doubt breaks a chain, though it isn't a good check. Less is proved of
such cases. These hold at each value of each gauge, and take as given which adjustments had no check
first, and which passes don't count because of a failure that day.
- A service period is in doubt exactly when one of the causes under "The rules" reaches it,
  directly or through any number of calibrations. Every use that may fall in such a period is added
  to the list.
- No pass counts as good if a reference of it was in doubt, and none is refused for its references'
  sake unless one was.
- Nothing in a gauge's history after an adjustment changes which earlier periods are in doubt, as
  long as its earlier passes and calibrations are judged the same. They may not be, if the later
  rows help to give a reference a good check of its own (rule 4 in NOTES.md). This doesn't cover an
  adjustment that `--from` or `--since` leaves out.

### Proved of `assess`
These hold with any options, and src/assessments.stet has the exact terms:
- **It lists the jobs that `recall` lists, each once.** With `--from` or `--since`, that each chosen
  job is also listed without them is checked on every run.
- **A job is accepted only if its margins bear the errors that were found:** at each of its
  listed uses, every size is known, and their sum is within the margin.
- **An accepted job's sums leave out no cause with an unbroken chain to it,** of the kinds that are
  proved of `recall`. Each such cause is a failure with an `error`, and the sum has at least that
  much for its gauge. The exception is a drop that a later failure measured.
- **No job is accepted on an error from before an unmeasured adjustment,** if an unbroken chain from
  that failure begins with work that may have followed the adjustment. As in a chain, a pass against
  a reference in doubt counts here as if it were a good check.
- Given the causes that were found, each use has the verdict in the table under "Weighing", and a
  job is accepted just when all of its uses are.
- Each job's chain is made of real rows, and leads to a use.

### Proved of dates
The search for a row dated later than tomorrow finds one exactly when the log has one. The compiler
checks that only one function reads the clock, and that function returns nothing.

### Only tested
Three things that keep a job from being wrongly accepted are only tested: that a cause is found
where its chain is broken only by a pass that isn't a good check, that such a pass doesn't measure
an adjustment, and that a failure's size is unknown if its reference was in doubt.

The rest of this list is only tested too.
- No more adjustments are blind, and no more passes contradicted, than the rules say. Gauges can't
  clear each other.
- No use outside a period in doubt is listed. A chain cites the right use and the right last good
  check. The jobs with one verdict come in the order that the log first names them.
- No pass after an adjustment clears the gauge's earlier work in any other way.
- `periods` and the table of gauges in doubt show the right periods.
- `--from` and `--since` pick and add the right causes, and list every job that the chosen failures
  and drops bring onto the full list. In `assess`, they change no job's entry.
- In `assess`, no size in a sum is extra or too large, and the sizes and the jobs are in order. A
  job that isn't accepted is rightly recalled or reviewed, and its chain cites the right cause and
  one of its own uses.
- `assess` calls no size unknown without cause, names the right three drops and adjustments, and
  says `more unknown` just when it leaves some out.
- Each row is read correctly and added to the log, and the right names match.
- The right logs are refused for running newest first, for a stray quote, for a row from the future
  or for an `overturn` with a reference. Each refusal names the right line.
- The right gauges get a warning, and the reports are printed correctly.

The jobs, their order, chains, values and figures, the periods and the table are compared with a
plain model on generated logs, which have shuffled rows, two units and negative values. The printed
reports for those logs are read back and compared too. For logs with overturns, the model says which
are refused and which failures are set aside, and each report is compared with the one for the same
log with passes in their place.

## Working on it
`stet prove` proves the claims, and `stet test --scripts` runs the tests. The files in src/ follow
the order of a run.

| Job | Files |
|-|-|
| Read the log | rows, logbook, ordering, overturns |
| Cut each scale into bands, whose values share one history | groups, lineages, band, history |
| Follow doubt within a band | timeline, spreading, evidence, verdicts, spoiling |
| List the periods and the jobs | periods, recalls |
| Weigh the jobs | causes, unknowns, failures, flows, measuring, weighing, assessments |
| Print the report | report |
| State the rules for the claims | chains, band_rules, recall_rules, with the lemmas in proofs/ |
| Test the whole command | scenes/, with the plain model in model.tests and its logs in generators.tests |
