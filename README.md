# Since the Last Good Check

`lastgood` reads a laboratory's log of checks, adjustments, drops and uses. It works out when each
gauge was in doubt, follows that doubt through the instruments calibrated against it, and lists each
affected job once, with its chain of evidence. It can also weigh the gauges' errors against each
job's margins.

    stet build -o tmp/lastgood
    tmp/lastgood recall examples/lab.csv                     # the gauges in doubt, and the jobs
    tmp/lastgood recall examples/lab.csv --from BLOCKS       # only doubt that began with one gauge
    tmp/lastgood recall examples/lab.csv --since 2026-06-01  # only causes from that day onward
    tmp/lastgood recall examples/lab.csv --csv               # the jobs, for a spreadsheet
    tmp/lastgood assess examples/weighed.csv                 # the jobs, weighed; same options
    tmp/lastgood periods examples/lab.csv                    # every gauge's service periods

A job in the report looks like this, where the line numbers are the log's:

    RECALL J-103
      line 2   2026-01-05  BLOCKS had its last good check, 0..100 mm
      line 14  2026-06-01  BLOCKS failed its check, 50..100 mm
      line 5   2026-02-10  MIC-7 was checked against BLOCKS, 0..75 mm
      line 8   2026-03-16  RING-3 was checked against MIC-7, 62.5 mm
      line 10  2026-04-14  RING-3 was used on the job, 62.5 mm
      in doubt: 62.5 mm with RING-3 on 2026-04-14 (line 10)

It exits with 0 after any report, 1 if the log is wrong, 2 for a wrong option or a file that can't
be read, 3 if output was lost, and 141 if its reader went away.

### Misspelled names
A misspelled name counts as another gauge, which can leave jobs off the list. So a gauge gets one
warning on standard error, with the first line that names it, if:
- the log never checks it, or
- `recall` or `assess` finds it in doubt, but no row uses it or names it as a reference.

These misspellings still get no warning:
- One that's the name of another gauge in the log, unless that gauge gets a warning anyway.
- One that's made both in a check and in a use or an `against` cell.
- One in a check, if the misspelled gauge isn't in doubt. That's a pass with no doubtful reference,
  or any check whose doubt `--from` or `--since` leaves out. So `--from MIC-7` says nothing of a
  failure that was logged for MIC7.
- One in a check, if the command is `periods`.
- One in a job's name.

## The log
It's a UTF-8 CSV file, or `-` for standard input. It needs these six columns, and may have others.

| Column | Holds |
|-|-|
| `date` | `2026-03-01` or `2026-03-01 14:30`, on one clock. Rows may come in any order, except that a gauge's rows with the same date and time must be in the order they happened. If the log or a gauge's rows run newest first, and that order could matter, the log is refused. |
| `gauge` | The instrument's name. Here and in a job's name, case doesn't matter, and nor do invisible characters, doubled spaces, or the kind of a space or a dash. |
| `event` | `pass` or `fail` for a check, `adjust`, `drop`, `use`, or `overturn` for an outside laboratory's pass that sets a false failure aside. |
| `range` | `0..25 mm` or `12.5 mm`, with both ends included, and up to nine digits on each side of the point. For a `fail`, give all that may be out of tolerance, and not just the points tested. A `drop`, or an `adjust` with no reference, may leave it blank to mean the whole gauge. |
| `against` | The reference for a check or an adjustment, or several with `;` between them. Leave it blank for an outside laboratory, and so for every `overturn`. |
| `job` | The job, for a `use`. |

`assess` needs two more, which the other commands ignore. Each cell is blank, or one value in the
gauge's unit, such as `0.002 mm`.

| Column | Holds |
|-|-|
| `error` | For a `fail`, the furthest that the gauge was out in that row's range. A minus sign is ignored, and zero is refused. |
| `margin` | For a `use`, the largest gauge error that the measurement can bear. It can't be negative. |

A quote that's meant as a ditto mark or for inches makes one cell of all that lies between it and the
next. So a log is refused if a cell in any column has all three of these: a line break, five or more
commas, and an event's name alone between commas or line ends, whatever its case or the spaces
around it. Any other note may run over several lines. That's the limit of this check: a
swallowed row can go unnoticed if its event is misspelled, or if it has fewer than six cells.

A log is refused if any row is dated later than tomorrow, by the machine's clock in UTC. Tomorrow is
allowed for the sake of time zones, and the clock is read for nothing else. A wrong date in the past
can't be noticed, and it can take jobs off the list.

Units aren't converted. A gauge has one, which its references must share, so log each function of a
multimeter as a gauge of its own.

## The rules
Each value on a gauge's scale is judged by itself. A *good check* is a pass whose references weren't
in doubt. A pass isn't good for the values that the gauge failed on the same day, unless an
adjustment, a drop or timed work lies between the two.

| Cause | The gauge is in doubt | Verdict |
|-|-|-|
| A failed check | from its last good check, or a later adjustment that had a check first, until its next good check | `recall` |
| A drop | from then until its next good check. That check clears the work since the drop, unless the gauge failed or was adjusted first | `review` |
| An adjustment with no check first | from its last good check until the adjustment | `review` |
| A pass or an adjustment against a reference in doubt | from then until its next good check | the reference's |

Work on the same day as a check counts as done both before and after it, unless both rows have
times. If a check and that day's adjustment have different times, any work that may lie between them
leaves the adjustment with no check first, at that work's values.

One kind of job is left out though its gauge fails with no good check since. Say that a gauge does a
job, later passes against a doubtful reference, and is adjusted on the day of that pass. The job
isn't listed, even if the gauge then fails. A failure after an adjustment says nothing of how the
gauge read before it, and a reference's doubt goes only forward.

`periods` calls a period that isn't in doubt `confirmed` if a good check vouches for it, and
otherwise `unconfirmed`. In a range, `>50` or `<50` leaves out 50 itself. NOTES.md has the finer
points.

### Following only some causes
`--from` and `--since` choose the causes to follow. A pass is *spoiled*, at a value, if a followed
cause puts its reference in doubt there, and then it no longer stops its own gauge's other doubts.
So these are followed too, in full, and again until nothing is added:
- each failure or blind adjustment whose doubt goes back past a spoiled pass of its own gauge;
- each drop whose doubt goes on past one.

If that adds any cause, the text report has this line straight after those that begin "Only":

    The exception is doubt that a spoiled pass no longer stops.

`--since` doesn't follow an older drop merely because a chosen adjustment keeps it from being
cleared. Say that a gauge is dropped in February, adjusted blindly in March, used, and passes in
April. That job is on the full list, but not on the one since March.

### Overturning a false failure
If a gauge failed because the check was wrong, and an outside laboratory then passes it, leave the
`fail` row in the log and add an `overturn`:

    2026-06-01,MIC-7,fail,0..25 mm,BLOCKS,
    2026-06-10,MIC-7,overturn,0..25 mm,,

Take the gauge's `fail` rows that come before it, by date, then time, then the log's order. Of those
on the latest day, it overturns each one that lies wholly within its range, and isn't overturned
already. But **a failure stands if the gauge was adjusted at any of its values in between**, since
a pass after an adjustment never clears earlier work. A log is refused if an `overturn` has a
reference, or overturns nothing.

Every command treats and prints the `overturn` as a pass, and each overturned failure as a pass with
the same range and references. `assess` checks the form of that failure's `error`, but doesn't weigh
it. Whatever `--from` and `--since` choose, every report but the CSV ends with a line for each
overturned failure, in the log's order:

    The failure of MIC-7 on line 6 was overturned by line 7.

### Weighing
`assess` lists the jobs that `recall` does, with the same table and warnings, and gives each a new
verdict. A failure, a drop or a blind adjustment *reaches* a use if it alone would put any of the
use's values in doubt. It counts once, however many chains lead there.
- A failure's size is its `error`, along any chain. It's unknown if that's blank, or if one of the
  check's references was in doubt then, at any of the failed values.
- It's also unknown for each use that its doubt may reach from after an *unmeasured* adjustment,
  along any chain and at any value. That's an adjustment between the failure and the gauge's next
  good check, unless a good check or a failure follows it with no other adjustment between. Other
  uses keep the size.
- A drop or a blind adjustment has an unknown size. But a drop doesn't count at values where the
  gauge later fails with no adjustment in between, since that check measured the damage.

The largest known size of each gauge is added up, exactly. Then the first of these applies:

| The use is | If |
|-|-|
| `recall` | a failure reaches it, and some such failure's size is unknown, or the margin is blank, or the sum is more than the margin |
| `review` | a drop or a blind adjustment counts |
| `accept` | neither of those holds |

A job takes the most serious verdict of its uses. Accepted jobs come last, with their evidence. Each
use ends with its figures, the unknown first and then the largest:

    in doubt: 60 mm with MIC-7 on 2026-03-09 (line 5): error 0.003 mm (line 6) + 0.002 mm (line 7), margin 0.004 mm

The figures name only a use's first three drops and adjustments, by line. If any are left out, the
term `more unknown` follows the unknown terms that are named.

The job's chain begins with the first failure among its cited use's terms, or for `review` with the
first term. `--from` and `--since` choose the jobs and the table, but each job is still weighed
against every cause in the log.

## What's proved, and what's tested
The proofs begin with each row as it's added to the log, in any order, with its date, event, range,
names, error and margin. They end with the list of jobs before it's printed. They're about runs that
finish, so it's only tested that a correct log is accepted, and how long a run takes. For `recall`
with `--from` or `--since`, they're about the causes that are followed.

Proved of overturning (src/overturns.stet has the exact terms):
- **A failure is set aside only by a later `overturn` of the same gauge that covers its whole
  range,** with no adjustment at any of its values in between.
- The failures that are set aside are exactly those that the rule above gives, each by the first
  `overturn` that can. They become passes, and no other row changes. So with no `overturn`, none
  does.
- In a log that's accepted, every `overturn` overturns something.
- Every report but the CSV ends with an entry for each overturned failure. It's only tested that
  the entry is a line that names the right gauge and rows, that the entries are in order, and that
  there are no others.

From here on, an `overturn` and an overturned failure are passes.

A *chain* is a failure, a drop or an adjustment, then any number of calibrations, each against the
gauge before it, and then a use of the last gauge. All of its rows cover one value.

Proved of `recall`, for a whole log (src/chains.stet has the exact terms):
- **No job is missed that has an unbroken chain from a failure.** The use is listed at the chain's
  value, as `recall`, however long the chain.
  - A chain is broken if a gauge passed at that value between its own row and the next one in the
    chain. A pass doesn't count if the gauge failed at that value on the same day, with no
    adjustment, drop or timed work between the two.
  - If a chain goes back from its first row to earlier work, an adjustment between them breaks it.
- **A pass after an adjustment doesn't clear earlier work.** Whatever passes follow the adjustment,
  an unbroken chain's use is listed if the chain goes:
  - back from an adjustment that had no check earlier that day. A check at an earlier time counts as
    none if work at that value may lie between the two.
  - forward from a drop, if the gauge's later passes all come after an adjustment or a failure.
- **Doubt goes only forward, and stays in range.** Each listed job has a chain of real rows, which
  begins with a failure exactly when the verdict is `recall`. Each value that's listed as in doubt
  has a chain too. No step of a chain is known to go back in time, except from a failure or an
  adjustment to that gauge's own earlier work. Each step is judged by itself, so a row with no time
  can join a later hour of its day to an earlier one.
- No job is listed twice. Those to recall come first.

A pass against a reference in doubt breaks a chain, though it isn't a good check. Less is proved of
such cases. These hold at each value of each gauge, and take as given which adjustments had no check
first, and which passes don't count because of a failure that day.
- A service period is in doubt exactly when one of the causes above reaches it, directly or through
  any number of calibrations. Every use that may fall in such a period is added to the list.
- No pass counts as good if a reference of it was in doubt, and none is refused for its references'
  sake unless one was.
- Nothing in a gauge's history after an adjustment changes which earlier periods are in doubt, as
  long as its earlier passes and calibrations are judged the same. They may not be, if the later
  rows help to give a reference a good check of its own (rule 4 in NOTES.md). This doesn't cover an
  adjustment that `--from` or `--since` leaves out.

Proved of `assess`, with any options (src/assessments.stet has the exact terms):
- **It lists the jobs that `recall` lists, each once.** With `--from` or `--since`, that each chosen
  job is also listed without them is checked on every run.
- **A job is accepted exactly when its margins bear the errors that were found:** at each of its
  listed uses, every size is known, and their sum is within the margin.
- **An accepted job's sums leave out no cause with an unbroken chain to it,** of the kinds that are
  proved of `recall`. Each such cause is a failure with an `error`, and the sum has at least that
  much for its gauge. The exception is a drop that a later failure measured.
- **No job is accepted on an error from before an unmeasured adjustment,** if an unbroken chain from
  that failure begins with work that may have followed the adjustment. As in a chain, a pass against
  a reference in doubt counts here as if it were a good check.
- Given the causes that were found, each use has the verdict in the table above.
- Each job's chain is made of real rows, and leads to a use.

Three things that keep a job from being wrongly accepted are only tested: that a cause is found where
its chain is broken only by a pass that isn't a good check, that such a pass doesn't measure an
adjustment, and that a failure's size is unknown if its reference was in doubt.

It's also proved that the search for a row dated later than tomorrow finds one exactly when the log
has one. The compiler checks that only one function reads the clock, and that function returns
nothing.

Only tested:
- That no more adjustments are blind, and no more passes contradicted, than the rules say, and that
  gauges can't clear each other.
- That no use outside a period in doubt is listed, which use a chain cites, and its last good check.
  Also that the jobs with one verdict come in the order that the log first names them.
- That no pass after an adjustment clears the gauge's earlier work in any other way.
- What `periods` and the table of gauges in doubt show, and which causes `--from` and `--since`
  pick or add. Also that they list every job that the chosen failures and drops bring onto the full
  list.
- In `assess`, that no size in a sum is extra or too large, and the order of the sizes and the jobs.
  Also whether a job that isn't accepted is recalled or reviewed, that its chain cites the right
  cause and one of its own uses, and that `--from` and `--since` change no job's entry.
- That `assess` calls no size unknown without cause, which three drops and adjustments it names, and
  that it says `more unknown` just when it leaves some out.
- Reading the rows, that each one is added, which names match, and which logs are refused for running
  newest first or for a stray quote.
- That every command refuses a row from the future, and which gauges get a warning.
- That an `overturn` with a reference is refused, and which line a refusal names.
- Printing the reports.

The jobs, their order, chains, values and figures, the periods and the table are compared with a
plain model on generated logs, which have shuffled rows, two units and negative values. The printed
reports for those logs are read back and compared too. For logs with overturns, the model says which
are refused and which failures are set aside, and each report is compared with the one for the same
log with passes in their place.

A log of 1.1 million rows for 5,000 gauges takes about two seconds and 200 MB. A gauge's time grows
with its rows, times the number of different ends that its own and its references' checks have.
Other gauges' ends cost little: 2,000 pins, each of its own size, beside ten years of daily checks of
50 micrometers (387,000 rows) take about a second. Time also grows with the number of passes that
each wait on the one before to count as good: 8,000 in a row take ten seconds.

The ranges of work that makes an adjustment blind count as such ends too. So if a fifth of the checks
in the log of 1.1 million rows are followed by an adjustment at a later time, and its uses have no
times, `recall` and `periods` each take about ten seconds.

`assess` takes about three seconds and 140 MB for 325,000 rows, 2,500 gauges and 300 failures, with
100 different ends, and eight seconds with 500. Its time also grows with the number of failures that
reach each use. If all 300 failures are of the master or of the standards, so that they reach
nearly every job, it takes 6 to 16 seconds and up to 320 MB.

Twenty balances that are zeroed before each of five uses a day, for five years (365,000 rows), take
`assess` about three seconds and 340 MB. A drop or an adjustment costs more if a job's chain goes
from it through a calibration. If each balance also gives its doubt to another gauge daily, and each
day's job there cites a different adjustment, that log takes 20 seconds.
