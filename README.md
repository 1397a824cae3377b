# Since the Last Good Check

`lastgood` reads a laboratory's log of checks, adjustments, drops and uses. It works out when each
gauge was in doubt, follows that doubt through the instruments calibrated against it, and lists each
affected job once, with its chain of evidence.

    stet build -o tmp/lastgood
    tmp/lastgood recall examples/lab.csv                     # the gauges in doubt, and the jobs
    tmp/lastgood recall examples/lab.csv --from BLOCKS       # only doubt that began with one gauge
    tmp/lastgood recall examples/lab.csv --since 2026-06-01  # only causes from that day onward
    tmp/lastgood recall examples/lab.csv --csv               # the jobs, for a spreadsheet
    tmp/lastgood periods examples/lab.csv                    # every gauge's service periods

A job in the report looks like this, where the line numbers are the log's:

    RECALL J-103
      line 2   2026-01-05  BLOCKS had its last good check, 0..100 mm
      line 14  2026-06-01  BLOCKS failed its check, 50..100 mm
      line 5   2026-02-10  MIC-7 was checked against BLOCKS, 0..75 mm
      line 8   2026-03-16  RING-3 was checked against MIC-7, 62.5 mm
      line 10  2026-04-14  RING-3 was used on the job, 62.5 mm
      in doubt: 62.5 mm with RING-3 on 2026-04-14 (line 10)

It exits with 0 after any report, 1 if the log is wrong, 2 for a wrong option or a file that can't
be read, and 3 if output was lost. A gauge that the log never checks gets a warning on standard
error, since a misspelled name would cut a chain.

## The log
It's a UTF-8 CSV file, or `-` for standard input. It needs these six columns, and may have others.

| Column | Holds |
|-|-|
| `date` | `2026-03-01` or `2026-03-01 14:30`, on one clock. Rows may come in any order, except that a gauge's rows with the same date and time must be in the order they happened. |
| `gauge` | The instrument's name. Case doesn't matter here, or in a job's name. |
| `event` | `pass` or `fail` for a check, `adjust`, `drop`, or `use`. |
| `range` | `0..25 mm` or `12.5 mm`, with both ends included, and up to nine digits on each side of the point. For a `fail`, give all that may be out of tolerance, and not just the points tested. A `drop`, or an `adjust` with no reference, may leave it blank to mean the whole gauge. |
| `against` | The reference for a check or an adjustment, or several with `;` between them. Leave it blank for an outside laboratory. |
| `job` | The job, for a `use`. |

Units aren't converted. A gauge has one, which its references must share, so log each function of a
multimeter as a gauge of its own.

## The rules
Each value on a gauge's scale is judged by itself. A *good check* is a pass whose references weren't
in doubt.

| Cause | The gauge is in doubt | Verdict |
|-|-|-|
| A failed check | from its last good check until its next | `recall` |
| A drop | from then until its next good check. That check clears the work since the drop, unless the gauge failed or was adjusted first | `review` |
| An adjustment with no check first | from its last good check until the adjustment | `review` |
| A pass or an adjustment against a reference in doubt | from then until its next good check | the reference's |

Work on the same day as a check counts as done both before and after it, unless both rows have
times. `periods` calls a period that isn't in doubt `confirmed` if a good check vouches for it, and
otherwise `unconfirmed`. In a range, `>50` or `<50` leaves out 50 itself. NOTES.md has the finer
points, and the open questions.

## What's proved, and what's tested
Proved for one gauge at one value, once it's known which of its passes were good, which adjustments
had a check first and which calibrations were against a reference in doubt:
- A service period is in doubt exactly when one of the causes above reaches it, and the cause that's
  found for it is one that does. The periods on both sides of a failure are always in doubt.
- Nothing in the gauge's history after an adjustment changes which earlier periods are in doubt
  (unless `--from` or `--since` leaves that adjustment out).
- A gauge with no fault of its own isn't in doubt before its first calibration against a doubtful one.

Also proved:
- The recall list has no job twice, and has every job that the search found.
- The bands that a scale is cut into cover it with no gap or overlap, and no range that it's cut by
  ends inside one.

Only tested: working out those three facts about each row, following doubt from gauge to gauge,
matching uses to periods and ranges, the chains of evidence, reading the log and wording the
reports. The jobs, their verdicts and the values in doubt are compared with a plain model on
thousands of generated logs, and every chain in those is checked link by link.

A log of 1.1 million rows for 5,000 gauges takes under two seconds and 200 MB. Time grows with the
number of rows times the number of different ends that the checks' ranges have, so 10,000 checks
that each have ends of their own take about half a minute.
