# Reviews

## 2027-01-07, of e1706f7
Two bugs, both of speed. No wrong answer or panic was found.

### What was tried
- 40,000 generated logs, against a separate model written from README.md and NOTES.md. They had
  loops, ties, shuffled rows, rows with no time, overturns, `--from` and `--since`. About 1,200 were
  refused for an unclear order. On the rest, the two agreed on the jobs, their doubtful uses, the
  verdicts of `recall` and `assess`, the overturned failures and the refused overturns.
- Odd ranges, dates and names, and odd CSV: a byte-order mark, line endings, cells of several lines,
  stray quotes, repeated columns, a log given twice and one cut short.
- A link, a folder, a full disk, the report piped back in, and 50,000 warnings.
- Years of a workshop's daily routine, and the gaps that README.md and NOTES.md name.

### Bug 1: minutes, if uses give the value that was measured
Twenty micrometers are checked each morning for five years, and adjusted once a week just after the
check. Each has three uses a day, logged with a date and the reading. That's 151,301 rows:

    import datetime, random
    random.seed(1)
    print("date,gauge,event,range,against,job")
    print("2020-12-01,BLOCKS,pass,0..25 mm,,")
    for n in range(1826):
        day = datetime.date(2021, 1, 1) + datetime.timedelta(n)
        for g in range(20):
            print(f"{day} 08:00,M{g},pass,0..25 mm,BLOCKS,")
            if n % 7 == 0: print(f"{day} 08:05,M{g},adjust,,,")
            for u in range(3):
                print(f"{day},M{g},use,{random.uniform(0, 25):.3f} mm,,J{n}-{g}")

- **Right:** a report in seconds. With the readings cut to whole millimeters, both commands take
  under a second, and give the same summary in a report of about the same length.
- **Seen:** `recall` took 102 s and `periods` 162 s, with other runs on other cores. Alone, `recall`
  took 4 s for one year and 18 s for two.

README.md says that such work slows a run, but its figure is five to twenty seconds, for a log seven
times as long.

### Bug 2: `assess` takes minutes, if gauges are zeroed each morning
Fifty gauges are adjusted and then checked each morning for ten years, and used once a day. That's
547,951 rows:

    import datetime
    print("date,gauge,event,range,against,job,error,margin")
    print("2015-12-01,BLOCKS,pass,0..500 mm,,,,")
    for n in range(3653):
        day = datetime.date(2016, 1, 1) + datetime.timedelta(n)
        for g in range(50):
            print(f"{day} 08:00,C{g},adjust,,,,,")
            print(f"{day} 08:05,C{g},pass,0..{25 * (g % 20 + 1)} mm,BLOCKS,,,")
            print(f"{day} 10:00,C{g},use,10 mm,,J{n}-{g},,0.01 mm")

- **Right:** a report in seconds. `recall` lists the same 182,600 jobs in 2.3 s. README.md says that
  the time of `assess` grows with the ranges' ends and the causes that reach each use. Here there
  are only 21 ends, and no use has more than one cause.
- **Seen:** `assess` took 164 s. With 20 gauges for five years, it took 18 s, and `recall` 0.4 s.

### For the owner to decide
Each of these was seen, and README.md or NOTES.md allows it. The first six can let a bad job through
with no warning. Unless it says otherwise, gauge A passed on 01-05 and did job J1 on 02-01.

1. **A newest-first log with one row added at the bottom is no longer refused.** A was adjusted and
   then passed on 06-01, with no times. Listed newest first, that's refused. Add a pass for 07-01 at
   the bottom, and the two rows are read as a pass and then an adjustment. So J1 isn't listed,
   though it's `review` in the true order. Should a log that's mostly newest first be refused too?
2. **A check against a bad reference can hide earlier work.** On 03-01, A passes against R and is
   adjusted. R fails on 06-01, which puts that check in doubt, and A fails on 06-02. Nothing sound
   vouches for J1, but it isn't listed (the exception in rule 1). Should it be `review`?
3. **`assess` trusts a failure's size after an adjustment.** A fails by 0.001 mm on 06-01, is
   adjusted on 06-05 with no check before or after, and is used on 06-06 with a margin of 0.002 mm.
   That job is accepted, though nothing has measured A since it was adjusted.
4. **Ditto marks can swallow rows.** If a `notes` column holds just `"` on J1's row, and again on
   the `fail` row below it, CSV makes them one cell of two lines. The failure is lost, and the
   report says "0 to recall". Should a cell that holds what looks like a row get a warning?
5. **Some misspellings get no warning.** MIC-7's failure is logged for MIC7. `--from MIC-7` lists
   nothing and doesn't warn. If one use is misspelled in the same way, a plain `recall` doesn't warn
   either, and misses MIC-7's jobs.
6. **A wrong year in the past takes jobs off the list.** A's failure on 2026-06-01, typed as
   2025-06-01, leaves J1 unlisted.
7. **An `overturn` after an adjustment is refused,** though the ticket makes no such exception. This
   is the open question in NOTES.md. It errs toward recalling.
8. **A false failure that was repeated the next day can't be fully overturned.** A fails on 06-01
   and again on 06-02. An `overturn` sets aside only the second, and another is refused, so J1 stays
   recalled. That's as the ticket says, but a dirty anvil could well fail a gauge twice.

## 2027-01-07, of 38934cd
The code is the same as in the review above, so its bugs are still open. This one looked elsewhere,
and found two more, of memory and of speed. No wrong answer or panic was found.

### What was tried
- 13,000 generated logs, each compared with changed copies of itself. No verdict moved when the
  dates were shifted (to a leap day, 1969 and year 1), the scale was mirrored, every row was
  doubled, or a second laboratory's rows were mixed in. Nor did `recall`'s when a range was split
  over two rows. The `--from` lists of all gauges added up to the whole list. `periods` had no gap
  or overlap, and the largest and smallest values caused no panic.
- On those logs, whether one more failure, drop or use can make a verdict milder. It can. The
  shortest case of each kind follows from a rule in NOTES.md, and item 5 below is the oddest.
- Memory, and other routines: one job with 500,000 uses, 60,000 overturns, masters that check each
  other daily, a set of blocks with a row for each size, and hourly checks that sometimes fail.
- `--from` and `--since` over successive runs, odd options, closed streams, a log in UTF-16 or with
  semicolons, and the CSV report's cells.

### Bug 1: `assess` takes gigabytes, if gauges are zeroed before each use
Twenty balances are checked once a year, and each is zeroed before each of its five uses a day. Five
years make 365,320 rows, or 15 MB:

    import datetime
    print("date,gauge,event,range,against,job,error,margin")
    for n in range(1826):
        day = datetime.date(2021, 1, 1) + datetime.timedelta(n)
        for g in range(20):
            if n % 365 == 0: print(f"{day} 07:00,S{g},pass,0..200 g,,,,")
            for u in range(5):
                print(f"{day} 1{u}:00,S{g},adjust,,,,,")
                print(f"{day} 1{u}:05,S{g},use,10 g,,J{n}-{g}-{u},,0.01 g")

- **Right:** a report in seconds, in memory that an office computer has. Nothing failed, so there's
  no size to add up, and every listed job is `review`. `recall` lists them in 1.2 s and 283 MB.
  README.md says that the causes that reach a use cost time, and its worst figure is 320 MB.
- **Seen:** `assess` had printed nothing after 67 s, when it reached 10 GB and I stopped it. So did
  `assess --from S0 --since 2025-12-30`, after 62 s, though that asks for one balance's last two
  days. The first year alone (73,020 rows) finished in 14 s and 3.7 GB. Its report was 780 MB, where
  `recall`'s is 14 MB, since each use names every later zeroing of that year.

This isn't the first review's Bug 2, where no use has more than one cause. The report's size is as
README.md describes it, so the owner may have to allow a shorter list of unknown terms.

### Bug 2: minutes, if a set of pins shares a log with daily checks
Fifty micrometers are checked and used each day for ten years. The log also has the yearly checks of
2,000 pin gauges, which nothing refers to. That's 387,301 rows, with no failure, drop or adjustment:

    import datetime
    print("date,gauge,event,range,against,job")
    print("2015-12-01,BLOCKS,pass,0..25 mm,,")
    for n in range(3653):
        day = datetime.date(2016, 1, 1) + datetime.timedelta(n)
        if n % 365 == 0:
            for p in range(2000): print(f"{day},PIN{p},pass,{1 + p / 100:.2f} mm,,")
        for g in range(50):
            print(f"{day},M{g},pass,0..25 mm,BLOCKS,")
            print(f"{day},M{g},use,10 mm,,J{n}-{g}")

- **Right:** a report in about a second. With the pins in one log and the rest in another, each
  command takes at most 0.5 s on each.
- **Seen:** `periods` took 142 s, and `recall` took 59 s to list no job, with nothing else running.

README.md says that time grows with the ranges' ends, but its figure is "over 20 seconds", for more
rows and 5,000 pins. Unlike the first review's Bug 1, this needs no times, adjustments or measured
values.

### For the owner to decide
Each of these was seen, and README.md or NOTES.md allows it. The first seven can let a bad job
through with no warning. Unless it says otherwise, a row covers 0..25 mm, with no time or reference.

1. **`--from` and `--since` can miss a job that the chosen failure brings onto the list.** A and R
   pass on 2025-01-05, and A does J1 on 2025-06-01. In 2026, A passes against R on 02-01 and fails
   on 03-01. A run then doesn't list J1. R fails on 06-01, so that pass isn't good, and a plain
   `recall` now recalls J1. But `--from R` and `--since 2026-03-02` both say "0 to recall", since
   J1's cause is A's old failure. Someone who follows each new failure as it comes never sees J1.
   `--from R` also misses the work after a drop that such a pass had cleared. Should they list these
   jobs, or warn?
2. **A reference vouches for values that it was never checked at, even once it has failed.** RING's
   only check is a failure at 25 mm on 03-01. A does J1 at 12 mm on 02-01, passes against RING on
   04-01, and fails on 06-01. That pass counts as good below 25 mm, so J1 isn't listed. Likewise, if
   A is adjusted against RING and RING then fails at 25 mm, A's work at 12 mm isn't listed. Should a
   calibration that's wider than all of its reference's checks get a warning?
3. **Work at a value that no check covers is never listed for a failure.** A fails over 0..25 mm,
   which is all that it was ever checked at, and J1 at 25.004 mm isn't listed. If A's failure is
   logged as two rows, for 10 mm and 15 mm, J1 at 12 mm isn't listed. README.md says not to log it
   so, but nothing warns.
4. **Leaving off the times can hide a job.** On one day, A passes, does J1 and is adjusted, with the
   rows in that order. J1 isn't listed. With 08:00 on the pass and 17:00 on the adjustment, it's
   `review`. Should a use whose row lies between the two count?
5. **Dropping a failed gauge can clear it.** A fails and then passes on 06-01, and does J1 on 06-05.
   J1 is recalled. Add a `drop` between the two checks, and J1 isn't listed.
6. **`assess` counts an error once, even where it adds twice.** Blocks B1 and B2 are checked against
   R, which later fails by 0.003 mm. A is checked against `B1;B2`, and its job with a margin of
   0.004 mm is accepted. If the blocks were stacked, the error could be 0.006 mm.
7. **`J1;J2` in `job` is one job,** though `;` parts the names in `against`. If J1 has another use
   with a wide margin, `assess` prints both `RECALL J1;J2` and `ACCEPT J1`. Should it be refused?
8. **Two references that check each other can keep an old doubt for ever.** B passes against A on
   01-10. On 01-20, A fails, is adjusted, and passes at an outside laboratory. On 02-01 and 03-01, B
   passes against A and then A against B. Both stay in doubt, and B's job on 04-01 is recalled.
9. **A name with a pasted left-to-right mark (U+200E) is refused** as having "a control character",
   which NOTES.md forbids. But README.md says that invisible characters don't matter. Which holds?
10. **`--csv` isn't fully ready for a spreadsheet.** It has no byte-order mark, and nothing marks
    jobs such as `00123` or `3-12` as text. `stet doc csv.Writer.for_people` says that Excel then
    garbles letters such as `°`, and changes such codes. I had no spreadsheet to try.
