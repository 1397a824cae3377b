# Reviews

## 2027-01-07, of e1706f7
Two bugs, both of speed. No wrong answer or panic was found.

### What was tried
- 40,000 generated logs, against a separate model written from README.md and NOTES.md. They had
  loops, ties, shuffled rows, rows with no time, overturns, `--from` and `--since`. About 1,200 were
  refused for an unclear order. On the rest, the two agreed on the jobs, their doubtful uses, the
  verdicts of `recall` and `assess`, the overturned failures and the refused overturns.
- Odd ranges, dates and names, and odd CSV: a byte-order mark, line endings, cells of several lines,
  stray quotes, repeated columns, a log given twice and one cut short.
- A link, a folder, a full disk, the report piped back in, and 50,000 warnings.
- Years of a workshop's daily routine, and the gaps that README.md and NOTES.md name.

### Bug 1: minutes, if uses give the value that was measured
Twenty micrometers are checked each morning for five years, and adjusted once a week just after the
check. Each has three uses a day, logged with a date and the reading. That's 151,301 rows:

    import datetime, random
    random.seed(1)
    print("date,gauge,event,range,against,job")
    print("2020-12-01,BLOCKS,pass,0..25 mm,,")
    for n in range(1826):
        day = datetime.date(2021, 1, 1) + datetime.timedelta(n)
        for g in range(20):
            print(f"{day} 08:00,M{g},pass,0..25 mm,BLOCKS,")
            if n % 7 == 0: print(f"{day} 08:05,M{g},adjust,,,")
            for u in range(3):
                print(f"{day},M{g},use,{random.uniform(0, 25):.3f} mm,,J{n}-{g}")

- **Right:** a report in seconds. With the readings cut to whole millimeters, both commands take
  under a second, and give the same summary in a report of about the same length.
- **Seen:** `recall` took 102 s and `periods` 162 s, with other runs on other cores. Alone, `recall`
  took 4 s for one year and 18 s for two.

README.md says that such work slows a run, but its figure is five to twenty seconds, for a log seven
times as long.

### Bug 2: `assess` takes minutes, if gauges are zeroed each morning
Fifty gauges are adjusted and then checked each morning for ten years, and used once a day. That's
547,951 rows:

    import datetime
    print("date,gauge,event,range,against,job,error,margin")
    print("2015-12-01,BLOCKS,pass,0..500 mm,,,,")
    for n in range(3653):
        day = datetime.date(2016, 1, 1) + datetime.timedelta(n)
        for g in range(50):
            print(f"{day} 08:00,C{g},adjust,,,,,")
            print(f"{day} 08:05,C{g},pass,0..{25 * (g % 20 + 1)} mm,BLOCKS,,,")
            print(f"{day} 10:00,C{g},use,10 mm,,J{n}-{g},,0.01 mm")

- **Right:** a report in seconds. `recall` lists the same 182,600 jobs in 2.3 s. README.md says that
  the time of `assess` grows with the ranges' ends and the causes that reach each use. Here there
  are only 21 ends, and no use has more than one cause.
- **Seen:** `assess` took 164 s. With 20 gauges for five years, it took 18 s, and `recall` 0.4 s.

### For the owner to decide
Each of these was seen, and README.md or NOTES.md allows it. The first six can let a bad job through
with no warning. Unless it says otherwise, gauge A passed on 01-05 and did job J1 on 02-01.

1. **A newest-first log with one row added at the bottom is no longer refused.** A was adjusted and
   then passed on 06-01, with no times. Listed newest first, that's refused. Add a pass for 07-01 at
   the bottom, and the two rows are read as a pass and then an adjustment. So J1 isn't listed,
   though it's `review` in the true order. Should a log that's mostly newest first be refused too?
2. **A check against a bad reference can hide earlier work.** On 03-01, A passes against R and is
   adjusted. R fails on 06-01, which puts that check in doubt, and A fails on 06-02. Nothing sound
   vouches for J1, but it isn't listed (the exception in rule 1). Should it be `review`?
3. **`assess` trusts a failure's size after an adjustment.** A fails by 0.001 mm on 06-01, is
   adjusted on 06-05 with no check before or after, and is used on 06-06 with a margin of 0.002 mm.
   That job is accepted, though nothing has measured A since it was adjusted.
4. **Ditto marks can swallow rows.** If a `notes` column holds just `"` on J1's row, and again on
   the `fail` row below it, CSV makes them one cell of two lines. The failure is lost, and the
   report says "0 to recall". Should a cell that holds what looks like a row get a warning?
5. **Some misspellings get no warning.** MIC-7's failure is logged for MIC7. `--from MIC-7` lists
   nothing and doesn't warn. If one use is misspelled in the same way, a plain `recall` doesn't warn
   either, and misses MIC-7's jobs.
6. **A wrong year in the past takes jobs off the list.** A's failure on 2026-06-01, typed as
   2025-06-01, leaves J1 unlisted.
7. **An `overturn` after an adjustment is refused,** though the ticket makes no such exception. This
   is the open question in NOTES.md. It errs toward recalling.
8. **A false failure that was repeated the next day can't be fully overturned.** A fails on 06-01
   and again on 06-02. An `overturn` sets aside only the second, and another is refused, so J1 stays
   recalled. That's as the ticket says, but a dirty anvil could well fail a gauge twice.
