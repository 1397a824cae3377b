GAUGES IN DOUBT
gauge   range       from             until            standing  why
BLOCKS  50..100 mm  2026-01-05 pass  2026-06-01 pass  recall    failed its check (line 14)
CAL-2   0..100 mm   2026-05-04 drop  still open       review    was dropped (line 11)
MIC-7   50..75 mm   2026-02-10 pass  2026-06-08 pass  recall    calibrated against BLOCKS (line 5)
RING-3  62.5 mm     2026-03-16 pass  still open       recall    calibrated against MIC-7 (line 8)

RECALL J-102
  line 2   2026-01-05  BLOCKS had its last good check, 0..100 mm
  line 14  2026-06-01  BLOCKS failed its check, 50..100 mm
  line 5   2026-02-10  MIC-7 was checked against BLOCKS, 0..75 mm
  line 7   2026-03-09  MIC-7 was used on the job, 40..60 mm
  in doubt: 50..60 mm with MIC-7 on 2026-03-09 (line 7)
  in doubt: 80 mm with BLOCKS on 2026-04-01 (line 9)

RECALL J-103
  line 2   2026-01-05  BLOCKS had its last good check, 0..100 mm
  line 14  2026-06-01  BLOCKS failed its check, 50..100 mm
  line 5   2026-02-10  MIC-7 was checked against BLOCKS, 0..75 mm
  line 8   2026-03-16  RING-3 was checked against MIC-7, 62.5 mm
  line 10  2026-04-14  RING-3 was used on the job, 62.5 mm
  in doubt: 62.5 mm with RING-3 on 2026-04-14 (line 10)

REVIEW J-104
  line 11  2026-05-04  CAL-2 was dropped
  line 12  2026-05-11  CAL-2 was used on the job, 30 mm
  in doubt: 30 mm with CAL-2 on 2026-05-11 (line 12)

Of 6 jobs, 2 to recall and 1 to review.
