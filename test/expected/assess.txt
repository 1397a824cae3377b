GAUGES IN DOUBT
gauge   range       from             until            standing  why
BLOCKS  50..100 mm  2026-01-05 pass  still open       recall    failed its check (line 6)
MIC-7   50..75 mm   before the log   2026-02-10 pass  recall    failed its check (line 7)
MIC-7   0..<50 mm   2026-02-10 pass  still open       recall    failed its check (line 7)
MIC-7   50..75 mm   2026-02-10 pass  2026-07-01 fail  recall    calibrated against BLOCKS (line 3)
MIC-7   50..75 mm   2026-07-01 fail  still open       recall    failed its check (line 7)

RECALL J-102
  line 2  2026-01-05  BLOCKS had its last good check, 0..100 mm
  line 6  2026-06-01  BLOCKS failed its check, 50..100 mm
  line 3  2026-02-10  MIC-7 was checked against BLOCKS, 0..75 mm
  line 5  2026-03-09  MIC-7 was used on the job, 60 mm
  in doubt: 60 mm with MIC-7 on 2026-03-09 (line 5): error 0.003 mm (line 6) + 0.002 mm (line 7), margin 0.004 mm

ACCEPT J-101
  line 2  2026-01-05  BLOCKS had its last good check, 0..100 mm
  line 6  2026-06-01  BLOCKS failed its check, 50..100 mm
  line 3  2026-02-10  MIC-7 was checked against BLOCKS, 0..75 mm
  line 4  2026-03-02  MIC-7 was used on the job, 60 mm
  in doubt: 60 mm with MIC-7 on 2026-03-02 (line 4): error 0.003 mm (line 6) + 0.002 mm (line 7), margin 0.05 mm

Of 2 jobs, 1 to recall, 0 to review and 1 to accept.
