gauge   range       from               until              standing     why
BLOCKS  0..100 mm   before the log     2026-01-05 pass    confirmed
BLOCKS  0..<50 mm   2026-01-05 pass    2026-06-01 pass    confirmed
BLOCKS  50..100 mm  2026-01-05 pass    2026-06-01 pass    recall       failed its check (line 14)
BLOCKS  0..<50 mm   2026-06-01 pass    still open         unconfirmed
BLOCKS  50..100 mm  2026-06-01 pass    2026-06-01 fail    recall       failed its check (line 14)
BLOCKS  50..100 mm  2026-06-01 fail    2026-06-01 adjust  recall       failed its check (line 14)
BLOCKS  50..100 mm  2026-06-01 adjust  2026-06-01 pass    recall       failed its check (line 14)
BLOCKS  50..100 mm  2026-06-01 pass    still open         unconfirmed
CAL-2   0..100 mm   before the log     2026-01-12 pass    confirmed
CAL-2   0..100 mm   2026-01-12 pass    2026-05-04 drop    unconfirmed
CAL-2   0..100 mm   2026-05-04 drop    still open         review       was dropped (line 11)
MIC-7   0..75 mm    before the log     2026-02-10 pass    confirmed
MIC-7   0..<50 mm   2026-02-10 pass    2026-06-08 pass    confirmed
MIC-7   50..75 mm   2026-02-10 pass    2026-06-08 pass    recall       calibrated against BLOCKS (line 5)
MIC-7   0..75 mm    2026-06-08 pass    still open         unconfirmed
RING-3  62.5 mm     before the log     2026-03-16 pass    unconfirmed
RING-3  62.5 mm     2026-03-16 pass    still open         recall       calibrated against MIC-7 (line 8)
