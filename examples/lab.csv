date,gauge,event,range,against,job,note
2026-01-05,BLOCKS,pass,0..100 mm,,,outside laboratory
2026-01-12,CAL-2,pass,0..100 mm,,,outside laboratory
2026-01-20,MIC-7,use,60 mm,,J-100,before its calibration
2026-02-10,MIC-7,pass,0..75 mm,BLOCKS,,
2026-03-02,MIC-7,use,10..20 mm,,J-101,outside the failed range
2026-03-09,MIC-7,use,40..60 mm,,J-102,
2026-03-16,RING-3,pass,62.5 mm,MIC-7,,
2026-04-01,BLOCKS,use,80 mm,,J-102,a second chain to the same job
2026-04-14,RING-3,use,62.5 mm,,J-103,
2026-05-04,CAL-2,drop,,,,fell off the bench
2026-05-11,CAL-2,use,30 mm,,J-104,
2026-06-01,BLOCKS,pass,0..100 mm,,,as found
2026-06-01,BLOCKS,fail,50..100 mm,,,as found
2026-06-01,BLOCKS,adjust,50..100 mm,,,
2026-06-01,BLOCKS,pass,50..100 mm,,,as left
2026-06-08,MIC-7,pass,0..75 mm,BLOCKS,,
2026-06-15,MIC-7,use,60 mm,,J-105,after a good check
