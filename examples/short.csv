date,gauge,event,range,against,job
2026-01-05,BLOCKS,pass,0..100 mm,,
2026-02-10,MIC-7,pass,0..75 mm,BLOCKS,
2026-03-02,MIC-7,use,10 mm,,J-101
2026-03-09,MIC-7,use,60 mm,,J-102
2026-06-01,BLOCKS,fail,50..100 mm,,
