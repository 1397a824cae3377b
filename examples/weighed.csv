date,gauge,event,range,against,job,error,margin
2026-01-05,BLOCKS,pass,0..100 mm,,,,
2026-02-10,MIC-7,pass,0..75 mm,BLOCKS,,,
2026-03-02,MIC-7,use,60 mm,,J-101,,0.05 mm
2026-03-09,MIC-7,use,60 mm,,J-102,,0.004 mm
2026-06-01,BLOCKS,fail,50..100 mm,,,0.003 mm,
2026-07-01,MIC-7,fail,0..75 mm,,,-0.002 mm,
