id,reported,tower,floor,flat,problem,repaired,cost
R101,2026-01-12,Tower 2,7,B,bathroom ceiling,2026-01-20,1800
R102,2026-01-15,Tower 2,7,B,bathroom ceiling,2026-01-20,0
R103,2026-01-19,Tower 2,7,B,bathroom ceiling,2026-01-20,0
R104,2026-02-09,Tower 2,7,B,bathroom ceiling,2026-02-16,2600
R105,2026-03-02,Tower 1,5,A,bathroom ceiling,2026-03-06,3200
R106,2026-03-09,Tower 1,3,A,bathroom ceiling,2026-03-13,2800
R107,2026-03-21,Tower 1,3,B,toilet backflow,2026-03-21,950
R108,2026-04-08,Tower 1,5,A,bathroom ceiling,2026-04-15,4100
R109,2026-04-14,Tower 1,2,A,bathroom ceiling,2026-04-22,3000
R110,2026-05-05,Tower 1,8,D,door lock,2026-05-05,380
R111,2026-06-17,Tower 1,9,C,bathroom ceiling,2026-06-24,2400
R112,2026-08-24,Tower 1,12,C,damp wall,2026-09-10,5600
R113,2026-08-25,Tower 1,15,C,window seepage,2026-09-11,4750.50
R114,2026-08-25,Tower 1,15,D,window seepage,2026-09-11,4300
R115,2026-09-02,Tower 1,11,B,kitchen ceiling,2026-09-08,1500
R116,2026-11-16,Tower 2,2,A,damp wall,2026-11-27,2200
R117,2026-12-03,Tower 2,1,A,damp wall,,
