id,ordered,tower,name,from,to,finished,cost
W1,2026-03-23,Tower 1,S1,2,5,2026-03-30,18000
W2,2026-04-20,Tower 1,S1,,,2026-05-18,96000
W3,2026-09-15,Tower 1,South,11,,,
