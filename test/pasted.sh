#!/bin/sh
# Runs the built program on 200,000 tickets with three rows each: one from while it was open, and
# its finished one twice. Each costs a dollar.
set -eu

cat > layout.json <<'END'
{"estate": "Pasted", "kinds": [], "towers": [{"name": "T1", "floors": ["1"], "flats": ["A"]}]}
END

awk 'BEGIN {
  print "id,reported,tower,floor,flat,problem,repaired,cost"
  for (month = 0; month < 3; month++)
    for (id = 0; id < 200000; id++)
      printf "id%d,2026-03-30,T1,1,A,damp,%s\n", id, month ? "2026-04-02,1" : ","
}' > tickets.csv

"$PROGRAM" layout.json tickets.csv > report
test "$(sed -n 3p report)" = 'Merged into a ticket with the same id: 400,000 rows.'
grep -q '^Total  *200000  *200,000.00$' report
