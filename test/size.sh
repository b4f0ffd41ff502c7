#!/bin/sh
# Runs the built program on more than Hong Kong's largest estates: 100 towers of 40 floors and 8
# flats, with 200,000 tickets over ten years.
set -eu

awk 'BEGIN {
  printf "{\"estate\": \"Large\", \"kinds\": ["
  printf "{\"name\": \"pipe\", \"problems\": [\"p0\", \"p1\"]},"
  printf "{\"name\": \"wall\", \"problems\": [\"p1\", \"p2\"]}], \"towers\": ["
  for (tower = 0; tower < 100; tower++) {
    printf "%s{\"name\": \"T%d\", \"floors\": [\"0\"", tower ? "," : "", tower
    for (floor = 1; floor < 40; floor++) printf ",\"%d\"", floor
    printf "], \"flats\": [\"0\""
    for (flat = 1; flat < 8; flat++) printf ",\"%d\"", flat
    printf "], \"stacks\": ["
    for (flat = 0; flat < 8; flat++)
      printf "%s{\"name\": \"S%d\", \"kind\": \"pipe\", \"flats\": [\"%d\"]}",
        flat ? "," : "", flat, flat
    printf "], \"walls\": ["
    for (flat = 0; flat < 8; flat += 2)
      printf "%s{\"name\": \"W%d\", \"kind\": \"wall\", \"flats\": [\"%d\", \"%d\"]}",
        flat ? "," : "", flat, flat, flat + 1
    printf "]}"
  }
  print "]}"
}' > layout.json

# Spreads the tickets over this many towers. Each costs a dollar.
check() {
  awk -v towers="$1" 'function below(n) { return int(rand() * n) % n }
  BEGIN {
    srand(1)
    print "id,reported,tower,floor,flat,problem,repaired,cost"
    for (id = 0; id < 200000; id++) {
      date = sprintf("%d-%02d-%02d", 2016 + below(10), 1 + below(12), 1 + below(28))
      printf "id%d,%s,T%d,%d,%d,p%d,%s,1\n",
        id, date, below(towers), below(40), below(8), below(4), date
    }
  }' > tickets.csv

  "$PROGRAM" layout.json tickets.csv > report
  grep -q '^Total  *200000  *200,000.00$' report

  # The summary's cost of the hot spots is a dollar for each different ticket that they list.
  awk '/^   id/ { print $1 }' report | sort > listed
  cost=$(awk '/^In hot spots/ { print $NF }' report | tr -d ,)
  test -s listed
  test -z "$(uniq -d listed)"
  test "${cost%.00}" -eq "$(wc -l < listed)"
}

check 100
check 1

# Adds 10,000 works to the one tower that has all the tickets. Each is on up to three floors.
awk 'function below(n) { return int(rand() * n) % n }
BEGIN {
  srand(2)
  print "id,ordered,tower,name,from,to,finished,cost"
  for (id = 0; id < 10000; id++) {
    date = sprintf("%d-%02d-%02d", 2016 + below(10), 1 + below(12), 1 + below(28))
    name = below(2) ? "S" below(8) : "W" 2 * below(4)
    floor = below(38)
    printf "work%d,%s,T0,%s,%d,%d,%s,1\n",
      id, date, name, floor, floor + below(3), below(100) ? date : ""
  }
}' > works.csv

"$PROGRAM" layout.json tickets.csv --works works.csv > with_works
grep -qF 'These works cost HK$10,000.00,' with_works
test "$(grep -c '^   Status: ' with_works)" -eq "$(grep -c '^#' report)"

# Apart from the two new sections and the statuses, the report is the same.
awk '/^Action list$/ { is_new = 1 } /^Hot spots$/ { is_new = 0 } !is_new && !/^   Status: /' \
  with_works | cmp - report
