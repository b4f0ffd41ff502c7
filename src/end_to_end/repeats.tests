// The report's section on repeat repairs.
import server/scenarios
import ./estates { court_files, drain_and_wall, files_of, year }

test "a repeat repair names the repair and the hot spot" with scenarios {
  expected = """
    Flat        Problem  Repair  Finished    Days lasted  Next ticket         HK$  Hot spot
    East 3/F B  ceiling  a       2026-01-03           18  c            not billed  #1

    The repeats cost HK$0.00, which is already in the totals above.
    """
  expect year.printed().contains(expected)
  expect year.printed("--repeat-days 17").contains("17 days after a repair.\n\nNone found.")
}

test "a repeat's hot spot is that of the new complaint, and not of the repair" with scenarios {
  lines: List<Text> = ["a 0 East 3 B ceiling 2", "b 1 East 5 B ceiling", "c 90 East 3 B ceiling"]
  files = court_files(lines)
  expect files.printed().contains("88  c            not billed  -\n")
}

test "a repeat's hot spot is that of its first call, and not of a further one" with scenarios {
  lines: List<Text> = [
    "a 0 East 3 B ceiling 2",
    "b 5 East 3 B ceiling",
    "c 90 East 3 B ceiling",
    "d 91 East 5 B ceiling",
  ]
  files = court_files(lines)
  expect files.printed().contains("#1 East")
    and files.printed().contains("3  b +1         not billed  -\n")
}

test "a repeat costs what was billed on a later call" with scenarios {
  rows: List<Text> = [
    "R1,2026-01-05,T1,5,A,kitchen ceiling,2026-01-10,1800",
    "R2,2026-02-01,T1,5,A,kitchen ceiling,,0",
    "R3,2026-02-08,T1,5,A,kitchen ceiling,2026-02-15,9000",
  ]
  files = files_of(drain_and_wall, rows)
  expected = """
    Flat      Problem          Repair  Finished    Days lasted  Next ticket       HK$  Hot spot
    T1 5/F A  kitchen ceiling  R1      2026-01-10           22  R2 +1        9,000.00  -

    The repeats cost HK$9,000.00, which is already in the totals above.
    """
  expect files.printed().contains(expected)
}

test "--repeat-days limits only the first call, and one bill gives a repeat a cost" with scenarios {
  rows: List<Text> = [
    "R1,2026-01-05,T1,5,A,kitchen ceiling,2026-01-10,1800",
    "R2,2026-01-20,T1,5,A,kitchen ceiling,,",
    "R3,2026-06-01,T1,5,A,kitchen ceiling,,2500.50",
    "R4,2026-01-06,T1,1,B,window seepage,2026-01-12,900",
    "R5,2026-01-22,T1,1,B,window seepage,,",
    "R6,2026-01-29,T1,1,B,window seepage,,",
  ]
  files = files_of(drain_and_wall, rows)
  expected = """
    Flat      Problem          Repair  Finished    Days lasted  Next ticket         HK$  Hot spot
    T1 5/F A  kitchen ceiling  R1      2026-01-10           10  R2 +1          2,500.50  -
    T1 1/F B  window seepage   R4      2026-01-12           10  R5 +1        not billed  -

    The repeats cost HK$2,500.50, which is already in the totals above.
    """
  expect files.printed("--repeat-days 10").contains(expected)
}

test "a repeat belongs to the period of its complaint, not of its repair" with scenarios {
  expect year.printed("--from 2026-01-21").contains("East 3/F B  ceiling  a")
  expect year.printed("--to 2026-01-20").contains("after a repair.\n\nNone found.")
}

test "tickets after the period don't change which flat's repeats come first" with scenarios {
  lines: List<Text> = [
    "a 0 West 1 A damp 0",
    "b 1 West 1 A damp 1",
    "c 2 East 1 A damp 2",
    "d 3 East 1 A damp 3",
    "e 4 East 1 A damp 4",
    "y 40 West 1 A damp 40",
    "z 41 West 1 A damp 41",
  ]
  files = court_files(lines)
  expect files.printed("--to 2026-01-31").contains("Hot spot\nEast 1/F A")
}

const two_failed_repairs = files_of(drain_and_wall, [
  "R1,2026-01-05,T1,5,A,kitchen ceiling,2026-01-10,1800",
  "R2,2026-02-01,T1,5,A,kitchen ceiling,,100",
  "R3,2026-02-08,T1,5,A,kitchen ceiling,2026-02-15,9000",
  "R4,2026-02-15,T1,5,A,kitchen ceiling,,20",
  "R5,2026-02-16,T1,5,A,kitchen ceiling,,3",
  "R6,2026-02-16,T1,5,A,kitchen ceiling,2026-03-01,4000",
  "R7,2026-02-09,T1,5,A,door lock,,380",
  "R8,2026-02-09,T1,1,A,kitchen ceiling,,700",
])

test "a repeat covers its flat's calls about its problem, to the next repair's day" with scenarios {
  expected = """
    Flat      Problem          Repair  Finished    Days lasted  Next ticket       HK$  Hot spot
    T1 5/F A  kitchen ceiling  R1      2026-01-10           22  R2 +2        9,120.00  -
    T1 5/F A  kitchen ceiling  R3      2026-02-15            1  R5 +1        4,003.00  -

    The repeats cost HK$13,123.00, which is already in the totals above.
    """
  expect two_failed_repairs.printed().contains(expected)
}

test "a repeat covers no call after --to" with scenarios {
  expected = """
    Flat      Problem          Repair  Finished    Days lasted  Next ticket     HK$  Hot spot
    T1 5/F A  kitchen ceiling  R1      2026-01-10           22  R2           100.00  -

    The repeats cost HK$100.00, which is already in the totals above.
    """
  expect two_failed_repairs.printed("--to 2026-02-07").contains(expected)
}

test "if a repeat's first call is before --from, its further calls are in none" with scenarios {
  expected = """
    Flat      Problem          Repair  Finished    Days lasted  Next ticket       HK$  Hot spot
    T1 5/F A  kitchen ceiling  R3      2026-02-15            1  R5 +1        4,003.00  -

    The repeats cost HK$4,003.00, which is already in the totals above.
    """
  expect two_failed_repairs.printed("--from 2026-02-02").contains(expected)
}
