// The statuses, the action list and the section on shared works. Where two tests use the same
// files, one reads the works' section and the other the action list.
import server/scenarios
import ../excerpts { statuses_in }
import ../main { missing }
import ./estates { drain_and_wall, files_of, stack_per_flat, two_damp_walls, year }

test "with --works, a hot spot's status is under its title" with scenarios {
  expect year.printed("--works works").contains("(soil)\n   Status: open.\n   2 flats, 3 tickets")
  expect year.printed("--works works --quiet-days 0").contains("Status: quiet.")
  expect year.printed("--works works --to 2026-04-21").contains("Status: open.")
  expect year.printed("--works works --to 2026-04-22").contains("Status: quiet.")
  expect year.printed("--quiet-days 0") == year.printed()
  expect year.run("--works works --quiet-days -1").exit_code == 2
  expect year.run("--works x") == missing("x")
}

const six_stacks = files_of(
  stack_per_flat,
  [
    "R1,2026-06-01,T1,3,A,ceiling,,100",
    "R2,2026-06-10,T1,5,A,ceiling,,100",
    "R3,2026-01-05,T1,3,B,ceiling,,200",
    "R4,2026-01-06,T1,5,B,ceiling,,200",
    "R5,2026-01-07,T1,3,C,ceiling,,300",
    "R6,2026-01-08,T1,5,C,ceiling,,300",
    "R7,2026-06-01,T1,3,D,ceiling,,400",
    "R8,2026-06-02,T1,5,D,ceiling,,400",
    "R9,2026-06-20,T1,5,D,ceiling,,0",
    "R10,2026-06-30,T1,5,D,ceiling,,0",
    "R11,2026-06-03,T1,3,E,ceiling,,500",
    "R12,2026-06-04,T1,5,E,ceiling,,500",
    "R13,2026-06-05,T1,2,F,ceiling,,600",
    "R14,2026-06-06,T1,3,F,ceiling,,600",
    "R15,2026-06-07,T1,5,F,ceiling,,600",
  ],
  [
    "W5,2026-06-08,T1,SF,3,5,,",
    "W4,2026-06-03,t1,sd,3,12a,2026-06-12,18000.50",
    "W3,2026-06-03,T1,SA,,,2026-06-10,60000",
    "W2,2026-02-01,T1,SB,,5,,",
    "W1,2026-03-01,T1,SE,3,,2026-03-20,42000",
  ],
)

test "works are listed by date and id, with a total of their own" with scenarios {
  expected = """
    Shared works
    ============
    Works on the stacks and walls themselves, and the hot spots that came back after them.

    Work  Tower  Name  Floors        Ordered     Finished           HK$  Came back
    W2    T1     SB    G/F to 5/F    2026-02-01  not yet     not billed  -
    W1    T1     SE    3/F to 12A/F  2026-03-01  2026-03-20   42,000.00  #2
    W3    T1     SA    G/F to 12A/F  2026-06-03  2026-06-10   60,000.00  -
    W4    T1     SD    3/F to 12A/F  2026-06-03  2026-06-12   18,000.50  -
    W5    T1     SF    3/F to 5/F    2026-06-08  not yet     not billed  -

    These works cost HK$120,000.50, which isn't in the totals above.

    Hot spots
    """
  expect six_stacks.printed("--works works").contains(expected)
}

test "the action list has the six statuses in order of urgency" with scenarios {
  expected = """
    Action list
    ===========
    Quiet means no call for more than 90 days, counted to 2026-06-30.

    Tower  Name  Kind       Hot spots       HK$  Status     Flats waiting  Last call   See
    T1     SE    soil pipe          1  1,000.00  came back              2  2026-06-04  #2
    T1     SF    soil pipe          1  1,800.00  open                   3  2026-06-07  #1
    T1     SD    soil pipe          1    800.00  watch                  1  2026-06-30  #3
    T1     SB    soil pipe          1    400.00  ordered                2  2026-01-06  #5
    T1     SC    soil pipe          1    600.00  quiet                  2  2026-01-08  #4
    T1     SA    soil pipe          1    200.00  repaired               0  2026-06-10  #6

    Shared works
    """
  text = six_stacks.printed("--works works")
  expect text.contains(expected)
  expect statuses_in(text) == "open, came back, watch, quiet, ordered, repaired"
}

const mended_in_march = files_of(
  stack_per_flat,
  [
    "R1,2026-03-02,T1,3,A,ceiling,,100",
    "R2,2026-03-21,T1,5,A,ceiling,,100",
    "R3,2026-03-02,T1,3,B,ceiling,,200",
    "R4,2026-03-22,T1,5,B,ceiling,,200",
    "R5,2026-03-12,T1,3,C,ceiling,,300",
    "R6,2026-03-13,T1,3,C,ceiling,,0",
    "R7,2026-03-21,T1,5,C,ceiling,,300",
    "R8,2026-03-19,T1,3,D,ceiling,,400",
    "R9,2026-03-20,T1,5,D,ceiling,,400",
  ],
  [
    "W1,2026-02-20,T1,SA,,,2026-03-01,1000",
    "W2,2026-02-20,T1,SB,,,2026-03-01,2000",
    "W3,2026-02-20,T1,SC,3,3,2026-03-01,0",
    "W4,2026-03-01,T1,SD,,,2026-03-01,4000",
  ],
)

test "--repeat-days sets how long a work has to hold" with scenarios {
  expected = """
    Shared works
    ============
    Works on the stacks and walls themselves, and the hot spots that came back after them.

    Work  Tower  Name  Floors        Ordered     Finished         HK$  Came back
    W1    T1     SA    G/F to 12A/F  2026-02-20  2026-03-01  1,000.00  #4
    W2    T1     SB    G/F to 12A/F  2026-02-20  2026-03-01  2,000.00  -
    W3    T1     SC    3/F           2026-02-20  2026-03-01      0.00  -
    W4    T1     SD    G/F to 12A/F  2026-03-01  2026-03-01  4,000.00  #1

    These works cost HK$7,000.00, which isn't in the totals above.

    Hot spots
    """
  expect mended_in_march.printed("--works works --repeat-days 20 --quiet-days 1").contains(expected)
}

test "--quiet-days sets when a hot spot is quiet, even one that came back" with scenarios {
  expected = """
    Action list
    ===========
    Quiet means no call for more than 1 day, counted to 2026-03-22.

    Tower  Name  Kind       Hot spots     HK$  Status     Flats waiting  Last call   See
    T1     SA    soil pipe          1  200.00  came back              2  2026-03-21  #4
    T1     SC    soil pipe          1  600.00  open                   2  2026-03-21  #2
    T1     SB    soil pipe          1  400.00  open                   2  2026-03-22  #3
    T1     SD    soil pipe          1  800.00  quiet                  2  2026-03-20  #1

    Shared works
    """
  text = mended_in_march.printed("--works works --repeat-days 20 --quiet-days 1")
  expect text.contains(expected)
  expect statuses_in(text) == "quiet, open, open, came back"
}

const redone = files_of(
  stack_per_flat,
  [
    "R1,2026-01-05,T1,3,A,ceiling,,1000",
    "R2,2026-01-09,T1,5,A,ceiling,,2000",
    "R3,2026-04-01,T1,3,A,ceiling,,300",
    "R4,2026-04-06,T1,5,A,ceiling,,400",
    "R5,2026-04-10,T1,12,A,damp wall,,50",
    "R6,2026-04-11,T1,12A,A,damp wall,,60",
    "R7,2026-04-12,T2,1,A,ceiling,,7",
    "R8,2026-04-13,T2,2,A,ceiling,,8",
  ],
  [
    "W1,2026-01-12,T1,SA,3,5,2026-01-20,15000",
    "W2,2026-04-15,T1,SA,,3,2026-04-25,30000",
    "W3,2026-04-30,T1,SA,5,,2026-05-01,25000",
    "W4,2026-05-01,T1,North,,,2026-05-20,90000",
  ],
)

test "a work names a hot spot that came back, even one since repaired" with scenarios {
  expected = """
    Shared works
    ============
    Works on the stacks and walls themselves, and the hot spots that came back after them.

    Work  Tower  Name   Floors        Ordered     Finished          HK$  Came back
    W1    T1     SA     3/F to 5/F    2026-01-12  2026-01-20  15,000.00  #3
    W2    T1     SA     G/F to 3/F    2026-04-15  2026-04-25  30,000.00  -
    W3    T1     SA     5/F to 12A/F  2026-04-30  2026-05-01  25,000.00  -
    W4    T1     North  G/F to 12A/F  2026-05-01  2026-05-20  90,000.00  -

    These works cost HK$160,000.00, which isn't in the totals above.

    Hot spots
    """
  expect redone.printed("--works works").contains(expected)
}

test "a work on another tower's stack, or a wall that fits, doesn't count" with scenarios {
  expected = """
    Action list
    ===========
    Quiet means no call for more than 90 days, counted to 2026-04-13.

    Tower  Name  Kind           Hot spots       HK$  Status    Flats waiting  Last call   See
    T2     SA    soil pipe              1     15.00  open                  2  2026-04-13  #1
    T1     K1    kitchen drain          1    110.00  open                  2  2026-04-11  #4
    T1     SA    soil pipe              2  3,700.00  repaired              0  2026-04-06  #2,#3

    Shared works
    """
  text = redone.printed("--works works")
  expect text.contains(expected)
  expect statuses_in(text) == "open, repaired, repaired, open"
}

test "--to shows the works as they stood, and --from leaves none out" with scenarios {
  expected = """
    Shared works
    ============
    Ordered after the chosen dates: 1 work.
    Works on the stacks and walls themselves, and the hot spots that came back after them.

    Work  Tower  Name  Floors        Ordered     Finished          HK$  Came back
    W1    T1     SA    3/F to 5/F    2026-01-12  2026-01-20  15,000.00  #2
    W2    T1     SA    G/F to 3/F    2026-04-15  2026-04-25  30,000.00  -
    W3    T1     SA    5/F to 12A/F  2026-04-30  not yet     25,000.00  -

    These works cost HK$70,000.00, which isn't in the totals above.

    Hot spots
    """
  expect redone.printed("--works works --from 2026-03-01 --to 2026-04-30").contains(expected)
}

test "a work that's finished after --to leaves its hot spot ordered" with scenarios {
  expected = """
    Action list
    ===========
    Quiet means no call for more than 90 days, counted to 2026-04-30.

    Tower  Name  Kind           Hot spots     HK$  Status   Flats waiting  Last call   See
    T2     SA    soil pipe              1   15.00  open                 2  2026-04-13  #1
    T1     K1    kitchen drain          1  110.00  open                 2  2026-04-11  #3
    T1     SA    soil pipe              1  700.00  ordered              1  2026-04-06  #2

    Shared works
    """
  text = redone.printed("--works works --from 2026-03-01 --to 2026-04-30")
  expect text.contains(expected)
  expect statuses_in(text) == "open, ordered, open"
}

const one_flat_tickets: List<Text> = [
  "R1,2026-03-05,T1,5,A,ceiling,,100",
  "R2,2026-03-06,T1,5,A,ceiling,,100",
  "R3,2026-03-07,T1,5,A,ceiling,,100",
]

const one_flat_works: List<Text> = [
  "R1,2026-02-01,T1,K1,,,2026-02-10,",
  "W2,2026-02-01,T1,SA,,,2026-03-01,9000",
]

test "nothing comes back after a work if only one flat calls" with scenarios {
  files = files_of(stack_per_flat, one_flat_tickets, one_flat_works)
  expected = """
    Shared works
    ============
    Works on the stacks and walls themselves, and the hot spots that came back after them.

    Work  Tower  Name  Floors        Ordered     Finished           HK$  Came back
    R1    T1     K1    2/F to 12A/F  2026-02-01  2026-02-10  not billed  -
    W2    T1     SA    G/F to 12A/F  2026-02-01  2026-03-01    9,000.00  -

    These works cost HK$9,000.00, which isn't in the totals above.

    Hot spots
    """
  expect files.printed("--works works").contains(expected)
}

test "with no hot spots, or no tickets, there's nothing to act on" with scenarios {
  files = files_of(stack_per_flat, one_flat_tickets[..each(0, 3)], one_flat_works)
  expect files.printed("--works works")
    .contains("\n\nAction list\n===========\nThere are no hot spots.\n\nShared works\n")
  expect files.printed("--works works --to 2026-01-31")
    .contains("=\nOrdered after the chosen dates: 2 works.\nThere are no works to report on.\n\n")
}

const old_and_new: List<Text> = [
  "R1,2026-01-10,T1,1,A,window,,1000",
  "R2,2026-01-10,T1,2,A,window,,2000",
  "R3,2026-01-11,T1,12,B,window,,300",
  "R4,2026-01-12,T1,12A,B,window,,400",
  "R5,2026-05-01,T1,2,A,window,,50",
  "R6,2026-05-02,T1,3,A,window,,",
  "R7,2026-08-29,T1,1,A,ceiling,,700",
  "R8,2026-08-30,T1,2,A,ceiling,,700",
  "R9,2026-09-01,T1,3,A,ceiling,,700",
  "R10,2026-02-01,T1,G,B,ceiling,,10",
  "R11,2026-02-02,T1,1,B,ceiling,,20",
  "R12,2026-09-01,T1,3,B,ceiling,,100",
  "R13,2026-09-02,T1,5,B,ceiling,,200",
  "R14,2026-12-01,T1,G,A,door lock,,380",
]

test "a stack's row covers its most urgent hot spots, and each flat once" with scenarios {
  files = files_of(stack_per_flat, old_and_new)
  expected = """
    Action list
    ===========
    Quiet means no call for more than 90 days, counted to 2026-12-01.

    Tower  Name   Kind          Hot spots       HK$  Status  Flats waiting  Last call   See
    T1     SB     soil pipe             2    330.00  open                2  2026-09-02  #2
    T1     North  outside wall          3  3,750.00  quiet               5  2026-05-02  #4,#5,#6
    T1     SA     soil pipe             1  2,100.00  quiet               3  2026-09-01  #1

    Shared works
    ============
    There are no works to report on.

    Hot spots
    """
  text = files.printed("--works works")
  expect text.contains(expected)
  expect statuses_in(text) == "quiet, open, quiet, quiet, quiet, quiet"
}

test "a work on a wall names, with ?, a stack's hot spot that fits the wall too" with scenarios {
  files = files_of(drain_and_wall, two_damp_walls, ["W1,2026-04-01,T1,North,,,2026-05-01,50000"])
  expected = """
    Work  Tower  Name   Floors      Ordered     Finished          HK$  Came back
    W1    T1     North  1/F to 6/F  2026-04-01  2026-05-01  50,000.00  #1?

    A ? marks a hot spot on another stack or wall, whose tickets fit the work's just as well.

    These works cost HK$50,000.00, which isn't in the totals above.
    """
  text = files.printed("--works works")
  expect text.contains(expected)
  expect statuses_in(text) == "open"
}

test "hot spots are listed by number, and ? needs the same floors, days and flats" with scenarios {
  later: List<Text> = [
    "R3,2026-08-01,T1,5,B,window seepage,,",
    "R4,2026-08-02,T1,6,B,window seepage,,",
    "R5,2026-10-01,T1,3,A,damp wall,,",
    "R6,2026-10-02,T1,5,A,kitchen ceiling,,",
  ]
  work_rows: List<Text> = [
    "W1,2026-04-01,T1,North,,,2026-05-01,50000",
    "W2,2026-04-02,T1,North,2,3,2026-05-01,8000",
    "W3,2026-04-03,T1,North,1,2,2026-06-01,7000",
    "W4,2026-04-04,T1,K1,1,2,2026-05-01,6000",
    "W5,2026-04-05,T1,North,1,2,,",
  ]
  files = files_of(drain_and_wall, two_damp_walls + later, work_rows)
  expected = """
    Tower  Name   Kind           Hot spots   HK$  Status     Flats waiting  Last call   See
    T1     North  outside wall           1  0.00  came back              2  2026-08-02  #2
    T1     K1     kitchen drain          2  0.00  open                   2  2026-10-02  #3

    Shared works
    ============
    Works on the stacks and walls themselves, and the hot spots that came back after them.

    Work  Tower  Name   Floors      Ordered     Finished           HK$  Came back
    W1    T1     North  1/F to 6/F  2026-04-01  2026-05-01   50,000.00  #1?,#2
    W2    T1     North  2/F to 3/F  2026-04-02  2026-05-01    8,000.00  -
    W3    T1     North  1/F to 2/F  2026-04-03  2026-06-01    7,000.00  -
    W4    T1     K1     1/F to 2/F  2026-04-04  2026-05-01    6,000.00  #1
    W5    T1     North  1/F to 2/F  2026-04-05  not yet     not billed  -

    A ? marks a hot spot on another stack or wall, whose tickets fit the work's just as well.
    """
  text = files.printed("--works works")
  expect text.contains(expected)
  expect statuses_in(text) == "quiet, came back, open"
}

test "one flat's calls after a work never earn it a ?, however many they are" with scenarios {
  again = List.filled_by(each(1, 9), at => "A{at},2026-06-1{at},T1,2,A,damp wall,,")
  files =
    files_of(drain_and_wall, two_damp_walls + again, ["W1,2026-04-01,T1,North,,,2026-06-01,500"])
  expect files.printed("--works works").contains("2026-06-01  500.00  -\n\nThese works cost")
}
