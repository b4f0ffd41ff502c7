// Which hot spots the report has, and how it describes them.
import server/scenarios
import ../main { Files }
import ./estates { court_files, drain_and_wall, files_of, one_tower, year }

test "a hot spot comes with its evidence" with scenarios {
  expected = """
    #1 East, stack S1 (soil)
       2 flats, 3 tickets, HK$1,200.50, from 2026-01-01 to 2026-01-21.
       Flats with complaints: 2 of 11 (18.2%) on this stack, 1 of 8 (12.5%) on similar ones.
       These tickets fit stack F1 (flush) just as well.

       Ticket  Reported    Flat   Problem         HK$
       a       2026-01-01  3/F B  ceiling    1,000.50
       b       2026-01-11  5/F B  ceiling      200.00
       c       2026-01-21  3/F B  ceiling  not billed
    """
  expect year.printed().contains(expected)
}

test "a hot spot may last one day, on a wall that has no others like it" with scenarios {
  files = court_files(["a 0 East 1 A window", "b 0 East 2 A window"])
  expected = """
    #1 East, wall North (facade)
       2 flats, 2 tickets, HK$0.00, on 2026-01-01.
       Flats with complaints: 2 of 17 (11.8%) on this wall, which is the only one of its kind.

       Ticket
    """
  expect files.printed().contains(expected)
}

test "a floor that's written as 3/F isn't printed as 3/F/F" with scenarios {
  files = court_files(["a 0 East 3/F B ceiling", "b 1 East 5 B ceiling"]).replacing(`"3"`, `"3/F"`)
  expect files.printed().contains("2026-01-01  3/F B  ceiling")
}

test "every other stack and wall that fits is named" with scenarios {
  files = year.replacing(`"window", "damp"`, `"window", "ceiling"`)
  expect files.printed().contains("fit stack F1 (flush) and wall North (facade) just as well.\n")
}

test "the options set how close complaints have to be" with scenarios {
  expect year.printed("--days 10").contains("#1 East")
  expect not year.printed("--days 9").contains("#1 East")
  expect not year.printed("--floors 0").contains("#1 East")
  expect year.run("--days -1").exit_code == 2
}

test "--floors 2 reaches past a refuge floor, and the report says so" with scenarios {
  files = court_files(["a 0 East 6 A ceiling", "b 1 East 7 A ceiling"])
  expect files.printed().contains("not a diagnosis.\n\nNone found.")
  text = files.printed("--floors 2 --days 1")
  expect text.contains("at most 1 day and 2 floors apart") and text.contains("#1 East")
}

const refuge_floor = one_tower("""
  "floors": ["1", "2", "3", "R", "5", "6"],
  "flats": ["A", "B"],
  "flats_on": \{"R": []},
  "stacks": [\{"name": "K1", "kind": "kitchen drain", "flats": ["A", "B"]}],
  "walls": [\{"name": "North", "kind": "outside wall", "flats": ["A", "B"]}]
  """)

test "a link reaches to the last of --floors and of --days, and no further" with scenarios {
  rows: List<Text> = [
    "R1,2026-03-01,T1,3,A,kitchen ceiling,,100",
    "R2,2026-03-08,T1,5,A,kitchen ceiling,,200",
    "R3,2026-03-16,T1,6,A,kitchen ceiling,,400",
    "R4,2026-06-01,T1,2,B,kitchen ceiling,,10",
    "R5,2026-06-01,T1,5,B,kitchen ceiling,,20",
  ]
  expected = """
    Court: leak hot spots
    =====================
    Tickets reported from 2026-03-01 to 2026-06-01.

                              Tickets     HK$
    In hot spots                    2  300.00
    Separate complaints             3  430.00
    Not from a stack or wall        0    0.00
    Total                           5  730.00

    Hot spots
    =========
    Complaints on one stack or wall are linked if at most 7 days and 2 floors apart.
    A hot spot needs two flats or more. It's a place to inspect, not a diagnosis.

    #1 T1, stack K1 (kitchen drain)
       2 flats, 2 tickets, HK$300.00, from 2026-03-01 to 2026-03-08.
       Flats with complaints: 5 of 10 (50.0%) on this stack, which is the only one of its kind.

       Ticket  Reported    Flat   Problem             HK$
       R1      2026-03-01  3/F A  kitchen ceiling  100.00
       R2      2026-03-08  5/F A  kitchen ceiling  200.00

    Repeat repairs
    ==============
    The same problem in the same flat, within 365 days after a repair.

    None found.

    Stacks and walls
    ================
    Flats with a complaint that each may have caused, beside the others of its kind.

    Tower  Name   Kind                     Flats  Similar  Ratio
    T1     K1     kitchen drain  5 of 10 (50.0%)        -      -
    T1     North  outside wall    0 of 10 (0.0%)        -      -

    Towers
    ======
    Under a flat:           its number of tickets, . for none, blank if there's no such flat
    Under a stack or wall:  #1 where hot spot 1 is, and otherwise | for a stack and : for a wall
    Under HK$:              what the floor's tickets cost

    T1
       Floor  A  B    K1  North     HK$
           6  1  .    |   :      400.00
           5  1  1    #1  :      220.00
           R          |   :
           3  1  .    #1  :      100.00
           2  .  1    |   :       10.00
           1  .  .    |   :
    """
  expect files_of(refuge_floor, rows).printed("--floors 2 --days 7") == "{expected}\n"
}

const no_top_flat_b = one_tower("""
  "floors": ["1", "2", "3", "5", "6"],
  "flats": ["A", "B", "C"],
  "flats_on": \{"6": ["A", "C"]},
  "stacks": [\{"name": "K1", "kind": "kitchen drain", "flats": ["A", "B"]}],
  "walls": [\{"name": "North", "kind": "outside wall", "flats": ["A", "B", "C"]}]
  """)

test "a wall links only neighbors along it, even where a flat is missing" with scenarios {
  rows: List<Text> = [
    "R1,2026-03-01,T1,6,A,window seepage,,100",
    "R2,2026-03-02,T1,6,C,window seepage,,200",
    "R3,2026-03-03,T1,1,B,window seepage,,400",
    "R4,2026-03-04,T1,2,C,window seepage,,800",
  ]
  expected = """
    Court: leak hot spots
    =====================
    Tickets reported from 2026-03-01 to 2026-03-04.

                              Tickets       HK$
    In hot spots                    2  1,200.00
    Separate complaints             2    300.00
    Not from a stack or wall        0      0.00
    Total                           4  1,500.00

    Hot spots
    =========
    Complaints on one stack or wall are linked if at most 30 days and 1 floor apart.
    A hot spot needs two flats or more. It's a place to inspect, not a diagnosis.

    #1 T1, wall North (outside wall)
       2 flats, 2 tickets, HK$1,200.00, from 2026-03-03 to 2026-03-04.
       Flats with complaints: 4 of 14 (28.6%) on this wall, which is the only one of its kind.

       Ticket  Reported    Flat   Problem            HK$
       R3      2026-03-03  1/F B  window seepage  400.00
       R4      2026-03-04  2/F C  window seepage  800.00

    Repeat repairs
    ==============
    The same problem in the same flat, within 365 days after a repair.

    None found.

    Stacks and walls
    ================
    Flats with a complaint that each may have caused, beside the others of its kind.

    Tower  Name   Kind                     Flats  Similar  Ratio
    T1     K1     kitchen drain    0 of 9 (0.0%)        -      -
    T1     North  outside wall   4 of 14 (28.6%)        -      -

    Towers
    ======
    Under a flat:           its number of tickets, . for none, blank if there's no such flat
    Under a stack or wall:  #1 where hot spot 1 is, and otherwise | for a stack and : for a wall
    Under HK$:              what the floor's tickets cost

    T1
       Floor  A  B  C    K1  North     HK$
           6  1     1    |   :      300.00
           5  .  .  .    |   :
           3  .  .  .    |   :
           2  .  .  1    |   #1     800.00
           1  .  1  .    |   #1     400.00
    """
  expect files_of(no_top_flat_b, rows).printed() == "{expected}\n"
}

test "a flat's repeated calls join its neighbors' complaints, and all are listed" with scenarios {
  rows: List<Text> = [
    "R1,2026-01-01,T1,3,A,kitchen ceiling,,100",
    "R2,2026-01-25,T1,5,A,kitchen ceiling,,0",
    "R3,2026-02-20,T1,5,A,kitchen ceiling,,0",
    "R4,2026-03-18,T1,5,A,kitchen ceiling,,0",
    "R5,2026-04-10,T1,6,A,kitchen ceiling,,200",
  ]
  files = files_of(drain_and_wall, rows)
  expected = """
    #1 T1, stack K1 (kitchen drain)
       3 flats, 5 tickets, HK$300.00, from 2026-01-01 to 2026-04-10.
       Flats with complaints: 3 of 10 (30.0%) on this stack, which is the only one of its kind.

       Ticket  Reported    Flat   Problem             HK$
       R1      2026-01-01  3/F A  kitchen ceiling  100.00
       R2      2026-01-25  5/F A  kitchen ceiling    0.00
       R3      2026-02-20  5/F A  kitchen ceiling    0.00
       R4      2026-03-18  5/F A  kitchen ceiling    0.00
       R5      2026-04-10  6/F A  kitchen ceiling  200.00

    Repeat repairs
    """
  expect files.printed().contains(expected)
}

test "a second call about a window doesn't move the hot spot to the wall" with scenarios {
  rows: List<Text> = [
    "R1,2026-03-01,T1,5,A,damp wall,,1000",
    "R2,2026-03-02,T1,3,A,kitchen ceiling,,200",
    "R3,2026-03-03,T1,6,A,window seepage,,30",
    "R4,2026-03-04,T1,6,A,window seepage,,4",
  ]
  files = files_of(drain_and_wall, rows[..each(3, 4)])
  expected = """
    #1 T1, stack K1 (kitchen drain)
       2 flats, 2 tickets, HK$1,200.00, from 2026-03-01 to 2026-03-02.
       Flats with complaints: 2 of 10 (20.0%) on this stack, which is the only one of its kind.

       Ticket  Reported    Flat   Problem               HK$
       R1      2026-03-01  5/F A  damp wall        1,000.00
       R2      2026-03-02  3/F A  kitchen ceiling    200.00

    Repeat repairs
    """
  expect files.printed().contains(expected)
}

test "a shared ticket goes to more different complaints, not to more calls" with scenarios {
  rows: List<Text> = [
    "R1,2026-03-01,T1,5,A,damp wall,,1000",
    "R2,2026-03-02,T1,3,A,kitchen ceiling,,200",
    "R3,2026-03-03,T1,3,A,kitchen ceiling,,0",
    "R4,2026-03-04,T1,3,A,kitchen ceiling,,0",
    "R5,2026-03-05,T1,5,A,window seepage,,30",
    "R6,2026-03-06,T1,6,A,window seepage,,4",
  ]
  files = files_of(drain_and_wall, rows)
  expected = """
    #1 T1, wall North (outside wall)
       2 flats, 3 tickets, HK$1,034.00, from 2026-03-01 to 2026-03-06.
       Flats with complaints: 2 of 10 (20.0%) on this wall, which is the only one of its kind.

       Ticket  Reported    Flat   Problem              HK$
       R1      2026-03-01  5/F A  damp wall       1,000.00
       R5      2026-03-05  5/F A  window seepage     30.00
       R6      2026-03-06  6/F A  window seepage      4.00

    Repeat repairs
    """
  expect files.printed().contains(expected)
}

const two_drains_and_wall = one_tower("""
  "floors": ["5", "6", "7", "8", "9"],
  "flats": ["A", "B", "D"],
  "stacks": [
    \{"name": "K1", "kind": "kitchen drain", "flats": ["A", "D"]},
    \{"name": "K2", "kind": "kitchen drain", "flats": ["B"]}
  ],
  "walls": [\{"name": "North", "kind": "outside wall", "flats": ["A", "B"]}]
  """)

test "a call after more than --days may join another group, and counts in its tie" with scenarios {
  rows: List<Text> = [
    "R1,2026-03-01,T1,9,D,kitchen ceiling,,",
    "R2,2026-03-01,T1,8,D,kitchen ceiling,,",
    "R3,2026-03-01,T1,7,A,damp wall,,",
    "R4,2026-03-20,T1,7,A,window seepage,,",
    "R5,2026-03-20,T1,6,B,damp wall,,9000",
    "R6,2026-03-20,T1,5,B,kitchen ceiling,,",
    "R7,2026-04-01,T1,7,A,damp wall,,",
  ]
  files = files_of(two_drains_and_wall, rows)
  expected = """
    #2 T1, wall North (outside wall)
       2 flats, 3 tickets, HK$9,000.00, from 2026-03-20 to 2026-04-01.
       Flats with complaints: 2 of 10 (20.0%) on this wall, which is the only one of its kind.

       Ticket  Reported    Flat   Problem                HK$
       R4      2026-03-20  7/F A  window seepage  not billed
       R5      2026-03-20  6/F B  damp wall         9,000.00
       R7      2026-04-01  7/F A  damp wall       not billed

    Repeat repairs
    """
  expect files.printed().contains(expected)
  expect files.printed("--to 2026-03-31").contains("#2 T1, stack K2")
}
