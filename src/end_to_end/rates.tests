// The report's section on stacks and walls.
import server/scenarios
import ./estates { files_of, one_tower, year }

test "every stack and wall has its rate" with scenarios {
  expected = """
    Tower  Name   Kind              Flats          Similar  Ratio
    East   S1     soil    2 of 11 (18.2%)   1 of 8 (12.5%)   1.5x
    East   S2     soil      0 of 6 (0.0%)  3 of 13 (23.1%)   0.0x
    East   F1     flush    2 of 6 (33.3%)                -      -
    East   North  facade   0 of 17 (0.0%)                -      -
    West   S1     soil     1 of 2 (50.0%)  2 of 17 (11.8%)   4.3x
    """
  expect year.printed().contains(expected)
}

test "a period cuts the rates off at both ends" with scenarios {
  expect year.printed("--from 2026-01-12")
    .contains("S1     soil    1 of 11 (9.1%)   1 of 8 (12.5%)")
  expect year.printed("--to 2026-02-09").contains("2 of 11 (18.2%) on this stack, 0 of 8 (0.0%) on")
}

const uneven_heights = one_tower("""
  "floors": [
    "1", "2", "3", "4", "5", "6", "7", "8", "9", "10", "11", "12",
    "13", "14", "15", "16", "17", "18", "19", "20", "21", "22", "23"
  ],
  "flats": ["A", "B"],
  "stacks": [
    \{"name": "K1", "kind": "kitchen drain", "flats": ["A"], "to": "5"},
    \{"name": "K2", "kind": "kitchen drain", "flats": ["B"]}
  ],
  "walls": [
    \{"name": "North", "kind": "outside wall", "flats": ["A"], "to": "20"},
    \{"name": "South", "kind": "outside wall", "flats": ["B"], "to": "19"}
  ]
  """)

test "ratios of exactly 1.15 and 0.95 are rounded up" with scenarios {
  rows: List<Text> = [
    "R1,2026-03-01,T1,1,A,kitchen ceiling,,",
    "R2,2026-03-01,T1,3,B,kitchen ceiling,,",
    "R3,2026-03-01,T1,6,B,kitchen ceiling,,",
    "R4,2026-03-01,T1,9,B,kitchen ceiling,,",
    "R5,2026-03-01,T1,12,B,kitchen ceiling,,",
    "R6,2026-03-01,T1,15,A,window seepage,,",
    "R7,2026-03-01,T1,18,B,window seepage,,",
  ]
  files = files_of(uneven_heights, rows)
  expected = """
    Tower  Name   Kind                     Flats          Similar  Ratio
    T1     K1     kitchen drain   1 of 5 (20.0%)  4 of 23 (17.4%)   1.2x
    T1     K2     kitchen drain  4 of 23 (17.4%)   1 of 5 (20.0%)   0.9x
    T1     North  outside wall    1 of 20 (5.0%)   1 of 19 (5.3%)   1.0x
    T1     South  outside wall    1 of 19 (5.3%)   1 of 20 (5.0%)   1.1x
    """
  expect files.printed().contains(expected)
}
