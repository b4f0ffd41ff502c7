// Files that give no report, and what's said about them.
import server/scenarios
import ../fixtures { tickets_header, works_header }
import ../main { Files, refused }
import ./estates { court_files, drain_and_wall, files_of, stack_per_flat, two_damp_walls }

test "a bad file gives no report, and only the first bad one is named" with scenarios {
  files = court_files(["a 0 East 4 A ceiling"])
  expect files.run() == refused("tickets", [`line 2: East has no floor "4"`])
  expect files.replacing("West", "East").run()
    == refused("layout", [`tower "East" is listed twice`])
}

test "a bad file is named even if a later one is missing" with scenarios {
  expect court_files(["a 0 East 4 A ceiling"]).run("--works x")
    == refused("tickets", [`line 2: East has no floor "4"`])
}

test "a ticket's row can't have too many cells" with scenarios {
  rows: List<Text> = [
    "R1,2026-03-01,T1,3,A,kitchen ceiling,,100",
    "R2,2026-03-02,T1,5,A,kitchen ceiling,,1,200",
  ]
  expect files_of(drain_and_wall, rows).run()
    == refused("tickets", ["a row has a different number of cells than the header, on line 3"])
}

test "every bad row is printed, up to one that can't be parsed" with scenarios {
  files = court_files(["a 0 East 4 A damp", "b 0 South 1 A damp", "c 0 East 1 A damp - 1,200"])
  messages: List<Text> = [
    `line 2: East has no floor "4"`,
    `line 3: there is no tower "South"`,
    "a row has a different number of cells than the header, on line 4",
  ]
  expect files.run() == refused("tickets", messages)
}

test "every bad work is printed with its file and line, even one after --to" with scenarios {
  rows: List<Text> = [
    "W1,2026-02-01,T1,SA,12,5,,",
    "W2,2026-02-01,T1,SA,5,12,,",
    "W3,2026-02-01,T1,K1,1,5,,",
  ]
  files = files_of(stack_per_flat, ["R1,2026-03-05,T1,5,A,ceiling,,100"], rows)
  expect files.run("--works works {each("", "--to 2026-01-31")}")
    == refused("works", [`line 2: "from" is above "to"`, "line 4: stack K1 doesn't reach floor 1"])
}

test "bad works are listed past a row that has too many cells" with scenarios {
  rows: List<Text> = ["W1,2026-03-05,T1,K1,,,2026-03-20,18,000", "W2,2026-03-06,T1,K9,,,,"]
  files = files_of(drain_and_wall, ["R1,2026-03-01,T1,3,A,kitchen ceiling,,100"], rows)
  messages: List<Text> = [
    "line 2: a row has a different number of cells than the header",
    `line 3: T1 has no stack or wall "K9"`,
  ]
  expect files.run("--works works") == refused("works", messages)
}

test "ditto marks in the tickets' remarks give no report" with scenarios {
  tickets = "{tickets_header.trim()},remark\n"
    + "R1,2026-03-01,T1,3,A,kitchen ceiling,,100,\"\n"
    + "R2,2026-03-02,T1,5,A,kitchen ceiling,,200,\"\n"
  expect Files { layout: drain_and_wall, tickets }.run()
    == refused("tickets", ["line 2: a quoted cell runs on into another ticket's row"])
}

test "stray quotes in the works' remarks give no report" with scenarios {
  rows = "W1,2026-02-01,T1,SA,,,,,\"urgent\nW2,2026-02-02,T1,SB,,,,,pipe 4\"\n"
  files = Files {
    ..files_of(stack_per_flat, ["R1,2026-03-05,T1,5,A,ceiling,,100"]),
    works: "{works_header.trim()},remark\n{rows}",
  }

  expect files.run("--works works") == refused("works", ["line 2: a quoted cell has a line break"])
}

test "a row that's run into the header gives no report" with scenarios {
  good = files_of(drain_and_wall, two_damp_walls)
  (ticket, work) = ("R1,2026-03-01,T1,3,A,kitchen ceiling,,100,x", "W1,2026-03-01,T1,K1,,,,100,x")
  (name, files) = each(
    ("tickets", Files { ..good, tickets: "{tickets_header.trim()},remark{ticket}\n" }),
    ("works", Files { ..good, works: "{works_header.trim()},remark{work}\n" }),
  )
  expect files.run("--works works")
    == refused(name, [`the header has a column "2026-03-01", so a row may have run into it`])
}
