// These tests run the real main on a simulated machine.
import random
import server/scenarios { CommandResult, run_command, start_command, write_file }
import ./fixtures { tickets_header, layout_text, ticket_file, works_header }
import ./end_to_end/estates { court_files, stack_per_flat, two_damp_walls }

// The three files, which are called layout, tickets and works on the simulated machine.
pub data Files { layout: Text, tickets: Text, works: Text = works_header }

pub fn Files.replacing(self, before: Str, after: Str) -> Files {
  Files {
    layout: @layout.replace(before, after),
    tickets: @tickets.replace(before, after),
    works: @works.replace(before, after),
  }
}

fn with_files(files: Files, scene: fn()) {
  scenarios.run(main, autostart: false, () => {
    write_file("layout", files.layout)
    write_file("tickets", files.tickets)
    write_file("works", files.works)
    scene()
  })
}

// The works are only read if `options` has "--works works".
pub fn Files.run(self, options: Str = "") -> CommandResult {
  var ran = CommandResult {}
  with_files(self, () => { ran = run_command("layout tickets {options}") })
  ran
}

pub fn Files.printed(self, options: Str = "") -> Text {
  ran = @run(options)
  expect ran.exit_code == 0 and ran.stderr == ""
  ran.stdout
}

pub fn refused(file: Str, messages: [Text]) -> CommandResult {
  lines = messages.map(message => "leakspots: {file}: {message}\n")
  CommandResult { exit_code: 1, stderr: lines.join("") }
}

pub fn missing(file: Str) -> CommandResult {
  CommandResult { exit_code: 2, stderr: "leakspots: \"{file}\": no such file or folder\n" }
}

test "a missing file gives no report" with scenarios {
  with_files(court_files([]), () => { expect run_command("layout x") == missing("x") })
}

const year: List<Text> = [
  "a 0 East 3 B ceiling 2 1000.50",
  "b 10 East 5 B ceiling - 200",
  "c 20 East 3 B ceiling",
  "d 40 West 1 A ceiling - 30",
  "e 50 East 1 C lock - 4",
]

fn with_tickets(lines: [Text], scene: fn()) {
  scenarios.run(main, autostart: false, () => {
    write_file("layout", layout_text)
    write_file("tickets", ticket_file(lines))
    scene()
  })
}

fn printed(options: Str = "") -> Text {
  ran = run_command("layout tickets {options}")
  expect ran.exit_code == 0 and ran.stderr == ""
  ran.stdout
}

test "a report that can't be written ends with 3" with scenarios {
  with_tickets(year, () => {
    command = start_command("layout tickets")
    command.close_output()
    expect command.wait_for_exit(1s) == 3
    expect command.stderr().starts_with("leakspots: the report is incomplete: ")
  })
}

// One drain and one wall serve every flat, and a damp wall may come from either.
const drain_and_wall = """
  \{
    "estate": "Court",
    "kinds": [
      \{"name": "kitchen drain", "problems": ["kitchen ceiling", "damp wall"]},
      \{"name": "outside wall", "problems": ["window seepage", "damp wall"]}
    ],
    "towers": [
      \{
        "name": "T1",
        "floors": ["1", "2", "3", "5", "6"],
        "flats": ["A", "B"],
        "stacks": [\{"name": "K1", "kind": "kitchen drain", "flats": ["A", "B"]}],
        "walls": [\{"name": "North", "kind": "outside wall", "flats": ["A", "B"]}]
      }
    ]
  }
  """

fn with_rows(rows: [Text], scene: fn()) {
  with_tickets([], () => {
    write_file("layout", drain_and_wall)
    write_file("tickets", tickets_header + rows.join("\n"))
    scene()
  })
}

test "with --works, a hot spot's status is under its title" with scenarios {
  with_tickets(year, () => {
    write_file("works", works_header)
    expect printed("--works works").contains("(soil)\n   Status: open.\n   2 flats, 3 tickets")
    expect printed("--works works --quiet-days 0").contains("Status: quiet.")
    expect printed("--works works --to 2026-04-21").contains("Status: open.")
    expect printed("--works works --to 2026-04-22").contains("Status: quiet.")
    expect printed("--quiet-days 0") == printed()
    expect run_command("layout tickets --works works --quiet-days -1").exit_code == 2
    expect run_command("layout tickets --works x")
      == CommandResult { exit_code: 2, stderr: "leakspots: \"x\": no such file or folder\n" }
  })
}

fn with_works(ticket_rows: [Text], work_rows: [Text], scene: fn()) {
  with_rows(ticket_rows, () => {
    write_file("layout", stack_per_flat)
    write_file("works", works_header + work_rows.join("\n"))
    scene()
  })
}

const six_stacks_tickets: List<Text> = [
  "R1,2026-06-01,T1,3,A,ceiling,,100",
  "R2,2026-06-10,T1,5,A,ceiling,,100",
  "R3,2026-01-05,T1,3,B,ceiling,,200",
  "R4,2026-01-06,T1,5,B,ceiling,,200",
  "R5,2026-01-07,T1,3,C,ceiling,,300",
  "R6,2026-01-08,T1,5,C,ceiling,,300",
  "R7,2026-06-01,T1,3,D,ceiling,,400",
  "R8,2026-06-02,T1,5,D,ceiling,,400",
  "R9,2026-06-20,T1,5,D,ceiling,,0",
  "R10,2026-06-30,T1,5,D,ceiling,,0",
  "R11,2026-06-03,T1,3,E,ceiling,,500",
  "R12,2026-06-04,T1,5,E,ceiling,,500",
  "R13,2026-06-05,T1,2,F,ceiling,,600",
  "R14,2026-06-06,T1,3,F,ceiling,,600",
  "R15,2026-06-07,T1,5,F,ceiling,,600",
]

const six_stacks_works: List<Text> = [
  "W5,2026-06-08,T1,SF,3,5,,",
  "W4,2026-06-03,t1,sd,3,12a,2026-06-12,18000.50",
  "W3,2026-06-03,T1,SA,,,2026-06-10,60000",
  "W2,2026-02-01,T1,SB,,5,,",
  "W1,2026-03-01,T1,SE,3,,2026-03-20,42000",
]

test "works are listed by date and id, with a total of their own" with scenarios {
  with_works(six_stacks_tickets, six_stacks_works, () => {
    expected = """
      Shared works
      ============
      Works on the stacks and walls themselves, and the hot spots that came back after them.

      Work  Tower  Name  Floors        Ordered     Finished           HK$  Came back
      W2    T1     SB    G/F to 5/F    2026-02-01  not yet     not billed  -
      W1    T1     SE    3/F to 12A/F  2026-03-01  2026-03-20   42,000.00  #2
      W3    T1     SA    G/F to 12A/F  2026-06-03  2026-06-10   60,000.00  -
      W4    T1     SD    3/F to 12A/F  2026-06-03  2026-06-12   18,000.50  -
      W5    T1     SF    3/F to 5/F    2026-06-08  not yet     not billed  -

      These works cost HK$120,000.50, which isn't in the totals above.

      Hot spots
      """
    expect printed("--works works").contains(expected)
  })
}

const march_tickets: List<Text> = [
  "R1,2026-03-02,T1,3,A,ceiling,,100",
  "R2,2026-03-21,T1,5,A,ceiling,,100",
  "R3,2026-03-02,T1,3,B,ceiling,,200",
  "R4,2026-03-22,T1,5,B,ceiling,,200",
  "R5,2026-03-12,T1,3,C,ceiling,,300",
  "R6,2026-03-13,T1,3,C,ceiling,,0",
  "R7,2026-03-21,T1,5,C,ceiling,,300",
  "R8,2026-03-19,T1,3,D,ceiling,,400",
  "R9,2026-03-20,T1,5,D,ceiling,,400",
]

const march_works: List<Text> = [
  "W1,2026-02-20,T1,SA,,,2026-03-01,1000",
  "W2,2026-02-20,T1,SB,,,2026-03-01,2000",
  "W3,2026-02-20,T1,SC,3,3,2026-03-01,0",
  "W4,2026-03-01,T1,SD,,,2026-03-01,4000",
]

test "--repeat-days sets how long a work has to hold" with scenarios {
  with_works(march_tickets, march_works, () => {
    expected = """
      Shared works
      ============
      Works on the stacks and walls themselves, and the hot spots that came back after them.

      Work  Tower  Name  Floors        Ordered     Finished         HK$  Came back
      W1    T1     SA    G/F to 12A/F  2026-02-20  2026-03-01  1,000.00  #4
      W2    T1     SB    G/F to 12A/F  2026-02-20  2026-03-01  2,000.00  -
      W3    T1     SC    3/F           2026-02-20  2026-03-01      0.00  -
      W4    T1     SD    G/F to 12A/F  2026-03-01  2026-03-01  4,000.00  #1

      These works cost HK$7,000.00, which isn't in the totals above.

      Hot spots
      """
    expect printed("--works works --repeat-days 20 --quiet-days 1").contains(expected)
  })
}

const redone_tickets: List<Text> = [
  "R1,2026-01-05,T1,3,A,ceiling,,1000",
  "R2,2026-01-09,T1,5,A,ceiling,,2000",
  "R3,2026-04-01,T1,3,A,ceiling,,300",
  "R4,2026-04-06,T1,5,A,ceiling,,400",
  "R5,2026-04-10,T1,12,A,damp wall,,50",
  "R6,2026-04-11,T1,12A,A,damp wall,,60",
  "R7,2026-04-12,T2,1,A,ceiling,,7",
  "R8,2026-04-13,T2,2,A,ceiling,,8",
]

const redone_works: List<Text> = [
  "W1,2026-01-12,T1,SA,3,5,2026-01-20,15000",
  "W2,2026-04-15,T1,SA,,3,2026-04-25,30000",
  "W3,2026-04-30,T1,SA,5,,2026-05-01,25000",
  "W4,2026-05-01,T1,North,,,2026-05-20,90000",
]

test "a work names a hot spot that came back, even one since repaired" with scenarios {
  with_works(redone_tickets, redone_works, () => {
    expected = """
      Shared works
      ============
      Works on the stacks and walls themselves, and the hot spots that came back after them.

      Work  Tower  Name   Floors        Ordered     Finished          HK$  Came back
      W1    T1     SA     3/F to 5/F    2026-01-12  2026-01-20  15,000.00  #3
      W2    T1     SA     G/F to 3/F    2026-04-15  2026-04-25  30,000.00  -
      W3    T1     SA     5/F to 12A/F  2026-04-30  2026-05-01  25,000.00  -
      W4    T1     North  G/F to 12A/F  2026-05-01  2026-05-20  90,000.00  -

      These works cost HK$160,000.00, which isn't in the totals above.

      Hot spots
      """
    expect printed("--works works").contains(expected)
  })
}

test "--to shows the works as they stood, and --from leaves none out" with scenarios {
  with_works(redone_tickets, redone_works, () => {
    expected = """
      Shared works
      ============
      Ordered after the chosen dates: 1 work.
      Works on the stacks and walls themselves, and the hot spots that came back after them.

      Work  Tower  Name  Floors        Ordered     Finished          HK$  Came back
      W1    T1     SA    3/F to 5/F    2026-01-12  2026-01-20  15,000.00  #2
      W2    T1     SA    G/F to 3/F    2026-04-15  2026-04-25  30,000.00  -
      W3    T1     SA    5/F to 12A/F  2026-04-30  not yet     25,000.00  -

      These works cost HK$70,000.00, which isn't in the totals above.

      Hot spots
      """
    expect printed("--works works --from 2026-03-01 --to 2026-04-30").contains(expected)
  })
}

const one_flat_tickets: List<Text> = [
  "R1,2026-03-05,T1,5,A,ceiling,,100",
  "R2,2026-03-06,T1,5,A,ceiling,,100",
  "R3,2026-03-07,T1,5,A,ceiling,,100",
]

const one_flat_works: List<Text> = [
  "R1,2026-02-01,T1,K1,,,2026-02-10,",
  "W2,2026-02-01,T1,SA,,,2026-03-01,9000",
]

test "nothing comes back after a work if only one flat calls" with scenarios {
  with_works(one_flat_tickets, one_flat_works, () => {
    expected = """
      Shared works
      ============
      Works on the stacks and walls themselves, and the hot spots that came back after them.

      Work  Tower  Name  Floors        Ordered     Finished           HK$  Came back
      R1    T1     K1    2/F to 12A/F  2026-02-01  2026-02-10  not billed  -
      W2    T1     SA    G/F to 12A/F  2026-02-01  2026-03-01    9,000.00  -

      These works cost HK$9,000.00, which isn't in the totals above.

      Hot spots
      """
    expect printed("--works works").contains(expected)
  })
}

// The status under each hot spot's title, in the order of their ranks.
fn statuses_in(text: Str) -> Text {
  text.lines().filter_map(line => line.strip_prefix("   Status: ")?.strip_suffix(".")).join(", ")
}

const old_and_new: List<Text> = [
  "R1,2026-01-10,T1,1,A,window,,1000",
  "R2,2026-01-10,T1,2,A,window,,2000",
  "R3,2026-01-11,T1,12,B,window,,300",
  "R4,2026-01-12,T1,12A,B,window,,400",
  "R5,2026-05-01,T1,2,A,window,,50",
  "R6,2026-05-02,T1,3,A,window,,",
  "R7,2026-08-29,T1,1,A,ceiling,,700",
  "R8,2026-08-30,T1,2,A,ceiling,,700",
  "R9,2026-09-01,T1,3,A,ceiling,,700",
  "R10,2026-02-01,T1,G,B,ceiling,,10",
  "R11,2026-02-02,T1,1,B,ceiling,,20",
  "R12,2026-09-01,T1,3,B,ceiling,,100",
  "R13,2026-09-02,T1,5,B,ceiling,,200",
  "R14,2026-12-01,T1,G,A,door lock,,380",
]

test "a stack's row covers its most urgent hot spots, and each flat once" with scenarios {
  with_works(old_and_new, [], () => {
    expected = """
      Action list
      ===========
      Quiet means no call for more than 90 days, counted to 2026-12-01.

      Tower  Name   Kind          Hot spots       HK$  Status  Flats waiting  Last call   See
      T1     SB     soil pipe             2    330.00  open                2  2026-09-02  #2
      T1     North  outside wall          3  3,750.00  quiet               5  2026-05-02  #4,#5,#6
      T1     SA     soil pipe             1  2,100.00  quiet               3  2026-09-01  #1

      Shared works
      ============
      There are no works to report on.

      Hot spots
      """
    text = printed("--works works")
    expect text.contains(expected)
    expect statuses_in(text) == "quiet, open, quiet, quiet, quiet, quiet"
  })
}

test "the action list has the six statuses in order of urgency" with scenarios {
  with_works(six_stacks_tickets, six_stacks_works, () => {
    expected = """
      Action list
      ===========
      Quiet means no call for more than 90 days, counted to 2026-06-30.

      Tower  Name  Kind       Hot spots       HK$  Status     Flats waiting  Last call   See
      T1     SE    soil pipe          1  1,000.00  came back              2  2026-06-04  #2
      T1     SF    soil pipe          1  1,800.00  open                   3  2026-06-07  #1
      T1     SD    soil pipe          1    800.00  watch                  1  2026-06-30  #3
      T1     SB    soil pipe          1    400.00  ordered                2  2026-01-06  #5
      T1     SC    soil pipe          1    600.00  quiet                  2  2026-01-08  #4
      T1     SA    soil pipe          1    200.00  repaired               0  2026-06-10  #6

      Shared works
      """
    text = printed("--works works")
    expect text.contains(expected)
    expect statuses_in(text) == "open, came back, watch, quiet, ordered, repaired"
  })
}

test "--quiet-days sets when a hot spot is quiet, even one that came back" with scenarios {
  with_works(march_tickets, march_works, () => {
    expected = """
      Action list
      ===========
      Quiet means no call for more than 1 day, counted to 2026-03-22.

      Tower  Name  Kind       Hot spots     HK$  Status     Flats waiting  Last call   See
      T1     SA    soil pipe          1  200.00  came back              2  2026-03-21  #4
      T1     SC    soil pipe          1  600.00  open                   2  2026-03-21  #2
      T1     SB    soil pipe          1  400.00  open                   2  2026-03-22  #3
      T1     SD    soil pipe          1  800.00  quiet                  2  2026-03-20  #1

      Shared works
      """
    text = printed("--works works --repeat-days 20 --quiet-days 1")
    expect text.contains(expected)
    expect statuses_in(text) == "quiet, open, open, came back"
  })
}

test "a work on another tower's stack, or a wall that fits, doesn't count" with scenarios {
  with_works(redone_tickets, redone_works, () => {
    expected = """
      Action list
      ===========
      Quiet means no call for more than 90 days, counted to 2026-04-13.

      Tower  Name  Kind           Hot spots       HK$  Status    Flats waiting  Last call   See
      T2     SA    soil pipe              1     15.00  open                  2  2026-04-13  #1
      T1     K1    kitchen drain          1    110.00  open                  2  2026-04-11  #4
      T1     SA    soil pipe              2  3,700.00  repaired              0  2026-04-06  #2,#3

      Shared works
      """
    text = printed("--works works")
    expect text.contains(expected)
    expect statuses_in(text) == "open, repaired, repaired, open"
  })
}

test "a work that's finished after --to leaves its hot spot ordered" with scenarios {
  with_works(redone_tickets, redone_works, () => {
    expected = """
      Action list
      ===========
      Quiet means no call for more than 90 days, counted to 2026-04-30.

      Tower  Name  Kind           Hot spots     HK$  Status   Flats waiting  Last call   See
      T2     SA    soil pipe              1   15.00  open                 2  2026-04-13  #1
      T1     K1    kitchen drain          1  110.00  open                 2  2026-04-11  #3
      T1     SA    soil pipe              1  700.00  ordered              1  2026-04-06  #2

      Shared works
      """
    text = printed("--works works --from 2026-03-01 --to 2026-04-30")
    expect text.contains(expected)
    expect statuses_in(text) == "open, ordered, open"
  })
}

test "with no hot spots, or no tickets, there's nothing to act on" with scenarios {
  with_works(one_flat_tickets[..each(0, 3)], one_flat_works, () => {
    expect printed("--works works")
      .contains("\n\nAction list\n===========\nThere are no hot spots.\n\nShared works\n")
    expect printed("--works works --to 2026-01-31")
      .contains("=\nOrdered after the chosen dates: 2 works.\nThere are no works to report on.\n\n")
  })
}

test "an invisible mark neither counts a bill twice nor loses a hot spot" with scenarios {
  rows: List<Text> = [
    "R1,2026-03-28,T1,3,A,kitchen ceiling,,2400",
    "\u{feff}R1,2026-03-28,T1,3,A,kitchen ceiling,2026-04-03,2400",
    "R2\u{200b},2026-04-02,T1,5,A,kitchen ceiling\u{200b},,600",
  ]
  with_rows(rows, () => {
    summary = """
      Merged into a ticket with the same id: 1 row.
      Tickets reported from 2026-03-28 to 2026-04-02.

                                Tickets       HK$
      In hot spots                    2  3,000.00
      Separate complaints             0      0.00
      Not from a stack or wall        0      0.00
      Total                           2  3,000.00
      """
    listed = """
         Ticket  Reported    Flat   Problem               HK$
         R1      2026-03-28  3/F A  kitchen ceiling  2,400.00
         R2      2026-04-02  5/F A  kitchen ceiling    600.00
      """
    text = printed()
    expect text.contains(summary)
    expect text.contains(listed)
  })
}

test "an invisible mark doesn't let a work be charged twice" with scenarios {
  with_rows(two_damp_walls, () => {
    row = "W1,2026-03-23,T1,K1,,,2026-03-30,18000\n"
    write_file("works", "{works_header}{row}\u{feff}{row}")
    expect run_command("layout tickets --works works")
      == CommandResult { exit_code: 1, stderr: "leakspots: works: line 3: W1 is also on line 2\n" }
  })
}

test "a work on a wall names, with ?, a stack's hot spot that fits the wall too" with scenarios {
  with_rows(two_damp_walls, () => {
    write_file("works", works_header + "W1,2026-04-01,T1,North,,,2026-05-01,50000")
    expected = """
      Work  Tower  Name   Floors      Ordered     Finished          HK$  Came back
      W1    T1     North  1/F to 6/F  2026-04-01  2026-05-01  50,000.00  #1?

      A ? marks a hot spot on another stack or wall, whose tickets fit the work's just as well.

      These works cost HK$50,000.00, which isn't in the totals above.
      """
    text = printed("--works works")
    expect text.contains(expected)
    expect statuses_in(text) == "open"
  })
}

test "hot spots are listed by number, and ? needs the same floors, days and flats" with scenarios {
  later: List<Text> = [
    "R3,2026-08-01,T1,5,B,window seepage,,",
    "R4,2026-08-02,T1,6,B,window seepage,,",
    "R5,2026-10-01,T1,3,A,damp wall,,",
    "R6,2026-10-02,T1,5,A,kitchen ceiling,,",
  ]
  work_rows: List<Text> = [
    "W1,2026-04-01,T1,North,,,2026-05-01,50000",
    "W2,2026-04-02,T1,North,2,3,2026-05-01,8000",
    "W3,2026-04-03,T1,North,1,2,2026-06-01,7000",
    "W4,2026-04-04,T1,K1,1,2,2026-05-01,6000",
    "W5,2026-04-05,T1,North,1,2,,",
  ]
  with_rows(two_damp_walls + later, () => {
    write_file("works", works_header + work_rows.join("\n"))
    expected = """
      Tower  Name   Kind           Hot spots   HK$  Status     Flats waiting  Last call   See
      T1     North  outside wall           1  0.00  came back              2  2026-08-02  #2
      T1     K1     kitchen drain          2  0.00  open                   2  2026-10-02  #3

      Shared works
      ============
      Works on the stacks and walls themselves, and the hot spots that came back after them.

      Work  Tower  Name   Floors      Ordered     Finished           HK$  Came back
      W1    T1     North  1/F to 6/F  2026-04-01  2026-05-01   50,000.00  #1?,#2
      W2    T1     North  2/F to 3/F  2026-04-02  2026-05-01    8,000.00  -
      W3    T1     North  1/F to 2/F  2026-04-03  2026-06-01    7,000.00  -
      W4    T1     K1     1/F to 2/F  2026-04-04  2026-05-01    6,000.00  #1
      W5    T1     North  1/F to 2/F  2026-04-05  not yet     not billed  -

      A ? marks a hot spot on another stack or wall, whose tickets fit the work's just as well.
      """
    text = printed("--works works")
    expect text.contains(expected)
    expect statuses_in(text) == "quiet, came back, open"
  })
}

test "one flat's calls after a work never earn it a ?, however many they are" with scenarios {
  again = List.filled_by(each(1, 9), at => "A{at},2026-06-1{at},T1,2,A,damp wall,,")
  with_rows(two_damp_walls + again, () => {
    write_file("works", works_header + "W1,2026-04-01,T1,North,,,2026-06-01,500")
    expect printed("--works works").contains("2026-06-01  500.00  -\n\nThese works cost")
  })
}

test "an option that's given twice is refused, even with the same value" with scenarios {
  (option, first, other) = each(
    ("--works", "works", "more"),
    ("--days", "30", "7"),
    ("--floors", "1", "2"),
    ("--repeat-days", "365", "7"),
    ("--quiet-days", "90", "7"),
    ("--from", "2026-01-01", "2026-06-02"),
    ("--to", "2026-12-31", "2026-06-01"),
  )
  again = "{option}{each(" ", "=")}{each(first, other)}"
  with_rows(two_damp_walls, () => {
    write_file("works", works_header + "W1,2026-06-03,T1,K1,,,2026-06-10,18000\n")
    write_file("more", works_header + "W2,2026-07-01,T1,North,,,,\n")
    ran = run_command("{option} {first} layout tickets {again}")
    expect ran.exit_code == 2 and ran.stdout == ""
    expect ran.stderr.contains("{option} was given twice")
  })
}

const example_layout: [u8] = embed "../example/layout.json"
const example_tickets: [u8] = embed "../example/tickets.csv"
const example_report: [u8] = embed "../example/report.txt"

test "the example gives its saved report, whatever the order of its rows" (seed: u32)
    with scenarios {
  text = example_tickets.utf8_lossy()
  var rows = text.lines(), generator = random.new(seed)
  generator.shuffle(edit rows[1..])
  with_tickets([], () => {
    write_file("layout", example_layout)
    write_file("tickets", rows.join("\n"))
    expect printed() == example_report.utf8_lossy()
  })
}

const example_works: [u8] = embed "../example/works.csv"
const example_report_with_works: [u8] = embed "../example/report-with-works.txt"

test "the example with works gives its saved report" with scenarios {
  with_tickets([], () => {
    write_file("layout", example_layout)
    write_file("tickets", example_tickets)
    write_file("works", example_works)
    expect printed("--works works") == example_report_with_works.utf8_lossy()
  })
}
