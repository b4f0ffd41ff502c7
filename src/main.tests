// These tests run the real main on a simulated machine.
import random
import server/scenarios { CommandResult, run_command, start_command, write_file }
import ./fixtures { tickets_header, layout_text, ticket_file, works_header }
import ./end_to_end/estates { court_files, stack_per_flat, two_damp_walls }

// The three files, which are called layout, tickets and works on the simulated machine.
pub data Files { layout: Text, tickets: Text, works: Text = works_header }

pub fn Files.replacing(self, before: Str, after: Str) -> Files {
  Files {
    layout: @layout.replace(before, after),
    tickets: @tickets.replace(before, after),
    works: @works.replace(before, after),
  }
}

fn with_files(files: Files, scene: fn()) {
  scenarios.run(main, autostart: false, () => {
    write_file("layout", files.layout)
    write_file("tickets", files.tickets)
    write_file("works", files.works)
    scene()
  })
}

// The works are only read if `options` has "--works works".
pub fn Files.run(self, options: Str = "") -> CommandResult {
  var ran = CommandResult {}
  with_files(self, () => { ran = run_command("layout tickets {options}") })
  ran
}

pub fn Files.printed(self, options: Str = "") -> Text {
  ran = @run(options)
  expect ran.exit_code == 0 and ran.stderr == ""
  ran.stdout
}

pub fn refused(file: Str, messages: [Text]) -> CommandResult {
  lines = messages.map(message => "leakspots: {file}: {message}\n")
  CommandResult { exit_code: 1, stderr: lines.join("") }
}

pub fn missing(file: Str) -> CommandResult {
  CommandResult { exit_code: 2, stderr: "leakspots: \"{file}\": no such file or folder\n" }
}

test "a missing file gives no report" with scenarios {
  with_files(court_files([]), () => { expect run_command("layout x") == missing("x") })
}

const year: List<Text> = [
  "a 0 East 3 B ceiling 2 1000.50",
  "b 10 East 5 B ceiling - 200",
  "c 20 East 3 B ceiling",
  "d 40 West 1 A ceiling - 30",
  "e 50 East 1 C lock - 4",
]

fn with_tickets(lines: [Text], scene: fn()) {
  scenarios.run(main, autostart: false, () => {
    write_file("layout", layout_text)
    write_file("tickets", ticket_file(lines))
    scene()
  })
}

fn printed(options: Str = "") -> Text {
  ran = run_command("layout tickets {options}")
  expect ran.exit_code == 0 and ran.stderr == ""
  ran.stdout
}

test "a report that can't be written ends with 3" with scenarios {
  with_tickets(year, () => {
    command = start_command("layout tickets")
    command.close_output()
    expect command.wait_for_exit(1s) == 3
    expect command.stderr().starts_with("leakspots: the report is incomplete: ")
  })
}

// One drain and one wall serve every flat, and a damp wall may come from either.
const drain_and_wall = """
  \{
    "estate": "Court",
    "kinds": [
      \{"name": "kitchen drain", "problems": ["kitchen ceiling", "damp wall"]},
      \{"name": "outside wall", "problems": ["window seepage", "damp wall"]}
    ],
    "towers": [
      \{
        "name": "T1",
        "floors": ["1", "2", "3", "5", "6"],
        "flats": ["A", "B"],
        "stacks": [\{"name": "K1", "kind": "kitchen drain", "flats": ["A", "B"]}],
        "walls": [\{"name": "North", "kind": "outside wall", "flats": ["A", "B"]}]
      }
    ]
  }
  """

fn with_rows(rows: [Text], scene: fn()) {
  with_tickets([], () => {
    write_file("layout", drain_and_wall)
    write_file("tickets", tickets_header + rows.join("\n"))
    scene()
  })
}

test "an option that's given twice is refused, even with the same value" with scenarios {
  (option, first, other) = each(
    ("--works", "works", "more"),
    ("--days", "30", "7"),
    ("--floors", "1", "2"),
    ("--repeat-days", "365", "7"),
    ("--quiet-days", "90", "7"),
    ("--from", "2026-01-01", "2026-06-02"),
    ("--to", "2026-12-31", "2026-06-01"),
  )
  again = "{option}{each(" ", "=")}{each(first, other)}"
  with_rows(two_damp_walls, () => {
    write_file("works", works_header + "W1,2026-06-03,T1,K1,,,2026-06-10,18000\n")
    write_file("more", works_header + "W2,2026-07-01,T1,North,,,,\n")
    ran = run_command("{option} {first} layout tickets {again}")
    expect ran.exit_code == 2 and ran.stdout == ""
    expect ran.stderr.contains("{option} was given twice")
  })
}

const example_layout: [u8] = embed "../example/layout.json"
const example_tickets: [u8] = embed "../example/tickets.csv"
const example_report: [u8] = embed "../example/report.txt"

test "the example gives its saved report, whatever the order of its rows" (seed: u32)
    with scenarios {
  text = example_tickets.utf8_lossy()
  var rows = text.lines(), generator = random.new(seed)
  generator.shuffle(edit rows[1..])
  with_tickets([], () => {
    write_file("layout", example_layout)
    write_file("tickets", rows.join("\n"))
    expect printed() == example_report.utf8_lossy()
  })
}

const example_works: [u8] = embed "../example/works.csv"
const example_report_with_works: [u8] = embed "../example/report-with-works.txt"

test "the example with works gives its saved report" with scenarios {
  with_tickets([], () => {
    write_file("layout", example_layout)
    write_file("tickets", example_tickets)
    write_file("works", example_works)
    expect printed("--works works") == example_report_with_works.utf8_lossy()
  })
}
