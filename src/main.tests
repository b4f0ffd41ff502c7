// Runs the real main on a simulated machine, and tests its command line and exit codes. The tests
// in src/end_to_end/ use `Files` to check what it prints, with a file for each subject.
import server/scenarios { CommandResult, run_command, start_command, write_file }
import ./end_to_end/estates { court_files, drain_and_wall, files_of, two_damp_walls, year }
import ./fixtures { works_header }

// The three files, which are called layout, tickets and works on the simulated machine.
pub data Files { layout: Text, tickets: Text, works: Text = works_header }

pub fn Files.replacing(self, before: Str, after: Str) -> Files {
  Files {
    layout: @layout.replace(before, after),
    tickets: @tickets.replace(before, after),
    works: @works.replace(before, after),
  }
}

fn with_files(files: Files, scene: fn()) {
  scenarios.run(main, autostart: false, () => {
    write_file("layout", files.layout)
    write_file("tickets", files.tickets)
    write_file("works", files.works)
    scene()
  })
}

// The works are only read if `options` has "--works works".
pub fn Files.run(self, options: Str = "") -> CommandResult {
  var ran = CommandResult {}
  with_files(self, () => { ran = run_command("layout tickets {options}") })
  ran
}

pub fn Files.printed(self, options: Str = "") -> Text {
  ran = @run(options)
  expect ran.exit_code == 0 and ran.stderr == ""
  ran.stdout
}

pub fn refused(file: Str, messages: [Text]) -> CommandResult {
  lines = messages.map(message => "leakspots: {file}: {message}\n")
  CommandResult { exit_code: 1, stderr: lines.join("") }
}

pub fn missing(file: Str) -> CommandResult {
  CommandResult { exit_code: 2, stderr: "leakspots: \"{file}\": no such file or folder\n" }
}

test "a missing file gives no report" with scenarios {
  with_files(court_files([]), () => { expect run_command("layout x") == missing("x") })
}

test "a report that can't be written ends with 3" with scenarios {
  with_files(year, () => {
    command = start_command("layout tickets")
    command.close_output()
    expect command.wait_for_exit(1s) == 3
    expect command.stderr().starts_with("leakspots: the report is incomplete: ")
  })
}

test "an option that's given twice is refused, even with the same value" with scenarios {
  (option, first, other) = each(
    ("--works", "works", "more"),
    ("--days", "30", "7"),
    ("--floors", "1", "2"),
    ("--repeat-days", "365", "7"),
    ("--quiet-days", "90", "7"),
    ("--from", "2026-01-01", "2026-06-02"),
    ("--to", "2026-12-31", "2026-06-01"),
  )
  again = "{option}{each(" ", "=")}{each(first, other)}"
  files = files_of(drain_and_wall, two_damp_walls, ["W1,2026-06-03,T1,K1,,,2026-06-10,18000"])
  with_files(files, () => {
    write_file("more", works_header + "W2,2026-07-01,T1,North,,,,\n")
    ran = run_command("{option} {first} layout tickets {again}")
    expect ran.exit_code == 2 and ran.stdout == ""
    expect ran.stderr.contains("{option} was given twice")
  })
}
