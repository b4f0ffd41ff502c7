// The estates that the tests in this folder share. Each of those tests runs the whole command.
import ../fixtures { layout_text, ticket_file, tickets_header, works_header }
import ../main { Files }

// Test Court, with tickets in the short form that `ticket_file` takes.
pub fn court_files(lines: [Text]) -> Files {
  Files { layout: layout_text, tickets: ticket_file(lines) }
}

// It has a hot spot, a repeat, a separate complaint and a problem that no stack or wall may cause.
pub const year = court_files([
  "a 0 East 3 B ceiling 2 1000.50",
  "b 10 East 5 B ceiling - 200",
  "c 20 East 3 B ceiling",
  "d 40 West 1 A ceiling - 30",
  "e 50 East 1 C lock - 4",
])
