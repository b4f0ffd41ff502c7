// These tests are about the headers of both files, the tickets' and the works'.
import random
import ./fixtures { court, tickets_header, layout_text, works_header }
import ./layout
import ./tickets_csv
import ./works_csv

table File   | headings: Str  | row: Str {
  of_tickets | tickets_header | "N1,2026-03-01,East,5,B,ceiling,,"
  of_works   | works_header   | "N1,2026-03-01,East,S1,,,,"
}

// Returns none if the file is refused.
fn File.count_rows(self, text: Str, built: Estate) -> Int? {
  match self {
    :of_tickets => tickets_csv.parse(text, built).tickets.size catch _ { return none }
    :of_works => works_csv.parse(text, built).size catch _ { return none }
  }
}

test "a lost line ending never loses a row, whatever the order of the columns" (seed: u32) {
  var rng = random.new(seed)
  (file, count) = (each(File.all), each(1, 2))
  rows = List.filled_by(count, at => "{at}{file.row},,wet")
  var order = List<Int>.filled_by(10, column => column)
  rng.shuffle(edit order)
  var lines = (["{file.headings.trim()},note,"] + rows).map(line => {
    cells = line.split(',').list()
    "{order.map(column => "{cells[column]}").join(",")}\n"
  })

  expect file.count_rows(lines.join(""), court()) == count
  _ = lines[each(0..count)].pop()
  expect file.count_rows(lines.join(""), court()) is none
}

fn File.with_column(self, heading: Str) -> Text { "{heading},{@headings},{@row}\n" }

test "an ignored column can't be headed with just a date or a tower's name" {
  file = each(File.all)
  heading = each("2026-03-31", " 2026-03-31 ", "East", " WEST ", "Ea\u{200b}st")
  expect file.count_rows(file.with_column(heading), court()) is none
}

test "a heading may mention a date or a tower, or be the name of something else" {
  file = each(File.all)
  heading = each("Status on 2026-03-31", "East office", "2026", "North", "A", "")
  expect file.count_rows(file.with_column(heading), court()) == 1
}

test "a tower may have the name of a column that's read" {
  file = each(File.all)
  built = layout.parse(layout_text.replace("West", "Tower"))
  expect file.count_rows(file.with_column("note"), built) == 1
}
