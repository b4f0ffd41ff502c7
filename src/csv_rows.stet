// How the office's CSV files are read: their columns, and the names and dates in their cells.
import csv
import time { Date }
import unicode
import ./estate { Estate, Tower }

pub data BadRow { reason: Text }

pub data MissingColumns { names: List<Text> }

pub MissingColumns is Shown {
  fn text(self) -> Text { "the header has no column for: {@names.join(", ")}" }
}

// Each heading is kept as its `unicode.name_key`.
pub type Header { pub readonly names: List<Text> }

// Each of the `needed` columns has to be there once. Any others are ignored.
pub fn read_header(cells: [Text], line: Size, needed: [Text]) -> Header {
  names = cells.map(name => unicode.name_key(name))
  missing = needed.filter(column => not names.has(column))
  if not missing.is_empty() { fail MissingColumns { names: missing } }
  if needed.any(column => names.count(name => name == column) > 1) {
    fail csv.ParseError { line, kind: :duplicate_column }
  }

  Header { names }
}

pub fn Header.cell(self, cells: [Text], column: Str) -> Text {
  at = @names.find(column) else panic("the header was checked")
  cells[at].trim()
}

// A spreadsheet saves a blank row as a line of commas.
pub fn is_blank_row(cells: [Text]) -> Bool { cells.all(cell => cell.is_blank()) }

pub fn read_name(column: Str, cell: Str) -> Text {
  if not estate.is_name(cell) {
    fail BadRow { reason: "{column} can't be blank or have control characters" }
  }

  unicode.trim(cell)
}

pub fn read_date(column: Str, cell: Str) -> Date {
  Date.read(cell) else fail BadRow { reason: "{column} \"{cell}\" isn't a date like 2026-03-31" }
}

pub fn find_tower(built: Estate, cell: Str) -> Size {
  built.tower_names.find(cell) else fail BadRow { reason: "there is no tower \"{cell}\"" }
}

pub fn find_level(tower: Tower, cell: Str) -> Size {
  tower.floors.find(cell) else fail BadRow { reason: "{tower.name} has no floor \"{cell}\"" }
}
