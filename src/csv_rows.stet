// What the two CSV readers share: the header, and the names, dates and costs in a row's cells.
import csv
import time { Date }
import ./estate { Estate, Tower }
import ./money { Cost, Hkd }
import ./naming { clean_name, is_name, name_key, without_marks }
import ./refusal { Refusal }

pub data BadRow { reason: Text }

pub fn BadRow.on_line(self, line: Int) -> Text { "line {line}: {@reason}" }

// Each heading is kept as its `name_key`.
pub type Header { pub readonly names: List<Text> }

// Each of the `needed` columns has to be there once. Any others are ignored.
pub fn read_header(cells: [Text], line: Size, needed: [Text], built: Estate) -> Header {
  names = cells.map(name => name_key(name))
  missing = needed.filter(column => not names.has(column))
  if not missing.is_empty() { fail missing_columns(missing) }
  if needed.any(column => names.count(name => name == column) > 1) {
    repeated = csv.ParseError { line, kind: :duplicate_column }
    fail Refusal("{repeated}")
  }

  // A row that's added to a header with no line ending would pass for more ignored columns.
  for at, name in names {
    if needed.has(name) { continue }
    if Date.read(name) is not none or built.tower_names.find(name) is not none {
      heading = clean_name(cells[at])
      fail Refusal("the header has a column \"{heading}\", so a row may have run into it")
    }
  }

  Header { names }
}

pub fn missing_columns(names: [Text]) -> Refusal {
  Refusal("the header has no column for: {names.join(", ")}")
}

pub fn Header.cell(self, cells: [Text], column: Str) -> Text {
  at = @names.find(column) else panic("the header was checked")
  cells[at].trim()
}

// The cell of an id or a name. It's empty if it has nothing but spaces and invisible marks.
pub fn Header.name_cell(self, cells: [Text], column: Str) -> Text {
  cell = @cell(cells, column)
  if cell.is_ascii() { return cell }  // Most are, and this saves two copies.
  without_marks(cell).trim()
}

// An appended file's byte-order mark is outside its first cell's quotes, where CSV allows nothing.
pub fn without_marks_before_quotes(text: Str) -> Text { text.replace("\n\u{feff}\"", "\n\"") }

// A spreadsheet saves a blank row as a line of commas.
pub fn is_blank_row(cells: [Text]) -> Bool { cells.all(cell => without_marks(cell).is_blank()) }

pub fn read_name(column: Str, cell: Str) -> Text {
  if not is_name(cell) {
    fail BadRow { reason: "{column} can't be blank or have control characters" }
  }

  clean_name(cell)
}

pub fn read_date(column: Str, cell: Str) -> Date {
  Date.read(cell) else fail BadRow { reason: "{column} \"{cell}\" isn't a date like 2026-03-31" }
}

pub fn read_optional_date(column: Str, cell: Str) -> Date? {
  if cell.is_empty() { none } else { read_date(column, cell) }
}

pub fn read_optional_cost(cell: Str) -> Cost? {
  if cell.is_empty() { return none }
  if Hkd.read(cell) is some(amount) and amount >= 0 { return amount }
  fail BadRow { reason: "cost \"{cell}\" isn't an amount like 1200 or 1200.50" }
}

// A file's costs are added up as it's read, so that no sum in the report can overflow.
pub fn plus_cost(total: Hkd, cost: Cost) -> Hkd {
  total.checked_add(cost) else fail BadRow { reason: "the costs are too large to add up" }
}

pub fn find_tower(built: Estate, cell: Str) -> Size {
  built.tower_names.find(cell) else fail BadRow { reason: "there is no tower \"{cell}\"" }
}

pub fn find_level(tower: Tower, cell: Str) -> Size {
  tower.floors.find(cell) else fail BadRow { reason: "{tower.name} has no floor \"{cell}\"" }
}
